#!/usr/bin/env python3
"""Leaves the built worker, $PROGRAM, with nothing to do until a moment that's far off."""
import concurrent.futures
import itertools
import random
import resource

from harness import Worker, fail_if_stuck, network, output_of

# A busy machine can hold up any one worker for a moment, so several try, and one has to be exact.
COPIES = 5


def lines_for_two_calls(net):
    with Worker(net) as worker:
        worker.send("voice ann\nvoice bob\n")
        worker.read_until(" page ann ")
        worker.send("answer ann a\n")
        worker.read_until(" found ann ")
        return worker.stdout.readline()


def pages_the_second_call_a_cycle_later(pool):
    net = network({"ann": (1400, 50), "bob": (1400, 50)})
    lines = list(pool.map(lines_for_two_calls, [net] * COPIES))
    assert "1450 page bob a\n" in lines, lines


def quiet_call(net, prefix, closes_input):
    """Returns what run prints for a call until its first timeout, and what replay prints."""
    with Worker(net, prefix=prefix) as worker:
        worker.send("voice ann\n")
        if closes_input:
            worker.stdin.close()
        lines = [worker.stdout.readline() for _ in range(3)]
    replayed = output_of("replay", net, "-", events=f"{lines[0].split()[0]} voice ann\n")
    return lines, replayed.splitlines(keepends=True)[:3]


def start_quiet_calls(pool):
    """Each waits for 3 to 7 seconds for its page, and as long again for its timeout."""
    rng, cases = random.Random(1), {}
    for moment_ms, is_nice, closes_input in itertools.product([1, 2, 10], [0, 1], [0, 1]):
        offset, timeout = (rng.randrange(3000, 7000) // moment_ms for _ in range(2))
        net = network({"ann": (offset + 1, offset)}, moment_ms=moment_ms, answer_timeout=timeout)
        prefix = ["nice", "-n", str(is_nice)]
        cases[moment_ms, is_nice, closes_input] = [
            pool.submit(quiet_call, net, prefix, closes_input) for _ in range(COPIES)
        ]
    return cases


def finish_quiet_calls(cases):
    for case, copies in cases.items():
        done = (copy.result() for copy in concurrent.futures.as_completed(copies))
        assert any(lines == replayed for lines, replayed in done), (case, copies[0].result())


fail_if_stuck()
with concurrent.futures.ThreadPoolExecutor(100) as pool:
    quiet_calls = start_quiet_calls(pool)
    pages_the_second_call_a_cycle_later(pool)
    finish_quiet_calls(quiet_calls)

# All of those workers together waited for ten minutes.
used = resource.getrusage(resource.RUSAGE_CHILDREN)
assert used.ru_utime + used.ru_stime < 3, used
