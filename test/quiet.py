#!/usr/bin/env python3
"""Leaves the built worker, $PROGRAM, with nothing to do until a moment that's far off."""
import concurrent.futures
import resource
import signal

from pipes import Worker, network

# A busy machine can hold up any one worker for a moment, so several try, and one has to be exact.
COPIES = 5


def lines_for_two_calls(net):
    with Worker(net) as worker:
        worker.send("voice ann\nvoice bob\n")
        worker.read_until(" page ann ")
        worker.send("answer ann a\n")
        worker.read_until(" found ann ")
        return worker.stdout.readline()


def pages_the_second_call_a_cycle_later(pool):
    net = network({"ann": (1400, 50), "bob": (1400, 50)})
    lines = list(pool.map(lines_for_two_calls, [net] * COPIES))
    assert "1450 page bob a\n" in lines, lines


signal.alarm(55)
with concurrent.futures.ThreadPoolExecutor(100) as pool:
    pages_the_second_call_a_cycle_later(pool)

used = resource.getrusage(resource.RUSAGE_CHILDREN)
assert used.ru_utime + used.ru_stime < 0.5, used
