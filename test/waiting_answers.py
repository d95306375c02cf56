#!/usr/bin/env python3
"""Leaves answers waiting in the input of the built worker, $PROGRAM, and expects them to count."""
import concurrent.futures
import fcntl
import os
import pty
import random
import subprocess
import time

from harness import Worker, fail_if_stuck, network, socket_pair

TIMEOUT = 50  # moments of 10 ms
PAST_THE_TIMEOUT = TIMEOUT / 100 + 0.1  # seconds
SLOW_NET = network({"bob": (20, 19)}, moment_ms=100, answer_timeout=30)


def finds_bob_after_a_stop(worker):
    """Bob has been called, and answers his next page while the worker is stopped."""
    worker.expect("page bob a")
    with worker.held_up(3.2):
        time.sleep(0.2)
        worker.send("answer bob a\n")
    worker.expect("found bob a")


def finds_a_phone_after_a_second_stop():
    with Worker(SLOW_NET) as worker:
        worker.send("voice bob\n")
        worker.expect("start bob voice")
        worker.hold_up(2.4)
        finds_bob_after_a_stop(worker)
        worker.stdin.close()
        assert "fell behind" in worker.stderr.read()


def finds_a_phone_after_a_stop_just_after_its_page():
    cores = os.sched_getaffinity(0)
    os.sched_setaffinity(0, {min(cores)})
    with Worker(SLOW_NET) as worker:
        # On one core, and with the worker last in line, this stops it before it can begin to wait.
        os.setpriority(os.PRIO_PROCESS, worker.pid, 19)
        worker.send("voice bob\n")
        worker.expect("start bob voice")
        finds_bob_after_a_stop(worker)
    os.sched_setaffinity(0, cores)


def finds_every_phone_after_a_stop(pages):
    names = [f"p{at}" for at in range(3000)]
    net = network(dict.fromkeys(names, (1, 0)), capacity=3000, answer_timeout=TIMEOUT)
    with Worker(net) as worker:
        worker.send("".join(f"voice {name}\n" for name in names))
        worker.read_until(" page ", pages)
        with worker.held_up(PAST_THE_TIMEOUT):
            worker.send("".join(f"answer {name} a\n" for name in names))
            worker.stdin.close()
        kinds = [line.split()[1] for line in worker.stdout]
        assert kinds == ["found"] * 3000, f"{kinds.count('found')} found in {len(kinds)} lines"


def finds_a_phone_after_a_slow_reader():
    others = [f"p{at}" for at in range(7200)]
    phones = {"ann": (1, 0), **dict.fromkeys(others, (1_000_000, 999_999))}
    with Worker(network(phones, answer_timeout=TIMEOUT)) as worker:
        worker.send("voice ann\n")
        worker.read_until(" page ann ", 3)

        # Their lines fill the output's pipe. This is more than the input's pipe holds, too.
        worker.send("".join(f"background {name}\n" for name in others[:3000]))
        time.sleep(0.1)
        worker.send("".join(f"background {name}\n" for name in others[3000:]) + "answer ann a\n")
        time.sleep(PAST_THE_TIMEOUT)
        end = worker.read_until(" ann ")[-1]
        assert " found ann " in end, end


def sends_no_waiting_page_after_a_stop():
    names = [f"p{at}" for at in range(100)]
    with Worker(network(dict.fromkeys(names, (1, 0)), moment_ms=100)) as worker:
        fcntl.fcntl(worker.stdin, fcntl.F_SETPIPE_SZ, 1 << 20)
        worker.send("".join(f"voice {name}\n" for name in names))
        worker.read_until(" page ", 3)
        with worker.held_up(PAST_THE_TIMEOUT):
            worker.send("capacity a 1\n" + "\n" * 1_000_000)
            worker.send("".join(f"answer {name} a\n" for name in names))
            worker.stdin.close()
        worker.read_until(" capacity a 1")
        assert [line.split()[1] for line in worker.stdout] == ["found"] * 100


def finds_a_phone_whose_answer_takes_long_to_reach():
    """Nothing stops the worker, but what's ahead of the answer takes it longer than the timeout."""
    with Worker(network({"ann": (1, 0)}, moment_ms=1), stderr=subprocess.DEVNULL) as worker:
        fcntl.fcntl(worker.stdin, fcntl.F_SETPIPE_SZ, 1 << 20)
        answers_in_time = 0
        while answers_in_time < 5:
            timeout = time.monotonic() + 0.019
            worker.send("voice ann\n")
            worker.read_until(" page ann ")
            worker.send("x\n" * 500_000 + "answer ann a\ncapacity a 1\n")
            is_in_time = time.monotonic() < timeout
            lines = worker.read_until(" capacity ")
            assert " found ann " in lines[0] or not is_in_time, lines
            answers_in_time += is_in_time


def finds_a_phone_on_other_input(ours, theirs, lines_ahead):
    net = network({"ann": (1, 0), "bob": (1_000_000, 999_999)}, answer_timeout=TIMEOUT)
    with Worker(net, stdin=theirs) as worker:
        os.write(ours, b"voice ann\n")
        worker.read_until(" page ann ")
        with worker.held_up(PAST_THE_TIMEOUT):
            os.write(ours, b"data bob\n" * lines_ahead + b"answer ann a\n")
        end = worker.read_until(" ann ")[-1]
        assert " found ann " in end, end


def runs_a_last_line_that_came_while_it_could_not_print():
    with Worker(network({"ann": (1, 0), "bob": (1, 0)}, answer_timeout=1)) as worker:
        worker.send("answer bob a\n" * 10_000 + "voice ann")
        worker.stdin.close()
        time.sleep(0.3)
        end = worker.read_until(" give_up ann ")[-1]
        assert " no_answer " in end and worker.wait() == 0, end


OTHER_LINES = [
    b"data bob\n", b"answer bob a\r\n", b"capacity a 1\n", b"attach cy a 9 0\n", b"voice nobody\n",
    b"x\n", b"\xff\n", b"\n", b"# a comment\n", b"y" * 70_000 + b"\n",
]


def hears_ann_behind_anything(seed):
    """Draws the size of the pipe, what's ahead in it and how much, and the attempt that's open."""
    rng = random.Random(seed)
    size = rng.choice([1 << 16, 1 << 16, 1 << 18, 1 << 20])
    answer = rng.choice([b"answer ann a\n", b"attach ann a 1 0\n", b"answer ann a"])
    room = rng.choice([size, size, rng.randrange(100, size)]) - len(answer)
    kinds, ahead = rng.sample(OTHER_LINES, rng.randint(1, 3)), bytearray()
    while len(ahead) + len(line := rng.choice(kinds)) <= room:
        ahead += line

    net = network({"ann": (1, 0), "bob": (1_000_000, 999_999)}, answer_timeout=TIMEOUT)
    with Worker(net, stderr=subprocess.DEVNULL) as worker:
        fcntl.fcntl(worker.stdin, fcntl.F_SETPIPE_SZ, size)
        worker.send("voice ann\n")
        worker.read_until(" page ann ", rng.randint(1, 3))
        with worker.held_up(PAST_THE_TIMEOUT):
            worker.stdin.buffer.write(ahead.ljust(room, b"\n") + answer)
            worker.stdin.flush()
            if not answer.endswith(b"\n"):
                worker.stdin.close()
        end = worker.read_until(" ann ")[-1]
        assert " found ann " in end, (seed, end)


fail_if_stuck()
finds_a_phone_after_a_stop_just_after_its_page()
finds_every_phone_after_a_stop(pages=9000)
finds_every_phone_after_a_stop(pages=3000)
finds_a_phone_after_a_slow_reader()
sends_no_waiting_page_after_a_stop()
finds_a_phone_whose_answer_takes_long_to_reach()
finds_a_phone_on_other_input(*socket_pair(), lines_ahead=10_000)
finds_a_phone_on_other_input(*pty.openpty(), lines_ahead=400)
runs_a_last_line_that_came_while_it_could_not_print()
with concurrent.futures.ThreadPoolExecutor(5) as pool:
    second_stop = pool.submit(finds_a_phone_after_a_second_stop)
    list(pool.map(hears_ann_behind_anything, range(24)))
    second_stop.result()
