#!/usr/bin/env python3
"""Floods the built worker, $PROGRAM, and expects it to go on paging and timing out."""
import fcntl
import itertools
import subprocess

from harness import PROGRAM, Worker, fail_if_stuck, network


def pages_and_times_out(flood, moment_ms, pipe_size):
    net = network({"ann": (50, 40), "bob": (1_000_000, 999_999)}, moment_ms=moment_ms)
    with Worker(net, stderr=subprocess.DEVNULL) as worker:
        fcntl.fcntl(worker.stdin, fcntl.F_SETPIPE_SZ, pipe_size)
        worker.send("voice ann\n")
        with subprocess.Popen(["yes", flood], stdout=worker.stdin) as writer:
            try:
                lines = [worker.read_until(" ann ")[-1].split() for _ in range(7)]
            finally:
                writer.kill()

    kinds = [line[1] for line in lines]
    assert kinds == ["start", "page", "widen", "page", "widen", "page", "give_up"], (flood, lines)
    assert all(int(line[0]) % 50 == 40 for line in lines if line[1] == "page"), (flood, lines)


def pages_ann_just_after_each_of_bobs_moments(offset):
    """The flood keeps Bob's search going. He's paged at 40, and times out at 60, in every 50."""
    net = network({"ann": (50, offset), "bob": (50, 40)}, moment_ms=2)
    with Worker(net, stderr=subprocess.DEVNULL) as worker:
        worker.send("voice bob\nvoice ann\n")
        flood = "voice bob\n" + "x\n" * 100
        with subprocess.Popen(["yes", flood], stdout=worker.stdin) as writer:
            try:
                worker.read_until(" give_up ann no_answer ")
            finally:
                writer.kill()


def takes_turns_with_a_file_of_bad_lines():
    phones, bad_lines = 500, 200_000

    # Some phone is listening in every moment, so the worker has work each millisecond.
    net = network({f"p{at}": (phones, at) for at in range(phones)}, moment_ms=1)
    with open("flood.events", "wb") as file:
        file.writelines(b"voice p%d\n" % at for at in range(phones))
        file.write(b"x\n\xff\n" * (bad_lines // 2))

    with open("flood.events") as events, open("both.txt", "w") as both:
        worker = subprocess.run([PROGRAM, "run", net], stdin=events, stdout=both, stderr=both)
    with open("both.txt") as both:
        lines = both.readlines()

    assert worker.returncode == 1
    assert sum(" is skipped: " in line for line in lines) == bad_lines
    assert sum(" no_answer " in line for line in lines) == phones

    # This counts lines and not time, so a slow machine can't fail it. There the flood may outlast
    # the searches, which leaves the worker nothing to say.
    while " is skipped: " in lines[-1]:
        lines.pop()
    runs = itertools.groupby(lines, lambda line: " is skipped: " in line)
    longest = max(len(list(run)) for is_skipped, run in runs if is_skipped)
    assert longest < 15_000, f"the worker had no turn for {longest} bad lines"


fail_if_stuck()
takes_turns_with_a_file_of_bad_lines()
for flood in ["data bob", "answer bob a", "x", ""]:
    pages_and_times_out(flood, moment_ms=5, pipe_size=1 << 16)

# Here it takes about as long as Ann's cycle to get through the pipe.
pages_and_times_out("x", moment_ms=1, pipe_size=1 << 20)
pages_ann_just_after_each_of_bobs_moments(offset=41)
pages_ann_just_after_each_of_bobs_moments(offset=11)
