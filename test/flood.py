#!/usr/bin/env python3
"""Floods the built worker, $PROGRAM, with bad lines, and expects it to go on paging meanwhile."""
import itertools
import subprocess

from harness import PROGRAM, fail_if_stuck, network

PHONES, BAD_LINES = 500, 200_000

# Some phone is listening in every moment, so the worker has work each millisecond.
NET = network({f"p{at}": (PHONES, at) for at in range(PHONES)}, moment_ms=1)

with open("flood.events", "wb") as file:
    file.writelines(b"voice p%d\n" % at for at in range(PHONES))
    file.write(b"x\n\xff\n" * (BAD_LINES // 2))

fail_if_stuck()
with open("flood.events") as events, open("both.txt", "w") as both:
    worker = subprocess.run([PROGRAM, "run", NET], stdin=events, stdout=both, stderr=both)
with open("both.txt") as both:
    lines = both.readlines()

assert worker.returncode == 1
assert sum(" is skipped: " in line for line in lines) == BAD_LINES
assert sum(" no_answer " in line for line in lines) == PHONES

# This counts lines and not time, so a slow machine can't fail it. There the flood may outlast the
# searches, which leaves the worker nothing to say.
while " is skipped: " in lines[-1]:
    lines.pop()
runs = itertools.groupby(lines, lambda line: " is skipped: " in line)
longest = max(len(list(run)) for is_skipped, run in runs if is_skipped)
assert longest < 15_000, f"the worker had no turn for {longest} bad lines"
