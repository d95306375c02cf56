#!/usr/bin/env python3
"""Gives each command of the built program, $PROGRAM, a full disk and a closed pipe to write to."""
import os
import signal
import subprocess

from harness import PROGRAM, fail_if_stuck, network

NET = network({"ann": (1, 0)})


def run(command, events, output):
    result = subprocess.run(
        [PROGRAM, *command.split()],
        input=events, stdout=output, stderr=subprocess.PIPE, text=True)
    return result.returncode, result.stderr


fail_if_stuck()
reading_end, closed_pipe = os.pipe()
os.close(reading_end)
for command, events, at_closed_pipe in [
    (f"run {NET}", "voice ann\n", (2, "pager: \"standard output\": it's closed\n")),
    (f"replay {NET} -", "0 voice ann\n", (-signal.SIGPIPE, "")),
    (f"simulate {NET}", "", (-signal.SIGPIPE, "")),
    (f"simulate {NET} --summary", "", (-signal.SIGPIPE, "")),
    (f"check {NET}", "", (-signal.SIGPIPE, "")),
]:
    result = run(command, events, closed_pipe)
    assert result == at_closed_pipe, (command, result)
    with open("/dev/full", "w") as full_disk:
        result = run(command, events, full_disk)
    assert result == (2, 'pager: "standard output": the disk is full\n'), (command, result)
