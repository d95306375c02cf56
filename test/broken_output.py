#!/usr/bin/env python3
"""Gives each command of the built program, $PROGRAM, a full disk and a closed pipe to write to."""
import json
import os
import signal
import subprocess

with open("net.json", "w") as file:
    json.dump({
        "towers": [{"name": "a", "area": "west", "capacity": 1}],
        "phones": [{"name": "ann", "tower": "a", "cycle": 1, "offset": 0}],
    }, file)


def run(command, events, output):
    result = subprocess.run(
        [os.environ["PROGRAM"], *command.split()],
        input=events, stdout=output, stderr=subprocess.PIPE, text=True)
    return result.returncode, result.stderr


signal.alarm(55)
reading_end, closed_pipe = os.pipe()
os.close(reading_end)
for command, events, at_closed_pipe in [
    ("run net.json", "voice ann\n", (2, "pager: \"standard output\": it's closed\n")),
    ("replay net.json -", "0 voice ann\n", (-signal.SIGPIPE, "")),
    ("simulate net.json", "", (-signal.SIGPIPE, "")),
    ("simulate net.json --summary", "", (-signal.SIGPIPE, "")),
    ("check net.json", "", (-signal.SIGPIPE, "")),
]:
    result = run(command, events, closed_pipe)
    assert result == at_closed_pipe, (command, result)
    with open("/dev/full", "w") as full_disk:
        result = run(command, events, full_disk)
    assert result == (2, 'pager: "standard output": the disk is full\n'), (command, result)
