#!/usr/bin/env python3
"""Breaks the input and the output of the built program, $PROGRAM, and checks how it ends."""
import os
import re
import signal
import socket
import subprocess

from harness import PROGRAM, fail_if_stuck, network

ASLEEP = network({"ann": (1_000_000, 999_999)})
AWAKE = network({"ann": (1, 0)})


def reports_the_open_search_when_its_input_breaks(arguments, event):
    ours, theirs = socket.socketpair()
    with ours, theirs, subprocess.Popen(
            [PROGRAM, *arguments],
            stdin=theirs, stdout=subprocess.PIPE, stderr=subprocess.PIPE, text=True) as process:
        ours.sendall(event)
        assert process.stdout.readline().endswith(" start ann voice\n")

        # Closing a socket with bytes unread makes the next read at its other end fail.
        theirs.sendall(b"x")
        ours.close()
        rest = process.stdout.read()
        end = r"\d+ give_up ann stopped priority=voice arrivals=1 moments=\d+\n"
        assert re.fullmatch(end, rest), f"{arguments[0]} printed {rest!r}"
        assert "standard input" in process.stderr.read() and process.wait() == 2


def ending(arguments, events, output):
    result = subprocess.run(
        [PROGRAM, *arguments], input=events, stdout=output, stderr=subprocess.PIPE, text=True)
    return result.returncode, result.stderr


def ends_when_its_output_breaks(arguments, events="", at_closed_pipe=(-signal.SIGPIPE, "")):
    reading_end, closed_pipe = os.pipe()
    os.close(reading_end)
    result = ending(arguments, events, closed_pipe)
    assert result == at_closed_pipe, (arguments, result)
    with open("/dev/full", "w") as full_disk:
        result = ending(arguments, events, full_disk)
    assert result == (2, 'pager: "standard output": the disk is full\n'), (arguments, result)


fail_if_stuck()
reports_the_open_search_when_its_input_breaks(["run", ASLEEP], b"voice ann\n")
reports_the_open_search_when_its_input_breaks(["replay", ASLEEP, "-"], b"5 voice ann\n")
ends_when_its_output_breaks(
    ["run", AWAKE], "voice ann\n", at_closed_pipe=(2, "pager: \"standard output\": it's closed\n"))
ends_when_its_output_breaks(["replay", AWAKE, "-"], "0 voice ann\n")
ends_when_its_output_breaks(["simulate", AWAKE])
ends_when_its_output_breaks(["simulate", AWAKE, "--summary"])
ends_when_its_output_breaks(["check", AWAKE])
