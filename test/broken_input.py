#!/usr/bin/env python3
"""Breaks the input of the built program, $PROGRAM, while a search is open, and expects its end."""
import re
import socket
import subprocess

from harness import PROGRAM, fail_if_stuck, network

NET = network({"ann": (1_000_000, 999_999)})


def reports_the_open_search(arguments, event):
    ours, theirs = socket.socketpair()
    with ours, theirs, subprocess.Popen(
            [PROGRAM, *arguments],
            stdin=theirs, stdout=subprocess.PIPE, stderr=subprocess.PIPE, text=True) as process:
        ours.sendall(event)
        assert process.stdout.readline().endswith(" start ann voice\n")

        # Closing a socket with bytes unread makes the next read at its other end fail.
        theirs.sendall(b"x")
        ours.close()
        rest = process.stdout.read()
        end = r"\d+ give_up ann stopped priority=voice arrivals=1 moments=\d+\n"
        assert re.fullmatch(end, rest), f"{arguments[0]} printed {rest!r}"
        assert "standard input" in process.stderr.read() and process.wait() == 2


fail_if_stuck()
reports_the_open_search(["run", NET], b"voice ann\n")
reports_the_open_search(["replay", NET, "-"], b"5 voice ann\n")
