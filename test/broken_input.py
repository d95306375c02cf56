#!/usr/bin/env python3
"""Breaks the input of the built program, $PROGRAM, while a search is open, and expects its end."""
import json
import os
import re
import signal
import socket
import subprocess

with open("net.json", "w") as file:
    json.dump({
        "towers": [{"name": "a", "area": "west", "capacity": 1}],
        "phones": [{"name": "ann", "tower": "a", "cycle": 1_000_000, "offset": 999_999}],
    }, file)


def reports_the_open_search(arguments, event):
    ours, theirs = socket.socketpair()
    with ours, theirs, subprocess.Popen(
            [os.environ["PROGRAM"], *arguments],
            stdin=theirs, stdout=subprocess.PIPE, stderr=subprocess.PIPE, text=True) as process:
        ours.sendall(event)
        assert process.stdout.readline().endswith(" start ann voice\n")

        # Closing a socket with bytes unread makes the next read at its other end fail.
        theirs.sendall(b"x")
        ours.close()
        rest = process.stdout.read()
        end = r"\d+ give_up ann stopped priority=voice arrivals=1 moments=\d+\n"
        assert re.fullmatch(end, rest), f"{arguments[0]} printed {rest!r}"
        assert "standard input" in process.stderr.read() and process.wait() == 2


signal.alarm(55)
reports_the_open_search(["run", "net.json"], b"voice ann\n")
reports_the_open_search(["replay", "net.json", "-"], b"5 voice ann\n")
