#!/usr/bin/env python3
"""Gives the built worker, $PROGRAM, a standard error that nobody reads, and expects it to go on."""
import signal

from pipes import Worker, network

NET = network({"ann": (50, 40)})


def pages_a_call_among_bad_lines():
    with Worker(NET) as worker:
        worker.send("voice ann\n" + "voice nobody\n" * 2000)
        kinds = [line.split()[1] for line in worker.read_until(" give_up ann no_answer ")]
        assert kinds == ["start", "page", "widen", "page", "widen", "page", "give_up"], kinds


signal.alarm(55)
pages_a_call_among_bad_lines()
