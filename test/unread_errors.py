#!/usr/bin/env python3
"""Gives the built worker, $PROGRAM, a standard error that nobody reads, and expects it to go on."""
import concurrent.futures
import itertools
import os
import pty
import signal
import socket
import time

from pipes import Worker, network

NET = network({"ann": (50, 40)})


def pages_a_call_among_bad_lines():
    with Worker(NET) as worker:
        worker.send("voice ann\n" + "voice nobody\n" * 2000)
        kinds = [line.split()[1] for line in worker.read_until(" give_up ann no_answer ")]
        assert kinds == ["start", "page", "widen", "page", "widen", "page", "give_up"], kinds


def socket_pair():
    return [end.detach() for end in socket.socketpair()]


def ends_as_usual(make_stream, ending):
    """Fills standard error, has the worker fall behind too, and then ends it in this way."""
    unread, stderr = make_stream()
    with Worker(NET, stderr=stderr) as worker:
        worker.send("x\n" * 20_000 + "voice ann\n")
        worker.read_until(" page ann ")
        worker.send_signal(signal.SIGSTOP)
        time.sleep(0.3)
        worker.send_signal(signal.SIGCONT)
        worker.read_until(" page ann ")

        if ending == "input":
            worker.stdin.close()
            worker.read_until(" give_up ann no_answer ")
        elif ending == "signal":
            worker.terminate()
            worker.read_until(" give_up ann stopped ")
        else:
            worker.stdout.close()
        assert worker.wait(5) == {"input": 1, "signal": -signal.SIGTERM, "output": 2}[ending]


signal.alarm(55)
pages_a_call_among_bad_lines()
cases = itertools.product([os.pipe, socket_pair, pty.openpty], ["input", "signal", "output"])
with concurrent.futures.ThreadPoolExecutor(9) as pool:
    list(pool.map(ends_as_usual, *zip(*cases)))
