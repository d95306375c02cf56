#!/usr/bin/env python3
"""Talks to the built worker, $PROGRAM, through real pipes and on the real clock."""
import signal

from harness import Worker, fail_if_stuck, network

NET = network(
    {"ann": (4, 1)},
    towers=[
        {"name": "a", "area": "west", "capacity": 1, "neighbors": ["b"]},
        {"name": "b", "area": "west", "capacity": 1},
    ],
    moment_ms=100, answer_timeout=30)


def finds_a_phone_at_a_neighbor():
    with Worker(NET) as worker:
        worker.send("voice ann\n")
        worker.expect("start ann voice")
        paged = worker.expect("page ann a")
        assert paged % 4 == 1
        assert worker.expect("widen ann neighbors") >= paged + 30
        worker.expect("page ann a")
        worker.expect("page ann b")
        worker.send("answer ann b\n")
        worker.expect("found ann b")
        worker.stdin.close()
        assert worker.wait() == 0


def reports_open_searches_at_a_signal():
    with Worker(NET) as worker:
        worker.send("data ann\n")
        worker.expect("start ann data")
        worker.expect("page ann a")
        worker.terminate()
        worker.expect("give_up ann stopped")
        assert worker.wait() == -signal.SIGTERM


fail_if_stuck()
finds_a_phone_at_a_neighbor()
reports_open_searches_at_a_signal()
