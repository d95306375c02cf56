#!/usr/bin/env python3
"""Talks to the built worker, $PROGRAM, through real pipes and on the real clock."""
import fcntl
import os
import signal
import threading
import time

from harness import Worker, fail_if_stuck, network

MOMENT = 0.1

NET = network(
    {"ann": (4, 1), "bob": (20, 19), "cy": (1, 0)},
    towers=[
        {"name": "a", "area": "west", "capacity": 1, "neighbors": ["b"]},
        {"name": "b", "area": "west", "capacity": 1},
    ],
    moment_ms=100, answer_timeout=30)


def finds_a_phone_at_a_neighbor():
    with Worker(NET) as worker:
        worker.send("voice ann\n")
        worker.expect("start ann voice")
        paged = worker.expect("page ann a")
        assert paged % 4 == 1
        assert worker.expect("widen ann neighbors") >= paged + 30
        worker.expect("page ann a")
        worker.expect("page ann b")
        worker.send("answer ann b\n")
        worker.expect("found ann b")
        worker.stdin.close()
        assert worker.wait() == 0


def sends_no_page_late_after_being_held_up():
    with Worker(NET) as worker:
        worker.send("voice bob\n")
        worker.expect("start bob voice")
        worker.hold_up(24 * MOMENT)
        paged = worker.expect("page bob a")
        assert paged > 19 and paged % 20 == 19

        # An answer that came meanwhile is read before the attempt can time out.
        with worker.held_up(32 * MOMENT):
            time.sleep(2 * MOMENT)
            worker.send("answer bob a\n")
        worker.expect("found bob a")
        worker.stdin.close()
        assert "fell behind" in worker.stderr.read()


def reads_an_answer_after_being_held_up_just_after_a_page():
    cores = os.sched_getaffinity(0)
    os.sched_setaffinity(0, {min(cores)})
    with Worker(NET) as worker:
        # On one core, and with the worker last in line, this stops it before it can begin to wait.
        os.setpriority(os.PRIO_PROCESS, worker.pid, 19)
        worker.send("voice bob\n")
        worker.expect("start bob voice")
        worker.expect("page bob a")
        with worker.held_up(32 * MOMENT):
            time.sleep(2 * MOMENT)
            worker.send("answer bob a\n")
        worker.expect("found bob a")
    os.sched_setaffinity(0, cores)


def sends_no_page_late_when_its_warning_has_to_wait():
    warnings, full_pipe = os.pipe()
    size = os.write(full_pipe, b"x" * fcntl.fcntl(full_pipe, fcntl.F_GETPIPE_SZ))
    with Worker(NET, stderr=full_pipe) as worker:
        worker.send("voice cy\n")
        started = worker.expect("start cy voice")
        moment_0 = time.monotonic() - started * MOMENT
        worker.expect("page cy a")
        worker.hold_up(34 * MOMENT)

        # The worker can't say that it fell behind until 20 more moments have passed.
        threading.Timer(20 * MOMENT, os.read, [warnings, size]).start()
        worker.expect("widen cy neighbors")
        paged = worker.expect("page cy a")
        present = (time.monotonic() - moment_0) / MOMENT
        assert present < paged + 10, f"the page for moment {paged} came at {present:.0f}"


def reports_open_searches_at_a_signal():
    with Worker(NET) as worker:
        worker.send("data ann\n")
        worker.expect("start ann data")
        worker.expect("page ann a")
        worker.terminate()
        worker.expect("give_up ann stopped")
        assert worker.wait() == -signal.SIGTERM


fail_if_stuck()
finds_a_phone_at_a_neighbor()
sends_no_page_late_after_being_held_up()
reads_an_answer_after_being_held_up_just_after_a_page()
sends_no_page_late_when_its_warning_has_to_wait()
reports_open_searches_at_a_signal()
