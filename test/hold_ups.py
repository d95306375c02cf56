#!/usr/bin/env python3
"""Stops the built worker, $PROGRAM, for a while, and expects it to send no page late afterwards."""
import fcntl
import os
import threading
import time

from harness import Worker, fail_if_stuck, network

MOMENT = 0.1  # seconds
NET = network({"bob": (20, 19), "cy": (1, 0)}, moment_ms=100, answer_timeout=30)


def leaves_a_missed_page_for_the_next_listening_moment():
    with Worker(NET) as worker:
        worker.send("voice bob\n")
        worker.expect("start bob voice")
        worker.hold_up(24 * MOMENT)
        paged = worker.expect("page bob a")
        assert paged > 19 and paged % 20 == 19
        assert "fell behind" in worker.stderr.readline()


def pages_on_time_with_no_room_to_say_that_it_fell_behind():
    warnings, full_pipe = os.pipe()
    size = os.write(full_pipe, b"x" * fcntl.fcntl(full_pipe, fcntl.F_GETPIPE_SZ))
    with Worker(NET, stderr=full_pipe) as worker:
        worker.send("voice cy\n")
        started = worker.expect("start cy voice")
        moment_0 = time.monotonic() - started * MOMENT
        worker.expect("page cy a")
        worker.hold_up(34 * MOMENT)

        # Standard error has no room for 20 more moments, and the page mustn't wait for that.
        threading.Timer(20 * MOMENT, os.read, [warnings, size]).start()
        worker.expect("widen cy neighbors")
        paged = worker.expect("page cy a")
        present = (time.monotonic() - moment_0) / MOMENT
        assert present < paged + 10, f"the page for moment {paged} came at {present:.0f}"


fail_if_stuck()
leaves_a_missed_page_for_the_next_listening_moment()
pages_on_time_with_no_room_to_say_that_it_fell_behind()
