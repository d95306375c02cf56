#!/usr/bin/env python3
"""Talks to the built worker, $PROGRAM, through real pipes and on the real clock."""
import fcntl
import json
import os
import signal
import subprocess
import threading
import time

MOMENT = 0.1

with open("net.json", "w") as file:
    json.dump({
        "timing": {"moment_ms": 100, "answer_timeout": 30},
        "towers": [
            {"name": "a", "area": "west", "capacity": 1, "neighbors": ["b"]},
            {"name": "b", "area": "west", "capacity": 1},
        ],
        "phones": [
            {"name": "ann", "tower": "a", "cycle": 4, "offset": 1},
            {"name": "bob", "tower": "a", "cycle": 20, "offset": 19},
            {"name": "cy", "tower": "a", "cycle": 1, "offset": 0},
        ],
    }, file)


class Worker:
    def __init__(self, stderr=subprocess.PIPE):
        self.stderr = stderr

    def __enter__(self):
        self.process = subprocess.Popen(
            [os.environ["PROGRAM"], "run", "net.json"],
            stdin=subprocess.PIPE, stdout=subprocess.PIPE, stderr=self.stderr, text=True)
        return self

    def __exit__(self, *_):
        self.process.kill()
        self.process.wait()

    def send(self, line):
        print(line, file=self.process.stdin, flush=True)

    def expect(self, start):
        """Reads a line, checks what follows its moment, and returns the moment."""
        moment, rest = self.process.stdout.readline().split(" ", 1)
        assert rest.startswith(start), f"expected {start!r}, but got {rest!r}"
        return int(moment)

    def hold_up(self, moments, meanwhile=None):
        self.process.send_signal(signal.SIGSTOP)
        time.sleep(2 * MOMENT)
        if meanwhile:
            self.send(meanwhile)
        time.sleep(moments * MOMENT)
        self.process.send_signal(signal.SIGCONT)


def finds_a_phone_at_a_neighbor():
    with Worker() as worker:
        worker.send("voice ann")
        worker.expect("start ann voice")
        paged = worker.expect("page ann a")
        assert paged % 4 == 1
        assert worker.expect("widen ann neighbors") >= paged + 30
        worker.expect("page ann a")
        worker.expect("page ann b")
        worker.send("answer ann b")
        worker.expect("found ann b")
        worker.process.stdin.close()
        assert worker.process.wait() == 0


def sends_no_page_late_after_being_held_up():
    with Worker() as worker:
        worker.send("voice bob")
        worker.expect("start bob voice")
        worker.hold_up(22)
        paged = worker.expect("page bob a")
        assert paged > 19 and paged % 20 == 19

        # An answer that came meanwhile is read before the attempt can time out.
        worker.hold_up(32, meanwhile="answer bob a")
        worker.expect("found bob a")
        worker.process.stdin.close()
        assert "fell behind" in worker.process.stderr.read()


def reads_an_answer_after_being_held_up_just_after_a_page():
    cores = os.sched_getaffinity(0)
    os.sched_setaffinity(0, {min(cores)})
    with Worker() as worker:
        # On one core, and with the worker last in line, this stops it before it can begin to wait.
        os.setpriority(os.PRIO_PROCESS, worker.process.pid, 19)
        worker.send("voice bob")
        worker.expect("start bob voice")
        worker.expect("page bob a")
        worker.hold_up(32, meanwhile="answer bob a")
        worker.expect("found bob a")
    os.sched_setaffinity(0, cores)


def sends_no_page_late_when_its_warning_has_to_wait():
    warnings, full_pipe = os.pipe()
    size = os.write(full_pipe, b"x" * fcntl.fcntl(full_pipe, fcntl.F_GETPIPE_SZ))
    with Worker(stderr=full_pipe) as worker:
        worker.send("voice cy")
        started = worker.expect("start cy voice")
        moment_0 = time.monotonic() - started * MOMENT
        worker.expect("page cy a")
        worker.hold_up(32)

        # The worker can't say that it fell behind until 20 more moments have passed.
        threading.Timer(20 * MOMENT, os.read, [warnings, size]).start()
        worker.expect("widen cy neighbors")
        paged = worker.expect("page cy a")
        present = (time.monotonic() - moment_0) / MOMENT
        assert present < paged + 10, f"the page for moment {paged} came at {present:.0f}"


def reports_open_searches_at_a_signal():
    with Worker() as worker:
        worker.send("data ann")
        worker.expect("start ann data")
        worker.expect("page ann a")
        worker.process.terminate()
        worker.expect("give_up ann stopped")
        assert worker.process.wait() == -signal.SIGTERM


signal.alarm(55)
finds_a_phone_at_a_neighbor()
sends_no_page_late_after_being_held_up()
reads_an_answer_after_being_held_up_just_after_a_page()
sends_no_page_late_when_its_warning_has_to_wait()
reports_open_searches_at_a_signal()
