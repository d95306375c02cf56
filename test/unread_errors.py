#!/usr/bin/env python3
"""Gives the built worker, $PROGRAM, a standard error that nobody reads, and expects it to go on."""
import concurrent.futures
import itertools
import os
import pty
import re
import signal
import subprocess
import time

from harness import Worker, fail_if_stuck, network, socket_pair

NET = network({"ann": (50, 40)})
DROPPED = re.compile(r"pager: dropped (\d+) warnings? while standard error was full\n")


def pages_a_call_among_bad_lines():
    with Worker(NET) as worker:
        worker.send("voice ann\n" + "voice nobody\n" * 2000)
        kinds = [line.split()[1] for line in worker.read_until(" give_up ann no_answer ")]
        assert kinds == ["start", "page", "widen", "page", "widen", "page", "give_up"], kinds


def read_warnings(stream, sent):
    """Reads until each of that many bad lines is reported or counted, and returns the counts."""
    number, counts = 0, []
    while number < sent:
        line = stream.readline()
        if dropped := DROPPED.fullmatch(line):
            counts.append(int(dropped[1]))
            number += counts[-1]
        else:
            number += 1
            assert line == f"pager: line {number} is skipped: no phone is named nobody\n", line
    assert number == sent
    return counts


def says_once_how_many_were_dropped(is_ending):
    with Worker(NET) as worker:
        worker.send("voice nobody\n" * 5000 + "detach ann\n")
        worker.read_until(" detached ann")
        if is_ending:
            worker.stdin.close()
        time.sleep(0.2)
        assert len(read_warnings(worker.stderr, 5000)) == 1

        if not is_ending:
            worker.send("voice nobody\n")
            worker.stdin.close()
            assert "line 5002 is skipped" in worker.stderr.readline()
        assert worker.stderr.read() == "" and worker.wait() == 1


def cuts_no_line_in_a_pipe_that_it_shares():
    with Worker(NET, stderr=subprocess.STDOUT) as worker:
        worker.send("voice nobody\nanswer ann a\n" * 5000)
        worker.stdin.close()
        time.sleep(0.2)
        for line in worker.stdout:
            is_whole = re.fullmatch(r"\d+ seen ann a\n|pager: line \d+ [a-z: ]+ nobody\n", line)
            assert is_whole or DROPPED.fullmatch(line), line


def ends_as_usual(make_stream, ending):
    """Fills standard error, has the worker fall behind too, and then ends it in this way."""
    unread, stderr = make_stream()
    with Worker(NET, stderr=stderr) as worker:
        worker.send("x\n" * 20_000 + "voice ann\n")
        worker.read_until(" page ann ")
        worker.hold_up(0.3)
        worker.read_until(" page ann ")

        if ending == "input":
            worker.stdin.close()
            worker.read_until(" give_up ann no_answer ")
        elif ending == "signal":
            worker.terminate()
            worker.read_until(" give_up ann stopped ")
        else:
            worker.stdout.close()
        assert worker.wait(5) == {"input": 1, "signal": -signal.SIGTERM, "output": 2}[ending]


fail_if_stuck()
pages_a_call_among_bad_lines()
says_once_how_many_were_dropped(is_ending=False)
says_once_how_many_were_dropped(is_ending=True)
cuts_no_line_in_a_pipe_that_it_shares()
cases = itertools.product([os.pipe, socket_pair, pty.openpty], ["input", "signal", "output"])
with concurrent.futures.ThreadPoolExecutor(9) as pool:
    list(pool.map(ends_as_usual, *zip(*cases)))
