#!/usr/bin/env python3
"""Holds up the built worker, $PROGRAM, while answers wait in its input, and expects them to count."""
import os
import signal
import time

from pipes import Worker, network

TIMEOUT = 50  # moments of 10 ms


def stop(worker):
    worker.send_signal(signal.SIGSTOP)
    os.waitpid(worker.pid, os.WUNTRACED)


def go_on_after_the_timeout(worker):
    time.sleep(TIMEOUT / 100 + 0.1)
    worker.send_signal(signal.SIGCONT)


def finds_every_phone_after_a_stop(pages):
    names = [f"p{at}" for at in range(3000)]
    net = network(dict.fromkeys(names, (1, 0)), capacity=3000, answer_timeout=TIMEOUT)
    with Worker(net) as worker:
        worker.send("".join(f"voice {name}\n" for name in names))
        worker.read_until(" page ", pages)
        stop(worker)
        worker.send("".join(f"answer {name} a\n" for name in names))
        worker.stdin.close()
        go_on_after_the_timeout(worker)
        kinds = [line.split()[1] for line in worker.stdout]
        assert kinds == ["found"] * 3000, f"{kinds.count('found')} found in {len(kinds)} lines"


def finds_a_phone_after_a_slow_reader():
    others = [f"p{at}" for at in range(7200)]
    phones = {"ann": (1, 0), **dict.fromkeys(others, (1_000_000, 999_999))}
    with Worker(network(phones, answer_timeout=TIMEOUT)) as worker:
        worker.send("voice ann\n")
        worker.read_until(" page ann ", 3)

        # Their lines fill the output's pipe. This is more than the input's pipe holds, too.
        worker.send("".join(f"background {name}\n" for name in others[:3000]))
        time.sleep(0.1)
        worker.send("".join(f"background {name}\n" for name in others[3000:]) + "answer ann a\n")
        time.sleep(TIMEOUT / 100 + 0.1)
        end = worker.read_until(" ann ")[-1]
        assert " found ann " in end, end


signal.alarm(55)
finds_every_phone_after_a_stop(pages=9000)
finds_every_phone_after_a_stop(pages=3000)
finds_a_phone_after_a_slow_reader()
