"""What the scripts share: writing a network's file, and running the built program, $PROGRAM."""
import contextlib
import json
import os
import signal
import socket
import subprocess
import tempfile
import threading
import time

PROGRAM = os.environ["PROGRAM"]


def fail_if_stuck():
    """A script that waits for a stuck program would hold up the gate for good. This ends it with
    SIGALRM instead, just short of the minute that a script in test/ may take."""
    signal.alarm(55)


def write_network(towers, phones, **timing):
    """Writes a network to a new file, and returns the file's name."""
    with tempfile.NamedTemporaryFile("w", suffix=".json", dir=".", delete=False) as file:
        json.dump({"timing": timing, "towers": towers, "phones": phones}, file)
    return file.name


def network(phones, capacity=1, towers=None, **timing):
    """Writes a network whose phones, given as {name: (cycle, offset)}, are all at tower a. That's
    the only tower, unless `towers` lists them."""
    return write_network(
        towers or [{"name": "a", "area": "west", "capacity": capacity}],
        [
            {"name": name, "tower": "a", "cycle": cycle, "offset": offset}
            for name, (cycle, offset) in phones.items()
        ],
        **timing)


def output_of(*arguments, events=""):
    """Runs a command that has to succeed."""
    return subprocess.run(
        [PROGRAM, *arguments], input=events, check=True, stdout=subprocess.PIPE, text=True).stdout


def socket_pair():
    """Returns two descriptors, as os.pipe and pty.openpty do."""
    return [end.detach() for end in socket.socketpair()]


class Worker(subprocess.Popen):
    """The `run` command. It's killed at the end of its `with` block."""

    def __init__(self, net, stdin=subprocess.PIPE, stderr=subprocess.PIPE, prefix=(), seconds=30):
        super().__init__(
            [*prefix, PROGRAM, "run", net],
            stdin=stdin, stdout=subprocess.PIPE, stderr=stderr, text=True, errors="surrogateescape")

        # One that's stuck is killed, which ends its output and so fails the test.
        self.time_limit = threading.Timer(seconds, self.kill)
        self.time_limit.start()

    def __exit__(self, *failure):
        self.time_limit.cancel()
        self.kill()
        super().__exit__(*failure)

    def send(self, text):
        self.stdin.write(text)
        self.stdin.flush()

    def expect(self, start):
        """Reads a line, checks what follows its moment, and returns the moment."""
        moment, rest = self.stdout.readline().split(" ", 1)
        assert rest.startswith(start), f"expected {start!r}, but got {rest!r}"
        return int(moment)

    def read_until(self, part, count=1):
        """Returns the lines up to the last of `count` that have this in them."""
        lines = []
        while count:
            lines.append(self.stdout.readline())
            assert lines[-1], f"the output ended without {part!r}, after {lines[-5:]}"
            count -= part in lines[-1]
        return lines

    @contextlib.contextmanager
    def held_up(self, seconds):
        """Stops the worker during the `with` block, and for this long after it."""
        self.send_signal(signal.SIGSTOP)
        os.waitpid(self.pid, os.WUNTRACED)
        yield
        time.sleep(seconds)
        self.send_signal(signal.SIGCONT)

    def hold_up(self, seconds):
        with self.held_up(seconds):
            pass
