"""Runs the built worker, $PROGRAM, on pipes, with one tower. The scripts share this."""
import json
import os
import subprocess
import tempfile
import threading


def network(phones, capacity=1, **timing):
    """Writes a network with phones of these cycles and offsets at tower a, and returns its file."""
    with tempfile.NamedTemporaryFile("w", suffix=".json", dir=".", delete=False) as file:
        json.dump({
            "timing": timing,
            "towers": [{"name": "a", "area": "west", "capacity": capacity}],
            "phones": [
                {"name": name, "tower": "a", "cycle": cycle, "offset": offset}
                for name, (cycle, offset) in phones.items()
            ],
        }, file)
    return file.name


class Worker(subprocess.Popen):
    def __init__(self, net, stdin=subprocess.PIPE, stderr=subprocess.PIPE, prefix=()):
        super().__init__(
            [*prefix, os.environ["PROGRAM"], "run", net],
            stdin=stdin, stdout=subprocess.PIPE, stderr=stderr, text=True, errors="surrogateescape")

        # One that's stuck is killed, which ends its output and so fails the test.
        self.time_limit = threading.Timer(30, self.kill)
        self.time_limit.start()

    def __exit__(self, *failure):
        self.time_limit.cancel()
        self.kill()
        super().__exit__(*failure)

    def send(self, text):
        self.stdin.write(text)
        self.stdin.flush()

    def read_until(self, part, count=1):
        """Returns the lines up to the last of `count` that have this in them."""
        lines = []
        while count:
            lines.append(self.stdout.readline())
            assert lines[-1], f"the output ended without {part!r}, after {lines[-5:]}"
            count -= part in lines[-1]
        return lines
