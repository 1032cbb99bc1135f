# What the scripts in test/ and slow/ share. It has no #! line, so the test runner doesn't run it.
# PROGRAM is the built server, and PORT is a free port.
import datetime
import os
import socket
import subprocess
import time

PORT = int(os.environ["PORT"])
TOKEN = "token-for-the-test-script"
FIRST = datetime.date(3000, 1, 1)  # The real clock is running, so everything is far ahead.


class Server:
    """Runs the built server on the folder data, until its `with` block ends."""

    def __enter__(self):
        self.start()
        return self

    def __exit__(self, *_):
        self.kill()

    def start(self):
        self.process = subprocess.Popen(
            [os.environ["PROGRAM"], "--listen", f"127.0.0.1:{PORT}", "--data", "data"],
            env={**os.environ, "OPERATORS": f"ann:{TOKEN}"},
            stdout=subprocess.PIPE,
        )
        assert self.process.stdout.readline().startswith(b"listening")

    def kill(self):
        self.process.kill()
        self.process.wait()

    def restart(self):
        """Kills it and starts it again. Returns how many seconds it took to start."""
        self.kill()
        began = time.monotonic()
        self.start()
        return time.monotonic() - began

    def stop(self):
        """Sends it SIGTERM, and returns its exit code."""
        self.process.terminate()
        return self.process.wait(timeout=20)

    def peak_memory(self):
        with open(f"/proc/{self.process.pid}/status") as status:
            return next(line.strip() for line in status if line.startswith("VmHWM"))


class Client:
    def __init__(self, log_in=False):
        self.socket = socket.create_connection(("127.0.0.1", PORT), timeout=50)
        self.lines = self.socket.makefile("r")
        if log_in:
            self.ask(f"LOGIN {TOKEN}")

    def ask(self, request, status="OK"):
        """Returns the reply's lines of data, and its last line."""
        self.socket.sendall(f"{request}\n".encode())
        data = []
        for line in self.lines:
            if line.startswith(("OK", "ERR")):
                assert line.startswith(status), f"{request[:80]}: {line}"
                return data, line.strip()
            data.append(line.strip())
        raise AssertionError(f"{request[:80]}: the connection closed")

    def ask_all(self, requests):
        for request in requests:
            self.ask(request)

    def draft(self, name, zone, days, edits=()):
        """Opens a job for a range of day numbers. Its runs take a minute, unless the edits say otherwise."""
        span = f"{day(days[0])} {day(days[-1])}"
        self.ask_all([f"OPEN {name}", f"SET ZONE {zone}", f"SET SPAN {span}", "SET DURATION 1m", *edits])

    def publish(self, name, zone, days, edits=(), anyway=False):
        self.draft(name, zone, days, [*edits, "PREVIEW", "ACCEPT ANYWAY" if anyway else "ACCEPT"])


def day(number):
    return FIRST + datetime.timedelta(days=number)


def times(count, step):
    return ",".join(f"{i * step // 60:02}:{i * step % 60:02}" for i in range(count))
