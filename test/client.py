"""Starts the built server on the folder data/, and talks to it. It needs PROGRAM and PORT."""
import os
import socket
import subprocess

PORT = int(os.environ["PORT"])
TOKEN = "a-token-for-trying-it-out"  # as in README.md


class Server:
    """Runs for the length of a `with` block."""

    def __enter__(self):
        self._start()
        return self

    def __exit__(self, *_):
        self._kill()

    def crash_and_restart(self):
        """Every Client loses its connection."""
        self._kill()
        self._start()

    def shut_down(self):
        self.process.terminate()
        assert self.process.wait(30) == 0

    def _start(self):
        self.process = subprocess.Popen(
            [os.environ["PROGRAM"], "--listen", f"127.0.0.1:{PORT}"],
            env={**os.environ, "TOKENS": f"ann:{TOKEN}", "DATA": "data"},
            stdout=subprocess.PIPE,
        )
        assert self.process.stdout.readline().startswith(b"listening")

    def _kill(self):
        self.process.kill()
        self.process.wait()


class Client:
    def __init__(self):
        self.stream = socket.create_connection(("127.0.0.1", PORT), timeout=120).makefile("rw")
        self.greeting = self.send(f"HELLO {TOKEN}")

    def send(self, command, ending="OK "):
        self.stream.write(command + "\n")
        self.stream.flush()
        lines = []
        for line in self.stream:
            lines.append(line.rstrip("\n"))
            if line.startswith(("OK ", "ASK ", "ERR ")):
                assert line.startswith(ending), (command[:60], line)
                return lines
        raise AssertionError(f"no reply to {command[:60]}")
