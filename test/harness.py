"""Starts the built server and talks to it, for the scripts beside this one.

The test runner sets PROGRAM and PORT.
"""
import os
import shutil
import socket
import subprocess
import time

PORT = int(os.environ["PORT"])
TOKEN = os.urandom(16).hex()


class Server:
    """Runs for the length of a `with` block. Its data is then removed, unless the block failed."""

    def __init__(self, **settings):
        self.settings = settings

    def __enter__(self):
        self.start()
        return self

    def __exit__(self, failure, *_):
        self.kill()
        if not failure:
            shutil.rmtree("data")

    def start(self):
        self.process = subprocess.Popen(
            [os.environ["PROGRAM"], "--listen", f"127.0.0.1:{PORT}", "--data", "data"],
            env={**os.environ, "CONTROLLERS": f"ann:{TOKEN}", **self.settings},
            stdout=subprocess.PIPE,
        )
        assert self.process.stdout.readline().startswith(b"listening")

    def kill(self):
        self.process.kill()
        self.process.wait()

    def kill_and_restart(self):
        self.kill()
        self.start()

    def shut_down(self):
        self.process.terminate()
        assert self.process.wait(30) == 0


class Client:
    def __init__(self):
        self.stream = socket.create_connection(("127.0.0.1", PORT), timeout=120).makefile("rw", encoding="utf-8")
        self.accepts(f"LOGIN {TOKEN}")

    def send(self, request):
        print(request, file=self.stream, flush=True)
        return self.receive()

    def receive(self):
        """Returns the lines of a listing, or else the one line of the reply."""
        reply = self.stream.readline().strip()
        if reply.startswith("LIST "):
            return [self.stream.readline().strip() for _ in range(int(reply[5:]))]
        return reply

    def accepts(self, request):
        reply = self.send(request)
        assert reply.startswith("OK"), (request, reply)

    def timed(self, request):
        began = time.monotonic()
        reply = self.send(request)
        print(f"{request}: {time.monotonic() - began:.3f} s")
        return reply


def promptly(client, request):
    began = time.monotonic()
    reply = client.timed(request)
    assert time.monotonic() - began < 1, request
    return reply
