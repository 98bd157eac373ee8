"""Starts the built broker and talks to it, for the scripts beside this file."""
import os
import socket
import subprocess
import time

PORT = int(os.environ["PORT"])
LAWYERS = [f"lawyer{i}" for i in range(100)]


def token(name):
    return f"{name}-0123456789abcdef"


class Broker:
    """Runs the broker on ./data, for as long as a `with` block lasts."""

    def __init__(self, memory="2G"):
        self.memory = memory

    def __enter__(self):
        self.start()
        return self

    def __exit__(self, *_):
        self.kill()

    def start(self):
        tokens = ",".join(f"{name}:{token(name)}" for name in ["nina"] + LAWYERS)
        self.process = subprocess.Popen(
            [os.environ["PROGRAM"], "--listen", f"127.0.0.1:{PORT}"],
            env={**os.environ, "TOKENS": tokens, "NEGOTIATORS": "nina", "STET_MEMORY": self.memory},
            stdout=subprocess.PIPE,
        )
        assert self.process.stdout.readline().startswith(b"listening"), "the broker didn't start"

    def kill(self):
        self.process.kill()
        self.process.wait()

    def restart(self):
        """Starts it again after a crash."""
        self.kill()
        self.start()

    def stop(self):
        self.process.terminate()
        assert self.process.wait(30) == 0, "the broker didn't stop cleanly"


class Client:
    def __init__(self, name):
        self.socket = socket.create_connection(("127.0.0.1", PORT), timeout=60)
        self.lines = self.socket.makefile(encoding="utf-8")
        assert self.ask(f"LOGIN {token(name)}") == f"OK {name}"

    def line(self):
        line = self.lines.readline()
        assert line, "the broker closed the connection"
        return line.rstrip("\n")

    def ask(self, request):
        self.socket.sendall(f"{request}\n".encode())
        return self.line()

    def edit(self, contract, version, steps, expected=None):
        began = time.monotonic()
        reply = self.ask("\n".join([f"EDIT {contract} {version}", *steps, "COMMIT"]))
        print(f"{contract}, {len(steps)} steps: {reply} in {time.monotonic() - began:.2f} s")
        assert reply.startswith(expected or f"OK {version + 1} 0"), reply
        for _ in range(int(reply.split()[2]) if reply.startswith("OK") else 0):
            assert self.line().startswith("BROKEN ")

    def notice(self):
        return list(iter(self.line, "END"))
