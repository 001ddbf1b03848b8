"""Starts the built broker and talks to it, for the scripts in this folder.

A script starts in an empty folder, with the program's path in PROGRAM and a free port in PORT.
"""
import os
import resource
import socket
import subprocess
import time
from concurrent.futures import ThreadPoolExecutor
from contextlib import contextmanager

PORT = int(os.environ["PORT"])


def write_tokens(shops, analysts, team=("team",)):
    with open("tokens", "w") as tokens:
        for role, names in [(1, shops), (2, analysts), (3, team)]:
            tokens.writelines(f"{name} {role} {name}-0123456789abcdef\n" for name in names)


class TurnedAway(Exception):
    pass


class Client:
    def __init__(self, name, timeout=600):
        with socket.create_connection(("127.0.0.1", PORT), timeout) as connection:
            self.stream = connection.makefile("rw")
        reply = self.ask(f"LOGIN {name}-0123456789abcdef")
        if reply == "ERR try-later":
            raise TurnedAway(name)
        assert reply.endswith(name), reply

    def read(self):
        return self.stream.readline().rstrip("\n")

    def send(self, line):
        print(line, file=self.stream, flush=True)

    def ask(self, line):
        self.send(line)
        return self.read()


def report_all(round, figures):
    """Has each of these shops report its figure, on a connection of its own, 50 at a time."""
    def report(shop):
        check(Client(shop).ask(f"REPORT {round} {figures[shop]}"), "OK")

    with ThreadPoolExecutor(50) as pool:
        list(pool.map(report, figures))


def command(options=()):
    usual = ["--listen", f"127.0.0.1:{PORT}", "--tokens", "tokens", "--data", "data"]
    return [os.environ["PROGRAM"], *usual, *options]


@contextmanager
def broker(log=None, options=()):
    process = subprocess.Popen(command(options), stdout=subprocess.PIPE, stderr=log)
    try:
        assert process.stdout.readline().startswith(b"listening")
        yield process
    finally:
        process.kill()
        process.wait()


@contextmanager
def timed(step):
    start = time.monotonic()
    yield
    print(f"{step}: {time.monotonic() - start:.1f} s", flush=True)


def peak_megabytes():
    """The most memory that was used by any broker that has ended."""
    return resource.getrusage(resource.RUSAGE_CHILDREN).ru_maxrss // 1024


def check(actual, expected):
    assert actual == expected, f"got {actual!r}, and not {expected!r}"
