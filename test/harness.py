"""Starts the built server and talks to it, for the scripts beside this file."""
import os
import resource
import socket
import subprocess
import tempfile
from contextlib import contextmanager
from datetime import datetime, timedelta
from pathlib import Path

PORT = int(os.environ["PORT"])
CLIENTS = 50


# Running the server

class NotStarted(Exception):
    """The server exited with that code, and never said that it was listening."""


@contextmanager
def server(*flags, megabytes=None, log=None):
    command = [os.environ["PROGRAM"], "--listen", f"127.0.0.1:{PORT}", *flags]
    limit = {"STET_MEMORY": f"{int(megabytes * 1024)}K"} if megabytes else {}
    process = subprocess.Popen(command, stdout=subprocess.PIPE, stderr=log,
                               env={**os.environ, **limit})
    try:
        if not process.stdout.readline().startswith(b"listening"):
            raise NotStarted(process.wait(30))
        yield process
    finally:
        process.kill()
        process.wait()


def is_refused_for_memory(*flags, megabytes):
    """Tries a start, which has to listen or else say that its rules need more memory."""
    with tempfile.TemporaryFile("w+") as log:
        try:
            with server(*flags, megabytes=megabytes, log=log):
                return False
        except NotStarted as failure:
            log.seek(0)
            assert failure.args == (1,) and "rules need more memory" in log.read(), failure
            return True


def stop(process):
    process.terminate()
    assert process.wait(30) == 0


def processor_time():
    """The seconds that all servers have used, of those that have stopped."""
    return resource.getrusage(resource.RUSAGE_CHILDREN).ru_utime


def files_in(folder):
    return [path for path in Path(folder).rglob("*") if path.is_file()]


def size_of(folder):
    return sum(path.stat().st_size for path in files_in(folder))


# Wording requests

def hour(number):
    """The hour that's so many after the start of 2000."""
    return f"{datetime(2000, 1, 1) + timedelta(hours=number):%Y-%m-%dT%H}"


def date(number):
    """The day that's so many after the start of 2000."""
    return hour(24 * number)[:10]


def long_name(number):
    """A name of the greatest length."""
    return f"{number:032}"


def grid(side, degrees):
    """Registers a square of stations that have long names, so many degrees apart."""
    return [f"STATION {long_name(i)} {40 + i // side * degrees:.6f} {i % side * degrees:.6f}"
            for i in range(side * side)]


# Registers s0 to s3, which are all in range of each other.
FOUR_STATIONS = [f"STATION s{i} 50.{i} 0" for i in range(4)]


def reports(stations, hours):
    """Has that many stations, from s0 on, report for each of the hours with those numbers."""
    return [f"REPORT s{i} {when} 10" for when in map(hour, hours) for i in range(stations)]


# Talking to the server

class Client:
    def __init__(self):
        self.file = socket.create_connection(("127.0.0.1", PORT), timeout=120).makefile("rw")

    def send(self, line):
        self.file.write(line + "\n")
        self.file.flush()

    def receive(self):
        """Returns the next reply, with all of its lines if it's a bundle."""
        head = self.file.readline()
        count = int(field(head.split(), "neighbors")) if head.startswith("BUNDLE ") else 0
        lines = [head] + [self.file.readline() for _ in range(count)]
        assert lines[-1].endswith("\n"), "the server hung up"
        return "".join(lines)[:-1]

    def ask(self, line):
        self.send(line)
        return self.receive()

    def bundle(self, line):
        """Returns a bundle's lines, each split into words, or None."""
        if (reply := self.ask(line)) == "NONE":
            return None
        assert reply.startswith("BUNDLE "), reply
        return [each.split() for each in reply.splitlines()]


def field(words, name):
    return next(word for word in words if word.startswith(name + "=")).split("=")[1]


def connect(count=CLIENTS):
    return [Client() for _ in range(count)]


def ask_all(lines, clients=None):
    """Shares the lines among many connections, which send them at once. Returns their replies."""
    clients, replies = clients or connect(), []
    batch_size = 100 * len(clients)  # A socket holds this many, so neither side is kept waiting.
    for first in range(0, len(lines), batch_size):
        batch = lines[first:first + batch_size]
        for at, client in enumerate(clients[:len(batch)]):
            client.send("\n".join(batch[at::len(clients)]))
        replies += [clients[at % len(clients)].receive() for at in range(len(batch))]
    return replies


def send_all(lines):
    """The same, for lines that have to get OK."""
    for line, reply in zip(lines, ask_all(lines)):
        assert reply == "OK", f"{line}: {reply}"
