"""Starts the built server and talks to it, for the scripts beside this file."""
import os
import resource
import socket
import subprocess
import tempfile
from concurrent.futures import ThreadPoolExecutor
from contextlib import contextmanager

PORT = int(os.environ["PORT"])
CLIENTS = 50


class NotStarted(Exception):
    """The server exited with that code, and never said that it was listening."""


@contextmanager
def server(*flags, megabytes=None, log=None):
    command = [os.environ["PROGRAM"], "--listen", f"127.0.0.1:{PORT}", *flags]
    limit = {"STET_MEMORY": f"{int(megabytes * 1024)}K"} if megabytes else {}
    process = subprocess.Popen(command, stdout=subprocess.PIPE, stderr=log,
                               env={**os.environ, **limit})
    try:
        if not process.stdout.readline().startswith(b"listening"):
            raise NotStarted(process.wait(30))
        yield process
    finally:
        process.kill()
        process.wait()


def is_refused_for_memory(*flags, megabytes):
    """Tries a start, which has to listen or else say that its rules need more memory."""
    with tempfile.TemporaryFile("w+") as log:
        try:
            with server(*flags, megabytes=megabytes, log=log):
                return False
        except NotStarted as failure:
            log.seek(0)
            assert failure.args == (1,) and "rules need more memory" in log.read(), failure
            return True


def stop(process):
    process.terminate()
    assert process.wait(30) == 0


def processor_time():
    """The seconds that all servers have used, of those that have stopped."""
    return resource.getrusage(resource.RUSAGE_CHILDREN).ru_utime


class Client:
    def __init__(self):
        self.file = socket.create_connection(("127.0.0.1", PORT), timeout=120).makefile("rw")

    def send(self, line):
        self.file.write(line + "\n")
        self.file.flush()

    def ask(self, line):
        self.send(line)
        return self.file.readline().strip()

    def reply(self, line):
        """Returns all the lines of any reply."""
        head = self.ask(line)
        count = int(field(head.split(), "neighbors")) if head.startswith("BUNDLE ") else 0
        return "\n".join([head] + [self.file.readline().strip() for _ in range(count)])

    def bundle(self, line):
        """Returns a bundle's lines, each split into words, or None."""
        head = self.ask(line)
        if head == "NONE":
            return None
        assert head.startswith("BUNDLE "), head
        count = int(field(head.split(), "neighbors"))
        return [head.split()] + [self.file.readline().split() for _ in range(count)]


def field(words, name):
    return next(word for word in words if word.startswith(name + "=")).split("=")[1]


def send_all(lines):
    def send(share):
        client = Client()
        for line in share:
            assert (reply := client.ask(line)) == "OK", f"{line}: {reply}"

    with ThreadPoolExecutor(CLIENTS) as pool:
        list(pool.map(send, [lines[i::CLIENTS] for i in range(CLIENTS)]))


def ask_all(lines):
    """Sends the lines on many connections without waiting, and returns their one-line replies."""
    clients, replies = [Client() for _ in range(CLIENTS)], []
    for first in range(0, len(lines), 100 * CLIENTS):
        some = lines[first:first + 100 * CLIENTS]
        for at, client in enumerate(clients[:len(some)]):
            client.send("\n".join(some[at::CLIENTS]))
        replies += [clients[at % CLIENTS].file.readline().strip() for at in range(len(some))]
    return replies
