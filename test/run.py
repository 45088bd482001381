#!/usr/bin/env python3
"""Runs the built server on real sockets and a real disk, at the largest sizes that it allows."""
import math
import os
import socket
import subprocess
from concurrent.futures import ThreadPoolExecutor
from contextlib import contextmanager
from decimal import Decimal

PORT = int(os.environ["PORT"])
HOUR = "2027-01-07T09"
MAX_STATIONS = 10_000
CLIENTS = 50


@contextmanager
def server(*flags):
    command = [os.environ["PROGRAM"], "--listen", f"127.0.0.1:{PORT}", *flags]
    process = subprocess.Popen(command, stdout=subprocess.PIPE)
    try:
        assert process.stdout.readline().startswith(b"listening"), "the server didn't start"
        yield process
    finally:
        process.kill()
        process.wait()


class Client:
    def __init__(self):
        self.file = socket.create_connection(("127.0.0.1", PORT), timeout=120).makefile("rw")

    def ask(self, line):
        self.file.write(line + "\n")
        self.file.flush()
        return self.file.readline().strip()

    def bundle(self, line):
        """Returns a bundle's lines, each split into words, or None."""
        head = self.ask(line)
        if head == "NONE":
            return None
        assert head.startswith("BUNDLE "), head
        count = int(field(head.split(), "neighbors"))
        return [head.split()] + [self.file.readline().split() for _ in range(count)]


def field(words, name):
    return next(word for word in words if word.startswith(name + "=")).split("=")[1]


def send_all(lines):
    def send(share):
        client = Client()
        for line in share:
            assert (reply := client.ask(line)) == "OK", f"{line}: {reply}"

    with ThreadPoolExecutor(CLIENTS) as pool:
        list(pool.map(send, [lines[i::CLIENTS] for i in range(CLIENTS)]))


def check_estimate(bundle):
    head, *neighbors = bundle
    assert sum(Decimal(field(words, "weight")) for words in neighbors) == 1
    inverses = [1 / max(int(field(words, "meters")), 1) for words in neighbors]
    readings = [float(field(words, "reading")) for words in neighbors]
    exact = math.fsum(i * r for i, r in zip(inverses, readings)) / math.fsum(inverses)
    assert abs(float(field(head, "estimate")) - exact) < 0.006, head


def grid(side, degrees):
    return [f"STATION {i:032} {40 + i // side * degrees:.6f} {i % side * degrees:.6f}"
            for i in range(side * side)]


def reports(count):
    return [f"REPORT {i:032} {HOUR} {i * 7 % 300 / 10}" for i in range(count)]


def largest_bundle_survives_a_kill_and_a_shutdown():
    with server("--data", "dense"):
        send_all(grid(100, 0.002))
        client = Client()
        assert client.ask("STATION extra 0 0") == "ERR too_many_stations"
        send_all(reports(MAX_STATIONS))
        bundle = client.bundle("NEXT 0")
        assert len(bundle) == MAX_STATIONS
        check_estimate(bundle)

    for _ in range(2):
        with server("--data", "dense") as process:
            assert Client().bundle("SHOW 1") == bundle
            process.terminate()
            assert process.wait(30) == 0


def workers_check_every_reading_as_reports_arrive():
    is_reporting = True

    def work():
        client, ids = Client(), []
        while True:
            is_last_round = not is_reporting
            if bundle := client.bundle("NEXT 1"):
                check_estimate(bundle)
                flag = "suspect" if field(bundle[0], "strays") == "yes" else "good"
                assert client.ask(f"FLAG {bundle[0][1]} {flag}") == "OK"
                ids.append(int(bundle[0][1]))
            elif is_last_round:
                return ids

    with server("--data", "regional", "--lease", "1h"), ThreadPoolExecutor(CLIENTS) as pool:
        send_all(grid(30, 0.2))
        workers = [pool.submit(work) for _ in range(CLIENTS)]
        try:
            send_all(reports(900))
        finally:
            is_reporting = False
        ids = sorted(id for worker in workers for id in worker.result())
        assert ids == list(range(1, len(ids) + 1))

        client = Client()
        assert client.ask("STATUS") == "OK short=0 ready=0 lent=0"
        for i in range(900):
            assert client.ask(f"PUBLISHED {i:032} {HOUR}").endswith(" recheck=no")


largest_bundle_survives_a_kill_and_a_shutdown()
workers_check_every_reading_as_reports_arrive()
