#!/usr/bin/env python3
"""Runs the built server on real sockets and a real disk, at its largest sizes."""
import math
import time
from concurrent.futures import ThreadPoolExecutor
from decimal import Decimal

from harness import (CLIENTS, Client, date, field, files_in, grid, hour, long_name,
                     processor_time, send_all, server, size_of, stop)

HOUR = hour(9)
MAX_STATIONS = 10_000


def check_estimate(bundle):
    head, *neighbors = bundle
    assert sum(Decimal(field(words, "weight")) for words in neighbors) == 1
    inverses = [1 / max(int(field(words, "meters")), 1) for words in neighbors]
    readings = [float(field(words, "reading")) for words in neighbors]
    exact = math.fsum(i * r for i, r in zip(inverses, readings)) / math.fsum(inverses)
    assert abs(float(field(head, "estimate")) - exact) < 0.006, head


def varied_reports(count):
    return [f"REPORT {long_name(i)} {HOUR} {i * 7 % 300 / 10}" for i in range(count)]


def largest_bundle_survives_a_kill_and_a_shutdown():
    with server("--data", "dense"):
        send_all(grid(100, 0.002))
        client = Client()
        assert client.ask("STATION extra 0 0") == "ERR too_many_stations"
        send_all(varied_reports(MAX_STATIONS))
        bundle = client.bundle("NEXT 0")
        assert len(bundle) == MAX_STATIONS
        check_estimate(bundle)

    for _ in range(2):
        with server("--data", "dense") as process:
            assert Client().bundle("SHOW 1") == bundle
            stop(process)

    # Excluding one of its neighbors queues its recheck, and keeps that one out of the next bundle.
    with server("--data", "dense", "--lease", "1h"):
        client, broken = Client(), bundle[-1][0]
        assert client.ask("FLAG 1 suspect") == "OK"
        assert client.ask(f"EXCLUDE {broken} 1970-01-01T00") == "OK"
        assert client.ask("STATUS") == f"OK short=0 ready={MAX_STATIONS} lent=0"
        head, *neighbors = client.bundle("NEXT 0")
        assert len(neighbors) == MAX_STATIONS - 1 - (head[2] != broken)
        assert broken not in [words[0] for words in neighbors]

    # Every station of the full network is renamed, and only the next bundle has the new names.
    with server("--data", "dense", "--lease", "1h") as process:
        send_all([f"RENAME {long_name(i)} n{i:031}" for i in range(MAX_STATIONS)])
        head, *neighbors = renamed = Client().bundle("NEXT 0")
        assert head[2].startswith("n") and all(words[0].startswith("n") for words in neighbors)
        stop(process)
    with server("--data", "dense", "--lease", "1h"):
        client = Client()
        assert client.bundle("SHOW 1") == bundle
        assert client.bundle(f"SHOW {head[1]}") == renamed
        assert client.ask("EXCLUDED") == f"OK n{broken[1:]}"
        assert client.ask(f"STATION {broken} 0 0") == "ERR name_taken"

    # No other user of this machine can read what's saved.
    saved = files_in("dense")
    assert saved and all(path.stat().st_mode & 0o077 == 0 for path in saved), saved


def workers_check_every_reading_as_reports_arrive():
    is_reporting = True

    def work():
        client, ids = Client(), []
        while True:
            is_last_round = not is_reporting
            if bundle := client.bundle("NEXT 1"):
                check_estimate(bundle)
                flag = "suspect" if field(bundle[0], "strays") == "yes" else "good"
                assert client.ask(f"FLAG {bundle[0][1]} {flag}") == "OK"
                ids.append(int(bundle[0][1]))
            elif is_last_round:
                return ids

    with server("--data", "regional", "--lease", "1h"), ThreadPoolExecutor(CLIENTS) as pool:
        send_all(grid(30, 0.2))
        workers = [pool.submit(work) for _ in range(CLIENTS)]
        try:
            send_all(varied_reports(900))
        finally:
            is_reporting = False
        ids = sorted(id for worker in workers for id in worker.result())
        assert ids == list(range(1, len(ids) + 1))

        client = Client()
        assert client.ask("STATUS") == "OK short=0 ready=0 lent=0"
        for i in range(900):
            assert client.ask(f"PUBLISHED {long_name(i)} {HOUR}").endswith(" recheck=no")


def a_worker_gets_a_spare_bundle_while_another_waits():
    with server("--data", "spare"), ThreadPoolExecutor(1) as pool:
        *earlier, last = varied_reports(4)
        send_all(grid(2, 0.1))
        send_all(earlier)
        waiting = pool.submit(Client().bundle, "NEXT 60")
        time.sleep(0.2)  # It joins the line.

        # The last report makes four bundles ready, and NEXT arrives right behind it.
        client = Client()
        assert client.ask(f"{last}\nNEXT 0") == "OK"
        assert (reply := client.receive()).startswith("BUNDLE "), reply
        assert waiting.result()


def new_rules_get_through_a_backlog_about_as_fast_as_it_came_in():
    # The radius was given in kilometers, so an hour's readings are all short of neighbors.
    before = processor_time()
    with server("--data", "backlog", "--radius", "50") as process:
        send_all(grid(100, 0.002))
        send_all(varied_reports(MAX_STATIONS))
        stop(process)
    intake = processor_time() - before

    # Looser rules go through the backlog at the start, and stricter ones at the next NEXT.
    all_short = f"OK short={MAX_STATIONS} ready=0 lent=0"
    for options, status in [
        (["--radius", "50", "--tolerance", "1"], all_short),
        (["--radius", "50", "--min-neighbors", "1"], all_short),
        (["--radius", "20100000"], f"OK short=0 ready={MAX_STATIONS - 1} lent=1"),
        (["--radius", "50"], f"OK short={MAX_STATIONS - 1} ready=0 lent=1"),
        (["--radius", "50000"], f"OK short=0 ready={MAX_STATIONS - 2} lent=2"),
    ]:
        before = processor_time()
        with server("--data", "backlog", "--lease", "1h", *options) as process:
            client = Client()
            client.bundle("NEXT 0")
            assert client.ask("STATUS") == status, options
            stop(process)
        used = processor_time() - before
        assert used < 3 * intake, f"{options} took {used:.1f} s, and the reports {intake:.1f} s"


def forgotten_hours_leave_the_disk():
    with server("--data", "old") as process:
        send_all(grid(15, 0.002))
        send_all(varied_reports(225))
        client = Client()
        while bundle := client.bundle("NEXT 0"):
            assert client.ask(f"FLAG {bundle[0][1]} bad") == "OK"
        stop(process)

    before = size_of("old")
    with server("--data", "old", "--forget-before", date(1)):
        assert (after := size_of("old")) < before / 2, f"{before} bytes became {after}"


largest_bundle_survives_a_kill_and_a_shutdown()
workers_check_every_reading_as_reports_arrive()
a_worker_gets_a_spare_bundle_while_another_waits()
new_rules_get_through_a_backlog_about_as_fast_as_it_came_in()
forgotten_hours_leave_the_disk()
