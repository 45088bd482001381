#!/usr/bin/env python3
"""Excludes a station from years of readings on the built server."""
from harness import FOUR_STATIONS, Client, hour, processor_time, reports, send_all, server, stop

HOURS = range(25_000)
ALL_READY = f"OK short=0 ready={4 * len(HOURS)} lent=0"
LEFT_SHORT = f"OK short={3 * len(HOURS)} ready={len(HOURS)} lent=0"


def one_request_gets_through_a_backlog_faster_than_it_came_in():
    before = processor_time()
    with server("--data", "backlog") as process:
        send_all(FOUR_STATIONS)
        send_all(reports(4, HOURS))
        stop(process)
    intake = processor_time() - before

    before = processor_time()
    with server("--data", "backlog") as process:
        client = Client()
        assert client.ask("EXCLUDE s0 1970-01-01T00") == "OK"
        assert client.ask("STATUS") == LEFT_SHORT
        assert client.ask("INCLUDE s0 1970-01-01T00") == "OK"
        assert client.ask("STATUS") == ALL_READY
        stop(process)
    used = processor_time() - before
    assert used < intake, f"it took {used:.1f} s, and the reports {intake:.1f} s"


def thousands_of_spans_outlast_a_kill():
    hours = [hour(number) for number in HOURS[::2]]
    with server("--data", "spans"):
        send_all(["STATION s0 50 0"])
        send_all([f"EXCLUDE s0 {each} {each}" for each in hours])
    with server("--data", "spans"):
        assert Client().ask("EXCLUDED s0").split()[1:] == [f"{each}..{each}" for each in hours]


one_request_gets_through_a_backlog_faster_than_it_came_in()
thousands_of_spans_outlast_a_kill()
