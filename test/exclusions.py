#!/usr/bin/env python3
"""Excludes a station from years of readings on the built server, with room to spare and without."""
import shutil

from harness import FOUR_STATIONS, Client, hour, processor_time, reports, send_all, server, stop

HOURS = range(25_000)
ALL_READY = f"OK short=0 ready={4 * len(HOURS)} lent=0"
LEFT_SHORT = f"OK short={3 * len(HOURS)} ready={len(HOURS)} lent=0"


def one_request_gets_through_a_backlog_faster_than_it_came_in():
    before = processor_time()
    with server("--data", "backlog") as process:
        send_all(FOUR_STATIONS)
        send_all(reports(4, HOURS))
        stop(process)
    intake = processor_time() - before
    shutil.copytree("backlog", "roomy")

    before = processor_time()
    with server("--data", "roomy") as process:
        client = Client()
        assert client.ask("EXCLUDE s0 1970-01-01T00") == "OK"
        assert client.ask("STATUS") == LEFT_SHORT
        assert client.ask("INCLUDE s0 1970-01-01T00") == "OK"
        assert client.ask("STATUS") == ALL_READY
        stop(process)
    used = processor_time() - before
    assert used < intake, f"it took {used:.1f} s, and the reports {intake:.1f} s"


def an_exclusion_that_outgrows_the_memory_changes_nothing():
    # Each limit takes all of it, until one is too small. That one still had room for a request.
    for megabytes in range(26, 0, -2):
        folder = shutil.copytree("backlog", f"in-{megabytes}")
        with server("--data", folder, megabytes=megabytes):
            client = Client()
            assert client.ask("INCLUDE s0 1970-01-01T00") == "OK"
            reply = client.ask("EXCLUDE s0 1970-01-01T00")
            outcome = (reply, client.ask("EXCLUDED"), client.ask("STATUS"))
        if outcome != ("OK", "OK s0", LEFT_SHORT):
            break
    assert outcome == ("ERR unavailable", "OK", ALL_READY), outcome

    with server("--data", folder):
        assert Client().ask("STATUS") == ALL_READY


def a_refused_exclusion_leaves_the_network_running():
    with server("--data", "decade", megabytes=64) as process:
        send_all(FOUR_STATIONS)
        send_all(reports(4, range(90_000)))
        client = Client()
        assert client.ask("EXCLUDE s0 1970-01-01T00") == "ERR unavailable"
        assert client.ask("EXCLUDED") == "OK"
        assert (reply := client.ask(f"REPORT s0 {hour(100_000)} 10")) == "OK", reply
        assert client.bundle("NEXT 0")[0][1] == "1"
        assert client.ask(f"EXCLUDE s0 {hour(24)} {hour(47)}") == "OK"
        stop(process)

    with server("--data", "decade", megabytes=256):
        assert Client().ask("EXCLUDE s0 1970-01-01T00") == "OK"


def thousands_of_spans_outlast_a_kill():
    hours = [hour(number) for number in HOURS[::2]]
    with server("--data", "spans"):
        send_all(["STATION s0 50 0"])
        send_all([f"EXCLUDE s0 {each} {each}" for each in hours])
    with server("--data", "spans"):
        assert Client().ask("EXCLUDED s0").split()[1:] == [f"{each}..{each}" for each in hours]


one_request_gets_through_a_backlog_faster_than_it_came_in()
an_exclusion_that_outgrows_the_memory_changes_nothing()
a_refused_exclusion_leaves_the_network_running()
thousands_of_spans_outlast_a_kill()
