#!/usr/bin/env python3
"""Fills the built server's memory with old hours, and gets it going again on the same memory."""
from datetime import datetime, timedelta

from harness import CLIENTS, Client, send_all, server, stop

MEGABYTES = 16
STATIONS = 400
EMPTY = "OK short=0 ready=0 lent=0"


def hour(number):
    return f"{datetime(2026, 1, 1) + timedelta(hours=number):%Y-%m-%dT%H}"


def dropping(days):
    return ["--forget-before", hour(24 * days)[:10], "--drop-unfinished"]


def register():
    send_all([f"STATION s{i} {50 + i // 20 * 0.2:.1f} {i % 20 * 0.3:.1f}" for i in range(STATIONS)])


def connect():
    return [Client() for _ in range(CLIENTS)]


def report(clients, number):
    """Has every station report for an hour, all at once. Returns how many were accepted."""
    lines = [f"REPORT s{i} {hour(number)} 10" for i in range(STATIONS)]
    for at, client in enumerate(clients):
        client.send("\n".join(lines[at::CLIENTS]))
    replies = [clients[i % CLIENTS].file.readline().strip() for i in range(STATIONS)]
    assert set(replies) <= {"OK", "ERR unavailable"}, set(replies)
    return replies.count("OK")


def fill(first_hour):
    """Reports until one is refused. Returns how many were accepted, and the days that they span."""
    clients, total = connect(), 0
    for number in range(first_hour, first_hour + 1000):
        total += (accepted := report(clients, number))
        if accepted < STATIONS:
            return total, number // 24 + 1
    raise AssertionError("the memory never filled")


def check_an_hour(number):
    assert report(connect(), number) == STATIONS
    worker = Client()
    for _ in range(STATIONS):
        head, *_ = worker.bundle("NEXT 0")
        assert head[3] == hour(number), head
        assert worker.ask(f"FLAG {head[1]} good") == "OK"
    assert worker.ask("STATUS") == EMPTY


def a_server_that_filled_with_no_worker_on_goes_again():
    with server("--data", "queued", megabytes=MEGABYTES) as process:
        register()
        first_time, days = fill(0)
        stop(process)

    with server("--data", "queued", *dropping(days), megabytes=MEGABYTES):
        assert Client().ask("STATUS") == EMPTY
        check_an_hour(24 * days)
        second_time, _ = fill(24 * days + 1)
        assert second_time >= first_time / 2, (first_time, second_time)


a_server_that_filled_with_no_worker_on_goes_again()
