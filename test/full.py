#!/usr/bin/env python3
"""Fills the built server's memory with old hours, and gets it going again on the same memory."""
import shutil

from harness import (Client, ask_all, connect, date, hour, is_refused_for_memory, reports,
                     send_all, server, size_of, stop)

MEGABYTES = 16
STATIONS = 400
EMPTY = "OK short=0 ready=0 lent=0"


def dropping(days):
    return ["--forget-before", date(days), "--drop-unfinished"]


def register():
    send_all([f"STATION s{i} {50 + i // 20 * 0.2:.1f} {i % 20 * 0.3:.1f}" for i in range(STATIONS)])


def fill(first_hour, each_hour=lambda: None):
    """Reports until one is refused. Returns how many were accepted, and the days that they span."""
    clients, total = connect(), 0
    for number in range(first_hour, first_hour + 1000):
        replies = ask_all(reports(STATIONS, [number]), clients)
        assert set(replies) <= {"OK", "ERR unavailable"}, set(replies)
        total += replies.count("OK")
        if "ERR unavailable" in replies:
            return total, number // 24 + 1
        each_hour()
    raise AssertionError("the memory never filled")


def check_an_hour(number):
    send_all(reports(STATIONS, [number]))
    worker = Client()
    for _ in range(STATIONS):
        head, *_ = worker.bundle("NEXT 0")
        assert head[3] == hour(number), head
        assert worker.ask(f"FLAG {head[1]} good") == "OK"
    assert worker.ask("STATUS") == EMPTY


def a_server_that_filled_with_no_worker_on_goes_again():
    with server("--data", "queued", megabytes=MEGABYTES) as process:
        register()
        first_time, days = fill(0)
        stop(process)

    before = size_of("queued")
    with server("--data", "queued", *dropping(days), megabytes=MEGABYTES):
        assert (after := size_of("queued")) < before / 2, f"{before} bytes became {after}"
        assert Client().ask("STATUS") == EMPTY
        check_an_hour(24 * days)
        second_time, _ = fill(24 * days + 1)
        assert second_time >= first_time / 2, (first_time, second_time)


def take_without_flagging():
    ask_all(["NEXT 0"] * STATIONS, [Client()])


def peak_kilobytes(process):
    with open(f"/proc/{process.pid}/status") as lines:
        return next(int(line.split()[1]) for line in lines if line.startswith("VmHWM:"))


def it_goes_again_after_a_kill_whatever_filled_it():
    # The start that drops has the default options, so it also frees the readings that were short.
    for folder, options, each_hour in [
        ("short", ["--radius", "50"], lambda: None),
        ("lent", ["--lease", "1h"], take_without_flagging),
    ]:
        with server("--data", folder, *options, megabytes=MEGABYTES) as process:
            register()
            _, days = fill(0, each_hour)
            when_full = peak_kilobytes(process)

        with server("--data", folder, *dropping(days), megabytes=MEGABYTES) as process:
            assert Client().ask("STATUS") == EMPTY, folder
            assert (peak := peak_kilobytes(process)) < 1.1 * when_full, (folder, peak, when_full)
            check_an_hour(24 * days)


def dropping_a_few_days_leaves_the_room_that_a_restart_would():
    # Each restart finds a little more room, as it did for the operator who kept trying.
    days = 0
    for _ in range(3):
        with server("--data", "some", megabytes=MEGABYTES) as process:
            if days == 0:
                register()
            _, days = fill(24 * days)
            stop(process)

    with server("--data", "some", *dropping(2), megabytes=MEGABYTES):
        shutil.copytree("some", "restarted")
        at_once, _ = fill(24 * days)
    with server("--data", "restarted", megabytes=MEGABYTES):
        after_a_restart, _ = fill(24 * days)
    assert at_once >= after_a_restart / 2 >= STATIONS, (at_once, after_a_restart)


def looser_rules_wait_until_there_is_room_for_them():
    def has_work(*options, megabytes):
        with server(*options, megabytes=megabytes):
            client = Client()
            return client.ask("STATUS").startswith("OK short=0 ") and client.bundle("NEXT 0")

    with server("--data", "mistyped", "--radius", "50", megabytes=MEGABYTES) as process:
        register()
        accepted, _ = fill(0)
        stop(process)

    # The last hour's reports raced, so some may have no neighbor that got in. This completes it.
    with server("--data", "mistyped", "--radius", "50") as process:
        send_all(reports(STATIONS, [accepted // STATIONS]))
        status = Client().ask("STATUS")
        stop(process)
    shutil.copytree("mistyped", "dropped")

    assert is_refused_for_memory("--data", "mistyped", megabytes=MEGABYTES)
    for stricter in [[], ["--tolerance", "3", "--min-neighbors", "4"]]:
        options = ["--radius", "50", *stricter]
        with server("--data", "mistyped", *options, megabytes=MEGABYTES) as process:
            assert Client().ask("STATUS") == status, options
            stop(process)
    assert has_work("--data", "mistyped", megabytes=128)
    assert has_work("--data", "dropped", *dropping(9), megabytes=MEGABYTES)


a_server_that_filled_with_no_worker_on_goes_again()
it_goes_again_after_a_kill_whatever_filled_it()
dropping_a_few_days_leaves_the_room_that_a_restart_would()
looser_rules_wait_until_there_is_room_for_them()
