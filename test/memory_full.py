#!/usr/bin/env python3
"""Fills the built server's memory with old hours, and gets it going again on the same memory."""
import shutil
import time

from harness import (Client, ask_all, connect, date, grid, hour, is_refused_for_memory, long_name,
                     reports, send_all, server, size_of, stop)

MEGABYTES = 16
STATIONS = 400
EMPTY = "OK short=0 ready=0 lent=0"


def dropping(days):
    return ["--forget-before", date(days), "--drop-unfinished"]


def register():
    send_all([f"STATION s{i} {50 + i // 20 * 0.2:.1f} {i % 20 * 0.3:.1f}" for i in range(STATIONS)])


def fill(first_hour, each_hour=lambda: None):
    """Reports until one is refused. Returns how many were accepted, and the days that they span."""
    clients, total = connect(), 0
    for number in range(first_hour, first_hour + 1000):
        replies = ask_all(reports(STATIONS, [number]), clients)
        assert set(replies) <= {"OK", "ERR unavailable"}, set(replies)
        total += replies.count("OK")
        if "ERR unavailable" in replies:
            return total, number // 24 + 1
        each_hour()
    raise AssertionError("the memory never filled")


def check_an_hour(number):
    send_all(reports(STATIONS, [number]))
    worker = Client()
    for _ in range(STATIONS):
        head, *_ = worker.bundle("NEXT 0")
        assert head[3] == hour(number), head
        assert worker.ask(f"FLAG {head[1]} good") == "OK"
    assert worker.ask("STATUS") == EMPTY


def fill_with_results(client, stations):
    """Checks an hour of each day until a request is refused. Returns the last bundle, unflagged."""
    held = None
    for day in range(28):
        for i in range(stations):
            if (reply := client.ask(f"REPORT {long_name(i)} {hour(24 * day)} 5")) != "OK":
                assert reply == "ERR unavailable", reply
                return held
        for _ in range(stations):
            if (bundle := client.ask("NEXT 0")) == "ERR unavailable":
                return held
            assert bundle.startswith("BUNDLE "), bundle
            if held:
                assert client.ask(f"FLAG {held} good") == "OK"
            held = bundle.split()[1]
    raise AssertionError("the memory never filled")


def a_full_server_takes_flags_and_can_forget():
    def is_full():
        reply = Client().ask(stations[0])  # A repeat, so it adds nothing if it's accepted.
        assert reply in ("OK", "ERR unavailable"), reply
        return reply != "OK"

    stations, megabytes = grid(20, 0.002), 32
    name = long_name(0)
    later_report = f"REPORT {name} {hour(24 * 365)} 5"
    with server("--data", "full", "--lease", "1h", megabytes=megabytes) as process:
        send_all(stations)
        client = Client()
        held = fill_with_results(client, len(stations))
        first = client.bundle("SHOW 1")
        assert client.ask(f"FLAG {int(held) - 1} good") == "OK"
        stop(process)

    # What's loaded takes less room than it did, so lower the limit until the server starts full.
    # The last step is a margin, which keeps the later starts full too.
    was_full = False
    while not was_full:
        with server("--data", "full", "--lease", "1h", megabytes=megabytes) as process:
            was_full = is_full()
            stop(process)
        megabytes -= 1

    # It takes new rules, takes back an overdue bundle and accepts its flag, but adds nothing.
    new_options = ["--lease", "1s", "--tolerance", "1"]
    with server("--data", "full", *new_options, megabytes=megabytes) as process:
        client = Client()
        deadline = time.monotonic() + 60
        while not client.ask("STATUS").endswith(" lent=0"):
            assert time.monotonic() < deadline, "the lease never ran out"
            time.sleep(0.1)
        for line in ["STATION extra 0 0", later_report, "NEXT 0", f"RENAME {name} extra",
                     f"EXCLUDE {name} {hour(0)}", f"INCLUDE {name} {hour(0)}"]:
            assert (reply := client.ask(line)) == "ERR unavailable", f"{line}: {reply}"
        assert client.ask("EXCLUDED") == "OK"
        assert client.ask(f"FLAG {held} suspect") == "OK"
        assert client.bundle("SHOW 1") == first
        assert is_full()
        stop(process)

    with server("--data", "full", "--forget-before", date(1), megabytes=megabytes):
        client = Client()
        assert client.ask("SHOW 1") == "ERR unknown_bundle"
        assert client.ask(f"FLAG {held} good") == "ERR already_flagged"
        assert client.ask(later_report) == "OK"


def a_server_that_filled_with_no_worker_on_goes_again():
    with server("--data", "queued", megabytes=MEGABYTES) as process:
        register()
        first_time, days = fill(0)
        stop(process)

    before = size_of("queued")
    with server("--data", "queued", *dropping(days), megabytes=MEGABYTES):
        assert (after := size_of("queued")) < before / 2, f"{before} bytes became {after}"
        assert Client().ask("STATUS") == EMPTY
        check_an_hour(24 * days)
        second_time, _ = fill(24 * days + 1)
        assert second_time >= first_time / 2, (first_time, second_time)


def take_without_flagging():
    ask_all(["NEXT 0"] * STATIONS, [Client()])


def peak_kilobytes(process):
    with open(f"/proc/{process.pid}/status") as lines:
        return next(int(line.split()[1]) for line in lines if line.startswith("VmHWM:"))


def it_goes_again_after_a_kill_whatever_filled_it():
    # The start that drops has the default options, so it also frees the readings that were short.
    for folder, options, each_hour in [
        ("short", ["--radius", "50"], lambda: None),
        ("lent", ["--lease", "1h"], take_without_flagging),
    ]:
        with server("--data", folder, *options, megabytes=MEGABYTES) as process:
            register()
            _, days = fill(0, each_hour)
            when_full = peak_kilobytes(process)

        with server("--data", folder, *dropping(days), megabytes=MEGABYTES) as process:
            assert Client().ask("STATUS") == EMPTY, folder
            assert (peak := peak_kilobytes(process)) < 1.1 * when_full, (folder, peak, when_full)
            check_an_hour(24 * days)


def dropping_a_few_days_leaves_the_room_that_a_restart_would():
    # Each restart finds a little more room, as it did for the operator who kept trying.
    days = 0
    for _ in range(3):
        with server("--data", "some", megabytes=MEGABYTES) as process:
            if days == 0:
                register()
            _, days = fill(24 * days)
            stop(process)

    with server("--data", "some", *dropping(2), megabytes=MEGABYTES):
        shutil.copytree("some", "restarted")
        at_once, _ = fill(24 * days)
    with server("--data", "restarted", megabytes=MEGABYTES):
        after_a_restart, _ = fill(24 * days)
    assert at_once >= after_a_restart / 2 >= STATIONS, (at_once, after_a_restart)


def looser_rules_wait_until_there_is_room_for_them():
    def has_work(*options, megabytes):
        with server(*options, megabytes=megabytes):
            client = Client()
            return client.ask("STATUS").startswith("OK short=0 ") and client.bundle("NEXT 0")

    with server("--data", "mistyped", "--radius", "50", megabytes=MEGABYTES) as process:
        register()
        accepted, _ = fill(0)
        stop(process)

    # The last hour's reports raced, so some may have no neighbor that got in. This completes it.
    with server("--data", "mistyped", "--radius", "50") as process:
        send_all(reports(STATIONS, [accepted // STATIONS]))
        status = Client().ask("STATUS")
        stop(process)
    shutil.copytree("mistyped", "dropped")

    assert is_refused_for_memory("--data", "mistyped", megabytes=MEGABYTES)
    for stricter in [[], ["--tolerance", "3", "--min-neighbors", "4"]]:
        options = ["--radius", "50", *stricter]
        with server("--data", "mistyped", *options, megabytes=MEGABYTES) as process:
            assert Client().ask("STATUS") == status, options
            stop(process)
    assert has_work("--data", "mistyped", megabytes=128)
    assert has_work("--data", "dropped", *dropping(9), megabytes=MEGABYTES)


a_full_server_takes_flags_and_can_forget()
a_server_that_filled_with_no_worker_on_goes_again()
it_goes_again_after_a_kill_whatever_filled_it()
dropping_a_few_days_leaves_the_room_that_a_restart_would()
looser_rules_wait_until_there_is_room_for_them()
