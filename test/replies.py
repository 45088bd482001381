#!/usr/bin/env python3
"""Asks the built server for long replies when its memory is full."""
import shutil
from concurrent.futures import ThreadPoolExecutor
from datetime import datetime, timedelta

from harness import Client, ask_all, server, stop

NAMES = [f"{i:032}" for i in range(10_000)]
HOUR = "2026-01-01T00"


def a_full_server_shows_a_large_bundle_and_keeps_the_connection():
    with server("--data", "dense", "--lease", "1h", megabytes=16):
        assert set(ask_all([f"STATION s{i} 50 {i / 100000:.5f}" for i in range(5000)])) == {"OK"}
        assert set(ask_all([f"REPORT s{i} 2026-01-01T00 10" for i in range(5000)])) == {"OK"}
        worker = Client()
        first = worker.reply("NEXT 0")
        while (reply := worker.reply("NEXT 0")) != "ERR unavailable":
            assert reply.startswith("BUNDLE "), reply

        client = Client()
        assert client.reply("SHOW 1") in (first, "ERR unavailable")
        assert client.ask("STATUS").startswith("OK short=0 ")
        assert client.ask("FLAG 1 good") == "OK"


def at_once(count, work):
    with ThreadPoolExecutor(count) as pool:
        return list(pool.map(work, [Client() for _ in range(count)]))


def take_until_refused(worker):
    taken = 0
    while (reply := worker.reply("NEXT 0")) != "ERR unavailable":
        assert reply.count(" weight=") == len(NAMES) - 1, reply[:200]
        taken += 1
    assert worker.ask("STATUS").startswith("OK ")
    return taken


def save_the_longest_replies():
    """Returns each question that can have a long reply, and that reply."""
    hours = [f"{datetime(2000, 1, 1) + timedelta(hours=2 * i):%Y-%m-%dT%H}" for i in range(50_000)]
    with server("--data", "long", "--lease", "1h", "--min-neighbors", "1") as process:
        client = Client()
        assert set(ask_all([f"STATION {name} 50 0.{name[-5:]}" for name in NAMES])) == {"OK"}
        for turn in range(2_000):
            for name in NAMES[:2]:
                assert client.ask(f"REPORT {name} 2026-01-02T00 {turn}") == "OK"
            assert client.bundle("NEXT 0") and client.bundle("NEXT 0")
        for lines in [
            [f"REPORT {name} {HOUR} -1000000" for name in NAMES],
            [f"EXCLUDE {name} {hours[0]} {hours[0]}" for name in NAMES],
            [f"EXCLUDE {NAMES[0]} {hour} {hour}" for hour in hours],
        ]:
            assert set(ask_all(lines)) == {"OK"}

        largest = client.bundle("NEXT 0")[0][1]
        questions = [f"SHOW {largest}", "EXCLUDED", f"EXCLUDED {NAMES[0]}",
                     f"HISTORY {NAMES[0]} 2026-01-02T00"]
        answers = {question: client.reply(question) for question in questions}
        assert all(len(answer) > 16_384 for answer in answers.values())
        stop(process)
    return answers


def every_long_reply_is_whole_or_refused(answers, megabytes):
    def ask_each(client):
        replies = {question: client.reply(question) for question in answers}
        for question, reply in replies.items():
            assert reply in (answers[question], "ERR unavailable"), (question, reply[:200])
        assert client.ask("STATUS") == status
        return replies

    folder = shutil.copytree("long", f"in-{megabytes}")
    with server("--data", folder, "--lease", "1h", megabytes=megabytes):
        status = Client().ask("STATUS")
        assert ask_each(Client()) == answers, "it refused one while there was room"
        at_once(20, ask_each)

        # Workers fill it, and each bundle that's lent has reached one of them.
        taken = sum(at_once(20, take_until_refused))
        status = Client().ask("STATUS")
        assert status.endswith(f" lent={4_001 + taken}"), (status, taken)
        at_once(20, ask_each)


a_full_server_shows_a_large_bundle_and_keeps_the_connection()
longest = save_the_longest_replies()
for limit in [16, 32]:
    every_long_reply_is_whole_or_refused(longest, limit)
