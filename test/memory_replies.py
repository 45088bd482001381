#!/usr/bin/env python3
"""Asks the built server for long replies when its memory is full."""
import shutil
from concurrent.futures import ThreadPoolExecutor

from harness import Client, connect, hour, long_name, reports, send_all, server, stop

NAMES = [long_name(i) for i in range(10_000)]


def a_full_server_shows_a_large_bundle_and_keeps_the_connection():
    with server("--data", "dense", "--lease", "1h", megabytes=16):
        send_all([f"STATION s{i} 50 {i / 100000:.5f}" for i in range(5000)])
        send_all(reports(5000, [0]))
        worker = Client()
        first = worker.ask("NEXT 0")
        while (reply := worker.ask("NEXT 0")) != "ERR unavailable":
            assert reply.startswith("BUNDLE "), reply

        client = Client()
        assert client.ask("SHOW 1") in (first, "ERR unavailable")
        assert client.ask("STATUS").startswith("OK short=0 ")
        assert client.ask("FLAG 1 good") == "OK"


def at_once(count, work):
    with ThreadPoolExecutor(count) as pool:
        return list(pool.map(work, connect(count)))


def take_until_refused(worker):
    taken = 0
    while (reply := worker.ask("NEXT 0")) != "ERR unavailable":
        assert reply.count(" weight=") == len(NAMES) - 1, reply[:200]
        taken += 1
    assert worker.ask("STATUS").startswith("OK ")
    return taken


def save_the_longest_replies():
    """Returns each question that can have a long reply, and that reply."""
    excluded = [hour(2 * i) for i in range(50_000)]
    crowded, corrected = hour(200_000), hour(200_024)
    with server("--data", "long", "--lease", "1h", "--min-neighbors", "1") as process:
        client = Client()
        send_all([f"STATION {name} 50 0.{name[-5:]}" for name in NAMES])
        for turn in range(2_000):
            for name in NAMES[:2]:
                assert client.ask(f"REPORT {name} {corrected} {turn}") == "OK"
            assert client.bundle("NEXT 0") and client.bundle("NEXT 0")
        send_all([f"REPORT {name} {crowded} -1000000" for name in NAMES])
        send_all([f"EXCLUDE {name} {excluded[0]} {excluded[0]}" for name in NAMES])
        send_all([f"EXCLUDE {NAMES[0]} {each} {each}" for each in excluded])

        largest = client.bundle("NEXT 0")[0][1]
        questions = [f"SHOW {largest}", "EXCLUDED", f"EXCLUDED {NAMES[0]}",
                     f"HISTORY {NAMES[0]} {corrected}"]
        answers = {question: client.ask(question) for question in questions}
        assert all(len(answer) > 16_384 for answer in answers.values())
        stop(process)
    return answers


def every_long_reply_is_whole_or_refused(answers, megabytes):
    def ask_each(client):
        replies = {question: client.ask(question) for question in answers}
        for question, reply in replies.items():
            assert reply in (answers[question], "ERR unavailable"), (question, reply[:200])
        assert client.ask("STATUS") == status
        return replies

    folder = shutil.copytree("long", f"in-{megabytes}")
    with server("--data", folder, "--lease", "1h", megabytes=megabytes):
        status = Client().ask("STATUS")
        assert ask_each(Client()) == answers, "it refused one while there was room"
        at_once(20, ask_each)

        # Workers fill it, and each bundle that's lent has reached one of them.
        taken = sum(at_once(20, take_until_refused))
        status = Client().ask("STATUS")
        assert status.endswith(f" lent={4_001 + taken}"), (status, taken)
        at_once(20, ask_each)


a_full_server_shows_a_large_bundle_and_keeps_the_connection()
longest = save_the_longest_replies()
for limit in [16, 32]:
    every_long_reply_is_whole_or_refused(longest, limit)
