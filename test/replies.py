#!/usr/bin/env python3
"""Asks the built server for long replies when its memory is full."""
from harness import Client, ask_all, server


def a_full_server_shows_a_large_bundle_and_keeps_the_connection():
    with server("--data", "dense", "--lease", "1h", megabytes=16):
        assert set(ask_all([f"STATION s{i} 50 {i / 100000:.5f}" for i in range(5000)])) == {"OK"}
        assert set(ask_all([f"REPORT s{i} 2026-01-01T00 10" for i in range(5000)])) == {"OK"}
        worker = Client()
        first = worker.reply("NEXT 0")
        while (reply := worker.reply("NEXT 0")) != "ERR unavailable":
            assert reply.startswith("BUNDLE "), reply

        client = Client()
        assert client.reply("SHOW 1") in (first, "ERR unavailable")
        assert client.ask("STATUS").startswith("OK short=0 ")
        assert client.ask("FLAG 1 good") == "OK"


a_full_server_shows_a_large_bundle_and_keeps_the_connection()
