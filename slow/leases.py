#!/usr/bin/env python3
"""Has the built server take several times a lease to find a bundle.

It takes over a minute. After `stet build`, run it from an empty folder, with the program's path in
PROGRAM and a free port in PORT.
"""
import sys
import time
from pathlib import Path

sys.path.append(str(Path(__file__).parent.parent / "test"))
from harness import Client, hour, reports, send_all, server, stop

SPREAD_OUT = 9996


def take(client):
    head = client.bundle("NEXT 0")[0]
    return head[1], head[2]


with server("--data", "data", "--lease", "1s") as process:
    client = Client()
    spread = [f"STATION s{i} {48 + i // 100 * 0.04:.2f} {i % 100 * 0.06:.2f}"
              for i in range(SPREAD_OUT)]
    send_all(spread)
    assert all(client.ask(f"STATION t{i} 60 0.000{i}") == "OK" for i in range(4))
    send_all(reports(SPREAD_OUT, range(24)))
    assert all(client.ask(f"REPORT t{i} {hour(0)} 10") == "OK" for i in range(4))
    stop(process)

with server("--data", "data", "--lease", "1s", "--radius", "50"):
    first, second = Client(), Client()
    assert take(first) == ("1", "t3")
    assert (bundle := take(second)) == ("2", "t0"), bundle
    time.sleep(5)
    assert take(second) == ("1", "t3")
