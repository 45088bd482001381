#!/usr/bin/env python3
"""Tries each request and start that can take much memory at once, under lower and lower limits."""
import shutil

from harness import (FOUR_STATIONS, Client, ask_all, date, hour, is_refused_for_memory, reports,
                     send_all, server, stop)

FULL_TABLE = 131_072  # A table that has this many entries doubles with the next.
LEAST_MEGABYTES = 16


def save(folder, *batches):
    with server("--data", folder) as process:
        for lines in [FOUR_STATIONS, *batches]:
            send_all(lines)
        stop(process)


def copy_of(folder):
    shutil.rmtree("copy", ignore_errors=True)
    return shutil.copytree(folder, "copy")


def limits_from(megabytes):
    while megabytes >= LEAST_MEGABYTES:
        yield megabytes
        megabytes *= 0.975


def abilities():
    # The repeat adds nothing, but it's refused whenever requests that add data are.
    return [Client().ask(line) for line in [FOUR_STATIONS[0], "STATUS", "EXCLUDED"]]


def a_refusal_takes_nothing_away(folder, request, *options, roomy):
    tried = []
    for megabytes in limits_from(roomy):
        with server("--data", copy_of(folder), *options, megabytes=megabytes):
            if (before := abilities())[0] != "OK":
                break
            tried.append((megabytes, Client().ask(request), before, abilities()))

    # The last had so little room that it may have been full a moment later anyway.
    refused = [each for each in tried[:-1] if each[1].startswith("ERR")]
    for megabytes, reply, before, after in refused:
        assert (reply, after) == ("ERR unavailable", before), (request, megabytes, reply, after)
    assert refused and refused[0] != tried[0], (request, tried)


def large_requests_at_once_dont_count_on_the_same_room():
    lines = [f"EXCLUDE s0 {hour(first)} {hour(first + 8191)}" for first in range(0, 32_768, 8192)]
    for megabytes in [26, 28]:
        with server("--data", copy_of("queued"), megabytes=megabytes):
            replies = ask_all(lines)
            assert set(replies) == {"OK", "ERR unavailable"}, (megabytes, replies)
            short = 3 + 3 * 8192 * replies.count("OK")
            status = f"OK short={short} ready={FULL_TABLE + 3 - short} lent=0"
            assert abilities() == ["OK", status, "OK s0"], megabytes


def a_start_works_or_changes_nothing(*options, hours_dropped=0):
    looser = ["--min-neighbors", "1", "--forget-before", date(1), *options]
    count = FULL_TABLE - 2 * hours_dropped
    for megabytes in limits_from(36):
        if is_refused_for_memory("--data", copy_of("short"), *looser, megabytes=megabytes):
            break
        with server("--data", copy_of("short"), *looser, megabytes=megabytes):
            assert Client().ask("STATUS") == f"OK short=0 ready={count} lent=0", megabytes
            assert (reply := Client().ask("NEXT 0")).startswith("BUNDLE 1 "), (megabytes, reply)
    assert megabytes < 36

    # Rules that make nothing ready are taken, even if the data alone fills the memory.
    assert is_refused_for_memory("--data", "copy", *looser, megabytes=LEAST_MEGABYTES)
    freeing_nothing = ["--min-neighbors", "2", "--radius", "90000"]
    with server("--data", "copy", *freeing_nothing, megabytes=LEAST_MEGABYTES):
        assert abilities() == ["ERR unavailable", f"OK short={count} ready=0 lent=0", "OK"]
        assert Client().ask(f"HISTORY s0 {hour(hours_dropped)}") == "OK"


# The last hour is one report short of making four more checks ready.
save("queued", reports(4, range(FULL_TABLE // 4)), reports(3, [FULL_TABLE // 4]))
shutil.copytree("queued", "excluded")
save("excluded", ["EXCLUDE s0 1970-01-01T00"])

a_refusal_takes_nothing_away("queued", "EXCLUDE s0 1970-01-01T00", roomy=56)
a_refusal_takes_nothing_away("excluded", "INCLUDE s0 1970-01-01T00", roomy=42)
a_refusal_takes_nothing_away("queued", "NEXT 0", "--radius", "50", roomy=32)
a_refusal_takes_nothing_away("queued", f"REPORT s3 {hour(FULL_TABLE // 4)} 10", roomy=30)
large_requests_at_once_dont_count_on_the_same_room()

save("short", reports(2, range(FULL_TABLE // 2)))
a_start_works_or_changes_nothing()
a_start_works_or_changes_nothing("--drop-unfinished", hours_dropped=24)
