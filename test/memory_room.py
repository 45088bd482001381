#!/usr/bin/env python3
"""Tries each request and start that can take much memory at once, under lower and lower limits."""
import shutil

from harness import (FOUR_STATIONS, Client, ask_all, date, hour, is_refused_for_memory, reports,
                     send_all, server, stop)

FULL_TABLE = 131_072  # A table that has this many entries doubles with the next.
FULL_HOURS = FULL_TABLE // 4  # The four stations fill it in this many hours.
LEAST_MEGABYTES = 16


def save(folder, *batches):
    with server("--data", folder) as process:
        for lines in [FOUR_STATIONS, *batches]:
            send_all(lines)
        stop(process)


def copy_of(folder):
    shutil.rmtree("copy", ignore_errors=True)
    return shutil.copytree(folder, "copy")


def limits_from(megabytes):
    while megabytes >= LEAST_MEGABYTES:
        yield megabytes
        megabytes *= 0.975


def status(short, ready):
    return f"OK short={short} ready={ready} lent=0"


def abilities():
    # The repeat adds nothing, but it's refused whenever requests that add data are.
    return [Client().ask(line) for line in [FOUR_STATIONS[0], "STATUS", "EXCLUDED"]]


def a_request_is_done_or_takes_nothing_away(folder, request, *options, roomy, done):
    """It has to fit in `roomy` megabytes. Once it is done, STATUS and EXCLUDED answer `done`."""
    tried = []
    for megabytes in limits_from(roomy):
        with server("--data", copy_of(folder), *options, megabytes=megabytes):
            if (before := abilities())[0] != "OK":
                break
            reply, after = Client().ask(request), abilities()
        tried.append((megabytes, reply, before, after))

        # A refusal saves nothing either, so a start with plenty of memory finds no change.
        if reply.startswith("ERR"):
            with server("--data", "copy", *options):
                assert abilities() == before, (request, megabytes)
        else:
            assert after[1:] == done, (request, megabytes, reply, after)

    # The last had so little room that it may have been full a moment later anyway.
    refused = [each for each in tried[:-1] if each[1].startswith("ERR")]
    for megabytes, reply, before, after in refused:
        assert (reply, after) == ("ERR unavailable", before), (request, megabytes, reply, after)
    assert refused and refused[0] != tried[0], (request, tried)


def an_inclusion_that_moves_nothing_fits_where_an_exclusion_doesnt():
    with server("--data", copy_of("queued"), megabytes=30):
        assert Client().ask("INCLUDE s0 1970-01-01T00") == "OK"
        assert Client().ask("EXCLUDE s0 1970-01-01T00") == "ERR unavailable"


def a_refused_exclusion_leaves_the_network_running():
    with server("--data", "decade", megabytes=64) as process:
        send_all(FOUR_STATIONS)
        send_all(reports(4, range(90_000)))
        client = Client()
        assert client.ask("EXCLUDE s0 1970-01-01T00") == "ERR unavailable"
        assert client.ask("EXCLUDED") == "OK"
        assert (reply := client.ask(f"REPORT s0 {hour(100_000)} 10")) == "OK", reply
        assert client.bundle("NEXT 0")[0][1] == "1"
        assert client.ask(f"EXCLUDE s0 {hour(24)} {hour(47)}") == "OK"
        stop(process)

    with server("--data", "decade", megabytes=256):
        assert Client().ask("EXCLUDE s0 1970-01-01T00") == "OK"


def large_requests_at_once_dont_count_on_the_same_room():
    lines = [f"EXCLUDE s0 {hour(first)} {hour(first + 8191)}" for first in range(0, 32_768, 8192)]
    for megabytes in [26, 28]:
        with server("--data", copy_of("queued"), megabytes=megabytes):
            replies = ask_all(lines)
            assert set(replies) == {"OK", "ERR unavailable"}, (megabytes, replies)
            short = 3 + 3 * 8192 * replies.count("OK")
            assert abilities() == ["OK", status(short, FULL_TABLE + 3 - short), "OK s0"], megabytes


def a_start_works_or_changes_nothing(*options, hours_dropped=0):
    looser = ["--min-neighbors", "1", "--forget-before", date(1), *options]
    count = FULL_TABLE - 2 * hours_dropped
    for megabytes in limits_from(36):
        if is_refused_for_memory("--data", copy_of("short"), *looser, megabytes=megabytes):
            break
        with server("--data", copy_of("short"), *looser, megabytes=megabytes):
            assert Client().ask("STATUS") == status(short=0, ready=count), megabytes
            assert (reply := Client().ask("NEXT 0")).startswith("BUNDLE 1 "), (megabytes, reply)
    assert megabytes < 36

    # Rules that make nothing ready are taken, even if the data alone fills the memory.
    assert is_refused_for_memory("--data", "copy", *looser, megabytes=LEAST_MEGABYTES)
    freeing_nothing = ["--min-neighbors", "2", "--radius", "90000"]
    with server("--data", "copy", *freeing_nothing, megabytes=LEAST_MEGABYTES):
        assert abilities() == ["ERR unavailable", status(short=count, ready=0), "OK"]
        assert Client().ask(f"HISTORY s0 {hour(hours_dropped)}") == "OK"


# The last hour is one report short of making four more checks ready.
save("queued", reports(4, range(FULL_HOURS)), reports(3, [FULL_HOURS]))
shutil.copytree("queued", "excluded")
save("excluded", ["EXCLUDE s0 1970-01-01T00"])

a_request_is_done_or_takes_nothing_away(
    "queued", "EXCLUDE s0 1970-01-01T00", roomy=56,
    done=[status(short=3 * FULL_HOURS + 3, ready=FULL_HOURS), "OK s0"])
a_request_is_done_or_takes_nothing_away(
    "excluded", "INCLUDE s0 1970-01-01T00", roomy=42,
    done=[status(short=3, ready=FULL_TABLE), "OK"])
a_request_is_done_or_takes_nothing_away(
    "queued", "NEXT 0", "--radius", "50", roomy=32,
    done=[status(short=FULL_TABLE + 3, ready=0), "OK"])
a_request_is_done_or_takes_nothing_away(
    "queued", f"REPORT s3 {hour(FULL_HOURS)} 10", roomy=30,
    done=[status(short=0, ready=FULL_TABLE + 4), "OK"])
an_inclusion_that_moves_nothing_fits_where_an_exclusion_doesnt()
a_refused_exclusion_leaves_the_network_running()
large_requests_at_once_dont_count_on_the_same_room()

save("short", reports(2, range(FULL_TABLE // 2)))
a_start_works_or_changes_nothing()
a_start_works_or_changes_nothing("--drop-unfinished", hours_dropped=24)
