# Weather buddy-check dispatcher

This server hands out the quality control for a network of weather stations. Each hourly reading has to be compared with those of nearby stations before it's published, and the reports trickle in late.

Stations send their readings to the server over TCP. Once enough of a station's neighbors have reported for the same hour, the server releases a *bundle* to a waiting quality-control worker. A bundle has the reading, the neighbors' readings, and an estimate in which nearer neighbors weigh more. The worker returns a *flag*, which is `good`, `suspect` or `bad`, and the reading is published with it. A report that comes later leaves that result alone, and queues a *recheck*.

## Checking your first reading
In the project's folder, build the server and start it. This one keeps its data in a new folder called `data`, and needs two neighbors for a check.

```sh
stet build
tmp/main --listen 127.0.0.1:7400 --data data --min-neighbors 2
```

It's ready when it prints `listening on 127.0.0.1:7400`. Each request is a line of words, so any TCP client can talk to it, such as `nc 127.0.0.1 7400`. This example needs only bash, so paste it into a second terminal. It registers three stations and reports a reading for each. Then it acts as a worker, which takes a bundle and flags it, and last it asks for the published reading.

```bash
exec 3<>/dev/tcp/127.0.0.1/7400
cat >&3 <<END
STATION ash 50 0
STATION birch 50.1 0
STATION cedar 49.8 0
REPORT birch 2026-01-01T09 10
REPORT cedar 2026-01-01T09 13
REPORT ash 2026-01-01T09 25.5
NEXT 30
FLAG 1 bad
PUBLISHED ash 2026-01-01T09
END
head -n 11 <&3
```

It prints these replies:

```text
OK
OK
OK
OK
OK
OK
BUNDLE 1 ash 2026-01-01T09 check=1 reading=25.50 estimate=11.00 tolerance=5.00 strays=yes neighbors=2
birch reading=10.00 meters=11120 weight=0.666656675
cedar reading=13.00 meters=22239 weight=0.333343325
OK
OK reading=25.50 flag=bad bundle=1 recheck=no
```

Ash reported 25.5, but its neighbors give an estimate of 11. That's further than the tolerance of 5, so the reading *strays*, and the server would have refused the flag `good`. The checks for birch and cedar are still queued. A real worker sends `NEXT` and `FLAG` in a loop, and has a *lease* of a minute on each bundle before it's offered to another. Press Ctrl-C in the first terminal to stop the server.

## What's proved, and what's only tested
`stet prove` proves the rules below for every command that doesn't panic. They take it that requests and options are passed on as they were given, and that saved data loads as it was saved, both of which are only tested.

- A bundle is released only with at least the configured number of neighbors. They're all the other stations within the radius that have reported for that hour and aren't excluded, each once and with its latest reading. Measuring the distances is only tested.
- A bundle's weights are positive and sum to exactly one, and its estimate lies between the lowest and highest of its neighbors' readings. That it matches the textbook formula is only tested.
- A released bundle, its stations' names and its flag never change, until their hour is forgotten or dropped.
- A late reading that isn't excluded brings a recheck for each checked station within today's radius, and for each whose newest bundle was released under a radius that reaches it. Correcting or excluding a reading brings one for each station whose newest bundle used it. A recheck may have to wait for enough neighbors. Which radius an earlier build's bundles count as having is only tested.
- Every reading that's kept is queued, has had a bundle, or is waiting because it really has too few neighbors. Every bundle that has no flag is lent to a worker or is on offer again.
- A reading is published with the newest of its own bundles that a worker has flagged, and one that strays never has the flag `good`.
- No name ever stands for two stations, and a rename changes no queued check, lease or exclusion.
- `--forget-before` leaves the readings, bundles and flags of later hours alone. Queued checks and unflagged bundles are dropped only with `--drop-unfinished`, and only before that date.
- No report is accepted for an hour later than the next one, by the server's clock.

The rest is only tested, by `stet test --thorough --scripts`:

- Simulations check that what the server confirmed survives kills, power cuts and a failing disk, while stations and workers act at once.
- Other tests cover the options, the wording of requests and replies, restarts, the order in which waiting workers are served, and the timing of leases.
- A plain model checks the order of the queue, the counts in `STATUS`, what `recheck=` says, and which old hours are forgotten.
- Scripts run the built server with 10,000 stations, with 50 workers, and with too little memory. They check that a refusal for memory takes nothing away, and that a full server can be got going again.

## The protocol
Each request is one line, and so is each reply but a bundle, which has another for each neighbor. An hour is written as in `2026-01-01T09`, and a *station-hour* is one station's reading for one hour.

| Request | What it does |
|-|-|
| `STATION name latitude longitude` | Registers a station, up to 10,000 in all. A name has up to 32 letters, digits, `-` or `_`. Degrees have up to six decimals |
| `RENAME old new` | Gives a station a new name. It keeps its position, readings, results, exclusions and place in the order of registration |
| `REPORT name hour reading` | Records a reading, or corrects an earlier one. The hour is in UTC, and one that's later than the next by the server's clock gets `ERR future_hour`. A reading has up to two decimals, and is within ±1,000,000. A server checks one quantity, in any unit |
| `NEXT seconds` | Waits that long in line for a bundle, or replies `NONE`. The bundle has every neighbor that has reported by then and isn't excluded, one on each line. `check` is 2 or more for a recheck |
| `FLAG id good`, `suspect` or `bad` | Returns a bundle's flag, which is final |
| `PUBLISHED name hour` | Gives the reading and flag of the newest bundle that has been flagged, and whether a recheck is pending |
| `HISTORY name hour` | Lists its bundles and their flags, as in `OK 1=bad 7=none` |
| `SHOW id` | Repeats a bundle as it was released |
| `STATUS` | Counts what's short of neighbors, ready for a worker, and with a worker, as in `OK short=0 ready=3 lent=0` |
| `EXCLUDE name first [last]` | Excludes the station's readings from the hour `first` to the hour `last`, both included, whether they've been reported yet or not. Without `last`, the span has no end |
| `INCLUDE name first [last]` | Lifts the exclusion from such a span, and may split a longer one |
| `EXCLUDED name` | Lists the station's excluded spans, earliest first, as in `OK 2027-01-05T18..2027-01-05T21 2027-01-06T03..`. Hours that are closed to reports are left out |
| `EXCLUDED` | Lists the stations that have such a span, in the order that they registered |

A change is on disk before its reply is sent, and it's safe to repeat a `STATION`, `RENAME`, `REPORT`, `FLAG`, `EXCLUDE` or `INCLUDE`.

A late report rechecks its neighbors within today's radius, and each other station-hour whose newest bundle was released under a radius that reaches it. A reading that never gets enough neighbors is never published.

### Refusals
A refusal is `ERR` and one of these words. Nothing has changed, unless the word is `unconfirmed`.

| Word | Meaning |
|-|-|
| `unknown_command` | The line isn't a request. The server then closes the connection |
| `line_too_long` | The line has over 256 bytes. The server then closes the connection |
| `bad_arguments` | There are too many or too few, or one is malformed or out of range |
| `future_hour` | The hour is later than the next one, by the server's clock |
| `forgotten` | The operator has closed that hour to reports, or has had it deleted |
| `unknown_station` | No station now has that name |
| `name_taken` | The name is or was another station's, or a `STATION` gives a former name or a new position |
| `too_many_stations` | There are 10,000 stations already |
| `unknown_bundle` | No bundle has that number, or its hour has been deleted |
| `already_flagged` | The bundle has a different flag |
| `strays` | The reading is too far from its estimate to be flagged `good` |
| `unchecked` | No worker has flagged a bundle for that station-hour |
| `unavailable` | The server is short of disk, memory or connections, and did nothing |
| `unconfirmed` | The disk or the memory let the request down, and it may have been done |

### When a name is wrong
Don't register one sensor twice. Two names on one spot are two stations, and each is the other's nearest neighbor, so the sensor would pass its own check. To change a name, use `RENAME`.

After `RENAME old new`, the station goes by `new` in requests, in `EXCLUDED` and in each new bundle. `PUBLISHED` and `HISTORY` answer under `new` for its earlier hours too. A bundle that was already released keeps its names, in `SHOW` and when it's offered again.

A former name stays reserved for its station, even after `--forget-before`, since a logger may go on using it. `STATION` with it gets `ERR name_taken`, and other requests treat it as never registered. Only that station can take it back. A former name doesn't count toward the 10,000 stations.

If the station that's now called `new` is or ever was called `old`, the reply is `OK` and nothing changes. Otherwise a refusal changes nothing, and is the first of these that applies: `bad_arguments`; `unknown_station`, if no station is now called `old`; and `name_taken`, if `new` is or ever was another station's name.

### When a sensor is broken
A stuck sensor drags its neighbors' estimates with it, and a `bad` flag doesn't stop that. `EXCLUDE` it from the hour that it broke. Its readings are then nobody's neighbor, and don't count toward `--min-neighbors`. Each station-hour whose newest bundle used one gets a recheck. If that leaves too few neighbors, `STATUS` counts it as short until it has enough, and meanwhile its earlier result is published with `recheck=yes`.

The excluded readings are still checked and published, so you can see when the sensor has been mended. `INCLUDE` it from that hour. To its neighbors, each reading that comes back is like a late report.

Both requests change nothing when they're refused, and give the first of these that applies: `bad_arguments`, which includes a `last` before `first`; `future_hour`, if either hour is too late for a report; `unknown_station`; and `forgotten`, if `first` is closed to reports. An exclusion outlasts restarts and new options, and goes when its hour is forgotten or dropped.

## Operating the server
There's no sign-in, so listen only where you trust every caller. Anyone who can reach the port can send any request, for any station.

| Option | Default | Meaning |
|-|-|-|
| `--listen` | | The address and port where stations and workers connect. It's required |
| `--data` | | The folder for the saved data. It's required |
| `--radius` | 50000 | How far to look for neighbors, in meters |
| `--min-neighbors` | 3 | How many other stations in that radius have to report |
| `--tolerance` | 5 | How far a reading may be from its estimate before it *strays* |
| `--lease` | 60s | How long a worker has to flag a bundle, from when it's handed over, before it's offered again |
| `--forget-before` | | A date, such as 2026-12-01. Earlier hours are deleted and closed to reports, for good. One that workers haven't finished is kept until a later start with this option |
| `--drop-unfinished` | | Takes no value, and needs `--forget-before`. That start deletes every hour before the date, even one that workers haven't finished |

New options apply to the bundles that are released from then on, and queue no rechecks by themselves. A start with a mistyped `--radius` loses no recheck, since each bundle keeps its own radius.

Some things may surprise you:
- A start that can't listen has still done its forgetting or dropping.
- A `--min-neighbors` in the hundreds makes reports slow in a dense network.
- The first `NEXT` after stricter rules may hold up other callers.

### Upgrading
Stop the server with SIGTERM before you start a new build on its data. An earlier build may refuse data that this one has run on.

In some earlier builds, a late report rechecked only within the radius that the server was running with. Their bundles all count, for good, as released under the radius that their data last ran with. So before you upgrade from such a build, start it once with the right `--radius`, and stop it with SIGTERM.

### Memory
Everything is kept in memory as well as on disk until you have it forgotten, at about 1 KB for a bundle with 20 neighbors. Each recheck is another bundle, so allow for ten or more to a reading if reports trickle in. When memory runs short (`STET_MEMORY` sets the limit), `STATION`, `RENAME`, `REPORT`, `EXCLUDE`, `INCLUDE` and `NEXT` get `ERR unavailable`. Don't lower the limit to near what the data takes, or the server will listen but not answer.

A question always gets its whole reply or `ERR unavailable`, and its connection stays open. Long replies share a sixteenth of the limit, and wait up to 10 seconds for their turn. They count as data until they've been sent.

### Getting a full server going again
A plain restart is the first thing to try. It loses nothing, and the data often takes less room once it's loaded again. If that isn't enough, stop it, and start it in one of these ways:
- With more memory, which loses nothing.
- With `--forget-before DATE`, which frees the earlier hours that workers have finished. If the workers were away, there may be none.
- With `--forget-before DATE --drop-unfinished`, which gives up the backlog before that date too. Its readings are never checked, and the results that those hours already had go with them.

The last logs `unfinished hours dropped: N` on standard error, where N counts the hours that `--forget-before` alone would have kept. The room can be used at once. If the server is still full, or soon fills again, use a later date, up to today's. Leave `--drop-unfinished` out of later starts, since each that has it drops whatever is before its date.

### How much room a request needs
The server is full once its data takes 70% of the limit. A request that could take it past that in one step gets `ERR unavailable` before it begins, and the server goes on taking the rest. The rule is cautious:
- Each station-hour that could join the queue, or the list of those that are short of neighbors, counts for 23 bytes. If either would have to double in size, each new place counts for 20 bytes in the queue, and 8 in the list.
- A `REPORT`, `EXCLUDE` or `INCLUDE` is taken to move every station-hour in range of each reading that it changes. An `EXCLUDE` also needs about 35 bytes more for each, and 256 for each hour. If one is refused, send its span in parts.
- After stricter rules, a `NEXT` needs room for all that's short of neighbors at the front of the queue.

A start with looser rules needs room in the same way, to queue each reading that they make ready. Without it, the server exits with 1 before it listens, and says that the new rules need more memory. It has then saved no rules and forgotten nothing, though a drop comes first, and stands. Rules that make nothing ready are never refused.
