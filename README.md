# Weather buddy-check dispatcher

Weather stations send hourly readings to this server over TCP. Once enough of a station's neighbors have reported for the same hour, it releases a *bundle* to a waiting quality-control worker: the reading, the neighbors' readings, their inverse-distance weights and the estimate. The worker returns a flag, and the reading is published with it. A late report leaves that result alone, and queues a recheck.

## Running it

    stet build
    tmp/main --listen 127.0.0.1:7400 --data data --min-neighbors 2

| Option | Default | Meaning |
|-|-|-|
| `--radius` | 50000 | How far to look for neighbors, in meters |
| `--min-neighbors` | 3 | How many other stations in that radius have to report |
| `--tolerance` | 5 | How far a reading may be from its estimate before it *strays* |
| `--lease` | 60s | How long a worker has to flag a bundle, from when it's handed over, before it's offered again |
| `--forget-before` | | A date, such as 2026-12-01. Earlier hours are deleted and closed to reports, for good. One that workers haven't finished is kept until a later start with this option |
| `--drop-unfinished` | | Takes no value, and needs `--forget-before`. That start deletes every hour before the date, even one that workers haven't finished |

There's no sign-in, so listen only where you trust every caller. Stop the server with SIGTERM before you start a new build on its data. An earlier build may refuse data that this one has run on.

New options apply to the bundles that are released from then on, and queue no rechecks by themselves. But a late report rechecks each result whose bundle was released under a radius that reaches it, as well as those within today's. So a start with a mistyped `--radius` loses no recheck.

Earlier builds rechecked by the day's radius alone. Their bundles all count, for good, as released under the radius that their data last ran with. So before you upgrade from such a build, start it once with the right `--radius`, and stop it with SIGTERM.

Some things may surprise you:
- A start that can't listen has still done its forgetting or dropping.
- A `--min-neighbors` in the hundreds makes reports slow in a dense network.
- The first `NEXT` after stricter rules may hold up other callers.

Don't register one sensor twice. Two names on one spot are two stations, and each is the other's nearest neighbor, so the sensor would pass its own check. To change a name, use `RENAME`.

Everything is kept in memory as well as on disk, at about 1 KB for a bundle with 20 neighbors. Each recheck is another bundle, so allow for ten or more to a reading if reports trickle in. When memory runs short (`STET_MEMORY` sets the limit), `STATION`, `RENAME`, `REPORT`, `EXCLUDE`, `INCLUDE` and `NEXT` get `ERR unavailable`. Don't lower the limit to near what the data takes, or the server will listen but not answer.

The server is full once its data takes 70% of the limit. A request that could take it past that in one step gets `ERR unavailable` before it begins, and the server goes on taking the rest. The rule is cautious:
- Each station-hour that could join the queue, or the list of those that are short of neighbors, counts for 23 bytes. If either would have to double in size, each new place counts for 20 bytes in the queue, and 8 in the list.
- A `REPORT`, `EXCLUDE` or `INCLUDE` is taken to move every station-hour in range of each reading that it changes. An `EXCLUDE` also needs about 35 bytes more for each, and 256 for each hour. If one is refused, send its span in parts.
- After stricter rules, a `NEXT` needs room for all that's short of neighbors at the front of the queue.

A start with looser rules needs room in the same way, to queue each reading that they make ready. Without it, the server exits with 1 before it listens, and says that the new rules need more memory. It has then saved no rules and forgotten nothing, though a drop comes first, and stands. Rules that make nothing ready are never refused.

A question always gets its whole reply or `ERR unavailable`, and its connection stays open. Long replies share a sixteenth of the limit, and wait up to 10 seconds for their turn. They count as data until they've been sent.

### Getting a full server going again
A plain restart is the first thing to try. It loses nothing, and the data often takes less room once it's loaded again. If that isn't enough, stop it, and start it in one of these ways:
- With more memory, which loses nothing.
- With `--forget-before DATE`, which frees the earlier hours that workers have finished. If the workers were away, there may be none.
- With `--forget-before DATE --drop-unfinished`, which gives up the backlog before that date too. Its readings are never checked, and the results that those hours already had go with them.

The last logs `unfinished hours dropped: N` on standard error, where N counts the hours that `--forget-before` alone would have kept. The room can be used at once. If the server is still full, or soon fills again, use a later date, up to today's. Leave `--drop-unfinished` out of later starts, since each that has it drops whatever is before its date.

## The protocol
Each request is a line of words. Here the client's lines are marked with `>`.

    > STATION ash 50 0
    OK
    > STATION birch 50.1 0
    OK
    > STATION cedar 49.8 0
    OK
    > REPORT birch 2027-01-07T09 10
    OK
    > REPORT cedar 2027-01-07T09 13
    OK
    > NEXT 0
    NONE
    > REPORT ash 2027-01-07T09 25.5
    OK
    > NEXT 30
    BUNDLE 1 ash 2027-01-07T09 check=1 reading=25.50 estimate=11.00 tolerance=5.00 strays=yes neighbors=2
    birch reading=10.00 meters=11120 weight=0.666656675
    cedar reading=13.00 meters=22239 weight=0.333343325
    > FLAG 1 good
    ERR strays
    > FLAG 1 bad
    OK
    > REPORT cedar 2027-01-07T09 14
    OK
    > PUBLISHED ash 2027-01-07T09
    OK reading=25.50 flag=bad bundle=1 recheck=yes

| Request | What it does |
|-|-|
| `STATION name latitude longitude` | Registers a station, up to 10,000 in all. A name has up to 32 letters, digits, `-` or `_`. Degrees have up to six decimals |
| `RENAME old new` | Gives a station a new name. It keeps its position, readings, results, exclusions and place in the order of registration |
| `REPORT name hour reading` | Records a reading, or corrects an earlier one. The hour is in UTC, and one that's later than the next by the server's clock gets `ERR future_hour`. A reading has up to two decimals, and is within ±1,000,000. A server checks one quantity, in any unit |
| `NEXT seconds` | Waits that long in line for a bundle, or replies `NONE`. The bundle has every neighbor that has reported by then and isn't excluded, one on each line. `check` is 2 or more for a recheck |
| `FLAG id good`, `suspect` or `bad` | Returns a bundle's flag, which is final |
| `PUBLISHED name hour` | Gives the reading and flag of the newest bundle that has been flagged, and whether a recheck is pending |
| `HISTORY name hour` | Lists its bundles and their flags, as in `OK 1=bad 7=none` |
| `SHOW id` | Repeats a bundle as it was released |
| `STATUS` | Counts what's short of neighbors, ready for a worker, and with a worker, as in `OK short=0 ready=3 lent=0` |
| `EXCLUDE name first [last]` | Excludes the station's readings from the hour `first` to the hour `last`, both included, whether they've been reported yet or not. Without `last`, the span has no end |
| `INCLUDE name first [last]` | Lifts the exclusion from such a span, and may split a longer one |
| `EXCLUDED name` | Lists the station's excluded spans, earliest first, as in `OK 2027-01-05T18..2027-01-05T21 2027-01-06T03..`. Hours that are closed to reports are left out |
| `EXCLUDED` | Lists the stations that have such a span, in the order that they registered |

A change is on disk before its reply is sent, and it's safe to repeat a `STATION`, `RENAME`, `REPORT`, `FLAG`, `EXCLUDE` or `INCLUDE`. A refusal is `ERR` and one of the words in [src/refusal.stet](src/refusal.stet). If the disk or the memory is at fault, the word is `unavailable` when nothing was done, and `unconfirmed` when it may have been. The connection is closed after `ERR unknown_command`, and after `ERR line_too_long` for a line of over 256 bytes.

### When a name is wrong
After `RENAME old new`, the station goes by `new` in requests, in `EXCLUDED` and in each new bundle. `PUBLISHED` and `HISTORY` answer under `new` for its earlier hours too. A bundle that was already released keeps its names, in `SHOW` and when it's offered again.

A former name stays reserved for its station, even after `--forget-before`, since a logger may go on using it. `STATION` with it gets `ERR name_taken`, and other requests treat it as never registered. Only that station can take it back. A former name doesn't count toward the 10,000 stations.

If the station that's now called `new` is or ever was called `old`, the reply is `OK` and nothing changes. Otherwise a refusal changes nothing, and is the first of these that applies: `bad_arguments`; `unknown_station`, if no station is now called `old`; and `name_taken`, if `new` is or ever was another station's name.

### When a sensor is broken
A stuck sensor drags its neighbors' estimates with it, and a `bad` flag doesn't stop that. `EXCLUDE` it from the hour that it broke. Its readings are then nobody's neighbor, and don't count toward `--min-neighbors`. Each station-hour whose newest bundle used one gets a recheck. If that leaves too few neighbors, `STATUS` counts it as short until it has enough, and meanwhile its earlier result is published with `recheck=yes`.

The excluded readings are still checked and published, so you can see when the sensor has been mended. `INCLUDE` it from that hour. To its neighbors, each reading that comes back is like a late report.

Both requests change nothing when they're refused, and give the first of these that applies: `bad_arguments`, which includes a `last` before `first`; `future_hour`, if either hour is too late for a report; `unknown_station`; and `forgotten`, if `first` is closed to reports. An exclusion outlasts restarts and new options, and goes when its hour is forgotten or dropped.

## What's proved
The proofs are about the state in memory, and each command that changes it, if it doesn't panic. Reading the options and requests, passing them on, wording the replies, and saving and loading are only tested, except where a rule below says otherwise. Any change may still be refused when the memory or the disk is short.

Bundles:
- A bundle is released only with at least the configured number of neighbors. They're all the other stations within the radius that have reported for that hour and aren't excluded, each once and with its latest reading. Measuring distances, which decides who's within the radius, is only tested, though a distance is proved to be the same both ways.
- A bundle's weights are positive and sum to exactly one, and its estimate lies between the lowest and highest of its neighbors' readings. That the estimate matches the textbook formula is only tested.
- A released bundle and its flag never change, until their hour is forgotten or dropped. Only a report changes a reading.
- A bundle that's loaded from disk is checked at run time for its number of neighbors, its weights and the range of its estimate.

Checks and rechecks:
- Every reading is queued, has had a bundle, or is waiting because it really has too few neighbors.
- A new or corrected report queues a recheck for its own station and each of its neighbors, where they've had a bundle for that hour. A correction also queues one wherever the newest bundle used the old reading, even if the radius has shrunk since. That `PUBLISHED` then says `recheck=yes` is only tested.
- No command leaves a published result without a pending recheck while its bundle lacks a reading that isn't excluded and is within the radius that the bundle was released under. Only what was already missed in the saved data is exempt. Which radius an earlier build's bundles count as having is only tested.
- Exclusions make two exceptions to the rule for reports. An excluded reading queues only its own check. And once an hour has had an excluded reading, a recheck that has too few neighbors waits for them.
- A check or a recheck stays queued until its bundle is released or its hour is dropped. But if stricter rules or an exclusion leave it short of neighbors, it waits until it has enough again, or until its hour is forgotten.

Workers and flags:
- Every bundle that has no flag is lent to a worker or is on offer again. Each time that the leases are looked at, all that have run out are taken back. That none is taken back early, and that a lease runs from its hand-over, are only tested.
- A bundle that's handed out gets a lease, and is never one that's flagged or still lent. A hand-out only comes up empty if nothing is on offer and nothing in the queue has enough neighbors. The line in which `NEXT` waits for its hand-out is only tested.
- Only `FLAG` gives a bundle a flag, and a reading that strays never has the flag `good`.
- A station-hour is published as soon as one of its own bundles has a flag, and with the newest that has one.

Exclusions:
- `EXCLUDE` and `INCLUDE` change just that station's exclusions for that span, and change nothing if the span begins in an hour that's closed to reports.
- Nothing else excludes or includes a reading. Once its hour is closed, it stays as it was.
- If a station-hour's newest bundle has a neighbor that's now excluded, its recheck is queued or is waiting for neighbors. A published result with such a neighbor always counts as awaiting a recheck.
- When a reading is included again, each station within the radius that has reported for that hour gets a check, which is queued or is waiting for neighbors.

Stations and names:
- No station is moved or removed.
- No name ever stands for two stations, even once hours are forgotten or dropped. A former name can't be registered, and finds no station.
- Only `RENAME old new` changes a name, and only that of the station called `old`. It's accepted if a station is called `old` and no other ever had `new`, or if it's a repeat, and is refused otherwise. A repeat or a refusal changes nothing.
- No rename changes the queue or its order, what's short of neighbors, a lease or an exclusion.
- A bundle keeps the names that its stations had when it was released.

Old and future hours:
- Only `--forget-before` closes hours to reports, and only those before its date. It leaves the readings, bundles and flags of later hours alone. Without `--drop-unfinished`, it also keeps every queued check and every bundle that has no flag yet.
- Unfinished hours are only dropped when `--drop-unfinished` is given, and only before the date of `--forget-before`. This is proved from the options as they were read.
- A drop leaves no reading, check or bundle of an earlier hour. Later hours keep their leases and their order in the queue, and the numbering of bundles carries on.
- No `REPORT`, `EXCLUDE` or `INCLUDE` is passed on to be saved if it names an hour later than the next one, by the server's clock. That all others get through is only tested.

## What's only tested
- The order of the queue, that a lease doesn't end early, which old hours are forgotten, the count that a drop logs, the rest of `recheck=`, `STATUS`, that an exclusion takes what it leaves short out of the queue at once and queues nothing needless, which refusal a rename gets, that a bundle's reply has the right names, and that a snapshot loads as it was saved. These are compared with a plain model, which also covers releasing, flagging and publishing.
- That confirmed changes survive kills, power cuts and a failing disk. That simulation also checks at every step that no worker holds a bundle that's short of neighbors. Others have an exclusion, an inclusion or a rename race with reports and workers.
- That a released bundle reads the same, and is judged by its own tolerance, after a restart with new options. That renames, former names and a bundle's names outlast a restart.
- That a lease runs from its hand-over, on a slow disk and through a power cut. [slow/leases.py](slow/leases.py), which the gate doesn't run, does the same for a `NEXT` that takes seconds to find its bundle.
- Parsing, the options, the order of refusals, the wording of replies and the lists that `EXCLUDED` gives, that waiting workers are woken in order, that `NEXT` gets a bundle if there's one to spare, and that the leases are checked as time passes.
- The built server, with 10,000 stations in one bundle, with all of those renamed, with 50 workers at once, and with new rules for a backlog of 10,000 readings. Also with one exclusion for 25,000 hours, which changes nothing if it outgrows the memory.
- The built server when memory is short. It still starts with new rules, takes back overdue bundles, accepts flags and forgets old hours.
- That a request or a start that's refused for memory leaves the server able to do what it could before, under each limit from roomy to full. The sizes in the rule for that were measured.
- That each long reply arrives whole or is refused, on a full server with 20 callers at once.
- That a full server goes again on the same memory with `--drop-unfinished`, whether it filled with queued checks, readings that are short of neighbors or unflagged bundles. A crash during a drop leaves all of it done or none.
- That a confirmed report outlasts a restart with the clock set back.
- That forgotten and dropped hours leave the disk.
