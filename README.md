# Weather buddy-check dispatcher

Weather stations send hourly readings to this server over TCP. Once enough of a station's neighbors have reported for the same hour, it releases a *bundle* to a waiting quality-control worker: the reading, the neighbors' readings, their inverse-distance weights and the estimate. The worker returns a flag, and the reading is published with it. A late report leaves that result alone, and queues a recheck.

## Running it

    stet build
    tmp/main --listen 127.0.0.1:7400 --data data --min-neighbors 2

| Option | Default | Meaning |
|-|-|-|
| `--radius` | 50000 | How far to look for neighbors, in meters |
| `--min-neighbors` | 3 | How many other stations in that radius have to report |
| `--tolerance` | 5 | How far a reading may be from its estimate before it *strays* |
| `--lease` | 60s | How long a worker has to flag a bundle before it's offered again |
| `--forget-before` | | A date, such as 2026-12-01. Earlier hours are deleted and closed to reports, for good. One that workers haven't finished is kept until a later start with this option |

There's no sign-in, so listen only where you trust every caller. Stop the server with SIGTERM before you start a new build on its data.

Everything is kept in memory as well as on disk, at about 1 KB for a bundle with 20 neighbors. When memory runs short (`STET_MEMORY` sets the limit), `STATION`, `REPORT` and `NEXT` get `ERR unavailable` until you restart with more, or with `--forget-before`.

## The protocol
Each request is a line of words. Here the client's lines are marked with `>`.

    > STATION ash 50 0
    OK
    > STATION birch 50.1 0
    OK
    > STATION cedar 49.8 0
    OK
    > REPORT birch 2027-01-07T09 10
    OK
    > REPORT cedar 2027-01-07T09 13
    OK
    > NEXT 0
    NONE
    > REPORT ash 2027-01-07T09 25.5
    OK
    > NEXT 30
    BUNDLE 1 ash 2027-01-07T09 check=1 reading=25.50 estimate=11.00 tolerance=5.00 strays=yes neighbors=2
    birch reading=10.00 meters=11120 weight=0.666656675
    cedar reading=13.00 meters=22239 weight=0.333343325
    > FLAG 1 good
    ERR strays
    > FLAG 1 bad
    OK
    > REPORT cedar 2027-01-07T09 14
    OK
    > PUBLISHED ash 2027-01-07T09
    OK reading=25.50 flag=bad bundle=1 recheck=yes

| Request | What it does |
|-|-|
| `STATION name latitude longitude` | Registers a station, up to 10,000 in all. A name has up to 32 letters, digits, `-` or `_`. Degrees have up to six decimals |
| `REPORT name hour reading` | Records a reading, or corrects an earlier one. The hour is in UTC. A reading has up to two decimals, and is within ±1,000,000. A server checks one quantity, in any unit |
| `NEXT seconds` | Waits that long in line for a bundle, or replies `NONE`. The bundle has every neighbor that has reported by then, one on each line. `check` is 2 or more for a recheck |
| `FLAG id good`, `suspect` or `bad` | Returns a bundle's flag, which is final |
| `PUBLISHED name hour` | Gives the reading and flag of the newest bundle that has been flagged, and whether a recheck is pending |
| `HISTORY name hour` | Lists its bundles and their flags, as in `OK 1=bad 7=none` |
| `SHOW id` | Repeats a bundle as it was released |
| `STATUS` | Counts what's short of neighbors, ready for a worker, and with a worker, as in `OK short=0 ready=3 lent=0` |

A change is on disk before its reply is sent, and it's safe to repeat a `STATION`, `REPORT` or `FLAG`. A refusal is `ERR` and one of the words in [src/refusal.stet](src/refusal.stet). If the disk or the memory is at fault, the word is `unavailable` when nothing was done, and `unconfirmed` when it may have been. The connection is closed after `ERR unknown_command`, and after `ERR line_too_long` for a line of over 256 bytes.

## What's proved
- A bundle is released only with at least the configured number of neighbors. Each is another station within the radius, with its latest reading for that hour. None is counted twice or left out. Measuring the distances is only tested.
- A bundle's weights are positive and sum to exactly one, and its estimate lies between the lowest and highest of its neighbors' readings. That the estimate matches the textbook formula is only tested.
- No report, flag or hand-out changes a released bundle or a flag that was given. `--forget-before` leaves the bundles and flags of later hours alone.
- A new or corrected report that's accepted queues a recheck of that hour's released bundles, for its own station and for each of its neighbors.
- A reading that strays never has the flag `good`.

## What's only tested
- That every reading with enough neighbors reaches a worker, that abandoned bundles come back, and which bundle is published. These are compared with a plain model.
- That confirmed changes survive kills, power cuts and a failing disk. That simulation also checks at every step that no worker holds a bundle that's short of neighbors.
- Parsing, the wording of replies, the order of waiting workers, and which old hours are forgotten.
- The built server, with 10,000 stations in one bundle, and with 50 workers at once.
