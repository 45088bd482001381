# Reviews

## 2027-01-07, second review, of commit 690ce1d
One more minor bug. The code is the same as in the review below, whose bug and questions still stand. I saw no lost data and no panic.

### Bug: after a slow `NEXT`, the same bundle goes to a second worker at once
**Input.**
1. Start a fresh server with `--lease 4s`.
2. For each i from 0 to 9995, send `STATION s<i>` at latitude 48 + 0.04 × (i div 100) and longitude 0.06 × (i mod 100). For each i from 0 to 3, send `STATION t<i> 60 0.000<i>`.
3. Have every `s` station report 10 for each hour of 2026-01-01. Then have the four `t` stations report 10 for `2026-01-01T00`.
4. Restart with `--lease 4s --radius 50`, as if the radius had been typed in kilometers.
5. Send `NEXT 0`. As soon as it's answered, send `NEXT 0` on another connection.

**Right answer.** Bundle 1, and then bundle 2. README.md says that `--lease` is how long a worker has to flag a bundle before it's offered again. NOTES.md ends a lease early only when the clock is set back.

**What it did.** The first worker got `BUNDLE 1 t3` after 9 s, and the second got `BUNDLE 1 t3` too, 3 ms later, with three other checks ready. That happened in three runs of three, and not without `--radius 50`. It also happened with the default lease, with the `s` stations at latitude 50 and longitude i/1000 and 20 hours of reports. There the first `NEXT 0` took 215 s. Two workers check one bundle, and whichever flags it second gets `ERR already_flagged` if they differ.

### For the owner to decide
I saw each of these.
1. **Should a refused `EXCLUDE` or `INCLUDE` stop the whole network until a restart?** With `STET_MEMORY=64M`, four neighbors reported for 90,000 hours. `EXCLUDE s0 1970-01-01T00` got `ERR unavailable`, and then so did every `REPORT` and `NEXT`, in five runs of five. Without that request, or after a plain restart, the server took all 32,000 further reports that I sent. `INCLUDE` did the same at 16 to 48M. I don't count it as a bug, since it's the server library's way of holding off callers, and it's logged. But README.md says that a refusal changes nothing, and two of its three cures for a full server delete data that a plain restart would keep.
2. **Should a late report get its rechecks once a mistyped radius is put right?** With `--min-neighbors 1`, a at 50 0 and b at 50.3 0 reported 10, and were flagged `good`. During a start with `--radius 50`, c at 49.99 0 reported 30. Back on the default radius, c was checked, but a stayed `flag=good recheck=no`, though c is by far its nearest neighbor. Sending c's report again queued nothing. NOTES.md allows this.
3. **Should one `NEXT` hold up every caller after the rules get stricter?** With one day's backlog from 10,000 stations, a `REPORT` waited 6 s behind it after `--radius 50`, and 69 s after `--min-neighbors 900`. Both left all of the backlog short of neighbors.
4. **Should a start that can't listen still drop hours?** With its port in use, a start with `--drop-unfinished` logged `unfinished hours dropped: 3`, and then exited with 1. The operator did ask for the drop, but may take a failed start to have done nothing.

### What I tried
- Servers of 13 sizes from 16 to 64M, each filled in three ways and then killed. Each started again, took back its leases and took every flag, and accepted reports after `--forget-before` or a drop. Forgetting only the oldest days freed about as much room at once as after a restart.
- 78 large exclusions and inclusions on full or nearly full servers, each followed by a kill. Each was done whole or not at all.
- Up to 200 workers taking bundles of up to 9,999 neighbors until memory ran out. Each got a bundle or `ERR unavailable`, and `STATUS` counted just those bundles as lent.
- A disk that refused writes and then had room again, by a limit on file size. After a kill, `STATUS` accounted for just the reports that were confirmed.
- 10,000 stations connecting at once. Those beyond the connection limit got `ERR unavailable`. That limit was 448 with 1,024 file descriptors, and 1,638 at 64M.
- Data from three earlier builds, back to the first finished one. It read the same after SIGTERM, and was refused after a kill.
- A data folder that held other files or a second server's folder, and one that was moved or deleted while in use. No report was confirmed once it was deleted.
- CRLF, tabs, blank lines, a byte-order mark, and 33,000 pipelined lines with a bad one among them.
- I didn't try a clock that's set back, or a disk that was really full.

## 2027-01-07, of commit 00564ac
One minor bug. I saw no wrong bundle, flag or name, and no panic.

### Bug: on a full server, `SHOW` of a large bundle resets the connection
**Input.** Start a fresh server with `STET_MEMORY=16M` and `--lease 1h`. For each i from 0 to 4999, send `STATION s<i> 50 <i/100000>`, and then for each send `REPORT s<i> 2026-01-01T00 10`. Send `NEXT 0` until it gets `ERR unavailable`, which took about 57 bundles. Then send `SHOW 1` on a new connection.

**Right answer.** The bundle, or `ERR unavailable`. README.md says that's the word when memory is at fault and nothing was done, and it doesn't list `SHOW` among the requests that short memory refuses.

**What it did.** It reset the connection with no reply, and logged `task stopped: Memory`. That happened in five runs of five, and again on each retry. `STATUS` and `FLAG` still worked. It also happened with 2,000 stations in range at 16M, and with 10,000 at 32M. It didn't with 300 at 16M, or with 10,000 at 64M.

### For the owner to decide
I saw each of these. All but the first are named in README.md or NOTES.md.
1. **Should `--min-neighbors` go as high as 9,999?** With 10,000 stations in range of each other and a value of 1,000, an hour's first 900 reports took 454 s, and the last of them about a second each. All 10,000 took about 65 s with a value of 300, and 15 s with 30. I don't count it as a bug, since a buddy check needs only a few neighbors.
2. **Should a start refuse looser rules that it has no room for?** Fill a server with readings under `--radius 50`, and restart it with the default radius. It prints `listening`, and answers nothing, not even `STATUS` (at 16, 24, 32 and 48M). Going back to `--radius 50` makes it answer, but the backlog stays queued, `NEXT` is refused and `--forget-before` frees none of it. That leaves more memory, or `--drop-unfinished`, which worked.
3. **Should `EXCLUDE` work in an hour that `--forget-before` kept unfinished?** It gets `ERR forgotten`, though that hour's bundles are still released. With a at 10, b stuck at 99 and c at 10, a's sound reading strayed, couldn't be flagged `good`, and was published as `bad` with `recheck=no`.
4. **Should `--forget-before` say how many unchecked readings it deletes?** Those that are short of neighbors go without a word, even without `--drop-unfinished`. After a mistyped `--radius 50`, one start deleted 262,145 of them.
5. **Should former names have a limit?** About 133,000 renames to fresh names got `ERR unavailable` at 16M. After a start that dropped every hour, 11 MB of the 12 MB that writes may use were still taken.
6. **Should a worker be able to look up the name in its bundle?** After `RENAME b z`, an overdue bundle still said `b`, and `PUBLISHED b` got `ERR unknown_station`. `FLAG` goes by number, so no work is lost.

### What I tried
- 158 random runs of 700 steps against a model written apart from the project's, with about 25,000 bundles. They mixed every request with kills, new options, forgetting and drops, on networks at the poles and across the date line.
- 12 stations that reported and renamed themselves while 10 workers flagged, through 27 kills and stops. No bundle changed, no flag was lost, and every final result had the latest readings.
- 300 waiting workers, of which a third hung up, and waits of over five minutes. The rest were served in order.
- Odd numbers, hours, names and options, lines at the size limit, and a last line cut short, which isn't run.
- Servers of 16 to 48M that were filled with short readings, finished hours or unflagged bundles. Each took the flags that were owed, and went again after `--forget-before`.
- A second server on the same data, data behind a link, data from the build before `RENAME`, and damaged files. Damage to the file in use was refused, with one exception: a killed server's log that I cut in half was taken for a torn write. The server logged that, and started with the first half.
- I didn't try a full disk or a clock that's set back, which the project's simulations cover.
