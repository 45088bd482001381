# Reviews

## 2027-01-07, of commit 00564ac
One minor bug. I saw no wrong bundle, flag or name, and no panic.

### Bug: on a full server, `SHOW` of a large bundle resets the connection
**Input.** Start a fresh server with `STET_MEMORY=16M` and `--lease 1h`. For each i from 0 to 4999, send `STATION s<i> 50 <i/100000>`, and then for each send `REPORT s<i> 2026-01-01T00 10`. Send `NEXT 0` until it gets `ERR unavailable`, which took about 57 bundles. Then send `SHOW 1` on a new connection.

**Right answer.** The bundle, or `ERR unavailable`. README.md says that's the word when memory is at fault and nothing was done, and it doesn't list `SHOW` among the requests that short memory refuses.

**What it did.** It reset the connection with no reply, and logged `task stopped: Memory`. That happened in five runs of five, and again on each retry. `STATUS` and `FLAG` still worked. It also happened with 2,000 stations in range at 16M, and with 10,000 at 32M. It didn't with 300 at 16M, or with 10,000 at 64M.

### For the owner to decide
I saw each of these. All but the first are named in README.md or NOTES.md.
1. **Should `--min-neighbors` go as high as 9,999?** With 10,000 stations in range of each other and a value of 1,000, an hour's first 900 reports took 454 s, and the last of them about a second each. All 10,000 took about 65 s with a value of 300, and 15 s with 30. I don't count it as a bug, since a buddy check needs only a few neighbors.
2. **Should a start refuse looser rules that it has no room for?** Fill a server with readings under `--radius 50`, and restart it with the default radius. It prints `listening`, and answers nothing, not even `STATUS` (at 16, 24, 32 and 48M). Going back to `--radius 50` makes it answer, but the backlog stays queued, `NEXT` is refused and `--forget-before` frees none of it. That leaves more memory, or `--drop-unfinished`, which worked.
3. **Should `EXCLUDE` work in an hour that `--forget-before` kept unfinished?** It gets `ERR forgotten`, though that hour's bundles are still released. With a at 10, b stuck at 99 and c at 10, a's sound reading strayed, couldn't be flagged `good`, and was published as `bad` with `recheck=no`.
4. **Should `--forget-before` say how many unchecked readings it deletes?** Those that are short of neighbors go without a word, even without `--drop-unfinished`. After a mistyped `--radius 50`, one start deleted 262,145 of them.
5. **Should former names have a limit?** About 133,000 renames to fresh names got `ERR unavailable` at 16M. After a start that dropped every hour, 11 MB of the 12 MB that writes may use were still taken.
6. **Should a worker be able to look up the name in its bundle?** After `RENAME b z`, an overdue bundle still said `b`, and `PUBLISHED b` got `ERR unknown_station`. `FLAG` goes by number, so no work is lost.

### What I tried
- 158 random runs of 700 steps against a model written apart from the project's, with about 25,000 bundles. They mixed every request with kills, new options, forgetting and drops, on networks at the poles and across the date line.
- 12 stations that reported and renamed themselves while 10 workers flagged, through 27 kills and stops. No bundle changed, no flag was lost, and every final result had the latest readings.
- 300 waiting workers, of which a third hung up, and waits of over five minutes. The rest were served in order.
- Odd numbers, hours, names and options, lines at the size limit, and a last line cut short, which isn't run.
- Servers of 16 to 48M that were filled with short readings, finished hours or unflagged bundles. Each took the flags that were owed, and went again after `--forget-before`.
- A second server on the same data, data behind a link, data from the build before `RENAME`, and damaged files. Damage to the file in use was refused, with one exception: a killed server's log that I cut in half was taken for a torn write. The server logged that, and started with the first half.
- I didn't try a full disk or a clock that's set back, which the project's simulations cover.
