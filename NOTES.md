# Notes

## Open questions
- Should a bundle from a build before rule 15 go by the radius that it was really released under? The owner has it count as released under the radius that its data last ran with, and so it does. But every bundle has always recorded its own. The two differ if the radius changed after its release: when an earlier build last ran with a mistyped `--radius 50`, its bundles count as released under 50 m for good, and only today's radius rechecks them.

## Rules that must always hold
1. No reading is judged on too few neighbors. A bundle is released only when at least the configured number of other stations within the radius have reported for that hour, and aren't excluded.
2. A station never vouches for itself, and no neighbor counts twice.
3. The weights of an estimate are positive and sum to one, so the estimate lies between the lowest and highest neighboring readings.
4. A late report never changes a bundle that was released, or its flag. It queues a recheck, which stays pending until its bundle is released, so no result is called settled while it rests on a reading that was corrected. New options and renames don't change a released bundle either.
5. Nothing is published before a worker has checked it, a station-hour is only published with its own result, and a reading that strays too far is never published as good.
6. Nothing is lost. What the server confirmed survives a crash, and every reading with enough neighbors reaches a worker, even if another worker took it and vanished.
7. When memory is short, workers can still flag what they hold, and the operator can still have old hours forgotten. A server that has filled with old hours can always be got going again on the same memory.
8. No report is accepted for an hour later than the next one, by the server's clock in UTC.
9. Unfinished work is dropped only by a start with `--drop-unfinished`, and then only for hours before its date. A bundle's number is never used again.
10. No bundle is released with an excluded reading among its neighbors, and no result that has one among its neighbors is published with `recheck=no`.
11. Excluding and including never change a reading, a released bundle or a flag. An excluded reading is still checked and published.
12. Where nothing was ever excluded, the reject list makes no difference to any other request's answer.
13. No name ever stands for two stations.
14. A rename makes no work for a worker and takes none away, and the queue keeps its order.
15. No result is published with `recheck=no` while its bundle lacks a late reading that isn't excluded and is within the radius that the bundle was released under. A recheck that an earlier build already missed is exempt.
16. A request or a start that's refused for lack of memory leaves the server able to do what it could before. Rules that make nothing ready are never refused.
17. No bundle is offered again while its worker's lease still runs.

Rules 4 and 6 end for an hour when the operator has the server forget or drop it.

## Other rules
- Anyone who can reach the port can register or rename any station, report for any station, exclude or include any reading and flag any bundle.
- The worker chooses the flag, but `good` is refused for a reading that strays. One `--tolerance` serves the whole network.
- A reading that never gets enough neighbors is never published. One that's flagged `bad` still counts in its neighbors' estimates until it's excluded, since sound readings beside a broken one are flagged `bad` too.
- A recheck is ready at once, if it has enough neighbors. Data is kept until the operator has it forgotten.
- Names are case-sensitive. A station can't be moved or removed, so one that moves registers under a new name.
- A bundle's names are fixed when it's released, so a check that was only queued at a rename gets the new name. A worker may be offered an overdue bundle with a former name, which `PUBLISHED` and `HISTORY` no longer know.
- Once a station has taken `old` back, `RENAME old new` is no longer a repeat, and renames it again.
- Forgetting frees neither former names nor the record of when they were given up. So a server that filled with renames needs more memory.
- A report's hour is judged once, when the server reads its line. What was confirmed stays and is checked, even if the clock is then set back, but a repeat or a correction is judged afresh. `future_hour` goes before every refusal but `bad_arguments`. Questions about a future hour aren't refused. The hours of `EXCLUDE` and `INCLUDE` are judged in the same way.
- Future readings that an earlier build saved stay, and `--forget-before` can't be after today. So a server that filled with them needs more memory.
- Distances are along a sphere, to the nearest meter. A station exactly on the radius is a neighbor, and one on the same spot is weighted as if it were a meter away.
- Weights are whole billionths, so equally distant neighbors can differ by one. An estimate is rounded to a hundredth, with a half going up. A reading exactly `--tolerance` away doesn't stray.
- First checks and rechecks share one queue, in the order that they became ready. A report queues its own station first, and then its neighbors in the order that they registered. What one `EXCLUDE` or `INCLUDE` makes ready joins earliest hour first, and then in the order that the stations registered, except that an `INCLUDE` puts each hour's neighbors before those that are out of range. What's queued and still ready keeps its place, and what an exclusion leaves short loses it. Those that new options free join in no set order. Overdue bundles go before both, oldest first.
- Any connection may flag a bundle, even after its lease has run out. The first flag stands.
- A lease runs from when its bundle is handed over, to within a second. While a `NEXT` has been at work for longer than a lease, no lease is ended.
- A `NEXT` that took a bundle gets `ERR unconfirmed` if there's then no memory to send it, or the disk refuses a later start for its lease. The bundle is offered again when the lease runs out.
- A lease isn't ended by a disconnect or a restart. It's ended early if the clock is set back to a whole lease or more before it began.
- New `--radius`, `--min-neighbors` and `--tolerance` values apply to bundles that are released from then on. They don't queue rechecks by themselves.
- A late report rechecks the neighbors within today's radius, and each other station-hour whose newest bundle was released under a radius that reaches it. A correction also rechecks each one whose newest bundle used the old reading. Those that are out of today's range join the queue after the neighbors, in the order that they registered, and are released under the rules then in force.
- A bundle from a build before rule 15 counts as released under the radius that its data last ran with.
- Excluding a reading rechecks each other station-hour whose newest bundle used it, even if it's now out of range. Including it again rechecks what a late report would. Neither rechecks its own station, and neither does anything in an hour that the station hasn't reported for.
- Reporting or correcting an excluded reading queues only its own check. It's rechecked like any other when its neighbors change.
- A bundle that was released before one of its neighbors was excluded is still offered again, unchanged, if its lease runs out.
- An exclusion holds in an unfinished hour that `--forget-before` keeps, where it can't be listed or lifted. It goes when its hour is forgotten or dropped.
- A start applies its new options before `--forget-before`, so it doesn't forget a reading that they make ready. A reading or a recheck that's still short of neighbors doesn't keep its hour from being forgotten.
- The count that `--drop-unfinished` logs is of the hours that the same start would have kept without it. So an hour whose only work is short of neighbors counts just if that start's options would make some of it ready.
- A start that has new rules to save, or hours to forget, fails on a full disk. So neither `--forget-before` nor `--drop-unfinished` can make room on a disk that's already full.
- After the rules get stricter, `STATUS` may count a station-hour as ready until a `NEXT` finds that it's short. But once an hour has had an excluded reading, nothing in it joins the queue without enough neighbors, and an exclusion at once takes out the checks that it bears on and leaves short.
- When a `NEXT` has no room to set aside what stricter rules left short, each `NEXT` that would have to do the same is refused for ten times as long as it took to find that out.
- A connection that's silent for five minutes is closed, unless it's waiting in `NEXT`. A worker that closes its sending side while it waits is taken to have gone.
