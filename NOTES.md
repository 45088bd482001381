# Notes

## Rules that must always hold
1. **No reading is judged on too few neighbors.** A bundle is released only when at least the configured number of other stations within the radius have reported for that hour, and aren't excluded. A station never vouches for itself, no neighbor counts twice, and no excluded reading is among a new bundle's neighbors.
2. **An estimate is fair.** Its weights are positive and sum to one, so it lies between the lowest and highest neighboring readings.
3. **A result is never changed, and is never called settled when it's out of date.** No late report, exclusion, inclusion, rename or new option changes a released bundle or its flag, and only a report changes a reading. A recheck is queued instead, and stays pending until its bundle is released. So no result is published with `recheck=no` while its bundle rests on a reading that was corrected, has a neighbor that's excluded, or lacks a late reading that isn't excluded and is within the radius that it was released under. A recheck that an earlier build already missed is exempt.
4. **Only what a worker has checked is published.** A station-hour is only published with its own result, and a reading that strays too far is never published as good.
5. **Nothing is lost.** What the server confirmed survives a crash. Every reading with enough neighbors reaches a worker, even if it's excluded, or if another worker took it and vanished. Unfinished work is dropped only by a start with `--drop-unfinished`, and then only for hours before its date.
6. **A bundle has one worker at a time.** It isn't offered again while its lease still runs, and its number is never used again.
7. **Short memory never leaves the server stuck.** A request or a start that's refused for it leaves the server able to do what it could before, and rules that make nothing ready are never refused. Workers can still flag what they hold, and the operator can still have old hours forgotten, so a server that has filled with those can always be got going again on the same memory.
8. **No report is from the future.** None is accepted for an hour later than the next one, by the server's clock in UTC.
9. **No name ever stands for two stations.**
10. **A rename makes no work for a worker and takes none away,** and the queue keeps its order.

Rules 3 and 5 end for an hour when the operator has the server forget or drop it.

## Other rules

### Names
- Names are case-sensitive. A station can't be moved or removed, so one that moves registers under a new name.
- A check that was only queued at a rename gets the new name. An overdue bundle may reach a worker with a former name, which `PUBLISHED` and `HISTORY` no longer know.
- Once a station has taken `old` back, `RENAME old new` is no longer a repeat, and renames it again.
- Forgetting frees neither former names nor the record of when they were given up. So a server that filled with renames needs more memory.

### Hours
- The hours of a `REPORT`, `EXCLUDE` or `INCLUDE` are judged once, when the server reads its line. What was confirmed stays and is checked, even if the clock is then set back, but a repeat or a correction is judged afresh. `future_hour` goes before every refusal but `bad_arguments`. Questions about a future hour aren't refused.
- Future readings that an earlier build saved stay, and `--forget-before` can't be after today. So a server that filled with them needs more memory.

### Estimates
- Distances are along a sphere, to the nearest meter. A station exactly on the radius is a neighbor, and one on the same spot is weighted as if it were a meter away.
- Weights are whole billionths, so equally distant neighbors can differ by one. An estimate is rounded to a hundredth, with a half going up. A reading exactly `--tolerance` away doesn't stray.

### Rechecks
- A correction rechecks all that a late report would. A correction or an exclusion also rechecks each other station-hour whose newest bundle used that reading, even if it's now out of range.
- Neither an exclusion nor an inclusion rechecks its own station, or does anything in an hour that the station hasn't reported for.
- Reporting or correcting an excluded reading queues only its own check. It's rechecked like any other when its neighbors change.
- A recheck is ready at once if it has enough neighbors, and is released under the rules then in force.

### The queue
- Overdue bundles go first, oldest first. First checks and rechecks then share one queue, in the order that they became ready.
- A report queues its own station, then its neighbors, and then those out of today's range that it rechecks. Each group is in the order that the stations registered.
- What one `EXCLUDE` or `INCLUDE` makes ready joins earliest hour first, and then in the order that the stations registered, except that an `INCLUDE` puts each hour's neighbors before those that are out of range. What new options make ready joins in no set order.
- What's queued and still ready keeps its place. An exclusion at once takes out the checks that it bears on and leaves short, and they lose theirs.
- After the rules get stricter, `STATUS` may count a station-hour as ready until a `NEXT` finds that it's short. But once an hour has had an excluded reading, nothing in it joins the queue without enough neighbors.

### Workers
- Any connection may flag a bundle, even after its lease has run out.
- A lease's start is right to within a second. While a `NEXT` has been at work for longer than a lease, no lease is ended.
- A lease isn't ended by a disconnect or a restart. It's ended early if the clock is set back to a whole lease or more before it began.
- An overdue bundle is offered again unchanged, even if one of its neighbors has been excluded since.
- A `NEXT` that took a bundle gets `ERR unconfirmed` if there's then no memory to send it, or the disk refuses a later start for its lease. The bundle is offered again when the lease runs out.
- When a `NEXT` has no room to set aside what stricter rules left short, each `NEXT` that would have to do the same is refused for ten times as long as it took to find that out.
- A connection that's silent for five minutes is closed, unless it's waiting in `NEXT`. A worker that closes its sending side while it waits is taken to have gone.

### Forgetting
- A start applies its new options before `--forget-before`, so it doesn't forget a reading that they make ready. A reading or a recheck that's still short of neighbors doesn't keep its hour from being forgotten. The count that `--drop-unfinished` logs goes by the new options too.
- An exclusion holds in an unfinished hour that `--forget-before` keeps, where it can't be listed or lifted.
- A start that has new rules to save, or hours to forget, fails on a full disk. So neither `--forget-before` nor `--drop-unfinished` can make room on a disk that's already full.
