# Notes

## Rules that must always hold
1. No reading is judged on too few neighbors. A bundle is released only when at least the configured number of other stations within the radius have reported for that hour.
2. A station never vouches for itself, and no neighbor counts twice.
3. The weights of an estimate are positive and sum to one, so the estimate lies between the lowest and highest neighboring readings.
4. A late report never changes a bundle that was released, or its flag. It queues a recheck.
5. Nothing is published before a worker has checked it, and a reading that strays too far is never published as good.
6. Nothing is lost. What the server confirmed survives a crash, and every reading with enough neighbors reaches a worker, even if another worker took it and vanished.
