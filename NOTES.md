# Notes

## Rules that must always hold
1. Adding n working days to a date gives a working day, with exactly n working days between the start and the result. The start is counted and the result isn't, so Friday + 1 and Saturday + 0 are Monday, and Saturday + 1 is Tuesday.
2. An instrument's ladder begins, from the first step, exactly when it's added to the watchlist or `watch` accepts a due date other than its current one, even one that it had before. Until the next ladder begins, no step that has succeeded runs again, and once a calibration is recorded no step runs at all.
3. An instrument is never quarantined before its owner's notice has succeeded, even past the deadline. Until then the ladder runs, and reports its next step, as if it had no deadline.
4. Nobody is chased early: no step runs until the instrument is overdue and the step's delay has passed. It's overdue when the day is after its due date, and no calibration has settled that date. A delay counts from the instrument's latest success, and the first step's from the day after the due date. Only a deadline cuts a delay short, and only the quarantine's.
5. A step never counts as done until its handler succeeds. One that fails is retried, and holds up that instrument's later steps, unless a deadline puts quarantine first.
6. A deadline is counted like the first step's delay, and changes no run before its day. From that day on, a run takes the ladder's quarantine step first, if it has one that hasn't succeeded since the ladder began, and rule 3 allows it. While that fails, it holds up the other steps. Afterward the ladder goes on from the first step that it hasn't done, so one that was overtaken isn't lost.
7. A due date that a calibration has settled is never chased or accepted again, however many calibrations later, unless the instrument is removed. A calibration never settles a later due date than the one that it's for, unless that date is on or before the day of the calibration.
8. A quarantine begins when the quarantine step succeeds, and ends only by a successful release, a release by hand or removal. Once released, an instrument isn't released again until that step succeeds again, even after a restart.
9. Every run calls the release handler once for each of its instruments that's ready, and for no other. That's one in quarantine, with a calibration recorded since its quarantine step last succeeded, whose due date at that success is settled, whose latest calibration is dated that day or earlier, and that isn't overdue. A release isn't a step, so rules 2, 4 and 5 don't apply to it.
10. A release by hand is never dated on a day when the instrument is overdue, or before the quarantine step's last known success, whatever the due date was then or is now. That's the success that happened last, even if a wrong clock gave an earlier one a later day.
11. Two jobs are equal exactly when they're for the same step of the same instrument's ladder, or are both releases after the same success of its quarantine step. So a retry always has the same job, and no two ladders share one, even across saves and removals.
12. If the quarantine step succeeds on a day before the first day in quarantine, that day becomes the first. So does an earlier day on which a step or a release fails again.
13. A refused call changes nothing and calls no handler.

## Other rules
- Instrument ids are compared exactly, so `Scale` isn't `scale`. Removing an id that isn't watched fails.
- `ids` and `run_due` take the instruments in the order that they were watched, even after a restart. One that's removed and watched again goes last.
- A ladder can't have the same action twice, or quarantine without the owner's notice before it. It needn't have either. A custom step is never taken for one of the package's own, whatever its name.
- Working days only set a step's first possible day. From then on it runs whenever the ladder is run, even on a weekend or a closure.
- If the ladder is changed, an instrument goes on from the first step that it hasn't done, even one that was added before steps that it has. If a failing step is dropped, its `failure` stays until the next attempt, calibration or due date.
- Retries have no limit and no pause of their own.
- An instrument has one `failure`, which is its latest attempt's. So a quarantine that overtakes a failing step clears or replaces that step's, and if the step fails again, its `since` starts again.
- A calibration stops the ladder whether it's early or late, and clears the instrument's `failure`. A failed release is kept apart from that, so neither a calibration nor a new due date clears it.
- To undo a calibration that was recorded by mistake, remove the instrument and watch it again.
- A ladder with a release handler releases whatever is ready, even if it has no quarantine step, or no steps at all.
- A released instrument is quarantined again if a ladder reaches that step again. That quarantine has a new first day.
- A calibration that's dated in the future holds up a release until that day, but staff can release the instrument by hand.
