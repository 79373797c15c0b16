# Notes

## Rules that must always hold
1. Adding n working days to a date gives a working day, with exactly n working days between the start and the result. The start is counted and the result isn't, so Friday + 1 and Saturday + 0 are Monday, and Saturday + 1 is Tuesday.
2. An instrument's ladder begins, from the first step, exactly when it's added to the watchlist or `watch` accepts a due date other than its current one, even one that it had before. Until the next ladder begins, no step that has succeeded runs again, and once a calibration is recorded no step runs at all.
3. An instrument is never quarantined before its owner's notice has succeeded, even past the deadline. Until then the ladder runs, and reports its next step, as if it had no deadline.
4. Nobody is chased early: no step runs until the instrument is overdue and the step's delay has passed. It's overdue when the day is after its due date, and no calibration has settled that date. A delay counts from the instrument's latest success, and the first step's from the day after the due date. Only a deadline cuts a delay short, and only the quarantine's.
5. A step never counts as done until its handler succeeds. One that fails is retried, and holds up that instrument's later steps, unless a deadline puts quarantine first.
6. A deadline is counted like the first step's delay, and changes no run before its day. From that day on, a run takes the ladder's quarantine step first, if it has one that hasn't succeeded since the ladder began, and rule 3 allows it. While that fails, it holds up the other steps. Afterward the ladder goes on from the first step that it hasn't done, so one that was overtaken isn't lost.
7. A due date that a calibration has settled is never chased or accepted again, however many calibrations later, unless the instrument is removed. A calibration never settles a later due date than the one that it's for, unless that date is on or before the day of the calibration.
8. A quarantine begins when the quarantine step succeeds, and ends only by a successful release, a release by hand or removal. Once released, an instrument isn't released again until that step succeeds again, even after a restart.
9. Every run calls the release handler once for each of its instruments that's ready, and for no other. That's one in quarantine, with a calibration recorded since its quarantine step last succeeded, whose due date at that success is settled, whose latest calibration is dated that day or earlier, and that isn't overdue. A release isn't a step, so rules 2, 4 and 5 don't apply to it.
10. A release by hand is never dated on a day when the instrument is overdue, or before the quarantine step's last known success, whatever the due date was then or is now. That's the success that happened last, even if a wrong clock gave an earlier one a later day.
11. Two jobs are equal exactly when they're for the same step of the same instrument's ladder, or are both releases after the same success of its quarantine step. So a retry always has the same job, and no two ladders share one, even across saves and removals.
12. If the quarantine step succeeds on a day before the first day in quarantine, that day becomes the first. So does an earlier day on which a step or a release fails again.
13. A refused call changes nothing and calls no handler.

## Other rules

### The watchlist
- Instrument ids are compared exactly, so `Scale` isn't `scale`. An id that isn't watched is an error for `record_calibration`, `record_release` and `remove`, but `run_next` just returns none.
- An instrument that's removed and watched again goes last in the order.
- A calibration is refused for an unknown id, then if it's no newer than the instrument's last, and then if it isn't for the current due date, which that error gives.
- A calibration settles the due date that it's for, the earlier ones that the instrument has had since it was watched, and any on or before its own day. It settles no other, since a lab may shorten an interval, or return to a later date that it withdrew.
- A save can't be read if it has a quarantine with no notice before it, the same step done twice, steps whose days go backward, a step that succeeded on or before the due date, or a release as a step.

### Steps
- A ladder can't have the same action twice, `:release` as a step, or quarantine without the owner's notice before it. It needn't have a notice or a quarantine. A custom step is never taken for one of the package's own, whatever its name.
- Working days only set a step's first possible day. From then on it runs whenever the ladder is run, even on a weekend or a closure.
- If the ladder is changed, an instrument goes on from the first step that it hasn't done, even one that was added before steps that it has. If a failing step is dropped, its `failure` stays until the next attempt, calibration or due date.
- Retries have no limit and no pause of their own.
- An instrument has one `failure`, which is its latest attempt's, and which a calibration or a new due date clears. So a quarantine that overtakes a failing step clears or replaces that step's, and if the step fails again, its `since` starts again.
- If the notice succeeds on or after the deadline's day, `run_due` quarantines the instrument in the same run.
- `next_step` reports quarantine if the deadline's day ties with the day of the step whose turn it is. If that step's day is earlier, it reports the step, though a run from the deadline on still takes quarantine first. It never reports a release.
- `FutureSuccess` names the first such instrument in the watchlist's order, and the day of its latest success. `run_next` looks only at its own instrument.

### Quarantine
- A release has no delay, and runs even on a closed day. A ladder with a release handler releases whatever is ready, even if it has no steps at all.
- A calibration counts toward a release even if it's dated before the quarantine, as certificates arrive late. One that's dated in the future doesn't hold up a release by hand.
- A save that says `is_recalibrated` is false keeps its instrument from being ready, even if the quarantine's due date is settled.
- A failed release is listed with its latest reason until the instrument is released or its quarantine step succeeds again. Neither a calibration nor a new due date clears it.
- A release by hand needs no calibration, calls no handler and leaves the ladder's progress alone. It fails with `:unknown_instrument`, then `:not_in_quarantine`, then `:overdue`, and then `:before_quarantine`, which gives the earliest day that it may have.
- A released instrument is quarantined again if a ladder reaches that step again. That quarantine has a new first day.
- In a save from before quarantines were kept, an instrument with a quarantine among its done steps is in quarantine from that step's day. It counts as calibrated since then only if its current due date is settled.
- If an older save has forgotten the quarantine step's last success, a release by hand is too early if it's before the first day in quarantine, or on or before the due date for which that step last succeeded.
