# Notes

## Open questions
- Should loading mend a first day that a wrong clock left in an older save? If an earlier version recorded the real quarantine, the instrument is still listed since the wrong day, until it's released or quarantined again. The ticket asks nothing of older saves there, so they're read as they were written.

## Rules that must always hold
1. Adding n working days to a date gives a working day, with exactly n working days between the start and the result. The start is counted and the result isn't, so Friday + 1 and Saturday + 0 are Monday, and Saturday + 1 is Tuesday.
2. An instrument is never quarantined before its owner's notice has succeeded, even past the deadline. Until then the ladder runs, and reports its next step, as if it had no deadline.
3. Once a calibration is recorded, no later step runs for that instrument until a new ladder begins. That's exactly when `watch` accepts a due date for it that isn't settled, or it's removed and watched again.
4. A step whose handler fails is retried, and never counts as done until its handler succeeds. It holds up that instrument's later steps, so quarantine waits for a manager's copy that keeps failing, unless the deadline has come (rule 15).
5. Nobody is chased early: no step runs until the instrument is overdue and the step's delay has passed. A delay counts from the instrument's latest success, and the first step's from the day after the due date. Only a deadline cuts a delay short, and only the quarantine's.
6. A step that has succeeded doesn't run again until a new ladder begins. That's exactly when `watch` accepts a due date other than the instrument's current one, even one that it had before, or it's removed and watched again. Giving the current date again begins nothing.
7. A calibration never stops the ladder of a later due date than the one that it's for, unless that date is on or before the day of the calibration.
8. A due date that a calibration has settled is never chased again, unless the instrument is removed. It can't be reused, however many calibrations later, so the lab has to choose another day.
9. A refused call changes nothing and calls no handler.
10. The release handler is only ever called for an instrument that's ready. That's one in quarantine, with a calibration recorded since its quarantine step last succeeded, whose due date at that success is settled, whose latest calibration is dated that day or earlier, and that isn't overdue.
11. An instrument is never released on a day when it's overdue, even by hand. It's overdue when the day is after its due date, and no calibration has settled that date.
12. A quarantine begins when the quarantine step succeeds, and ends only by a successful release, a release by hand or removal.
13. Once released, an instrument isn't released again until its quarantine step succeeds again, even after a restart.
14. Every run calls the release handler once for each of its instruments that's ready. A release isn't a step, so rules 3 to 6 don't apply to it.
15. On and after the deadline's day, a run takes the quarantine step first, if the notice has succeeded and the quarantine step hasn't since the ladder began. While it fails, it holds up the other steps. The deadline is counted like the first step's delay, and does nothing on a ladder with no quarantine step.
16. A deadline changes no run before its day.
17. A step that's overtaken isn't lost, and isn't done until its handler succeeds. The ladder goes on from the first step that it hasn't done.
18. A release by hand is never dated before the quarantine step's last known success, whatever the due date was then or is now. That's the success that happened last, even if a wrong clock gave an earlier one a later day.
19. Two jobs are equal exactly when they're for the same step of the same instrument's ladder, or are both releases after the same success of its quarantine step. So a retry always has the same job, and no two ladders share one, even across saves and removals.
20. If the quarantine step succeeds on a day before the first day in quarantine, that day becomes the first. So does an earlier day on which a step or a release fails again.

## Other rules
- Instrument ids are compared exactly, so `Scale` isn't `scale`. Recording a calibration for an id that isn't watched fails, and so does removing it.
- A calibration stops the ladder whether it's early or late. It's refused for an unknown id, then if it's no newer than the instrument's last, and then if it isn't for the current due date.
- To undo a calibration that was recorded by mistake, remove the instrument and watch it again.
- A ladder can't have the same action twice, or quarantine without the owner's notice before it. It needn't have either.
- A failed step is retried on every later run, with no limit and no pause of its own. A calibration ends the retries, and clears the instrument's `failure`.
- Working days only set a step's first possible day. From then on it runs whenever the ladder is run, even on a weekend or a closure, and so may a quarantine.
- A new ladder starts from the first step, so the owner gets a new notice before any quarantine.
- If the ladder is changed, an instrument goes on from the first step that it hasn't done, even one that was added before steps that it has. That step's delay counts from the instrument's latest success. If a failing step is dropped, its `failure` stays until the next attempt, calibration or due date.
- A deadline doesn't hurry the notice, or a step before it. If the notice succeeds on or after the deadline's day, `run_due` quarantines the instrument in the same run.
- An instrument has one `failure`, which is its latest attempt's. So a quarantine that overtakes a failing step clears or replaces that step's, and if the step fails again, its `since` starts again.
- A ladder with a release handler releases whatever is ready, even if it has no quarantine step, or no steps at all.
- A failed release is kept apart from a step's `failure`, so a calibration or a new due date doesn't clear it.
- A released instrument is quarantined again if a ladder reaches that step again. That quarantine has a new first day.
- A calibration that's dated in the future holds up a release until that day, but staff can release the instrument by hand.
- `ids` and `run_due` take the instruments in the order that they were watched, even after a restart. One that's removed and watched again goes last.
- A saved watchlist can't be read if it has a quarantine with no notice before it, the same step done twice, steps whose days go backward, a step that succeeded on or before the due date, or a release as a step.
