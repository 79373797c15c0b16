# Notes

## Open questions
- **May a step run on a day that the lab is closed?** We say yes, once its first possible day has come. So a missed or failed quarantine can happen on a weekend. The alternative is to wait for the next working day.
- **Which days are "between" a start and a result?** We count the start and not the result. So Friday + 1 is Monday, Saturday + 0 is Monday, and Saturday + 1 is Tuesday. Counting neither end would also keep rule 1, and would make Friday + 1 Tuesday.
- **What does a delay count from?** We count from the day that the step before it succeeded, and for the first step from the day after the due date. So a late notice doesn't shorten the owner's time to act, but it does put off quarantine.
- **Does a failing step hold up the rest?** We say yes, for every step. If the manager's copy keeps failing, quarantine waits for it.
- **Does a calibration stop the ladder for good?** It does until the lab gives the instrument its next due date, which starts a new ladder from the first step.
- **Does rule 6 cover a due date that's changed and then changed back?** We say that's a new ladder, so its steps run again, with the same `Job`s as before. Otherwise an owner whose extension was withdrawn could be quarantined with no new notice. The same goes for an instrument that's removed and watched again.
- **May a lab reuse a due date that an early calibration settled?** We say no, however many calibrations later, since it can't be told from a stale row in the asset register. `watch` fails, and the lab has to choose another day.

## Rules that must always hold
1. Adding n working days to a date gives a working day, with exactly n working days between the start and the result.
2. An instrument is never quarantined before its owner's notice has succeeded.
3. Once a calibration is recorded, no later step runs for that instrument.
4. A step whose handler fails is retried, and never counts as done until its handler succeeds.
5. Nobody is chased early: no step runs until the instrument is overdue and the step's delay has passed.
6. A step that has succeeded doesn't run again for the same due date.
7. A calibration never stops the ladder of a later due date than the one that it's for, unless that date is on or before the day of the calibration.
8. A due date that a calibration has settled is never chased again, unless the instrument is removed.
9. A refused call changes nothing and calls no handler.

## Other rules
- Instrument ids are compared exactly, so `Scale` isn't `scale`. Recording a calibration for an id that isn't watched fails, and so does removing it.
- A calibration stops the ladder whether it's early or late. It's refused for an unknown id, then if it's no newer than the instrument's last, and then if it isn't for the current due date.
- To undo a calibration that was recorded by mistake, remove the instrument and watch it again.
- A ladder can't have the same action twice, or quarantine without the owner's notice before it. It needn't have either.
- A failed step is retried on every later run, with no limit and no pause of its own. A calibration ends the retries, and clears the instrument's `failure`.
- Working days only set a step's first possible day. From then on it runs whenever the ladder is run, even on a weekend.
- Changing an instrument's due date starts its ladder afresh, so the owner gets a new notice before any quarantine.
- If the ladder is changed, an instrument goes on from the first step that it hasn't done, even one that was added before steps that it has. That step's delay counts from the instrument's latest success. If a failing step is dropped, its `failure` stays until the next attempt, calibration or due date.
- `ids` and `run_due` take the instruments in the order that they were watched, even after a restart. One that's removed and watched again goes last.
- A saved watchlist can't be read if it has a quarantine with no notice before it, the same step done twice, steps whose days go backward, or a step that succeeded on or before the due date.
