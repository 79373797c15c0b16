# Reviews

## 2027-01-07, at b666e23

Unless it says otherwise, the ladder is notice at 0 working days, manager's copy at 3 and quarantine at 5, with no closures. Dates without a year are in 2027.

### What I tried

- About 1.9 million random calls, compared with a separate model in Python. They mixed custom steps, changed ladders, deadlines, closures, failing handlers, due dates that return, backdated calibrations and releases, removals, restarts and a clock that slips. Every answer matched, but a separate check of rule 18 found bug 1.
- The years 0 and 9999, odd ids, and custom steps named "quarantine" and "release".
- README.md's job, in a project of its own, on saves that were empty, cut short or behind a link. Loading saves with repeated names, bad dates and impossible histories. Each bad save was refused.
- Times: `run_due` takes under 2 s with 1,000,000 instruments and a deadline of ten.

### Bugs

**1. A release by hand is accepted before the quarantine, if the instrument has also been quarantined for another due date.**

- Input: watch `a` due 03-15, and run on 03-16, 03-19 and 03-26, which quarantines it. Watch it due 04-30, and run on 05-03, 05-06 and 05-13, which quarantines it again. Watch it due 03-15 again, as a stale register row would. Record a release by hand dated 03-10.
- Right answer: `:before_quarantine`, with 03-26, and `a` stays listed. It was quarantined for its current due date on 03-26, and hasn't been released (rule 18). For a date that's changed and changed back, NOTES.md also refuses a release "before the first day in quarantine, or on or before that due date", and 03-10 is both. Without the three runs in May, it is refused.
- What it did: it accepted the release, and the list was empty, though `a` is overdue and was never calibrated. The new ladder does chase it again.

**2. README.md's recovery from a wrong clock takes minutes on a large watchlist.**

- Input: with a deadline of ten, watch 50,000 instruments due 03-15, and run once on 2072-03-16. Then do as README.md says, in one program: run on 03-10, watch the instrument that's named due 9999-12-31, release it by hand, watch it due 03-15, and "repeat that until the run is accepted".
- Right answer: seconds at most, as README.md offers the package for 300,000 instruments. The same repairs took 23 ms when I found the instruments by calling `run_next` for each id.
- What it did: it took 50,000 refused runs and 140 s. It took 4 s for 10,000 instruments, and 43 s for 30,000.

### For the owner to decide

I saw each of these. Most are deliberate or documented, but could hurt a lab.

1. **A failing notice defeats the deadline** (the open question in NOTES.md). With a deadline of ten, an instrument due 03-15 was still in use on 09-16. The same goes for a failing manager's copy, on a ladder that puts that before the notice.
2. **With a deadline, one run with a clock that's ahead quarantines every instrument that isn't calibrated,** even one that isn't due for months. Unless it's released during the recovery, it stays listed as "since 2072-03-16", even after a real quarantine. If that run's handlers fail, no later run is refused, and the `failure` goes on saying "since 2072-03-16".
3. **With a deadline, one stale row locks a good instrument in one run,** so the owner has no time to answer the notice. Watch `a` due 04-30 and then due 03-15, calibrate it on 03-10 for 03-15, and watch it due 2028-03-10. A row with 04-30 is accepted, and a run on 05-17 sends the notice and quarantines it.
4. **A release by hand can still predate a second quarantine.** Quarantine `a` on 03-26 for 03-15, and on 05-13 for 04-30. Watch it due 06-30 and then due 04-30, and calibrate it on 05-14. A release dated 05-01 is accepted. NOTES.md allows this, but its rule 18 has no such exception.
5. **After an extension, a release by hand may have any earlier date.** Quarantine `a` on 03-26, and watch it due 04-30. A release dated 03-10 is accepted.
6. **A calibration's dates are believed.** One dated 2026-03-15 for the due date 03-15 stops the ladder, and has a quarantined instrument released. One that's mistyped as 2072-03-10 stops the ladder too, and then the correction and the next due date are refused until the instrument is removed.
7. **Removing an instrument forgets its quarantine,** so it's never released or listed. Removal is also the only way to undo a mistaken calibration. Nor is a quarantine known in an older save, if the instrument had been given its next due date.
8. **A huge deadline that's meant as "never" is slow.** With 999,999 working days and 1,000 instruments being chased, each run took 31 to 66 s.
9. **README.md's job can't write a letter for a long id,** such as 27 Chinese characters or `Весы лабораторные электронные аналитические №12`. The notice fails on every run, which is printed, and the instrument is never quarantined.

## 2027-01-07, at 906f804

This review looked where the one above didn't, with the same ladder and dates. The code hasn't changed since, so that review's two bugs are still open.

### What I tried

- Handlers that keep a real register of locks: with a lost reply, with a crash before the save, and skipping repeated `Job`s as README.md advises. Handlers that wait or panic, a run that's canceled, and three tasks that share a ladder.
- 15,000 saves that five earlier versions of the package wrote after random calls. Each opened with nothing lost and the right quarantines, also inside an importer's own saved type.
- README.md's job as an importer's `stet release`: killed partway, run twice at once, and with no save. It took ids such as `-80 freezer`, `..` and an empty one, and refused saves with nulls, missing fields or text after the end.
- Times: that job took 3 s on a save of 1,000,000 instruments with nothing due. With 250 reminder steps, 5,000 closures and 1,000 instruments, no run took over 0.3 s. Twenty years of daily due dates and calibrations for 200 instruments took 9 s in all.

### Bugs

I found no new bug.

### For the owner to decide

I saw each of these. Each follows from README.md or NOTES.md, but could hurt a lab. The worst come first.

1. **A calibrated instrument can stay locked for good, and be on no list.** On 03-26 the quarantine handler locks `a`, but its reply times out, so it fails. Record a calibration for 03-15 before the next run. That ends the retries and clears the `failure`, so the release handler is never called, and the save has no trace of the lock. The same happens if the job crashes between a successful quarantine and its save, though README.md only says that such a step runs again.
2. **A handler that skips repeated `Job`s can leave an instrument in use that's listed as quarantined.** Quarantine `a` on 03-26, watch it due 04-30, and release it by hand. Withdraw the extension, by watching it due 03-15. The runs on 04-01, 04-06 and 04-13 have the same `Job`s as before, so the owner gets no notice and nothing is locked, but `a` is listed since 04-13. README.md advises that key, and only warns of this after a wrong clock.
3. **An instrument that's recalibrated can't keep its due date, and isn't chased without another.** Say that due dates fall at the end of a month. `a` is due 2028-03-31, and is recalibrated after a repair on 03-20, for that date. Its next due date is 2028-03-31 again, which `watch` refuses as `:already_calibrated` (rule 8). That's also the error for a stale row, so a caller may well ignore it. A run in 2032 had no attempts.
4. **Entering an old calibration counts toward a release.** Quarantine `a` on 03-26. Enter its calibration of 2026-03-10, for 2026-03-15, as README.md says to. Then grant an extension to 04-30. A run on 03-30 unlocks it, though its last calibration is a year older than the quarantine.
5. **One handler that panics holds up every later instrument.** With `a`, `b` and `c` overdue, and a notice that always panics for `b`, no run gets as far as a save. Each notifies `a` again, and none reaches `c`.
6. **Two register rows for one instrument restart its ladder every day.** With a deadline of ten, watch `a` due 03-12 and then due 03-15 before each run. Every run sends the notice, and the manager is never copied. From 03-30, every run also calls the quarantine handler.
7. **README.md's job starts afresh if its save is missing,** as when it's run from another folder. It gives no warning, chases and quarantines its sample `scale-7`, and exits with 0.
8. **Calling `run_next` until it returns none never ends while a step is failing.** README.md suggests "a loop", and doesn't say to stop at a failure. I stopped it after 200 calls of the handler. `run_next` also returns none, and no error, for an id that isn't watched.
