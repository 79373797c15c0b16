// A run of one step or one release, for one instrument.

part of recall

// Runs one instrument's release if it's ready, or its next step if that's due by `today`, and
// otherwise returns none. Use this in place of `run_due` to save the watchlist, or to record
// calibrations, between one step and the next.
pub fn Ladder.run_next(self, edit watchlist: Watchlist, id: Str, today: Date) -> Attempt?
    fails FutureSuccess uses tasks {
  spec was = (old watchlist).get(id)

  // The clock: a run is refused exactly if its own instrument is stalled, and it never leaves one
  // that wasn't so.
  claim fails == is_stalled(old watchlist, id, today)
  claim if fails problem {
    problem.id == id and explains_stall(problem, old watchlist, today) and call_handler never called
  }

  claim if succeeds { not is_stalled(watchlist, id, today) }

  // One call at most: a run that calls no handler does nothing.
  claim call_handler.calls.size + call_releaser.calls.size <= 1
  claim if call_handler never called and call_releaser never called {
    (fails or result is none) and identical(watchlist, old watchlist)
  }

  // Which step: unless the run is refused, a step's handler is called exactly when a step is due,
  // and it's called for that step.
  claim call_handler called == (succeeds and was is some(instrument) and @is_due(instrument, today))
  claim before call_handler(job, _) {
    job.id == id
      and was is some(instrument)
      and job.due == instrument.due
      and job.ladder_number == instrument.ladder_number
      and @due_action(instrument, today) == job.action
  }

  // Whatever `next_step` says, no handler is called when that would do harm.
  claim before call_handler(job, _) {
    was is some(instrument) and is_harmless(job, instrument, today)
  }

  // The deadline: before its day, a run takes just the step that it would take with no deadline.
  claim if was is some(instrument) and not @is_past_deadline(instrument, today) {
    call_handler called == (@due_in_turn(instrument, today) is not none)
  }

  // However that day is found, no step goes early or out of turn but a quarantine, and only once
  // the instrument has had all the working days that the deadline allows.
  claim before call_handler(job, _) {
    was is some(instrument)
      and (@due_in_turn(instrument, today) == job.action
        or (job.action == :quarantine
          and @deadline is some(allowed)
          and @calendar.working_days_in(instrument.due.day_number() + 1, today.day_number())
            >= allowed))
  }

  // A step that succeeds: it goes last in `done`, with today's date, so the next step's delay
  // counts from today. The attempt says so, and the instrument has no `failure`.
  claim every call_handler(job, _) returned _ {
    job.id == id
      and watchlist.get(id) is some(now)
      and now.done.last() == Success { action: job.action, on: today }
  }

  claim every call_handler(job, _) returned _ {
    succeeds
      and result == Attempt { job, outcome: :succeeded }
      and watchlist.get(id)?.failure is none
  }

  // A step that fails: it's still the next one, and is still due, so the next call retries it.
  claim if call_handler failed _ {
    was is some(earlier)
      and watchlist.get(id) is some(later)
      and @next_step(later) == @next_step(earlier)
      and @due_action(later, today) == @due_action(earlier, today)
  }

  // The attempt and the instrument's `failure` have its reason.
  claim every call_handler(job, _) failed problem {
    succeeds
      and result == Attempt { job, outcome: :failed(problem.reason) }
      and watchlist.get(id)?.failure is some(failure)
      and failure.action == job.action
      and failure.reason == problem.reason
      and failure.since
        == if was?.failure is some(earlier) and earlier.action == job.action {
          min(earlier.since, today)
        } else {
          today
        }
  }

  // Releases: unless the run is refused, the release handler is called exactly when the instrument
  // is ready.
  claim call_releaser called == (succeeds and @owes_release(old watchlist, id, today))
  claim before call_releaser(job, _) { job.id == id and is_ready_job(job, old watchlist, today) }

  // Whatever "ready" means, nothing is unlocked that this package would be chasing today.
  claim before call_releaser(_, _) {
    was is some(instrument) and instrument.quarantine is not none and not @is_due(instrument, today)
  }

  // Nor is anything unlocked until a calibration has dealt with what it was locked for.
  claim before call_releaser(job, _) { has_settled_quarantine(old watchlist, job.id) }

  // The attempt says how the release ended.
  claim every call_releaser(job, _) returned _ {
    succeeds and result == Attempt { job, outcome: :succeeded }
  }

  claim every call_releaser(job, _) failed problem {
    succeeds and result == Attempt { job, outcome: :failed(problem.reason) }
  }

  // The watchlist: it changes only as the handler's answer calls for.
  claim counts_only_successes(old watchlist, watchlist)
  claim adds_only_today(old watchlist, watchlist, today)
  claim tracks_quarantines(old watchlist, watchlist, today)
  claim if call_handler never called { watchlist.get(id)?.failure == was?.failure }
  claim watched.is_same_apart_from(id, old watchlist, watchlist)
  claim keeps_ladders_and_calibrations(old watchlist, watchlist)

  // For the proof of `run_due`: a step never makes an instrument ready, and unless a step
  // succeeded, there's no more to do for this instrument in this run.
  claim if @owes_release(watchlist, id, today) { @owes_release(old watchlist, id, today) }
  claim if succeeds
      and result is some(attempt)
      and attempt.outcome is :succeeded
      and attempt.job.action != :release {
    was is some(instrument)
      and @due_action(instrument, today) == attempt.job.action
      and has_done(watchlist, id, attempt.job.action)
  } else {
    fails or @is_caught_up(watchlist, id, today)
  }

  check_clock(watchlist, id, today)
  if @run_release(edit watchlist, id, today) is some(attempt) { return attempt }

  instrument = try watchlist.get(id)
  step = try @due_step(instrument, today)
  job = Job {
    action: step.action,
    id,
    due: instrument.due,
    ladder_number: instrument.ladder_number,
  }

  var outcome = Outcome.succeeded
  call_handler(job, step) catch e { outcome = :failed(e.reason) }
  watchlist.record_outcome(id, step.action, today, outcome)

  // This step shortens the proofs of the claims on `done`.
  prove every action: Action {
    has_done(watchlist, id, action)
      == (has_done(old watchlist, id, action) or (action == job.action and outcome is :succeeded))
  }

  Attempt { job, outcome }
}
