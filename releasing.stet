// Calls the release handler for an instrument that's ready to leave quarantine.

part of recall

// Releases an instrument if it's ready and the ladder has a release handler. Only an overdue
// instrument has a step that's due, so one that's ready has nothing else to run.
fn Ladder.run_release(self, edit watchlist: Watchlist, id: Str, today: Date) -> Attempt?
    uses tasks {
  // These claims serve the proofs of `run_next` and `run_due`, which state the rules on releases.
  claim call_releaser.calls.size == if @owes_release(old watchlist, id, today) { 1 } else { 0 }
  claim before call_releaser(job, _) { job.id == id and is_ready_job(job, old watchlist, today) }
  claim (result is not none) == @owes_release(old watchlist, id, today)
  claim if result is none { identical(watchlist, old watchlist) }
  claim if result is some(attempt) {
    attempt.job.id == id
      and is_ready_job(attempt.job, old watchlist, today)
      and match attempt.outcome {
        :succeeded => has_released(id)
        :failed(_) => has_failed_release(id)
      }
  }

  claim every call_releaser(job, _) returned _ { result == Attempt { job, outcome: :succeeded } }
  claim every call_releaser(job, _) failed problem {
    result == Attempt { job, outcome: :failed(problem.reason) }
  }

  // Nothing changes but this instrument's quarantine.
  claim tracks_quarantines(old watchlist, watchlist, today)
  claim watched.is_same_apart_from(id, old watchlist, watchlist)
  claim keeps_ladders_and_calibrations(old watchlist, watchlist)
  claim watchlist.get(id)?.done == (old watchlist).get(id)?.done
  claim watchlist.get(id)?.failure == (old watchlist).get(id)?.failure

  releaser = try @releaser
  instrument = try watchlist.get(id)
  quarantine = try instrument.quarantine
  if not instrument.is_ready(today) { return none }

  job = Job { action: :release, id, due: quarantine.due, ladder_number: quarantine.ladder_number }
  var outcome = Outcome.succeeded
  call_releaser(job, releaser) catch e { outcome = :failed(e.reason) }
  watchlist.record_release_outcome(id, today, outcome)
  Attempt { job, outcome }
}

spec fn Ladder.owes_release(self, watchlist: Watchlist, id: Str, today: Date) -> Bool {
  @releaser is not none and watchlist.get(id) is some(instrument) and may_release(instrument, today)
}

// The job is the release of an instrument that's ready, for the ladder of its latest quarantine.
spec fn is_ready_job(job: Job, watchlist: Watchlist, today: Date) -> Bool {
  job.action == :release
    and watchlist.get(job.id) is some(instrument)
    and may_release(instrument, today)
    and instrument.quarantine?.due == job.due
    and instrument.quarantine?.ladder_number == job.ladder_number
}

// The due date for which the instrument was last quarantined is settled.
spec fn has_settled_quarantine(watchlist: Watchlist, id: Str) -> Bool {
  watchlist.get(id) is some(instrument)
    and instrument.quarantine is some(quarantine)
    and is_settled(instrument.last_calibration, quarantine.due)
}
