// The terms in which the claims say what a run did. None of this is code that runs.

part of recall

// The calls of handlers, and the attempts that report them.

spec fn has_succeeded(id: Str, action: Action) -> Bool {
  any call_handler(job, _) returned _ { job.id == id and job.action == action }
}

spec fn has_failed(id: Str, action: Action) -> Bool {
  any call_handler(job, _) failed _ { job.id == id and job.action == action }
}

spec fn has_released(id: Str) -> Bool {
  any call_releaser(job, _) returned _ { job.id == id }
}

spec fn has_failed_release(id: Str) -> Bool {
  any call_releaser(job, _) failed _ { job.id == id }
}

spec fn has_tried_release(id: Str) -> Bool { has_released(id) or has_failed_release(id) }

// There are as many attempts as calls of handlers, and each says how such a call ended.
spec fn reports_calls(attempts: [Attempt]) -> Bool {
  attempts.size == call_handler.calls.size + call_releaser.calls.size
    and every attempt in attempts {
      match attempt.outcome {
        :succeeded if attempt.job.action == :release => has_released(attempt.job.id)
        :failed(_) if attempt.job.action == :release => has_failed_release(attempt.job.id)
        :succeeded => has_succeeded(attempt.job.id, attempt.job.action)
        :failed(_) => has_failed(attempt.job.id, attempt.job.action)
      }
    }
}

// No call of a handler is left out of the attempts, and each is there with its own job and reason.
spec fn has_every_call(attempts: [Attempt]) -> Bool {
  (every call_handler(job, _) returned _ { attempts.has(Attempt { job, outcome: :succeeded }) })
    and (every call_releaser(job, _) returned _ {
      attempts.has(Attempt { job, outcome: :succeeded })
    })
    and (every call_handler(job, _) failed problem {
      attempts.has(Attempt { job, outcome: :failed(problem.reason) })
    })
    and every call_releaser(job, _) failed problem {
      attempts.has(Attempt { job, outcome: :failed(problem.reason) })
    }
}

// Which steps a run may take, and which it has to.

spec fn is_harmless(job: Job, instrument: Instrument, today: Date) -> Bool {
  not instrument.is_calibrated()
    and instrument.due.is_before(today)
    and not instrument.has_done(job.action)
    and (job.action != :quarantine or instrument.has_done(:notify_owner))
}

// Either no step is due for this instrument, or the one that's due has just been tried and failed.
spec fn Ladder.is_caught_up(self, watchlist: Watchlist, id: Str, today: Date) -> Bool {
  if watchlist.get(id) is some(instrument) and @due_action(instrument, today) is some(action) {
    has_failed(id, action)
  }
}

// What a run changes in the watchlist.

spec fn has_done(watchlist: Watchlist, id: Str, action: Action) -> Bool {
  watchlist.get(id) is some(instrument) and instrument.has_done(action)
}

// A step becomes done if its handler succeeds, and in no other way.
spec fn counts_only_successes(earlier: Watchlist, later: Watchlist) -> Bool {
  every id: Text {
    every action: Action {
      has_done(later, id, action) == (has_done(earlier, id, action) or has_succeeded(id, action))
    }
  }
}

// A run leaves the earlier successes as they were, and any that it adds are dated today.
spec fn adds_only_today(earlier: Watchlist, later: Watchlist, today: Date) -> Bool {
  every id: Text {
    if earlier.get(id) is some(was) and later.get(id) is some(now) {
      was.done.size <= now.done.size and every at, success in now.done {
        if at < was.done.size { success == was.done[at] } else { success.on == today }
      }
    }
  }
}

// A quarantine changes if its step succeeds or its release is tried, and in no other way.
spec fn tracks_quarantines(earlier: Watchlist, later: Watchlist, today: Date) -> Bool {
  (every id: Text {
    later.get(id)?.quarantine == earlier.get(id)?.quarantine
      or has_succeeded(id, :quarantine)
      or has_tried_release(id)
  })
    and (every call_handler(job, _) returned _ {
      if job.action == :quarantine {
        earlier.get(job.id) is some(was)
          and later.get(job.id)?.quarantine == fresh_quarantine(was, today)
      }
    })
    and (every call_releaser(job, _) returned _ { later.get(job.id)?.quarantine is none })
    and every call_releaser(job, _) failed problem {
      earlier.get(job.id)?.quarantine is some(was)
        and later.get(job.id)?.quarantine == after_failed_release(was, today, problem.reason)
    }
}

// A run changes no due date, no ladder's number and no calibration.
spec fn keeps_ladders_and_calibrations(earlier: Watchlist, later: Watchlist) -> Bool {
  every id: Text {
    later.get(id)?.due == earlier.get(id)?.due
      and later.get(id)?.ladder_number == earlier.get(id)?.ladder_number
      and later.get(id)?.last_calibration == earlier.get(id)?.last_calibration
      and later.get(id)?.replaced_dues == earlier.get(id)?.replaced_dues
  }
}
