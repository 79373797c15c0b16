// A run over the whole watchlist.

part of recall

// Runs every step that's due by `today` and every release that's ready, and returns the attempts in
// order. An instrument climbs until it reaches a step that isn't due or that fails, and the next
// call retries that one.
pub fn Ladder.run_due(self, edit watchlist: Watchlist, today: Date) -> List<Attempt>
    fails FutureSuccess uses tasks {
  // The clock: a run doesn't pass in silence over an instrument whose delay counts from a day that
  // hasn't come.
  claim if succeeds {
    every id: Text { not is_stalled(watchlist, id, today) }
  }

  // It's refused only for such an instrument, names the first, and then does nothing at all.
  claim if fails problem {
    spec order = (old watchlist).ids()
    explains_stall(problem, old watchlist, today) and any at, id in order {
      id == problem.id and order[..at].all(earlier => not is_stalled(old watchlist, earlier, today))
    }
  }

  claim if fails {
    call_handler never called and call_releaser never called and identical(watchlist, old watchlist)
  }

  // Which steps: only an overdue instrument is chased, and none is quarantined before its notice.
  claim before call_handler(job, _) {
    (old watchlist).get(job.id) is some(instrument)
      and not instrument.is_calibrated()
      and instrument.due.is_before(today)
      and (job.action != :quarantine
        or instrument.has_done(:notify_owner)
        or has_succeeded(job.id, :notify_owner))
  }

  // No step is tried twice, whether it succeeded in an earlier run or has been tried in this one.
  claim before call_handler(job, _) {
    not has_done(old watchlist, job.id, job.action)
      and not has_succeeded(job.id, job.action)
      and not has_failed(job.id, job.action)
  }

  // Every step is judged by the day that was given, so none runs before its delay has passed.
  claim before Ladder.run_next(_, _, _, day) { day == today }

  // The run finishes its work, however many instruments and steps there are.
  claim if succeeds {
    every id: Text { @is_caught_up(watchlist, id, today) }
  }

  // The deadline: once it has come, nothing but its own failure keeps an instrument out of
  // quarantine.
  claim if succeeds {
    every id: Text {
      if watchlist.get(id) is some(instrument) and @is_past_deadline(instrument, today) {
        has_failed(id, :quarantine)
      }
    }
  }

  // Releases: each instrument that's ready is tried once, and no other is.
  claim before call_releaser(job, _) {
    is_ready_job(job, old watchlist, today) and not has_tried_release(job.id)
  }

  claim before call_releaser(job, _) { has_settled_quarantine(old watchlist, job.id) }
  claim if succeeds {
    every id: Text {
      if @owes_release(old watchlist, id, today) { has_tried_release(id) }
    }
  }

  // The attempts: there's one for each call of a handler, which says how it ended.
  claim if succeeds { reports_calls(result) }
  claim if succeeds { has_every_call(result) }

  // The watchlist: it changes only as the handlers' answers call for.
  claim keeps_ladders_and_calibrations(old watchlist, watchlist)
  claim counts_only_successes(old watchlist, watchlist)
  claim adds_only_today(old watchlist, watchlist, today)
  claim if succeeds { tracks_quarantines(old watchlist, watchlist, today) }

  ids = watchlist.ids()
  for at, id in ids {
    invariant ids[..at].all(earlier => not is_stalled(watchlist, earlier, today))

    check_clock(watchlist, id, today)
  }

  var attempts = List<Attempt>()
  for at, id in ids {
    invariant accounts_for_calls(attempts, old watchlist, watchlist, today)
    invariant @has_finished(ids[..at], old watchlist, watchlist, today)
    invariant has_changed_only(ids[..at], old watchlist, watchlist)

    if @run_release(edit watchlist, id, today) is some(attempt) {
      attempts.push(attempt)
      prove @is_caught_up(watchlist, id, today)
      continue
    }

    // Each success uses up a step, so this is enough to climb the whole ladder.
    for climbed in 0..@steps.size {
      invariant accounts_for_calls(attempts, old watchlist, watchlist, today)
      invariant @has_finished(ids[..at], old watchlist, watchlist, today)
      invariant has_changed_only(ids[..at + 1], old watchlist, watchlist)
      invariant @has_climbed(watchlist, id, climbed) and not @owes_release(watchlist, id, today)

      attempt = @run_next(edit watchlist, id, today) else break
      attempts.push(attempt)
      if attempt.outcome is :failed(_) { break }
    }

    prove @is_caught_up(watchlist, id, today)
  }

  attempts
}
