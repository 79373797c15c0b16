// What holds partway through `run_due`. Only its loops' invariants use these, and they state no
// rule.

part of recall

// The attempts and the watchlist agree with the calls of handlers so far.
spec fn accounts_for_calls(
  attempts: [Attempt],
  earlier: Watchlist,
  later: Watchlist,
  today: Date,
) -> Bool {
  reports_calls(attempts)
    and has_every_call(attempts)
    and keeps_ladders_and_calibrations(earlier, later)
    and counts_only_successes(earlier, later)
    and adds_only_today(earlier, later, today)
    and tracks_quarantines(earlier, later, today)
}

// These instruments need no more from this run. No other has had a step fail or a release tried,
// since either one finishes an instrument.
spec fn Ladder.has_finished(
  self,
  ids: [Text],
  earlier: Watchlist,
  later: Watchlist,
  today: Date,
) -> Bool {
  (every id in ids { @is_caught_up(later, id, today) })
    and (every id in ids {
      if @owes_release(earlier, id, today) { has_tried_release(id) }
    })
    and (every call_handler(job, _) failed _ { ids.has(job.id) })
    and (every call_releaser(job, _) returned _ { ids.has(job.id) })
    and every call_releaser(job, _) failed _ { ids.has(job.id) }
}

// Any other instrument is as it was, and has had no step succeed.
spec fn has_changed_only(ids: [Text], earlier: Watchlist, later: Watchlist) -> Bool {
  (every id: Text { ids.has(id) or later.get(id) == earlier.get(id) })
    and every call_handler(job, _) returned _ { ids.has(job.id) }
}

// At least this many steps are done. They're the first ones, unless a quarantine has overtaken one.
spec fn Ladder.has_climbed(self, watchlist: Watchlist, id: Str, count: Int) -> Bool {
  every at, step in @steps {
    if at < count {
      has_done(watchlist, id, step.action)
        or (at == count - 1 and any later, other in @steps {
          count <= later and other.action == :quarantine and has_done(watchlist, id, :quarantine)
        })
    }
  }
}
