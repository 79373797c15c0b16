// The terms that only the proof of `run_due` needs. They state no rule.

part of recall

// At least this many steps are done. They're the first ones, unless a quarantine has overtaken one.
spec fn Ladder.has_climbed(self, watchlist: Watchlist, id: Str, count: Int) -> Bool {
  every at, step in @steps {
    if at < count {
      has_done(watchlist, id, step.action)
        or (at == count - 1 and any later, other in @steps {
          count <= later and other.action == :quarantine and has_done(watchlist, id, :quarantine)
        })
    }
  }
}

spec fn only_tried_releases_of(ids: [Text]) -> Bool {
  (every call_releaser(job, _) returned _ { ids.has(job.id) })
    and every call_releaser(job, _) failed _ { ids.has(job.id) }
}
