// One run with a wrong clock quarantines every instrument, and README.md's recovery undoes that.

import recall { Calendar, FutureSuccess, Ladder, Watchlist }
import runs
import time { Date }

import ../demo/recovery { recover }

fn march(day: Int, year: Int = 2027) -> Date {
  Date.of(year, 3, day) else panic("March has no day {day}")
}

fn is_refused(ladder: Ladder, edit watchlist: Watchlist, today: Date) -> Bool {
  _ = ladder.run_due(edit watchlist, today) catch FutureSuccess(_) { return true }
  false
}

fn check_recovery(count: Size, time_allowed: Duration) {
  runs.keeping(() => {
    var ladder = Ladder.new(Calendar.new())
    ladder.add_step(:notify_owner, 0, _ => {})
    ladder.add_step(:copy_manager, 3, _ => {})
    ladder.add_step(:quarantine, 5, _ => {})
    ladder.set_deadline(10)
    ladder.add_release_handler(_ => {})

    var watchlist = Watchlist.new()
    for number in 0..count { watchlist.watch("gauge-{number}", march(15)) }
    wrong_jobs = Set.of(ladder.run_due(edit watchlist, march(16, 2072)).map(it => it.job))
    if wrong_jobs.size != 2 * count { panic("the wrong run missed a step") }
    if not is_refused(ladder, edit watchlist, march(10)) { panic("the next run wasn't refused") }

    started = Clock.monotonic()
    _ = recover(edit watchlist, march(10))
    took = Clock.monotonic() - started
    if took > time_allowed { panic("recovering {count} instruments took {took}") }

    if not watchlist.quarantined(march(10)).is_empty() { panic("a quarantine is still listed") }
    if not ladder.run_due(edit watchlist, march(10)).is_empty() { panic("a step ran early") }
    jobs = ladder.run_due(edit watchlist, march(16)).map(it => it.job)
    if jobs.size != count { panic("there were {jobs.size} attempts") }
    if jobs.any(job => job.action != :notify_owner or wrong_jobs.has(job)) {
      panic("a job isn't a new notice")
    }
  })
}

fn main() {
  check_recovery(50_000, 5s)
  check_recovery(300_000, 30s)
}
