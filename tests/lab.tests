// A lab whose handlers call a port, so that tests can choose their answers and ask about their
// order, and the helpers that the tests share.

import json
import recall { Calendar, Job, Ladder, NextStep, Outcome, Quarantined, StepFailed, Watchlist }
import runs
import time { Date }

import ../dates { march }

pub port Lab {
  notify(id: Str) -> ok | down
  copy_manager(id: Str) -> ok | down
  quarantine(id: Str) -> ok | down
  release(id: Str) -> ok | refused(Text)
}

pub data WorkingLab {}

pub WorkingLab is Lab {
  fn notify(self, _id: Str) -> Lab.notify { :ok }
  fn copy_manager(self, _id: Str) -> Lab.copy_manager { :ok }
  fn quarantine(self, _id: Str) -> Lab.quarantine { :ok }
  fn release(self, _id: Str) -> Lab.release { :ok }
}

pub fn notify(job: Job) {
  if Lab.notify(job.id) is :down { fail StepFailed { reason: "no mail" } }
}

pub fn copy_manager(job: Job) {
  if Lab.copy_manager(job.id) is :down { fail StepFailed { reason: "no manager" } }
}

pub fn quarantine(job: Job) {
  if Lab.quarantine(job.id) is :down { fail StepFailed { reason: "no register" } }
}

pub fn release(job: Job) {
  if Lab.release(job.id) is :refused(reason) { fail StepFailed { reason } }
}

// What a clock that's far ahead gives as the day of a run.
pub const wrong_day = Date { year: 2072, month: 3, day: 16 }

pub fn usual_ladder(delays: [Size; 3], closures: [Date] = []) -> Ladder {
  var ladder = Ladder.new(Calendar.new(closures))
  ladder.add_step(:notify_owner, delays[0], notify)
  ladder.add_step(:copy_manager, delays[1], copy_manager)
  ladder.add_step(:quarantine, delays[2], quarantine)
  ladder
}

pub fn releasing_ladder(delays: [Size; 3] = [0, 3, 5], closures: [Date] = []) -> Ladder {
  var ladder = usual_ladder(delays, closures)
  ladder.add_release_handler(release)
  ladder
}

pub fn with_deadline(deadline: Size, delays: [Size; 3] = [0, 3, 5]) -> Ladder {
  var ladder = releasing_ladder(delays)
  ladder.set_deadline(deadline)
  ladder
}

pub fn watching(ids: [Str], due: Date) -> Watchlist {
  var watchlist = Watchlist.new()
  for id in ids { watchlist.watch(id, due) }
  watchlist
}

pub fn restarted(watchlist: Watchlist) -> Watchlist {
  json.decode_saved<Watchlist>(json.encode(watchlist))
}

pub fn next_step(ladder: Ladder, watchlist: Watchlist, id: Str = "a") -> NextStep? {
  ladder.next_step(watchlist.get(id) else panic("{id} isn't watched"))
}

data DatedAttempt { day: Date, job: Job, outcome: Outcome }

fn attempts_on(ladder: Ladder, edit watchlist: Watchlist, days: [Date]) -> List<DatedAttempt> {
  var attempts = List<DatedAttempt>()
  for day in days {
    for attempt in ladder.run_due(edit watchlist, day) {
      attempts.push(DatedAttempt { day, job: attempt.job, outcome: attempt.outcome })
    }
  }

  attempts
}

// Runs the ladder on each of these days, and returns a line for each attempt, such as
// "03-16 a due 03-15: notify_owner succeeded". A date has its year only if that isn't 2027.
pub fn run(ladder: Ladder, edit watchlist: Watchlist, days: [Date]) -> List<Text> {
  attempts_on(ladder, edit watchlist, days).map(it => {
    "{it.day} {it.job.id} due {it.job.due}: {it.job.action} {it.outcome}".replace("2027-", "")
  })
}

// The same with `releasing_ladder`, for a test that needs no `runs.keeping` of its own.
pub fn run_usual(edit watchlist: Watchlist, days: [Date], deadline: Size? = none) -> List<Text> {
  runs.keeping(() => {
    ladder = if deadline is some(allowed) { with_deadline(allowed) } else { releasing_ladder() }
    run(ladder, edit watchlist, days)
  })
}

// Like `run_usual`, but returns the jobs themselves.
pub fn usual_jobs(edit watchlist: Watchlist, days: [Date]) -> List<Job> {
  runs.keeping(() => attempts_on(releasing_ladder(), edit watchlist, days).map(it => it.job))
}

// Takes instruments that are due on the 15th of March as far as quarantine, on the 26th.
pub fn climb(edit watchlist: Watchlist) {
  _ = run_usual(edit watchlist, [march(16), march(19), march(26)])
}

pub fn in_quarantine(ids: [Str]) -> Watchlist {
  var watchlist = watching(ids, march(15))
  climb(edit watchlist)
  watchlist
}

// The rows that the quarantine list has for such an instrument.
pub fn held(id: Str) -> Quarantined { Quarantined { id, since: march(26), is_ready: false } }
pub fn ready(id: Str) -> Quarantined { Quarantined { ..held(id), is_ready: true } }
