// A lab whose handlers call a port, so that tests can choose their answers and ask about their
// order.

import json
import recall { Calendar, Job, Ladder, StepFailed, Watchlist }
import time { Date }

pub port Lab {
  notify(id: Str) -> ok | down
  copy_manager(id: Str) -> ok | down
  quarantine(id: Str) -> ok | down
  release(id: Str) -> ok | refused(Text)
}

pub data WorkingLab {}

pub WorkingLab is Lab {
  fn notify(self, _id: Str) -> Lab.notify { :ok }
  fn copy_manager(self, _id: Str) -> Lab.copy_manager { :ok }
  fn quarantine(self, _id: Str) -> Lab.quarantine { :ok }
  fn release(self, _id: Str) -> Lab.release { :ok }
}

pub fn notify(job: Job) {
  if Lab.notify(job.id) is :down { fail StepFailed { reason: "no mail" } }
}

pub fn copy_manager(job: Job) {
  if Lab.copy_manager(job.id) is :down { fail StepFailed { reason: "no manager" } }
}

pub fn quarantine(job: Job) {
  if Lab.quarantine(job.id) is :down { fail StepFailed { reason: "no register" } }
}

pub fn release(job: Job) {
  if Lab.release(job.id) is :refused(reason) { fail StepFailed { reason } }
}

pub fn usual_ladder(delays: [Size; 3], closures: [Date] = []) -> Ladder {
  var ladder = Ladder.new(Calendar.new(closures))
  ladder.add_step(:notify_owner, delays[0], notify)
  ladder.add_step(:copy_manager, delays[1], copy_manager)
  ladder.add_step(:quarantine, delays[2], quarantine)
  ladder
}

pub fn releasing_ladder(delays: [Size; 3] = [0, 3, 5], closures: [Date] = []) -> Ladder {
  var ladder = usual_ladder(delays, closures)
  ladder.add_release_handler(release)
  ladder
}

pub fn watching(ids: [Str], due: Date) -> Watchlist {
  var watchlist = Watchlist.new()
  for id in ids { watchlist.watch(id, due) }
  watchlist
}

pub fn restarted(watchlist: Watchlist) -> Watchlist {
  json.decode_saved<Watchlist>(json.encode(watchlist))
}
