// A handler may skip any job that it has done, so jobs have to be equal only when they're retries.

import recall { Action, Job }

import ../dates { april, date, march }
import ./lab { Lab, WorkingLab, restarted, usual_jobs, watching }

with Lab = WorkingLab {}

// Whether these jobs have these actions, and are all for `a` and the 15th of March.
fn are_for(jobs: [Job], actions: [Action]) -> Bool {
  jobs.map(job => (job.id, job.action, job.due))
    == actions.map(action => (Text("a"), action, march(15)))
}

test "a due date that's changed and changed back has new jobs, and a retry keeps its own" {
  var watchlist = watching(["a"], march(15))
  in_march = usual_jobs(edit watchlist, [march(16), march(19), march(26)])
  watchlist.watch("a", april(30))
  watchlist.record_release("a", march(29))
  watchlist.watch("a", march(15))
  Lab.notify.answer_next(:down)
  failed = usual_jobs(edit watchlist, [april(1)])

  watchlist = restarted(watchlist)
  watchlist.watch("a", march(15))
  in_april = usual_jobs(edit watchlist, [april(1), april(6), april(13)])
  expect are_for(each(in_march, in_april), [:notify_owner, :copy_manager, :quarantine])
  expect failed == [in_april[0]]
  expect not in_april.any(job => in_march.has(job))
}

test "an instrument that's removed and watched again has new jobs, even for its release" {
  var watchlist = watching(["a"], march(15))
  var in_march = usual_jobs(edit watchlist, [march(16), march(19), march(26)])
  watchlist.record_calibration("a", march(29), due: march(15))
  Lab.release.answer_next(:refused("offline"))
  in_march += usual_jobs(edit watchlist, [march(29)])
  watchlist.watch("a", date("2028-03-29"))
  watchlist = restarted(watchlist)
  expect usual_jobs(edit watchlist, [march(30)]) == [in_march[3]]
  expect watchlist.quarantined(march(30)) == []

  watchlist.remove("a")
  watchlist = restarted(watchlist)
  watchlist.watch("a", march(15))
  var in_april = usual_jobs(edit watchlist, [april(1), april(6), april(13)])
  watchlist.record_calibration("a", april(14), due: march(15))
  in_april += usual_jobs(edit watchlist, [april(14)])
  expect are_for(each(in_march, in_april), [:notify_owner, :copy_manager, :quarantine, :release])
  expect not in_april.any(job => in_march.has(job))
}

test "due dates that are given again after a crash lead to the same jobs, in any order" {
  saved = watching(["a", "b"], march(1))
  var crashed = restarted(saved), repeated = restarted(saved)
  for id in ["a", "b", "c"] { crashed.watch(id, march(15)) }
  for id in ["c", "b", "a"] { repeated.watch(id, march(15)) }
  jobs = usual_jobs(edit crashed, [march(16)])
  expect jobs.size == 3 and usual_jobs(edit repeated, [march(16)]) == jobs
}
