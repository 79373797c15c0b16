// Plays out two weeks in a lab. Both instruments fall due on Monday the 1st of March 2027, and the
// lab is closed on the 8th. The first notice about the oven bounces, and the scale is calibrated in
// time to escape quarantine.

import recall { Calendar, Job, Ladder, StepFailed, Watchlist }
import runs
import time { Date }

port Mail {
  send(id: Str) -> sent | bounced
}

// What handlers change has to be shared, since they count as tasks.
shared type FlakyMail { has_bounced: Bool = false }

FlakyMail is Mail {
  fn send(edit self, id: Str) -> Mail.send {
    if id != "oven" or @has_bounced { return :sent }
    @has_bounced = true
    :bounced
  }
}

default Mail = FlakyMail {}

fn notify_owner(job: Job) {
  if Mail.send(job.id) is :bounced { fail StepFailed { reason: "the mail bounced" } }
}

fn march(day: Int) -> Date { Date.of(2027, 3, day) else panic("March has no day {day}") }

fn main() {
  var watchlist = Watchlist.new()
  for id in ["oven", "scale"] { watchlist.watch(id, due: march(1)) }

  runs.keeping(() => {
    // A real lab's handlers would send mail and update its asset register.
    var ladder = Ladder.new(Calendar.new(closures: [march(8)]))
    ladder.add_step(:notify_owner, delay: 0, notify_owner)
    ladder.add_step(:copy_manager, delay: 2, _ => {})
    ladder.add_step(:quarantine, delay: 3, _ => {})

    for today in march(1).through(march(14)) {
      if today == march(9) {
        watchlist.record_calibration("scale", on: today, due: march(1))
        Console.print("{today} scale: calibrated")
      }

      for attempt in ladder.run_due(edit watchlist, today) {
        Console.print("{today} {attempt.job.id}: {attempt.job.action} {attempt.outcome}")
      }
    }
  })
}
