import io
import json
import recall { Instrument, Watchlist }
import time { Date }

// Restarts each ladder that would have today's run refused, and returns a line for each.
pub fn recover(edit watchlist: Watchlist, today: Date) -> List<Text> {
  var report = List<Text>()
  for id in watchlist.ids() {
    instrument = watchlist.get(id) else panic("it's one of the ids")
    if instrument.is_calibrated() or instrument.done.all(step => step.on <= today) { continue }

    due = instrument.due
    is_wrongly_locked = has_wrong_quarantine(instrument, today)

    // Only another due date restarts a ladder, so this gives one and then puts the real one back.
    far_off = postpone(edit watchlist, id)
    if is_wrongly_locked { watchlist.record_release(id, on: far_off) }
    watchlist.watch(id, due)
    report.push(
      if is_wrongly_locked { "{id} starts again: unlock it" } else { "{id} starts again" }
    )
  }

  report
}

// A quarantine whose step has also succeeded on a real day has to stay.
fn has_wrong_quarantine(instrument: Instrument, today: Date) -> Bool {
  instrument.quarantine is some(quarantine)
    and today < quarantine.since
    and today < (quarantine.last_success else quarantine.since)
}

// Gives an instrument the latest due date that `watch` accepts, and returns that. A release can't
// be dated before the wrong run, or on a day when the instrument is overdue, so this goes as far as
// it can, to the year 9999. It only steps back from a date that a calibration has settled.
fn postpone(edit watchlist: Watchlist, id: Str) -> Date {
  var due = Date { year: 9999, month: 12, day: 31 }
  loop {
    watchlist.watch(id, due) catch :already_calibrated(..) {
      due = due.plus_days(-1) else panic("its own due date isn't settled")
      continue
    }

    return due
  }
}

fn main() -> u8 {
  // A clock has been wrong, so this is told the date.
  today = Date.parse(if Env.args() is [date] { date } else { "" }) else {
    Log.line("give today's date, as in 2027-03-10")
    return 2
  }

  var watchlist = json.decode_saved<Watchlist>(io.read_text("watchlist.json"))
  for line in recover(edit watchlist, today) { Console.print(line) }
  io.save("watchlist.json", json.encode(watchlist))
  0
}
