import io
import json
import recall { Calendar, FutureSuccess, Ladder, Watchlist }
import runs
import time { Date }

const far_off = Date { year: 9999, month: 12, day: 31 }

// Restarts each ladder that would have today's run refused, and returns a line for each.
pub fn recover(edit watchlist: Watchlist, today: Date) -> List<Text> {
  var report = List<Text>()
  while refused_for(edit watchlist, today) is some(id) {
    instrument = copy (watchlist.get(id) else panic("the run has just named it"))
    watchlist.watch(id, far_off)
    if instrument.quarantine is not none {
      watchlist.record_release(id, on: far_off)
      report.push("{id} starts again, and has to be unlocked")
    } else {
      report.push("{id} starts again")
    }

    watchlist.watch(id, instrument.due)
  }

  report
}

fn refused_for(edit watchlist: Watchlist, today: Date) -> Text? {
  runs.keeping(() => {
    _ = Ladder.new(Calendar.new()).run_due(edit watchlist, today) catch FutureSuccess(e) {
      return e.id
    }

    none
  })
}

fn main() -> u8 {
  // A clock has been wrong, so this is told the date.
  today = Date.parse(if Env.args() is [date] { date.text() } else { "" }) else {
    Log.line("give today's date, as in 2027-03-10")
    return 2
  }

  var watchlist = json.decode_saved<Watchlist>(io.read_text("watchlist.json"))
  for line in recover(edit watchlist, today) { Console.print(line) }
  io.save("watchlist.json", json.encode(watchlist))
  0
}
