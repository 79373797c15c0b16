// A lab makes each call once for every instrument, so none may get slower as the watchlist grows.
// Each pass here takes seconds at most, or many minutes if a call visits every instrument.

import json
import recall { Calendar, Ladder, Watchlist }
import runs
import time { Date }

const instrument_count = 300_000
const time_for_pass = 30s

fn march(day: Int) -> Date { Date.of(2027, 3, day) else panic("March has no day {day}") }

fn check_time(name: Str, started: MonotonicTime) {
  if Clock.monotonic() - started > time_for_pass { panic("{name} took over {time_for_pass}") }
}

fn time_each<E>(name: Str, ids: [Text], call: fn(Str) fails E) fails E {
  started = Clock.monotonic()
  for id in ids {
    call(id)
    check_time(name, started)
  }
}

fn time_once<E>(name: Str, call: fn() fails E) fails E {
  started = Clock.monotonic()
  call()
  check_time(name, started)
}

fn main() {
  ids = List.filled_by(instrument_count, number => "gauge-{number}")
  runs.keeping(() => {
    var ladder = Ladder.new(Calendar.new())
    ladder.add_step(:notify_owner, 0, _ => {})
    ladder.add_step(:copy_manager, 3, _ => {})
    ladder.add_step(:quarantine, 5, _ => {})
    ladder.set_deadline(1)
    ladder.add_release_handler(_ => {})

    var watchlist = Watchlist.new()
    time_each("watch", ids, id => watchlist.watch(id, march(1)))
    time_each("run_next", ids, id => {
      if ladder.run_next(edit watchlist, id, march(2)) is none { panic("{id} got no notice") }
    })

    time_once("run_due", () => {
      if ladder.run_due(edit watchlist, march(3)).size != ids.size { panic("a step was missed") }
    })

    time_each(
      "record_calibration",
      ids,
      id => watchlist.record_calibration(id, march(4), due: march(1)),
    )
    time_each("a new due date", ids, id => watchlist.watch(id, march(30)))
    time_once("a restart", () => watchlist = json.decode_saved<Watchlist>(json.encode(watchlist)))
    time_once("quarantined", () => {
      if watchlist.quarantined(march(5)).size != ids.size { panic("a quarantine was lost") }
    })

    half = ids.size / 2
    time_each("record_release", ids[..half], id => watchlist.record_release(id, march(5)))
    time_once("run_due's releases", () => {
      if ladder.run_due(edit watchlist, march(5)).size != half { panic("a release was missed") }
    })

    time_each("remove and watch again", ids, id => {
      watchlist.remove(id)
      watchlist.watch(id, march(1))
    })

    time_once("ids", () => if watchlist.ids() != ids { panic("the order was lost") })
    time_each("remove", ids, id => watchlist.remove(id))
  })
}
