// Refuses a run whose day is before a step that has already succeeded.

part of recall

// A run is refused with this if an instrument that isn't calibrated has a step that succeeded after
// `today`, since either this run's clock is wrong or that one's was. `on` is its latest success.
pub data FutureSuccess { id: Text, on: Date }

FutureSuccess is Shown {
  fn text(self) -> Text {
    "{@id} has a step that succeeded on {@on}, after the day of this run"
  }
}

fn check_clock(watchlist: Watchlist, id: Str, today: Date) fails FutureSuccess {
  if watchlist.get(id) is some(instrument)
      and instrument.done.last() is some(latest)
      and today.is_before(latest.on)
      and not instrument.is_calibrated() {
    fail FutureSuccess { id, on: latest.on }
  }
}

// The instrument isn't calibrated, and has a step that succeeded after today.
spec fn is_stalled(watchlist: Watchlist, id: Str, today: Date) -> Bool {
  watchlist.get(id) is some(instrument)
    and not instrument.is_calibrated()
    and any success in instrument.done { today.day_number() < success.on.day_number() }
}

// The error names a stalled instrument, and the day of its latest success.
spec fn explains_stall(problem: FutureSuccess, watchlist: Watchlist, today: Date) -> Bool {
  is_stalled(watchlist, problem.id, today)
    and watchlist.get(problem.id) is some(instrument)
    and instrument.done.any(success => success.on == problem.on)
    and instrument.done.all(success => success.on <= problem.on)
}
