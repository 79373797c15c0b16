// How a quarantine begins and ends, and which instruments are in one.

part of watched

// This outlasts the ladder that led to it. `since` is the first day in quarantine. `due` and
// `ladder_number` are those for which the quarantine step last succeeded, and `last_success` is the
// day that it did, unless an older save had forgotten that. `is_recalibrated` says whether any
// calibration has been recorded since then, whatever its date and whichever due date it was for.
pub data Quarantine {
  since: Date,
  due: Date,
  is_recalibrated: Bool = false,
  failure: ReleaseFailure? = none,
  ladder_number: Int = 0,
  last_success: Date? = none,
}

// A release that has failed on every attempt, with their earliest day and the latest one's reason.
pub data ReleaseFailure { since: Date, reason: Text }

// The quarantine step has succeeded. If the instrument was in quarantine already, all that's kept
// of that is an earlier first day.
fn Instrument.begin_quarantine(edit self, today: Date) {
  @quarantine = Quarantine {
    since: min(@quarantine?.since else today, today),
    due: @due,
    ladder_number: @ladder_number,
    last_success: today,
    is_recalibrated: false,
    failure: none,
  }
}

fn Instrument.is_overdue(self, day: Date) -> Bool { @due.is_before(day) and not @is_calibrated() }

// Whether the instrument is in quarantine, and a run on this day may release it.
pub fn Instrument.is_ready(self, day: Date) -> Bool {
  claim result == may_release(self, day)

  // `is_recalibrated` isn't enough, since last year's certificate sets it too. Any calibration that
  // settles the due date also sets it, so it only decides the answer for a save that was edited to
  // say false. That save is believed, and its instrument stays locked.
  @quarantine is some(quarantine)
    and quarantine.is_recalibrated
    and @has_settled(quarantine.due)
    and @last_calibration is some(calibration)
    and calibration.on <= day
    and not @is_overdue(day)
}

// The first day that a release by hand may have.
fn Quarantine.earliest_release(self) -> Date {
  claim every day: Date { precedes_quarantine(self, day) == day.is_before(result) }

  @last_success else @earliest_possible_success()
}

// Records that staff released an instrument by hand, such as after granting an extension. That
// needs no calibration, and leaves the ladder's progress alone. It refuses a day before the last
// quarantine, or an overdue instrument could leave the list with no step left to chase it.
pub fn Watchlist.record_release(edit self, id: Str, on: Date) fails WatchError {
  claim match (old self).get(id) {
    none => fails :unknown_instrument(named) and named == id
    some(was) => match was.quarantine {
      none => fails :not_in_quarantine(named) and named == id
      some(quarantine) => if is_past_due(was, on) {
        fails :overdue(named, due) and named == id and due == was.due
      } else if precedes_quarantine(quarantine, on) {
        fails :before_quarantine(named, earliest)
          and named == id
          and on < earliest
          and not precedes_quarantine(quarantine, earliest)
          and every day: Date {
            if day < earliest { precedes_quarantine(quarantine, day) }
          }
      } else {
        succeeds and @get(id) == Instrument { ..was, quarantine: none }
      }
    }
  }

  // Whatever day is given, an instrument whose ladder is past quarantine needs a calibration or
  // another due date to leave the list.
  claim if succeeds and (old self).get(id) is some(was) and was.has_done(:quarantine) {
    is_settled(was.last_calibration, was.due)
  }

  claim if fails { identical(self, old self) }
  claim is_same_apart_from(id, old self, self)

  edit entry = @entries.get(id) else fail :unknown_instrument(id)
  edit instrument = entry.instrument
  earliest = instrument.quarantine?.earliest_release() else fail :not_in_quarantine(id)
  if instrument.is_overdue(on) { fail :overdue(id, instrument.due) }
  if on.is_before(earliest) { fail :before_quarantine(id, earliest) }
  instrument.quarantine = none
}

// Only the ladder may call this, once its release handler has returned or failed.
internal fn Watchlist.record_release_outcome(edit self, id: Str, today: Date, outcome: Outcome) {
  proved require @get(id) is some(instrument) and instrument.is_ready(today)

  claim is_same_apart_from(id, old self, self)
  claim (old self).get(id) is some(was)
    and was.quarantine is some(quarantine)
    and @get(id) == Instrument {
      ..was,
      quarantine: match outcome {
        :succeeded => none
        :failed(reason) => after_failed_release(quarantine, today, reason)
      },
    }

  edit entry = @entries.get(id) else panic("the ladder has just looked this id up")
  match outcome {
    :succeeded => entry.instrument.quarantine = none
    :failed(reason) => if edit entry.instrument.quarantine is some(quarantine) {
      quarantine.failure = ReleaseFailure {
        since: min(quarantine.failure?.since else today, today),
        reason,
      }
    }
  }
}

// A row of the quarantine list.
pub data Quarantined { id: Text, since: Date, is_ready: Bool, failure: ReleaseFailure? = none }

// Lists the instruments that are in quarantine now, in the order of `ids`. The day only decides
// which of them are ready.
pub fn Watchlist.quarantined(self, day: Date) -> List<Quarantined> {
  claim every id: Text {
    result.any(row => row.id == id) == (@get(id)?.quarantine is not none)
  }

  claim every row in result {
    @get(row.id) is some(instrument)
      and instrument.quarantine is some(quarantine)
      and row.since == quarantine.since
      and row.is_ready == may_release(instrument, day)
      and row.failure == quarantine.failure
  }

  @ids().filter_map(id => {
    instrument = try @get(id)
    quarantine = try instrument.quarantine
    Quarantined {
      id,
      since: quarantine.since,
      is_ready: instrument.is_ready(day),
      failure: quarantine.failure,
    }
  })
}

// The claims use these three and not the code's own tests, so that a slip there can't change them
// too.
spec fn is_past_due(instrument: Instrument, day: Date) -> Bool {
  day.day_number() > instrument.due.day_number()
    and not is_settled(instrument.last_calibration, instrument.due)
}

// The day is known to be before the quarantine step last succeeded.
spec fn precedes_quarantine(quarantine: Quarantine, day: Date) -> Bool {
  if quarantine.last_success is some(last) {
    day < last
  } else {
    precedes_any_success(quarantine, day)
  }
}

pub spec fn may_release(instrument: Instrument, day: Date) -> Bool {
  instrument.quarantine is some(quarantine)
    and quarantine.is_recalibrated
    and is_settled(instrument.last_calibration, quarantine.due)
    and instrument.last_calibration is some(latest)
    and latest.on.day_number() <= day.day_number()
    and not is_past_due(instrument, day)
}

// What a successful quarantine step leaves. It keeps nothing of another but an earlier first day.
pub spec fn fresh_quarantine(was: Instrument, today: Date) -> Quarantine {
  Quarantine {
    since: min(was.quarantine?.since else today, today),
    due: was.due,
    ladder_number: was.ladder_number,
    last_success: today,
  }
}

// What a failed release leaves.
pub spec fn after_failed_release(was: Quarantine, today: Date, reason: Str) -> Quarantine {
  Quarantine {
    ..was,
    failure: ReleaseFailure { since: min(was.failure?.since else today, today), reason },
  }
}

// Whatever is in quarantine in the first watchlist is in the second too, since that day or earlier.
spec fn ends_no_quarantine(first: Watchlist, second: Watchlist) -> Bool {
  every id: Text {
    if first.get(id)?.quarantine is some(was) {
      second.get(id)?.quarantine is some(now) and now.since <= was.since
    }
  }
}
