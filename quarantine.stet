// Which instruments are locked in the asset register, and when each may be released.

part of watched

// This outlasts the ladder that led to it. `since` is the first day in quarantine. `due` is the due
// date for which the quarantine step last succeeded, and `is_recalibrated` says whether a
// calibration has been recorded since then. Dates can't say that, as certificates arrive late.
pub data Quarantine {
  since: Date,
  due: Date,
  is_recalibrated: Bool = false,
  failure: ReleaseFailure? = none,
}

// A release that has failed on every attempt from the day `since`, with the latest one's reason.
pub data ReleaseFailure { since: Date, reason: Text }

fn Instrument.is_overdue(self, day: Date) -> Bool { @due.is_before(day) and not @is_calibrated() }

// Whether the instrument is in quarantine, and a run on this day may release it.
pub fn Instrument.is_ready(self, day: Date) -> Bool {
  @quarantine is some(quarantine)
    and quarantine.is_recalibrated
    and @last_calibration is some(calibration)
    and calibration.on <= day
    and not @is_overdue(day)
}

// Records that staff released an instrument by hand, such as after granting an extension. That
// needs no calibration, and leaves the ladder's progress alone.
pub fn Watchlist.record_release(edit self, id: Str, on: Date) fails WatchError {
  edit entry = @entries.get(id) else fail :unknown_instrument(id)
  edit instrument = entry.instrument
  if instrument.quarantine is none { fail :not_in_quarantine(id) }
  if instrument.is_overdue(on) { fail :overdue(id, instrument.due) }
  instrument.quarantine = none
}

// Only the ladder may call this, once its release handler has returned or failed.
internal fn Watchlist.record_release_outcome(edit self, id: Str, today: Date, outcome: Outcome) {
  proved require @get(id) is some(instrument) and instrument.is_ready(today)

  edit entry = @entries.get(id) else panic("the ladder has just looked this id up")
  match outcome {
    :succeeded => entry.instrument.quarantine = none
    :failed(reason) => if edit entry.instrument.quarantine is some(quarantine) {
      quarantine.failure = ReleaseFailure { since: quarantine.failure?.since else today, reason }
    }
  }
}

// A row of the quarantine list.
pub data Quarantined { id: Text, since: Date, is_ready: Bool, failure: ReleaseFailure? = none }

// Lists the instruments that are in quarantine now, in the order of `ids`. The day only decides
// which of them are ready.
pub fn Watchlist.quarantined(self, day: Date) -> List<Quarantined> {
  @ids().filter_map(id => {
    instrument = try @get(id)
    quarantine = try instrument.quarantine
    Quarantined {
      id,
      since: quarantine.since,
      is_ready: instrument.is_ready(day),
      failure: quarantine.failure,
    }
  })
}

// An older save only has a quarantine among its done steps. No step runs for a due date that's
// settled, so if it's settled now, a calibration was recorded after the quarantine.
fn Instrument.recover_quarantine(edit self) {
  if @done.first_where(success => success.action == :quarantine) is some(step) {
    @quarantine = Quarantine { since: step.on, due: @due, is_recalibrated: @is_calibrated() }
  }
}

// An older save's instrument is read as it was saved, apart from the quarantine that it's given.
spec fn is_recovered_from(saved: Instrument, loaded: Instrument) -> Bool {
  if saved.has_done(:quarantine) {
    loaded == Instrument { ..saved, quarantine: loaded.quarantine }
      and loaded.quarantine is some(quarantine)
      and saved.done.has(Success { action: :quarantine, on: quarantine.since })
      and quarantine.due == saved.due
      and quarantine.is_recalibrated == is_settled(saved.last_calibration, saved.due)
  } else {
    loaded == saved
  }
}
