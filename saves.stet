// How a watchlist is saved, and how a save from an earlier version is upgraded as it's read.
//
// These are the kinds of older save, oldest first. Each also lacks what the later kinds lack.
//
// 1. It has no `settled_earlier` or no `replaced_dues`. They default to empty lists, so those due
//    dates stay unknown.
// 2. It has no `quarantine`, and is known by having no `keeps_quarantines`. `fill_in_quarantine`
//    makes one from the done steps. If a new due date had cleared those, it stays unknown.
// 3. It has no ladder numbers. Every ladder defaults to number 0, and `first_ladder_number` to 1,
//    since any ladder that it had removed was number 0 too.
// 4. Its quarantines have no `last_success`. `fill_in_last_success` takes that from the done steps.
//    If a new due date had cleared those, it stays none, even when it's saved again, and a release
//    by hand goes by `earliest_possible_success`.
//
// All else is read as it was written, even a first day in quarantine that a wrong clock gave.

part of watched

// A program saves this between runs. Handlers can't be saved, so it builds its Ladder anew each
// time.
pub Watchlist is Json { is_saved = true }

// The instruments are saved in order, so their arrivals needn't be. A quarantine step stays done
// after a release, so it takes `keeps_quarantines` to tell a released instrument from one in an
// older save. A version wouldn't do, as it isn't written inside an importer's own unversioned type.
pub data SavedWatchlist {
  instruments: Map<Text, Instrument>,
  keeps_quarantines: Bool = false,
  first_ladder_number: Int = 1,
}

pub Watchlist is StandIn {
  fn stand_in(self) -> SavedWatchlist {
    claim every id: Text { result.instruments.get(id) == @get(id) }
    claim result.keeps_quarantines
    claim result.first_ladder_number == @first_ladder_number

    SavedWatchlist {
      instruments: Map.of(@ids(), id => (id, @entries[id].instrument)),
      keeps_quarantines: true,
      first_ladder_number: @first_ladder_number,
    }
  }

  fn from_stand_in(take saved: SavedWatchlist) -> Watchlist? {
    claim result is some(loaded) and every id: Text {
      if saved.instruments.get(id) is some(was) {
        loaded.get(id) is some(now) and is_upgrade_of(now, was, saved.keeps_quarantines)
      } else {
        loaded.get(id) is none
      }
    }

    claim result?.first_ladder_number == saved.first_ladder_number

    var entries = Map<Text, Entry>()
    for id, was in saved.instruments {
      var instrument = was
      if saved.keeps_quarantines {
        instrument.fill_in_last_success()
      } else {
        instrument.fill_in_quarantine()
      }

      entries[id] = Entry { instrument, arrival: entries.size }
    }

    Watchlist {
      entries,
      next_arrival: entries.size,
      first_ladder_number: saved.first_ladder_number,
    }
  }
}

// No step runs for a due date that's settled, so if it's settled now, a calibration was recorded
// after the quarantine.
fn Instrument.fill_in_quarantine(edit self) {
  day = @day_of_quarantine_step() else return
  @quarantine = Quarantine {
    since: day,
    due: @due,
    is_recalibrated: @is_calibrated(),
    ladder_number: @ladder_number,
    last_success: day,
  }
}

fn Instrument.fill_in_last_success(edit self) {
  day = @day_of_quarantine_step() else return
  if edit @quarantine is some(quarantine) { quarantine.last_success = day }
}

fn Instrument.day_of_quarantine_step(self) -> Date? {
  @done.first_where(success => success.action == :quarantine)?.on
}

// Stands in for a `last_success` that was forgotten. That can't have been before the first day in
// quarantine, or before the instrument was overdue.
fn Quarantine.earliest_possible_success(self) -> Date {
  if @due.plus_days(1) is some(first_overdue) { max(@since, first_overdue) } else { @since }
}

// The claims use this and not `earliest_possible_success`, so that a slip there can't change them.
spec fn precedes_any_success(quarantine: Quarantine, day: Date) -> Bool {
  day < quarantine.since or (quarantine.due.plus_days(1) is some(overdue) and day < overdue)
}

// If the quarantine step is among those done, any quarantine has its day. An older save breaks this
// until it's upgraded, so it's claimed of a watchlist's Entry and not of every Instrument.
spec fn is_upgraded(instrument: Instrument) -> Bool {
  if instrument.quarantine is some(quarantine) {
    every success in instrument.done {
      if success.action == :quarantine { quarantine.last_success == success.on }
    }
  }
}

// An instrument is read as it was saved, apart from what its done steps say of its quarantine.
spec fn is_upgrade_of(loaded: Instrument, saved: Instrument, keeps_quarantines: Bool) -> Bool {
  if saved.has_done(:quarantine) and (not keeps_quarantines or saved.quarantine is not none) {
    loaded == Instrument { ..saved, quarantine: loaded.quarantine }
      and loaded.quarantine is some(quarantine)
      and quarantine.last_success is some(day)
      and saved.done.has(Success { action: :quarantine, on: day })
      and if keeps_quarantines and saved.quarantine is some(kept) {
        quarantine == Quarantine { ..kept, last_success: day }
      } else {
        quarantine.since == day
          and quarantine.due == saved.due
          and quarantine.ladder_number == saved.ladder_number
          and quarantine.is_recalibrated == is_settled(saved.last_calibration, saved.due)
      }
  } else {
    loaded == saved
  }
}
