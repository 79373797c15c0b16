// The instruments that a lab watches, with their due dates and calibrations, and how far each
// one has come up the ladder. Its parts have the quarantines, and the saved form.

part quarantine, saves

must only panic explicitly

import json { Json }
import time { Date }

import ./steps { Action, Outcome }

// `settled_due` is the due date that this was for. `settled_earlier` has any others after `on` that
// are settled: earlier ones that had been replaced, and those that earlier calibrations settled.
pub data Calibration { on: Date, settled_due: Date, settled_earlier: List<Date> = [] }

pub Calibration is Json { omits_defaults = true }

pub data Success { action: Action, on: Date }

// A step that has failed on every attempt. `since` is the earliest of their days, which isn't the
// first attempt's if that had a clock that was ahead. The reason is the latest attempt's.
pub data Failure { action: Action, since: Date, reason: Text }

// Progress is kept by action and not by position, so that changing the ladder can't make one step's
// success count for another. `done` is in the order that the steps succeeded. `replaced_dues`
// has the due dates that `watch` has replaced, and that no calibration has settled yet.
// `ladder_number` is higher than that of any ladder that this id has had before.
pub type Instrument {
  pub readonly due: Date,
  pub readonly done: List<Success> = [],
  pub readonly failure: Failure? = none,
  pub readonly last_calibration: Calibration? = none,
  pub readonly replaced_dues: List<Date> = [],
  pub readonly quarantine: Quarantine? = none,
  pub readonly ladder_number: Int = 0,
}
  // These are also tested as JSON is read, which they wouldn't be if they called a method.
  claim every success in @done { @due.is_before(success.on) }

  // A release isn't a step.
  claim every success in @done { success.action != :release }
  claim if @failure is some(failure) { failure.action != :release }

  // The notice comes before quarantine in the list, and so by the next claim in time too.
  // allow(slow-guard): `done` only has one entry for each step
  claim every at, success in @done {
    if success.action == :quarantine { @done[..at].any(earlier => earlier.action == :notify_owner) }
  }

  // The days never go back, and no step is done twice.
  // allow(slow-guard): `done` only has one entry for each step
  claim every at, success in @done {
    @done[..at].all(earlier => earlier.on <= success.on and earlier.action != success.action)
  }

pub Instrument is Json

// Whether this step has succeeded since the instrument was given its due date.
pub fn Instrument.has_done(self, action: Action) -> Bool {
  claim result == any success in @done { success.action == action }

  @done.any(success => success.action == action)
}

// Whether this step can succeed today without breaking the claims on `done`.
spec fn Instrument.may_record(self, action: Action, today: Date) -> Bool {
  @due.is_before(today)
    and action != :release
    and (action != :quarantine or @has_done(:notify_owner))
    and @done.all(earlier => earlier.on <= today)
    and not @has_done(action)
}

// Whether a calibration has been recorded since the instrument was given its due date.
pub fn Instrument.is_calibrated(self) -> Bool {
  claim result == is_settled(@last_calibration, @due)

  @has_settled(@due)
}

// Whether a calibration has dealt with this due date.
fn Instrument.has_settled(self, due: Date) -> Bool {
  @last_calibration is some(calibration)
    and (due <= calibration.on
      or due == calibration.settled_due
      or calibration.settled_earlier.has(due))
}

fn Instrument.record_outcome(edit self, action: Action, today: Date, outcome: Outcome) {
  proved require @may_record(action, today)

  match outcome {
    :succeeded => {
      @done.push(Success { action, on: today })
      @failure = none
      if action == :quarantine { @begin_quarantine(today) }
    }
    :failed(reason) => {
      since = if @failure is some(earlier) and earlier.action == action {
        min(earlier.since, today)
      } else {
        today
      }

      @failure = Failure { action, since, reason }
    }
  }
}

pub type WatchError =
  | unknown_instrument(Text)
  | already_calibrated(id: Text, on: Date)
  | wrong_due_date(id: Text, current: Date)
  | not_in_quarantine(Text)
  | overdue(id: Text, due: Date)
  | before_quarantine(id: Text, earliest: Date)

WatchError is Shown {
  fn text(self) -> Text {
    match self {
      :unknown_instrument(id) => "{id} isn't on the watchlist"
      :already_calibrated(id, on) => "{id} was already calibrated on {on}"
      :wrong_due_date(id, current) =>
        "{id} is due on {current}, but the calibration isn't for that date"
      :not_in_quarantine(id) => "{id} isn't in quarantine"
      :overdue(id, due) => "{id} can't be released, as it was due on {due} and is overdue"
      :before_quarantine(id, earliest) =>
        "{id} can't be released before {earliest}, as it hadn't been quarantined for its due date"
    }
  }
}

// A Map can only remove an entry quickly by moving another, so `arrival` keeps the order.
type Entry { instrument: Instrument, arrival: Int }
  claim is_upgraded(@instrument)

// Each instrument counts its own ladders, so if calls are repeated after a crash, the order of the
// due dates that they give can't change a job. One that's added starts at `first_ladder_number`,
// which is past that of every ladder that has been removed.
pub type Watchlist { entries: Map<Text, Entry>, next_arrival: Int, first_ladder_number: Int }
  // No method, even one that's added later, brings back a due date that a calibration has settled.
  claim every method except [remove] { keeps_settled(old self, self) }

  // Nor does one forget a due date that a calibration may still have to settle.
  claim every method except [remove] { keeps_due_dates(old self, self) }

  // A quarantine ends only by a release or removal, and begins only with a step.
  claim every method except [remove, record_release, record_release_outcome] {
    ends_no_quarantine(old self, self)
  }

  claim every method except [record_outcome] { ends_no_quarantine(self, old self) }

  // A ladder keeps its number, and none is ever free to be used again, even after a removal.
  claim every method except [watch, remove] { keeps_ladder_numbers(old self, self) }
  claim every method { frees_no_ladder_number(old self, self) }

pub fn Watchlist.new() -> Watchlist {
  claim every id: Text { result.get(id) is none }

  Watchlist { entries: Map(), next_arrival: 0, first_ladder_number: 0 }
}

pub fn Watchlist.get(self, id: Str) -> read Instrument? { @entries.get(id)?.instrument }

// Lists the instruments in the order that they were first watched.
pub fn Watchlist.ids(self) -> List<Text> {
  claim every id: Text { result.has(id) == (@get(id) is not none) }
  claim every at, id in result { not result[..at].has(id) }

  var ids = @entries.keys()
  ids.sort_by_int(id => @entries.get(id)?.arrival else panic("the id is one of the keys"))
  ids
}

// Sets an instrument's due date. Giving the same one again changes nothing, and another one starts
// the ladder afresh. It refuses a date that a calibration has dealt with, or a stale row
// from the asset register would bring a stopped ladder back.
pub fn Watchlist.watch(edit self, id: Str, due: Date) fails WatchError {
  claim fails == ((old self).get(id) is some(was) and is_settled(was.last_calibration, due))
  claim if fails { identical(self, old self) }
  claim if succeeds {
    @get(id) is some(now) and now.due == due and not now.is_calibrated()
  }

  claim is_same_apart_from(id, old self, self)

  // The calibration outlives the due date, or a stale one wouldn't be refused afterward.
  claim @get(id)?.last_calibration == (old self).get(id)?.last_calibration

  // So does the quarantine, just as it was.
  claim @get(id)?.quarantine == (old self).get(id)?.quarantine

  // The only date that joins those it has had is the one that's given.
  claim every date: Date {
    if @get(id) is some(now) and now.has_had(date) {
      date == due or ((old self).get(id) is some(was) and was.has_had(date))
    }
  }

  // Progress is kept for the same due date, and is never carried over to another, whose ladder has
  // a new number.
  claim if succeeds and @get(id) is some(now) {
    if (old self).get(id) is some(was) and was.due == due {
      now == was
    } else {
      now.done.is_empty()
        and now.failure is none
        and now.ladder_number == (old self).next_ladder_number(id)
    }
  }

  if not @entries.has(id) {
    @entries[id] = Entry {
      instrument: Instrument { due, ladder_number: @first_ladder_number },
      arrival: @next_arrival,
    }

    @next_arrival += 1
  }

  edit instrument = @entries[id].instrument
  if instrument.last_calibration is some(calibration) and instrument.has_settled(due) {
    fail :already_calibrated(id, calibration.on)
  }

  if instrument.due != due {
    if not instrument.is_calibrated() { instrument.replaced_dues.push_unique(instrument.due) }
    instrument = Instrument { ..instrument, due, done: [], failure: none }
    instrument.ladder_number += 1
  }
}

// Stops the instrument's ladder, until `watch` gives it its next due date. It refuses a calibration
// that's no newer than the last, or replaying last year's would stop this year's ladder. `due`
// is the due date that the calibration is for, which has to be the instrument's current one.
pub fn Watchlist.record_calibration(edit self, id: Str, on: Date, due: Date) fails WatchError {
  claim match (old self).get(id) {
    none => fails :unknown_instrument(named) and named == id
    some(was) => if was.last_calibration is some(last) and on <= last.on {
      fails :already_calibrated(named, day) and named == id and day == last.on
    } else if due != was.due {
      fails :wrong_due_date(named, current) and named == id and current == was.due
    } else {
      succeeds
    }
  }

  claim if fails { identical(self, old self) }
  claim if succeeds { @get(id) is some(now) and now.is_calibrated() }
  claim if succeeds {
    @get(id) is some(now)
      and now.last_calibration is some(calibration)
      and calibration.on == on
      and calibration.settled_due == now.due
      and now.failure is none
  }

  // It settles its due date, the earlier ones that the instrument has had and all up to its own
  // day, and adds no other to those already settled.
  claim if succeeds and (old self).get(id) is some(was) and @get(id) is some(now) {
    every date: Date {
      is_settled(now.last_calibration, date)
        == (date == due
          or (date < due and was.has_had(date))
          or date <= on
          or is_settled(was.last_calibration, date))
    }
  }

  // Whatever else it settles, it never stops the ladder of a date after both its day and its due
  // date.
  claim every later: Date {
    if due < later and on < later and is_settled(@get(id)?.last_calibration, later) {
      is_settled((old self).get(id)?.last_calibration, later)
    }
  }

  claim every date: Date {
    if @get(id) is some(now) and now.has_had(date) {
      (old self).get(id) is some(was) and was.has_had(date)
    }
  }

  // It counts toward a release whatever its date, and changes nothing else about a quarantine.
  claim if succeeds and (old self).get(id)?.quarantine is some(was) {
    @get(id)?.quarantine == Quarantine { ..was, is_recalibrated: true }
  }

  claim @get(id)?.due == (old self).get(id)?.due
  claim @get(id)?.done == (old self).get(id)?.done
  claim is_same_apart_from(id, old self, self)

  edit entry = @entries.get(id) else fail :unknown_instrument(id)
  edit instrument = entry.instrument
  if instrument.last_calibration is some(last) and on <= last.on {
    fail :already_calibrated(id, last.on)
  }

  if due != instrument.due { fail :wrong_due_date(id, instrument.due) }

  var settled_earlier = instrument.replaced_dues.filter(date => date < due)
  if instrument.last_calibration is some(last) {
    settled_earlier += last.settled_earlier + [last.settled_due]
  }

  settled_earlier.retain(date => on < date and date != due)
  instrument.last_calibration = Calibration { on, settled_due: due, settled_earlier }
  instrument.replaced_dues.retain(date => on < date and due < date)
  instrument.failure = none
  if edit instrument.quarantine is some(quarantine) { quarantine.is_recalibrated = true }
}

// Forgets all about an instrument, such as one that's been scrapped. If it's in quarantine, that's
// forgotten too, and nothing releases it.
pub fn Watchlist.remove(edit self, id: Str) fails WatchError {
  claim fails == ((old self).get(id) is none)
  claim if fails { identical(self, old self) }
  claim @get(id) is none
  claim is_same_apart_from(id, old self, self)

  removed = @entries.swap_remove(id) else fail :unknown_instrument(id)
  next_number = removed.instrument.ladder_number.checked_add(1) else panic("it's only a count")
  @first_ladder_number = max(@first_ladder_number, next_number)
}

// Only the ladder may call this, so that no step is done without its handler.
internal fn Watchlist.record_outcome(
  edit self,
  id: Str,
  action: Action,
  today: Date,
  outcome: Outcome,
) {
  proved require @get(id) is some(instrument) and instrument.may_record(action, today)

  claim is_same_apart_from(id, old self, self)
  claim (old self).get(id) is some(was)
    and @get(id) is some(now)
    and now.due == was.due
    and now.ladder_number == was.ladder_number
    and now.last_calibration == was.last_calibration
    and now.replaced_dues == was.replaced_dues
    and now.done
      == if outcome is :succeeded { was.done + [Success { action, on: today }] } else { was.done }

  claim (old self).get(id) is some(was)
    and @get(id)?.quarantine
      == if action == :quarantine and outcome is :succeeded {
        fresh_quarantine(was, today)
      } else {
        was.quarantine
      }

  claim @get(id)?.failure == match outcome {
    :succeeded => none
    :failed(reason) => Failure {
      action,
      reason,
      since: if (old self).get(id)?.failure is some(earlier) and earlier.action == action {
        min(earlier.since, today)
      } else {
        today
      },
    }
  }

  edit entry = @entries.get(id) else panic("the ladder has just looked this id up")
  entry.instrument.record_outcome(action, today, outcome)
}

// The due dates that a calibration deals with. The claims use this and not `has_settled`, so that a
// slip there can't change them too.
pub spec fn is_settled(last: Calibration?, due: Date) -> Bool {
  last is some(calibration)
    and (due.day_number() <= calibration.on.day_number()
      or due == calibration.settled_due
      or calibration.settled_earlier.has(due))
}

spec fn keeps_settled(earlier: Watchlist, later: Watchlist) -> Bool {
  every id: Text {
    every due: Date {
      if earlier.get(id) is some(was) and is_settled(was.last_calibration, due) {
        later.get(id) is some(now) and is_settled(now.last_calibration, due)
      }
    }
  }
}

// Whether the instrument is known to have had this due date. One that's settled may be left out.
spec fn Instrument.has_had(self, due: Date) -> Bool { due == @due or @replaced_dues.has(due) }

spec fn keeps_due_dates(earlier: Watchlist, later: Watchlist) -> Bool {
  every id: Text {
    every due: Date {
      if earlier.get(id) is some(was) and was.has_had(due) {
        later.get(id) is some(now) and (now.has_had(due) or is_settled(now.last_calibration, due))
      }
    }
  }
}

// The number that a ladder would have if it began now.
spec fn Watchlist.next_ladder_number(self, id: Str) -> Int {
  if @get(id) is some(instrument) { instrument.ladder_number + 1 } else { @first_ladder_number }
}

spec fn keeps_ladder_numbers(earlier: Watchlist, later: Watchlist) -> Bool {
  every id: Text {
    later.get(id)?.ladder_number == earlier.get(id)?.ladder_number
  }
}

spec fn frees_no_ladder_number(earlier: Watchlist, later: Watchlist) -> Bool {
  every id: Text {
    later.next_ladder_number(id) >= earlier.next_ladder_number(id)
  }
}

pub spec fn is_same_apart_from(id: Str, earlier: Watchlist, later: Watchlist) -> Bool {
  every other: Text { other == id or later.get(other) == earlier.get(other) }
}
