// Works out which step is next for an instrument, and on what day. It calls no handler.

part of recall

// A step, and the first day on which it may run.
pub data NextStep { action: Action, on: Date }

// Returns the first step that hasn't succeeded, or quarantine on the deadline's day if that's no
// later. It's none if the instrument is calibrated, if every step is done, or if the day would be
// after the year 9999. A run from the deadline on takes quarantine first, whichever this returns.
pub fn Ladder.next_step(self, instrument: Instrument) -> NextStep? {
  claim if @deadline_day(instrument) is some(day)
      and not (@next_in_turn(instrument) is some(next)
        and next.on.day_number() < day.day_number()) {
    result == NextStep { action: :quarantine, on: day }
  } else {
    result == @next_in_turn(instrument)
  }

  claim if instrument.is_calibrated() { result is none }
  claim result?.action != Action.release

  // It never names a quarantine that has happened, or one that has to wait for the notice.
  claim if result?.action == Action.quarantine {
    instrument.has_done(:notify_owner) and not instrument.has_done(:quarantine)
  }

  in_turn = @next_in_turn(instrument)
  day = @deadline_day(instrument) else return in_turn
  if in_turn is some(next) and next.on.is_before(day) { return next }
  NextStep { action: :quarantine, on: day }
}

// The step that would be next if the ladder had no deadline.
fn Ladder.next_in_turn(self, instrument: Instrument) -> NextStep? {
  // No step is skipped, and each waits for exactly its own delay.
  claim if result is some(next) {
    @calendar.is_working_day(next.on) and any at, step in @steps {
      step.action == next.action
        and @is_first_undone(at, instrument)
        and delay_start(instrument) <= next.on.day_number()
        and @calendar.working_days_in(delay_start(instrument), next.on.day_number()) == step.delay
    }
  }

  claim if instrument.is_calibrated() { result is none }
  claim result?.action != Action.release

  // The ladder doesn't give up on an instrument while there's time left for its next step.
  claim if result is none and not instrument.is_calibrated() {
    @steps.all(step => instrument.has_done(step.action)) or any at, step in @steps {
      @is_first_undone(at, instrument)
        and @calendar.working_days_in(delay_start(instrument), workdays.last_day + 1) <= step.delay
    }
  }

  step = try @first_undone(instrument)
  NextStep { action: step.action, on: try @day_of(step, instrument) }
}

fn Ladder.first_undone(self, instrument: Instrument) -> read Step? {
  if instrument.is_calibrated() { return none }
  @steps.first_where(step => not instrument.has_done(step.action))
}

fn Ladder.day_of(self, step: Step, instrument: Instrument) -> Date? {
  start = instrument.done.last()?.on else try instrument.due.plus_days(1)
  @calendar.add_working_days(start, step.delay)
}

// The day from which an instrument's quarantine step goes first. It's none if that step isn't still
// to come. It's also none until the owner's notice has succeeded, since no deadline overtakes that.
fn Ladder.deadline_day(self, instrument: Instrument) -> Date? {
  spec first_overdue = instrument.due.day_number() + 1

  claim if result is some(day) {
    @awaits_deadline(instrument)
      and @calendar.is_working_day(day)
      and first_overdue <= day.day_number()
      and @deadline is some(allowed)
      and @calendar.working_days_in(first_overdue, day.day_number()) == allowed
  }

  claim if result is none and @awaits_deadline(instrument) and @deadline is some(allowed) {
    @calendar.working_days_in(first_overdue, workdays.last_day + 1) <= allowed
  }

  deadline = try @deadline
  if not @has_step(:quarantine) or instrument.has_done(:quarantine) { return none }
  if instrument.is_calibrated() or not instrument.has_done(:notify_owner) { return none }
  @calendar.add_working_days(try instrument.due.plus_days(1), deadline)
}

// The step that a run takes today, if any.
fn Ladder.due_step(self, instrument: Instrument, today: Date) -> read Step? {
  if @deadline_day(instrument) is some(day) and not today.is_before(day) {
    return @steps.first_where(step => step.action == :quarantine)
  }

  step = try @first_undone(instrument)
  if today.is_before(try @day_of(step, instrument)) { return none }
  step
}

spec fn Ladder.is_first_undone(self, at: Int, instrument: Instrument) -> Bool {
  0 <= at < @steps.size
    and not instrument.has_done(@steps[at].action)
    and @steps[..at].all(earlier => instrument.has_done(earlier.action))
}

// The number of the first day that counts toward the next step's delay.
spec fn delay_start(instrument: Instrument) -> Int {
  if instrument.done.last() is some(latest) {
    latest.on.day_number()
  } else {
    instrument.due.day_number() + 1
  }
}

// The instrument's quarantine step is still to come, and a deadline may bring it forward.
spec fn Ladder.awaits_deadline(self, instrument: Instrument) -> Bool {
  (any step in @steps { step.action == :quarantine })
    and not instrument.is_calibrated()
    and instrument.has_done(:notify_owner)
    and not instrument.has_done(:quarantine)
}

spec fn Ladder.is_past_deadline(self, instrument: Instrument, today: Date) -> Bool {
  @deadline_day(instrument) is some(day) and day.day_number() <= today.day_number()
}

spec fn Ladder.is_due(self, instrument: Instrument, today: Date) -> Bool {
  @next_step(instrument) is some(next) and not today.is_before(next.on)
}

// The step that would be due if the ladder had no deadline.
spec fn Ladder.due_in_turn(self, instrument: Instrument, today: Date) -> Action? {
  if @next_in_turn(instrument) is some(next) and not today.is_before(next.on) {
    next.action
  } else {
    none
  }
}

spec fn Ladder.due_action(self, instrument: Instrument, today: Date) -> Action? {
  if @is_past_deadline(instrument, today) { :quarantine } else { @due_in_turn(instrument, today) }
}
