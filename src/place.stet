// Judges which side of a door an item is on.
//
// An item starts on the side whose antenna first leads. When the other antenna takes the lead, the
// item may be crossing, and that's judged once it has had time to settle or to turn back. The gaps
// in a seldom-read item's reads are judged by its baseline.
part attempt

import ./reads { Decibels, Side }
import ./signal { Average, end_of_time }
import ./signals { Signals }
import ./tuning { Tuning, is_below }

// A crossing, as the door that heard it knows it.
pub data Passage { time: Moment, to: Side }

pub type Place = unknown | staying(Stay) | crossing(Stay, Attempt)

// An item's time on one side of the door.
type Stay {
  side: Side,
  peak: Decibels,           // The best that this side has heard it.
  recent_across: Decibels,  // How well the other side has lately heard it from here.
  lead: Int = 0,            // The steps that this side has led, less those that the other has.
  is_guess: Bool = false,   // Whether it was put on this side by a change in one signal.
  is_lone: Bool = false,    // Whether it has only led with the first read that this side made.
  progress: Progress = :nearby,
}

// How far an item has gone without crossing. This only explains a visit, and decides no crossing.
type Progress = nearby | at_threshold | back_again

// `Stay.recent_across` moves by one part in this many at each step, so it lags by about 8 seconds.
const recent_steps = 32

// An attempt began a whole number of steps ago, and its time wasn't up at the last one.
pub spec fn Place.is_ready(self, now: Moment, tuning: Tuning) -> Bool {
  :crossing(_, attempt) = self else return true
  waited = now - attempt.since
  0s <= waited < tuning.settle + signal.step and waited.micros() % signal.step.micros() == 0
}

pub spec fn is_dated(confirmed: Passage?, now: Moment, tuning: Tuning) -> Bool {
  if confirmed is some(passage) { passage.time == now - tuning.delay() } else { true }
}

// Whether no crossing is under way, and these signals don't put the item on the other side.
pub spec fn Place.is_at_rest(self, signals: Signals, tuning: Tuning) -> Bool {
  match self {
    :unknown => true
    :staying(stay) => leader(signals, tuning)?.0 != stay.side.opposite()
    :crossing(_, _) => false
  }
}

// Returns the place and the crossing that `end_step` would give.
pub fn Place.after_step(self, signals: Signals, now: Moment, tuning: Tuning) -> (Place, Passage?) {
  var place = self
  passage = place.end_step(signals, now, tuning)
  (place, passage)
}

// Returns none while it's unknown, or a crossing is settling.
pub fn Place.side(self) -> Side? {
  if self is :staying(stay) { stay.side } else { none }
}

pub fn Place.is_settling(self) -> Bool { self is :crossing(_, _) }

pub fn Place.has_turned_back(self) -> Bool {
  self is :staying(stay) and stay.progress is :back_again
}

// Takes one step with these signals, and returns the crossing that it has confirmed, if any.
pub fn Place.end_step(edit self, signals: Signals, now: Moment, tuning: Tuning) -> Passage? {
  claim if result is not none {
    is_heard_enough(signals) and not signals.baseline.is_unmoved()
  }

  claim if (old self).is_ready(now, tuning) and now < end_of_time {
    @is_ready(now + signal.step, tuning) and is_dated(result, now, tuning)
  }

  claim if (old self).is_at_rest(signals, tuning) {
    result is none and @is_at_rest(signals, tuning)
  }

  self = @next(signals, now, tuning)
  @note_threshold(signals, tuning)
  @settle(signals, now, tuning)
}

// What looks like a disturbance may be the start of a move. So it's followed all the same, but an
// attempt that would be a crossing has to wait again, until both signals have changed.
pub fn Place.end_step_without_crossing(edit self, signals: Signals, now: Moment, tuning: Tuning) {
  before = self
  if @end_step(signals, now, tuning) is not none and before is :crossing(stay, attempt) {
    changes = signals.baseline.changes
    self = :crossing(stay, Attempt { since: now, peak: attempt.peak, steps_heard: 0, changes })
  }
}

fn Place.next(self, signals: Signals, now: Moment, tuning: Tuning) -> Place {
  (side, level) = leader(signals, tuning) else return self
  match self {
    :unknown => :staying(Stay.first(side, level, signals, tuning))

    // An item that hasn't moved is where its usual strengths put it, whichever side read it first.
    :staying(stay) | :crossing(stay, _)
      if stay.side != side
        and signals.baseline.is_unmoved()
        and usually_leads(side, signals, tuning) =>
          :staying(Stay.first(side, level, signals, tuning))

    // A stray read doesn't show that the item is back.
    :crossing(stay, attempt)
      if stay.side == side and attempt.is_stray(signals.on(side).in_window(), stay, tuning) => self
    :staying(stay) | :crossing(stay, _) if stay.side == side => :staying(stay.after(level, signals))

    // Nor does one show where it came from.
    :crossing(stay, attempt) if stay.is_lone and attempt.outweighs(stay.peak, tuning) =>
      :staying(Stay.first(side, level, signals, tuning))
    :staying(stay) => {
      steps_heard = signals.on(side).earlier_steps_heard()
      changes = signals.baseline.changes
      :crossing(stay.outdone(), Attempt { since: now, peak: level, steps_heard, changes })
    }
    :crossing(stay, attempt) =>
      :crossing(stay.outdone(), Attempt { ..attempt, peak: max(attempt.peak, level) })
  }
}

// An item is at the threshold once the other side's signal has risen to match its own side's.
fn Place.note_threshold(edit self, signals: Signals, tuning: Tuning) {
  match self {
    :unknown => {}
    :staying(stay) => self = :staying(with_progress(stay, signals, tuning))
    :crossing(stay, attempt) => self = :crossing(with_progress(stay, signals, tuning), attempt)
  }
}

fn with_progress(stay: Stay, signals: Signals, tuning: Tuning) -> Stay {
  across = signals.on(stay.side.opposite()).level() else return stay
  has_risen = across >= tuning.strong and is_below(stay.recent_across, across, tuning)
  is_outdone = signals.on(stay.side).level() is some(own) and own > across
  if has_risen and not is_outdone { Stay { ..stay, progress: :at_threshold } } else { stay }
}

// Whether neither side leads, or the one that the item is staying on does.
pub fn Place.fits(self, signals: Signals, tuning: Tuning) -> Bool {
  (side, _) = leader(signals, tuning) else return true
  self is :staying(stay) and stay.side == side
}

// Keeps the best that the item's own side has heard it, in case it's being shuffled past that
// antenna.
pub fn Place.with_peak_of(self, other: Place) -> Place {
  (:staying(stay), :staying(heard)) = (self, other) else return self
  if stay.side != heard.side { return self }
  :staying(Stay { ..stay, peak: max(stay.peak, heard.peak) })
}

// If nothing is known of the other side yet, any strong signal there will count as a rise.
fn Stay.new(side: Side, peak: Decibels, across: Decibels?, tuning: Tuning) -> Stay {
  Stay { side, peak, recent_across: across else (tuning.strong - tuning.margin) }
}

// An item may already be on its way when it's first placed, with part of its rise behind it. So
// from there, half the margin counts as a rise.
fn Stay.first(side: Side, peak: Decibels, signals: Signals, tuning: Tuning) -> Stay {
  var stay = Stay.new(side, peak, none, tuning)
  stay.is_lone = signals.on(side).read_count == 1
  if signals.on(side.opposite()).level() is some(heard) {
    stay.recent_across = max(stay.recent_across, heard - tuning.margin.div(2, :half_even))
  }

  stay
}

fn Stay.after(self, level: Decibels, signals: Signals) -> Stay {
  var stay = Stay { ..self, peak: max(@peak, level), lead: @lead + 1 }
  if @progress is :at_threshold { stay.progress = :back_again }
  if signals.on(@side).read_count > 1 { stay.is_lone = false }
  if signals.on(@side.opposite()).level() is some(heard) {
    stay.recent_across += (heard - @recent_across).div(recent_steps, :half_even)
  }

  stay
}

fn Stay.outdone(self) -> Stay { Stay { ..self, lead: @lead - 1 } }

// Returns the side that hears the tag strongly, and clearly better than the other, with its level.
pub fn leader(signals: Signals, tuning: Tuning) -> (Side, Decibels)? {
  for side in Side.all {
    level = signals.on(side).level() else continue
    if level >= tuning.strong and is_below(signals.on(side.opposite()).level(), level, tuning) {
      return (side, level)
    }
  }

  none
}

// Whether the baseline has this side hearing the tag clearly better than the other.
fn usually_leads(side: Side, signals: Signals, tuning: Tuning) -> Bool {
  level = signals.baseline.level(side) else return false
  is_below(signals.baseline.level(side.opposite()), level, tuning)
}

// One stray read on a side isn't evidence that the item was there.
const min_reads = 2

pub fn is_heard_enough(signals: Signals) -> Bool {
  min(signals.inside.read_count, signals.outside.read_count) >= min_reads
}
