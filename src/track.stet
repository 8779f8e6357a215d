// Follows one tag at one door, and decides when it has crossed.
//
// An item starts on the side whose antenna first leads. When the other antenna takes the lead, the
// item may be crossing, and that's judged once it has had time to settle or to turn back.
//
// While an item is parked, it's judged by its usual signals and not by those that are heard, so a
// disturbance can neither make it cross nor leave a trace. One that's seldom read may never count
// as parked, so its gaps are judged by its baseline.
//
// A move can pass for two disturbances. That crossing is only found once the item has gone.
part disturbance

import ./departure { Departure }
import ./parking { Parking }
import ./reads { Decibels, Margin, Side }
import ./signal { Average, Signals, end_of_time }
import ./spells { Doubt, Sample, Samples, doubt_of }
import ./tuning { Tuning, is_below }

// One stray read on a side isn't evidence that the item was there.
const min_reads = 2

// When reads stop short, as at the end of a log, whichever antenna had the last turn takes the lead
// for a moment. So the new side has to hear the tag for longer than that.
const min_steps = 2

// A tag that's seldom read may only get one read on its way past an antenna. So one read is only
// taken for a stray if the other side has heard the tag in this many steps.
const well_heard_steps = 6

// One stray read can only sway an average of up to this many.
const few_reads = 4

// An average of fewer reads than this is too noisy to overrule the baseline.
const clear_reads = 3

// `Stay.usual_across` moves by one part in this many at each step, so it lags by about 8 seconds.
const usual_steps = 32

// An item's time on one side of the door.
type Stay {
  side: Side,
  peak: Decibels,          // The best that this side has heard it.
  usual_across: Decibels,  // How well the other side has lately heard it from here.
  lead: Int = 0,           // The steps that this side has led, less those that the other has.
  is_guess: Bool = false,  // Whether it was put on this side by a change in one signal.
  is_lone: Bool = false,   // Whether it has only led with the first read that this side made.
  progress: Progress = :nearby,
}

// How far an item has gone without crossing. This only explains a visit, and decides no crossing.
type Progress = nearby | at_threshold | back_again

// A crossing that may be under way, because the other side has taken the lead.
type Attempt {
  since: Moment,
  peak: Decibels,     // The best that the new side has heard it.
  steps_heard: Size,  // By the new side, from the start of the window in which it took the lead.
  changes: Size,      // The baseline's, when it began.
  // What each side hears in the second half of the wait, when the item should be clear of the door.
  behind: Average = Average {},
  ahead: Average = Average {},
  weakest: Decibels = 0,  // Of the reads in `ahead`.
}

type Place = unknown | staying(Stay) | crossing(Stay, Attempt)

pub data Passage { time: Moment, to: Side }

// What a visit to the door came to. One that ends in `crossed` may have had several crossings.
pub type Outcome = crossed | unsure(Doubt) | turned_back | sat_nearby

pub type Track {
  signals: Signals = Signals {},
  parking: Parking = Parking.new(),
  place: Place = :unknown,
  undisturbed: Place = :unknown,  // What `place` would be with no disturbance since it was parked.
  departure: Departure? = none,
  pub readonly crossed_to: Side? = none,  // Where the latest crossing took it.
  // By side. `signals` doesn't count the reads of a disturbance that's over, but these do.
  samples: [Samples; 2],
  pub readonly first_heard: Moment,
  pub readonly last_heard: Moment,
}
  claim every side: Side { @signals.on(side).read_count <= @reads_on(side) }
  claim if @parking.usual_signals() is some(usual) {
    every side: Side { usual.on(side).read_count <= @reads_on(side) }
  }

// Whether the track is ready for the step that ends `now`, because it hasn't missed any.
pub spec fn Track.is_ready(self, now: Moment, tuning: Tuning) -> Bool {
  opaque
  @first_heard <= now
    and @place.is_ready(now, tuning)
    and @undisturbed.is_ready(now, tuning)
    and (@first_heard < now or (@place is :unknown and @undisturbed is :unknown))
}

// Whether the usual strengths are known, and haven't changed in this visit.
spec fn Track.is_unmoved(self) -> Bool {
  usual = @parking.usual_signals() else return @signals.is_unmoved()
  @signals.is_unmoved() and usual.baseline.is_unmoved() and usual.latecomer is none
}

// An attempt began a whole number of steps ago, and its time wasn't up at the last one.
spec fn Place.is_ready(self, now: Moment, tuning: Tuning) -> Bool {
  :crossing(_, attempt) = self else return true
  waited = now - attempt.since
  0s <= waited < tuning.settle + signal.step and waited.micros() % signal.step.micros() == 0
}

// In each of these methods, `now` is the end of the current step.
pub fn Track.new(now: Moment, margin: Margin) -> Track {
  claim every side: Side { result.reads_on(side) == 0 }
  claim result.crossed_to is none
  claim every tuning: Tuning { result.is_ready(now, tuning) }

  Track { samples: [Samples.new(margin), Samples.new(margin)], first_heard: now, last_heard: now }
}

pub fn Track.reads_on(self, side: Side) -> Size { @samples[Int(side)].count }

pub fn Track.hear(edit self, now: Moment, side: Side, read: Sample) {
  claim @samples[Int(side)].heard == (old @samples)[Int(side)].heard + [read]
  claim @reads_on(side) == (old self).reads_on(side) + 1
  claim @reads_on(side.opposite()) == (old self).reads_on(side.opposite())
  claim self == Track { ..old self, signals: @signals, samples: @samples, last_heard: now }
  claim every tuning: Tuning { @is_ready(now, tuning) == (old self).is_ready(now, tuning) }

  @signals.on(side).hear(read.strength)
  @samples[Int(side)].add(read)
  @last_heard = now
}

// Returns the crossing that this step has confirmed, if any.
pub fn Track.end_step(edit self, now: Moment, tuning: Tuning) -> Passage? {
  // A tag that's heard on only one side never crosses, and nor does one stray read make it.
  claim if result is not none { @reads_on(:inside) >= 2 and @reads_on(:outside) >= 2 }
  claim every side: Side { @reads_on(side) == (old self).reads_on(side) }

  // A crossing is never earlier than the track said that it could be, and the next will be later.
  claim if (old self).is_ready(now, tuning) and reads.earliest <= now < end_of_time {
    @is_ready(now + signal.step, tuning) and is_in_turn(old self, result, self, now, tuning)
  }

  // Linen that's at rest, and stays parked, only crosses once the door has stopped hearing it.
  claim if (old self).is_at_rest(tuning)
      and @parking.usual_signals() == (old @parking).usual_signals()
      and now - @last_heard < tuning.silence {
    result is none
  }

  // One visit's crossings alternate in direction.
  claim match result {
    some(passage) => passage.to != old @crossed_to and @crossed_to == passage.to
    none => @crossed_to == old @crossed_to
  }

  // While one signal holds, linen that's at rest gives no crossing, whatever the other does. Each
  // of these claims leaves the track as it found it, so it covers a disturbance of any length.
  claim every side: Side {
    if (old self).is_steady_on(side, tuning) and (old self).is_at_rest(tuning) {
      result is none and @is_held_by(side, tuning) and @is_at_rest(tuning)
    }
  }

  // Nor is a crossing that's still settling lost, added or moved in time. It's judged by the usual
  // signals, and nothing that's been heard since has any part in that.
  claim every side: Side {
    if (old self).is_steady_on(side, tuning) and now > @first_heard {
      @is_held_by(side, tuning)
        and @parking.usual_signals() == (old @parking).usual_signals()
        and @parking.usual_signals() is some(usual)
        and (old @undisturbed).after_step(usual, now, tuning) is (calm, passage)
        and @undisturbed == calm
        and result == if passage?.to == old @crossed_to { none } else { passage }
    }
  }

  // Linen that's at rest gives no crossing even if the signal that holds is itself disturbed.
  claim every side: Side {
    every level: Decibels? {
      if (old self).is_steady_at(side, level, tuning) and (old self).is_at_rest(tuning) {
        result is none and @is_held_at(side, level, tuning) and @is_at_rest(tuning)
      }
    }
  }

  // Once both signals are back, the item is where it would have been, and no nearer to leaving.
  claim if (old @parking).is_back(old @signals, tuning.margin) and now > @first_heard {
    @is_as_it_was()
  }

  // Gaps never make linen cross while it's heard at the strengths that it has had all along. This
  // too leaves the track as it found it, so it covers any number of gaps, of any length.
  claim if (old self).is_unmoved() and (old @signals).are_as_usual(tuning.margin) {
    result is none and @is_unmoved()
  }

  @signals.update_baselines(tuning.margin)

  // The first step may have been too short for both antennas to have had a turn.
  found = if now > @first_heard { @decide(now, tuning) } else { none }
  @signals.inside.start_step()
  @signals.outside.start_step()

  // A disturbance can put an item back on its old side with no crossing. When it then moves on, it
  // has still only crossed once.
  passage = try found
  if passage.to == @crossed_to { return none }
  @crossed_to = passage.to
  passage
}

// Returns what `end_step` would, for claims to use.
pub fn Track.next_passage(self, now: Moment, tuning: Tuning) -> Passage? {
  var track = copy self
  track.end_step(now, tuning)
}

// The earliest time of any crossing that the step that ends `now`, or a later one, can confirm.
pub spec fn Track.next_time(self, now: Moment, tuning: Tuning) -> Moment {
  opaque

  claim result <= now - tuning.delay() and result <= (@undecided_from() else result)

  settling = now - tuning.delay()
  min(settling, @undecided_from() else settling)
}

spec fn is_in_turn(
  before: Track,
  found: Passage?,
  after: Track,
  now: Moment,
  tuning: Tuning,
) -> Bool {
  (first, next) = (before.next_time(now, tuning), after.next_time(now + signal.step, tuning))
  if found is some(passage) { first <= passage.time < next } else { first <= next }
}

spec fn is_dated(found: Passage?, now: Moment, tuning: Tuning) -> Bool {
  if found is some(passage) { passage.time == now - tuning.delay() } else { true }
}

// Returns the earliest time that a departure could be given, if one is being followed.
pub fn Track.undecided_from(self) -> Moment? { @departure?.earliest() }

// Takes one step, and returns the crossing that has settled, or that the item made as it went away.
fn Track.decide(edit self, now: Moment, tuning: Tuning) -> Passage? {
  @follow_departure(now, tuning)
  settled = @advance(now, tuning)
  @end_departure(settled, now, tuning)
}

// Ends any departure if a crossing has settled or the tag has gone, and returns the crossing.
fn Track.end_departure(edit self, settled: Passage?, now: Moment, tuning: Tuning) -> Passage? {
  claim self == Track { ..old self, departure: @departure }
  claim @departure is none or (@departure == old @departure and result is none)
  claim if result != settled {
    old @departure is some(leaving)
      and @signals.on(leaving.from).level() is none
      and is_heard_enough(@signals)
      and not @signals.baseline.is_unmoved()
      and result is some(passage)
      and passage.time >= leaving.earliest()
      and match settled {
        some(late) => passage.time < late.time
        none => now - @last_heard >= tuning.silence and now - passage.time >= tuning.delay()
      }
  }

  if @departure is none or (settled is none and not @has_gone(now, tuning)) { return settled }

  // A departure has to settle too, which may outlast a short silence.
  departed = @departed(tuning)
  if settled is none and departed is some(passage) and now - passage.time < tuning.delay() {
    return none
  }

  @departure = none

  // A crossing that had to wait again, while the item still counted as parked, is dated late.
  if (settled, departed) is (some(late), some(early))
      and early.to == late.to
      and late.time - early.time > tuning.settle / 2 {
    return early
  }

  settled else departed
}

fn Track.follow_departure(edit self, now: Moment, tuning: Tuning) {
  claim self == Track { ..old self, departure: @departure }
  claim @departure is none
    or @undecided_from() == ((old self).undecided_from() else (now - signal.window / 2))

  claim every side: Side {
    if (old self).is_steady_on(side, tuning) { @is_steady_on(side, tuning) }
  }

  claim every side: Side {
    every level: Decibels? {
      if (old self).is_steady_at(side, level, tuning) { @is_steady_at(side, level, tuning) }
    }
  }

  if @departure is none and @undisturbed is :staying(stay) {
    @departure = Departure.begin(@parking, stay.side, @signals, now, tuning)
  }

  edit leaving = @departure else return
  if not leaving.follow(@signals, leader(@signals, tuning)?.0, tuning.margin) { @departure = none }
}

// As with any crossing, neither a stray read nor a gap can make one.
fn Track.departed(self, tuning: Tuning) -> Passage? {
  leaving = try @departure
  if not is_heard_enough(@signals) or @signals.baseline.is_unmoved() { return none }
  leaving.passage(@signals, tuning)
}

fn Track.advance(edit self, now: Moment, tuning: Tuning) -> Passage? {
  claim if result is not none { @reads_on(:inside) >= 2 and @reads_on(:outside) >= 2 }

  claim if (old self).is_ready(now, tuning) and now < end_of_time {
    @is_ready(now + signal.step, tuning) and is_dated(result, now, tuning)
  }

  claim every side: Side {
    if (old self).is_steady_on(side, tuning) and (old self).is_at_rest(tuning) {
      result is none and @is_at_rest(tuning)
    }
  }

  claim every side: Side {
    every level: Decibels? {
      if (old self).is_steady_at(side, level, tuning) and (old self).is_at_rest(tuning) {
        result is none and @is_held_at(side, level, tuning) and @is_at_rest(tuning)
      }
    }
  }

  claim every side: Side {
    if (old self).is_steady_on(side, tuning) {
      @is_held_by(side, tuning)
        and @parking.usual_signals() == (old @parking).usual_signals()
        and @parking.usual_signals() is some(usual)
        and (@undisturbed, result) == (old @undisturbed).after_step(usual, now, tuning)
    }
  }

  claim if (old @parking).is_back(old @signals, tuning.margin) { @is_as_it_was() }

  claim if (old self).is_unmoved() { result is none and @is_unmoved() }
  claim @departure is none or @departure == old @departure
  claim every side: Side { @signals.on(side).steps == (old @signals).on(side).steps }
  claim if (old self).is_at_rest(tuning)
      and @parking.usual_signals() == (old @parking).usual_signals() {
    result is none
  }

  is_settling = @undisturbed is :crossing(_, _)
  status = @parking.end_step(@signals, is_settling, tuning.margin)
  usual = @parking.usual_signals() else {
    passage = @place.advance(@signals, now, tuning)
    @undisturbed = @place
    return passage
  }

  // A crossing that the item made before it was parked may still be settling.
  passage = @undisturbed.advance(usual, now, tuning)
  if status is :calm or passage is not none {
    @place = @undisturbed
  } else if status is :disturbed_anew and @undisturbed.fits(@signals, tuning) {
    @place = @undisturbed.with_peak_of(@place)
  } else {
    @place.advance_without_crossing(@signals, now, tuning)
  }

  if status is :calm {
    @signals.forget_disturbance(usual)

    // An item's last faint reads can be steady enough for it to count as parked again.
    if @departed(tuning) is none { @departure = none }
  }

  passage
}

// Whether the item has left the door, with nothing more to decide.
pub fn Track.is_over(self, now: Moment, tuning: Tuning) -> Bool {
  @has_gone(now, tuning) and @departure is none
}

fn Track.has_gone(self, now: Moment, tuning: Tuning) -> Bool {
  is_deciding = @place is :crossing(_, _) or @undisturbed is :crossing(_, _)
  now - @last_heard >= tuning.silence and not is_deciding
}

pub fn Track.outcome(self, tuning: Tuning) -> Outcome {
  claim (result is :unsure(_))
    == (@crossed_to is none and doubt_of(@samples[0], @samples[1], tuning) is not none)

  if @crossed_to is not none { return :crossed }
  (inside, outside) = (Int(Side.inside), Int(Side.outside))
  if doubt_of(@samples[inside], @samples[outside], tuning) is some(doubt) { return :unsure(doubt) }
  if @place is :staying(stay) and stay.progress is :back_again { :turned_back } else { :sat_nearby }
}

// Takes one step with these signals, and returns the crossing that it has confirmed, if any.
fn Place.advance(edit self, signals: Signals, now: Moment, tuning: Tuning) -> Passage? {
  claim if result is not none {
    is_heard_enough(signals) and not signals.baseline.is_unmoved()
  }

  claim if (old self).is_ready(now, tuning) and now < end_of_time {
    @is_ready(now + signal.step, tuning) and is_dated(result, now, tuning)
  }

  claim if (old self).is_at_rest(signals, tuning) {
    result is none and @is_at_rest(signals, tuning)
  }

  self = @next(signals, now, tuning)
  @note_threshold(signals, tuning)
  @settle(signals, now, tuning)
}

// What looks like a disturbance may be the start of a move. So it's followed all the same, but an
// attempt that would be a crossing has to wait again, until both signals have changed.
fn Place.advance_without_crossing(edit self, signals: Signals, now: Moment, tuning: Tuning) {
  before = self
  if @advance(signals, now, tuning) is not none and before is :crossing(stay, attempt) {
    changes = signals.baseline.changes
    self = :crossing(stay, Attempt { since: now, peak: attempt.peak, steps_heard: 0, changes })
  }
}

fn is_heard_enough(signals: Signals) -> Bool {
  min(signals.inside.read_count, signals.outside.read_count) >= min_reads
}

// An item is at the threshold once the other side's signal has risen to match its own side's.
fn Place.note_threshold(edit self, signals: Signals, tuning: Tuning) {
  match self {
    :unknown => {}
    :staying(stay) => self = :staying(with_progress(stay, signals, tuning))
    :crossing(stay, attempt) => self = :crossing(with_progress(stay, signals, tuning), attempt)
  }
}

fn with_progress(stay: Stay, signals: Signals, tuning: Tuning) -> Stay {
  across = signals.on(stay.side.opposite()).level() else return stay
  has_risen = across >= tuning.strong and is_below(stay.usual_across, across, tuning)
  is_outdone = signals.on(stay.side).level() is some(own) and own > across
  if has_risen and not is_outdone { Stay { ..stay, progress: :at_threshold } } else { stay }
}

// Returns the side that hears the tag strongly, and clearly better than the other, with its level.
fn leader(signals: Signals, tuning: Tuning) -> (Side, Decibels)? {
  for side in Side.all {
    level = signals.on(side).level() else continue
    if level >= tuning.strong and is_below(signals.on(side.opposite()).level(), level, tuning) {
      return (side, level)
    }
  }

  none
}

// Whether neither side leads, or the one that the item is staying on does.
fn Place.fits(self, signals: Signals, tuning: Tuning) -> Bool {
  (side, _) = leader(signals, tuning) else return true
  self is :staying(stay) and stay.side == side
}

// Keeps the best that the item's own side has heard it, in case it's being shuffled past that
// antenna.
fn Place.with_peak_of(self, other: Place) -> Place {
  (:staying(stay), :staying(heard)) = (self, other) else return self
  if stay.side != heard.side { return self }
  :staying(Stay { ..stay, peak: max(stay.peak, heard.peak) })
}

// Whether the baseline has this side hearing the tag clearly better than the other.
fn usually_leads(side: Side, signals: Signals, tuning: Tuning) -> Bool {
  level = signals.baseline.level(side) else return false
  is_below(signals.baseline.level(side.opposite()), level, tuning)
}

fn Place.next(self, signals: Signals, now: Moment, tuning: Tuning) -> Place {
  (side, level) = leader(signals, tuning) else return self
  match self {
    :unknown => :staying(Stay.first(side, level, signals, tuning))

    // An item that hasn't moved is where its usual strengths put it, whichever side read it first.
    :staying(stay) | :crossing(stay, _)
      if stay.side != side
        and signals.baseline.is_unmoved()
        and usually_leads(side, signals, tuning) =>
          :staying(Stay.first(side, level, signals, tuning))

    // A stray read doesn't show that the item is back.
    :crossing(stay, attempt)
      if stay.side == side and attempt.is_stray(signals.on(side).in_window(), stay, tuning) => self
    :staying(stay) | :crossing(stay, _) if stay.side == side => :staying(stay.after(level, signals))

    // Nor does one show where it came from.
    :crossing(stay, attempt) if stay.is_lone and attempt.outweighs(stay.peak, tuning) =>
      :staying(Stay.first(side, level, signals, tuning))
    :staying(stay) => {
      steps_heard = signals.on(side).earlier_steps_heard()
      changes = signals.baseline.changes
      :crossing(stay.outdone(), Attempt { since: now, peak: level, steps_heard, changes })
    }
    :crossing(stay, attempt) =>
      :crossing(stay.outdone(), Attempt { ..attempt, peak: max(attempt.peak, level) })
  }
}

// If nothing is known of the other side yet, any strong signal there will count as a rise.
fn Stay.new(side: Side, peak: Decibels, across: Decibels?, tuning: Tuning) -> Stay {
  Stay { side, peak, usual_across: across else (tuning.strong - tuning.margin) }
}

// An item may already be on its way when it's first placed, with part of its rise behind it. So
// from there, half the margin counts as a rise.
fn Stay.first(side: Side, peak: Decibels, signals: Signals, tuning: Tuning) -> Stay {
  var stay = Stay.new(side, peak, none, tuning)
  stay.is_lone = signals.on(side).read_count == 1
  if signals.on(side.opposite()).level() is some(heard) {
    stay.usual_across = max(stay.usual_across, heard - tuning.margin.div(2, :half_even))
  }

  stay
}

fn Stay.after(self, level: Decibels, signals: Signals) -> Stay {
  var stay = Stay { ..self, peak: max(@peak, level), lead: @lead + 1 }
  if @progress is :at_threshold { stay.progress = :back_again }
  if signals.on(@side).read_count > 1 { stay.is_lone = false }
  if signals.on(@side.opposite()).level() is some(heard) {
    stay.usual_across += (heard - @usual_across).div(usual_steps, :half_even)
  }

  stay
}

fn Stay.outdone(self) -> Stay { Stay { ..self, lead: @lead - 1 } }

// Follows the attempt that's under way, if there is one, and judges it when its time is up.
fn Place.settle(edit self, signals: Signals, now: Moment, tuning: Tuning) -> Passage? {
  :crossing(stay, so_far) = self else return none
  to = stay.side.opposite()
  var attempt = copy so_far
  if signals.on(to).current_step().count > 0 { attempt.steps_heard += 1 }
  if now - attempt.since > tuning.settle / 2 {
    attempt.behind = attempt.behind.plus(signals.on(stay.side).current_step())
    attempt.ahead = attempt.ahead.plus(signals.on(to).current_step())
    attempt.weakest = min(attempt.weakest, signals.on(to).weakest)
  }

  if now - attempt.since < tuning.settle {
    self = :crossing(stay, attempt)
    return none
  }

  if attempt.is_stray(attempt.behind, stay, tuning) { attempt.behind = Average {} }
  attempt.ahead = attempt.ahead_without_stray(tuning)

  // If the strengths haven't changed in the wait, the old side's silence is a gap, and not a fade.
  // Both sides are then taken at their usual strengths, so that like is compared with like.
  is_steady = signals.baseline.is_known() and signals.baseline.changes == attempt.changes
  if is_steady and attempt.behind.count == 0 {
    attempt.behind = Average.of(signals.baseline.level(stay.side))
    attempt.ahead = Average.of(signals.baseline.level(to))
  }

  // Nor does a lead that came of a gap show where the item is.
  is_backed = attempt.is_clear(tuning) or usually_leads(to, signals, tuning)
  is_gap = signals.baseline.is_unmoved() or (is_steady and not is_backed)
  verdict: Verdict = if is_gap {
    :stayed
  } else {
    judge(stay, attempt, is_heard_enough(signals), tuning)
  }

  var moved = Stay.new(to, attempt.peak, attempt.behind.level(), tuning)
  moved.is_guess = verdict is :misplaced
  self = :staying(if verdict is :stayed { stay } else { moved })
  if verdict is not :crossed { return none }
  Passage { time: attempt.since - signal.window / 2, to }
}

// `misplaced` means that the item has been on the new side all along, as when a log begins with a
// parked tag's read by the farther antenna.
type Verdict = crossed | stayed | misplaced

// An item that moves through a door gets closer to one antenna and farther from the other. If only
// one signal changed, it was something else that moved, such as a person in front of an antenna.
// The item is then on the side that has led for longer, until the lead changes back.
fn judge(stay: Stay, attempt: Attempt, has_enough_reads: Bool, tuning: Tuning) -> Verdict {
  has_risen = is_below(stay.usual_across, attempt.peak, tuning)
  has_faded = is_below(attempt.behind.level(), stay.peak, tuning)
  if attempt.steps_heard < min_steps or attempt.is_in_doorway(tuning) { return :stayed }

  if has_risen and has_faded and has_enough_reads { return :crossed }
  if stay.lead < 0 or stay.is_guess { :misplaced } else { :stayed }
}

// Whether the old side still hears the tag strongly, and the new one doesn't hear it clearly
// better.
fn Attempt.is_in_doorway(self, tuning: Tuning) -> Bool {
  behind = @behind.level() else return false
  if behind < tuning.strong { return false }
  ahead = @ahead.level() else return true
  not is_below(behind, ahead, tuning)
}

// Whether both sides have gone on reading the tag, and the new one hears it clearly better.
fn Attempt.is_clear(self, tuning: Tuning) -> Bool {
  ahead = @ahead.level() else return false
  min(@behind.count, @ahead.count) >= clear_reads and is_below(@behind.level(), ahead, tuning)
}

// Whether the new side has heard the tag often, and clearly better than one read at this level.
fn Attempt.outweighs(self, level: Decibels?, tuning: Tuning) -> Bool {
  @steps_heard >= well_heard_steps and is_below(level, @peak, tuning)
}

// Whether what the old side has heard is a single read, and too weak for the item to be back there.
fn Attempt.is_stray(self, heard: Average, stay: Stay, tuning: Tuning) -> Bool {
  level = heard.level()
  heard.count == 1 and @outweighs(level, tuning) and is_below(level, stay.peak, tuning)
}

// Returns what the new side has heard, without its weakest read if that's a stray. Among a few
// reads, one could make it look as if the item were back in the doorway.
fn Attempt.ahead_without_stray(self, tuning: Tuning) -> Average {
  if not 2 <= @ahead.count <= few_reads { return @ahead }
  rest = Average { total: @ahead.total - @weakest, count: @ahead.count - 1 }
  is_stray = rest.level() is some(level) and is_below(@weakest, level, tuning)
  if is_stray and @outweighs(@weakest, tuning) { rest } else { @ahead }
}
