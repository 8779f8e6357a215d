// Follows one tag's visit to one door, a step at a time, and reports its crossings.
//
// A track joins three judgments, which each have an `end_step` of their own. `Parking` says whether
// the item is parked or disturbed, and `Place` which side it's on. While it's parked, it's placed
// by its calm signals and not by those that are heard, so a disturbance can neither make it cross
// nor leave a trace. A move can pass for two disturbances, and `Fetch` catches that once it has
// gone.
part track_terms

import ./fetch { Fetch, News }
import ./levels { is_very_close }
import ./parking { Parking, Status }
import ./place { Passage, Place, is_dated, is_heard_enough, leader }
import ./reads { Decibels, Margin, Side }
import ./signal { end_of_time }
import ./signals { Signals }
import ./spells { Doubt, Sample, Samples, doubt_of }
import ./tuning { Tuning }

// What a visit to the door came to. One that ends in `crossed` may have had several crossings.
pub type Outcome = crossed | unsure(Doubt) | turned_back | sat_nearby

pub type Track {
  signals: Signals = Signals {},
  parking: Parking = Parking.new(),
  place: Place = :unknown,
  undisturbed: Place = :unknown,  // What `place` would be with no disturbance since it was parked.
  fetch: Fetch? = none,
  pub readonly crossed_to: Side? = none,  // Where the latest crossing took it.
  // By side. `signals` doesn't count the reads of a disturbance that's over, but these do.
  samples: [Samples; 2],
  pub readonly first_heard: Moment,
  pub readonly last_heard: Moment,
}
  claim every side: Side { @signals.on(side).read_count <= @reads_on(side) }
  claim if @parking.calm_signals() is some(calm) {
    every side: Side { calm.on(side).read_count <= @reads_on(side) }
  }

// In each of these methods, `now` is the end of the current step.
pub fn Track.new(now: Moment, margin: Margin) -> Track {
  claim every side: Side { result.reads_on(side) == 0 }
  claim result.crossed_to is none
  claim every tuning: Tuning { result.is_ready(now, tuning) }

  Track { samples: [Samples.new(margin), Samples.new(margin)], first_heard: now, last_heard: now }
}

pub fn Track.reads_on(self, side: Side) -> Size { @samples[Int(side)].count }

pub fn Track.hear(edit self, now: Moment, side: Side, read: Sample) {
  claim @samples[Int(side)].heard == (old @samples)[Int(side)].heard + [read]
  claim @reads_on(side) == (old self).reads_on(side) + 1
  claim @reads_on(side.opposite()) == (old self).reads_on(side.opposite())
  claim self == Track { ..old self, signals: @signals, samples: @samples, last_heard: now }
  claim every tuning: Tuning { @is_ready(now, tuning) == (old self).is_ready(now, tuning) }

  @signals.on(side).hear(read.strength)
  @samples[Int(side)].add(read)
  @last_heard = now
}

// Returns the crossing that this step has confirmed, if any.
pub fn Track.end_step(edit self, now: Moment, tuning: Tuning) -> Passage? {
  // A tag that's heard on only one side never crosses, and nor does one stray read make it.
  claim if result is not none { @reads_on(:inside) >= 2 and @reads_on(:outside) >= 2 }
  claim every side: Side { @reads_on(side) == (old self).reads_on(side) }

  // A crossing is never earlier than the track said that it could be, and the next will be later.
  claim if (old self).is_ready(now, tuning) and reads.earliest <= now < end_of_time {
    @is_ready(now + signal.step, tuning) and is_in_turn(old self, result, self, now, tuning)
  }

  // Linen that's at rest, and stays parked, only crosses once the door has stopped hearing it.
  claim if (old self).is_at_rest(tuning)
      and @parking.calm_signals() == (old @parking).calm_signals()
      and now - @last_heard < tuning.silence {
    result is none
  }

  // One visit's crossings alternate in direction.
  claim match result {
    some(passage) => passage.to != old @crossed_to and @crossed_to == passage.to
    none => @crossed_to == old @crossed_to
  }

  // While one signal holds, linen that's at rest gives no crossing, whatever the other does. Each
  // of these claims leaves the track as it was, so it covers a disturbance of any length.
  claim every side: Side {
    if (old self).is_steady_on(side, tuning) and (old self).is_at_rest(tuning) {
      result is none and @is_held_by(side, tuning) and @is_at_rest(tuning)
    }
  }

  // Nor is a crossing that's still settling lost, added or moved in time. It's judged by the calm
  // signals, and nothing that's been heard since has any part in that.
  claim every side: Side {
    if (old self).is_steady_on(side, tuning) and now > @first_heard {
      @is_held_by(side, tuning)
        and @parking.calm_signals() == (old @parking).calm_signals()
        and @parking.calm_signals() is some(calm)
        and (old @undisturbed).after_step(calm, now, tuning) is (place, passage)
        and @undisturbed == place
        and result == if passage?.to == old @crossed_to { none } else { passage }
    }
  }

  // Linen that's at rest gives no crossing even if the signal that holds is itself disturbed.
  claim every side: Side {
    every level: Decibels? {
      if (old self).is_steady_at(side, level, tuning) and (old self).is_at_rest(tuning) {
        result is none and @is_held_at(side, level, tuning) and @is_at_rest(tuning)
      }
    }
  }

  // Once both signals are back, the item is where it would have been, and no nearer to fetch.
  claim if (old @parking).is_back(old @signals, tuning.margin) and now > @first_heard {
    @is_as_it_was()
  }

  // Gaps never make linen cross while it's heard at the strengths that it has had all along. This
  // too leaves the track as it was, so it covers any number of gaps, of any length.
  claim if (old self).is_unmoved() and (old @signals).are_as_usual(tuning.margin) {
    result is none and @is_unmoved()
  }

  @signals.update_baselines(tuning.margin)

  // The first step may have been too short for both antennas to have had a turn.
  confirmed = if now > @first_heard { @confirm_crossing(now, tuning) } else { none }
  @signals.start_step()

  // A disturbance can put an item back on its old side with no crossing. When it then moves on, it
  // has still only crossed once.
  passage = try confirmed
  if passage.to == @crossed_to { return none }
  @crossed_to = passage.to
  passage
}

// Returns what `end_step` would, for claims to use.
pub fn Track.next_passage(self, now: Moment, tuning: Tuning) -> Passage? {
  var track = copy self
  track.end_step(now, tuning)
}

// Returns the earliest time that a fetch could be given, if one is being followed.
pub fn Track.undecided_from(self) -> Moment? { @fetch?.earliest() }

// Returns the crossing that has settled in this step, or that the item made as it was fetched.
fn Track.confirm_crossing(edit self, now: Moment, tuning: Tuning) -> Passage? {
  // A rise is measured against where the item was parked, so this comes before it may leave.
  @watch_for_fetch(now, tuning)
  (settled, status) = @update_place(now, tuning)
  @update_fetch(settled, status, now, tuning)
}

fn Track.watch_for_fetch(edit self, now: Moment, tuning: Tuning) {
  claim self == Track { ..old self, fetch: @fetch }
  claim @fetch is none
    or @undecided_from() == ((old self).undecided_from() else (now - signal.window / 2))

  claim every side: Side {
    if (old self).is_steady_on(side, tuning) { @is_steady_on(side, tuning) }
  }

  claim every side: Side {
    every level: Decibels? {
      if (old self).is_steady_at(side, level, tuning) { @is_steady_at(side, level, tuning) }
    }
  }

  if @fetch is none and @parking.spot is some(spot) and @undisturbed.side() is some(side) {
    @fetch = Fetch.begin(spot, side, @signals, now, tuning)
  }
}

// Takes the parking and both places through a step. Returns the crossing that has settled, if any,
// and whether the item is parked.
fn Track.update_place(edit self, now: Moment, tuning: Tuning) -> (Passage?, Status) {
  claim if result.0 is not none { @reads_on(:inside) >= 2 and @reads_on(:outside) >= 2 }

  claim if (old self).is_ready(now, tuning) and now < end_of_time {
    @is_ready(now + signal.step, tuning) and is_dated(result.0, now, tuning)
  }

  claim every side: Side {
    if (old self).is_steady_on(side, tuning) and (old self).is_at_rest(tuning) {
      result.0 is none and @is_at_rest(tuning)
    }
  }

  claim every side: Side {
    every level: Decibels? {
      if (old self).is_steady_at(side, level, tuning) and (old self).is_at_rest(tuning) {
        result.0 is none and @is_held_at(side, level, tuning) and @is_at_rest(tuning)
      }
    }
  }

  claim every side: Side {
    if (old self).is_steady_on(side, tuning) {
      @is_held_by(side, tuning)
        and @parking.calm_signals() == (old @parking).calm_signals()
        and @parking.calm_signals() is some(calm)
        and (@undisturbed, result.0) == (old @undisturbed).after_step(calm, now, tuning)
    }
  }

  claim if (old @parking).is_back(old @signals, tuning.margin) {
    result.1 is :calm
      and @place == @undisturbed
      and @parking.is_as_it_was()
      and @parking.is_back(@signals, tuning.margin)
  }

  claim if (old self).is_unmoved() { result.0 is none and @is_unmoved() }
  claim @fetch == old @fetch
  claim every side: Side { @signals.on(side).steps == (old @signals).on(side).steps }
  claim if (old self).is_at_rest(tuning)
      and @parking.calm_signals() == (old @parking).calm_signals() {
    result.0 is none
  }

  status = @parking.end_step(@signals, @undisturbed.is_settling(), tuning.margin)
  calm = @parking.calm_signals() else {
    passage = @place.end_step(@signals, now, tuning)
    @undisturbed = @place
    return (passage, status)
  }

  // A crossing that the item made before it was parked may still be settling.
  passage = @undisturbed.end_step(calm, now, tuning)
  if status is :calm or passage is not none {
    @place = @undisturbed
  } else if status is :disturbed_anew and @undisturbed.fits(@signals, tuning) {
    @place = @undisturbed.with_peak_of(@place)
  } else {
    @place.end_step_without_crossing(@signals, now, tuning)
  }

  if status is :calm { @signals.forget_disturbance(calm) }
  (passage, status)
}

// Takes any fetch through a step, and drops it once it's over. Returns the step's crossing.
fn Track.update_fetch(
  edit self,
  settled: Passage?,
  status: Status,
  now: Moment,
  tuning: Tuning,
) -> Passage? {
  claim self == Track { ..old self, fetch: @fetch }
  claim if @fetch is some(kept) {
    old @fetch is some(fetch)
      and kept.from == fetch.from
      and kept.earliest() == fetch.earliest()
      and result is none
      and (status is not :calm or @signals.on(kept.from).level() is none)
  }

  claim if result != settled {
    old @fetch is some(fetch)
      and @signals.on(fetch.from).level() is none
      and is_heard_enough(@signals)
      and not @signals.baseline.is_unmoved()
      and result is some(passage)
      and passage.time >= fetch.earliest()
      and match settled {
        some(late) => passage.time < late.time
        none => now - @last_heard >= tuning.silence and now - passage.time >= tuning.delay()
      }
  }

  news = News { settled, is_calm: status is :calm, has_gone: @has_gone(now, tuning) }
  edit fetch = @fetch else return settled
  :over(passage) = fetch.end_step(@signals, news, now, tuning) else return none
  @fetch = none
  passage
}

// Whether the item has left the door, with nothing more to decide.
pub fn Track.is_over(self, now: Moment, tuning: Tuning) -> Bool {
  @has_gone(now, tuning) and @fetch is none
}

fn Track.has_gone(self, now: Moment, tuning: Tuning) -> Bool {
  is_deciding = @place.is_settling() or @undisturbed.is_settling()
  now - @last_heard >= tuning.silence and not is_deciding
}

pub fn Track.outcome(self, tuning: Tuning) -> Outcome {
  claim (result is :unsure(_))
    == (@crossed_to is none and doubt_of(@samples[0], @samples[1], tuning) is not none)

  if @crossed_to is not none { return :crossed }
  (inside, outside) = (Int(Side.inside), Int(Side.outside))
  if doubt_of(@samples[inside], @samples[outside], tuning) is some(doubt) { return :unsure(doubt) }
  if @place.has_turned_back() { :turned_back } else { :sat_nearby }
}
