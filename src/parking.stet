// Tells whether an item is parked, and whether something is disturbing one of its signals.
//
// An item that moves changes both of its signals, but a person or a reflection changes only one. So
// an item is parked from when both have held steady, until both have changed at the same time. The
// levels that it came to rest with are its calm ones.
part shifts

import ./levels { Reading, distance, half, is_close, is_very_close, quarter }
import ./reads { Decibels, Margin, Side }
import ./signal { steps_in_window }
import ./signals { Signals }

pub type Status =
  | not_parked
  | calm  // Both signals are within half the margin of their calm levels.
  | disturbed
  | disturbed_anew  // Several disturbances have just turned out to have left only one.

// Where an item is parked.
pub type Spot {
  pub readonly calm: Reading,  // What was heard when it came to rest.
  // Its signals as they'd be if it were still heard just so. They're behind a pointer, since a
  // larger track is slower when there are many tags.
  signals: Frozen<Signals>,
  latest: Reading,  // The calm levels, unless one side has since held steady at another.
  shifts: Shifts,
  steps_changed: Size = 0,  // Since `latest` was last heard.
  motion: Decibels = 0,     // The evidence that both sides have left `latest`, and `shifts` too.
}
  claim every side: Side { @signals.on(side).current_step().level() == @calm.on(side) }

fn Spot.new(calm: Reading, signals: Signals) -> Spot {
  Spot { calm, signals: Frozen.of(signals.parked_at(calm)), latest: calm, shifts: Shifts.new(calm) }
}

pub fn Spot.five_seconds_ago(self) -> Reading { @shifts.five_seconds_ago() }

// Returns the readings since then, in no order.
pub fn Spot.last_five_seconds(self) -> [Reading] { @shifts.readings }

// `steady` is what the last few windows heard, if they were alike.
fn Spot.status(
  self,
  heard: Reading,
  steady: Reading?,
  has_shifted: Bool,
  margin: Margin,
) -> Status {
  changes = heard.count_changes(@calm, half(margin))
  if changes == 0 { return :calm }

  // A disturbance that passes mostly ends in a shift. But that change can be too small to show, so
  // one may also have passed whenever neither side is steadily the stronger.
  has_evened = @shifts.shifted is not none and steady is some(mean) and mean.is_even(margin)
  if changes == 1 and (has_shifted or has_evened) { :disturbed_anew } else { :disturbed }
}

// Disturbances that have passed mustn't hide a later move, so motion is measured from the calm
// levels again. A signal that's only nearly back may still be changing, so its shifts are kept.
fn Spot.forget_what_has_passed(edit self, status: Status, heard: Reading, margin: Margin) {
  claim every side: Side {
    every level: Decibels? {
      if (old self).is_steady_at(heard, side, level, margin) { @shifts == old @shifts }
    }
  }

  if status is :calm | :disturbed_anew { @latest = @calm }
  if heard.count_changes(@calm, quarter(margin)) == 0 { @shifts = Shifts.new(@calm) }
}

// A disturbance may stay, as when a steel cart is left by the door, and another may come on top of
// it. But in the doorway, one side's change is as likely to be part of a slow crossing.
fn Spot.note_steady(edit self, reading: Reading, margin: Margin) {
  is_in_doorway = @calm.is_even(margin) or reading.is_even(margin)
  if reading.count_changes(@calm, half(margin)) == 1 and not is_in_doorway { @latest = reading }
}

// Whether both signals have left their calm levels, and no disturbance accounts for either. One may
// do so even if the other signal has only begun to change.
fn Spot.have_both_changed(self, heard: Reading, thresholds: Thresholds, margin: Margin) -> Bool {
  claim every side: Side {
    if is_close(heard.on(side), @calm.on(side), margin) { not result }
  }

  claim every side: Side {
    every level: Decibels? {
      if @is_steady_at(heard, side, level, margin) { not result }
    }
  }

  if heard.count_changes(@calm, half(margin)) < 2 { return false }
  disturbed = @shifts.explained() else @shifts.held(@calm, thresholds.shift) else return true
  heard.count_changes(disturbed, half(margin)) == 2
}

// An item that sets off shows it within this many steps.
const setting_off_steps = 16

// How far both signals have to change for that to be evidence of motion. It's less for an item that
// may be setting off from the doorway, since the new side's signal then has little left to gain.
fn Spot.slack(self, margin: Margin) -> Decibels {
  is_setting_off = @latest.is_even(margin) and @steps_changed <= setting_off_steps
  if is_setting_off { quarter(margin) } else { half(margin) }
}

// Adds up how far both signals are beyond the slack, and returns whether the item has left. That
// takes at least two steps, or four if one of the changes is a silence, since antennas take turns.
fn Spot.has_left(edit self, heard: Reading, margin: Margin) -> Bool {
  claim self == Spot { ..old self, steps_changed: @steps_changed, motion: @motion }
  claim every side: Side {
    if (old self).is_held_by(side, margin) and is_close(heard.on(side), @calm.on(side), margin) {
      @motion == 0 and not result
    }
  }

  claim every side: Side {
    every level: Decibels? {
      if (old self).is_steady_at(heard, side, level, margin) { @motion == 0 and not result }
    }
  }

  if heard.count_changes(@latest, half(margin)) == 0 {
    @steps_changed = 0
    @motion = 0
    return false
  }

  @steps_changed += 1
  slack = @slack(margin)
  var change = min(heard.lesser_distance(@latest, slack * 2), slack * 3)
  if @shifts.explained() is some(levels) {
    change = min(change, heard.lesser_distance(levels, slack * 2))
  }

  @motion = max(@motion + change - slack, 0)
  @motion >= slack * 4
}

pub type Parking {
  windows: [Reading; 4] = [Reading {}; 4],  // The last few, end to end. The latest is first.
  steps: Size = 0,
  pub readonly spot: Spot? = none,
}

// Whether the item is parked, with no sign of moving, and this side has kept to its calm level.
pub spec fn Parking.is_held_by(self, side: Side, margin: Margin) -> Bool {
  spot = @spot else return false
  spot.is_held_by(side, margin)
    and is_close(@windows[0].on(side), spot.calm.on(side), margin)
    and is_close(@windows[1].on(side), spot.calm.on(side), margin)
}

spec fn Spot.is_held_by(self, side: Side, margin: Margin) -> Bool {
  @motion == 0
    and is_close(@latest.on(side), @calm.on(side), margin)
    and (@latest == @calm or not @latest.is_even(margin))
}

pub spec fn Parking.calm_level(self, side: Side) -> Decibels? { @spot?.calm.on(side) }

// Whether the item is parked, and this side hears it at its calm level.
pub spec fn Parking.is_calm(self, signals: Signals, side: Side, margin: Margin) -> Bool {
  @spot is some(spot) and is_close(signals.on(side).level(), spot.calm.on(side), margin)
}

// Whether both sides do, and the tag is heard at all.
pub spec fn Parking.is_back(self, signals: Signals, margin: Margin) -> Bool {
  @is_calm(signals, :inside, margin)
    and @is_calm(signals, :outside, margin)
    and (signals.inside.level() is not none or signals.outside.level() is not none)
}

// Whether the item is parked, and nothing is remembered of any change since.
pub spec fn Parking.is_as_it_was(self) -> Bool {
  spot = @spot else return false
  shifts = Shifts.new(spot.calm)
  spot == Spot { ..spot, latest: spot.calm, shifts, steps_changed: 0, motion: 0 }
}

pub fn Parking.new() -> Parking { Parking {} }

// Parks an item whose signals have held steady, and follows them until it leaves. An item whose
// crossing is still settling may only have paused, so it leaves as soon as both of them change.
pub fn Parking.end_step(edit self, signals: Signals, is_settling: Bool, margin: Margin) -> Status {
  // While one side keeps to its calm level, the item stays parked, whatever the other side hears.
  claim every side: Side {
    if (old self).is_held_by(side, margin) and (old self).is_calm(signals, side, margin) {
      @is_held_by(side, margin) and @calm_signals() == (old self).calm_signals()
    }
  }

  // So it does while one side keeps to the level at which overlapping disturbances have left it.
  claim every side: Side {
    every level: Decibels? {
      if (old self).is_held_at(side, level, margin)
          and is_very_close(signals.on(side).level(), level, margin) {
        @is_held_at(side, level, margin) and @calm_signals() == (old self).calm_signals()
      }
    }
  }

  // Once both sides are back, the disturbance is over.
  claim if (old self).is_back(signals, margin) { result is :calm and @is_as_it_was() }

  heard = signals.reading()
  steady = @steady_reading(heard, is_settling, margin)
  if @spot is none and steady is some(calm) { @spot = Spot.new(calm, signals) }

  edit spot = @spot else return :not_parked
  thresholds = Thresholds.new(signals.noise.reach(), margin)
  has_shifted = spot.shifts.end_step(heard, spot.calm, thresholds)

  // Reads that stop on both sides at once, as at the end of a log, don't show that anything moved.
  if heard.count_heard() == 0 { return :disturbed }

  status = spot.status(heard, steady, has_shifted, margin)
  spot.forget_what_has_passed(status, heard, margin)
  if status is not :calm and steady is some(reading) { spot.note_steady(reading, margin) }

  is_moving_on = is_settling and spot.have_both_changed(heard, thresholds, margin)
  if spot.has_left(heard, margin) or is_moving_on {
    @spot = none
    return :not_parked
  }

  status
}

// At the end of each window, returns what's being heard, if the last few were alike.
fn Parking.steady_reading(
  edit self,
  heard: Reading,
  is_settling: Bool,
  margin: Margin,
) -> Reading? {
  claim @spot == old @spot
  claim every side: Side {
    if (old self).is_held_by(side, margin)
        and @spot is some(spot)
        and is_close(heard.on(side), spot.calm.on(side), margin) {
      @is_held_by(side, margin)
        and if result is some(steady) {
          is_close(steady.on(side), spot.calm.on(side), margin)
        } else {
          true
        }
    }
  }

  @steps += 1
  if @steps % steps_in_window != 0 { return none }
  @windows = [heard, @windows[0], @windows[1], @windows[2]]

  // It takes longer on the way through the door, so that a creeping cart isn't taken as parked.
  count = if is_settling or heard.is_even(margin) { 4 } else { 3 }
  if not @windows[..count].all(window => heard.is_like(window, margin)) { return none }

  // Nor may the end of a move, in the oldest window, put it in the doorway when it's just outside.
  mean = Reading.mean(@windows[..3])
  is_skewed = count == 3
    and mean.is_even(margin)
    and heard.count_changes(@windows[1], quarter(margin)) == 0
    and heard.count_changes(@windows[2], half(margin)) > 0
  if is_skewed { none } else { mean }
}

// Returns the item's signals as they'd be with no noise and no disturbance, if it's parked.
pub fn Parking.calm_signals(self) -> read Signals? {
  if @spot is some(spot) { spot.signals } else { none }
}
