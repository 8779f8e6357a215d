// Follows the changes in a parked item's signals that come while it's already disturbed.
//
// Both signals may then be far from their calm levels, though the item hasn't moved. But a sudden
// change in one is still a disturbance if the other holds steady. So motion also has to show
// against the levels from just before that change, and then against those that it ends at.
part of parking

// How far a level has to go for that not to be noise. Each is larger if the reads are noisy.
data Thresholds {
  shift: Decibels,  // From the calm level, or from one window to a later one.
  jump: Decibels,   // For a change to be sudden, in a second or so.
  stir: Decibels,   // For the other side not to have held steady, in any one step of a change.
}

fn Thresholds.new(noise: Decibels, margin: Margin) -> Thresholds {
  Thresholds {
    shift: noise.clamp(quarter(margin), margin),
    jump: noise.clamp(half(margin), margin),
    stir: noise.clamp(quarter(margin), margin + half(margin)),
  }
}

// A change is followed for this many steps. That's long enough for three whole windows at its new
// level, and it's over before one that comes five seconds later.
const change_steps = 15

// A short silence may be a gap, so a side has only stirred once one has lasted this many steps.
const gap_steps = 4

type Course = steady(silent_steps: Size) | stirred

// A sudden change, while it isn't yet known whether the other side will hold steady.
type Change {
  before: Reading,
  courses: [Course; 2] = [:steady(0); 2],  // By side.
  steps: Size = 0,
}

fn Change.follow(edit self, heard: Reading, least: Decibels) {
  @steps += 1
  for side in Side.all {
    :steady(silent_steps) = @courses[Int(side)] else continue
    @courses[Int(side)] = if distance(heard.on(side), @before.on(side), least) < least {
      :steady(0)
    } else if heard.on(side) is none and silent_steps + 1 < gap_steps {
      :steady(silent_steps + 1)
    } else {
      :stirred
    }
  }
}

fn Change.is_move(self) -> Bool { @courses.all(course => course is :stirred) }

// Whether one side has stayed changed, and by far more than the other. Noise can hide a move from
// `follow`, but less so from an average of several windows.
fn Change.is_one_sided(self, after: Reading, least: Decibels) -> Bool {
  inside = distance(after.inside, @before.inside, least * 2)
  outside = distance(after.outside, @before.outside, least * 2)
  max(inside, outside) >= least and min(inside, outside) * 4 < max(inside, outside)
}

// The oldest reading that's kept is of a window that began five seconds ago.
const kept_steps = 17

type Shifts {
  readings: [Reading; kept_steps],  // A ring. It has the calm levels until those were left.
  newest: Size = 0,                 // Its place in the ring, counting each time round.
  shifted: Reading? = none,         // Where the latest disturbance left the levels.
  change: Change? = none,
}

fn Shifts.new(calm: Reading) -> Shifts { Shifts { readings: [calm; kept_steps] } }

fn Shifts.ago(self, steps: Size) -> Reading { @readings[(@newest - steps).floor_mod(kept_steps)] }

fn Shifts.five_seconds_ago(self) -> Reading { @ago(kept_steps - 1) }

// Returns three windows, end to end. The latest ended so many steps ago.
fn Shifts.windows(self, steps: Size) -> [Reading; 3] {
  [@ago(steps), @ago(steps + steps_in_window), @ago(steps + steps_in_window * 2)]
}

// Returns the levels that disturbances account for, if they do.
fn Shifts.explained(self) -> Reading? {
  change = @change else return @shifted
  if change.is_move() { none } else { change.before }
}

// Returns whether a change has just turned out to be a disturbance.
fn Shifts.end_step(edit self, heard: Reading, calm: Reading, thresholds: Thresholds) -> Bool {
  claim every side: Side {
    every level: Decibels? {
      every margin: Margin {
        if (old self).is_held_at(side, level, margin)
            and is_very_close(heard.on(side), level, margin)
            and thresholds.stir >= quarter(margin) {
          @is_held_at(side, level, margin)
        }
      }
    }
  }

  // Silence on both sides is a break in the reads, unless one of them was blocked first.
  if heard.count_heard() == 0 and @five_seconds_ago().count_heard() >= calm.count_heard() {
    return false
  }

  @newest += 1
  @readings[@newest % kept_steps] = heard
  var change = @change else (@new_change(heard, calm, thresholds) else return false)
  change.follow(heard, thresholds.stir)
  if change.steps < change_steps {
    @change = change
    return false
  }

  @change = none
  after = Reading.mean(@windows(0))
  if change.is_move() {
    @shifted = none
  } else if change.is_one_sided(after, thresholds.jump) {
    @shifted = after
    return true
  }

  false
}

// Returns the levels that held until a second ago, if they were steady and weren't the calm ones.
fn Shifts.held(self, calm: Reading, least: Decibels) -> Reading? {
  if @ago(steps_in_window).count_changes(@five_seconds_ago(), least) > 0 { return none }
  levels = Reading.mean(@windows(steps_in_window))
  if levels.count_changes(calm, least) == 0 { none } else { levels }
}

fn Shifts.new_change(self, heard: Reading, calm: Reading, thresholds: Thresholds) -> Change? {
  (earlier, least) = (@windows(steps_in_window), thresholds.jump)
  is_sudden = Side.all.any(side => {
    earlier.all(window => distance(heard.on(side), window.on(side), least) >= least)
  })

  if is_sudden { Change { before: try @held(calm, thresholds.shift) } } else { none }
}

// Whether overlapping disturbances have been recognized, and this side has kept to this level since
// then and for five seconds.
spec fn Shifts.is_held_at(self, side: Side, level: Decibels?, margin: Margin) -> Bool {
  shifted = @shifted else return false
  is_very_close(shifted.on(side), level, margin)
    and every reading in @readings { is_very_close(reading.on(side), level, margin) }
    and match @change {
      some(change) => is_very_close(change.before.on(side), level, margin)
        and change.courses[Int(side)] is :steady(_)
      none => true
    }
}

// The same of an item with no sign of moving, and of a level that isn't its calm one.
spec fn Spot.is_held_at(self, side: Side, level: Decibels?, margin: Margin) -> Bool {
  @motion == 0
    and distance(level, @calm.on(side), margin) >= half(margin)
    and @shifts.is_held_at(side, level, margin)
}

// Whether this side is still at that level, in what's now heard.
spec fn Spot.is_steady_at(
  self,
  heard: Reading,
  side: Side,
  level: Decibels?,
  margin: Margin,
) -> Bool {
  @is_held_at(side, level, margin) and is_very_close(heard.on(side), level, margin)
}

pub spec fn Parking.is_held_at(self, side: Side, level: Decibels?, margin: Margin) -> Bool {
  @spot is some(spot) and spot.is_held_at(side, level, margin)
}
