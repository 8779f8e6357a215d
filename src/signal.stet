// Smooths one antenna's reads of one tag. Single reads are noisy, and a reader's antennas take
// turns, so the two sides are only compared by their averages over the last second.
import ./baseline { Baseline }
import ./noise { Noise }
import ./reads { Decibels, Margin, Side, Strength }
import ./streak { Streak }

// Time moves in steps, and each tag is looked at once after each step.
pub const step = 250ms
pub const steps_in_window = 4
pub const window = step * steps_in_window

// A Moment stops at the end of its range, and a step there would take no time. This is thousands of
// years short of that, and thousands after the last time that a log can hold.
pub const end_of_time = Moment.from_seconds(400_000_000_000)

// Some reads, of which only the average is needed.
pub data Average { total: Decibels = 0, count: Size = 0 }

// One read at this level, or no reads.
pub fn Average.of(level: Decibels?) -> Average {
  level.map(total => Average { total, count: 1 }) else Average {}
}

pub fn Average.plus(self, other: Average) -> Average {
  Average { total: @total + other.total, count: @count + other.count }
}

// Returns none if there were no reads.
pub fn Average.level(self) -> Decibels? {
  if @count == 0 { none } else { @total.div(@count, :half_even) }
}

pub type Signal {
  // The current one is first.
  pub readonly steps: [Average; steps_in_window] = [Average {}; steps_in_window],
  pub readonly read_count: Size = 0,
  pub readonly weakest: Decibels = 0,  // Of the current step's reads.
}

pub fn Signal.new() -> Signal { Signal {} }

pub fn Signal.hear(edit self, strength: Strength) {
  @steps[0] = @steps[0].plus(Average { total: strength, count: 1 })
  @read_count += 1
  @weakest = min(@weakest, strength)
}

pub fn Signal.current_step(self) -> Average { @steps[0] }

// Counts the window's earlier steps in which the tag was heard.
pub fn Signal.earlier_steps_heard(self) -> Size { @steps[1..].count(average => average.count > 0) }

pub fn Signal.in_window(self) -> Average {
  var all = Average {}
  for average in @steps { all = all.plus(average) }
  all
}

// Returns the average strength in the window, or none if nothing was heard in it.
pub fn Signal.level(self) -> Decibels? { @in_window().level() }

// Returns a signal in which each step of the window has heard this level, or silence.
pub fn Signal.held_at(level: Decibels?, read_count: Size) -> Signal {
  claim result.read_count == read_count

  Signal { steps: [Average.of(level); steps_in_window], read_count, weakest: level else 0 }
}

// Stops counting the reads after the first `count`.
fn Signal.discount_after(edit self, count: Size) { @read_count = min(@read_count, count) }

pub fn Signal.start_step(edit self) {
  for index in reverse 1..steps_in_window { @steps[index] = @steps[index - 1] }
  @steps[0] = Average {}
  @weakest = 0
}

// What a door's two antennas hear of one tag.
pub data Signals {
  inside: Signal = Signal.new(),
  outside: Signal = Signal.new(),
  baseline: Baseline = Baseline.new(),
  with_disturbances: Baseline = Baseline.new(),  // The same, with only reflections forgotten.
  noise: Noise = Noise.new(),
  streaks: [Streak; 2] = [Streak.new(); 2],  // By side.
  alone: Streak = Streak.new(),              // Of the reads since both streaks were last going.
  // An antenna that only began to read the tag long after the other, and hasn't stopped. It may be
  // reading it seldom, or hearing a reflection.
  latecomer: Side? = none,
}

pub fn Signals.on(self, side: Side) -> edit Signal {
  match side {
    :inside => @inside
    :outside => @outside
  }
}

pub spec fn Signals.is_unmoved(self) -> Bool {
  @baseline.is_unmoved() and @with_disturbances.is_unmoved() and @latecomer is none
}

// Whether each side has heard the tag at about its usual strength in this step, or not at all.
pub spec fn Signals.are_as_usual(self, margin: Margin) -> Bool {
  every side: Side {
    @baseline.expects(side, @on(side).current_step().level(), margin)
      and @with_disturbances.expects(side, @on(side).current_step().level(), margin)
  }
}

// Adds the current step's reads to the baselines.
pub fn Signals.update_baselines(edit self, margin: Margin) {
  claim @inside == old @inside and @outside == old @outside
  claim if (old self).is_unmoved() and (old self).are_as_usual(margin) { @is_unmoved() }

  @follow_streaks()
  for side in Side.all {
    level = @on(side).current_step().level() else continue
    ends_gap = @on(side).earlier_steps_heard() == 0
    @baseline.hear(side, level, ends_gap, margin)
    @with_disturbances.hear(side, level, ends_gap, margin)
    @noise.hear(side, level, margin)
  }
}

// Once a latecomer stops, its reads were a reflection, however many there were.
fn Signals.follow_streaks(edit self) {
  for side in Side.all {
    is_heard = @on(side).current_step().count > 0
    is_new = is_heard and not @streaks[Int(side)].is_going()
    if is_new and @alone.is_long() and not @baseline.is_known() { @latecomer = side }
    @streaks[Int(side)].end_step(is_heard)
  }

  if @is_read_on_both_sides() {
    @alone = Streak.new()
  } else {
    @alone.end_step(is_heard: Side.all.any(side => @on(side).current_step().count > 0))
  }

  late = @latecomer else return
  if not @streaks[Int(late)].is_going() {
    @latecomer = none
    @baseline.forget(late)
    @with_disturbances.forget(late)
    @alone = @streaks[Int(late.opposite())]
  } else if @streaks[Int(late.opposite())].has_paused() {
    @latecomer = none  // The tag has moved, or both antennas read it seldom.
  }
}

fn Signals.is_read_on_both_sides(self) -> Bool { @streaks.all(streak => streak.is_going()) }

// Forgets what a disturbance has added to a parked item's signals.
pub fn Signals.forget_disturbance(edit self, calm: Signals) {
  for side in Side.all { @on(side).discount_after(calm.on(side).read_count) }
  if @latecomer is some(side) and calm.on(side).level() is not none { @latecomer = calm.latecomer }

  @baseline = calm.baseline
  if calm.inside.level() is not none and calm.outside.level() is not none {
    @baseline.note_parked()
  } else if @with_disturbances.is_persistent() and @is_read_on_both_sides() {
    // The side that was taken to be silent is only reading the tag seldom.
    @baseline = @with_disturbances
  }
}

test "a level is the average of the last second's reads" {
  var signal = Signal.new()
  expect signal.level() is none

  signal.hear(-50)
  signal.hear(-51)
  for _ in 0..3 { signal.start_step() }
  signal.hear(-70)
  expect signal.level() == -57

  signal.start_step()
  expect signal.level() == -70

  for _ in 0..3 { signal.start_step() }
  expect signal.level() is none and signal.read_count == 3
}
