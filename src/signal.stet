// Smooths one antenna's reads of one tag. Single reads are noisy, and a reader's antennas take
// turns, so the two sides are only compared by their averages over the last second.
import ./reads { Decibels, Strength }

// Time moves in steps, and each tag is looked at once after each step.
pub const step = 250ms
pub const steps_in_window = 4
pub const window = step * steps_in_window

// A Moment stops at the end of its range, and a step there would take no time. This is thousands of
// years short of that, and thousands after the last time that a log can hold.
pub const end_of_time = Moment.from_seconds(400_000_000_000)

// Some reads, of which only the average is needed.
pub data Average { total: Decibels = 0, count: Size = 0 }

// One read at this level, or no reads.
pub fn Average.of(level: Decibels?) -> Average {
  level.map(total => Average { total, count: 1 }) else Average {}
}

pub fn Average.plus(self, other: Average) -> Average {
  Average { total: @total + other.total, count: @count + other.count }
}

// Returns none if there were no reads.
pub fn Average.level(self) -> Decibels? {
  if @count == 0 { none } else { @total.div(@count, :half_even) }
}

pub type Signal {
  // The current one is first.
  pub readonly steps: [Average; steps_in_window] = [Average {}; steps_in_window],
  pub readonly read_count: Size = 0,
  pub readonly weakest: Decibels = 0,  // Of the current step's reads.
}

pub fn Signal.new() -> Signal { Signal {} }

pub fn Signal.hear(edit self, strength: Strength) {
  @steps[0] = @steps[0].plus(Average { total: strength, count: 1 })
  @read_count += 1
  @weakest = min(@weakest, strength)
}

pub fn Signal.current_step(self) -> Average { @steps[0] }

// Counts the window's earlier steps in which the tag was heard.
pub fn Signal.earlier_steps_heard(self) -> Size { @steps[1..].count(average => average.count > 0) }

pub fn Signal.in_window(self) -> Average {
  var all = Average {}
  for average in @steps { all = all.plus(average) }
  all
}

// Returns the average strength in the window, or none if nothing was heard in it.
pub fn Signal.level(self) -> Decibels? { @in_window().level() }

// Returns a signal in which each step of the window has heard this level, or silence.
pub fn Signal.held_at(level: Decibels?, read_count: Size) -> Signal {
  claim result.read_count == read_count

  Signal { steps: [Average.of(level); steps_in_window], read_count, weakest: level else 0 }
}

// Stops counting the reads after the first `count`.
pub fn Signal.discount_after(edit self, count: Size) { @read_count = min(@read_count, count) }

pub fn Signal.start_step(edit self) {
  for index in reverse 1..steps_in_window { @steps[index] = @steps[index - 1] }
  @steps[0] = Average {}
  @weakest = 0
}

test "a level is the average of the last second's reads" {
  var signal = Signal.new()
  expect signal.level() is none

  signal.hear(-50)
  signal.hear(-51)
  for _ in 0..3 { signal.start_step() }
  signal.hear(-70)
  expect signal.level() == -57

  signal.start_step()
  expect signal.level() == -70

  for _ in 0..3 { signal.start_step() }
  expect signal.level() is none and signal.read_count == 3
}
