// Tells when an antenna has stopped reading a tag, and isn't just between reads.

// It has stopped once it's silent for this many times its average interval, within these limits.
const intervals_to_stop = 5
const fewest_steps = 20
const most_steps = 120

// One antenna's reads since it last stopped. An interval is from a step with a read to the next.
data Intervals { count: Size = 0, total_steps: Size = 0, open_steps: Size = 1 }

pub type Streak { intervals: Intervals? = none }

pub fn Streak.new() -> Streak { Streak {} }

pub fn Streak.is_going(self) -> Bool { @intervals is not none }

const long_intervals = 4
const long_steps = 16

// Whether it has had five reads, over four seconds or more.
pub fn Streak.is_long(self) -> Bool {
  @intervals is some(intervals)
    and intervals.count >= long_intervals
    and intervals.total_steps >= long_steps
}

const pause_steps = 16

// Whether the tag has gone unread for four seconds.
pub fn Streak.has_paused(self) -> Bool {
  @intervals.map(intervals => intervals.open_steps > pause_steps) else true
}

pub fn Streak.end_step(edit self, is_heard: Bool) {
  intervals = @intervals else {
    if is_heard { @intervals = Intervals {} }
    return
  }

  if is_heard {
    @intervals = Intervals {
      count: intervals.count + 1,
      total_steps: intervals.total_steps + intervals.open_steps,
    }

    return
  }

  open_steps = intervals.open_steps + 1
  is_overlong = intervals.count > 0
    and open_steps * intervals.count >= intervals.total_steps * intervals_to_stop
  has_stopped = open_steps >= if is_overlong { fewest_steps } else { most_steps }
  @intervals = if has_stopped { none } else { Intervals { ..intervals, open_steps } }
}

test "an antenna has stopped after five times its average interval, but from 5 to 30 seconds" {
  (reads, apart, silence) = each((9, 1, 20), (9, 4, 20), (9, 8, 40), (9, 100, 120), (1, 1, 120))
  var streak = Streak.new(), steps_going = 0
  last = (reads - 1) * apart
  for step in 0..last + 300 {
    streak.end_step(is_heard: step <= last and step % apart == 0)
    if streak.is_going() { steps_going += 1 }
  }

  expect steps_going == last + silence - 1
}
