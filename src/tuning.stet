// The thresholds by which reads are judged. Each is an option.
import ./reads { Decibels, Margin, Strength }
import ./signal

pub type Wait = Duration where 1s <= it <= 1h, "must be from 1s to 1h"

pub data Tuning {
  strong: Strength = -65,  // Anything weaker is too far from the antenna to show where it is.
  margin: Margin = 6,      // Any smaller difference in strength may be noise.
  settle: Wait = 5s,       // An item that's back sooner than this has turned back.
  silence: Wait = 10s,     // An item that isn't heard for this long has left the door.
}

// How long after its time a crossing is confirmed, unless it's a fetch's. It's dated half a
// window before its wait began, and the wait is rounded up to whole steps.
pub fn Tuning.delay(self) -> Duration { @settle.round_up(signal.step) + signal.window / 2 }

// Whether a level is clearly below a mark. Silence is below everything.
pub fn is_below(level: Decibels?, mark: Decibels, tuning: Tuning) -> Bool {
  heard = level else return true
  heard + tuning.margin <= mark
}
