// Measures how noisy a tag's reads are.
//
// A move or a disturbance takes a signal one way, but noise takes it up and down. So this only
// counts how far each step's level turns back on the one before.
import ./reads { Decibels, Margin, Side }

// The average is of about this many steps' levels.
const memory = 64

// A side's latest level, and how far that was above the one before.
data Trail { level: Decibels, rise: Decibels }

pub type Noise {
  trails: [Trail?; 2] = [none; 2],  // By side.
  turn_back: Decibels = 0,          // The average.
  count: Size = 0,
}

pub fn Noise.new() -> Noise { Noise {} }

// Takes one side's level for a step in which it read the tag.
pub fn Noise.hear(edit self, side: Side, level: Decibels, margin: Margin) {
  last = @trails[Int(side)] else Trail { level, rise: 0 }
  rise = level - last.level
  @trails[Int(side)] = Trail { level, rise }

  is_turn = (rise < 0) != (last.rise < 0)
  turn_back = if is_turn { min(min(rise.abs(), last.rise.abs()), margin) } else { 0 }
  @count = min(@count + 1, memory)
  @turn_back += (turn_back - @turn_back).div(@count, :half_even)
}

// How far it may take a window's level. That's about four standard deviations.
pub fn Noise.reach(self) -> Decibels { @turn_back * 6 }

test "a move or a disturbance isn't noise, but wavering is" {
  (levels, reach): (List<Decibels>, Decibels) =
    each(([-60, -57, -54, -50], 0), ([-50, -70, -70, -50], 0), ([-50, -48, -50, -48], 6))
  var noise = Noise.new()
  for level in levels { noise.hear(:inside, level, margin: 6) }
  expect (noise.reach() - reach).abs() < 0.1
}
