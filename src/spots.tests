// Generates parked linen: where it stands, how it got there and what disturbs it.
import ./helpers { UpToFour }
import ./reads { Decibels, Side, Strength }
import ./stretches { Stretch, near }

pub type Level = Int where -80 <= it <= -35
pub type Steps = Int where 1 <= it <= 120
pub type Seconds = Int where 1 <= it <= 90

pub fn strength_of(level: Int?) -> Strength? { level.map(whole => Decibels(whole)) }

// Takes a generated number of steps, and the levels inside and outside.
pub fn stretch_of(drawn: (Int, Int?, Int?)) -> Stretch {
  Stretch { steps: drawn.0, inside: strength_of(drawn.1), outside: strength_of(drawn.2) }
}

// Steps let a change come at any point of a window, and seconds let it last long.
pub type Length = steps(Steps) | seconds(Seconds)

fn steps_in(length: Length?) -> Int {
  match length {
    some(:steps(steps)) => steps
    some(:seconds(seconds)) => seconds * 4
    none => 0
  }
}

pub type Moments = Int where 1 <= it <= 2  // In steps.

pub type Arrival =
  | already_there
  | quickly(UpToFour<(Moments, Level?, Level?)>)
  | wheeled_up
  | wheeled_from(Side)
  | from_spot(steps: Steps, inside_is_nearer: Bool, outside_is_nearer: Bool)

// The item stands here for five seconds, and then for `extra` more, before anything happens.
pub data Spot { inside: Level?, outside: Level?, arrival: Arrival, extra: Length? }
  where inside is not none or outside is not none  // Or else it isn't at the door at all.

// One side's signal goes through these levels. It's then back for two seconds, and `after` more.
pub data Disturbance { side: Side, levels: List<(Level?, Length)>, after: Length? }

pub fn Spot.stretch(self, steps: Int, weaker_by: Int = 0) -> Stretch {
  stretch_of(
    (steps, @inside.map(level => level - weaker_by), @outside.map(level => level - weaker_by))
  )
}

fn Spot.arriving(self) -> List<Stretch> {
  match @arrival {
    :already_there => []
    :quickly(levels) => levels.map(drawn => stretch_of(drawn))
    :wheeled_up => [@stretch(8, weaker_by: 15), @stretch(8, weaker_by: 8)]
    :wheeled_from(side) => [near(side, 2s)]
    :from_spot(steps, inside_is_nearer, outside_is_nearer) => [
      stretch_of(
        (steps, far_from(@inside, inside_is_nearer), far_from(@outside, outside_is_nearer))
      ),
    ]
  }
}

fn far_from(level: Level?, is_nearer: Bool) -> Level? {
  heard = level else return if is_nearer { -40 } else { -70 }
  Level.of(if is_nearer { heard + 20 } else { heard - 20 })
}

// Returns what's heard of an item at this spot with the disturbances, and without them. The last
// stretch is the one after the last disturbance has passed.
pub fn Spot.stretches(self, disturbances: [Disturbance]) -> (List<Stretch>, List<Stretch>) {
  var calm = @arriving() + [@stretch(20 + steps_in(@extra))]
  var disturbed = copy calm
  for disturbance in disturbances {
    for (level, length) in disturbance.levels {
      still = @stretch(steps_in(length))
      calm.push(still)
      disturbed.push(still.with_level(disturbance.side, strength_of(level)))
    }

    back = @stretch(8 + steps_in(disturbance.after))
    calm.push(back)
    disturbed.push(back)
  }

  (disturbed, calm)
}
