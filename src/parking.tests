// Rule 3 in NOTES.md, with any options, signals that waver, and changes that come at any step.
import random
import ./helpers { UpToEight, UpToFour }
import ./place { Passage }
import ./reads { Side, Strength }
import ./spells { Sample }
import ./track { Track }
import ./tuning { Tuning }

type Level = Int where -80 <= it <= -35
type Steps = Int where 1 <= it <= 120

data Options { strong: Level, margin_tenths: MarginTenths, settle_ms: SettleMs }
type MarginTenths = Int where 5 <= it <= 200
type SettleMs = Int where 1000 <= it <= 30_000

fn Options.tuning(self) -> Tuning {
  Tuning {
    strong: Decibels(@strong),
    margin: Decibels.units(@margin_tenths * 10),
    settle: Duration.from_ms(@settle_ms),
  }
}

// So many steps in which each side hears the tag at about this level, or doesn't hear it.
data Stretch { steps: Steps, inside: Level?, outside: Level? }

fn Stretch.on(self, side: Side) -> Level? {
  if side is :inside { @inside } else { @outside }
}

fn Stretch.with_level(self, side: Side, level: Level?) -> Stretch {
  match side {
    :inside => Stretch { ..self, inside: level }
    :outside => Stretch { ..self, outside: level }
  }
}

// One side's signal goes through these levels, and is then back for `steps_after` more than 2s.
data Disturbance { side: Side, levels: UpToFour<(Level?, Steps)>, steps_after: Steps }

// The first signals to hold steady are taken for the item's own (README.md, "The limit"). So an
// item either arrives too quickly to be parked on the way, or by a move that changes both of its
// signals.
type Arrival =
  | quickly(Brief)
  | from_spot(steps: Steps, inside_is_nearer: Bool, outside_is_nearer: Bool)

type Brief = UpToFour<(Moments, Level?, Level?)>
type Moments = Int where 1 <= it <= 2

// How an item arrives, then where it's parked and how that's disturbed, and then whatever
// else is heard.
data Story {
  arrival: Arrival,
  spot: Stretch,
  disturbances: UpToFour<Disturbance>,
  afterwards: UpToFour<Stretch>,
}
  where spot.inside is not none or spot.outside is not none  // Or it isn't at the door at all.

fn Arrival.stretches(self, spot: Stretch) -> List<Stretch> {
  match self {
    :quickly(levels) => levels.map(((steps, inside, outside)) => Stretch { steps, inside, outside })
    :from_spot(steps, inside_is_nearer, outside_is_nearer) => [
      Stretch {
        steps,
        inside: far_from(spot.inside, inside_is_nearer),
        outside: far_from(spot.outside, outside_is_nearer),
      },
    ]
  }
}

fn far_from(level: Level?, is_nearer: Bool) -> Level? {
  heard = level else return if is_nearer { -40 } else { -70 }
  Level.of(if is_nearer { heard + 20 } else { heard - 20 })
}

// Returns all that comes before `afterwards`, with the disturbances or without them.
fn Story.stay(self, is_disturbed: Bool) -> List<Stretch> {
  var stretches = @arrival.stretches(@spot) + [Stretch { ..@spot, steps: 20 }, @spot]
  for disturbance in @disturbances {
    for (level, steps) in disturbance.levels {
      calm = Stretch { ..@spot, steps }
      stretches.push(if is_disturbed { calm.with_level(disturbance.side, level) } else { calm })
    }

    stretches.push(Stretch { ..@spot, steps: 8 })
    stretches.push(Stretch { ..@spot, steps: disturbance.steps_after })
  }

  stretches
}

// Plays the stretches, and then silence. With a seed, each read is off by up to an eighth of the
// margin.
fn passages(stretches: [Stretch], tuning: Tuning, seed: u8?) -> List<Passage> {
  var now = Moment.epoch(), rng = random.new(seed else 0), crossings = List<Passage>()
  var track = Track.new(now, tuning.margin)
  most = if seed is none { 0 } else { (tuning.margin.units - 1) / 8 }
  silence = Stretch { steps: 120, inside: none, outside: none }
  for stretch in stretches + [silence, silence, silence] {
    for _ in 0..stretch.steps {
      for side in Side.all {
        noise = Decibels.units(rng.below(2 * most + 1) - most)
        if stretch.on(side) is some(level) {
          track.hear(now, side, Sample { time: now, strength: Decibels(level) + noise })
        }
      }

      if track.end_step(now, tuning) is some(passage) { crossings.push(passage) }
      now += signal.step
    }
  }

  crossings
}

test "a reflection that has passed doesn't back up a stray read when the item moves off" {
  parked = Stretch { steps: 21, inside: -50, outside: none }
  stretches = [
    Stretch { steps: 2, inside: none, outside: none },
    Stretch { steps: 1, inside: none, outside: -50 },
    parked,
    Stretch { ..parked, steps: 1, outside: -50 },
    Stretch { ..parked, steps: 9 },
    Stretch { steps: 13, inside: -35, outside: none },
    Stretch { steps: 8, inside: -35, outside: -70 },
  ]

  expect passages(stretches, Tuning { settle: 10s }, seed: 0) == []
}

test "two reflections that have passed aren't taken for the reads of a slow antenna" {
  parked = Stretch { steps: 24, inside: none, outside: -50 }
  reflected = Stretch { ..parked, steps: 1, inside: -50 }
  leaving = Stretch { steps: 8, inside: -50, outside: none }
  stretches = [parked, reflected, parked, reflected, parked, leaving]
  expect passages(stretches, Tuning {}, seed: 0).map(passage => passage.to) == [:inside]
}

test "an antenna that joins in again just after its reflection has passed is still a latecomer" {
  parked = Stretch { steps: 20, inside: none, outside: -35 }
  (first, calm) = (Stretch { ..parked, steps: 21 }, Stretch { ..parked, steps: 40 })
  across = Stretch { steps: 7, inside: -35, outside: none }
  later = [parked, across, Stretch { ..parked, steps: 13 }, Stretch { ..across, steps: 4 }]
  tuning = Tuning { strong: -35, margin: 0.5, settle: 1s }
  expect passages([first, calm.with_level(:inside, -35)] + later, tuning, seed: none)
    == passages([first, calm] + later, tuning, seed: none)
}

test "a disturbance of parked linen changes no crossing, then or later" (
  story: Story,
  options: Options,
  seed: u8,
) {
  tuning = options.tuning()
  (disturbed, calm) = (story.stay(is_disturbed: true), story.stay(is_disturbed: false))
  expect passages(disturbed + story.afterwards, tuning, seed)
    == passages(calm + story.afterwards, tuning, seed)

  // The log may also end before the last one has passed.
  if not story.disturbances.is_empty() {
    end = calm.size - 2
    expect passages(disturbed[..end], tuning, seed) == passages(calm[..end], tuning, seed)
  }
}

// One side's signal suddenly goes to this level. Nothing else changes for five seconds, and then
// for `steps_after` more.
data Jump { side: Side, level: Level?, steps_after: Steps? }

fn Jump.from(self, before: Stretch) -> Stretch {
  Stretch { ..before.with_level(@side, @level), steps: 20 }
}

// Returns the stretches of these jumps from a spot, and of two more that end at `last`. It leaves
// out a jump of less than `least`, and one after which the door wouldn't hear the tag.
fn jumping(spot: Stretch, jumps: [Jump], last: Stretch, least: Decibels) -> List<Stretch> {
  var stretches = List<Stretch>(), now = spot
  for jump in jumps {
    next = jump.from(now)
    is_small = (now.on(jump.side), jump.level) is (some(from), some(to))
      and Decibels((to - from).abs()) < least
    if is_small or (next.inside is none and next.outside is none) { continue }
    now = next
    stretches.push(now)
    if jump.steps_after is some(steps) { stretches.push(Stretch { ..now, steps }) }
  }

  for side in Side.all.sorted_by(side => last.on(side) is none) {
    now = Jump { side, level: last.on(side), steps_after: none }.from(now)
    stretches.push(now)
  }

  stretches
}

fn held_through(stretches: [Stretch], spot: Stretch) -> List<Stretch> {
  stretches.map(stretch => Stretch { ..spot, steps: stretch.steps })
}

test "disturbances whose changes are five seconds apart change no crossing, then or later" (
  story: Story,
  jumps: UpToEight<Jump>,
  options: Options,
  seed: u8?,
) {
  // Half the margin is a sudden change. Wavering can take a quarter off that.
  tuning = options.tuning()
  least = (tuning.margin * if seed is none { 2 } else { 3 }).div(4, :ceiling)
  parked = story.stay(is_disturbed: false)
  disturbed = jumping(story.spot, jumps, story.spot, least)
  calm = held_through(disturbed, story.spot)
  expect passages(parked + disturbed + story.afterwards, tuning, seed)
    == passages(parked + calm + story.afterwards, tuning, seed)

  // The log may also end before they've passed.
  end = disturbed.size - 2
  expect passages(parked + disturbed[..end], tuning, seed)
    == passages(parked + calm[..end], tuning, seed)
}

test "a second disturbance that's just beginning doesn't undo a crossing that's still settling" {
  spot = Stretch { steps: 22, inside: -41, outside: none }
  stretches = [
    Stretch { steps: 5, inside: -61, outside: -40 },
    spot,
    Stretch { steps: 20, inside: -41, outside: -35 },
    Stretch { steps: 20, inside: -35, outside: -35 },
  ]

  crossings = passages(stretches, Tuning { strong: -41, margin: 2.8, settle: 9501ms }, seed: 2)
  expect crossings == [Passage { time: Moment.epoch() + 1500ms, to: :inside }]
}

fn expect_exit_beside_cart(jumps: [Jump], outside: Level) {
  spot = Stretch { steps: 24, inside: -50, outside: -62 }
  disturbed = jumping(spot, jumps, spot.with_level(:outside, outside), least: 3)
  leaving = [
    Stretch { steps: 4, inside: -45, outside: -52 },
    Stretch { steps: 4, inside: -52, outside: -45 },
    Stretch { steps: 8, inside: -62, outside: -50 },
  ]

  crossings = passages([spot] + disturbed + leaving, Tuning {}, seed: none)
  left = Moment.epoch() + signal.step * (spot.steps + disturbed.sum(stretch => stretch.steps))
  expect crossings == [Passage { time: left + 1250ms, to: :outside }]
}

test "nor do they lose or move the exit of linen that has a steel cart beside it for good" (
  jumps: UpToEight<Jump>,
) {
  expect_exit_beside_cart(jumps, outside: each(-58, -53, -50, -48))
}

test "even if the last of them fade by too little to be a sudden change" {
  levels: List<(Side, Level?)> = [(:outside, -46), (:inside, none), (:inside, -52)]
  jumps = levels.map(((side, level)) => Jump { side, level, steps_after: none })
  expect_exit_beside_cart(jumps, outside: -48)
}

// Each stage changes both signals within three seconds, so it's no disturbance.
test "a cart that's shuffled through in stages crosses" {
  (fade, rise) = (each(2, 3, 4, 6), each(2, 3, 4, 6))
  (lag, pause) = (each(0, 4, 12), each(12, 24, 80))
  var now = Stretch { steps: 80, inside: -50, outside: -62 }
  var stretches: List<Stretch> = [now]
  for stage in 1..=12 / min(fade, rise) {
    now = now.with_level(:inside, max(-50 - fade * stage, -80))
    if lag > 0 { stretches.push(Stretch { ..now, steps: lag }) }
    now = now.with_level(:outside, min(-62 + rise * stage, -35))
    stretches.push(Stretch { ..now, steps: pause })
  }

  expect passages(stretches, Tuning {}, seed: none).map(passage => passage.to) == [:outside]
}

test "the end of a move isn't taken for the calm level of linen that stops near the threshold" {
  parked = Stretch { steps: 23, inside: -66, outside: -65 }
  stretches = [
    Stretch { steps: 1, inside: none, outside: none },
    Stretch { steps: 1, inside: -35, outside: none },
    Stretch { steps: 2, inside: -80, outside: none },
    parked,
    Stretch { ..parked, steps: 2, outside: none },
    Stretch { ..parked, steps: 13, outside: -35 },
    Stretch { ..parked, steps: 9 },
  ]

  expect passages(stretches, Tuning { strong: -36, margin: 0.8, settle: 1s }, seed: 0) == []
}
