// Rule 3 in NOTES.md, with any options, signals that waver, and changes that come at any step.
import ./helpers { UpToEight, UpToFour }
import ./reads { Strength }
import ./spots { Disturbance, Level, Spot, Steps, strength_of, stretch_of }
import ./stretches { Stretch, passages, play, sides }
import ./tuning { Tuning }

data Options { strong: Level, margin_tenths: MarginTenths, settle_ms: SettleMs }
type MarginTenths = Int where 5 <= it <= 200
type SettleMs = Int where 1000 <= it <= 30_000

fn Options.tuning(self) -> Tuning {
  Tuning {
    strong: Decibels(@strong),
    margin: Decibels.units(@margin_tenths * 10),
    settle: Duration.from_ms(@settle_ms),
  }
}

// Plays the stretches, and then a silence in which even the longest wait runs out.
fn Options.passages(self, stretches: [Stretch], seed: u8?) -> List<(Duration, Side)> {
  play(stretches + [Stretch(90s, none, none)], @tuning(), seed, (_, _) => {}).passages
}

// Where an item is parked and how that's disturbed, and then whatever else is heard.
data Story {
  spot: Spot,
  disturbances: UpToFour<Disturbance>,
  later: UpToFour<(Steps, Level?, Level?)>,
}
  // The first signals to hold steady are taken for the item's own (README.md's limits), and with a
  // wide margin those may be a wheeled item's. So it either arrives too quickly to be parked on the
  // way, or by a move that changes both of its signals.
  where spot.arrival is not :wheeled_up | :wheeled_from(_)

fn Story.afterwards(self) -> List<Stretch> { @later.map(drawn => stretch_of(drawn)) }

test "a reflection that has passed doesn't back up a stray read when the item moves off" {
  parked = Stretch { steps: 21, inside: -50, outside: none }
  stretches = [
    Stretch { steps: 2, inside: none, outside: none },
    Stretch { steps: 1, inside: none, outside: -50 },
    parked,
    Stretch { ..parked, steps: 1, outside: -50 },
    Stretch { ..parked, steps: 9 },
    Stretch { steps: 13, inside: -35, outside: none },
    Stretch { steps: 8, inside: -35, outside: -70 },
  ]

  expect passages(stretches, Tuning { settle: 10s }, seed: 0) == []
}

test "two reflections that have passed aren't taken for the reads of a slow antenna" {
  parked = Stretch { steps: 24, inside: none, outside: -50 }
  reflected = Stretch { ..parked, steps: 1, inside: -50 }
  leaving = Stretch { steps: 8, inside: -50, outside: none }
  stretches = [parked, reflected, parked, reflected, parked, leaving]
  expect sides(stretches, seed: 0) == [:inside]
}

test "an antenna that joins in again just after its reflection has passed is still a latecomer" {
  parked = Stretch { steps: 20, inside: none, outside: -35 }
  (first, calm) = (Stretch { ..parked, steps: 21 }, Stretch { ..parked, steps: 40 })
  across = Stretch { steps: 7, inside: -35, outside: none }
  later = [parked, across, Stretch { ..parked, steps: 13 }, Stretch { ..across, steps: 4 }]
  tuning = Tuning { strong: -35, margin: 0.5, settle: 1s }
  expect passages([first, calm.with_level(:inside, -35)] + later, tuning)
    == passages([first, calm] + later, tuning)
}

test "a disturbance of parked linen changes no crossing, then or later" (
  story: Story,
  options: Options,
  seed: u8,
) {
  (disturbed, calm) = story.spot.stretches(story.disturbances)
  expect options.passages(disturbed + story.afterwards(), seed)
    == options.passages(calm + story.afterwards(), seed)

  // The log may also end before the last one has passed.
  if not story.disturbances.is_empty() {
    end = calm.size - 1
    expect options.passages(disturbed[..end], seed) == options.passages(calm[..end], seed)
  }
}

// One side's signal suddenly goes to this level. Nothing else changes for five seconds, and then
// for `steps_after` more.
data Jump { side: Side, level: Level?, steps_after: Steps? }

fn Jump.from(self, before: Stretch) -> Stretch {
  Stretch { ..before.with_level(@side, strength_of(@level)), steps: 20 }
}

// Returns the stretches of these jumps from a spot, and of two more that end at `last`. It leaves
// out a jump of less than `least`, and one after which the door wouldn't hear the tag.
fn jumping(spot: Stretch, jumps: [Jump], last: Stretch, least: Decibels) -> List<Stretch> {
  var stretches = List<Stretch>(), now = spot
  for jump in jumps {
    next = jump.from(now)
    is_small = (now.on(jump.side), next.on(jump.side)) is (some(from), some(to))
      and (to - from).abs() < least
    if is_small or (next.inside is none and next.outside is none) { continue }
    now = next
    stretches.push(now)
    if jump.steps_after is some(steps) { stretches.push(Stretch { ..now, steps }) }
  }

  for side in Side.all.sorted_by(side => last.on(side) is none) {
    now = Stretch { ..now.with_level(side, last.on(side)), steps: 20 }
    stretches.push(now)
  }

  stretches
}

fn held_through(stretches: [Stretch], spot: Stretch) -> List<Stretch> {
  stretches.map(stretch => Stretch { ..spot, steps: stretch.steps })
}

test "disturbances whose changes are five seconds apart change no crossing, then or later" (
  story: Story,
  jumps: UpToEight<Jump>,
  options: Options,
  seed: u8?,
) {
  // Half the margin is a sudden change. Wavering can take a quarter off that.
  least = (options.tuning().margin * if seed is none { 2 } else { 3 }).div(4, :ceiling)
  (_, parked) = story.spot.stretches(story.disturbances)
  spot = story.spot.stretch(20)
  disturbed = jumping(spot, jumps, spot, least)
  calm = held_through(disturbed, spot)
  expect options.passages(parked + disturbed + story.afterwards(), seed)
    == options.passages(parked + calm + story.afterwards(), seed)

  // The log may also end before they've passed.
  end = disturbed.size - 2
  expect options.passages(parked + disturbed[..end], seed)
    == options.passages(parked + calm[..end], seed)
}

test "a second disturbance that's just beginning doesn't undo a crossing that's still settling" {
  spot = Stretch { steps: 22, inside: -41, outside: none }
  stretches = [
    Stretch { steps: 5, inside: -61, outside: -40 },
    spot,
    Stretch { steps: 20, inside: -41, outside: -35 },
    Stretch { steps: 20, inside: -35, outside: -35 },
  ]

  crossings = passages(stretches, Tuning { strong: -41, margin: 2.8, settle: 9501ms }, seed: 2)
  expect crossings == [(1750ms, :inside)]
}

fn expect_exit_beside_cart(jumps: [Jump], outside: Strength) {
  spot = Stretch { steps: 24, inside: -50, outside: -62 }
  disturbed = jumping(spot, jumps, spot.with_level(:outside, outside), least: 3)
  leaving = [
    Stretch { steps: 4, inside: -45, outside: -52 },
    Stretch { steps: 4, inside: -52, outside: -45 },
    Stretch { steps: 8, inside: -62, outside: -50 },
  ]

  crossings = passages([spot] + disturbed + leaving)
  left = signal.step * (spot.steps + disturbed.sum(stretch => stretch.steps))
  expect crossings == [(left + 1500ms, :outside)]
}

test "disturbances don't lose or move the exit of linen that has a steel cart beside it for good" (
  jumps: UpToEight<Jump>,
) {
  expect_exit_beside_cart(jumps, outside: each(-58, -53, -50, -48))
}

test "linen beside a steel cart exits, even if its last disturbances fade too little to be sudden" {
  levels: List<(Side, Level?)> = [(:outside, -46), (:inside, none), (:inside, -52)]
  jumps = levels.map(((side, level)) => Jump { side, level, steps_after: none })
  expect_exit_beside_cart(jumps, outside: -48)
}

// Each stage changes both signals within three seconds, so it's no disturbance.
test "a cart that's shuffled through in stages crosses" {
  (fade, rise) = (each(2, 3, 4, 6), each(2, 3, 4, 6))
  (lag, pause) = (each(0, 4, 12), each(12, 24, 80))
  var now = Stretch { steps: 80, inside: -50, outside: -62 }
  var stretches: List<Stretch> = [now]
  for stage in 1..=12 / min(fade, rise) {
    now = now.with_level(:inside, Decibels(max(-50 - fade * stage, -80)))
    if lag > 0 { stretches.push(Stretch { ..now, steps: lag }) }
    now = now.with_level(:outside, Decibels(min(-62 + rise * stage, -35)))
    stretches.push(Stretch { ..now, steps: pause })
  }

  expect sides(stretches) == [:outside]
}

test "the end of a move isn't taken for the calm level of linen that stops near the threshold" {
  parked = Stretch { steps: 23, inside: -66, outside: -65 }
  stretches = [
    Stretch { steps: 1, inside: none, outside: none },
    Stretch { steps: 1, inside: -35, outside: none },
    Stretch { steps: 2, inside: -80, outside: none },
    parked,
    Stretch { ..parked, steps: 2, outside: none },
    Stretch { ..parked, steps: 13, outside: -35 },
    Stretch { ..parked, steps: 9 },
  ]

  expect passages(stretches, Tuning { strong: -36, margin: 0.8, settle: 1s }, seed: 0) == []
}
