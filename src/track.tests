import random
import ./reads { Strength }

// A spell in which each side hears the tag at a steady strength, or doesn't hear it.
data Spell { seconds: Int, inside: Strength? = none, outside: Strength? = none }

// Plays the spells and then silence, with one read a step. Returns when and to where it crossed.
fn passages(spells: [Spell], tuning: Tuning = Tuning {}) -> List<(Duration, Side)> {
  var now = Moment.epoch() + signal.step, crossings = List<(Duration, Side)>()
  var track = Track.new(now, tuning.margin)
  for spell in spells + [Spell { seconds: 30 }] {
    for _ in 0..spell.seconds * 4 {
      if spell.inside is some(strength) {
        track.hear(now, :inside, Sample { time: now, strength: strength })
      }

      if spell.outside is some(strength) {
        track.hear(now, :outside, Sample { time: now, strength: strength })
      }

      if track.end_step(now, tuning) is some(passage) {
        crossings.push((passage.time - Moment.epoch(), passage.to))
      }

      now += signal.step
    }
  }

  expect track.is_over(now, tuning)
  crossings
}

fn sides(spells: [Spell], tuning: Tuning = Tuning {}) -> List<Side> {
  passages(spells, tuning).map(passage => passage.1)
}

fn near_inside(seconds: Int) -> Spell { Spell { seconds, inside: -50, outside: -62 } }
fn near_outside(seconds: Int) -> Spell { Spell { seconds, inside: -62, outside: -50 } }
fn in_doorway(seconds: Int) -> Spell { Spell { seconds, inside: -55, outside: -55 } }

test "an item crosses when the lead changes sides" {
  expect passages([near_inside(2), near_outside(2)]) == [(2250ms, :outside)]
  expect passages([near_outside(2), near_inside(2)]) == [(2250ms, :inside)]
  expect sides([Spell { seconds: 1, inside: -50 }, Spell { seconds: 1, outside: -58 }])
    == [:outside]
}

test "an item may be parked before it crosses, after, or on the way" {
  expect sides([near_inside(600), near_outside(2)]) == [:outside]
  expect sides([near_inside(2), near_outside(600)]) == [:outside]
  expect sides([near_inside(2), in_doorway(600), near_outside(2)]) == [:outside]
}

test "an item that's back before it settles has turned back" {
  expect sides([near_inside(2), in_doorway(60), near_inside(2)]) == []
  expect sides([near_inside(2), near_outside(4), near_inside(2)]) == []
  expect sides([near_inside(2), near_outside(6), near_inside(2)]) == [:outside, :inside]
  expect sides([near_inside(2), near_outside(6), near_inside(2)], Tuning { settle: 8s }) == []
}

test "an item that ends up in the doorway hasn't crossed" {
  expect sides([near_inside(2), near_outside(1), in_doorway(60)]) == []
}

test "a person in front of an antenna doesn't move parked linen" {
  blocked = Spell { seconds: each(3, 6, 60), inside: each(-75, none), outside: -62 }
  expect sides([near_inside(60), blocked, near_inside(60)]) == []
}

test "a reflection doesn't move parked linen" {
  reflected = Spell { seconds: each(1..12), inside: -50, outside: -42 }
  expect sides([near_inside(60), reflected, near_inside(60)]) == []
}

test "parked linen that the farther antenna hears first is placed on its real side" {
  first = Spell { seconds: 1, inside: -62 }
  expect sides([first, near_outside(60)]) == []
  expect sides([first, near_outside(60), near_inside(2)]) == [:inside]
}

test "a signal that was strong from the first hasn't risen" {
  blocked = Spell { seconds: each(8, 60), inside: each(-75, none), outside: -62 }
  expect sides([near_inside(each(1..5)), blocked, near_inside(60)]) == []
}

test "an item that's first heard close to the threshold crosses with a small rise" {
  first = Spell { seconds: 2, inside: -45, outside: -52 }
  expect sides([first, Spell { seconds: 20, inside: -60, outside: -48 }]) == [:outside]
}

test "a disturbance that's there when a tag is first heard is put right once it's outlasted" {
  (blocked, reflected) =
    (Spell { seconds: 8, outside: -62 }, Spell { seconds: 8, inside: -50, outside: -42 })
  parked = [each(blocked, reflected), near_inside(20)]
  expect sides(parked) == []
  expect passages(parked + [near_outside(2)]) == [(28250ms, :outside)]
}

test "linen may leave while it's disturbed" {
  (blocked, reflected) =
    (Spell { seconds: 8, outside: -62 }, Spell { seconds: 8, inside: -50, outside: -42 })
  parked = [near_inside(20), each(blocked, reflected)]
  expect sides(parked + [near_outside(3)]) == [:outside]
  expect sides(parked + [Spell { seconds: 3, inside: -42, outside: -75 }]) == []
}

test "a disturbance may build up slowly" {
  rising =
    List.filled_by(30, second => Spell { seconds: 1, inside: -50, outside: Decibels(second - 62) })
  wheeled_up = [Spell { seconds: 2, inside: -40, outside: -70 }, near_inside(5)]
  expect sides(wheeled_up + rising + rising.reversed()) == []
}

test "a disturbance may come on top of one that has stayed" {
  screened = Spell { seconds: 60, inside: -56, outside: -62 }
  reflected = Spell { ..screened, outside: -42 }
  parked = [near_inside(20), screened, reflected, screened]
  expect sides(parked) == []
  expect sides(parked + [Spell { seconds: 2, inside: -68, outside: -50 }]) == [:outside]
}

test "a disturbance doesn't undo a crossing that's still settling" {
  reflected = Spell { seconds: 30, inside: -42, outside: -50 }
  spells = [near_inside(2), near_outside(5), reflected, near_outside(2)]
  expect passages(spells, Tuning { settle: each(5s, 20s) }) == [(2250ms, :outside)]
}

test "a reflection doesn't back up a stray read from before the item was parked" {
  // The inside antenna has the first turn, and doesn't hear the tag again until the reflection.
  crossings = count_crossings((side, step) => match side {
    :inside => step == 0 or step == 21
    :outside => step >= 2
  })

  expect crossings == 0
}

test "an item that pauses beyond the door may still turn back" {
  expect sides([near_inside(2), near_outside(5), near_inside(2)]) == []
}

test "the end of a move isn't taken for where the item is parked" {
  (before, parked) = each(
    (
      Spell { seconds: 2, inside: -62, outside: -50 },
      Spell { seconds: 5, inside: -53, outside: -46 },
    ),
    (Spell { seconds: 2, inside: -62, outside: -50 }, Spell { seconds: 5, inside: -58 }),
    (Spell { seconds: 2, inside: -74 }, Spell { seconds: 5, inside: -66 }),
  )

  reflected = Spell { ..parked, seconds: 11 }.with_level(each(Side.all), -35)
  after = [parked, Spell { seconds: 2, inside: -27, outside: -88 }]
  expect passages([before, parked, reflected] + after)
    == passages([before, parked, Spell { ..parked, seconds: 11 }] + after)
}

test "a side has to hear the tag strongly" {
  expect sides([Spell { seconds: 2, inside: -65 }, Spell { seconds: 2, outside: -65 }])
    == [:outside]
  expect sides([Spell { seconds: 2, inside: -66 }, Spell { seconds: 2, outside: -65 }]) == []
  expect sides([Spell { seconds: 2, inside: -65 }, Spell { seconds: 2, outside: -66 }]) == []
}

test "a tag that one side hears never crosses" (strengths: List<Strength?>, side: Side) {
  spells = strengths.map(strength => match side {
    :inside => Spell { seconds: 1, inside: strength }
    :outside => Spell { seconds: 1, outside: strength }
  })

  expect sides(spells) == []
}

// Counts the crossings of a tag that each side hears once in each of the steps that it picks.
fn count_crossings(is_heard: fn(Side, Int) -> Bool) -> Int {
  var now = Moment.epoch(), crossings = 0
  var track = Track.new(now, Tuning {}.margin)
  for step in 0..100 {
    for side in Side.all {
      if is_heard(side, step) { track.hear(now, side, Sample { time: now, strength: -50 }) }
    }

    if track.end_step(now, Tuning {}) is not none { crossings += 1 }
    now += signal.step
  }

  crossings
}

test "one read on a side isn't enough" {
  (before, after) = (each(1, 2), each(1, 2))
  crossings = count_crossings((side, step) => match side {
    :inside => step < before
    :outside => 4 <= step < 4 + after
  })

  expect crossings == if before == 2 and after == 2 { 1 } else { 0 }
}

test "linen in the doorway doesn't cross because the log ends on the far antenna's turn" {
  crossings = count_crossings((side, step) => match side {
    :inside => step < 60
    :outside => 8 <= step <= 60
  })

  expect crossings == 0
}

type Level = Int where -80 <= it <= -35
type Seconds = Int where 1 <= it <= 90

// Where an item is parked, how it got there, and how long it stands before anything happens.
data Spot { inside: Level?, outside: Level?, arrival: Arrival, extra_seconds: Seconds? }
  where inside is not none or outside is not none  // Or else it isn't at the door at all.

type Arrival = already_there | wheeled_up | wheeled_from(Side)

// One side's signal goes through these levels, and is then back for `seconds_after` more than one.
data Disturbance { side: Side, levels: List<(Level?, Seconds)>, seconds_after: Seconds }

fn strength_of(level: Int?) -> Strength? { level.map(whole => Decibels(whole)) }

fn near(side: Side, seconds: Int) -> Spell {
  if side is :inside { near_inside(seconds) } else { near_outside(seconds) }
}

fn Spot.spell(self, seconds: Int, weaker_by: Int = 0) -> Spell {
  Spell {
    seconds,
    inside: strength_of(@inside.map(level => level - weaker_by)),
    outside: strength_of(@outside.map(level => level - weaker_by)),
  }
}

fn Spell.with_level(self, side: Side, level: Strength?) -> Spell {
  match side {
    :inside => Spell { ..self, inside: level }
    :outside => Spell { ..self, outside: level }
  }
}

// Returns what's heard of an item at this spot with the disturbances, and without them.
fn Spot.spells(self, disturbances: [Disturbance]) -> (List<Spell>, List<Spell>) {
  var calm: List<Spell> = match @arrival {
    :already_there => []
    :wheeled_up => [@spell(2, weaker_by: 15), @spell(2, weaker_by: 8)]
    :wheeled_from(side) => [near(side, 2)]
  }

  calm.push(@spell(5 + (@extra_seconds else 0)))
  var disturbed = copy calm
  for disturbance in disturbances {
    for (level, seconds) in disturbance.levels {
      calm.push(@spell(seconds))
      disturbed.push(@spell(seconds).with_level(disturbance.side, strength_of(level)))
    }

    calm.push(@spell(1 + disturbance.seconds_after))
    disturbed.push(@spell(1 + disturbance.seconds_after))
  }

  (disturbed, calm)
}

test "one side's changes never make parked linen cross" (
  spot: Spot,
  disturbances: List<Disturbance>,
) {
  (disturbed, calm) = spot.spells(disturbances)
  expect passages(disturbed) == passages(calm)

  // The log may also end before the last one has passed.
  end = disturbed.size - 1
  if not disturbances.is_empty() { expect passages(disturbed[..end]) == passages(calm[..end]) }
}

test "a disturbance that has passed changes no later crossing" (
  spot: Spot,
  disturbances: List<Disturbance>,
) {
  (disturbed, calm) = spot.spells(disturbances)
  for side in Side.all {
    // It's wheeled right past that side's antenna, and away.
    passing = Spell { seconds: 2, inside: -88, outside: -88 }.with_level(side, -27)
    expect passages(disturbed + [passing]) == passages(calm + [passing])
  }
}

test "linen that's parked by either antenna crosses once, on time, after any disturbance" {
  (home, side) = (each(Side.all), each(Side.all))
  (stood, lasted, waited) = (each(5, 60), each(1, 8, 600), each(2, 20))
  disturbed = near(home, lasted).with_level(side, each(none, -75, -56, -42, -30))
  parked = [near(home, stood), disturbed, near(home, waited)]

  expect sides(parked + [near(home, 2).with_level(home, -42)]) == []
  expect passages(parked + [near(home.opposite(), 2)])
    == [(1s * (stood + lasted + waited) + 250ms, home.opposite())]
}

// The claims about disturbances would say nothing if no real track met their conditions.
test "five seconds at a spot meet the conditions of the claims about parked linen" (
  spot: Spot,
  seed: u8,
) {
  tuning = Tuning {}
  still = spot.spell(5)
  var now = Moment.epoch(), rng = random.new(seed)
  var track = Track.new(now, tuning.margin)
  for step in 0..40 {
    for (side, level) in [(Side.inside, still.inside), (Side.outside, still.outside)] {
      noise = Decibels.units(rng.below(141) - 70)
      if level is some(strength) {
        track.hear(now, side, Sample { time: now, strength: strength + noise })
      }
    }

    if step >= 20 {
      claim track.is_steady_on(:inside, tuning) and track.is_steady_on(:outside, tuning)
      claim track.is_at_rest(tuning)
    }

    passage = track.end_step(now, tuning)
    expect passage is none
    now += signal.step
  }
}

test "so does each further change in disturbances that overlap, five seconds after the last" {
  tuning = Tuning {}
  levels: List<(Strength?, Strength?)> = [
    (-50, -62),
    (-50, -80),
    (-70, -80),
    (-70, -45),
    (none, -45),
    (none, -53),
  ]
  var now = Moment.epoch()
  var track = Track.new(now, tuning.margin)
  for at, (inside, outside) in levels {
    for _ in 0..20 {
      if inside is some(strength) { track.hear(now, :inside, Sample { time: now, strength }) }
      if outside is some(strength) { track.hear(now, :outside, Sample { time: now, strength }) }
      if at >= 3 {
        (side, level) = if at == 4 { (Side.outside, outside) } else { (Side.inside, inside) }
        claim track.is_steady_at(side, level, tuning) and track.is_at_rest(tuning)
      }

      passage = track.end_step(now, tuning)
      expect passage is none
      now += signal.step
    }
  }
}

// Nor would the claim about gaps.
test "two turns of each antenna meet the conditions of the claim about gaps" (
  inside: Level,
  outside: Level,
) {
  tuning = Tuning {}
  var now = Moment.epoch()
  var track = Track.new(now, tuning.margin)
  for step in 0..100 {
    if step % 8 == 0 {
      track.hear(now, :inside, Sample { time: now, strength: Decibels(inside) })
    }

    if step % 8 == 4 {
      track.hear(now, :outside, Sample { time: now, strength: Decibels(outside) })
    }

    if step > 12 {
      claim track.is_unmoved() and track.signals.are_as_usual(tuning.margin)
    }

    passage = track.end_step(now, tuning)
    expect passage is none
    now += signal.step
  }
}
