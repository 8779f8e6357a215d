import ./reads { Strength }
import ./spots { Disturbance, Level, Spot }
import ./stretches { Stretch, near, near_inside, near_outside, passages, play, sides }

fn in_doorway(length: Duration) -> Stretch { Stretch(length, -55, -55) }

test "an item crosses when the lead changes sides" {
  expect passages([near_inside(2s), near_outside(2s)]) == [(2250ms, :outside)]
  expect passages([near_outside(2s), near_inside(2s)]) == [(2250ms, :inside)]
  expect sides([Stretch(1s, -50, none), Stretch(1s, none, -58)]) == [:outside]
}

test "an item may be parked before it crosses, after, or on the way" {
  expect sides([near_inside(600s), near_outside(2s)]) == [:outside]
  expect sides([near_inside(2s), near_outside(600s)]) == [:outside]
  expect sides([near_inside(2s), in_doorway(600s), near_outside(2s)]) == [:outside]
}

test "an item that's back before it settles has turned back" {
  expect sides([near_inside(2s), in_doorway(60s), near_inside(2s)]) == []
  expect sides([near_inside(2s), near_outside(4s), near_inside(2s)]) == []
  expect sides([near_inside(2s), near_outside(6s), near_inside(2s)]) == [:outside, :inside]
  expect sides([near_inside(2s), near_outside(6s), near_inside(2s)], Tuning { settle: 8s }) == []
}

test "an item that ends up in the doorway hasn't crossed" {
  expect sides([near_inside(2s), near_outside(1s), in_doorway(60s)]) == []
}

test "a person in front of an antenna doesn't move parked linen" {
  blocked = Stretch(each(3s, 6s, 60s), each(-75, none), -62)
  expect sides([near_inside(60s), blocked, near_inside(60s)]) == []
}

test "a reflection doesn't move parked linen" {
  reflected = Stretch(1s * each(1..12), -50, -42)
  expect sides([near_inside(60s), reflected, near_inside(60s)]) == []
}

test "parked linen that the farther antenna hears first is placed on its real side" {
  first = Stretch(1s, -62, none)
  expect sides([first, near_outside(60s)]) == []
  expect sides([first, near_outside(60s), near_inside(2s)]) == [:inside]
}

test "a signal that was strong from the first hasn't risen" {
  blocked = Stretch(each(8s, 60s), each(-75, none), -62)
  expect sides([near_inside(1s * each(1..5)), blocked, near_inside(60s)]) == []
}

test "an item that's first heard close to the threshold crosses with a small rise" {
  first = Stretch(2s, -45, -52)
  expect sides([first, Stretch(20s, -60, -48)]) == [:outside]
}

test "a disturbance that's there when a tag is first heard is put right once it's outlasted" {
  (blocked, reflected) = (Stretch(8s, none, -62), Stretch(8s, -50, -42))
  parked = [each(blocked, reflected), near_inside(20s)]
  expect sides(parked) == []
  expect passages(parked + [near_outside(2s)]) == [(28250ms, :outside)]
}

test "linen may leave while it's disturbed" {
  (blocked, reflected) = (Stretch(8s, none, -62), Stretch(8s, -50, -42))
  parked = [near_inside(20s), each(blocked, reflected)]
  expect sides(parked + [near_outside(3s)]) == [:outside]
  expect sides(parked + [Stretch(3s, -42, -75)]) == []
}

test "a disturbance may build up slowly" {
  rising = List.filled_by(30, second => Stretch(1s, -50, Decibels(second - 62)))
  wheeled_up = [Stretch(2s, -40, -70), near_inside(5s)]
  expect sides(wheeled_up + rising + rising.reversed()) == []
}

test "a disturbance may come on top of one that has stayed" {
  screened = Stretch(60s, -56, -62)
  reflected = Stretch { ..screened, outside: -42 }
  parked = [near_inside(20s), screened, reflected, screened]
  expect sides(parked) == []
  expect sides(parked + [Stretch(2s, -68, -50)]) == [:outside]
}

test "a disturbance doesn't undo a crossing that's still settling" {
  reflected = Stretch(30s, -42, -50)
  stretches = [near_inside(2s), near_outside(5s), reflected, near_outside(2s)]
  expect passages(stretches, Tuning { settle: each(5s, 20s) }) == [(2250ms, :outside)]
}

test "a reflection doesn't back up a stray read from before the item was parked" {
  // The inside antenna has the first turn, and doesn't hear the tag again until the reflection.
  crossings = count_crossings((side, step) => match side {
    :inside => step == 0 or step == 21
    :outside => step >= 2
  })

  expect crossings == 0
}

test "an item that pauses beyond the door may still turn back" {
  expect sides([near_inside(2s), near_outside(5s), near_inside(2s)]) == []
}

test "the end of a move isn't taken for where the item is parked" {
  (before, parked) = each(
    (Stretch(2s, -62, -50), Stretch(5s, -53, -46)),
    (Stretch(2s, -62, -50), Stretch(5s, -58, none)),
    (Stretch(2s, -74, none), Stretch(5s, -66, none)),
  )

  reflected = parked.lasting(11s).with_level(each(Side.all), -35)
  after = [parked, Stretch(2s, -27, -88)]
  expect passages([before, parked, reflected] + after)
    == passages([before, parked, parked.lasting(11s)] + after)
}

test "each side has to hear the tag strongly for it to cross" {
  expect sides([Stretch(2s, -65, none), Stretch(2s, none, -65)]) == [:outside]
  expect sides([Stretch(2s, -66, none), Stretch(2s, none, -65)]) == []
  expect sides([Stretch(2s, -65, none), Stretch(2s, none, -66)]) == []
}

test "a tag that one side hears never crosses" (strengths: List<Strength?>, side: Side) {
  stretches = strengths.map(strength => match side {
    :inside => Stretch(1s, strength, none)
    :outside => Stretch(1s, none, strength)
  })

  expect sides(stretches) == []
}

// Counts the crossings of a tag that each side hears once in each of the steps that it picks.
fn count_crossings(is_heard: fn(Side, Int) -> Bool) -> Int {
  stretches = List.filled_by(100, step => Stretch {
    steps: 1,
    inside: if is_heard(:inside, step) { -50 } else { none },
    outside: if is_heard(:outside, step) { -50 } else { none },
  })

  play(stretches, Tuning {}, seed: none, (_, _) => {}).passages.size
}

test "one read on a side isn't enough for a crossing" {
  (before, after) = (each(1, 2), each(1, 2))
  crossings = count_crossings((side, step) => match side {
    :inside => step < before
    :outside => 4 <= step < 4 + after
  })

  expect crossings == if before == 2 and after == 2 { 1 } else { 0 }
}

test "linen in the doorway doesn't cross because the log ends on the far antenna's turn" {
  crossings = count_crossings((side, step) => match side {
    :inside => step < 60
    :outside => 8 <= step <= 60
  })

  expect crossings == 0
}

test "one side's changes never make parked linen cross" (
  spot: Spot,
  disturbances: List<Disturbance>,
) {
  (disturbed, calm) = spot.stretches(disturbances)
  expect passages(disturbed) == passages(calm)

  // The log may also end before the last one has passed.
  end = disturbed.size - 1
  if not disturbances.is_empty() { expect passages(disturbed[..end]) == passages(calm[..end]) }
}

test "a disturbance that has passed changes no later crossing" (
  spot: Spot,
  disturbances: List<Disturbance>,
) {
  (disturbed, calm) = spot.stretches(disturbances)
  for side in Side.all {
    // It's wheeled right past that side's antenna, and away.
    passing = Stretch(2s, -88, -88).with_level(side, -27)
    expect passages(disturbed + [passing]) == passages(calm + [passing])
  }
}

test "linen that's parked by either antenna crosses once, on time, after any disturbance" {
  (home, side) = (each(Side.all), each(Side.all))
  (stood, lasted, waited) = (each(5s, 60s), each(1s, 8s, 600s), each(2s, 20s))
  disturbed = near(home, lasted).with_level(side, each(none, -75, -56, -42, -30))
  parked = [near(home, stood), disturbed, near(home, waited)]

  expect sides(parked + [near(home, 2s).with_level(home, -42)]) == []
  expect passages(parked + [near(home.opposite(), 2s)])
    == [(stood + lasted + waited + 250ms, home.opposite())]
}

// The claims about disturbances and gaps would say nothing if no real track met their conditions.
fn expect_steady(track: Track, tuning: Tuning) {
  claim track.is_steady_on(:inside, tuning) and track.is_steady_on(:outside, tuning)
  claim track.is_at_rest(tuning)
}

fn expect_steady_at(track: Track, side: Side, level: Strength?, tuning: Tuning) {
  claim track.is_steady_at(side, level, tuning) and track.is_at_rest(tuning)
}

fn expect_as_usual(track: Track, tuning: Tuning) {
  claim track.is_unmoved() and track.signals.are_as_usual(tuning.margin)
}

test "five seconds at a spot meet the conditions of the claims about parked linen" (
  spot: Spot,
  seed: u8,
) {
  tuning = Tuning {}
  played = play([spot.stretch(40)], tuning, seed, (track, step) => {
    if step >= 20 { expect_steady(track, tuning) }
  })

  expect played.passages == []
}

test "changes five seconds apart meet the conditions of the claim about overlapping disturbances" {
  tuning = Tuning {}
  stretches = [
    Stretch(5s, -50, -62),
    Stretch(5s, -50, -80),
    Stretch(5s, -70, -80),
    Stretch(5s, -70, -45),
    Stretch(5s, none, -45),
    Stretch(5s, none, -53),
  ]

  played = play(stretches, tuning, seed: none, (track, step) => {
    at = step / 20
    if at >= 3 {
      side = if at == 4 { Side.outside } else { Side.inside }
      expect_steady_at(track, side, stretches[at].on(side), tuning)
    }
  })

  expect played.passages == []
}

test "two turns of each antenna meet the conditions of the claim about gaps" (
  inside: Level,
  outside: Level,
) {
  tuning = Tuning {}
  turns = List.filled_by(100, step => Stretch {
    steps: 1,
    inside: if step % 8 == 0 { Decibels(inside) } else { none },
    outside: if step % 8 == 4 { Decibels(outside) } else { none },
  })

  played = play(turns, tuning, seed: none, (track, step) => {
    if step > 12 { expect_as_usual(track, tuning) }
  })

  expect played.passages == []
}
