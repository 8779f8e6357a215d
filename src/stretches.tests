// Made-up signals, as a run of steady levels.
import random
import ./helpers { start }
import ./reads { Decibels, Name, Read, Side, Strength }
import ./signal { step }
import ./spells { Sample }
import ./track { Track }
import ./tuning { Tuning }

// So many steps in which each side hears a tag at a steady strength, or doesn't hear it.
pub data Stretch { steps: Int, inside: Strength? = none, outside: Strength? = none }

pub fn Stretch.new(length: Duration, inside: Strength?, outside: Strength?) -> Stretch {
  Stretch { steps: length.ms() / step.ms(), inside, outside }
}

pub fn Stretch.on(self, side: Side) -> Strength? {
  if side is :inside { @inside } else { @outside }
}

pub fn Stretch.with_level(self, side: Side, level: Strength?) -> Stretch {
  match side {
    :inside => Stretch { ..self, inside: level }
    :outside => Stretch { ..self, outside: level }
  }
}

pub fn Stretch.lasting(self, length: Duration) -> Stretch { Stretch(length, @inside, @outside) }

pub fn near_inside(length: Duration) -> Stretch { Stretch(length, -50, -62) }
pub fn near_outside(length: Duration) -> Stretch { Stretch(length, -62, -50) }

pub fn near(side: Side, length: Duration) -> Stretch {
  if side is :inside { near_inside(length) } else { near_outside(length) }
}

// Each side that hears the tag reads it so many times a second.
pub fn reads_of(
  stretches: [Stretch],
  per_second: Int = 4,
  from: Moment = start(),
  door: Name = "main",
  tag: Name = "S1",
) -> List<Read> {
  var reads = List<Read>(), time = from
  for stretch in stretches {
    for _ in 0..stretch.steps * per_second / 4 {
      for side in Side.all {
        if stretch.on(side) is some(strength) {
          reads.push(Read { time, door, side, tag, strength })
        }
      }

      time += 1s / per_second
    }
  }

  reads
}

// When a track crossed and to where, and whether its visit was over at the end.
pub data Played { passages: List<(Duration, Side)>, is_over: Bool }

// Takes a new track through the stretches, with one read a step. With a seed, each read is off by
// up to an eighth of the margin. `check` gets the track just before each step ends, and its number.
pub fn play(stretches: [Stretch], tuning: Tuning, seed: u8?, check: fn(Track, Int)) -> Played {
  var now = Moment.epoch() + step, number = 0, crossings = List<(Duration, Side)>()
  var track = Track.new(now, tuning.margin), rng = random.new(seed else 0)
  most = (tuning.margin.units - 1) / 8
  for stretch in stretches {
    for _ in 0..stretch.steps {
      for side in Side.all {
        noise = Decibels.units(if seed is none { 0 } else { rng.below(2 * most + 1) - most })
        if stretch.on(side) is some(level) {
          track.hear(now, side, Sample { time: now, strength: level + noise })
        }
      }

      check(track, number)
      if track.end_step(now, tuning) is some(passage) {
        crossings.push((passage.time - Moment.epoch(), passage.to))
      }

      now += step
      number += 1
    }
  }

  Played { passages: crossings, is_over: track.is_over(now, tuning) }
}

// Plays the stretches, and then a silence that has to end the visit.
pub fn passages(
  stretches: [Stretch],
  tuning: Tuning = Tuning {},
  seed: u8? = none,
) -> List<(Duration, Side)> {
  played = play(stretches + [Stretch(30s, none, none)], tuning, seed, (_, _) => {})
  expect played.is_over
  played.passages
}

pub fn sides(stretches: [Stretch], tuning: Tuning = Tuning {}, seed: u8? = none) -> List<Side> {
  passages(stretches, tuning, seed).map(passage => passage.1)
}
