// Compares the levels of an item's two signals with those that they had at another time.
import ./reads { Decibels, Margin, Side }
import ./signal { Average }

// The two sides' levels at the same time. A side that's silent has none.
pub data Reading { inside: Decibels? = none, outside: Decibels? = none }

pub fn Reading.on(self, side: Side) -> Decibels? {
  if side is :inside { @inside } else { @outside }
}

pub fn Reading.mean(readings: [Reading]) -> Reading {
  claim every side: Side {
    every mark: Decibels? {
      every margin: Margin {
        if readings.size == 3
            and every reading in readings { is_close(reading.on(side), mark, margin) } {
          is_close(result.on(side), mark, margin)
        }
      }
    }
  }

  var inside = Average {}, outside = Average {}
  for at, reading in readings {
    invariant inside.count == readings[..at].count(each => each.inside is not none)
    invariant outside.count == readings[..at].count(each => each.outside is not none)
    invariant inside.total.units == readings[..at].sum(each => each.inside?.units else 0)
    invariant outside.total.units == readings[..at].sum(each => each.outside?.units else 0)

    inside = inside.plus(Average.of(reading.inside))
    outside = outside.plus(Average.of(reading.outside))
  }

  Reading { inside: inside.level(), outside: outside.level() }
}

pub fn Reading.count_heard(self) -> Int { [@inside, @outside].count(level => level is not none) }

// Whether neither side hears the tag clearly better.
pub fn Reading.is_even(self, margin: Margin) -> Bool {
  distance(@inside, @outside, margin) < margin
}

// How far the steadier side has changed.
pub fn Reading.lesser_distance(self, other: Reading, to_silence: Decibels) -> Decibels {
  min(distance(@inside, other.inside, to_silence), distance(@outside, other.outside, to_silence))
}

// Counts the sides that differ by at least this much.
pub fn Reading.count_changes(self, other: Reading, least: Decibels) -> Int {
  distances = [distance(@inside, other.inside, least), distance(@outside, other.outside, least)]
  distances.count(change => change >= least)
}

// Whether two readings differ only by noise, which may shift one side a little but seldom both.
// At least one side has to be heard, and to hold steady.
pub fn Reading.is_like(self, other: Reading, margin: Margin) -> Bool {
  @count_changes(other, half(margin)) < @count_heard() and @count_changes(other, margin) == 0
}

// How far apart two levels are. If just one of them is silence, that's `to_silence`.
pub fn distance(first: Decibels?, second: Decibels?, to_silence: Decibels) -> Decibels {
  match (first, second) {
    (some(one), some(other)) => (one - other).abs()
    (none, none) => 0
    else => to_silence
  }
}

// A signal holds steady while it stays within this much of its level.
pub fn half(margin: Decibels) -> Decibels { margin.div(2, :ceiling) }

pub fn quarter(margin: Decibels) -> Decibels { half(half(margin)) }

// Whether two levels are less than a quarter of the margin apart, or are both silence.
pub spec fn is_close(first: Decibels?, second: Decibels?, margin: Margin) -> Bool {
  match (first, second) {
    (some(one), some(other)) => (one.units - other.units).abs() * 4 < margin.units
    (none, none) => true
    else => false
  }
}

// Whether two levels are less than an eighth of the margin apart, or are both silence.
pub spec fn is_very_close(first: Decibels?, second: Decibels?, margin: Margin) -> Bool {
  is_close(first, second, half(margin))
}
