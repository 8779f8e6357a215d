// Each read is at so many ms, with its strength.
fn samples(reads: [(Int, Strength)]) -> Samples {
  var heard = Samples.new(6)
  for (ms, strength) in reads { heard.add(Sample { time: Moment.from_ms(ms), strength }) }
  heard
}

test "a spell takes in the reads that are less than the margin below the strongest" {
  heard = samples([(0, -56), (1, -55.99), (2, -70), (3, -50), (4, -70), (5, -55.99), (6, -56)])
  expect heard.spell() == Spell { start: Moment.from_ms(1), end: Moment.from_ms(5), best: -50 }
  expect samples([]).spell() is none
}

test "a long visit keeps only the reads that were the strongest so far" {
  heard = samples(List.filled_by(10_000, ms => (ms, Decibels(ms % 10 - 60))))
  expect heard.records.size == 10
}

// Each spell is from and to so many ms.
fn destination(inside: (Int, Int), outside: (Int, Int), best: Strength = -65) -> Side? {
  inner = samples([(inside.0, best), (inside.1, best)])
  outer = samples([(outside.0, -70), (outside.1, -70)])
  doubt_of(inner, outer, Tuning {})?.to
}

test "each part of the rule for unsure visits holds up to its limit, and not beyond" {
  (first, second, is_unsure) = each(
    ((0, 500), (500, 1000), true),
    ((1, 500), (500, 1000), false),
    ((0, 500), (500, 999), false),
    ((0, 1000), (6000, 7000), true),
    ((0, 1000), (6001, 7000), false),
    ((0, 3000), (1000, 4000), true),
    ((0, 3001), (1000, 4000), false),
    ((0, 9000), (4000, 5000), false),
  )

  expect destination(first, second) == if is_unsure { Side.outside } else { none }
  expect destination(second, first) == if is_unsure { Side.inside } else { none }
  expect destination(first, second, best: -65.01) is none
}

test "an unsure visit needs two reads by each antenna, though one may be its whole spell" {
  inside = samples([(0, -50), (100, -70)])
  expect doubt_of(inside, samples([(1000, -60)]), Tuning {}) is none
  expect doubt_of(inside, samples([(1000, -60), (1100, -70)]), Tuning {})
    == Doubt { to: :outside, inside_best: -50, outside_best: -60 }
}
