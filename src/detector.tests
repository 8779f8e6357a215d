import random
import ./doorway { Conditions, Route, cart_reads }
import ./helpers { start, walk_through }
import ./reads { Decibels }
import ./spots { stretch_of }
import ./stretches { Stretch, reads_of }

fn detections_of(reads: [Read], tuning: Tuning = Tuning {}) -> Detections {
  var detector = Detector.new(tuning), detected = Detections {}
  for read in reads.sorted_by(read => read.time) { detected.append(detector.hear(read)) }
  detected.append(detector.finish())
  detected
}

fn crossings_of(reads: [Read]) -> List<Crossing> { detections_of(reads).crossings }

fn directions_of(crossings: [Crossing], tag: Int) -> List<Direction> {
  crossings.filter(crossing => crossing.tag == "{tag}").map(crossing => crossing.direction)
}

test "tags and doors are followed apart, and crossings come in order of time" {
  reads = walk_through("west", "b", :inside, 1s)
    + walk_through("west", "a", :outside, 1s)
    + walk_through("east", "c", :inside, 0s)
    + walk_through("east", "b", :outside, 2h)

  expect crossings_of(reads) == [
    Crossing { time: start() + 2500ms, door: "east", tag: "c", direction: :exit },
    Crossing { time: start() + 3500ms, door: "west", tag: "a", direction: :entry },
    Crossing { time: start() + 3500ms, door: "west", tag: "b", direction: :exit },
    Crossing { time: start() + 2h + 2500ms, door: "east", tag: "b", direction: :entry },
  ]
}

test "two sides make a crossing only for the same tag at the same door" {
  (door, tag) = each(("east", "a"), ("west", "b"))
  reads = walk_through("west", "a", :inside, 0s)
    .map(read => if read.side is :inside { read } else { Read { ..read, door, tag } })

  expect crossings_of(reads) == []
}

test "a long silence between the two sides isn't a crossing" {
  (pause, count) = each((9s, 1), (10s, 0))
  reads = walk_through("west", "a", :inside, 0s).map(read => {
    if read.side is :inside { read } else { Read { ..read, time: read.time + pause } }
  })

  expect crossings_of(reads).size == count
}

test "a tag that has gone is forgotten, and quiet years take no time" {
  var detector = Detector.new(Tuning {})
  for read in walk_through("west", "a", :inside, 0s) { _ = detector.hear(read) }
  expect detector.hear(walk_through("west", "b", :inside, 24h * 365 * 5000)[0]).crossings.size == 1
  expect detector.tracks.size == 1
}

// A cart's route at the simulated doorway, and what each of its items should be seen to do.
fn trips() -> List<(Route, List<Direction>)> {
  room = Route(-6)
  [
    (room.to(6, speed: 1), [:exit]),
    (Route(6).to(-6, speed: 1), [:entry]),
    (room.to(6, speed: 2), [:exit]),
    (room.to(6, speed: 0.2), [:exit]),
    (room.to(-1, speed: 1).wait(60).to(6, speed: 1), [:exit]),
    (room.to(0, speed: 1).wait(60).to(6, speed: 1), [:exit]),
    (room.to(1, speed: 1).wait(60), [:exit]),
    (Route(-3).to(3, speed: 0.05), [:exit]),
    (room.to(-2, speed: 1).wait(10).to(6, speed: 2), [:exit]),
    (room.to(0, speed: 1).wait(20).to(1.5, speed: 1).wait(30).to(6, speed: 1), [:exit]),
    (room.to(2, speed: 1).wait(20).to(-6, speed: 1), [:exit, :entry]),
    (room.to(1, speed: 1).to(-6, speed: 1), []),
    (room.to(-0.5, speed: 1).wait(30).to(-6, speed: 1), []),
    (Route(0).wait(120), []),
    (Route(-1).wait(120), []),
    (Route(2).wait(120), []),
  ]
}

test "at a simulated doorway, each item is seen to do what its cart did" {
  (route, expected) = trips()[each(0..trips().size)]
  conditions = Conditions { reads_per_second: each(4.0, 12.0) }
  crossings = crossings_of(cart_reads(route, 30, conditions, seed: 1))

  for tag in 0..30 { expect directions_of(crossings, tag) == expected }
}

// Sends ten carts of 30 items along the route, each with its own seed, and counts the wrong items.
fn count_wrong(route: Route, expected: [Direction], reads_per_second: F64) -> Int {
  var wrong = 0
  for seed in 1..=10 {
    crossings = crossings_of(cart_reads(route, 30, Conditions { reads_per_second }, seed))
    for tag in 0..30 {
      if directions_of(crossings, tag) != expected { wrong += 1 }
    }
  }

  wrong
}

// The limits in these two tests are the counts that were measured, with nothing to spare. Lower one
// when a change improves it.
test "over many seeds, no more items are wrong on the simulated trips than README.md says" {
  set_time_limit(120s)
  (reads_per_second, limit) = each((2.0, 9), (4.0, 1), (12.0, 0))
  wrong = trips().map(((route, expected)) => count_wrong(route, expected, reads_per_second))
  expect wrong.sum() <= limit
}

test "no more items are wrong than was measured on a cart that stops in the doorway itself" {
  set_time_limit(120s)
  stopped = Route(-6).to(0, speed: 1).wait(20)
  doubtful: List<(Route, List<Direction>, [Int; 3])> = [
    (stopped.to(1, speed: 1).wait(30), [:exit], [7, 17, 14]),
    (stopped.to(1.5, speed: 1).wait(30), [:exit], [11, 17, 16]),
    (stopped.to(1.5, speed: 1).wait(30).to(-6, speed: 1), [:exit, :entry], [7, 16, 16]),
    (stopped.to(-6, speed: 1), [], [69, 72, 82]),
  ]

  (route, expected, limits) = doubtful[each(0..doubtful.size)]
  for index, reads_per_second in [2.0, 4.0, 12.0] {
    expect count_wrong(route, expected, reads_per_second) <= limits[index]
  }
}

// That cart is a meter long, so half of its items do stand beyond the threshold for those 20
// seconds.
test "an item that stops in the doorway and goes back only crosses if it was past the threshold" {
  var rng = random.new(each(1..=20))
  (meters, allowed): (F64, List<List<Direction>>) = each(
    (-0.4, [[]]),
    (-0.2, [[]]),
    (0.0, [[]]),
    (0.2, [[], [:exit, :entry]]),
    (0.4, [[], [:exit, :entry]]),
  )
  route = Route(-6).to(meters, speed: 1).wait(20).to(-6, speed: 1)
  reads = doorway.reads_along(route, "0", 0, Conditions {}, edit rng)
  expect allowed.has(directions_of(crossings_of(reads), 0))
}

// Changes the strength of one side's reads for a while. Those that become too faint are lost.
fn disturb(
  reads: [Read],
  side: Side,
  change: Decibels,
  from: Duration,
  to: Duration,
) -> List<Read> {
  reads.filter_map(read => {
    if read.side != side or not from <= read.time - start() < to { return read }
    strength = read.strength + change
    if strength < -78 { none } else { Read { ..read, strength } }
  })
}

test "at a simulated doorway, a person or a reflection changes nothing for a parked cart" {
  // The cart stops after 5 seconds, and is disturbed from 5 seconds after that.
  (side, change) = each((Side.inside, Decibels(-40)), (Side.outside, Decibels(22)))
  (end, exits) = each((6.0, 30), (-6.0, 0))
  seconds = each(8, 60)
  route = Route(-6).to(-1, speed: 1).wait(F64(seconds) + 10).to(end, speed: 1)
  calm = cart_reads(route, 30, Conditions { reads_per_second: each(4.0, 12.0) }, seed: 1)
  crossings = crossings_of(disturb(calm, side, change, 10s, 10s + 1s * seconds))
  expect crossings == crossings_of(calm)
  expect crossings.map(crossing => crossing.direction) == List.filled(exits, Direction.exit)
}

// The limits are the counts that were measured, with nothing to spare.
test "at a simulated doorway, disturbances that overlap seldom change anything for a parked cart" {
  set_time_limit(120s)
  (reads_per_second, limit) = each((2.0, 13), (4.0, 2), (12.0, 0))
  route = Route(-1).wait(100).to(6, speed: 1)
  var wrong = 0
  for seed in 1..=3 {
    calm = cart_reads(route, 30, Conditions { reads_per_second }, seed)
    expected = crossings_of(calm)
    changes: List<(Decibels, Decibels)> = [(-10, -20), (9, -20), (14, 8)]
    for (outside, inside) in changes {
      detected =
        crossings_of(disturb(disturb(calm, :outside, outside, 20s, 60s), :inside, inside, 40s, 80s))
      for tag in 0..30 {
        if detected.filter(each => each.tag == "{tag}")
            != expected.filter(each => each.tag == "{tag}") {
          wrong += 1
        }
      }
    }
  }

  expect wrong <= limit
}

test "at a simulated doorway, a cart exits once, even if it's blocked as it stops or sets off" {
  // The cart is parked a meter from the threshold, from about 6 seconds until about 66.
  (meters, side, from, to) = each((-1.0, Side.inside, 6s, 20s), (1.0, Side.outside, 12s, 68s))
  route = Route(-6).to(meters, speed: 1).wait(60).to(6, speed: 1)
  calm = cart_reads(route, 30, Conditions {}, seed: each(1..=3))
  crossings = crossings_of(disturb(calm, side, -40, from, to))
  for tag in 0..30 { expect directions_of(crossings, tag) == [:exit] }
}

test "a crossing's time is within a second of when the item passed the threshold" {
  var rng = random.new(each(0..20))
  reads = doorway.reads_along(Route(-6).to(6, speed: 1), "a", 0, Conditions {}, edit rng)
  [crossing] = crossings_of(reads) else panic("expected one crossing")
  expect 5s <= crossing.time - start() <= 7s
}

test "a visit says whether the item crossed, turned back or sat nearby" {
  (route, outcome) = each(
    (Route(-6).to(6, speed: 1), Outcome.crossed),
    (Route(-6).to(1, speed: 1).to(-6, speed: 1), Outcome.turned_back),
    (Route(-6).to(-1.5, speed: 1).wait(60).to(-6, speed: 1), Outcome.sat_nearby),
    (Route(1.5).wait(60), Outcome.sat_nearby),
  )

  reads = cart_reads(route, 30, Conditions {}, seed: 1)
  visits = detections_of(reads).visits
  expect visits.map(visit => visit.outcome) == List.filled(30, outcome)
  expect visits.sum(visit => visit.inside_reads) == reads.count(read => read.side is :inside)
  expect visits.sum(visit => visit.outside_reads) == reads.count(read => read.side is :outside)
}

type Near = Int where -52 <= it <= -40
type Far = Int where -80 <= it <= -62
type Steps = Int where 8 <= it <= 40

// The steps that an item spends by one antenna, that one's level, and the other's if it hears it.
type ByAntenna = (Steps, Near, Far?)

fn by_antenna(side: Side, drawn: ByAntenna) -> Stretch {
  (steps, near, far) = drawn
  stretch_of(if side is :inside { (steps, near, far) } else { (steps, far, near) })
}

type Trip =
  | goes_through(ByAntenna, ByAntenna)
  | turns_back(ByAntenna, ByAntenna, ByAntenna)
  | stays(ByAntenna)

fn Trip.reads(self, from: Side) -> List<Read> {
  to = from.opposite()
  stretches: List<Stretch> = match self {
    :goes_through(first, second) => [by_antenna(from, first), by_antenna(to, second)]
    :turns_back(first, second, last) => [
      by_antenna(from, first),
      by_antenna(to, second).lasting(2s),
      by_antenna(from, last),
    ]
    :stays(only) => [by_antenna(from, only)]
  }

  reads_of(stretches, tag: "0")
}

type Stray = Int where -70 <= it <= -58  // Clearly weaker than any `Near`.

test "one stray read, at any time, doesn't change what an item is seen to do" (
  trip: Trip,
  from: Side,
  stray_side: Side,
  stray_level: Stray,
) {
  way: Direction = if from is :inside { :exit } else { :entry }
  expected: List<Direction> = if trip is :goes_through(_, _) { [way] } else { [] }
  reads = trip.reads(from)
  stray = Read { ..reads[0], side: stray_side, strength: Decibels(stray_level) }
  var time = start() - 11s
  while time < reads[reads.size - 1].time + 11s {
    expect directions_of(crossings_of(reads + [Read { ..stray, time }]), 0) == expected
    time += step
  }
}

test "a weak stray read on the new side doesn't put an item that has gone back in the doorway" {
  trip = Trip.goes_through((13, -40, none), (14, -52, -62))
  reads = trip.reads(:outside)
  stray = Read { ..reads[0], side: :inside, strength: -65, time: start() + step * each(27..40) }
  expect directions_of(crossings_of(reads + [stray]), 0) == [:entry]
}

test "a stray read in the same step as an item's last reads doesn't lose its crossing" {
  trip = Trip.goes_through((18, -40, -64), (16, -52, -62))
  reads = trip.reads(:outside)
  stray = Read { ..reads[0], side: :inside, strength: -65, time: start() + step * each(30..36) }
  expect directions_of(crossings_of(reads + [stray]), 0) == [:entry]
}

test "a stray read that's taken for the end of a gap doesn't lose a crossing" {
  trip = Trip.goes_through((12, -45, -62), (8, -51, -62))
  reads = trip.reads(:outside)
  stray = Read { ..reads[0], side: :inside, strength: -58, time: start() + step * each(20..40) }
  expect directions_of(crossings_of(reads + [stray]), 0) == [:entry]
}

type Usual = Int where -75 <= it <= -40

// In ms. A longer silence on both sides would end the visit.
type Pause = Int where 0 <= it <= 9000

// Where an item stands, and then which antenna reads it next, and how long after the last read.
data Stand { inside: Usual, outside: Usual, later: List<(Side, Pause)> }

fn Stand.level(self, side: Side) -> Int {
  if side is :inside { @inside } else { @outside }
}

// The antennas take turns from `first`, every `apart`, and then read it as `later` says.
fn Stand.reads(self, from: Moment, first: Side, turns: Int, apart: Duration) -> List<Read> {
  regular =
    List.filled_by(turns, turn => (if turn % 2 == 0 { first } else { first.opposite() }, apart))
  var reads = List<Read>(), time = from
  for (side, pause) in regular + @later.map(((side, ms)) => (side, 1ms * ms)) {
    time += pause
    reads.push(Read { time, door: "main", side, tag: "0", strength: Decibels(@level(side)) })
  }

  reads
}

// So many steps in which both antennas read the item, after `from`.
fn steady_reads(inside: Usual, outside: Usual, from: Moment, steps: Int) -> List<Read> {
  Stand { inside, outside, later: [] }.reads(from, :inside, steps * 2, step / 2)
}

fn end_of(reads: [Read]) -> Moment { reads[reads.size - 1].time }

// Each read is off by less than a quarter of the margin.
fn wavering(reads: [Read], seed: Int) -> List<Read> {
  var rng = random.new(seed)
  reads.map(read => Read { ..read, strength: read.strength + Decibels.units(rng.below(299) - 149) })
}

// The first reads are few and far between, or else the reader only gets busy after six seconds.
fn first_turns() -> (Int, Duration) { each((4, 1s), (4, 2s), (48, 125ms)) }

test "no gaps between reads make linen cross from where it was first heard" (
  stand: Stand,
  first: Side,
  seed: u8,
) {
  (turns, apart) = first_turns()
  expect crossings_of(wavering(stand.reads(start(), first, turns, apart), seed)) == []
}

test "no gaps between reads make linen cross from where it was wheeled" (
  stand: Stand,
  first: Side,
) {
  (inside, outside): (Usual, Usual) = each((-45, -65), (-65, -45))
  wheeled = steady_reads(inside, outside, start(), 8)
  arrival = wheeled + steady_reads(stand.inside, stand.outside, end_of(wheeled), 28)
  expect crossings_of(arrival + stand.reads(end_of(arrival), first, 0, 0s)) == crossings_of(arrival)
}

test "no gaps make linen cross if it's seldom read once it stops, short of the other side" (
  stand: Stand,
  first: Side,
) {
  (from, inside, outside): (Side, Usual, Usual) = each((:inside, -45, -65), (:outside, -65, -45))
  if stand.level(from.opposite()) - stand.level(from) >= 6 { return }
  wheeled = steady_reads(inside, outside, start(), 8)
  crossings = crossings_of(wheeled + stand.reads(end_of(wheeled), first, 20, 1s))

  // The strengths there aren't yet its usual ones when each antenna has its first turn.
  expect crossings.all(crossing => crossing.time <= end_of(wheeled) + 2s)
}

// Returns the reads up to half a second before this side counts as having stopped (README.md).
fn until_stopped(reads: [Read], side: Side) -> List<Read> {
  var times = List<Moment>()
  for at, read in reads {
    if times.size >= 2 {
      last = times[times.size - 1]
      silence = min(max((last - times[0]) * 5 / (times.size - 1), 5s), 30s)
      if read.time - last >= silence - 500ms { return copy reads[..at] }
    }

    if read.side == side { times.push(read.time) }
  }

  copy reads
}

test "no gaps make linen cross if it's parked as if an antenna that seldom reads it were silent" (
  stand: Stand,
  often: Side,
) {
  apart = each(2, 4, 8)
  lead_in = stand.reads(start(), often, 80 * apart, step / 2)[..80 * apart]
  kept =
    lead_in.filter(read => read.side == often or (read.time - start()).ms() % (1000 * apart) == 0)
  reads = kept + stand.reads(end_of(kept), often, 0, 0s)
  expect crossings_of(until_stopped(reads, often.opposite())) == []
}

type Apart = Int where 100 <= it <= 1000   // In ms.
type Sparse = Int where 100 <= it <= 4000  // In ms.
type Reads = Int where 1 <= it <= 150
type Seconds = Int where 0 <= it <= 60

// An antenna that doesn't usually hear the tag makes so many reads of it, and is then silent for as
// long as README.md says that it takes to pass, and for `seconds_after` more.
data Reflection { level: Usual, reads: Reads, ms_apart: Sparse, seconds_after: Seconds }
type Reflections = List<Reflection> where it.size <= 12

fn regular_reads(
  side: Side,
  level: Usual,
  from: Moment,
  to: Moment,
  apart: Duration,
) -> List<Read> {
  List.filled_by((to - from).ms().ceil_div(apart.ms()), index => {
    Read { time: from + apart * index, door: "main", side, tag: "0", strength: Decibels(level) }
  })
}

test "reflections that have passed leave no trace, however many reads they brought" (
  home: Side,
  ms_apart: Apart,
  reflections: Reflections,
  leaves_at: Near,
) {
  away = home.opposite()
  var reflected = List<Read>(), time = start() + 6s
  for reflection in reflections {
    apart = 1ms * reflection.ms_apart
    end = time + max(apart * reflection.reads, 5s)
    reflected.append(regular_reads(away, reflection.level, time, end, apart))
    time = end + max(apart * 5, 5s) + 1s * reflection.seconds_after
  }

  calm = regular_reads(home, -50, start(), time - step, 1ms * ms_apart)
    + regular_reads(away, leaves_at, time, time + 10s, 1ms * ms_apart)
  expect crossings_of(calm).size == 1
  expect crossings_of(calm + reflected) == crossings_of(calm)
}

test "no gaps between reads lose the exit that follows them, or change its time" (
  later: List<(Side, Pause)>,
  first: Side,
) {
  (turns, apart) = first_turns()
  parked = Stand { inside: -52, outside: -62, later }.reads(start(), first, turns, apart)
  ready = parked + steady_reads(-52, -62, end_of_step(end_of(parked)), 8)
  leaving = steady_reads(-70, -46, end_of(ready), 16)
  expect crossings_of(ready + leaving)
    == [Crossing { time: end_of(ready) + step, door: "main", tag: "0", direction: :exit }]
}

// Reads at random times leave much longer gaps than those of the other tests do. The limits are the
// counts that were measured, and README.md says why they aren't 0.
test "at a simulated doorway, linen that's read at random times seldom crosses by itself" {
  set_time_limit(120s)
  (meters, noise, limit) = each((-1.0, 0.0, 2), (0.0, 0.0, 8), (-1.0, 2.5, 7), (0.0, 2.5, 13))
  conditions = Conditions { reads_per_second: 0.5, noise, is_busy: true }
  crossings = crossings_of(cart_reads(Route(meters).wait(1200), 100, conditions, seed: 1))
  expect crossings.size <= limit

  // With no noise, only a visit's first reads can mislead.
  if noise == 0 {
    expect crossings.all(crossing => crossing.time < start() + 10s)
  }
}

type Ahead = Int where -78 <= it <= -69
type Blocked = Int where -76 <= it <= -64
type Peak = Int where -56 <= it <= -44
type Lag = Int where -19 <= it <= 19
type Fall = Int where 6 <= it <= 20
type Stage = Int where 3 <= it <= 8
type Wavering = Int where 0 <= it <= 20  // In tenths of a dB.
type Stood = Int where 20 <= it <= 120

// Someone stands by parked linen, and then wheels it through the door and away. The signal ahead
// rises in two stages, and fades in three.
data Fetching {
  from: Side,
  behind: Near,
  ahead: Ahead?,
  blocked: Blocked,
  steps_stood: Stood,
  peak: Peak,
  stage_steps: Stage,
  lag: Lag,     // The steps from the rise until the signal behind falls, which may come first.
  fall: Fall?,  // By this much for a second, or else straight to silence.
  wavering: Wavering,
}
  where blocked <= -66 or lag <= stage_steps * 3,  // Or it leads again, so the item turned back.
    lag > 0 or stage_steps >= 4  // Or all that shows is a sudden rise, like a reflection's.

const parked_steps = 40

fn Fetching.rise(self) -> Int { parked_steps + @steps_stood + max(-@lag, 0) }

fn Fetching.levels_behind(self) -> List<Int?> {
  var levels = List<Int?>()
  levels.grow_by(parked_steps, @behind)
  levels.grow_to(@rise() + @lag, @blocked)
  if @fall is some(fall) { levels.grow_by(4, @blocked - fall) }
  levels
}

fn Fetching.levels_ahead(self) -> List<Int?> {
  var levels = List<Int?>()
  levels.grow_by(@rise(), @ahead)
  for level in [@peak - 5, @peak, @peak - 6, @peak - 13, -74] {
    levels.grow_by(@stage_steps, level)
  }

  levels.grow_to(max(levels.size, @levels_behind().size + 4), -74)
  levels
}

fn Fetching.reads(self) -> List<Read> {
  var reads = List<Read>()
  for (side, levels) in [(@from, @levels_behind()), (@from.opposite(), @levels_ahead())] {
    for at, level in levels {
      error = Decibels.units(@wavering * if at % 2 == 0 { -10 } else { 10 })
      strength = Decibels(level else continue) + error
      reads.push(Read { time: start() + step * at, door: "main", side, tag: "0", strength })
    }
  }

  reads
}

test "fetched linen crosses, however it wavers, if its signals change under five seconds apart" (
  fetching: Fetching,
) {
  expect directions_of(crossings_of(fetching.reads()), 0)
    == [direction_to(fetching.from.opposite())]
}

// The crossings of 200 items that are parked 1.2 m inside, and leave after 30 seconds.
fn fetched_cart(to: F64, speed: F64, reads_per_second: F64) -> List<Crossing> {
  route = Route(-1.2).wait(30).to(to, speed).wait(30)
  calm = cart_reads(route, 200, Conditions { reads_per_second, noise: 2 }, seed: 1)
  crossings_of(disturb(calm, :inside, -15, 24s, 32s))
}

fn count_lost(crossings: [Crossing]) -> Int {
  List.filled_by(200, tag => directions_of(crossings, tag)).count(detected => detected != [:exit])
}

test "at a simulated doorway, a cart loses nothing when whoever fetches it blocks the antenna" {
  crossings = fetched_cart(to: 9, speed: 1, reads_per_second: each(2.0, 4.0, 8.0))
  expect count_lost(crossings) == 0

  // Its items pass the threshold from 30.7 to 31.7 seconds. Blocking alone can give the lead to
  // the outside, so a few are dated early, but none is left to make a cartload after the rest.
  expect crossings.count(crossing => crossing.time > start() + 33s) == 0
}

// The limits are the counts that were measured, with nothing to spare.
test "a fetched cart that's rushed, or stops beyond the door, loses no more than README.md says" {
  (to, speed, limits) =
    each((9.0, 2.0, [13, 3, 0]), (1.5, 1.0, [48, 61, 57]), (4.0, 1.0, [26, 38, 29]))
  for index, reads_per_second in [2.0, 4.0, 8.0] {
    expect count_lost(fetched_cart(to, speed, reads_per_second)) <= limits[index]
  }
}

// Some of these changes are under five seconds apart, and are taken for moves. The limits are the
// counts that were measured, with nothing to spare.
test "no more parked items cross than was measured, when disturbances look like a fetch" {
  set_time_limit(120s)
  (reads_per_second, limit) = each((2.0, 185), (4.0, 179), (8.0, 177))
  var wrong = 0
  for lag in -6..=6 {
    calm = cart_reads(Route(-1.2).wait(70), 30, Conditions { reads_per_second, noise: 2 }, lag + 7)
    blocked = disturb(disturb(calm, :inside, -15, 20s, 55s), :inside, -20, 31s + 1s * lag, 55s)
    crossings =
      crossings_of(disturb(disturb(blocked, :outside, 8, 31s, 35s), :outside, 8, 32s, 34s))
    wrong += Set.of(crossings.map(crossing => crossing.tag)).size
  }

  expect wrong <= limit
}

test "a crossing that settles while a fetched item is still going away comes after it" (
  fetching: Fetching,
) {
  reads = fetching.reads()
  crossings = crossings_of(reads + walk_through("dock", "1", :inside, step * fetching.rise() + 1s))
  expect crossings.size == 2 and crossings[0].time <= crossings[1].time
  expect crossings.filter(crossing => crossing.tag == "0") == crossings_of(reads)
}

type Wait = Int where 1 <= it <= 30  // In seconds.

test "crossings stay in order around a fetched item, whatever the waits" (
  fetching: Fetching,
  settle: Wait,
  silence: Wait,
  lag: Lag,
) {
  tuning = Tuning { settle: 1s * settle, silence: 1s * silence }
  other = walk_through("dock", "1", :inside, step * (fetching.rise() + lag) - 2s)
  apart = detections_of(other, tuning).crossings + detections_of(fetching.reads(), tuning).crossings
  expect detections_of(fetching.reads() + other, tuning).crossings
    == apart.sorted_by(crossing => crossing.time)
}
