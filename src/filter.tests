import json
import random
import ./doorway { Conditions, Route, reads_along }
import ./helpers { Errand, Few, slip_through, start, walk_through }
import ./reads { Decibels, Name, Side }
import ./report
import ./spots { stretch_of }
import ./stretches { reads_of }

fn new_filter() -> Filter {
  var items = Inventory.new()
  items.add("0", "towel")
  items.add("1", "sheet")
  items.add("2", "sheet")
  Filter.new(Settings { max_delay: 2s, tuning: Tuning {}, cart_gap: 2s, explains: false }, items)
}

// What the tests need from each kind of line.
data Line {
  event: Text,
  cartload: Int = 0,
  direction: Text,
  tag: Text = "",
  kind: Text = "",
  items: Int = 0,
  inside_best: Int = 0,
  outside_best: Int = 0,
  counts: Map<Text, Int> = Map(),
}

Line is json.Json { kind as "type" }

fn lines_of(events: [Event]) -> List<Line> {
  events.flat_map(event => report.lines_of(event)).map(line => json.decode<Line>(line))
}

fn output_for(reads: [Read]) -> List<Line> {
  var filter = new_filter(), events = List<Event>()
  for read in reads.sorted_by(read => read.time) { events.append(filter.add(read)) }
  lines_of(events + filter.finish())
}

test "carts that pass parked linen come out as whole cartloads" {
  var rng = random.new(each(1, 2, 3)), reads = List<Read>()
  carts = [
    (0, 40, Route(-6).to(6, speed: 1)),
    (40, 65, Route(-6).wait(5).to(6, speed: 1)),
    (65, 75, Route(6).wait(5).to(-6, speed: 1)),
    (75, 85, Route(-6).wait(12).to(1, speed: 1).to(-6, speed: 1)),
    (85, 115, Route(-1).wait(40)),
  ]

  for (first, last, route) in carts {
    for tag in first..last {
      reads.append(reads_along(route, "{tag}", rng.float() - 0.5, Conditions {}, edit rng))
    }
  }

  loads = output_for(reads).filter(line => line.event == "cartload")
  expect loads.map(load => "{load.direction} {load.items}").sorted()
    == ["entry 10", "exit 25", "exit 40"]
  expect loads[0].counts == Map.of_pairs([("sheet", 2), ("towel", 1), ("unknown", 37)])
}

test "a cartload is printed while the log goes on, and not before its last item" {
  // The second item is as far behind the first as it can be.
  cart = walk_through("main", "1", :inside, 0s) + walk_through("main", "2", :inside, 2s)
  parked =
    List.filled_by(60, index => Read { ..cart[0], tag: "p", time: cart[0].time + 250ms * index })
  var filter = new_filter(), events = List<Event>()
  for read in (cart + parked).sorted_by(read => read.time) { events.append(filter.add(read)) }

  expect lines_of(events).map(line => line.items) == [0, 0, 2]
  expect filter.finish() == []
}

data Trip { wait: Few, tag: Few, from: Side }

test "each crossing is printed in one cartload, whose counts match its lines" (trips: List<Trip>) {
  // A tag's next trip waits until its last visit is over, so that each one is a crossing.
  var reads = List<Read>(), free_at = [0s; 4], after = 0s
  for trip in trips {
    after = max(after + 1s * trip.wait, free_at[trip.tag])
    free_at[trip.tag] = after + 15s
    reads.append(walk_through("main", "{trip.tag}", trip.from, after))
  }

  var load = List<Line>(), number = 1, printed = List<Text>()
  for line in output_for(reads) {
    expect line.cartload == number
    if line.event == "crossing" {
      load.push(line)
      printed.push("{line.tag} {line.direction}")
      continue
    }

    var counts = Map<Text, Int>()
    for crossing in load { counts.increment(crossing.kind) }
    expect line.counts == counts and line.items == load.size
    expect Set.of(load.map(crossing => crossing.tag)).size == load.size
    expect load.all(crossing => crossing.direction == line.direction)
    load.clear()
    number += 1
  }

  made = trips.map(trip => "{trip.tag} {if trip.from is :inside { "exit" } else { "entry" }}")
  expect load.is_empty() and printed.sorted() == made.sorted()
}

type Level = Int where -70 <= it <= -40
type Quarters = Int where 0 <= it <= 24
type Millis = Int where 1000 <= it <= 8000

// After a pause, a door hears a tag for so many quarters of a second. Its reads may be behind.
data Burst {
  pause: Few,
  quarters: Quarters,
  behind: Few,
  tag: Few,
  inside: Level?,
  outside: Level?,
}

fn burst_reads(bursts: [Burst]) -> List<Read> {
  var reads = List<Read>(), time = start()
  for burst in bursts {
    time += 700ms * burst.pause
    stretch = stretch_of((burst.quarters, burst.inside, burst.outside))
    from = time - 1s * burst.behind
    reads.append(reads_of([stretch], from: from, door: "{burst.tag / 2}", tag: "{burst.tag % 2}"))
    time += 250ms * burst.quarters
  }

  reads
}

// The filter's claims only cover the calls that return, so this also looks for a panic or a hang.
test "reads that are shuffled give the cartloads that they would in order" (
  bursts: List<Burst>,
  settle: Millis,
  silence: Millis,
  cart_gap: Few,
) {
  tuning = Tuning { settle: 1ms * settle, silence: 1ms * silence }
  settings = Settings { max_delay: 3s, tuning, cart_gap: 1s * cart_gap, explains: true }
  reads = burst_reads(bursts)
  outputs = [reads, reads.sorted_by(read => read.time)].map(log => {
    var filter = Filter.new(settings, Inventory.new()), events = List<Event>()
    for read in log { events.append(filter.add(read)) }
    (events + filter.finish()).flat_map(event => report.lines_of(event)).sorted()
  })

  expect outputs[0] == outputs[1]
}

type Halves = Int where -140 <= it <= -110  // Of a dBm.
type Pause = Int where 0 <= it <= 30        // In tenths of a second.

// Returns when a side's spell began and ended, and its strongest read, from all of its reads.
fn slow_spell(reads: [Read], side: Side, margin: Decibels) -> (Moment, Moment, Decibels)? {
  own = reads.filter(read => read.side == side)
  if own.size < 2 { return none }
  best = try own.map(read => read.strength).max()
  times = own.filter(read => best - read.strength < margin).map(read => read.time)
  (try times.min(), try times.max(), best)
}

// The line for one visit that had no crossing, if it's unsure.
fn slow_unsure(reads: [Read], tuning: Tuning) -> Line? {
  inside = try slow_spell(reads, :inside, tuning.margin)
  outside = try slow_spell(reads, :outside, tuning.margin)
  if reads.all(read => read.strength < tuning.strong) { return none }
  for (direction, first, second) in [("exit", inside, outside), ("entry", outside, inside)] {
    if second.0 - first.0 < 500ms or second.1 - first.1 < 500ms { continue }
    if second.0 > first.1 + tuning.settle or (first.1 - second.0) * 2 > second.1 - first.0 {
      continue
    }

    (inside_best, outside_best) = (inside.2.units.floor_div(100), outside.2.units.floor_div(100))
    return Line { event: "unsure", direction, tag: "1", kind: "unknown", inside_best, outside_best }
  }

  none
}

test "a visit is printed as unsure exactly when a slow model of the rule says so" (
  heard: List<(Side, Pause, Halves)>,
  explains: Bool,
) {
  var reads = List<Read>(), time = start()
  for (side, pause, halves) in heard {
    time += 100ms * pause
    reads.push(Read { time, door: "main", side, tag: "1", strength: Decibels.units(halves * 50) })
  }

  tuning = Tuning { strong: each(-65, -56), margin: each(1.5, 6), settle: each(1s, 5s) }
  settings = Settings { max_delay: 2s, tuning, cart_gap: 2s, explains }
  var filter = Filter.new(settings, Inventory.new()), events = List<Event>()
  for read in reads { events.append(filter.add(read)) }
  events.append(filter.finish())

  unsure =
    lines_of(events.filter(event => event is :visit(visit, _) and visit.outcome is :unsure(_)))
  has_crossed = events.any(event => event is :cartload(_, _))
  if not has_crossed and slow_unsure(reads, tuning) is some(line) {
    expect lines_of(events) == [line]
  } else {
    expect unsure == []
  }
}

// Returns the lines of one run, and the register that it leaves.
fn run_from(resumed: Register, reads: [Read]) -> (List<Text>, Register) {
  settings = Settings { max_delay: 2s, tuning: Tuning {}, cart_gap: 2s, explains: false }
  var filter = Filter.new(settings, Inventory.new(), resumed), events = List<Event>()
  for read in reads { events.append(filter.add(read)) }
  events.append(filter.finish())
  (events.flat_map(event => report.lines_of(event)), filter.register())
}

test "a resumed run flags a second exit, and carries on numbering" {
  (_, first) = run_from(Register {}, walk_through("main", "1", :inside, 0s))
  (_, idle) = run_from(first, [])
  (lines, _) = run_from(idle, walk_through("dock", "1", :inside, 24h))
  expect lines[0].contains(`"cartload":2,`) and lines[0].contains(`"missed_return":true`)
}

test "runs that are cut at quiet times give the lines and the register of one run" (
  errands: List<Errand>,
) {
  var logs: List<List<Read>> = [[]]
  for index, errand in errands {
    if errand.begins_a_run { logs.push([]) }
    logs[logs.size - 1].append(errand.reads(minute: index))
  }

  var lines = List<Text>(), carried = Register {}
  for log in logs {
    (printed, saved) = run_from(carried, log)
    lines.append(printed)
    carried = saved
  }

  expect (lines, carried) == run_from(Register {}, logs.flat_map(log => log))
}

fn clock_after(resumed: Moment?, times: [Moment]) -> Moment? {
  reads = times.map(time => Read { time, door: "main", side: :inside, tag: "1", strength: -50 })
  run_from(Register { clock: resumed }, reads).1.clock
}

test "it takes two reads in a row of one run to move the clock" {
  expect clock_after(none, []) is none and clock_after(none, [start()]) is none
  expect clock_after(none, [start(), start() + 1us, start() + 9000h]) == start() + 1us
  expect clock_after(none, [start() + 2s, start() + 1s, start()]) == start() + 1s
  expect clock_after(none, [earliest, earliest]) == earliest
  expect clock_after(start(), [start() + 1h]) == start()
}

test "a crossing that's later than the reads have reached sets the clock" {
  // Each of its reads follows one that's stuck at the start.
  stuck = Read { time: start(), door: "dock", side: :inside, tag: "2", strength: -50 }
  reads = walk_through("main", "1", :inside, 0s).flat_map(read => [stuck, read])
  expect run_from(Register {}, reads).1.clock == start() + 2500ms
}

// Missed returns take any crossing of this run to be later than the resumed ones.
test "no crossing is dated at or before the resumed clock" (bursts: List<Burst>, settle: Millis) {
  reads = burst_reads(bursts).sorted_by(read => read.time)
  clock = (reads.first() else return).time - 1us
  tuning = Tuning { settle: 1ms * settle }
  settings = Settings { max_delay: 2s, tuning, cart_gap: 2s, explains: false }
  var filter = Filter.new(settings, Inventory.new(), Register { clock }), events = List<Event>()
  for read in reads { events.append(filter.add(read)) }
  for event in events + filter.finish() {
    if event is :cartload(_, load) { expect load.start > clock }
  }
}

test "the register has each tag's latest unsure entry, whichever visit ended last" {
  first = slip_through("main", "1", :outside, 0s)
  lingering = List.filled_by(60, index => Read {
    ..first[15],
    time: first[15].time + 1s * (index + 1),
    strength: -75,
  })

  reads = first
    + lingering
    + slip_through("dock", "1", :outside, 20s)
    + slip_through("dock", "1", :inside, 2m)
    + slip_through("dock", "2", :inside, 3m)
  (lines, saved) = run_from(Register {}, reads.sorted_by(read => read.time))
  expect lines.count(line => line.contains("unsure")) == 4 and lines[0].contains("dock")
  expect saved.unsure_entries.entry_list().map(entry => (entry.key, entry.value))
    == [("1", start() + 20s)]
}
