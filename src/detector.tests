import ./helpers { start, walk_through }

fn crossings_of(reads: [Read]) -> List<Crossing> {
  var detector = Detector.new(Tuning {}), crossings = List<Crossing>()
  for read in reads.sorted_by(read => read.time) { crossings.append(detector.hear(read)) }
  crossings + detector.finish()
}

test "tags and doors are followed apart, and crossings come in order of time" {
  reads = walk_through("west", "b", :inside, 1s)
    + walk_through("west", "a", :outside, 1s)
    + walk_through("east", "c", :inside, 0s)
    + walk_through("east", "b", :outside, 2h)

  expect crossings_of(reads) == [
    Crossing { time: start() + 2500ms, door: "east", tag: "c", direction: :exit },
    Crossing { time: start() + 3500ms, door: "west", tag: "a", direction: :entry },
    Crossing { time: start() + 3500ms, door: "west", tag: "b", direction: :exit },
    Crossing { time: start() + 2h + 2500ms, door: "east", tag: "b", direction: :entry },
  ]
}

test "two sides make a crossing only for the same tag at the same door" {
  (door, tag) = each(("east", "a"), ("west", "b"))
  reads = walk_through("west", "a", :inside, 0s)
    .map(read => if read.side is :inside { read } else { Read { ..read, door, tag } })

  expect crossings_of(reads) == []
}

test "a long silence between the two sides isn't a crossing" {
  (pause, count) = each((9s, 1), (10s, 0))
  reads = walk_through("west", "a", :inside, 0s).map(read => {
    if read.side is :inside { read } else { Read { ..read, time: read.time + pause } }
  })

  expect crossings_of(reads).size == count
}

test "a tag that has gone is forgotten, and quiet years take no time" {
  var detector = Detector.new(Tuning {})
  for read in walk_through("west", "a", :inside, 0s) { _ = detector.hear(read) }
  expect detector.hear(walk_through("west", "b", :inside, 24h * 365 * 5000)[0]).size == 1
  expect detector.tracks.size == 1
}
