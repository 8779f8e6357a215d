// Reads and generated values that several files of tests share.
import time
import ./reads { Name, Read, Side }

pub fn start() -> Moment {
  time.parse("2027-01-07T08:00:00Z") else panic("that's a time")
}

// The reads of a clean crossing, which begins `after` the start: two seconds on each side.
pub fn walk_through(door: Name, tag: Name, from: Side, after: Duration) -> List<Read> {
  List.filled_by(16, index => {
    side = if index < 8 { from } else { from.opposite() }
    Read { time: start() + after + 250ms * index, door, side, tag, strength: -50 }
  })
}

// The same past an outside antenna that's too weak, which makes the visit unsure.
pub fn slip_through(door: Name, tag: Name, from: Side, after: Duration) -> List<Read> {
  walk_through(door, tag, from, after).map(read => {
    Read { ..read, strength: if read.side is :outside { -70 } else { -50 } }
  })
}

pub fn log_of(reads: [Read]) -> Text {
  var log = "time,door,side,tag,rssi\n"
  for read in reads {
    log.add("{read.time},{read.door},{read.side.name},{read.tag},{read.strength}\n")
  }

  log
}

// With so few values, generated ones are often the same.
pub type Few = Int where 0 <= it <= 3

// Lists that are short enough for slow tests.
pub type UpToFour<T> = List<T> where it.size <= 4
pub type UpToSix<T> = List<T> where it.size <= 6
pub type UpToEight<T> = List<T> where it.size <= 8

// One trip through a door, in several runs' logs. The tag is T0 to T3.
pub data Errand {
  tag: Few,
  from: Side,
  is_dock: Bool,
  is_unsure: Bool,
  begins_a_run: Bool,
  scan: List<Few>,  // If it begins a run that has a --found list, that lists these tags.
}

pub fn Errand.door(self) -> Name {
  if @is_dock { "dock" } else { "main" }
}

pub fn Errand.reads(self, minute: Int) -> List<Read> {
  if @is_unsure {
    slip_through(@door(), "T{@tag}", @from, 1m * minute)
  } else {
    walk_through(@door(), "T{@tag}", @from, 1m * minute)
  }
}
