// What one run leaves for the next.
import ./detector { Crossing, Direction }
import ./reads { Name }

pub data LastCrossing { time: Moment, door: Name, direction: Direction }

pub fn LastCrossing.of(crossing: Crossing) -> LastCrossing {
  LastCrossing { time: crossing.time, door: crossing.door, direction: crossing.direction }
}

pub data Register {
  // The latest time that two reads in a row of one run have reached, or the latest crossing's.
  clock: Moment? = none,
  cartloads: Size = 0,                              // How many have been numbered.
  last_crossings: Map<Name, LastCrossing> = Map(),  // By tag.
}
