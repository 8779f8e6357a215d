// What one run leaves for the next.
import ./detector { Crossing, Direction }
import ./reads { Name }

pub data LastCrossing { time: Moment, door: Name, direction: Direction }

pub fn LastCrossing.of(crossing: Crossing) -> LastCrossing {
  LastCrossing { time: crossing.time, door: crossing.door, direction: crossing.direction }
}

pub data Register {
  cartloads: Size = 0,                              // How many have been numbered.
  last_crossings: Map<Name, LastCrossing> = Map(),  // By tag.
}
