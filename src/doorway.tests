// A simulated doorway. It knows where each item really is, and nothing of how crossings are
// detected.
import random
import ./helpers { start }
import ./reads { Decibels, Name, Read, Side, Strength }

// Where an item is at some time, in meters past the threshold. Inside is negative.
pub data Waypoint { seconds: F64, meters: F64 }

// Builds an item's path, leg by leg.
pub type Route { pub readonly waypoints: List<Waypoint> }

pub fn Route.new(meters: F64) -> Route { Route { waypoints: [Waypoint { seconds: 0, meters }] } }

pub fn Route.end(self) -> Waypoint { @waypoints[@waypoints.size - 1] }

pub fn Route.to(self, meters: F64, speed: F64) -> Route {
  seconds = @end().seconds + (meters - @end().meters).abs() / speed
  Route { waypoints: @waypoints + [Waypoint { seconds, meters }] }
}

pub fn Route.wait(self, seconds: F64) -> Route {
  Route { waypoints: @waypoints + [Waypoint { ..@end(), seconds: @end().seconds + seconds }] }
}

fn Route.meters_at(self, seconds: F64) -> F64 {
  next = @waypoints.find_where(point => point.seconds > seconds) else return @end().meters
  (from, to) = (@waypoints[next - 1], @waypoints[next])
  from.meters + (to.meters - from.meters) * (seconds - from.seconds) / (to.seconds - from.seconds)
}

pub data Conditions {
  reads_per_second: F64 = 8,  // For each antenna, while the tag is in range.
  noise: F64 = 2.5,           // The standard deviation of a read's strength, in dB.
  is_busy: Bool = false,      // Whether a read is as likely at any time, however recent the last.
}

const antenna_meters = 0.7  // From the threshold, on each side.
const wall_loss = 4.0       // For a tag on the other side of the door.
const faintest = -78.0

// Returns the reads of one tag, which is `offset` meters along the cart. Each tag has its own
// quality and its own height under the antennas.
pub fn reads_along(
  route: Route,
  tag: Name,
  offset: F64,
  conditions: Conditions,
  edit rng: random.Rng,
) -> List<Read> {
  at_one_meter = -54 + 8 * rng.float()
  drop = 0.7 + 0.5 * rng.float()
  var reads = List<Read>()
  for side in Side.all {
    sign = if side is :inside { -1.0 } else { 1.0 }
    var seconds = 0.0
    loop {
      pause = if conditions.is_busy { -(1 - rng.float()).ln() } else { 0.25 + 1.5 * rng.float() }
      seconds += pause / conditions.reads_per_second
      if seconds > route.end().seconds { break }
      meters = route.meters_at(seconds) + offset
      distance_squared = (meters - sign * antenna_meters).powi(2) + drop.powi(2)
      shielding = wall_loss * (0.5 - sign * meters).clamp(0, 1)
      level =
        at_one_meter - 20 * distance_squared.log10() - shielding + conditions.noise * rng.normal()

      if level < faintest { continue }
      ms = (seconds * 1000).to_int() else panic("a route is short")
      strength = Decibels.from_float(level, :half_even) else panic("a level is finite")
      reads.push(Read { time: start() + Duration.from_ms(ms), door: "main", side, tag, strength })
    }
  }

  reads
}

// The reads of a cart that's a meter long, in order of time. Its tags are "0", "1" and so on.
pub fn cart_reads(route: Route, tag_count: Int, conditions: Conditions, seed: Int) -> List<Read> {
  var rng = random.new(seed), reads = List<Read>()
  for tag in 0..tag_count {
    reads.append(reads_along(route, "{tag}", rng.float() - 0.5, conditions, edit rng))
  }

  reads.sort_by(read => read.time)
  reads
}
