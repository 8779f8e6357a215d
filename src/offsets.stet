// Corrects an antenna that reads too high or too low.
import ./reads { Decibels, Name, Side, Strength }

// A read and its offset are added before they're rounded, as they would be in a corrected log.
pub type Exact = Decimal(16)
type Correction = Exact where -50 <= it <= 50

pub data Offset { door: Name, side: Side, correction: Correction }

Offset is Shown {
  fn text(self) -> Text { "{@door}:{@side.name}:{@correction}" }
}

pub Offset is FromText {
  misfit = "must be DOOR:SIDE:DB, with a side of inside or outside, and -50 to 50 dB"

  // The door's name may have colons in it.
  fn read(text: Str) -> Offset? {
    (antenna, some(number)) = text.cut_last(':') else return none
    (door, some(side)) = antenna.cut_last(':') else return none
    Offset {
      door: try Name.of(door.trim()),
      side: try Side.from_name(side.trim()),
      correction: try Correction.of(try Exact.from_float(try number.trim().to_float(), :half_even)),
    }
  }
}

pub type Offsets = List<Offset>
  where Set.of(it.map(offset => (offset.door, offset.side))).size == it.size,
    "can't be given twice for one antenna"

// A sum that's beyond the range of a Strength counts as that limit.
pub fn Offset.correct(self, rssi: F64) -> Strength? {
  sum = (try Exact.from_float(rssi, :half_even)) + @correction
  Strength.of(try Decibels.from_decimal(sum.clamp(-150, 0), :half_even))
}

expect Offset.read(" bay:2 :inside:+1.5")
  == Offset { door: "bay:2", side: :inside, correction: 1.5 }
