// What a doorway antenna reports.

// A door has an antenna on each side. Inside is the linen room.
pub type Side = inside | outside

pub fn Side.opposite(self) -> Side {
  match self {
    :inside => :outside
    :outside => :inside
  }
}

pub type Decibels = Decimal(2)

// A signal's strength in dBm. Real tags come in between about -90 and -30.
pub type Strength = Decibels where -150 <= it <= 0

// The name of a door, a tag or a type of linen.
pub type Name = Text where not it.is_empty(), "can't be blank"

pub data Read { time: Moment, door: Name, side: Side, tag: Name, strength: Strength }
