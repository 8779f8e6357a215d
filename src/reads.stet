// What a doorway antenna reports.
import time
import ./offsets { Offset }
import ./rows { BadLine, Rows }

// A door has an antenna on each side. Inside is the linen room.
pub type Side = inside | outside

pub fn Side.opposite(self) -> Side {
  match self {
    :inside => :outside
    :outside => :inside
  }
}

pub type Decibels = Decimal(2)

// A signal's strength in dBm. Real tags come in between about -90 and -30.
pub type Strength = Decibels where -150 <= it <= 0

// The least difference in strength that isn't noise.
pub type Margin = Decibels where 0 < it <= 150, "must be more than 0, and at most 150"

// The name of a door, a tag or a type of linen.
pub type Name = Text where not it.is_empty(), "can't be blank"

// The start of the year 0. No log can hold a time before it.
pub const earliest = Moment.from_ms(time.min_millis)
pub type ReadTime = Moment where it >= earliest

pub data Read { time: ReadTime, door: Name, side: Side, tag: Name, strength: Strength }

// Reads the lines of one log.
pub type Parser { rows: Rows, offsets: List<Offset> }

pub fn Parser.new(offsets: [Offset] = []) -> Parser {
  Parser { rows: Rows.new(["time", "door", "side", "tag", "rssi"]), offsets }
}

pub spec fn Parser.has_header(self) -> Bool { @rows.has_header() }

// Returns none for the header or a blank line.
pub fn Parser.parse(edit self, line: [u8]) -> Read? {
  claim if succeeds and result is none {
    rows.is_blank(line) or (not (old self).has_header() and @has_header())
  }

  claim if (old self).has_header() { @has_header() }

  if not @rows.add_line(line) { return none }
  var read = Read {
    time: time.parse(@rows.cell(0))
      else fail BadLine { message: "the time isn't like 2027-01-07T08:00:00.250Z" },
    door: parse_name(@rows.cell(1), "door"),
    side: Side.from_name(@rows.cell(2))
      else fail BadLine { message: "the side isn't inside or outside" },
    tag: parse_name(@rows.cell(3), "tag"),
    strength: parse_strength(@rows.cell(4))
      else fail BadLine { message: "the rssi isn't a number from -150 to 0" },
  }

  if @offsets.first_where(each => each.door == read.door and each.side == read.side)
      is some(offset) {
    rssi = @rows.cell(4).to_float() else panic("the rssi has been parsed")
    read.strength = offset.correct(rssi) else panic("the rssi is in range")
  }

  read
}

pub fn parse_name(cell: Str, column: Str) -> Name {
  Name.of(cell) else fail BadLine { message: "the {column} is blank" }
}

// Some readers give more places than a Strength has, so this rounds.
pub fn parse_strength(text: Str) -> Strength? {
  Strength.of(try Decibels.from_float(try text.to_float(), :half_even))
}
