// What one run leaves for the next.
import bytes { Bytes }
import crc
import ./detector { Crossing, Direction }
import ./reads { Name }

pub data LastCrossing {
  time: Moment,
  door: Name,
  direction: Direction,
  is_found: Bool = false,  // It was an exit, and the item has since been found on the shelves.
}

pub fn LastCrossing.of(crossing: Crossing) -> LastCrossing {
  LastCrossing { time: crossing.time, door: crossing.door, direction: crossing.direction }
}

pub fn LastCrossing.is_out(self) -> Bool { @direction is :exit and not @is_found }

pub data Register {
  // The latest time that two reads in a row of one run have reached, or the latest crossing's.
  clock: Moment? = none,
  cartloads: Size = 0,                              // How many have been numbered.
  last_crossings: Map<Name, LastCrossing> = Map(),  // By tag.
  // By tag, the latest start of an unsure entry. It's kept whatever the tag's last crossing was,
  // since a visit can end while an earlier exit is still settling at another door.
  unsure_entries: Map<Name, Moment> = Map(),
}

pub Register is Bytes { is_saved = true }

// Counts those of these tags that are out as having come back, until each next crosses.
pub fn Register.tick_off(edit self, scanned: Set<Name>) {
  // Each of them whose last crossing was an exit is found. Nothing else changes, not even that
  // exit.
  claim identical(self, Register { ..old self, last_crossings: @last_crossings })
  claim every tag: Name {
    @last_crossings.get(tag)
      == if scanned.has(tag)
          and (old @last_crossings).get(tag) is some(last)
          and last.direction is :exit {
            LastCrossing { ..last, is_found: true }
          } else {
            (old @last_crossings).get(tag)
          }
  }

  for tag in scanned {
    if edit @last_crossings.get(tag) is some(last) and last.is_out() { last.is_found = true }
  }
}

// A register's file has this heading, then a checksum of the rest, and then the Register.
const heading = "linen register\n"

pub fn Register.encode(self) -> List<u8> {
  body = bytes.encode(self)
  concat([heading, crc.crc32(0, body).be_bytes(), body])
}

// Returns none unless these are the contents of a whole, undamaged register.
pub fn Register.decode(contents: [u8]) -> Register? {
  rest = try contents.strip_prefix(heading)
  checksum = try rest.be32(0)
  body = rest[4..]
  if checksum != crc.crc32(0, body) { return none }
  bytes.try_decode<Register>(body)
}

pub proof fn reads_back(register: Register) { claim Register.decode(register.encode()) == register }
