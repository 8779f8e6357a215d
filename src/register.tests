import codec
import ./helpers { start }

test "a register reads back as it was saved" (register: Register) {
  expect Register.decode(register.encode()) == register
}

test "a register that's cut short, added to or damaged is refused" (
  register: Register,
  position: u16,
  flips: u8,
) {
  var saved = register.encode()
  index = Int(position) % saved.size
  expect Register.decode(saved[..index]) is none
  expect Register.decode(concat([saved, [flips]])) is none

  saved[index] = saved[index] ^ flips
  expect (Register.decode(saved) is none) == (flips != 0)
}

// As the program wrote it before linen could be found.
const older_register =
  "6c696e656e2072656769737465720a7ef9cf3984f91a508731ec0bef1ee0ee03b5c66406624253321e0087ce"
    + "b4c664066a425331830718dc96d8c6c068d7446d61696e1ea0a5033a766406425332830718dc96d8c6c068d7"
    + "446d61696e1e3076073a766406425839830718dc96d8c6c068d7446d61696e1ec0460b3a7664064254328307"
    + "18dc96d8c6c0501d446d61696e1ea0c58993b26406425431830718dc96d8c6c068d7446d61696e1ea02561b1"
    + "c6640603"

test "a register from before linen could be found still opens, with nothing found" {
  saved = codec.from_hex(older_register) else panic("that's hex")
  expect Register.decode(saved) == Register {
    clock: start() + 96h + 63500ms,
    cartloads: 3,
    last_crossings: Map.of_pairs([
      ("S1", LastCrossing { time: start() + 2500ms, door: "main", direction: :exit }),
      ("S2", LastCrossing { time: start() + 2750ms, door: "main", direction: :exit }),
      ("X9", LastCrossing { time: start() + 3s, door: "main", direction: :exit }),
      ("T2", LastCrossing { time: start() + 72h + 2500ms, door: "main", direction: :entry }),
      ("T1", LastCrossing { time: start() + 96h + 2500ms, door: "main", direction: :exit }),
    ]),
    unsure_entries: Map.of_pairs([("S2", start() + 96h + 1m)]),
  }
}
