test "a register reads back as it was saved" (register: Register) {
  expect Register.decode(register.encode()) == register
}

test "one that's cut short, added to or damaged is refused" (
  register: Register,
  position: u16,
  flips: u8,
) {
  var saved = register.encode()
  index = Int(position) % saved.size
  expect Register.decode(saved[..index]) is none
  expect Register.decode(concat([saved, [flips]])) is none

  saved[index] = saved[index] ^ flips
  expect (Register.decode(saved) is none) == (flips != 0)
}
