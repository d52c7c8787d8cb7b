import ./sketch { bytes_of }

test "well-known codes" {
  expect encode(' ') == 0x40 and encode('A') == 0xc1 and encode('z') == 0xa9
  expect encode('0') == 0xf0 and encode('-') == 0x60 and encode('[') == 0xba
  expect encode('é') == 0x51
}

test "every code stands for a character of its own" {
  for code in 0x40..=0xfe { expect encode(decode(Graphic(code))) == Graphic(code) }
}

test "controls and characters beyond Latin-1 have no code" {
  expect encode(each('\0', '\n', '\u{11}', '\u{7f}', '\u{9f}', '\u{100}', '€')) is none
}

// The claims only say that the two tables agree. These codes are from Python's cp037 codec.
test "every printable character of Latin-1 has its code from code page 037" {
  reference = [
    "405a7f7b5b6c507d4d5d5c4e6b604b61f0f1f2f3f4f5f6f7f8f97a5e4c7e6e6f",
    "7cc1c2c3c4c5c6c7c8c9d1d2d3d4d5d6d7d8d9e2e3e4e5e6e7e8e9bae0bbb06d",
    "79818283848586878889919293949596979899a2a3a4a5a6a7a8a9c04fd0a141",
    "aa4ab19fb26ab5bdb49a8a5fcaafbc908feafabea0b6b39dda9b8bb7b8b9ab64",
    "65626663679e687471727378757677ac69edeeebefecbf80fdfefbfcadae5944",
    "45424643479c4854515253585556578c49cdcecbcfcce170dddedbdc8d8edf",
  ]

  characters =
    List.filled_by(256, point => Char(u8(point))).filter(c => c is ' '..='~' | '\u{a0}'..='ÿ')
  expect characters.map(character => u8(encode(character) else 0)) == bytes_of(reference.join(""))
}
