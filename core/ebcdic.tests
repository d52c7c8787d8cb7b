test "well-known codes" {
  expect encode(' ') == 0x40 and encode('A') == 0xc1 and encode('z') == 0xa9
  expect encode('0') == 0xf0 and encode('-') == 0x60 and encode('[') == 0xba
  expect encode('é') == 0x51
}

test "every code stands for a character of its own" {
  for code in 0x40..=0xfe { expect encode(decode(Graphic(code))) == Graphic(code) }
}

test "controls and characters beyond Latin-1 have no code" {
  expect encode(each('\0', '\n', '\u{11}', '\u{7f}', '\u{9f}', '\u{100}', '€')) is none
}
