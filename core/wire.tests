import ./ebcdic

test "addresses from the 3270's reference card" {
  expect encode_address(0, 1920) == 0x4040
  expect encode_address(80, 1920) == 0xc150
  expect encode_address(1919, 1920) == 0x5d7f
}

test "only a screen of more than 4,096 cells gets 14-bit addresses" {
  expect encode_address(4095, 4096) == 0x7f7f
  expect encode_address(4095, 4097) == 0x0fff
  expect encode_address(16_383, 16_384) == 0x3fff
}

test "either form is read on any screen" {
  expect read_address([0xc1, 0x50], 0, 16_384) == 80
  expect read_address([0x00, 0x50], 0, 1920) == 80
}

test "an address has to be whole, and on the screen" {
  expect read_address([0x11, 0x40], 1, 1920) fails :truncated
  expect read_address([0x11, 0x5e, 0x40], 1, 1920) fails :bad_address(1)
}

// A reader ignores the top two bits, so no round trip would notice a mistake in them.
test "six bits are sent as the reference card's characters" {
  card = ` ABCDEFGHI¢.<(+|&JKLMNOPQR!$*);¬-/STUVWXYZ¦,%_>?0123456789:#@'="`
  expect List.filled_by(64, bits => ebcdic.decode(printable(bits))) == card.char_list()
}
