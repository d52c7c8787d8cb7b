// The station's characters, which are those of EBCDIC code page 037. It has a code for each
// printable character of Latin-1.

must not panic

// The code of a character that can be shown. The codes below these are for orders and controls.
pub type Graphic = u8 where 0x40 <= it <= 0xfe

// The Latin-1 character for each Graphic, in order.
const latin1: [u8; 191] = [
  0x20, 0xa0, 0xe2, 0xe4, 0xe0, 0xe1, 0xe3, 0xe5, 0xe7, 0xf1, 0xa2, 0x2e, 0x3c, 0x28, 0x2b, 0x7c,
  0x26, 0xe9, 0xea, 0xeb, 0xe8, 0xed, 0xee, 0xef, 0xec, 0xdf, 0x21, 0x24, 0x2a, 0x29, 0x3b, 0xac,
  0x2d, 0x2f, 0xc2, 0xc4, 0xc0, 0xc1, 0xc3, 0xc5, 0xc7, 0xd1, 0xa6, 0x2c, 0x25, 0x5f, 0x3e, 0x3f,
  0xf8, 0xc9, 0xca, 0xcb, 0xc8, 0xcd, 0xce, 0xcf, 0xcc, 0x60, 0x3a, 0x23, 0x40, 0x27, 0x3d, 0x22,
  0xd8, 0x61, 0x62, 0x63, 0x64, 0x65, 0x66, 0x67, 0x68, 0x69, 0xab, 0xbb, 0xf0, 0xfd, 0xfe, 0xb1,
  0xb0, 0x6a, 0x6b, 0x6c, 0x6d, 0x6e, 0x6f, 0x70, 0x71, 0x72, 0xaa, 0xba, 0xe6, 0xb8, 0xc6, 0xa4,
  0xb5, 0x7e, 0x73, 0x74, 0x75, 0x76, 0x77, 0x78, 0x79, 0x7a, 0xa1, 0xbf, 0xd0, 0xdd, 0xde, 0xae,
  0x5e, 0xa3, 0xa5, 0xb7, 0xa9, 0xa7, 0xb6, 0xbc, 0xbd, 0xbe, 0x5b, 0x5d, 0xaf, 0xa8, 0xb4, 0xd7,
  0x7b, 0x41, 0x42, 0x43, 0x44, 0x45, 0x46, 0x47, 0x48, 0x49, 0xad, 0xf4, 0xf6, 0xf2, 0xf3, 0xf5,
  0x7d, 0x4a, 0x4b, 0x4c, 0x4d, 0x4e, 0x4f, 0x50, 0x51, 0x52, 0xb9, 0xfb, 0xfc, 0xf9, 0xfa, 0xff,
  0x5c, 0xf7, 0x53, 0x54, 0x55, 0x56, 0x57, 0x58, 0x59, 0x5a, 0xb2, 0xd4, 0xd6, 0xd2, 0xd3, 0xd5,
  0x30, 0x31, 0x32, 0x33, 0x34, 0x35, 0x36, 0x37, 0x38, 0x39, 0xb3, 0xdb, 0xdc, 0xd9, 0xda,
]

// The code for each Latin-1 character, or 0 if it has none.
const codes: [u8; 256] = inverted()

fn inverted() -> [u8; 256] {
  var inverse = [u8(0); 256]
  for index, character in latin1 { inverse[character] = u8(index + 0x40) }
  inverse
}

// The code for a Unicode code point, or 0 if it has none.
pub spec fn code_of(point: Int) -> u8 { codes.get(point) else 0 }

// Returns none for a character that the station can't show.
pub fn encode(character: Char) -> Graphic? {
  claim (result is not none) == (character is ' '..='~' | '\u{a0}'..='ÿ')
  claim if result is some(code) { decode(code) == character }
  claim (result else 0) == code_of(Int(character))

  Graphic.of(try codes.get(Int(character)))
}

pub fn decode(code: Graphic) -> Char { Char(latin1[code - 0x40]) }
