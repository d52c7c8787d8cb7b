// The bytes that messages and replies have in common, as the 3270 data stream defines them.

must not panic

// An address has at most 14 bits.
pub const max_cells = 1 << 14

// The position of a cell, counted along the rows from 0.
pub type Address = Int where 0 <= it < max_cells
pub type CellCount = Int where 1 <= it <= max_cells

// This order is followed by an address.
pub const position_order: u8 = 0x11

// Why some bytes aren't a message or a reply. Each number is the offset of the byte at fault.
pub type Malformed = truncated | unknown_code(Size) | bad_address(Size)

Malformed is Shown {
  fn text(self) -> Text {
    match self {
      :truncated => "the message ends too soon"
      :unknown_code(offset) => "the code at byte {offset} is unknown, or isn't supported"
      :bad_address(offset) => "the address at byte {offset} isn't on the screen"
    }
  }
}

const six_bit_codes: [u8; 64] = [
  0x40, 0xc1, 0xc2, 0xc3, 0xc4, 0xc5, 0xc6, 0xc7, 0xc8, 0xc9, 0x4a, 0x4b, 0x4c, 0x4d, 0x4e, 0x4f,
  0x50, 0xd1, 0xd2, 0xd3, 0xd4, 0xd5, 0xd6, 0xd7, 0xd8, 0xd9, 0x5a, 0x5b, 0x5c, 0x5d, 0x5e, 0x5f,
  0x60, 0x61, 0xe2, 0xe3, 0xe4, 0xe5, 0xe6, 0xe7, 0xe8, 0xe9, 0x6a, 0x6b, 0x6c, 0x6d, 0x6e, 0x6f,
  0xf0, 0xf1, 0xf2, 0xf3, 0xf4, 0xf5, 0xf6, 0xf7, 0xf8, 0xf9, 0x7a, 0x7b, 0x7c, 0x7d, 0x7e, 0x7f,
]

// Six bits are sent as the low bits of a printable character, so that no link takes them for a
// control code. A reader ignores the top two.
pub fn printable(bits: Int) -> u8 {
  require 0 <= bits < 64
  claim result & 0x3f == bits and result >= 0x40

  six_bit_codes[bits]
}

// A screen of up to 4,096 cells gets two groups of six bits, which is all that the oldest stations
// read. A larger one gets a plain 14-bit number.
pub fn encode_address(address: Address, size: CellCount) -> u16 {
  require address < size
  claim address_in(u8(result / 256), u8(result % 256)) == address

  if size > 4096 { return u16(address) }
  u16(printable(address / 64)) * 256 + u16(printable(address % 64))
}

// The address that two bytes stand for.
pub spec fn address_in(high: u8, low: u8) -> Int {
  claim 0 <= result < max_cells

  if high < 0x40 { high * 256 + low } else { high % 64 * 64 + low % 64 }
}

// The top two bits say which form an address has.
fn decode_address(code: u16) -> Address {
  if code < 0x4000 { Int(code) } else { Int(code) / 256 % 64 * 64 + Int(code) % 64 }
}

pub fn read_address(bytes: [u8], offset: Size, size: CellCount) -> Address fails Malformed {
  claim if succeeds { result < size and offset + 2 <= bytes.size }
  claim if offset + 2 <= bytes.size {
    meant = address_in(bytes[offset], bytes[offset + 1])
    if meant < size { succeeds and result == meant } else { fails }
  }

  address = decode_address(bytes.be16(offset) else fail :truncated)
  if address >= size { fail :bad_address(offset) }
  address
}
