// Carries out the host's messages. A message is a command, a control byte, and then any number of
// characters and orders:
//
//   11 address        position: go to that cell
//   3c address code   repeat: store the code in each cell up to that one, but not in it
//   1d attribute      start a field
//   13                put the cursor here
//
// A character, a null or an attribute is stored in the current cell, and the next goes in the cell
// after it. The first cell follows the last.

must not panic

import masks
import ./ebcdic { Graphic }
import ./effects { Effect, no_effect, text_is_stored }
import ./screen { Code, Screen, attribute_from_wire, null, unflagged }
import ./wire { Address, Malformed, max_cells, read_address }

// A write starts at the cursor. The other two start at the first cell of a cleared screen.
internal const write_command: u8 = 0xf1
internal const erase_command: u8 = 0xf5
internal const erase_alternate_command: u8 = 0x7e

// These are bits of the control byte. The flags are reset before any order is carried out.
internal const reset_flags_bit: u8 = 0x01
internal const unlock_keyboard_bit: u8 = 0x02

internal const repeat_order: u8 = 0x3c
internal const field_order: u8 = 0x1d
internal const cursor_order: u8 = 0x13

// Returns the screen as the message leaves it.
pub fn apply(before: Screen, message: [u8]) -> Screen fails Malformed {
  claim terminates
  claim if succeeds {
    result.size() == before.size() and result.columns == before.columns
  }

  // It accepts every message that has a meaning and no other, and does just what that means.
  claim succeeds == (effect_of(before, message) is not none)
  claim if succeeds and effect_of(before, message) is some(effect) {
    effect.turns(first_cells(before, message), result.cells)
      and result.cursor == (effect.cursor else first_address(before, message))
  }

  [command, control, ..] = message else fail :truncated
  var after = copy before
  match command {
    orders.write_command => if control & reset_flags_bit != 0 { reset_flags(edit after.cells) }
    orders.erase_command | orders.erase_alternate_command => after.clear()
    else => fail :unknown_code(0)
  }

  after.cursor = carry_out(message, edit after.cells, after.cursor)
  after
}

internal spec fn effect_of(before: Screen, message: [u8]) -> Effect? {
  if message.size < 2 or message[0] is not 0xf1 | 0xf5 | 0x7e { return none }
  no_effect(before.cells.size, first_address(before, message)).after(message[2..])
}

// These two say what a message's first order finds.
internal spec fn first_address(before: Screen, message: [u8]) -> Int {
  require message.size >= 2

  if message[0] == 0xf1 { before.cursor } else { 0 }
}

internal spec fn first_cells(before: Screen, message: [u8]) -> [u8] {
  require message.size >= 2

  before.cells.map(code => {
    if message[0] != 0xf1 { null } else if message[1] % 2 == 1 { unflagged(code) } else { code }
  })
}

internal fn unlocks_keyboard(message: [u8]) -> Bool {
  message.get(1) is some(control) and control & unlock_keyboard_bit != 0
}

internal simd fn reset_flags(edit cells: [Code]) {
  claim cells.size == old cells.size
  claim every at, code in old cells { cells[at] == unflagged(code) }

  for edit code in cells { code = unflagged(code) }
}

// Returns where the cursor ends up.
simd fn carry_out(message: [u8], edit cells: [Code], start: Address) -> Address fails Malformed {
  require start < cells.size <= max_cells, message.size >= 2
  spec whole = no_effect(cells.size, start).after(message[2..])
  claim if succeeds { result < cells.size }
  claim succeeds == (whole is not none)
  claim if succeeds and whole is some(effect) {
    effect.turns(old cells, cells) and result == (effect.cursor else start)
  }

  var cursor = start, address = start, offset: Size = 2
  spec var done = no_effect(cells.size, start)
  while offset < message.size {
    invariant offset <= message.size and done.after(message[offset..]) == whole
    invariant done.turns(old cells, cells)
    invariant done.current == address and (done.cursor else start) == cursor

    match message[offset] {
      wire.position_order => {
        address = read_address(message, offset + 1, cells.size)
        spec done = Effect { ..done, current: address }
        offset += 3
      }
      orders.repeat_order => {
        stop = read_address(message, offset + 1, cells.size)
        repeat(edit cells, address, stop, read_character(message, offset + 3))
        spec done = done.repeating(address, stop, message[offset + 3])
        address = stop
        offset += 4
      }
      orders.field_order => {
        cells[address] = attribute_from_wire(message.get(offset + 1) else fail :truncated)
        spec done = done.storing(address, [attribute_from_wire(message[offset + 1])])
        address = if address + 1 < cells.size { address + 1 } else { 0 }
        offset += 2
      }
      orders.cursor_order => {
        cursor = address
        spec done = Effect { ..done, cursor: address }
        offset += 1
      }
      else => {
        cells[address] = read_character(message, offset)
        count = 1 + copy_characters(message[offset + 1..], edit cells[address + 1..])
        proof text_is_stored(done, address, message[offset..], count)
        spec done = done.storing(address, message[offset..][..count])
        address = if address + count < cells.size { address + count } else { 0 }
        offset += count
      }
    }
  }

  cursor
}

// Copies up to 32 characters at once, and returns how many. It copies none near the end of either
// slice.
inline fn copy_characters(bytes: [u8], edit cells: [Code]) -> Size {
  claim result <= cells.size, result <= bytes.size
  claim every at in 0..result { 0x40 <= bytes[at] <= 0xfe }
  claim every at, code in old cells {
    cells[at] == if at < result { bytes[at] } else { code }
  }

  if bytes.size < 32 or cells.size < 32 { return 0 }
  count = masks.bitmask_x32(lane => Graphic.of(bytes[lane]) is none).trailing_zeros()
  for lane in 0..32 {
    byte = bytes[lane]
    cells[lane] = if u8(lane) < u8(count) and 0x40 <= byte <= 0xfe { byte } else { cells[lane] }
  }

  count
}

// An order that isn't known can't be skipped, since its operands would be taken for characters.
inline fn read_character(message: [u8], offset: Size) -> Code fails Malformed {
  byte = message.get(offset) else fail :truncated
  if byte == null { null } else { Graphic.of(byte) else fail :unknown_code(offset) }
}

// A repeat that stops where it starts goes all the way around.
fn repeat(edit cells: [Code], start: Address, stop: Address, code: Code) {
  require start < cells.size, stop < cells.size

  if start < stop {
    cells[start..stop].fill(code)
  } else {
    cells[start..].fill(code)
    cells[..stop].fill(code)
  }
}
