// Builds short messages that turn one screen into another. orders.stet describes their format.

must not panic

import masks
import ./orders
import ./screen { Code, Screen, attribute_to_wire, is_attribute, is_flagged, null, unflagged }
import ./wire { Address, CellCount, encode_address, max_cells }

// These are the sizes of two orders, in bytes.
const position_size = 3
const repeat_size = 4

const blank: [Code; max_cells] = [null; max_cells]

// Returns a message that draws the screen, whatever the station showed before.
pub fn repaint(wanted: Screen) -> List<u8> {
  // A plain erase puts a station in its default size, and the other in its alternate size.
  is_default = wanted.columns == 80 and wanted.rows() == 24
  command = if is_default { orders.erase_command } else { orders.erase_alternate_command }
  var message = header(command, orders.reset_flags_bit, wanted.size())
  cursor: Address? = if wanted.cursor == 0 { none } else { wanted.cursor }
  put_changes(edit message, blank[..wanted.size()], wanted.cells, 0, cursor)
  message
}

// Returns a message that turns one screen into the other, with its flags and its cursor.
pub fn update(before: Screen, after: Screen) -> List<u8> {
  require before.size() == after.size(), before.columns == after.columns
  tested claim orders.apply(before, result) == after

  cursor: Address? = if after.cursor == before.cursor { none } else { after.cursor }
  message = if is_worth_resetting(before.cells, after.cells) {
    var known = copy before.cells
    orders.reset_flags(edit known)
    write(known, after.cells, orders.reset_flags_bit, cursor)
  } else {
    write(before.cells, after.cells, 0, cursor)
  }

  or_repaint(message, after)
}

// One bit turns off all the flags, but each that should stay on then has to be sent again.
simd fn is_worth_resetting(before: [Code], after: [Code]) -> Bool {
  require before.size == after.size <= max_cells

  var cleared: u16 = 0, kept: u16 = 0
  for address, code in before {
    was_flagged = is_attribute(code) & is_flagged(code)
    cleared += u16(was_flagged & (after[address] == unflagged(code)))
    kept += u16(was_flagged & (after[address] == code))
  }

  cleared > kept
}

internal fn or_repaint(take message: List<u8>, wanted: Screen) -> List<u8> {
  if message.size <= least_repaint_size(wanted.cells) { return message }
  whole = repaint(wanted)
  if whole.size < message.size { whole } else { message }
}

// Returns a size that the orders of a repaint can't be under, which saves building most repaints.
// An attribute takes two bytes. The last four characters of a run take a byte each, as themselves
// or as a repeat, and so do the last three nulls of a gap, as themselves or as a position.
simd fn least_repaint_size(cells: [Code]) -> Int {
  require cells.size <= max_cells

  var total: u16 = 0
  for at in 0..cells.size - repeat_size {
    code = cells[at]
    ahead = if code == null { cells[at + position_size] } else { cells[at + repeat_size] }
    total += if is_attribute(code) { 2 } else { u16(ahead != code) }
  }

  total
}

// A write starts at the station's cursor, but the operator may have moved that. So its first order
// is always a position.
internal fn write(known: [Code], wanted: [Code], control: u8, cursor: Address?) -> List<u8> {
  require known.size == wanted.size, 1 <= wanted.size <= max_cells, control < 64
  require if cursor is some(address) { address < wanted.size }

  var message = header(orders.write_command, control, 256)
  put_changes(edit message, known, wanted, none, cursor)
  message
}

fn header(command: u8, control: u8, likely_size: Size) -> List<u8> {
  require control < 64

  var message = List<u8>()
  message.reserve(likely_size)
  message.extend([command, wire.printable(control | orders.unlock_keyboard_bit)])
  message
}

// Appends the orders that turn the known cells into the wanted ones, and place the cursor if it's
// given. `start` is the station's current cell, if that's known.
simd fn put_changes(
  edit message: List<u8>,
  known: [Code],
  wanted: [Code],
  start: Address?,
  cursor: Address?,
) {
  require known.size == wanted.size, 1 <= wanted.size <= max_cells
  require if cursor is some(address) { address < wanted.size }

  size: CellCount = wanted.size
  var current: Int? = start, pending_cursor = cursor, at: Size = 0
  loop {
    at = next_change(known, wanted, at)
    if at == size { break }

    // Sending a cell or two again is shorter than going around them.
    if current is some(from) and 0 <= from <= at and is_cheap(wanted[from..at]) {
      for code in wanted[from..at] { put_cell(edit message, code) }
    } else {
      put_position(edit message, at, size)
    }

    if pending_cursor == at {
      message.push(orders.cursor_order)
      pending_cursor = none
    }

    code = wanted[at]
    length = literal_length(known, wanted, at)
    if length > 0 {
      end = if pending_cursor is some(address) and address > at {
        min(at + length, address)
      } else {
        at + length
      }

      message.extend(wanted[at..end])
      at = end
    } else if repeat_stop(known, wanted, at) is some(stop) {
      message.push(orders.repeat_order)
      message.put_be16(encode_address(stop % size, size))
      message.push(code)
      at = stop
    } else {
      put_cell(edit message, code)
      at += 1
    }

    current = at
  }

  if pending_cursor is some(address) and address < size {
    if current != address { put_position(edit message, address, size) }
    message.push(orders.cursor_order)
  }
}

// Returns the number of cells if there are no more changes.
inline fn next_change(known: [Code], wanted: [Code], from: Size) -> Size {
  require known.size == wanted.size, from <= wanted.size
  claim from <= result <= wanted.size

  var at = from
  while at + 32 <= wanted.size {
    changed = masks.bitmask_x32(lane => known[at + lane] != wanted[at + lane])
    if changed != 0 { return at + changed.trailing_zeros() }
    at += 32
  }

  while at < wanted.size and known[at] == wanted[at] { at += 1 }
  at
}

// Returns how many cells from here can be copied straight into the message, since they have
// changed, aren't attributes and can't start a repeat. It may count too few, and does so near the
// end.
inline fn literal_length(known: [Code], wanted: [Code], at: Size) -> Size {
  require known.size == wanted.size
  claim result == 0 or at + result <= wanted.size

  if at + 32 + repeat_size > wanted.size { return 0 }
  stops = masks.bitmask_x32(lane => {
    code = wanted[at + lane]
    may_repeat = (code == wanted[at + lane + 1]) & (code == wanted[at + lane + repeat_size])
    (code == known[at + lane]) | is_attribute(code) | may_repeat
  })

  stops.trailing_zeros()
}

inline fn is_cheap(cells: [Code]) -> Bool {
  cells.size < position_size and cells.size + cells.count(is_attribute) < position_size
}

// Returns the end of the run of equal cells that starts here, if a repeat is the best way to send
// it. A repeat pays if it passes more cells than its own size, and there's a change among the later
// ones or just after them.
inline fn repeat_stop(known: [Code], wanted: [Code], at: Size) -> Size? {
  require known.size == wanted.size, at < wanted.size
  claim if result is some(stop) { at < stop <= wanted.size }

  if is_attribute(wanted[at]) { return none }
  var stop = at + 1
  while stop < wanted.size and wanted[stop] == wanted[at] { stop += 1 }
  if stop - at <= repeat_size { return none }
  end = min(stop + 1, wanted.size)
  if known[at + repeat_size..end] != wanted[at + repeat_size..end] { stop } else { none }
}

inline fn put_position(edit message: List<u8>, address: Address, size: CellCount) {
  require address < size

  message.push(wire.position_order)
  message.put_be16(encode_address(address, size))
}

inline fn put_cell(edit message: List<u8>, code: Code) {
  if is_attribute(code) {
    message.extend([orders.field_order, attribute_to_wire(code)])
  } else {
    message.push(code)
  }
}
