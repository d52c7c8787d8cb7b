// Builds short messages that turn one screen into another. orders.stet describes their format.

must not panic

import ./orders
import ./screen { Code, Screen, attribute_to_wire, is_attribute, is_flagged, null, unflagged }
import ./wire { Address, CellCount, encode_address, max_cells }

// These are the sizes of two orders, in bytes.
const position_size = 3
const repeat_size = 4

const blank: [Code; max_cells] = [null; max_cells]

// Returns a message that draws the screen, whatever the station showed before.
pub fn repaint(wanted: Screen) -> List<u8> {
  // A plain erase puts a station in its default size, and the other in its alternate size.
  is_default = wanted.columns == 80 and wanted.rows() == 24
  command = if is_default { orders.erase_command } else { orders.erase_alternate_command }
  var message = header(command, orders.reset_flags_bit)
  cursor: Address? = if wanted.cursor == 0 { none } else { wanted.cursor }
  put_changes(edit message, blank[..wanted.size()], wanted.cells, 0, cursor)
  message
}

// Returns a message that turns one screen into the other, with its flags and its cursor.
pub fn update(before: Screen, after: Screen) -> List<u8> {
  require before.size() == after.size(), before.columns == after.columns
  tested claim orders.apply(before, result) == after

  cursor: Address? = if after.cursor == before.cursor { none } else { after.cursor }
  message = if is_worth_resetting(before.cells, after.cells) {
    var known = copy before.cells
    orders.reset_flags(edit known)
    write(known, after.cells, orders.reset_flags_bit, cursor)
  } else {
    write(before.cells, after.cells, 0, cursor)
  }

  or_repaint(message, after)
}

// One bit turns off all the flags, but each that should stay on then has to be sent again.
fn is_worth_resetting(before: [Code], after: [Code]) -> Bool {
  require before.size == after.size <= max_cells

  var gain = 0
  for address, code in before {
    if is_attribute(code) and is_flagged(code) {
      gain += Int(after[address] == unflagged(code)) - Int(after[address] == code)
    }
  }

  gain > 0
}

internal fn or_repaint(take message: List<u8>, wanted: Screen) -> List<u8> {
  whole = repaint(wanted)
  if whole.size < message.size { whole } else { message }
}

// A write starts at the station's cursor, but the operator may have moved that. So its first order
// is always a position.
internal fn write(known: [Code], wanted: [Code], control: u8, cursor: Address?) -> List<u8> {
  require known.size == wanted.size, 1 <= wanted.size <= max_cells, control < 64
  require if cursor is some(address) { address < wanted.size }

  var message = header(orders.write_command, control)
  put_changes(edit message, known, wanted, none, cursor)
  message
}

fn header(command: u8, control: u8) -> List<u8> {
  require control < 64

  [command, wire.printable(control | orders.unlock_keyboard_bit)]
}

// Appends the orders that turn the known cells into the wanted ones, and place the cursor if it's
// given. `start` is the station's current cell, if that's known.
fn put_changes(
  edit message: List<u8>,
  known: [Code],
  wanted: [Code],
  start: Address?,
  cursor: Address?,
) {
  require known.size == wanted.size, 1 <= wanted.size <= max_cells
  require if cursor is some(address) { address < wanted.size }

  size: CellCount = wanted.size
  var current: Int? = start, pending_cursor = cursor, at: Size = 0
  while at < size {
    if known[at] == wanted[at] {
      at += 1
      continue
    }

    // Sending a cell or two again is shorter than going around them.
    if current is some(from) and 0 <= from <= at and is_cheap(wanted[from..at]) {
      for code in wanted[from..at] { put_cell(edit message, code) }
    } else {
      put_position(edit message, at, size)
    }

    if pending_cursor == at {
      message.push(orders.cursor_order)
      pending_cursor = none
    }

    code = wanted[at]
    if repeat_stop(known, wanted, at) is some(stop) {
      message.push(orders.repeat_order)
      message.put_be16(encode_address(stop % size, size))
      message.push(code)
      at = stop
    } else {
      put_cell(edit message, code)
      at += 1
    }

    current = at
  }

  if pending_cursor is some(address) and address < size {
    if current != address { put_position(edit message, address, size) }
    message.push(orders.cursor_order)
  }
}

fn is_cheap(cells: [Code]) -> Bool {
  cells.size < position_size and cells.size + cells.count(is_attribute) < position_size
}

// Returns the end of the run of equal cells that starts here, if a repeat is the best way to send
// it. A repeat pays if it passes more cells than its own size, and there's a change among the later
// ones or just after them.
fn repeat_stop(known: [Code], wanted: [Code], at: Size) -> Size? {
  require known.size == wanted.size, at < wanted.size
  claim if result is some(stop) { at < stop <= wanted.size }

  if is_attribute(wanted[at]) { return none }
  var stop = at + 1
  while stop < wanted.size and wanted[stop] == wanted[at] { stop += 1 }
  if stop - at <= repeat_size { return none }
  end = min(stop + 1, wanted.size)
  if known[at + repeat_size..end] != wanted[at + repeat_size..end] { stop } else { none }
}

fn put_position(edit message: List<u8>, address: Address, size: CellCount) {
  require address < size

  message.push(wire.position_order)
  message.put_be16(encode_address(address, size))
}

fn put_cell(edit message: List<u8>, code: Code) {
  if is_attribute(code) {
    message.extend([orders.field_order, attribute_to_wire(code)])
  } else {
    message.push(code)
  }
}
