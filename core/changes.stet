// Builds short messages that turn one screen into another. orders.stet describes their format.

part proofs/changes

must not panic

import masks
import ./effects { Effect, is_text, no_effect, order_size, orders_join, text_is_stored }
import ./orders { reset_flags_bit, unlock_keyboard_bit }
import ./screen {
  Code, Screen, attribute_to_wire, flagged, is_attribute, is_flagged, null, spec_is_attribute,
  unflagged,
}
import ./wire { Address, CellCount, address_in, encode_address, max_cells }

// These are the sizes of two orders, in bytes.
const position_size = 3
const repeat_size = 4

const blank: [Code; max_cells] = [null; max_cells]

// Returns a message that draws the screen, whatever the station showed before.
pub fn repaint(wanted: Screen) -> List<u8> {
  claim every before: Screen {
    if before.has_shape_of(wanted) { orders.apply(before, result) == wanted }
  }

  claim orders.unlocks_keyboard(result)

  // A plain erase puts a station in its default size, and the other in its alternate size.
  is_default = wanted.columns == 80 and wanted.rows() == 24
  command = if is_default { orders.erase_command } else { orders.erase_alternate_command }
  var message = header(command, reset_flags_bit | unlock_keyboard_bit, wanted.size())
  cursor: Address? = if wanted.cursor == 0 { none } else { wanted.cursor }
  put_changes(edit message, blank[..wanted.size()], wanted.cells, 0, cursor)
  message
}

// Returns a message that turns one screen into the other, with its flags and its cursor.
pub fn update(before: Screen, after: Screen) -> List<u8> {
  require before.size() == after.size(), before.columns == after.columns
  claim orders.apply(before, result) == after
  claim orders.unlocks_keyboard(result)

  cursor: Address? = if after.cursor == before.cursor { none } else { after.cursor }
  message = if is_worth_resetting(before.cells, after.cells) {
    var known = copy before.cells
    orders.reset_flags(edit known)
    write(known, after.cells, reset_flags_bit | unlock_keyboard_bit, cursor)
  } else {
    write(before.cells, after.cells, unlock_keyboard_bit, cursor)
  }

  or_repaint(message, after)
}

// One bit turns off all the flags, but each that should stay on then has to be sent again.
simd fn is_worth_resetting(before: [Code], after: [Code]) -> Bool {
  require before.size == after.size <= max_cells

  var cleared: u16 = 0, kept: u16 = 0
  for address, code in before {
    was_flagged = is_attribute(code) & is_flagged(code)
    cleared += u16(was_flagged & (after[address] == unflagged(code)))
    kept += u16(was_flagged & (after[address] == code))
  }

  cleared > kept
}

internal fn or_repaint(take message: List<u8>, wanted: Screen) -> List<u8> {
  if message.size <= least_repaint_size(wanted.cells) { return message }
  whole = repaint(wanted)
  if whole.size < message.size { whole } else { message }
}

// Returns a size that the orders of a repaint can't be under, which saves building most repaints.
// An attribute takes two bytes. The last four characters of a run take a byte each, as themselves
// or as a repeat, and so do the last three nulls of a gap, as themselves or as a position.
simd fn least_repaint_size(cells: [Code]) -> Int {
  require cells.size <= max_cells

  var total: u16 = 0
  for at in 0..cells.size - repeat_size {
    code = cells[at]
    ahead = if code == null { cells[at + position_size] } else { cells[at + repeat_size] }
    total += if is_attribute(code) { 2 } else { u16(ahead != code) }
  }

  total
}

// A write starts at the station's cursor, but the operator may have moved that. So its first order
// is always a position.
internal fn write(known: [Code], wanted: [Code], control: u8, cursor: Address?) -> List<u8> {
  require known.size == wanted.size, 1 <= wanted.size <= max_cells, control < 64
  require if cursor is some(address) { address < wanted.size }
  claim result.size >= 2 and result[0] == orders.write_command and result[1] % 2 == control % 2
  claim orders.unlocks_keyboard(result) == (control & unlock_keyboard_bit != 0)

  // This holds whatever the station shows, even if that isn't what's known.
  claim every before: Screen {
    if before.size() == wanted.size {
      orders.effect_of(before, result) is some(effect)
        and draws(effect.stored, known, wanted, wanted.size)
        and keeps_to_changed_fields(effect.stored, known, wanted)
        and effect.cursor == cursor
    }
  }

  var message = header(orders.write_command, control, 256)
  put_changes(edit message, known, wanted, none, cursor)
  message
}

// Whether the stores put the wanted code in each changed cell before `end`, and no other code
// anywhere.
internal spec fn draws(stored: [u8?], known: [Code], wanted: [Code], end: Int) -> Bool {
  stored.size == known.size == wanted.size and every at in 0..wanted.size {
    match stored[at] {
      some(code) => code == wanted[at] and at < end
      none => known[at] == wanted[at] or at >= end
    }
  }
}

// A cell that hasn't changed is only stored if it's an attribute just before one that has, or is
// text that follows another store. So a field with no change is left alone.
internal spec fn keeps_to_changed_fields(stored: [u8?], known: [Code], wanted: [Code]) -> Bool {
  stored.size == known.size == wanted.size and every at in 0..wanted.size {
    if stored[at] is not none and known[at] == wanted[at] {
      if is_attribute(wanted[at]) {
        at + 1 < wanted.size and known[at + 1] != wanted[at + 1]
      } else {
        at > 0 and stored[at - 1] is not none
      }
    }
  }
}

// Appends the orders that change some attributes. Each gets its own position, since `write` would
// send a narrow field's text again, over any typing. An attribute is stored with its flag, so
// `came_back` has the first cell of each field whose flag has to stay on.
internal fn put_attributes(
  edit message: List<u8>,
  known: [Code],
  wanted: [Code],
  came_back: Set<Address>,
) {
  require known.size == wanted.size, 1 <= wanted.size <= max_cells
  proved require message.size >= 2
  proved require every at, code in wanted { code == known[at] or spec_is_attribute(code) }
  claim orders.unlocks_keyboard(message) == orders.unlocks_keyboard(old message)
  claim adds_attributes(old message, message, known, wanted, came_back)

  size: CellCount = wanted.size
  var at = next_change(known, wanted, 0)
  while at < size {
    invariant at <= size and (at == size or known[at] != wanted[at])
    invariant message.size >= 2
      and message[0] == (old message)[0]
      and message[1] == (old message)[1]
    invariant every before: Screen {
      if before.size() == size and orders.apply(before, old message) returns middle {
        orders.apply(before, message) returns after
          and after.cursor == middle.cursor
          and every cell, code in after.cells {
            code
              == if cell < at {
                attribute_store(known, wanted, came_back, cell) else middle.cells[cell]
              } else {
                middle.cells[cell]
              }
          }
      }
    }

    decreases size - at

    keeps_flag = came_back.has(if at + 1 < size { at + 1 } else { 0 })
    put_attribute(edit message, at, if keeps_flag { flagged(wanted[at]) } else { wanted[at] }, size)
    at = next_change(known, wanted, at + 1)
  }
}

fn put_attribute(edit message: List<u8>, address: Address, attribute: Code, size: CellCount) {
  require address < size
  proved require message.size >= 2 and spec_is_attribute(attribute)
  claim message.size >= 2 and message[0] == (old message)[0] and message[1] == (old message)[1]
  claim every before: Screen {
    if before.size() == size and orders.apply(before, old message) returns middle {
      orders.apply(before, message) returns after
        and after.cursor == middle.cursor
        and every at, code in after.cells {
          code == if at == address { attribute } else { middle.cells[at] }
        }
    }
  }

  put_position(edit message, address, size)
  spec positioned = message
  put_cell(edit message, attribute)
  prove every before: Screen {
    if before.size() == size
        and orders.effect_of(before, old message) is some(first)
        and first.stored.size == size {
      orders.effect_of(before, message) == first.storing(address, [attribute])
    }
  } by {
    order_is_added(old message, positioned, size, orders.first_address(before, message))
    order_is_added(positioned, message, size, orders.first_address(before, message))
  }
}

// Whether the longer message does all that the shorter does, and then stores the new attributes.
internal spec fn adds_attributes(
  shorter: List<u8>,
  longer: List<u8>,
  known: [Code],
  wanted: [Code],
  came_back: Set<Address>,
) -> Bool {
  require known.size == wanted.size <= max_cells

  every before: Screen {
    if before.size() == wanted.size and orders.apply(before, shorter) returns middle {
      orders.apply(before, longer) returns after
        and after.cursor == middle.cursor
        and every at, code in after.cells {
          code == (attribute_store(known, wanted, came_back, at) else middle.cells[at])
        }
    }
  }
}

// What `put_attributes` stores in a cell.
internal spec fn attribute_store(
  known: [Code],
  wanted: [Code],
  came_back: Set<Address>,
  at: Int,
) -> u8? {
  require known.size == wanted.size <= max_cells, 0 <= at < wanted.size

  if known[at] == wanted[at] or not is_attribute(wanted[at]) { return none }
  if came_back.has(if at + 1 < wanted.size { at + 1 } else { 0 }) {
    flagged(wanted[at])
  } else {
    wanted[at]
  }
}

fn header(command: u8, control: u8, likely_size: Size) -> List<u8> {
  require control < 64
  claim result.size == 2 and result[0] == command and result[1] % 2 == control % 2
  claim orders.unlocks_keyboard(result) == (control & unlock_keyboard_bit != 0)

  var message = List<u8>()
  message.reserve(likely_size)
  message.extend([command, wire.printable(control)])
  message
}

// Appends the orders that turn the known cells into the wanted ones, and place the cursor if it's
// given. `start` is the station's current cell, if that's known.
simd fn put_changes(
  edit message: List<u8>,
  known: [Code],
  wanted: [Code],
  start: Address?,
  cursor: Address?,
) {
  require known.size == wanted.size, 1 <= wanted.size <= max_cells
  require if cursor is some(address) { address < wanted.size }
  proved require message.size == 2, start is none or start == 0
  claim message.size >= 2 and message[0] == (old message)[0] and message[1] == (old message)[1]
  claim written(message, wanted.size, start) is some(effect)
    and draws(effect.stored, known, wanted, wanted.size)
    and (start is not none or keeps_to_changed_fields(effect.stored, known, wanted))
    and effect.cursor == cursor

  size: CellCount = wanted.size
  var current: Int? = start, pending_cursor = cursor, at: Size = 0
  spec var done = no_effect(size, start)
  loop {
    invariant message.size >= 2
      and message[0] == (old message)[0]
      and message[1] == (old message)[1]
    invariant written(message, size, start) == done and draws(done.stored, known, wanted, at)
    invariant start is not none or keeps_to_changed_fields(done.stored, known, wanted)
    invariant match current {
      some(from) => from == at
        and done.current == (if at < size { at } else { 0 })
        and (start is not none or (at > 0 and done.stored[at - 1] is not none))
      none => done.current is none
    }

    invariant if pending_cursor is none { done.cursor == cursor } else { pending_cursor == cursor }

    at = next_change(known, wanted, at)
    if at == size { break }

    // Sending a cell or two again is shorter than going around them.
    if current is some(from) and 0 <= from <= at and is_cheap(wanted[from..at]) {
      spec earlier = message
      for code in wanted[from..at] { put_cell(edit message, code) }
      proof cells_are_added(earlier, message, start, done, from, wanted[from..at])
      spec done = done.storing(from, wanted[from..at])
    } else {
      put_position(edit message, at, size)
      spec done = Effect { ..done, current: at }
    }

    prove written(message, size, start) == done and done.current == at
    prove draws(done.stored, known, wanted, at)
    prove start is not none or keeps_to_changed_fields(done.stored, known, wanted)

    if pending_cursor == at {
      message.push(orders.cursor_order)
      spec done = Effect { ..done, cursor: at }
      pending_cursor = none
    }

    prove written(message, size, start) == done
    spec earlier = message
    code = wanted[at]
    length = literal_length(known, wanted, at)
    if length > 0 {
      end = if pending_cursor is some(address) and address > at {
        min(at + length, address)
      } else {
        at + length
      }

      message.extend(wanted[at..end])
      proof text_is_added(earlier, message, start, done, at, wanted[at..end])
      spec done = done.storing(at, wanted[at..end])
      at = end
    } else if repeat_stop(known, wanted, at) is some(stop) {
      message.push(orders.repeat_order)
      message.put_be16(encode_address(stop % size, size))
      message.push(code)
      spec done = done.repeating(at, stop % size, code)
      at = stop
    } else {
      put_cell(edit message, code)
      spec done = done.storing(at, [code])
      at += 1
    }

    current = at
  }

  if pending_cursor is some(address) and address < size {
    if current != address { put_position(edit message, address, size) }
    prove written(message, size, start) == Effect { ..done, current: address }
    message.push(orders.cursor_order)
  }
}

// Returns the number of cells if there are no more changes.
inline fn next_change(known: [Code], wanted: [Code], from: Size) -> Size {
  require known.size == wanted.size, from <= wanted.size
  claim from <= result <= wanted.size
  claim every at in from..result { known[at] == wanted[at] }
  claim result == wanted.size or known[result] != wanted[result]

  var at = from
  while at + 32 <= wanted.size {
    changed = masks.bitmask_x32(lane => known[at + lane] != wanted[at + lane])
    if changed != 0 { return at + changed.trailing_zeros() }
    at += 32
  }

  while at < wanted.size and known[at] == wanted[at] { at += 1 }
  at
}

// Returns how many cells from here can be copied straight into the message, since they have
// changed, aren't attributes and can't start a repeat. It may count too few, and does so near the
// end.
inline fn literal_length(known: [Code], wanted: [Code], at: Size) -> Size {
  require known.size == wanted.size
  claim result == 0 or at + result <= wanted.size
  claim every cell in at..at + result { known[cell] != wanted[cell] and is_text(wanted[cell]) }

  if at + 32 + repeat_size > wanted.size { return 0 }
  stops = masks.bitmask_x32(lane => {
    code = wanted[at + lane]
    may_repeat = (code == wanted[at + lane + 1]) & (code == wanted[at + lane + repeat_size])
    (code == known[at + lane]) | is_attribute(code) | may_repeat
  })

  stops.trailing_zeros()
}

inline fn is_cheap(cells: [Code]) -> Bool {
  cells.size < position_size and cells.size + cells.count(is_attribute) < position_size
}

// Returns the end of the run of equal cells that starts here, if a repeat is the best way to send
// it. A repeat pays if it passes more cells than its own size, and there's a change among the later
// ones or just after them.
inline fn repeat_stop(known: [Code], wanted: [Code], at: Size) -> Size? {
  require known.size == wanted.size, at < wanted.size
  claim if result is some(stop) { at < stop <= wanted.size }
  claim if result is some(stop) {
    is_text(wanted[at]) and every cell in at..stop { wanted[cell] == wanted[at] }
  }

  if is_attribute(wanted[at]) { return none }
  var stop = at + 1
  while stop < wanted.size and wanted[stop] == wanted[at] { stop += 1 }
  if stop - at <= repeat_size { return none }
  end = min(stop + 1, wanted.size)
  if known[at + repeat_size..end] != wanted[at + repeat_size..end] { stop } else { none }
}

inline fn put_position(edit message: List<u8>, address: Address, size: CellCount) {
  require address < size
  spec at = old message.size
  claim message.size == at + 3 and (old message).is_prefix_of(message)
  claim message[at] == wire.position_order
    and address_in(message[at + 1], message[at + 2]) == address

  message.push(wire.position_order)
  message.put_be16(encode_address(address, size))
}

inline fn put_cell(edit message: List<u8>, code: Code) {
  claim message == old message + cell_order(code)

  if is_attribute(code) {
    message.extend([orders.field_order, attribute_to_wire(code)])
  } else {
    message.push(code)
  }
}
