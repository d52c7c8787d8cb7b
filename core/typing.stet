// What the keys do to a screen. One that has no attributes is treated as a single input field,
// which starts at its first cell and doesn't wrap.

must not panic

import ./ebcdic
import ./screen { Code, Screen, flagged, is_attribute, is_flagged, is_numeric, is_protected, null }
import ./wire { Address }

// Why a key did nothing.
pub type Refusal = locked | protected | not_numeric | field_full | unprintable

Refusal is Shown {
  fn text(self) -> Text {
    match self {
      :locked => "the keyboard is locked until the host answers"
      :protected => "the cursor isn't in an input field"
      :not_numeric => "this field only takes a number"
      :field_full => "there's no room left in this field"
      :unprintable => "the station has no such character"
    }
  }
}

// A change to the cells from the cursor to the end of its field.
internal type Edit = overwrite(Char) | insert(Char) | delete | erase

// Makes an edit at the cursor and flags its field, but doesn't move the cursor.
internal fn edit_field(edit buffer: Screen, change: Edit) fails Refusal {
  claim is_typing(old buffer.cells, buffer.cells)
  claim if fails { buffer.cells == old buffer.cells }
  claim buffer.cursor == old buffer.cursor

  // Even an erase that finds only nulls is reported to the host.
  claim every at in 0..buffer.size() {
    if succeeds and owns(old buffer.cells, at, buffer.cursor) { is_flagged(buffer.cells[at]) }
  }

  cursor = buffer.cursor
  owner = buffer.attribute_address(cursor)
  if owner is some(at) and (at == cursor or is_protected(buffer.cells[at])) { fail :protected }
  takes_numbers = owner is some(at) and is_numeric(buffer.cells[at])

  // The cells are edited in a copy, in which a field that wraps is in one piece.
  var rest = rest_of_field(buffer, cursor)
  match change {
    :overwrite(character) => rest[0] = typed_code(character, takes_numbers)
    :insert(character) => {
      code = typed_code(character, takes_numbers)
      free = rest.find(null) else fail :field_full
      rest.copy_items(0, 1, free)
      rest[0] = code
    }
    :delete => {
      rest.copy_items(1, 0, rest.size - 1)
      rest[rest.size - 1] = null
    }
    :erase => rest.fill(null)
  }

  before_end = min(rest.size, buffer.size() - cursor)
  buffer.cells[cursor..cursor + before_end].copy_from(rest[..before_end])
  buffer.cells[..rest.size - before_end].copy_from(rest[before_end..])
  if owner is some(at) { buffer.cells[at] = flagged(buffer.cells[at]) }
}

fn rest_of_field(buffer: Screen, from: Address) -> List<Code> {
  require from < buffer.size()

  if buffer.cells[from..].find_where(is_attribute) is some(length) {
    return copy buffer.cells[from..from + length]
  }

  buffer.cells[from..] + buffer.cells[..buffer.cells[..from].find_where(is_attribute) else 0]
}

fn typed_code(character: Char, takes_numbers: Bool) -> Code fails Refusal {
  if takes_numbers and character is not '0'..='9' | '-' | '.' { fail :not_numeric }
  ebcdic.encode(character) else fail :unprintable
}

// Erases every input field, and flags each one that had something in it.
internal fn erase_input(edit buffer: Screen) {
  claim is_typing(old buffer.cells, buffer.cells)

  var owner = buffer.attribute_address(0)
  for address in 0..buffer.size() {
    invariant is_typing(old buffer.cells, buffer.cells)
    invariant match owner {
      some(at) => owns(old buffer.cells, at, max(address - 1, 0))
      none => every code in old buffer.cells { not is_attribute(code) }
    }

    code = buffer.cells[address]
    if is_attribute(code) {
      owner = address
    } else if code != null {
      if owner is some(at) {
        if is_protected(buffer.cells[at]) { continue }
        buffer.cells[at] = flagged(buffer.cells[at])
      }

      buffer.cells[address] = null
    }
  }
}

// The rules of typing are stated in the definitions below, which share no search with the code.

// How many steps forward it is from one cell to another.
spec fn distance(from: Int, to: Int, size: Int) -> Int {
  if from <= to { to - from } else { to - from + size }
}

// Whether `owner` is the nearest attribute at or before an address, going around the screen.
internal spec fn owns(cells: [Code], owner: Int, address: Int) -> Bool {
  0 <= owner < cells.size and is_attribute(cells[owner]) and every other in 0..cells.size {
    if is_attribute(cells[other]) {
      distance(owner, address, cells.size) <= distance(other, address, cells.size)
    }
  }
}

// Whether typing may turn one array of cells into the other.
internal spec fn is_typing(before: [Code], after: [Code]) -> Bool {
  after.size == before.size
    and keeps_attributes(before, after)
    and keeps_protected_fields(before, after)
    and flags_changes(before, after)
}

// No attribute is added or removed, and all that may happen to one is that its flag is turned on.
spec fn keeps_attributes(before: [Code], after: [Code]) -> Bool {
  require after.size == before.size

  every address, code in before {
    if is_attribute(code) {
      after[address] == code or (code % 2 == 0 and after[address] == code + 1)
    } else {
      not is_attribute(after[address])
    }
  }
}

spec fn keeps_protected_fields(before: [Code], after: [Code]) -> Bool {
  require after.size == before.size

  every address in 0..before.size {
    every owner in 0..before.size {
      if owns(before, owner, address) and is_protected(before[owner]) {
        after[address] == before[address]
      }
    }
  }
}

// A change that wasn't flagged would be on the screen, and yet never reach the host.
spec fn flags_changes(before: [Code], after: [Code]) -> Bool {
  require after.size == before.size

  every address in 0..before.size {
    every owner in 0..before.size {
      if owns(before, owner, address) and after[address] != before[address] {
        is_flagged(after[owner])
      }
    }
  }
}
