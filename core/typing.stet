// What the keys do to a screen. One that has no attributes is treated as a single input field,
// which starts at its first cell and doesn't wrap.

must not panic

import ./ebcdic
import ./screen {
  Code, Screen, distance, flagged, is_attribute, is_flagged, is_numeric, is_protected, null, owns,
  spec_flagged,
}
import ./wire { Address }

// Why a key did nothing.
pub type Refusal = locked | protected | not_numeric | field_full | unprintable

Refusal is Shown {
  fn text(self) -> Text {
    match self {
      :locked => "the keyboard is locked until the host answers"
      :protected => "the cursor isn't in an input field"
      :not_numeric => "this field only takes a number"
      :field_full => "there's no room left in this field"
      :unprintable => "the station has no such character"
    }
  }
}

// A change to the cells from the cursor to the end of its field.
internal type Edit = overwrite(Char) | insert(Char) | delete | erase

// Makes an edit at the cursor and flags its field, but doesn't move the cursor.
internal fn edit_field(edit buffer: Screen, change: Edit) fails Refusal {
  claim is_typing(old buffer.cells, buffer.cells)
  claim if fails { buffer.cells == old buffer.cells }
  claim buffer.cursor == old buffer.cursor

  // Even an erase that finds only nulls is reported to the host.
  claim every at in 0..buffer.size() {
    if succeeds and owns(old buffer.cells, at, buffer.cursor) { is_flagged(buffer.cells[at]) }
  }

  // Of all the cells and flags, it only changes those from the cursor to the end of its field, and
  // that field's flag.
  claim every at in 0..buffer.size() {
    if not owns(old buffer.cells, at, buffer.cursor)
        and not is_in_rest(old buffer.cells, buffer.cursor, at) {
      buffer.cells[at] == (old buffer.cells)[at]
    }
  }

  claim if succeeds and change is :overwrite(character) | :insert(character) {
    buffer.cell(buffer.cursor) == :character(character)
  }

  claim fails :protected == not is_input(old buffer.cells, buffer.cursor)
  claim if change is :erase | :delete and is_input(old buffer.cells, buffer.cursor) { succeeds }
  claim if succeeds and change is :erase {
    every at in 0..buffer.size() {
      if is_in_rest(old buffer.cells, buffer.cursor, at) { buffer.cells[at] == null }
    }
  }

  cursor = buffer.cursor
  owner = buffer.attribute_address(cursor)
  if owner is some(at) and (at == cursor or is_protected(buffer.cells[at])) { fail :protected }
  takes_numbers = owner is some(at) and is_numeric(buffer.cells[at])

  // The cells are edited in a copy, in which a field that wraps is in one piece.
  var rest = rest_of_field(buffer, cursor)
  match change {
    :overwrite(character) => rest[0] = typed_code(character, takes_numbers)
    :insert(character) => {
      code = typed_code(character, takes_numbers)
      free = rest.find(null) else fail :field_full
      rest.copy_items(0, 1, free)
      rest[0] = code
    }
    :delete => {
      rest.copy_items(1, 0, rest.size - 1)
      rest[rest.size - 1] = null
    }
    :erase => rest.fill(null)
  }

  before_end = min(rest.size, buffer.size() - cursor)
  buffer.cells[cursor..cursor + before_end].copy_from(rest[..before_end])
  buffer.cells[..rest.size - before_end].copy_from(rest[before_end..])
  if owner is some(at) { buffer.cells[at] = flagged(buffer.cells[at]) }
}

fn rest_of_field(buffer: Screen, from: Address) -> List<Code> {
  require from < buffer.size()
  claim result.size <= buffer.size()
  claim every at in 0..buffer.size() {
    is_in_rest(buffer.cells, from, at) == (distance(from, at, buffer.size()) < result.size)
  }

  claim every code in result { not is_attribute(code) }

  if buffer.cells[from..].find_where(is_attribute) is some(length) {
    return copy buffer.cells[from..from + length]
  }

  buffer.cells[from..] + buffer.cells[..buffer.cells[..from].find_where(is_attribute) else 0]
}

fn typed_code(character: Char, takes_numbers: Bool) -> Code fails Refusal {
  if takes_numbers and character is not '0'..='9' | '-' | '.' { fail :not_numeric }
  ebcdic.encode(character) else fail :unprintable
}

// Erases every input field, and flags each one that had something in it.
internal fn erase_input(edit buffer: Screen) {
  claim is_typing(old buffer.cells, buffer.cells)
  claim every at in 0..buffer.size() {
    if is_input(old buffer.cells, at) { buffer.cells[at] == null }
  }

  claim every owner in 0..buffer.size() {
    if is_attribute((old buffer.cells)[owner]) and is_erased(old buffer.cells, owner) {
      buffer.cells[owner] == (old buffer.cells)[owner]
    }
  }

  var owner = buffer.attribute_address(0)
  for address in 0..buffer.size() {
    invariant is_typing(old buffer.cells, buffer.cells)
    invariant every at in 0..address {
      if is_input(old buffer.cells, at) { buffer.cells[at] == null }
    }

    invariant every at in address..buffer.size() {
      if not is_attribute(buffer.cells[at]) { buffer.cells[at] == (old buffer.cells)[at] }
    }

    invariant every at in 0..buffer.size() {
      if is_attribute((old buffer.cells)[at]) and is_erased(old buffer.cells, at) {
        buffer.cells[at] == (old buffer.cells)[at]
      }
    }

    invariant match owner {
      some(at) => owns(old buffer.cells, at, max(address - 1, 0))
      none => every code in old buffer.cells { not is_attribute(code) }
    }

    code = buffer.cells[address]
    if is_attribute(code) {
      owner = address
    } else if code != null {
      if owner is some(at) {
        if is_protected(buffer.cells[at]) { continue }
        buffer.cells[at] = flagged(buffer.cells[at])
      }

      buffer.cells[address] = null
    }
  }
}

// The rules of typing are stated in the definitions below, which share no search with the code.

// Whether the operator may change this cell.
internal spec fn is_input(cells: [Code], address: Int) -> Bool {
  require 0 <= address < cells.size

  not is_attribute(cells[address]) and every owner in 0..cells.size {
    if owns(cells, owner, address) { not is_protected(cells[owner]) }
  }
}

// Whether a cell is one of those from the cursor to the end of its field.
internal spec fn is_in_rest(cells: [Code], cursor: Int, address: Int) -> Bool {
  (cursor <= address or any code in cells { is_attribute(code) }) and every other in 0..cells.size {
    if is_attribute(cells[other]) {
      distance(cursor, address, cells.size) < distance(cursor, other, cells.size)
    }
  }
}

// Whether the field that has this attribute holds only nulls.
internal spec fn is_erased(cells: [Code], owner: Int) -> Bool {
  every address in 0..cells.size {
    if address != owner and owns(cells, owner, address) { cells[address] == null }
  }
}

// Whether typing may turn one array of cells into the other.
internal spec fn is_typing(before: [Code], after: [Code]) -> Bool {
  after.size == before.size
    and keeps_attributes(before, after)
    and keeps_protected_fields(before, after)
    and flags_changes(before, after)
}

// No attribute is added or removed, and all that may happen to one is that its flag is turned on.
spec fn keeps_attributes(before: [Code], after: [Code]) -> Bool {
  require after.size == before.size

  every address, code in before {
    if is_attribute(code) {
      after[address] == code or after[address] == spec_flagged(code)
    } else {
      not is_attribute(after[address])
    }
  }
}

spec fn keeps_protected_fields(before: [Code], after: [Code]) -> Bool {
  require after.size == before.size

  every address in 0..before.size {
    every owner in 0..before.size {
      if owns(before, owner, address) and is_protected(before[owner]) {
        after[address] == before[address]
      }
    }
  }
}

// A change that wasn't flagged would be on the screen, and yet never reach the host.
spec fn flags_changes(before: [Code], after: [Code]) -> Bool {
  require after.size == before.size

  every address in 0..before.size {
    every owner in 0..before.size {
      if owns(before, owner, address) and after[address] != before[address] {
        is_flagged(after[owner])
      }
    }
  }
}
