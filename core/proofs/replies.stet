// Why the bytes of a reply split into the fields that went into them.

part of replies

proof fn field_is_added(earlier: [u8], field: [u8], size: Int) {
  require field.size >= 3, field[0] == 0x11, address_in(field[1], field[2]) < size
  require every at in 3..field.size { field[at] != 0x11 }
  decreases earlier.size
  claim if fields_in(earlier, size) is some(fields) {
    fields_in(earlier + field, size)
      == fields + [Sent { address: address_in(field[1], field[2]), codes: field[3..] }]
  }

  if earlier.size == 0 {} else if earlier.size >= 3 {
    end = 3 + text_size(earlier[3..])
    field_is_added(earlier[end..], field, size)
  }
}

// The text of a field is in one piece, or in two if it goes around the end of the screen.
proof fn text_is_in_pieces(cells: [Code], first: Int, owner: Int, end: Int) {
  require 0 <= first <= owner < end <= cells.size
  require is_attribute(cells[first]), every at in 0..first { not is_attribute(cells[at]) }
  require end == cells.size or is_attribute(cells[end]),
    every at in owner + 1..end { not is_attribute(cells[at]) }
  claim text_after(cells, owner)
    == cells[owner + 1..end].filter(code => code != null)
      + if end == cells.size { cells[..first].filter(code => code != null) } else { [] }

  around = cells[owner + 1..] + cells[..owner + 1]
  if end == cells.size {
    prove around[..end - owner - 1 + first] == cells[owner + 1..end] + cells[..first]
  }
}

proof fn unflagged_are_skipped(cells: [Code], from: Int, to: Int) {
  require 0 <= from <= to, every at in from..to { not is_sent(cells, at) }
  claim modified_fields(cells, to) == modified_fields(cells, from)
}
