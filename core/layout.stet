// What claims say about the places of a form's fields. None of this is compiled.

part of form

internal spec fn Span.has(self, address: Int, size: Int) -> Bool {
  distance(@start, address, size) < @width
}

internal spec fn Span.attribute_at(self, size: Int) -> Int {
  if @start == 0 { size - 1 } else { @start - 1 }
}

// The span's cells and its attribute's.
internal spec fn Span.takes(self, address: Int, size: Int) -> Bool {
  address == @attribute_at(size) or @has(address, size)
}

// The address after the span's last cell.
internal spec fn Span.end(self, size: Int) -> Int {
  if @start + @width < size { @start + @width } else { @start + @width - size }
}

// Whether the span is the whole of one field: an attribute comes before it, another comes after it,
// and there's none inside.
internal spec fn Span.is_field_of(self, cells: [Code]) -> Bool {
  @start < cells.size
    and @width < cells.size
    and spec_is_attribute(cells[@attribute_at(cells.size)])
    and spec_is_attribute(cells[@end(cells.size)])
    and every at in 0..cells.size {
      if @has(at, cells.size) { not spec_is_attribute(cells[at]) }
    }
}

spec fn Span.is_blank_field_of(self, cells: [Code]) -> Bool {
  @is_field_of(cells) and every at in 0..cells.size {
    if @has(at, cells.size) { cells[at] == null }
  }
}

// Whether the only changes are to the span's cells, and none of them adds an attribute.
spec fn Span.has_all_changes(self, before: [Code], after: [Code]) -> Bool {
  after.size == before.size and every at, code in before {
    after[at] == code or (@has(at, before.size) and not is_attribute(after[at]))
  }
}

// Whether the slot is an empty field of the screen, with the place, the width and the attribute
// that were asked for.
spec fn Slot.is_placed_on(self, buffer: Screen) -> Bool {
  size = buffer.cells.size
  @span.start == @field.row * buffer.columns + @field.column
    and @span.width == @field.width
    and @span.is_blank_field_of(buffer.cells)
    and spec_attribute_of(buffer.cells[@span.attribute_at(size)]) is some(attribute)
    and attribute.is_protected == @field.is_protected
    and attribute.is_numeric == (@field.is_protected or @field.kind is :number(_, _))
    and attribute.display == @field.display
}

spec fn Span.is_apart_from(self, other: Span, size: Int) -> Bool {
  every at in 0..size { not (@takes(at, size) and other.takes(at, size)) }
}

spec fn are_disjoint(slots: Map<Place, Slot>, size: Int) -> Bool {
  every place, slot in slots {
    every other_place, other in slots {
      place == other_place or slot.span.is_apart_from(other.span, size)
    }
  }
}

// Whether there's a slot for each field, and for each column on each row, and no other.
spec fn are_copies(
  slots: Map<Place, Slot>,
  heading: Map<Text, Field>,
  columns: Map<Text, Field>,
  rows: Int,
) -> Bool {
  every place: Place {
    match place.row {
      none => slots.get(place)?.field == heading.get(place.name)
      some(row) => has_copy(slots, place, columns, row < rows)
    }
  }
}

// Whether a place on a row that's in the table has its column's copy, and any other has no slot.
spec fn has_copy(
  slots: Map<Place, Slot>,
  place: Place,
  columns: Map<Text, Field>,
  is_in_table: Bool,
) -> Bool {
  if is_in_table and columns.get(place.name) is some(first) {
    slots.get(place) is some(slot)
      and slot.field.row == first.row + (place.row else 0)
      and Field { ..slot.field, row: first.row } == first
  } else {
    not slots.has(place)
  }
}

// Whether the form has the table's rows and columns, and no others.
spec fn Form.has_table(self, table: Table) -> Bool {
  @table_rows == table.rows >= 1
    and @columns.size == table.columns.size >= 1
    and every column in table.columns {
      @columns.get(column.name) == column.on_row(table.first_row) and not @fields.has(column.name)
    }
}

spec fn Table.has_too_narrow(self, name: Text) -> Bool {
  any column in @columns {
    column.name == name and column.on_row(@first_row).takes_no_number()
  }
}

// No field is flagged, and each that isn't protected is one of the slots.
spec fn has_no_other_inputs(slots: Map<Place, Slot>, cells: [Code]) -> Bool {
  every at, code in cells {
    if spec_attribute_of(code) is some(attribute) {
      not spec_is_flagged(code)
        and (attribute.is_protected
          or any _, slot in slots { slot.span.attribute_at(cells.size) == at })
    }
  }
}

// Whether the cell is one of an input field's, or its attribute.
internal spec fn Form.is_for_input(self, address: Int) -> Bool {
  any _, slot in @slots {
    not slot.field.is_protected and slot.span.takes(address, @template.cells.size)
  }
}

// A span that's a field has just the cells that its attribute owns.
internal proof fn field_owns_span(span: Span, cells: [Code]) {
  require span.is_field_of(cells)
  claim every at in 0..cells.size {
    owns(cells, span.attribute_at(cells.size), at) == span.takes(at, cells.size)
  }
}
