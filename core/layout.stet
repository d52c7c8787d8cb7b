// What claims say about the places of a form's fields. None of this is compiled.

part of form

const filler_code = filler.code()

internal spec fn Span.has(self, address: Int, size: Int) -> Bool {
  distance(@start, address, size) < @width
}

internal spec fn Span.attribute_at(self, size: Int) -> Int {
  if @start == 0 { size - 1 } else { @start - 1 }
}

// The span's cells and its attribute's.
internal spec fn Span.takes(self, address: Int, size: Int) -> Bool {
  address == @attribute_at(size) or @has(address, size)
}

// The address after the span's last cell.
internal spec fn Span.end(self, size: Int) -> Int {
  if @start + @width < size { @start + @width } else { @start + @width - size }
}

// Whether the span is the whole of one field: an attribute comes before it, another comes after it,
// and there's none inside.
internal spec fn Span.is_field_of(self, cells: [Code]) -> Bool {
  @start < cells.size
    and @width < cells.size
    and starts_field(cells[@attribute_at(cells.size)])
    and starts_field(cells[@end(cells.size)])
    and every at in 0..cells.size {
      if @has(at, cells.size) { not starts_field(cells[at]) }
    }
}

spec fn Span.is_blank_field_of(self, cells: [Code]) -> Bool {
  @is_field_of(cells) and every at in 0..cells.size {
    if @has(at, cells.size) { cells[at] == null }
  }
}

// Whether the only changes are to the span's cells, and none of them adds an attribute.
spec fn Span.has_all_changes(self, before: [Code], after: [Code]) -> Bool {
  after.size == before.size and every at, code in before {
    after[at] == code or (@has(at, before.size) and not is_attribute(after[at]))
  }
}

// Whether the slot is an empty field of the screen, with the place, the width and the attribute
// that were asked for.
spec fn Slot.is_placed_on(self, buffer: Screen) -> Bool {
  size = buffer.cells.size
  @span.start == @field.row * buffer.columns + @field.column
    and @span.width == @field.width
    and @span.is_blank_field_of(buffer.cells)
    and attribute_in(buffer.cells[@span.attribute_at(size)]) is some(attribute)
    and attribute.is_protected == @field.is_protected
    and attribute.is_numeric == (@field.is_protected or @field.kind is :number(_, _))
    and attribute.display == @field.display
}

spec fn Span.is_apart_from(self, other: Span, size: Int) -> Bool {
  every at in 0..size { not (@takes(at, size) and other.takes(at, size)) }
}

spec fn are_disjoint(slots: Map<Place, Slot>, size: Int) -> Bool {
  every place, slot in slots {
    every other_place, other in slots {
      place == other_place or slot.span.is_apart_from(other.span, size)
    }
  }
}

// Whether there's a slot for each field, and for each column on each row, and no other.
spec fn are_copies(
  slots: Map<Place, Slot>,
  heading: Map<Text, Field>,
  columns: Map<Text, Field>,
  rows: Int,
) -> Bool {
  every place: Place {
    match place.row {
      none => slots.get(place)?.field == heading.get(place.name)
      some(row) => has_copy(slots, place, columns, row < rows)
    }
  }
}

// Whether a place on a row that's in the table has its column's copy, and any other has no slot.
spec fn has_copy(
  slots: Map<Place, Slot>,
  place: Place,
  columns: Map<Text, Field>,
  is_in_table: Bool,
) -> Bool {
  if is_in_table and columns.get(place.name) is some(first) {
    slots.get(place) is some(slot)
      and slot.field.row == first.row + (place.row else 0)
      and Field { ..slot.field, row: first.row } == first
  } else {
    not slots.has(place)
  }
}

// Whether the form has the table's rows and columns, and no others.
spec fn Form.has_table(self, table: Table) -> Bool {
  @table_rows == table.rows >= 1
    and @columns.size == table.columns.size >= 1
    and every column in table.columns {
      @columns.get(column.name) == column.on_row(table.first_row) and not @fields.has(column.name)
    }
}

spec fn Table.has_too_narrow(self, name: Text) -> Bool {
  any column in @columns {
    column.name == name and column.on_row(@first_row).takes_no_number()
  }
}

// No field is flagged, and each that isn't protected is one of the slots.
spec fn has_no_other_inputs(slots: Map<Place, Slot>, cells: [Code]) -> Bool {
  every at, code in cells {
    if attribute_in(code) is some(attribute) {
      code % 2 == 0
        and (attribute.is_protected
          or any _, slot in slots { slot.span.attribute_at(cells.size) == at })
    }
  }
}

// Whether the span holds these characters, from the left, and then nulls.
internal spec fn Span.shows(self, cells: [Code], characters: [Int]) -> Bool {
  characters.size <= @width and every at in 0..cells.size {
    step = distance(@start, at, cells.size)
    if step < @width {
      cells[at] == if 0 <= step < characters.size { ebcdic.code_of(characters[step]) } else { null }
    }
  }
}

// Whether each field shows its own value, rows past the last line are protected, and every other
// cell is the template's.
internal spec fn Form.shows(self, cells: [Code], record: Record, pages: Pages) -> Bool {
  @shows_bright(cells, record, pages, Set())
}

// The same, but with some fields brightened.
internal spec fn Form.shows_bright(
  self,
  cells: [Code],
  record: Record,
  pages: Pages,
  bright: Set<Place>,
) -> Bool {
  @has_frame(cells) and @has_attributes(cells, pages, bright) and every place, slot in @slots {
    slot.span.shows(cells, (place.value_in(record, pages) else :empty).spelling())
  }
}

// Whether the screen is the template with the record's values, so that a table is still blank.
internal spec fn Form.is_heading(self, buffer: Screen, record: Record) -> Bool {
  buffer.has_shape_of(@template)
    and buffer.cursor == @template.cursor
    and @has_frame(buffer.cells)
    and @has_template_attributes(buffer.cells)
    and every place, slot in @slots {
      value = if place.row is none { record.get(place.name) else :empty } else { Value.empty }
      slot.span.shows(buffer.cells, value.spelling())
    }
}

spec fn Form.has_template_attributes(self, cells: [Code]) -> Bool {
  cells.size == @template.cells.size and every _, slot in @slots {
    cells[slot.span.attribute_at(cells.size)] == @template.cells[slot.span.attribute_at(cells.size)]
  }
}

internal spec fn Form.has_attributes(
  self,
  cells: [Code],
  pages: Pages,
  bright: Set<Place>,
) -> Bool {
  cells.size == @template.cells.size and every place, slot in @slots {
    at = slot.span.attribute_at(cells.size)
    cells[at]
      == if place.is_spare(pages) {
        filler.code()
      } else if bright.has(place) {
        brightened(@template.cells[at])
      } else {
        @template.cells[at]
      }
  }
}

// Whether the cells only differ from the template's in the text of its slots, and in protecting
// or brightening some of those.
internal spec fn Form.has_frame(self, cells: [Code]) -> Bool {
  cells.size == @template.cells.size and every at, code in @template.cells {
    cells[at] == code
      or (not starts_field(cells[at]) and any _, slot in @slots { slot.span.has(at, cells.size) })
      or ((cells[at] == filler_code or (starts_field(code) and cells[at] == bright_version(code)))
        and any _, slot in @slots { slot.span.attribute_at(cells.size) == at })
  }
}

// Whether the only changes are to attributes, which keep their protection and have no flag.
internal spec fn is_restyled(before: [Code], after: [Code]) -> Bool {
  after.size == before.size and every at, code in before {
    after[at] == code
      or (is_attribute(code)
        and is_attribute(after[at])
        and is_protected(after[at]) == is_protected(code)
        and not is_flagged(code)
        and not is_flagged(after[at]))
  }
}

// Whether a cell of the span has a character, with no hidden attribute at the span's start to cover
// it, or has an attribute, which could uncover the cells after it.
internal spec fn Span.is_exposed(self, cells: [Code], at: Int) -> Bool {
  require @start < cells.size, 0 <= at < cells.size

  owner = cells[@attribute_at(cells.size)]
  @has(at, cells.size)
    and cells[at] != null
    and (is_attribute(cells[at]) or not is_attribute(owner) or not hides(owner))
}

internal spec fn Form.is_concealed(self, cells: [Code]) -> Bool {
  cells.size == @template.cells.size and every _, slot in @slots {
    every at in 0..cells.size {
      if slot.field.display is :hidden { not slot.span.is_exposed(cells, at) }
    }
  }
}

// Whether all that's exposed in hidden fields was there before, and was already exposed.
internal spec fn Form.keeps_hidden(self, before: [Code], after: [Code]) -> Bool {
  before.size == after.size == @template.cells.size and every _, slot in @slots {
    every at in 0..after.size {
      if slot.field.display is :hidden and slot.span.is_exposed(after, at) {
        slot.span.is_exposed(before, at) and unflagged(after[at]) == unflagged(before[at])
      }
    }
  }
}

// Whether the cell is one of an input field's, or its attribute.
internal spec fn Form.is_for_input(self, address: Int) -> Bool {
  any _, slot in @slots {
    not slot.field.is_protected and slot.span.takes(address, @template.cells.size)
  }
}

internal spec fn Form.can_show(self, record: Record) -> Bool { is_showable(@fields, record) }

internal spec fn Form.can_list(self, lines: [Record]) -> Bool {
  (lines.size == 0 or @table_rows > 0) and every line in lines { is_showable(@columns, line) }
}

internal spec fn Form.can_output(self, pages: Pages, outputs: LineValues) -> Bool {
  every (line, name), value in outputs {
    pages.has_line(line)
      and @columns.get(name) is some(column)
      and column.is_protected
      and column.fits(value)
      and column.allows(value)
  }
}

// Whether each line has the same values in both, wherever the operator can type.
internal spec fn Form.has_same_inputs(self, pages: Pages, other: Pages) -> Bool {
  every name, column in @columns {
    column.is_protected or every line: Int { pages.get(line, name) == other.get(line, name) }
  }
}

// Whether a focus is none, a field of the heading, or a column in one of so many lines.
internal spec fn Form.can_focus(self, line_count: Int, focus: Str?, line: Int?) -> Bool {
  match line {
    none => if focus is some(name) { @fields.has(name) }
    some(number) => 1 <= number <= line_count and focus is some(name) and @columns.has(name)
  }
}

internal spec fn Form.focused(self, pages: Pages, focus: Str?, line: Int?) -> Address? {
  number = line else return @slots.get(Place { name: try focus })?.span.start
  @slots.get(Place { name: try focus, row: try Size.of(number - pages.skipped - 1) })?.span.start
}

// A span that's a field has just the cells that its attribute owns.
internal proof fn field_owns_span(span: Span, cells: [Code]) {
  require span.is_field_of(cells)
  claim every at in 0..cells.size {
    owns(cells, span.attribute_at(cells.size), at) == span.takes(at, cells.size)
  }
}
