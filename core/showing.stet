// What claims say about the record and the page that a screen shows. None of this is compiled.

part of form

internal spec fn Form.can_show(self, record: Record) -> Bool { is_showable(@fields, record) }

internal spec fn Form.can_list(self, lines: [Record]) -> Bool {
  (lines.size == 0 or @table_rows > 0) and every line in lines { is_showable(@columns, line) }
}

// Whether the span holds these characters, from the left, and then nulls.
internal spec fn Span.shows(self, cells: [Code], characters: [Int]) -> Bool {
  characters.size <= @width and every at in 0..cells.size {
    step = distance(@start, at, cells.size)
    if step < @width {
      cells[at] == if 0 <= step < characters.size { ebcdic.code_of(characters[step]) } else { null }
    }
  }
}

// Whether each field shows its own value and has the attribute that it should, and every other cell
// is the template's.
internal spec fn Form.shows(
  self,
  cells: [Code],
  record: Record,
  pages: Pages,
  bright: Set<Place>,
) -> Bool {
  @has_frame(cells) and @has_attributes(cells, pages, bright) and every place, slot in @slots {
    slot.span.shows(cells, (place.value_in(record, pages) else :empty).spelling())
  }
}

// The same, but whatever is in the protected fields.
internal spec fn Form.shows_inputs(
  self,
  cells: [Code],
  record: Record,
  pages: Pages,
  bright: Set<Place>,
) -> Bool {
  @has_frame(cells) and @has_attributes(cells, pages, bright) and every place, slot in @slots {
    slot.field.is_protected
      or slot.span.shows(cells, (place.value_in(record, pages) else :empty).spelling())
  }
}

// Whether the screen is the template with the record's values, so that a table is still blank.
internal spec fn Form.is_heading(self, buffer: Screen, record: Record) -> Bool {
  buffer.has_shape_of(@template)
    and buffer.cursor == @template.cursor
    and @has_frame(buffer.cells)
    and @has_template_attributes(buffer.cells)
    and every place, slot in @slots {
      value = if place.row is none { record.get(place.name) else :empty } else { Value.empty }
      slot.span.shows(buffer.cells, value.spelling())
    }
}

// Whether the lines can be drawn on this screen, which should have just a heading.
internal spec fn Form.can_draw(self, heading: Screen, pages: Pages) -> Bool {
  @can_list(pages.lines) and @has_frame(heading.cells) and @has_template_attributes(heading.cells)
}

spec fn Form.has_template_attributes(self, cells: [Code]) -> Bool {
  cells.size == @template.cells.size and every _, slot in @slots {
    cells[slot.span.attribute_at(cells.size)] == @template.cells[slot.span.attribute_at(cells.size)]
  }
}

internal spec fn Form.has_attributes(
  self,
  cells: [Code],
  pages: Pages,
  bright: Set<Place>,
) -> Bool {
  cells.size == @template.cells.size
    and every place, slot in @slots { @has_attribute(cells, place, slot, pages, bright) }
}

// A row past the last line is protected. Any other field is brightened, or is as it was laid out.
spec fn Form.has_attribute(
  self,
  cells: [Code],
  place: Place,
  slot: Slot,
  pages: Pages,
  bright: Set<Place>,
) -> Bool {
  at = slot.span.attribute_at(cells.size)
  cells[at]
    == if place.is_spare(pages) {
      filler.code()
    } else if bright.has(place) {
      brightened(@template.cells[at])
    } else {
      @template.cells[at]
    }
}

// Whether the cells only differ from the template's in the text of its slots, and in protecting
// or brightening some of those.
internal spec fn Form.has_frame(self, cells: [Code]) -> Bool {
  cells.size == @template.cells.size and every at, code in @template.cells {
    cells[at] == code
      or (not spec_is_attribute(cells[at])
        and any _, slot in @slots { slot.span.has(at, cells.size) })
      or ((cells[at] == spec_filler_code
          or (spec_is_attribute(code) and cells[at] == spec_brightened(code)))
        and any _, slot in @slots { slot.span.attribute_at(cells.size) == at })
  }
}

// Whether the only changes are to attributes, which keep their protection and have no flag.
internal spec fn is_restyled(before: [Code], after: [Code]) -> Bool {
  after.size == before.size and every at, code in before {
    after[at] == code
      or (is_attribute(code)
        and is_attribute(after[at])
        and is_protected(after[at]) == is_protected(code)
        and not is_flagged(code)
        and not is_flagged(after[at]))
  }
}
