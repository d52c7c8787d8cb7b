// Draws a page: first the heading's values, and then each field's attribute and the table's lines.

part of form

// Returns the screen that shows a record, with no field modified and no lines in a table. A value
// is never cut to fit. An input field may show one that's missing or out of range.
pub fn Form.render(self, record: Record) -> Screen fails Problem {
  claim if succeeds { result.size() == @template.size() }
  claim succeeds == @can_show(record)
  claim if succeeds {
    @shows(result.cells, record, Pages.new([], @table_rows), Set())
      and result.columns == @template.columns
      and if @table_rows == 0 { result.cursor == @template.cursor }
  }

  @draw_page(@draw_heading(record), Pages.new([], @table_rows), Set())
}

// Does what `check_showable` does as it goes, so that each name is only looked up once.
internal fn Form.draw_heading(self, record: Record) -> Screen fails Problem {
  claim succeeds == @can_show(record)
  claim if succeeds { @is_heading(result, record) }

  var buffer = copy @template
  for name, value in record {
    invariant buffer.has_shape_of(@template) and buffer.cursor == @template.cursor
    invariant @has_frame(buffer.cells) and @has_template_attributes(buffer.cells)
    invariant every done, given in record {
      _rest.has(done) or (@fields.get(done) is some(its) and its.fits(given))
    }

    invariant every other, its in @slots {
      its.span.shows(
        buffer.cells,
        (if other.row is not none or _rest.has(other.name) {
          Value.empty
        } else {
          record.get(other.name) else :empty
        }).spelling(),
      )
    }

    place = Place { name }
    slot = @slots.get(place) else fail Problem { field: name, reason: :unknown_field }
    if slot.field.misfit(value) is some(reason) { fail Problem { field: name, reason } }
    spec before = buffer.cells
    write_value(edit buffer, slot, value)
    proof writing_spares_others(self, place, before, buffer.cells)
  }

  check_protected(@fields, record, none)
  buffer
}

// Finishes a screen that has just the heading. The places in `bright` are brightened.
internal fn Form.draw_page(self, take heading: Screen, pages: Pages, bright: Set<Place>) -> Screen {
  require heading.size() == @template.size()
  proved require @can_draw(heading, pages)
  claim result.has_shape_of(old heading)
    and if @table_rows == 0 { result.cursor == old heading.cursor }
  claim every record: Record {
    if @is_heading(old heading, record) {
      @shows(result.cells, record, pages, bright) and @is_concealed(result.cells)
    }
  }

  // The heading came with the attributes that were laid out, so there may be nothing to add.
  if @table_rows == 0 and bright.is_empty() { return heading }

  var buffer = take heading
  for place, slot in @slots {
    invariant buffer.has_shape_of(old heading) and buffer.cursor == old heading.cursor
    invariant @has_frame(buffer.cells)
    invariant every other, its in @slots {
      at = its.span.attribute_at(buffer.cells.size)
      if _rest.has(other) {
        buffer.cells[at] == @template.cells[at]
      } else {
        @has_attribute(buffer.cells, other, its, pages, bright)
      }
    }

    invariant every other, its in @slots {
      if other.line_in(pages) is some(line) and not _rest.has(other) {
        if its.span.shows(old heading.cells, []) {
          its.span.shows(buffer.cells, (pages.get(line, other.name) else :empty).spelling())
        }
      } else {
        every at in 0..buffer.cells.size {
          if its.span.has(at, buffer.cells.size) { buffer.cells[at] == (old heading.cells)[at] }
        }
      }
    }

    if @attribute_on_page(place, slot, pages, bright) is some(attribute) {
      spec before = buffer.cells
      buffer.cells[buffer.behind(slot.span.start)] = attribute
      proof styling_spares_others(self, place, before, buffer.cells)
    }

    line = place.line_in(pages) else continue
    if pages.get(line, place.name) is some(value) {
      spec before = buffer.cells
      proof slot_is_its_field(self, place, slot)
      write_value(edit buffer, slot, value)
      proof writing_spares_others(self, place, before, buffer.cells)
    }
  }

  // The cursor is in the template's first input field, which may be on a row past the last line.
  if @table_rows > 0 and not starts_input(buffer, buffer.cursor) {
    buffer.cursor = first_input(buffer)
  }

  buffer
}

// Changes which places are bright on a page that's already drawn, and leaves its values alone.
internal fn Form.restyle(self, edit buffer: Screen, pages: Pages, bright: Set<Place>) {
  require buffer.size() == @template.size()
  claim buffer.has_shape_of(old buffer) and buffer.cursor == old buffer.cursor
  claim every record: Record, earlier: Set<Place> {
    if @shows(old buffer.cells, record, pages, earlier) {
      @shows(buffer.cells, record, pages, bright) and is_restyled(old buffer.cells, buffer.cells)
    }
  }

  for place, slot in @slots {
    invariant buffer.has_shape_of(old buffer) and buffer.cursor == old buffer.cursor
    invariant every at, code in old buffer.cells {
      buffer.cells[at] == code
        or any _, its in @slots { its.span.attribute_at(buffer.size()) == at }
    }

    invariant every other, its in @slots {
      _rest.has(other) or @has_attribute(buffer.cells, other, its, pages, bright)
    }

    at = buffer.behind(slot.span.start)
    buffer.cells[at] = @attribute_on_page(place, slot, pages, bright) else @template.cells[at]
  }
}

// Returns a field's attribute on this page, or none if that's the one that it was laid out with. A
// row past the last line is protected, and has the normal display.
inline fn Form.attribute_on_page(
  self,
  place: Place,
  slot: Slot,
  pages: Pages,
  bright: Set<Place>,
) -> Code? {
  require slot.span.is_on(@template)
  proved require spec_is_attribute(@template.cells[slot.span.attribute_at(@template.cells.size)])

  if place.is_spare(pages) { return filler.code() }

  // Most pages have nothing bright, and looking in even an empty set would hash the name.
  if bright.is_empty() or not bright.has(place) { return none }
  brightened(@template.cells[@template.behind(slot.span.start)])
}

fn write_value(edit buffer: Screen, slot: Slot, value: Value) {
  require slot.span.is_on(buffer)
  proved require slot.field.fits(value) and slot.field.width == slot.span.width
  claim buffer.has_shape_of(old buffer) and buffer.cursor == old buffer.cursor
  claim slot.span.has_all_changes(old buffer.cells, buffer.cells)
  claim if slot.span.shows(old buffer.cells, []) { slot.span.shows(buffer.cells, value.spelling()) }

  text = match value {
    :empty => ""
    :text(given) => given
    :number(number) => "{number}"
  }

  write_text(edit buffer, slot.span, text) catch _ { panic("a value that fits is printable") }
}
