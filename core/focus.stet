// Finds where the cursor goes, for a focus or after a turn of the page.

part of form

// Returns where a focus puts the cursor on this page, or none if there's no focus.
internal fn Form.cursor_for(self, pages: Pages, focus: Str?, line: Int?) -> Address? fails Problem {
  proved require pages.rows == @table_rows
  claim succeeds
    == (@can_focus(pages.lines.size, focus, line)
      and if line is some(number) { pages.is_on_page(number) })
  claim if succeeds { result == @focused(pages, focus, line) }
  claim if succeeds and result is some(address) { address < @template.size() }

  number = line else {
    name = try focus
    return @address_of(name) else fail Problem { field: name, reason: :unknown_field }
  }

  if not pages.has_line(number) {
    fail Problem { field: focus else "", reason: :unknown_line, line }
  }

  if not pages.is_on_page(number) {
    fail Problem { field: focus else "", reason: :off_page, line }
  }

  name = focus else fail Problem { field: "", reason: :unknown_field, line }
  slot = @slots.get(Place { name, row: number - pages.line_on(0) })
    else fail Problem { field: name, reason: :unknown_field, line }
  slot.span.start
}

// Returns the first cell of the table's first input field, if the page has one.
internal fn Form.first_table_input(self, pages: Pages) -> Address? {
  claim if result is some(address) { address < @template.size() }

  if pages.lines.is_empty() { return none }
  starts = @slots.filter_map((place, slot) => {
    if place.row == 0 and not slot.field.is_protected { some(slot.span.start) } else { none }
  })

  starts.min()
}

// Whether a focus is none, a field of the heading, or a column in one of so many lines.
internal spec fn Form.can_focus(self, line_count: Int, focus: Str?, line: Int?) -> Bool {
  match line {
    none => if focus is some(name) { @fields.has(name) }
    some(number) => 1 <= number <= line_count and focus is some(name) and @columns.has(name)
  }
}

internal spec fn Form.focused(self, pages: Pages, focus: Str?, line: Int?) -> Address? {
  number = line else return @slots.get(Place { name: try focus })?.span.start
  @slots.get(Place { name: try focus, row: try Size.of(number - pages.skipped - 1) })?.span.start
}
