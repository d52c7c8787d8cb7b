// What claims say about whether a hidden value can be read. None of this is compiled.

part of form

// Whether a cell of the span has a character, with no hidden attribute at the span's start to cover
// it, or has an attribute, which could uncover the cells after it.
internal spec fn Span.is_exposed(self, cells: [Code], at: Int) -> Bool {
  require @start < cells.size, 0 <= at < cells.size

  owner = cells[@attribute_at(cells.size)]
  @has(at, cells.size)
    and cells[at] != null
    and (is_attribute(cells[at]) or not is_attribute(owner) or not hides(owner))
}

internal spec fn Form.is_concealed(self, cells: [Code]) -> Bool {
  cells.size == @template.cells.size and every _, slot in @slots {
    every at in 0..cells.size {
      if slot.field.display is :hidden { not slot.span.is_exposed(cells, at) }
    }
  }
}

// Whether all that's exposed in hidden fields was there before, and was already exposed.
internal spec fn Form.keeps_hidden(self, before: [Code], after: [Code]) -> Bool {
  before.size == after.size == @template.cells.size and every _, slot in @slots {
    every at in 0..after.size {
      if slot.field.display is :hidden and slot.span.is_exposed(after, at) {
        slot.span.is_exposed(before, at) and unflagged(after[at]) == unflagged(before[at])
      }
    }
  }
}
