// Checks outputs, which are the new values that a refresh gives to protected fields and columns.

part of form

// Checks new values for protected columns, as they'd be checked if they were shown.
internal fn Form.check_outputs(self, pages: Pages, outputs: LineValues) fails Problem {
  claim succeeds == @can_output(pages, outputs)

  for (line, name), value in outputs {
    if not pages.has_line(line) { fail Problem { field: name, reason: :unknown_line, line } }
    column = @columns.get(name) else fail Problem { field: name, reason: :unknown_field, line }
    if not column.is_protected { fail Problem { field: name, reason: :not_protected, line } }
    if column.fault(value) is some(reason) { fail Problem { field: name, reason, line } }
  }
}

internal spec fn Form.can_output(self, pages: Pages, outputs: LineValues) -> Bool {
  every (line, name), value in outputs {
    pages.has_line(line)
      and @columns.get(name) is some(column)
      and column.is_protected
      and column.fits(value)
      and column.allows(value)
  }
}

// Whether each line has the same values in both, wherever the operator can type.
internal spec fn Form.has_same_inputs(self, pages: Pages, other: Pages) -> Bool {
  every name, column in @columns {
    column.is_protected or every line: Int { pages.get(line, name) == other.get(line, name) }
  }
}
