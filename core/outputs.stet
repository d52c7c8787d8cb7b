// Checks outputs, which are the new values that a refresh gives to protected fields and columns.

part of form

// Returns the record with the outputs in it. Their values are checked when it's drawn.
internal fn Form.with_outputs(self, take record: Record, outputs: Record) -> Record fails Problem {
  claim succeeds == @names_no_input(outputs)
  claim if succeeds {
    every name: Text {
      result.get(name) == (outputs.get(name) else (old record).get(name))
    }
  }

  for name, value in outputs {
    invariant every other: Text {
      record.get(other)
        == if outputs.has(other) and not _rest.has(other) {
          outputs.get(other)
        } else {
          (old record).get(other)
        }
    }

    invariant every other, field in @fields {
      field.is_protected or not outputs.has(other) or _rest.has(other)
    }

    if @fields.get(name) is some(field) and not field.is_protected {
      fail Problem { field: name, reason: :not_protected }
    }

    record[name] = value
  }

  record
}

// Checks new values for protected columns, as they'd be checked if they were shown.
internal fn Form.check_outputs(self, pages: Pages, outputs: LineValues) fails Problem {
  claim succeeds == @can_output_lines(pages, outputs)

  for (line, name), value in outputs {
    if not pages.has_line(line) { fail Problem { field: name, reason: :unknown_line, line } }
    column = @columns.get(name) else fail Problem { field: name, reason: :unknown_field, line }
    if not column.is_protected { fail Problem { field: name, reason: :not_protected, line } }
    if column.fault(value) is some(reason) { fail Problem { field: name, reason, line } }
  }
}

internal spec fn Form.names_no_input(self, outputs: Record) -> Bool {
  every name, field in @fields { field.is_protected or not outputs.has(name) }
}

internal spec fn Form.can_output_fields(self, outputs: Record) -> Bool {
  every name, value in outputs {
    @fields.get(name) is some(field)
      and field.is_protected
      and field.fits(value)
      and field.allows(value)
  }
}

internal spec fn Form.can_output_lines(self, pages: Pages, outputs: LineValues) -> Bool {
  every (line, name), value in outputs {
    pages.has_line(line)
      and @columns.get(name) is some(column)
      and column.is_protected
      and column.fits(value)
      and column.allows(value)
  }
}

// Whether each line has the same values in both, wherever the operator can type.
internal spec fn Form.has_same_inputs(self, pages: Pages, other: Pages) -> Bool {
  every name, column in @columns {
    column.is_protected or every line: Int { pages.get(line, name) == other.get(line, name) }
  }
}
