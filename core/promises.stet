// What `show` and `refresh` promise. None of this is compiled.

part of session

// The message makes no part of a hidden value readable, whatever the station shows.
spec fn keeps_values_hidden(form: Form, message: List<u8>) -> Bool {
  every station: Screen {
    if station.has_shape_of(form.template) {
      orders.apply(station, message) returns after and form.keeps_hidden(station.cells, after.cells)
    }
  }
}

// Whatever the station shows, the message puts the cursor there, or leaves it alone if that's none.
spec fn puts_cursor(form: Form, message: List<u8>, cursor: Address?) -> Bool {
  every station: Screen {
    if station.has_shape_of(form.template) {
      orders.apply(station, message) returns after and after.cursor == (cursor else station.cursor)
    }
  }
}

// Whatever was typed, the message leaves the station with just the later phase's drawing, and no
// field is then owed by the next reply.
spec fn Phase.is_redrawn_by(self, form: Form, message: List<u8>, later: Phase) -> Bool {
  later.came_back().is_empty() and every station: Screen {
    if @matches(form, station) {
      orders.apply(station, message) returns after and later.shown() == after
    }
  }
}

// The drawing has the cursor that was asked for. With none, and no table, it has the template's.
spec fn Phase.has_cursor(self, form: Form, cursor: Address?) -> Bool {
  @shown() is some(drawn) and match cursor {
    some(address) => drawn.cursor == address
    none => if form.table_rows == 0 { drawn.cursor == form.template.cursor }
  }
}

// The message keeps the typing, and the same fields are owed by the next reply. A change of display
// relies on the last reply for the flags.
spec fn Phase.is_written_over_by(self, form: Form, message: List<u8>, later: Phase) -> Bool {
  identical(later.came_back(), @came_back())
    and later.shown() is some(drawn)
    and every station: Screen {
      if @matches(form, station)
          and (later.bright() == @bright() or are_flagged(@came_back(), station)) {
        orders.apply(station, message) returns after
          and keeps_typing(form, station.cells, after.cells, drawn.cells)
      }
    }
}

// The input fields keep their cells and their flags, and the rest of the screen is as it's drawn.
spec fn keeps_typing(form: Form, before: [Code], after: [Code], drawn: [Code]) -> Bool {
  is_overlay(form, after, before, drawn)
    and has_same_flags(before, after)
    and is_typing(drawn, after)
}

// The session has the outputs, all of which are for protected fields and columns, and no other
// value has changed.
spec fn Session.has_outputs(self, before: Session, outputs: Record, lines: LineValues) -> Bool {
  @form.names_no_input(outputs)
    and @form.can_output_lines(before.pages, lines)
    and (every name: Text {
      @record.get(name) == (outputs.get(name) else before.record.get(name))
    })
    and every line: Int, name: Text {
      @pages.get(line, name) == (lines.get((line, name)) else before.pages.get(line, name))
    }
}
