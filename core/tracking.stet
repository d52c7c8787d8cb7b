// What a session's claims say about the station's screen. None of this is compiled.

part of session

// Whether the session is right about what a station with this screen shows. That's its record,
// apart from typing, which it may know to be in just some of the fields.
internal spec fn Session.matches(self, station: Screen) -> Bool {
  station.has_shape_of(@form.template)
    and if @shown is some(buffer) {
      is_typing(buffer.cells, station.cells) and every _, slot in @form.slots {
        if is_flagged(station.cells[slot.span.attribute_at(station.cells.size)]) {
          @may_be_typed(slot.span)
        }
      }
    }
}

spec fn Session.may_be_typed(self, span: Span) -> Bool {
  if @typed is some(addresses) { addresses.has(span.start) }
}

spec fn Session.forgets_typing(self, shown: [Code], known: [Code]) -> Bool {
  known.size == shown.size
    and (every at, code in known {
      code == shown[at]
        or (code == unknown and any _, slot in @form.slots { slot.span.has(at, known.size) })
    })
    and every _, slot in @form.slots {
      if not slot.field.is_protected and @may_be_typed(slot.span) {
        every at, code in known {
          if slot.span.has(at, known.size) { code == unknown }
        }
      }
    }
}

// Whether the cells that input fields take are those of one array, and the rest are the other's.
internal spec fn is_overlay(form: Form, cells: [Code], inputs: [Code], rest: [Code]) -> Bool {
  cells.size == inputs.size == rest.size and every at, code in cells {
    code == if form.is_for_input(at) { inputs[at] } else { rest[at] }
  }
}

internal spec fn is_report_of(bytes: [u8], station: Screen) -> Bool {
  bytes.size <= Size.max_items()
    and Reply.parse(bytes, station.size()) returns reply
    and reply.key.sends_fields()
    and reply.reports(station)
}

// Whether a record has the value that the screen gives each field, or a rejection names just the
// fields that have no such value.
internal spec fn Session.follows_screen(self, cells: [Code], outcome: Outcome) -> Bool {
  every place, slot in @form.slots {
    earlier = @record.get(place.name) else :empty
    match outcome {
      :accepted(_, record) =>
        record.get(place.name) is some(value) and is_left_in(slot, cells, earlier, value)
      :rejected(_, problems) => (any problem in problems { problem.field == place.name })
        == every value: Value { not is_left_in(slot, cells, earlier, value) }
      :interrupted(_) => false
    }
  }
}

// Whether the value passes the field's checks, and is the one that the operator left in it. That's
// the earlier one if the field isn't flagged, and otherwise what its cells say.
internal spec fn is_left_in(slot: Slot, cells: [Code], earlier: Value, value: Value) -> Bool {
  owner = slot.span.attribute_at(cells.size)
  slot.field.fits(value)
    and slot.field.allows(value)
    and if is_sent(cells, owner) {
      slot.reads_as(text_after(cells, owner), value)
        and if is_erased(cells, owner) { value is :empty }
    } else {
      value == earlier
    }
}
