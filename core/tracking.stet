// What a session's claims say about the station's screen. None of this is compiled.

part of session

// Whether the session is right about what a station with this screen shows. That's its record,
// apart from typing, which it may know to be in just some of the fields.
internal spec fn Session.matches(self, station: Screen) -> Bool {
  station.has_shape_of(@form.template)
    and if @shown is some(buffer) {
      is_typing(buffer.cells, station.cells) and @knows_flags(station)
    }
}

spec fn Session.knows_flags(self, station: Screen) -> Bool {
  station.cells.size == @form.template.cells.size and every _, slot in @form.slots {
    if is_flagged(station.cells[slot.span.attribute_at(station.cells.size)]) {
      @may_be_typed(slot.span)
    }
  }
}

// Whether each field that the session has had back is flagged.
internal spec fn Session.knows_came_back(self, station: Screen) -> Bool {
  station.cells.size == @form.template.cells.size and every address in @came_back {
    address < station.cells.size and is_sent(station.cells, station.behind(address))
  }
}

// The fields that a refresh would leave brightened.
internal spec fn Session.next_bright(self) -> Set<Place> {
  if not @has_all_typing and @is_showing() { @bright } else { @rejected }
}

spec fn Session.may_be_typed(self, span: Span) -> Bool {
  if @has_all_typing { @came_back.has(span.start) }
}

spec fn Session.forgets_typing(self, shown: [Code], known: [Code]) -> Bool {
  known.size == shown.size
    and (every at, code in known {
      code == shown[at]
        or (code == unknown and any _, slot in @form.slots { slot.span.has(at, known.size) })
    })
    and every _, slot in @form.slots {
      if not slot.field.is_protected and @may_be_typed(slot.span) {
        every at, code in known {
          if slot.span.has(at, known.size) { code == unknown }
        }
      }
    }
}

// Whether the text and the flags of input fields are those of one array, and the rest is the
// other's.
internal spec fn is_overlay(form: Form, cells: [Code], inputs: [Code], rest: [Code]) -> Bool {
  cells.size == inputs.size == rest.size and every at, code in cells {
    code
      == if not form.is_for_input(at) {
        rest[at]
      } else if not is_attribute(inputs[at]) {
        inputs[at]
      } else {
        rest[at] + flag_of(inputs[at])
      }
  }
}

internal spec fn is_report_of(bytes: [u8], station: Screen) -> Bool {
  bytes.size <= Size.max_items()
    and Reply.parse(bytes, station.size()) returns reply
    and reply.key.sends_fields()
    and reply.reports(station)
}

// Whether the reply that had this outcome made its typing the earlier values.
internal spec fn Session.has_kept(self, outcome: Outcome) -> Bool {
  outcome.is_accepted() or (@is_stale and outcome is not :interrupted(_))
}

// Whether an outcome, and the session that it leaves, are right for the fields that came back.
spec fn Session.follows_reply(
  self,
  returned: [Returned],
  outcome: Outcome,
  later: Session,
) -> Bool {
  is_turn = @is_turn(outcome.key())
  (if later.has_kept(outcome) {
    @form.is_answer(@record, @pages, returned, is_turn, later.record, later.pages)
  })
    and match outcome {
      :accepted(_, record) => @form.table_rows == 0 and identical(record, later.record)
      :accepted_with_lines(_, record, lines) => @form.table_rows > 0
        and not is_turn
        and identical(record, later.record)
        and @form.are_checked(later.pages.lines, lines)
      :rejected(_, problems) => @form.are_faults(@record, @pages, returned, is_turn, problems)
        and later.is_stale == (every problem in problems {
          problem.line is some(line) and not @pages.is_on_page(line)
        })
        and if problems[0].line is some(line) { later.pages.is_on_page(line) }
      :turned(key) => is_turn
        and later.is_stale
        and later.pages.skipped
          == @pages.skipped
            + if key is :pf(7) {
              if @pages.skipped > 0 { -@pages.rows } else { 0 }
            } else {
              if @pages.skipped + @pages.rows < @pages.lines.size { @pages.rows } else { 0 }
            }
      :interrupted(_) => false
    }
}

// Whether typing that's kept gives each field the value that the screen does, and a rejection names
// just those on the screen that have no such value.
internal spec fn Session.follows_screen(
  self,
  cells: [Code],
  outcome: Outcome,
  later: Session,
) -> Bool {
  is_turn = @is_turn(outcome.key())
  every place, slot in @form.slots {
    earlier = place.value_in(@record, @pages) else :empty
    if not place.is_spare(@pages) {
      (if later.has_kept(outcome) {
        place.later_value(@pages, later.record, later.pages) is some(value)
          and is_left_in(slot, cells, earlier, is_turn, value)
      })
        and if outcome is :rejected(_, problems) {
          (any problem in problems { place.is_named_by(problem, @pages) })
            == every value: Value { not is_left_in(slot, cells, earlier, is_turn, value) }
        }
    }
  }
}

// Whether the value passes the field's checks, and is the one that the operator left in it. That's
// the earlier one if the field isn't flagged, and otherwise what its cells say.
internal spec fn is_left_in(
  slot: Slot,
  cells: [Code],
  earlier: Value,
  is_turn: Bool,
  value: Value,
) -> Bool {
  owner = slot.span.attribute_at(cells.size)
  slot.field.lets_by(value, is_turn, is_sent(cells, owner))
    and if is_sent(cells, owner) {
      slot.reads_as(text_after(cells, owner), value)
        and if is_erased(cells, owner) { value is :empty }
    } else {
      value == earlier
    }
}
