// What a session's claims say about the station's screen. None of this is compiled.

part of session

// These four give the parts of a phase. One that it doesn't have is none, or empty.
internal spec fn Phase.shown(self) -> Screen? { @spec_drawing()?.screen }
internal spec fn Phase.bright(self) -> Set<Place> { @spec_drawing()?.bright else Set() }
internal spec fn Phase.came_back(self) -> Set<Address> { @spec_drawing()?.came_back else Set() }

internal spec fn Phase.rejected(self) -> Set<Place> {
  if self is :checked(_, places) | :turned(_, places) { places } else { Set() }
}

// Stands in for `drawing`, which a `proved require` mustn't reach (AGENTS.md).
spec fn Phase.spec_drawing(self) -> Drawing? {
  match self {
    :typing(drawing)
      | :interrupted(drawing)
      | :checked(drawing, _)
      | :turned(drawing, _)
      | :turned_then_interrupted(drawing) => drawing
    :lost | :turned_then_lost => none
  }
}

// The fields that a refresh would leave brightened.
internal spec fn Phase.next_bright(self) -> Set<Place> {
  if self is :typing(drawing) | :interrupted(drawing) { drawing.bright } else { @rejected() }
}

// Whether the drawing, if there is one, is of this form.
spec fn Phase.is_for(self, form: Form) -> Bool {
  if @shown() is some(drawn) {
    drawn.has_shape_of(form.template) and form.has_frame(drawn.cells)
  }
}

spec fn Phase.shows(self, form: Form, record: Record, pages: Pages) -> Bool {
  @shown() is some(drawn) and form.shows(drawn.cells, record, pages, @bright())
}

spec fn Phase.shows_inputs(self, form: Form, record: Record, pages: Pages) -> Bool {
  @shown() is some(drawn) and form.shows_inputs(drawn.cells, record, pages, @bright())
}

// Whether the session is right about what a station with this screen shows. That's its record,
// apart from typing, which it may know to be in just some of the fields.
internal spec fn Session.matches(self, station: Screen) -> Bool { @phase.matches(@form, station) }

spec fn Phase.matches(self, form: Form, station: Screen) -> Bool {
  station.has_shape_of(form.template)
    and if @spec_drawing() is some(drawing) { drawing.matches(form, station, @has_all_typing()) }
}

spec fn Drawing.matches(self, form: Form, station: Screen, has_all_typing: Bool) -> Bool {
  is_typing(@screen.cells, station.cells) and if has_all_typing { @knows_flags(form, station) }
}

// Whether each field that's flagged has come back.
spec fn Drawing.knows_flags(self, form: Form, station: Screen) -> Bool {
  station.cells.size == form.template.cells.size and every _, slot in form.slots {
    if is_flagged(station.cells[slot.span.attribute_at(station.cells.size)]) {
      @came_back.has(slot.span.start)
    }
  }
}

// Whether each field that has come back is flagged.
internal spec fn Session.knows_came_back(self, station: Screen) -> Bool {
  station.cells.size == @form.template.cells.size and are_flagged(@phase.came_back(), station)
}

spec fn are_flagged(addresses: Set<Address>, station: Screen) -> Bool {
  every address in addresses {
    address < station.cells.size and is_sent(station.cells, station.behind(address))
  }
}

spec fn Drawing.forgets_typing(self, form: Form, has_all_typing: Bool, known: [Code]) -> Bool {
  known.size == @screen.cells.size
    and (every at, code in known {
      code == @screen.cells[at]
        or (code == unknown and any _, slot in form.slots { slot.span.has(at, known.size) })
    })
    and every _, slot in form.slots {
      if not slot.field.is_protected and (not has_all_typing or @came_back.has(slot.span.start)) {
        every at, code in known {
          if slot.span.has(at, known.size) { code == unknown }
        }
      }
    }
}

// Whether the text and the flags of input fields are those of one array, and the rest is the
// other's.
internal spec fn is_overlay(form: Form, cells: [Code], inputs: [Code], rest: [Code]) -> Bool {
  cells.size == inputs.size == rest.size and every at, code in cells {
    code
      == if not form.is_for_input(at) {
        rest[at]
      } else if not is_attribute(inputs[at]) {
        inputs[at]
      } else {
        rest[at] + flag_of(inputs[at])
      }
  }
}

// Whether a longer message keeps any typing that a shorter one did, though it leaves a later
// drawing.
spec fn Drawing.still_keeps_typing(
  self,
  form: Form,
  shorter: List<u8>,
  longer: List<u8>,
  later: Drawing,
) -> Bool {
  every station: Screen {
    if orders.apply(station, shorter) returns middle
        and keeps_typing(form, station.cells, middle.cells, @screen.cells)
        and (later.bright == @bright
          or (@knows_flags(form, station) and are_flagged(@came_back, station))) {
      orders.apply(station, longer) returns after
        and keeps_typing(form, station.cells, after.cells, later.screen.cells)
    }
  }
}

// Whether both have their attributes in the same cells, and the same ones are flagged.
spec fn has_same_flags(before: [Code], after: [Code]) -> Bool {
  after.size == before.size and every at, code in after {
    is_attribute(code) == is_attribute(before[at])
      and if is_attribute(code) { is_flagged(code) == is_flagged(before[at]) }
  }
}

// Whether both have the same attributes, and the same text in their input fields.
spec fn differ_only_in_outputs(form: Form, first: [Code], second: [Code]) -> Bool {
  first.size == second.size and every at in 0..first.size {
    if form.is_for_input(at) or is_attribute(first[at]) or is_attribute(second[at]) {
      first[at] == second[at]
    }
  }
}

internal spec fn is_report_of(bytes: [u8], station: Screen) -> Bool {
  bytes.size <= Size.max_items()
    and Reply.parse(bytes, station.size()) returns reply
    and reply.key.sends_fields()
    and reply.reports(station)
}

// Whether the reply that had this outcome made its typing the earlier values.
internal spec fn Session.has_kept(self, outcome: Outcome) -> Bool {
  outcome.is_accepted() or @phase is :turned(_, _)
}

// Whether a reply to Enter or a PF key could have come from the form that's showing.
spec fn Session.can_take(self, reply: Reply) -> Bool {
  @phase.is_showing()
    and @form.could_send(@pages, reply)
    and has_each(reply.fields, @phase.came_back())
}

// All that such a reply does to a session.
spec fn Session.leads_to(self, reply: Reply, outcome: Outcome, later: Session) -> Bool {
  outcome.key() == reply.key
    and @follows_reply(reply.fields, outcome, later)
    and identical(later.form, @form)
    and (later.has_kept(outcome)
      or (identical(later.record, @record) and identical(later.pages, @pages)))
    and (later.phase.has_turned() or later.pages.skipped == @pages.skipped)
    and later.phase.has_all_typing()
    and (if outcome.is_accepted() {
      later.phase.is_showing()
    } else {
      later.phase.shown() == @phase.shown()
    })
    and identical(later.phase.bright(), @phase.bright())
    and (every sent in reply.fields { later.phase.came_back().has(sent.address) })
    and (every address in later.phase.came_back() {
      any sent in reply.fields { sent.address == address }
    })
    and later.will_brighten(outcome)
}

// Whether the next refresh is to brighten just the fields on the page that a rejection names.
spec fn Session.will_brighten(self, outcome: Outcome) -> Bool {
  :rejected(_, problems) = outcome else return @phase.rejected().is_empty()
  every place, _ in @form.slots {
    @phase.rejected().has(place) == any problem in problems { place.is_named_by(problem, @pages) }
  }
}

// Whether an outcome, and the session that it leaves, are right for the fields that came back.
spec fn Session.follows_reply(
  self,
  returned: [Returned],
  outcome: Outcome,
  later: Session,
) -> Bool {
  is_turn = @is_turn(outcome.key())
  (if later.has_kept(outcome) {
    @form.is_answer(@record, @pages, returned, is_turn, later.record, later.pages)
  })
    and match outcome {
      :accepted(_, record) => @form.table_rows == 0 and identical(record, later.record)
      :accepted_with_lines(_, record, lines) => @form.table_rows > 0
        and not is_turn
        and identical(record, later.record)
        and @form.are_checked(later.pages.lines, lines)
      :rejected(_, problems) => @form.are_faults(@record, @pages, returned, is_turn, problems)
        and later.phase.has_turned() == (every problem in problems {
          problem.line is some(line) and not @pages.is_on_page(line)
        })
        and if problems[0].line is some(line) { later.pages.is_on_page(line) }
      :turned(key) => is_turn
        and later.phase.has_turned()
        and later.pages.skipped
          == @pages.skipped
            + if key is :pf(7) {
              if @pages.skipped > 0 { -@pages.rows } else { 0 }
            } else {
              if @pages.skipped + @pages.rows < @pages.lines.size { @pages.rows } else { 0 }
            }
      :interrupted(_) => false
    }
}

// Whether typing that's kept gives each field the value that the screen does, and a rejection names
// just those on the screen that have no such value.
internal spec fn Session.follows_screen(
  self,
  cells: [Code],
  outcome: Outcome,
  later: Session,
) -> Bool {
  is_turn = @is_turn(outcome.key())
  every place, slot in @form.slots {
    earlier = place.value_in(@record, @pages) else :empty
    if not place.is_spare(@pages) {
      (if later.has_kept(outcome) {
        place.later_value(@pages, later.record, later.pages) is some(value)
          and is_left_in(slot, cells, earlier, is_turn, value)
      })
        and if outcome is :rejected(_, problems) {
          (any problem in problems { place.is_named_by(problem, @pages) })
            == every value: Value { not is_left_in(slot, cells, earlier, is_turn, value) }
        }
    }
  }
}

// Whether the value passes the field's checks, and is the one that the operator left in it. That's
// the earlier one if the field isn't flagged, and otherwise what its cells say.
internal spec fn is_left_in(
  slot: Slot,
  cells: [Code],
  earlier: Value,
  is_turn: Bool,
  value: Value,
) -> Bool {
  owner = slot.span.attribute_at(cells.size)
  slot.field.lets_by(value, is_turn, is_sent(cells, owner))
    and if is_sent(cells, owner) {
      slot.reads_as(text_after(cells, owner), value)
        and if is_erased(cells, owner) { value is :empty }
    } else {
      value == earlier
    }
}
