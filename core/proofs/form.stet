// Why placing a field or a label spares those that are already there.

part of form

// A `proved require` reaches `is_tidy`, `holds` and `is_sound`, so they can't call ordinary code
// without breaking a user's release (AGENTS.md). They use the `spec_` stand-ins and `cells.size`.

// What follows a free cell is blank, unless it's the attribute of something that has been placed.
spec fn Plan.is_tidy(self) -> Bool {
  every at in 0..@buffer.cells.size {
    if not @owners.has(@buffer.spec_behind(at)) {
      if @owners.has(at) { spec_is_attribute(@buffer.cells[at]) } else { @buffer.cells[at] == null }
    }
  }
}

spec fn Plan.has_taken(self, span: Span) -> Bool {
  every at in 0..@buffer.cells.size {
    if span.takes(at, @buffer.cells.size) { @owners.has(at) }
  }
}

spec fn Plan.holds(self, slots: Map<Place, Slot>) -> Bool {
  has_no_other_inputs(slots, @buffer.cells)
    and (every _, slot in slots { slot.is_placed_on(@buffer) and @has_taken(slot.span) })
    and if @names.is_empty() {
      spec_is_empty(slots)
    } else {
      any code in @buffer.cells { spec_is_attribute(code) }
    }
}

// Stands in for a Map's `is_empty`.
spec fn spec_is_empty(slots: Map<Place, Slot>) -> Bool {
  every place: Place { not slots.has(place) }
}

spec fn Plan.is_sound(self, slots: Map<Place, Slot>) -> Bool {
  @is_tidy()
    and @holds(slots)
    and are_disjoint(slots, @buffer.cells.size)
    and every _, slot in slots { not slot.field.takes_no_number() }
}

// Whether this is an earlier plan with one more span, in cells that were free.
spec fn Plan.adds(self, before: Plan, span: Span, attribute: Code) -> Bool {
  size = @buffer.cells.size
  @buffer.has_shape_of(before.buffer)
    and span.is_on(@buffer)
    and is_attribute(attribute)
    and every at in 0..size {
      code = if at == span.attribute_at(size) {
        attribute
      } else if at == span.end(size) and not @owners.has(at) {
        filler.code()
      } else {
        before.buffer.cells[at]
      }

      @buffer.cells[at] == code
        and if span.takes(at, size) {
          @owners.has(at) and not before.owners.has(at)
        } else {
          @owners.has(at) == before.owners.has(at)
        }
    }
}

proof fn placing_is_tidy(before: Plan, after: Plan, span: Span, attribute: Code) {
  require before.is_tidy(), after.adds(before, span, attribute)
  claim after.is_tidy() and span.is_blank_field_of(after.buffer.cells)
}

proof fn placing_keeps_slots(
  before: Plan,
  after: Plan,
  span: Span,
  attribute: Code,
  slots: Map<Place, Slot>,
) {
  require after.adds(before, span, attribute), before.holds(slots)
  claim every _, slot in slots {
    slot.is_placed_on(after.buffer) and after.has_taken(slot.span)
  }

  claim every _, slot in slots { span.is_apart_from(slot.span, after.buffer.size()) }
}

proof fn label_keeps_slots(before: Plan, after: Plan, span: Span, slots: Map<Place, Slot>) {
  require before.is_tidy(), before.holds(slots), before.has_taken(span)
  require span.is_blank_field_of(before.buffer.cells)
  require every _, slot in slots { span.is_apart_from(slot.span, before.buffer.size()) }
  require after.buffer.has_shape_of(before.buffer),
    identical(after.owners, before.owners),
    after.names == before.names
  require span.has_all_changes(before.buffer.cells, after.buffer.cells)
  claim after.is_tidy() and after.holds(slots)
}

proof fn writing_spares_others(form: Form, place: Place, before: [Code], after: [Code]) {
  require form.has_frame(before)
  require form.slots.get(place) is some(slot) and slot.span.has_all_changes(before, after)
  claim form.has_frame(after)
  claim every other_place, other in form.slots {
    every at in 0..before.size {
      if other_place != place and other.span.has(at, before.size) { after[at] == before[at] }
    }
  }

  claim every _, other in form.slots {
    after[other.span.attribute_at(before.size)] == before[other.span.attribute_at(before.size)]
  }
}

proof fn styling_spares_others(form: Form, place: Place, before: [Code], after: [Code]) {
  require form.has_frame(before), after.size == before.size
  require form.slots.get(place) is some(slot) and every at, code in after {
    if at == slot.span.attribute_at(after.size) {
      code == filler.code() or code == spec_brightened(form.template.cells[at])
    } else {
      code == before[at]
    }
  }

  claim form.has_frame(after)
  claim every other_place, other in form.slots {
    (every at in 0..before.size {
      if other.span.has(at, before.size) { after[at] == before[at] }
    })
      and (other_place == place
        or after[other.span.attribute_at(before.size)]
          == before[other.span.attribute_at(before.size)])
  }
}
