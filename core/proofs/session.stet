// Why a session's messages are right, though it doesn't know what the operator typed.

part of session

// Typing on a form only changes the cells that its input fields take, and flags those fields.
internal proof fn typing_is_in_fields(form: Form, shown: [Code], on_station: [Code], at: Int) {
  require form.has_frame(shown), is_typing(shown, on_station), 0 <= at < shown.size
  claim on_station[at] == shown[at] or any _, slot in form.slots {
    not slot.field.is_protected
      and slot.span.takes(at, shown.size)
      and is_flagged(on_station[slot.span.attribute_at(shown.size)])
  }

  owner = owner_of(shown, at)
  prove owns(shown, owner, at)
  prove every _, slot in form.slots {
    if slot.span.attribute_at(shown.size) == owner { slot.span.takes(at, shown.size) }
  } by {
    field_owns_span(slot.span, shown)
  }
}

spec fn owner_of(cells: [Code], at: Int) -> Int {
  require 0 <= at < cells.size
  claim if any code in cells { is_attribute(code) } { owns(cells, result, at) }

  cells[..at + 1].find_last_where(is_attribute) else cells.find_last_where(is_attribute) else 0
}

// Wherever a cell is taken to be right already, it is, once the flags are reset.
proof fn known_cells_are_right(
  form: Form,
  drawing: Drawing,
  has_all_typing: Bool,
  known: [Code],
  wanted: [Code],
) {
  require form.has_frame(drawing.screen.cells), form.has_frame(wanted)
  require drawing.forgets_typing(form, has_all_typing, known)
  claim every station: Screen {
    if drawing.matches(form, station, has_all_typing) {
      every at, code in wanted {
        if known[at] == code { unflagged(station.cells[at]) == code }
      }
    }
  } by {
    prove every at, code in wanted {
      if known[at] == code { unflagged(station.cells[at]) == code }
    } by {
      typing_is_in_fields(form, drawing.screen.cells, station.cells, at)
    }
  }
}

// A write that only changes protected fields keeps whatever was typed.
proof fn outputs_keep_typing(
  form: Form,
  shown: [Code],
  wanted: [Code],
  message: List<u8>,
  cursor: Address?,
) {
  require 2 <= message.size <= Size.max_items()
  require form.has_frame(shown),
    form.has_frame(wanted),
    writes_changes(form, message, shown, wanted, cursor)
  require message[0] == orders.write_command, message[1] % 2 == 0
  claim every station: Screen {
    if differ_only_in_outputs(form, shown, wanted) and is_typing(shown, station.cells) {
      orders.apply(station, message) returns after
        and keeps_typing(form, station.cells, after.cells, wanted)
    }
  } by {
    if orders.effect_of(station, message) is some(effect)
        and orders.apply(station, message) returns after {
      refresh_is_overlay(form, shown, wanted, station.cells, effect, after.cells)
      overlay_keeps_flags(form, shown, station.cells, wanted, after.cells)
    }
  }
}

proof fn refresh_is_overlay(
  form: Form,
  shown: [Code],
  wanted: [Code],
  on_station: [Code],
  effect: Effect,
  after: [Code],
) {
  require form.has_frame(shown), form.has_frame(wanted), is_typing(shown, on_station)
  require differ_only_in_outputs(form, shown, wanted)
  require draws(effect.stored, shown, wanted, wanted.size),
    spares_unchanged(form, effect.stored, shown, wanted)
  require effect.turns(on_station, after)
  claim is_overlay(form, after, on_station, wanted)
  claim is_typing(wanted, after)

  prove every at in 0..shown.size { form.is_for_input(at) or on_station[at] == shown[at] } by {
    typing_is_in_fields(form, shown, on_station, at)
  }

  prove every at in 0..shown.size {
    after[at] == wanted[at] or (after[at] == on_station[at] and wanted[at] == shown[at])
  }

  prove every at in 0..shown.size {
    if is_attribute(shown[at]) { after[at] == on_station[at] }
  }

  prove every at in 0..shown.size {
    every owner in 0..shown.size { owns(wanted, owner, at) == owns(shown, owner, at) }
  }
}

proof fn typing_is_overlay(form: Form, shown: [Code], on_station: [Code]) {
  require form.has_frame(shown), is_typing(shown, on_station)
  claim is_overlay(form, on_station, on_station, shown)

  prove every at in 0..shown.size { form.is_for_input(at) or on_station[at] == shown[at] } by {
    typing_is_in_fields(form, shown, on_station, at)
  }
}

internal proof fn overlay_keeps_flags(
  form: Form,
  shown: [Code],
  on_station: [Code],
  drawn: [Code],
  after: [Code],
) {
  require form.has_frame(shown),
    form.has_frame(drawn),
    is_typing(shown, on_station),
    is_overlay(form, after, on_station, drawn)
  claim has_same_flags(on_station, after)

  typing_is_overlay(form, shown, on_station)
}

// So do the orders that then change displays, if the flagged fields are just those that came back.
proof fn displays_keep_typing(
  form: Form,
  shown: Drawing,
  drawn: [Code],
  shorter: List<u8>,
  longer: List<u8>,
) {
  require shorter.size <= Size.max_items(), longer.size <= Size.max_items()
  require drawn.size == shown.screen.size(),
    adds_attributes(shorter, longer, shown.screen.cells, drawn, shown.came_back)
  claim every station: Screen {
    if form.has_frame(shown.screen.cells)
        and form.has_frame(drawn)
        and is_restyled(shown.screen.cells, drawn)
        and orders.apply(station, shorter) returns middle
        and keeps_typing(form, station.cells, middle.cells, shown.screen.cells)
        and shown.knows_flags(form, station)
        and are_flagged(shown.came_back, station) {
      orders.apply(station, longer) returns after
        and keeps_typing(form, station.cells, after.cells, drawn)
    }
  } by {
    if orders.apply(station, shorter) returns middle
        and orders.apply(station, longer) returns after {
      prove every _, slot in form.slots {
        owner = slot.span.attribute_at(drawn.size)
        is_attribute(middle.cells[owner])
          and is_flagged(middle.cells[owner]) == is_flagged(station.cells[owner])
          and shown.came_back.has(slot.span.start) == is_flagged(station.cells[owner])
      }

      restyling_keeps_typing(
        form, shown.screen.cells, drawn, shown.came_back, middle.cells, after.cells,
      )
      typing_is_overlay(form, drawn, after.cells)
    }
  }
}

// New attributes that have the station's own flags leave the same typing on the new screen.
proof fn restyling_keeps_typing(
  form: Form,
  shown: [Code],
  drawn: [Code],
  came_back: Set<Address>,
  on_station: [Code],
  after: [Code],
) {
  require form.has_frame(shown),
    form.has_frame(drawn),
    is_restyled(shown, drawn),
    is_typing(shown, on_station)
  require every _, slot in form.slots {
    came_back.has(slot.span.start)
      == is_flagged(on_station[slot.span.attribute_at(on_station.size)])
  }

  require after.size == on_station.size and every at, code in after {
    code == (attribute_store(shown, drawn, came_back, at) else on_station[at])
  }

  claim is_typing(drawn, after)
  claim every at, code in on_station {
    after[at] == if is_attribute(code) { drawn[at] + flag_of(code) } else { code }
  }

  prove every at, code in on_station {
    after[at] == if is_attribute(code) { drawn[at] + flag_of(code) } else { code }
  }

  prove every at in 0..shown.size {
    every owner in 0..shown.size { owns(drawn, owner, at) == owns(shown, owner, at) }
  }
}

// Outputs leave the drawing right about the input fields.
proof fn outputs_spare_inputs(host: Session, record: Record, pages: Pages) {
  require pages.is_at_page_of(host.pages), host.form.has_same_inputs(pages, host.pages)
  require every name, field in host.form.fields {
    field.is_protected or record.get(name) == host.record.get(name)
  }

  claim if host.phase.is_showing() { host.phase.shows_inputs(host.form, record, pages) }

  prove every place, slot in host.form.slots {
    slot.field.is_protected
      or place.value_in(record, pages) == place.value_in(host.record, host.pages)
  }
}

proof fn only_outputs_differ(
  form: Form,
  shown: [Code],
  wanted: [Code],
  pages: Pages,
  bright: Set<Place>,
) {
  claim every record: Record {
    if form.shows_inputs(shown, record, pages, bright)
        and form.shows(wanted, record, pages, bright) {
      differ_only_in_outputs(form, shown, wanted)
    }
  }
}

// Whether the returned fields are those that the cells have flagged, and give the same values.
spec fn is_read_alike(form: Form, cells: [Code], returned: [Returned]) -> Bool {
  every _, slot in form.slots { is_returned_right(slot, cells, returned) }
}

spec fn is_returned_right(slot: Slot, cells: [Code], returned: [Returned]) -> Bool {
  owner = slot.span.attribute_at(cells.size)
  if is_sent(cells, owner) {
    not slot.field.is_protected
      and text_after(cells, owner).size <= slot.span.width
      and (if is_erased(cells, owner) { text_after(cells, owner).size == 0 })
      and (any sent in returned { sent.address == slot.span.start })
      and every sent in returned {
        if sent.address == slot.span.start { sent.codes == text_after(cells, owner) }
      }
  } else {
    every sent in returned { sent.address != slot.span.start }
  }
}

// A true report of the station's screen is never refused.
proof fn reports_are_read(host: Session, reply: Reply) {
  require reply.key.sends_fields()
  claim every station: Screen {
    if host.matches(station)
        and host.knows_came_back(station)
        and host.phase.is_showing()
        and reply.reports(station) {
      host.can_take(reply)
    }
  } by {
    report_is_read(host, station, reply)
  }
}

// Once such a report is read, the session is still right about the station.
proof fn outcome_tracks_station(host: Session, reply: Reply, outcome: Outcome, later: Session) {
  require host.can_take(reply), host.leads_to(reply, outcome, later)
  claim every station: Screen {
    if host.matches(station) and reply.reports(station) {
      later.matches(station)
        and later.knows_came_back(station)
        and host.follows_screen(station.cells, outcome, later)
    }
  } by {
    report_is_read(host, station, reply)
    outcome_follows_screen(host, station.cells, reply.fields, outcome, later)
    flags_are_remembered(host, later, station, reply.fields)
    if outcome.is_accepted() { accepting_keeps_match(host, later, station, outcome) }
  }
}

proof fn report_is_read(host: Session, station: Screen, reply: Reply) {
  require host.matches(station),
    host.phase.is_showing(),
    reply.key.sends_fields(),
    reply.reports(station)
  claim host.form.could_send(host.pages, reply)
    and is_read_alike(host.form, station.cells, reply.fields)
  claim if host.knows_came_back(station) { has_each(reply.fields, host.phase.came_back()) }

  cells = station.cells
  prove every at, code in host.form.template.cells {
    is_attribute(cells[at]) == is_attribute(code)
      and if is_sent(cells, at) {
        any _, slot in host.form.slots {
          not slot.field.is_protected and slot.span.attribute_at(cells.size) == at
        }
      }
  } by {
    if host.phase.shown() is some(buffer) {
      typing_is_in_fields(host.form, buffer.cells, cells, at)
    }
  }

  prove every _, slot in host.form.slots { is_returned_right(slot, cells, reply.fields) } by {
    prove slot.span.is_field_of(cells)
    text_is_in_span(slot.span, cells)
    prove if is_sent(cells, slot.span.attribute_at(cells.size)) { not slot.field.is_protected }
    field_is_returned(slot, cells, reply.fields)
  }

  prove every place, slot in host.form.slots {
    if place.is_spare(host.pages) { not is_sent(cells, slot.span.attribute_at(cells.size)) }
  } by {
    if host.phase.shown() is some(buffer) {
      owner = slot.span.attribute_at(cells.size)
      prove is_protected(buffer.cells[owner])
        and not is_flagged(buffer.cells[owner])
        and owns(buffer.cells, owner, owner)
    }
  }

  prove every index, sent in reply.fields {
    as_sent(reply.fields)[index].address == sent.address
      and is_sent(cells, station.behind(sent.address))
  }
}

proof fn field_is_returned(slot: Slot, cells: [Code], returned: [Returned]) {
  require as_sent(returned) == modified_fields(cells, cells.size), slot.span.start < cells.size

  spec owner = slot.span.attribute_at(cells.size)
  claim is_sent(cells, owner) == any sent in returned { sent.address == slot.span.start }
  claim every sent in returned {
    if sent.address == slot.span.start { sent.codes == text_after(cells, owner) }
  }

  prove every index, sent in returned {
    modified_fields(cells, cells.size)[index].address == sent.address
      and modified_fields(cells, cells.size)[index].codes == sent.codes
  }
}

proof fn text_is_in_span(span: Span, cells: [Code]) {
  require span.is_field_of(cells)

  spec owner = span.attribute_at(cells.size)
  claim text_after(cells, owner).size <= span.width
  claim if is_erased(cells, owner) { text_after(cells, owner).size == 0 }

  around = cells[owner + 1..] + cells[..owner + 1]
  prove every step in 0..span.width + 1 {
    at = if span.start + step < cells.size {
      span.start + step
    } else {
      span.start + step - cells.size
    }

    around[step] == cells[at] and (step == span.width or span.has(at, cells.size))
  }
}

proof fn flags_are_remembered(
  before: Session,
  after: Session,
  station: Screen,
  returned: [Returned],
) {
  require before.matches(station),
    identical(after.form, before.form),
    before.phase.shown() is not none
  require after.phase.shown() is not none
  require is_read_alike(after.form, station.cells, returned)
  require as_sent(returned) == modified_fields(station.cells, station.cells.size)
  require every sent in returned { after.phase.came_back().has(sent.address) }
  require every address in after.phase.came_back() {
    any sent in returned { sent.address == address }
  }

  claim after.phase.drawing() is some(drawing)
    and drawing.knows_flags(after.form, station)
    and after.knows_came_back(station)

  prove every _, slot in after.form.slots {
    is_attribute(station.cells[slot.span.attribute_at(station.size())])
  }
}

proof fn outcome_follows_screen(
  host: Session,
  cells: [Code],
  returned: [Returned],
  outcome: Outcome,
  later: Session,
) {
  require is_read_alike(host.form, cells, returned), host.follows_reply(returned, outcome, later)
  claim host.follows_screen(cells, outcome, later)

  is_turn = host.is_turn(outcome.key())
  prove every place, slot in host.form.slots {
    every value: Value {
      earlier = place.value_in(host.record, host.pages) else :empty
      slot.accepts(earlier, returned, is_turn, value)
        == is_left_in(slot, cells, earlier, is_turn, value)
    }
  }
}

// An accepted record only has new values in flagged fields, which may hold anything.
proof fn accepting_keeps_match(before: Session, after: Session, station: Screen, outcome: Outcome) {
  require before.matches(station),
    before.phase.is_showing(),
    after.phase.is_showing(),
    outcome.is_accepted()
  require identical(after.form, before.form), after.pages.is_at_page_of(before.pages)
  require identical(after.phase.bright(), before.phase.bright())
  require before.follows_screen(station.cells, outcome, after)
  claim if after.phase.shown() is some(drawn) { is_typing(drawn.cells, station.cells) }

  if before.phase.shown() is some(shown) and after.phase.shown() is some(drawn) {
    new_values_are_flagged(
      before.form,
      shown.cells,
      before.record,
      before.pages,
      drawn.cells,
      after.record,
      after.pages,
      before.phase.bright(),
      station.cells,
    )
  }
}

proof fn new_values_are_flagged(
  form: Form,
  shown: [Code],
  earlier: Record,
  earlier_pages: Pages,
  drawn: [Code],
  record: Record,
  pages: Pages,
  bright: Set<Place>,
  on_station: [Code],
) {
  require form.shows(shown, earlier, earlier_pages, bright),
    form.shows(drawn, record, pages, bright),
    is_typing(shown, on_station)
  require pages.is_at_page_of(earlier_pages)
  require every place, slot in form.slots {
    is_sent(on_station, slot.span.attribute_at(on_station.size))
      or (place.value_in(record, pages) else :empty)
        == (place.value_in(earlier, earlier_pages) else :empty)
  }

  claim is_typing(drawn, on_station)

  prove every _, slot in form.slots {
    owner = slot.span.attribute_at(on_station.size)
    if is_sent(on_station, owner) { not is_protected(shown[owner]) }
  }

  attributes_are_alike(form, shown, earlier_pages, drawn, pages, bright)

  prove every at in 0..shown.size {
    every owner in 0..shown.size { owns(drawn, owner, at) == owns(shown, owner, at) }
  }

  prove every _, slot in form.slots {
    every at in 0..shown.size {
      every owner in 0..shown.size {
        if slot.span.has(at, shown.size) and owns(shown, owner, at) {
          owner == slot.span.attribute_at(shown.size)
        }
      }
    }
  } by {
    field_owns_span(slot.span, shown)
  }

  prove every at in 0..shown.size {
    every owner in 0..shown.size {
      if owns(shown, owner, at) and shown[at] != drawn[at] {
        is_flagged(on_station[owner]) and not is_protected(shown[owner])
      }
    }
  }
}
