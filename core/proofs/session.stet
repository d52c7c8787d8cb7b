// Why a session's messages are right, though it doesn't know what the operator typed.

part of session

// Typing on a form only changes the cells that its input fields take, and flags those fields.
proof fn typing_is_in_fields(form: Form, shown: [Code], typed: [Code], at: Int) {
  require form.has_frame(shown), is_typing(shown, typed), 0 <= at < shown.size
  claim typed[at] == shown[at] or any _, slot in form.slots {
    not slot.field.is_protected
      and slot.span.takes(at, shown.size)
      and is_flagged(typed[slot.span.attribute_at(shown.size)])
  }

  owner = owner_of(shown, at)
  prove owns(shown, owner, at)
  prove every _, slot in form.slots {
    if slot.span.attribute_at(shown.size) == owner { slot.span.takes(at, shown.size) }
  } by {
    field_owns_span(slot.span, shown)
  }
}

spec fn owner_of(cells: [Code], at: Int) -> Int {
  require 0 <= at < cells.size
  claim if any code in cells { is_attribute(code) } { owns(cells, result, at) }

  cells[..at + 1].find_last_where(is_attribute) else cells.find_last_where(is_attribute) else 0
}

// Wherever a cell is taken to be right already, it is, once the flags are reset.
proof fn known_cells_are_right(host: Session, station: Screen, known: [Code], wanted: [Code]) {
  require host.matches(station), host.form.has_frame(wanted)
  require host.shown is some(buffer) and host.forgets_typing(buffer.cells, known)
  claim every at, code in wanted {
    if known[at] == code { unflagged(station.cells[at]) == code }
  }

  if host.shown is some(buffer) {
    prove every at, code in wanted {
      if known[at] == code { unflagged(station.cells[at]) == code }
    } by {
      typing_is_in_fields(host.form, buffer.cells, station.cells, at)
    }
  }
}

// A write stores nothing in a field that has no change, nor in its attribute.
proof fn field_is_spared(span: Span, stored: [u8?], known: [Code], wanted: [Code]) {
  require keeps_to_changed_fields(stored, known, wanted), span.is_field_of(wanted)
  require every at in 0..wanted.size {
    if span.takes(at, wanted.size) { known[at] == wanted[at] }
  }

  claim every at in 0..wanted.size {
    if span.takes(at, wanted.size) { stored[at] is none }
  }
}

proof fn refresh_is_overlay(
  form: Form,
  shown: [Code],
  wanted: [Code],
  typed: [Code],
  effect: Effect,
  after: [Code],
) {
  require form.has_frame(shown), form.has_frame(wanted), is_typing(shown, typed)
  require every at in 0..shown.size {
    if form.is_for_input(at) { shown[at] == wanted[at] }
  }

  require draws(effect.stored, shown, wanted, wanted.size),
    keeps_to_changed_fields(effect.stored, shown, wanted)
  require effect.turns(typed, after)
  claim is_overlay(form, after, typed, wanted)
  claim is_typing(wanted, after)

  prove every _, slot in form.slots {
    if not slot.field.is_protected {
      every at in 0..shown.size {
        if slot.span.takes(at, shown.size) { effect.stored[at] is none }
      }
    }
  } by {
    field_is_spared(slot.span, effect.stored, shown, wanted)
  }

  prove every at in 0..shown.size { form.is_for_input(at) or typed[at] == shown[at] } by {
    typing_is_in_fields(form, shown, typed, at)
  }

  prove every at in 0..shown.size {
    if is_attribute(shown[at]) or is_attribute(wanted[at]) { shown[at] == wanted[at] }
  }

  prove every at in 0..shown.size {
    after[at] == wanted[at] or (after[at] == typed[at] and wanted[at] == shown[at])
  }

  prove every at in 0..shown.size {
    if is_attribute(shown[at]) { after[at] == typed[at] }
  }

  prove every at in 0..shown.size {
    every owner in 0..shown.size { owns(wanted, owner, at) == owns(shown, owner, at) }
  }
}

proof fn inputs_are_unchanged(
  form: Form,
  shown: [Code],
  earlier: Record,
  wanted: [Code],
  record: Record,
) {
  require form.shows(shown, earlier), form.shows(wanted, record)
  require every name, slot in form.slots {
    slot.field.is_protected or record.get(name) == earlier.get(name)
  }

  claim every at in 0..shown.size {
    if form.is_for_input(at) { shown[at] == wanted[at] }
  }
}
