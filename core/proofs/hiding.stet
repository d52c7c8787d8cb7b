// Why a message leaves unchanged fields alone, and uncovers no hidden one.

part of session

// Whether the span and its attribute are the same in both.
spec fn is_alike(span: Span, first: [Code], second: [Code]) -> Bool {
  first.size == second.size and every at in 0..first.size {
    if span.takes(at, first.size) { first[at] == second[at] }
  }
}

// Whether a write has to store the span's hidden attribute, or else all of its cells.
spec fn is_covered(span: Span, known: [Code], wanted: [Code]) -> Bool {
  require span.start < wanted.size, known.size == wanted.size

  owner = span.attribute_at(wanted.size)
  if hides(wanted[owner]) { return known[owner] != wanted[owner] }
  every at in 0..wanted.size {
    if span.has(at, wanted.size) { known[at] != wanted[at] }
  }
}

spec fn spares_unchanged(form: Form, stored: [u8?], known: [Code], wanted: [Code]) -> Bool {
  stored.size == wanted.size and every _, slot in form.slots {
    if is_alike(slot.span, known, wanted) {
      every at in 0..wanted.size {
        if slot.span.takes(at, wanted.size) { stored[at] is none }
      }
    }
  }
}

// Whether the message stores the wanted cells, and nothing in a field that has no change.
spec fn writes_changes(
  form: Form,
  message: List<u8>,
  known: [Code],
  wanted: [Code],
  cursor: Address?,
) -> Bool {
  every station: Screen {
    if station.size() == wanted.size {
      orders.effect_of(station, message) is some(effect)
        and draws(effect.stored, known, wanted, wanted.size)
        and spares_unchanged(form, effect.stored, known, wanted)
        and effect.cursor == cursor
    }
  }
}

// A write stores nothing in a field that has no change, nor in its attribute.
proof fn field_is_spared(span: Span, stored: [u8?], known: [Code], wanted: [Code]) {
  require keeps_to_changed_fields(stored, known, wanted), span.is_field_of(wanted)
  require every at in 0..wanted.size {
    if span.takes(at, wanted.size) { known[at] == wanted[at] }
  }

  claim every at in 0..wanted.size {
    if span.takes(at, wanted.size) { stored[at] is none }
  }
}

proof fn fields_are_spared(form: Form, stored: [u8?], known: [Code], wanted: [Code]) {
  require form.has_frame(wanted), keeps_to_changed_fields(stored, known, wanted)
  claim spares_unchanged(form, stored, known, wanted)

  prove every _, slot in form.slots {
    if is_alike(slot.span, known, wanted) {
      every at in 0..wanted.size {
        if slot.span.takes(at, wanted.size) { stored[at] is none }
      }
    }
  } by {
    field_is_spared(slot.span, stored, known, wanted)
  }
}

proof fn covers_keep_hidden(
  form: Form,
  stored: [u8?],
  known: [Code],
  wanted: [Code],
  before: [Code],
  after: [Code],
) {
  require form.has_frame(wanted), form.is_concealed(wanted)
  require draws(stored, known, wanted, wanted.size), spares_unchanged(form, stored, known, wanted)
  require every _, slot in form.slots {
    slot.field.display is not :hidden
      or is_alike(slot.span, known, wanted)
      or is_covered(slot.span, known, wanted)
  }

  require before.size == after.size == wanted.size and every at, code in after {
    match stored[at] {
      some(given) => code == given
      none => unflagged(code) == unflagged(before[at])
    }
  }

  claim form.keeps_hidden(before, after)
}

// Orders that change displays don't uncover a hidden field, since that's never brightened.
proof fn displays_keep_hidden(
  form: Form,
  shown: Drawing,
  drawn: [Code],
  pages: Pages,
  bright: Set<Place>,
  shorter: List<u8>,
  longer: List<u8>,
) {
  require shorter.size <= Size.max_items(), longer.size <= Size.max_items()
  require drawn.size == shown.screen.size(),
    adds_attributes(shorter, longer, shown.screen.cells, drawn, shown.came_back)
  claim every station: Screen {
    if form.has_frame(shown.screen.cells)
        and is_restyled(shown.screen.cells, drawn)
        and form.has_attributes(shown.screen.cells, pages, shown.bright)
        and form.has_attributes(drawn, pages, bright)
        and keeps_values_hidden(form, shorter)
        and station.has_shape_of(form.template) {
      orders.apply(station, longer) returns after and form.keeps_hidden(station.cells, after.cells)
    }
  } by {
    restyling_spares_hidden(form, shown.screen.cells, drawn, pages, shown.bright, bright)
    if orders.apply(station, shorter) returns middle
        and orders.apply(station, longer) returns after {
      sparing_keeps_hidden(form, station.cells, middle.cells, after.cells)
    }
  }
}

proof fn restyling_spares_hidden(
  form: Form,
  shown: [Code],
  drawn: [Code],
  pages: Pages,
  earlier: Set<Place>,
  bright: Set<Place>,
) {
  require form.has_frame(shown), is_restyled(shown, drawn)
  require form.has_attributes(shown, pages, earlier), form.has_attributes(drawn, pages, bright)
  claim every _, slot in form.slots {
    if slot.field.display is :hidden { is_alike(slot.span, shown, drawn) }
  }
}

proof fn sparing_keeps_hidden(form: Form, before: [Code], middle: [Code], after: [Code]) {
  require form.keeps_hidden(before, middle), after.size == middle.size
  require every _, slot in form.slots {
    if slot.field.display is :hidden { is_alike(slot.span, middle, after) }
  }

  claim form.keeps_hidden(before, after)
}
