// Writes the changes to a form so that no hidden value can be read, even on a station whose screen
// was blanked without the host knowing.

part of session

// Returns a message as `changes.write` does, but one that covers each hidden field that it changes.
fn write_covered(
  form: Form,
  take known: List<Code>,
  wanted: [Code],
  control: u8,
  cursor: Address?,
) -> List<u8> {
  require known.size == wanted.size == form.template.size(), control < 64
  require if cursor is some(address) { address < wanted.size }
  proved require form.has_frame(wanted)
  claim result.size >= 2 and result[0] == orders.write_command and result[1] % 2 == control % 2
  claim orders.unlocks_keyboard(result) == (control & unlock_keyboard_bit != 0)
  claim writes_changes(form, result, old known, wanted, cursor)
  claim if form.is_concealed(wanted) { keeps_values_hidden(form, result) }

  spec before = known
  mark_covers(form, edit known, wanted)
  message = changes.write(known, wanted, control, cursor)
  prove every station: Screen {
    if station.size() == wanted.size and orders.effect_of(station, message) is some(effect) {
      spares_unchanged(form, effect.stored, before, wanted)
        and if form.is_concealed(wanted) and orders.apply(station, message) returns after {
          form.keeps_hidden(station.cells, after.cells)
        }
    }
  } by {
    if orders.effect_of(station, message) is some(effect) {
      fields_are_spared(form, effect.stored, known, wanted)
      if form.is_concealed(wanted) and orders.apply(station, message) returns after {
        covers_keep_hidden(form, effect.stored, known, wanted, station.cells, after.cells)
      }
    }
  }

  message
}

// Forgets the attribute of each hidden field that has a change, so that it's written too. A row
// past the last line has a normal attribute, so there it forgets the cells, which are then erased.
fn mark_covers(form: Form, edit known: [Code], wanted: [Code]) {
  require known.size == wanted.size == form.template.size()
  proved require form.has_frame(wanted)
  claim known.size == old known.size
  claim every at, code in old known { known[at] == code or known[at] != wanted[at] }
  claim every _, slot in form.slots {
    if is_alike(slot.span, old known, wanted) {
      is_alike(slot.span, known, wanted)
    } else {
      slot.field.display is not :hidden or is_covered(slot.span, known, wanted)
    }
  }

  for _, slot in form.slots {
    invariant known.size == old known.size
    invariant every at, code in old known { known[at] == code or known[at] != wanted[at] }
    invariant every other, its in form.slots {
      if _rest.has(other) or is_alike(its.span, old known, wanted) {
        is_alike(its.span, old known, known)
      } else {
        its.field.display is not :hidden or is_covered(its.span, known, wanted)
      }
    }

    if slot.field.display is not :hidden { continue }
    at = form.template.behind(slot.span.start)
    if known[at] == wanted[at] and not has_change(slot.span, known, wanted) { continue }
    if hides(wanted[at]) { known[at] = unknown } else { forget(edit known, slot.span) }
  }
}

fn has_change(span: Span, known: [Code], wanted: [Code]) -> Bool {
  require known.size == wanted.size, span.start < known.size, span.width < known.size
  claim result == any at in 0..known.size { span.has(at, known.size) and known[at] != wanted[at] }

  end = min(span.start + span.width, known.size)
  wrapped = span.start + span.width - end
  known[span.start..end] != wanted[span.start..end] or known[..wrapped] != wanted[..wrapped]
}
