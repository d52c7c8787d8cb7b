// The host's side of a conversation with one station. It remembers what the station shows, so that
// it can send just what has to change.
//
// The host never learns exactly what's in a field that was typed in, since a reply leaves out its
// nulls. So such a field is either rewritten whole, or left alone.

part tracking, proofs/session

must not panic

import ./changes { draws, keeps_to_changed_fields }
import ./effects { Effect }
import ./fields { Problem, Record, Value }
import ./form { Form, Mismatch, Place, Rejected, Slot, Span, field_owns_span }
import ./orders { reset_flags_bit, unlock_keyboard_bit }
import ./replies { Attention, Reply, Returned, as_sent, is_sent, modified_fields, text_after }
import ./screen { Code, Screen, is_attribute, is_flagged, is_protected, owns, unflagged }
import ./typing { is_erased, is_typing }
import ./wire { Address, Malformed }

// This stands for a cell that may hold anything. It's an attribute's code, so it differs from
// whatever a field's cell should hold.
const unknown: Code = 0x20

// Each case has the key that the operator pressed. PA keys and Clear send no fields, so they only
// interrupt.
pub type Outcome =
  | accepted(Attention, Record)
  | rejected(Attention, List<Problem>)
  | interrupted(Attention)

// A record was offered while the station wasn't waiting for an answer.
pub data OutOfTurn {}

OutOfTurn is Shown {
  fn text(self) -> Text {
    "a record can only be shown while the station is waiting for an answer"
  }
}

// Every message that it returns has to reach the station, in order. If one may have been lost, or
// anything else has written to the station, start a new session.
pub type Session {
  internal readonly form: Form,

  // The values that were last shown or accepted. Untouched fields keep them, and a repaint draws
  // them.
  pub readonly record: Record = Record(),

  // The screen that shows the record, or none if the station has to be repainted. The station's
  // only differs in the fields that are flagged.
  internal readonly shown: Screen? = none,

  // The addresses of the fields that were typed in. They're only known from a reply until the next
  // message, which is while the keyboard is locked.
  internal readonly typed: Set<Address>? = none,

  // Whether the station is waiting for a message, as it is at first and once its reply is read.
  internal readonly is_answer_due: Bool = true,
}
  claim @shown is not none or @is_answer_due
  claim if @shown is some(buffer) { buffer.size() == @form.template.size() }
  claim if @shown is some(buffer) {
    @form.can_show(@record)
      and @form.shows(buffer.cells, @record)
      and buffer.columns == @form.template.columns
  }

pub fn Session.new(take form: Form) -> Session { Session { form } }

// Returns a message that makes the station show exactly this record, in place of anything that was
// typed. The cursor goes to the field that's named by `focus`, or else to the first input field.
//
// It has to be the session's first message, or the first since a reply was read. A reply doesn't
// say which record it was typed on, so at any other time this one could get the last one's typing.
pub fn Session.show(edit self, take record: Record, focus: Str? = none) -> List<u8>
    fails OutOfTurn | Problem {
  claim terminates
  claim if fails { identical(self, old self) }
  claim fails OutOfTurn(_) == not old @is_answer_due
  claim succeeds == (old @is_answer_due and @form.can_show(old record) and @can_focus(focus))
  claim identical(@form, old @form)
  claim if succeeds {
    identical(@record, old record)
      and @shown is not none
      and @typed is none
      and not @is_answer_due
      and orders.unlocks_keyboard(result)
  }

  // Whatever was typed, the station then shows just the record, with no field flagged.
  claim every station: Screen {
    if succeeds and (old self).matches(station) {
      orders.apply(station, result) returns after
        and @shown == after
        and after.cursor == (@focused(focus) else @form.template.cursor)
    }
  }

  if not @is_answer_due { fail OutOfTurn {} }
  var wanted = @form.render(record)
  if focus is some(name) { wanted.cursor = @cursor_for(name) }
  message = if @shown is some(buffer) {
    known = @known_cells(buffer)
    edits = changes.write(known, wanted.cells, reset_flags_bit | unlock_keyboard_bit, wanted.cursor)
    prove every station: Screen {
      if @matches(station) { orders.apply(station, edits) == wanted }
    } by {
      known_cells_are_right(self, station, known, wanted.cells)
    }

    changes.or_repaint(edits, wanted)
  } else {
    changes.repaint(wanted)
  }

  @record = record
  @shown = wanted
  @typed = none
  @is_answer_due = false
  message
}

fn Session.known_cells(self, buffer: Screen) -> List<Code> {
  require buffer.size() == @form.template.size()
  claim result.size == buffer.size()
  claim @forgets_typing(buffer.cells, result)

  var known = copy buffer.cells
  for _, slot in @form.slots {
    invariant every at, code in known {
      code == buffer.cells[at]
        or (code == unknown and any _, its in @form.slots { its.span.has(at, known.size) })
    }

    if slot.field.is_protected { continue }
    if @typed is some(addresses) and not addresses.has(slot.span.start) { continue }
    end = slot.span.start + slot.span.width
    known[slot.span.start..min(end, known.size)].fill(unknown)
    if end > known.size { known[..end - known.size].fill(unknown) }
  }

  known
}

// Returns a message that changes some protected fields, such as a status line. What the operator
// typed stays, and so do its flags, so it's all in the next reply. The cursor only moves if there's
// a `focus`. It unlocks the keyboard if it answers a reply, and may also be sent unasked.
pub fn Session.refresh(edit self, outputs: Record, focus: Str? = none) -> List<u8> fails Problem {
  claim terminates
  claim if fails { identical(self, old self) }
  claim identical(@form, old @form)
  claim if succeeds { @shown is not none and @typed is none and not @is_answer_due }

  // An unasked one may cross a reply on the line. If it unlocked the keyboard, the operator could
  // then change fields that the host takes for untouched, or send the same typing again.
  claim if succeeds { orders.unlocks_keyboard(result) == old @is_answer_due }

  claim if succeeds {
    every name: Text {
      @record.get(name) == (outputs.get(name) else (old @record).get(name))
    }
  }

  claim if succeeds {
    every name, field in @form.fields { field.is_protected or not outputs.has(name) }
  }

  claim if old @shown is not none and @can_focus(focus) {
    succeeds == every name, value in outputs {
      @form.fields.get(name) is some(field)
        and field.is_protected
        and field.fits(value)
        and field.allows(value)
    }
  }

  // The input fields keep their cells and their flags, and the rest of the screen shows the record.
  claim every station: Screen {
    if succeeds and (old self).matches(station) and old @shown is not none {
      orders.apply(station, result) returns after
        and @shown is some(drawn)
        and is_overlay(@form, after.cells, station.cells, drawn.cells)
        and after.cursor == (@focused(focus) else station.cursor)
        and @matches(after)
    }
  }

  // After Clear or a reply that was refused, it repaints.
  claim every station: Screen {
    if succeeds and (old self).matches(station) and old @shown is none {
      orders.apply(station, result) returns after and @shown == after
    }
  }

  var record = copy @record
  for name, value in outputs {
    invariant every other: Text {
      record.get(other)
        == if outputs.has(other) and not _rest.has(other) {
          outputs.get(other)
        } else {
          @record.get(other)
        }
    }

    invariant every other, field in @form.fields {
      field.is_protected or not outputs.has(other) or _rest.has(other)
    }

    if @form.fields.get(name) is some(field) and not field.is_protected {
      fail Problem { field: name, reason: :not_protected }
    }

    record[name] = value
  }

  buffer = @shown else {
    return @show(record, focus) catch OutOfTurn(_) { panic("a repaint always answers a reply") }
  }

  wanted = @form.render(record)
  cursor: Address? = if focus is some(name) { @cursor_for(name) } else { none }

  control: u8 = if @is_answer_due { unlock_keyboard_bit } else { 0 }

  // A write only stores cells of fields that have a change, so it can't reach an input field.
  message = changes.write(buffer.cells, wanted.cells, control, cursor)
  proof inputs_are_unchanged(@form, buffer.cells, @record, wanted.cells, record)
  prove every station: Screen {
    if @matches(station) {
      orders.apply(station, message) returns after
        and is_overlay(@form, after.cells, station.cells, wanted.cells)
        and is_typing(wanted.cells, after.cells)
    }
  } by {
    if orders.effect_of(station, message) is some(effect)
        and orders.apply(station, message) returns after {
      refresh_is_overlay(@form, buffer.cells, wanted.cells, station.cells, effect, after.cells)
    }
  }

  @record = record
  @shown = wanted
  @typed = none
  @is_answer_due = false
  message
}

fn Session.cursor_for(self, name: Str) -> Address fails Problem {
  claim if succeeds { result < @form.template.size() }

  @form.address_of(name) else fail Problem { field: name, reason: :unknown_field }
}

// Reads the station's reply. Its keyboard then stays locked until the next `show` or `refresh`,
// which repaints the screen if it was cleared or if this call failed. A record that's accepted
// becomes the earlier values, even if the program goes on to turn it down.
pub fn Session.receive(edit self, bytes: [u8]) -> Outcome fails Malformed | Mismatch | Problem {
  claim terminates
  claim if succeeds and result is :accepted(_, record) {
    identical(@record, record)
  } else {
    identical(@record, old @record)
  }

  claim identical(@form, old @form)
  claim @is_answer_due
  claim if fails { @shown is none }

  // A true report of the station's screen is never refused, and gives each field the value that the
  // operator left there.
  claim every station: Screen {
    if (old self).matches(station) and old @shown is not none and is_report_of(bytes, station) {
      succeeds and @matches(station) and (old self).follows_screen(station.cells, result)
    }
  }

  // These hold for any bytes, even those of a station that was tampered with.
  claim if succeeds {
    Reply.parse(bytes, @form.template.size()) returns reply and match result {
      :accepted(key, record) => key == reply.key
        and @form.could_send(reply)
        and @form.is_answer(old @record, reply.fields, record)
      :rejected(key, problems) => key == reply.key
        and @form.could_send(reply)
        and @form.are_faults(old @record, reply.fields, problems)
      :interrupted(key) => key == reply.key and not key.sends_fields()
    }
  }

  claim if Reply.parse(bytes, @form.template.size()) returns reply {
    succeeds
        == (not reply.key.sends_fields() or (old @shown is not none and @form.could_send(reply)))
      and if succeeds {
        (if result is :accepted(_, _) {
          @shown is not none
        } else {
          @shown == (if reply.key is :clear { none } else { old @shown })
        })
          and (@typed is none) == not reply.key.sends_fields()
          and every sent in reply.fields {
            if @typed is some(addresses) { addresses.has(sent.address) }
          }
      }
  }

  @is_answer_due = true
  shown = @shown.take()
  @typed = none
  reply = Reply.parse(bytes, @form.template.size())
  if not reply.key.sends_fields() {
    if reply.key is not :clear { @shown = shown }
    return :interrupted(reply.key)
  }

  prove every station: Screen {
    if (old self).matches(station) and shown is not none and reply.reports(station) {
      @form.could_send(reply) and is_read_alike(@form, station.cells, reply.fields)
    }
  } by {
    report_is_read(old self, station, reply)
  }

  if shown is none { fail Mismatch.not_shown }
  outcome: Outcome = :accepted(reply.key, @form.read(@record, reply)) catch Rejected(rejected) {
    :rejected(reply.key, rejected.problems)
  }

  @shown = shown
  @typed = Set.of(reply.fields.map(field => field.address))
  prove every station: Screen {
    if (old self).matches(station) and reply.reports(station) {
      @matches(station) and (old self).follows_screen(station.cells, outcome)
    }
  } by {
    flags_are_remembered(old self, self, station, reply.fields)
    outcome_follows_screen(old self, station.cells, reply.fields, outcome)
  }

  // Only flagged fields have new values, so the station still differs from `shown` in just those.
  if outcome is :accepted(_, record) {
    spec before = self
    drawn = @form.draw(record)
    @shown = drawn
    @record = record
    prove every station: Screen {
      if (old self).matches(station) and reply.reports(station) { @matches(station) }
    } by {
      accepting_keeps_match(before, self, station)
    }
  }

  outcome
}
