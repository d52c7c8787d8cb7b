// The host's side of a conversation with one station. It remembers what the station shows, so that
// it can send just what has to change.
//
// The host never learns exactly what's in a field that was typed in, since a reply leaves out its
// nulls. So such a field is either rewritten whole, or left alone.

must not panic

import ./changes
import ./fields { Problem, Record }
import ./form { Form, Mismatch, Rejected, Span }
import ./orders
import ./replies { Attention, Reply }
import ./screen { Code, Screen }
import ./wire { Address, Malformed }

// This stands for a cell that may hold anything. It's an attribute's code, so it differs from
// whatever a field's cell should hold.
const unknown: Code = 0x20

// Each case has the key that the operator pressed. PA keys and Clear send no fields, so they only
// interrupt.
pub type Outcome =
  | accepted(Attention, Record)
  | rejected(Attention, List<Problem>)
  | interrupted(Attention)

// Every message that it returns has to reach the station, in order. If one may have been lost,
// start a new session.
pub type Session {
  form: Form,

  // The values that were last shown, which untouched fields keep.
  pub readonly record: Record = Record(),

  // The screen without the operator's typing, or none if it has to be repainted.
  shown: Screen? = none,

  // The addresses of the fields that were typed in. They're only known from a reply until the next
  // message, which is while the keyboard is locked.
  typed: Set<Address>? = none,
}
  claim if @shown is some(buffer) { buffer.size() == @form.template.size() }

pub fn Session.new(take form: Form) -> Session { Session { form } }

// Returns a message that makes the station show exactly this record, in place of anything that was
// typed. The cursor goes to the field that's named by `focus`, or else to the first input field.
pub fn Session.show(edit self, take record: Record, focus: Str? = none) -> List<u8> fails Problem {
  claim if fails { identical(self, old self) }

  var wanted = @form.render(record)
  if focus is some(name) { wanted.cursor = @cursor_for(name) }
  message = if @shown is some(buffer) {
    known = @known_cells(buffer)
    changes.or_repaint(
      changes.write(known, wanted.cells, orders.reset_flags_bit, wanted.cursor),
      wanted,
    )
  } else {
    changes.repaint(wanted)
  }

  @record = record
  @shown = wanted
  @typed = none
  message
}

fn Session.known_cells(self, buffer: Screen) -> List<Code> {
  require buffer.size() == @form.template.size()
  claim result.size == buffer.size()

  var known = copy buffer.cells
  for _, slot in @form.slots {
    if slot.field.is_protected { continue }
    if @typed is some(addresses) and not addresses.has(slot.span.start) { continue }
    end = slot.span.start + slot.span.width
    known[slot.span.start..min(end, known.size)].fill(unknown)
    if end > known.size { known[..end - known.size].fill(unknown) }
  }

  known
}

// Returns a message that changes some protected fields, such as a status line, and unlocks the
// keyboard. What the operator typed stays, and so do its flags, so it's all in the next reply. The
// cursor only moves if there's a `focus`.
pub fn Session.refresh(edit self, outputs: Record, focus: Str? = none) -> List<u8> fails Problem {
  claim if fails { identical(self, old self) }

  var record = copy @record
  for name, value in outputs {
    if @form.slots.get(name) is some(slot) and not slot.field.is_protected {
      fail Problem { field: name, reason: :not_protected }
    }

    record[name] = value
  }

  buffer = @shown else return @show(record, focus)
  wanted = @form.render(record)
  cursor: Address? = if focus is some(name) { @cursor_for(name) } else { none }

  // A write only stores cells of fields that have a change, so it can't reach an input field.
  message = changes.write(buffer.cells, wanted.cells, 0, cursor)
  @record = record
  @shown = wanted
  @typed = none
  message
}

fn Session.cursor_for(self, name: Str) -> Address fails Problem {
  claim if succeeds { result < @form.template.size() }

  @form.address_of(name) else fail Problem { field: name, reason: :unknown_field }
}

// Reads the station's reply. Its keyboard then stays locked until the next `show` or `refresh`,
// which repaints the screen if it was cleared or if this call failed.
pub fn Session.receive(edit self, bytes: [u8]) -> Outcome fails Malformed | Mismatch | Problem {
  claim identical(@record, old @record)

  shown = @shown.take()
  @typed = none
  reply = Reply.parse(bytes, @form.template.size())
  if not reply.key.sends_fields() {
    if reply.key is not :clear { @shown = shown }
    return :interrupted(reply.key)
  }

  if shown is none { fail Mismatch.not_shown }
  outcome: Outcome = :accepted(reply.key, @form.read(@record, reply)) catch Rejected(rejected) {
    :rejected(reply.key, rejected.problems)
  }

  @shown = shown
  @typed = Set.of(reply.fields.map(field => field.address))
  outcome
}
