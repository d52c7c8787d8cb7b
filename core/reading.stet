// Turns the fields that the operator sent back into a checked record.

part of form

// What the operator has to put right, in the order of the form's fields. It's never empty.
pub data Rejected { problems: List<Problem> }

Rejected is Shown {
  fn text(self) -> Text { @problems.map(problem => "{problem}").join("; ") }
}

// A reply that has no record in it, or that no station showing this form could have sent.
pub type Mismatch =
  | not_shown
  | no_fields
  | not_an_input(Address)
  | repeated(Address)
  | overfull(Address)
  | garbled(Address)

Mismatch is Shown {
  fn text(self) -> Text {
    match self {
      :not_shown => "the station isn't known to be showing the form"
      :no_fields => "the reply doesn't say which of the form's fields were changed"
      :not_an_input(address) => "no input field starts at address {address}"
      :repeated(address) => "the field at address {address} was sent twice"
      :overfull(address) => "the field at address {address} has more characters than cells"
      :garbled(address) => "the field at address {address} has a code that no key stores"
    }
  }
}

// Returns the record that was shown, with the operator's changes. It has a value for every field.
pub fn Form.read(self, earlier: Record, reply: Reply) -> Record
    fails Rejected | Mismatch | Problem {
  claim if succeeds { @is_answer(earlier, reply.fields, result) }

  // It only refuses a reply that no station showing the form could send, and only rejects one for
  // the fields that are wrong.
  claim fails Problem(_) == any name, _ in earlier { not @fields.has(name) }
  claim if not fails Problem(_) { fails Mismatch(_) == not @could_send(reply) }
  claim if fails Rejected(rejected) { @are_faults(earlier, reply.fields, rejected.problems) }

  for name, _ in earlier {
    if not @fields.has(name) { fail Problem { field: name, reason: :unknown_field } }
  }

  positions = @positions_in(reply)
  var record = Record(), problems = List<Problem>()
  record.reserve(@fields.size)
  for place, slot in @slots {
    invariant every done_place, done in @slots {
      if problems.is_empty() and not _rest.has(done_place) {
        record.get(done_place.name) is some(kept)
          and done.accepts(earlier.get(done_place.name) else :empty, reply.fields, kept)
      }
    }

    invariant every kept_name, _ in record { @fields.has(kept_name) }
    invariant every done_place, done in @slots {
      _rest.has(done_place) or done.could_hold(reply.fields)
    }

    invariant every problem in problems { @is_faulty(earlier, reply.fields, problem.field) }
    invariant every done_place, _ in @slots {
      if not _rest.has(done_place) and @is_faulty(earlier, reply.fields, done_place.name) {
        any problem in problems { problem.field == done_place.name }
      }
    }

    if place.row is not none {
      if positions.has(slot.span.start) { fail Mismatch.not_an_input(slot.span.start) }
      continue
    }

    name = place.name
    position = if slot.field.is_protected { none } else { positions.get(slot.span.start) }
    value = match position {
      some(index) => typed_value(slot, reply.fields[index]) catch Reason(reason) {
        problems.push(Problem { field: name, reason })
        continue
      }
      none => earlier.get(name) else :empty
    }

    if slot.field.fault(value) is some(reason) { problems.push(Problem { field: name, reason }) }
    record[name] = value
  }

  if not problems.is_empty() { fail Rejected { problems } }
  record
}

// Whether the record has the right value for each field, and nothing else.
internal spec fn Form.is_answer(
  self,
  earlier: Record,
  returned: [Returned],
  record: Record,
) -> Bool {
  (every name, _ in record { @fields.has(name) }) and every place, slot in @slots {
    record.get(place.name) is some(value)
      and slot.accepts(earlier.get(place.name) else :empty, returned, value)
  }
}

// Whether the problems name all of the fields that have no acceptable value, and no others.
internal spec fn Form.are_faults(
  self,
  earlier: Record,
  returned: [Returned],
  problems: [Problem],
) -> Bool {
  problems.size > 0
    and (every problem in problems { @is_faulty(earlier, returned, problem.field) })
    and every name, _ in @fields {
      if @is_faulty(earlier, returned, name) {
        any problem in problems { problem.field == name }
      }
    }
}

internal spec fn Form.is_faulty(self, earlier: Record, returned: [Returned], name: Text) -> Bool {
  @slots.get(Place { name }) is some(slot) and every value: Value {
    not slot.accepts(earlier.get(name) else :empty, returned, value)
  }
}

internal spec fn Slot.accepts(self, before: Value, returned: [Returned], after: Value) -> Bool {
  @field.fits(after) and @field.allows(after) and follows_reply(self, before, after, returned)
}

// An erased field is empty, and one that's protected or wasn't sent back keeps its value.
spec fn follows_reply(slot: Slot, before: Value, after: Value, returned: [Returned]) -> Bool {
  if slot.field.is_protected or every sent in returned { sent.address != slot.span.start } {
    after == before
  } else {
    every sent in returned {
      if sent.address == slot.span.start {
        (if sent.codes.is_empty() { after is :empty }) and slot.reads_as(sent.codes, after)
      }
    }
  }
}

internal spec fn Slot.reads_as(self, codes: [u8], value: Value) -> Bool {
  are_graphics(codes) and @field.is_meant(decoded(codes), value)
}

// Whether the reply has only input fields, has none twice, and has only what they can hold.
internal spec fn Form.could_send(self, reply: Reply) -> Bool {
  @has_inputs_for(reply) and every _, slot in @slots { slot.could_hold(reply.fields) }
}

spec fn Form.has_inputs_for(self, reply: Reply) -> Bool {
  reply.key.sends_fields() and reply.loose_codes.is_empty() and every index, sent in reply.fields {
    (any _, slot in @slots {
      not slot.field.is_protected and slot.span.start == sent.address
    }) and every other in 0..index { reply.fields[other].address != sent.address }
  }
}

spec fn Slot.could_hold(self, returned: [Returned]) -> Bool {
  @field.is_protected or every sent in returned {
    if sent.address == @span.start { sent.codes.size <= @span.width and are_keyed(sent.codes) }
  }
}

// Returns where each field's address is in the reply. A station isn't trusted, since one that was
// tampered with can send any field it likes.
fn Form.positions_in(self, reply: Reply) -> Map<Address, Size> fails Mismatch {
  claim succeeds == @has_inputs_for(reply)
  claim if succeeds {
    every index, sent in reply.fields { result.get(sent.address) == index }
  }

  claim if succeeds {
    every address, index in result {
      index < reply.fields.size and reply.fields[index].address == address
    }
  }

  // Reading these as "nothing changed" would lose what was typed.
  if not reply.key.sends_fields() or not reply.loose_codes.is_empty() { fail :no_fields }

  var positions = Map<Address, Size>()
  positions.reserve(reply.fields.size)
  for index, sent in reply.fields {
    invariant every address, earlier in positions {
      earlier < index and reply.fields[earlier].address == address
    }

    invariant every earlier in 0..index { positions.get(reply.fields[earlier].address) == earlier }

    if sent.address >= @template.size() or not starts_input(@template, sent.address) {
      fail :not_an_input(sent.address)
    }

    if positions.put(sent.address, index) is not none { fail :repeated(sent.address) }
  }

  positions
}

fn typed_value(slot: Slot, sent: Returned) -> Value fails Reason | Mismatch {
  claim if sent.codes.is_empty() { succeeds and result is :empty }
  claim fails Mismatch(_) == (sent.codes.size > slot.span.width or not are_keyed(sent.codes))
  claim if succeeds { slot.reads_as(sent.codes, result) }
  claim every value: Value {
    if slot.reads_as(sent.codes, value) { fails Mismatch(_) or (succeeds and result == value) }
  }

  if sent.codes.size > slot.span.width { fail Mismatch.overfull(sent.address) }
  if sent.text() is some(text) { return slot.field.parse(text) }

  // A stray code may be a damaged position order, which would hide the next field in this one.
  if sent.is_garbled() { fail Mismatch.garbled(sent.address) }
  fail Reason.unprintable
}
