// Turns the fields that the operator sent back into a checked record.

part of form

// What the operator has to put right, in the order of the form's fields. It's never empty.
pub data Rejected { problems: List<Problem> }

Rejected is Shown {
  fn text(self) -> Text { @problems.map(problem => "{problem}").join("; ") }
}

// A reply that has no record in it, or that no station showing this form could have sent.
pub type Mismatch =
  | not_shown
  | no_fields
  | not_an_input(Address)
  | repeated(Address)
  | overfull(Address)

Mismatch is Shown {
  fn text(self) -> Text {
    match self {
      :not_shown => "the station isn't known to be showing the form"
      :no_fields => "the reply doesn't say which of the form's fields were changed"
      :not_an_input(address) => "no input field starts at address {address}"
      :repeated(address) => "the field at address {address} was sent twice"
      :overfull(address) => "the field at address {address} has more characters than cells"
    }
  }
}

// Returns the record that was shown, with the operator's changes. It has a value for every field.
pub fn Form.read(self, earlier: Record, reply: Reply) -> Record
    fails Rejected | Mismatch | Problem {
  claim if succeeds {
    every name, slot in @slots {
      result.get(name) is some(value)
        and slot.field.allows(value)
        and follows_reply(slot, earlier.get(name) else :empty, value, reply.fields)
    }
  }

  for name, _ in earlier {
    if not @slots.has(name) { fail Problem { field: name, reason: :unknown_field } }
  }

  positions = @positions_in(reply)
  var record = Record(), problems = List<Problem>()
  record.reserve(@slots.size)
  for name, slot in @slots {
    invariant every done_name, done in @slots {
      if problems.is_empty() and not _rest.has(done_name) {
        record.get(done_name) is some(kept)
          and done.field.allows(kept)
          and follows_reply(done, earlier.get(done_name) else :empty, kept, reply.fields)
      }
    }

    position = if slot.field.is_protected { none } else { positions.get(slot.span.start) }
    value = match position {
      some(index) => typed_value(slot, reply.fields[index]) catch Reason(reason) {
        problems.push(Problem { field: name, reason })
        continue
      }
      none => earlier.get(name) else :empty
    }

    if slot.field.fault(value) is some(reason) { problems.push(Problem { field: name, reason }) }
    record[name] = value
  }

  if not problems.is_empty() { fail Rejected { problems } }
  record
}

// An erased field is empty, and one that's protected or wasn't sent back keeps its value.
spec fn follows_reply(slot: Slot, before: Value, after: Value, returned: [Returned]) -> Bool {
  if slot.field.is_protected or every sent in returned { sent.address != slot.span.start } {
    after == before
  } else {
    every sent in returned {
      if sent.address == slot.span.start and sent.codes.is_empty() { after is :empty }
    }
  }
}

// Returns where each field's address is in the reply. A station isn't trusted, since one that was
// tampered with can send any field it likes.
fn Form.positions_in(self, reply: Reply) -> Map<Address, Size> fails Mismatch {
  claim if succeeds {
    every index, sent in reply.fields { result.get(sent.address) == index }
  }

  claim if succeeds {
    every address, index in result {
      index < reply.fields.size and reply.fields[index].address == address
    }
  }

  // Reading these as "nothing changed" would lose what was typed.
  if not reply.key.sends_fields() or not reply.loose_codes.is_empty() { fail :no_fields }

  var positions = Map<Address, Size>()
  positions.reserve(reply.fields.size)
  for index, sent in reply.fields {
    if sent.address >= @template.size() or not starts_input(@template, sent.address) {
      fail :not_an_input(sent.address)
    }

    if positions.put(sent.address, index) is not none { fail :repeated(sent.address) }
  }

  positions
}

fn typed_value(slot: Slot, sent: Returned) -> Value fails Reason | Mismatch {
  claim if sent.codes.is_empty() { succeeds and result is :empty }

  if sent.codes.size > slot.span.width { fail Mismatch.overfull(sent.address) }
  slot.field.parse(sent.text() else fail Reason.unprintable)
}
