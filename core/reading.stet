// Turns the fields that the operator sent back into a checked record.

part of form

// What the operator has to put right, in the order of the form's fields. It's never empty.
pub data Rejected { problems: List<Problem> }

Rejected is Shown {
  fn text(self) -> Text { @problems.map(problem => "{problem}").join("; ") }
}

// A reply that has no record in it, or that no station showing this form could have sent.
pub type Mismatch =
  | not_shown
  | no_fields
  | not_an_input(Address)
  | left_out(Address)
  | repeated(Address)
  | overfull(Address)
  | garbled(Address)

Mismatch is Shown {
  fn text(self) -> Text {
    match self {
      :not_shown => "the station isn't known to be showing the form"
      :no_fields => "the reply doesn't say which of the form's fields were changed"
      :not_an_input(address) => "no input field starts at address {address}"
      :left_out(address) => "the field at address {address} was changed, but wasn't sent"
      :repeated(address) => "the field at address {address} was sent twice"
      :overfull(address) => "the field at address {address} has more characters than cells"
      :garbled(address) => "the field at address {address} has a code that no key stores"
    }
  }
}

// Returns the record that was shown, with the operator's changes. It has a value for every field.
// A table is taken to have no lines, as `render` draws it.
pub fn Form.read(self, earlier: Record, reply: Reply) -> Record
    fails Rejected | Mismatch | Problem {
  spec no_lines = Pages.new([], @table_rows)

  claim if succeeds {
    @is_answer(earlier, no_lines, reply.fields, false, result, no_lines)
  }

  // It only refuses a reply that no station showing the form could send, and only rejects one for
  // the fields that are wrong.
  claim fails Problem(_) == any name, _ in earlier { not @fields.has(name) }
  claim if not fails Problem(_) { fails Mismatch(_) == not @could_send(no_lines, reply) }
  claim if fails Rejected(rejected) {
    @are_faults(earlier, no_lines, reply.fields, false, rejected.problems)
  }

  for name, _ in earlier {
    if not @fields.has(name) { fail Problem { field: name, reason: :unknown_field } }
  }

  var pages = Pages.new([], @table_rows)
  @read_page(earlier, edit pages, reply, came_back: Set(), is_turn: false)
}

// Checks what's on the screen. If that's right, it stores the typing in the page's lines, and
// returns the heading. The reply has to have each field whose address is in `came_back`.
internal fn Form.read_page(
  self,
  earlier: Record,
  edit pages: Pages,
  reply: Reply,
  came_back: Set<Address>,
  is_turn: Bool,
) -> Record fails Rejected | Mismatch {
  proved require pages.rows == @table_rows
  claim if fails { identical(pages, old pages) }
  claim pages.rows == old pages.rows and pages.skipped == old pages.skipped
  claim if succeeds {
    @is_answer(earlier, old pages, reply.fields, is_turn, result, pages)
  }

  claim fails Mismatch(_)
    == not (@could_send(old pages, reply) and has_each(reply.fields, came_back))
  claim if fails Rejected(rejected) {
    @are_faults_on_page(earlier, pages, reply.fields, is_turn, rejected.problems)
  }

  positions = @positions_in(reply)
  var record = Record(), values = LineValues(), problems = List<Problem>()
  record.reserve(@fields.size)
  for place, slot in @slots {
    invariant every done_place, done in @slots {
      if problems.is_empty() and not _rest.has(done_place) and not done_place.is_spare(pages) {
        (if done_place.line_in(pages) is some(number) {
          values.get((number, done_place.name))
        } else {
          record.get(done_place.name)
        }) is some(kept)
          and done.accepts(
            done_place.value_in(earlier, pages) else :empty,
            reply.fields,
            is_turn,
            kept,
          )
      }
    }

    invariant every name, _ in record { @fields.has(name) }
    invariant every (number, name), _ in values {
      pages.has_line(number) and pages.is_on_page(number) and @columns.has(name)
    }

    invariant every done_place, done in @slots {
      _rest.has(done_place)
        or if done_place.is_spare(pages) {
          not done.is_in(reply.fields)
        } else {
          done.could_hold(reply.fields)
        }
    }

    invariant every problem in problems {
      @is_fault_on_page(earlier, pages, reply.fields, is_turn, problem)
    }

    invariant every done_place, done in @slots {
      if not _rest.has(done_place)
          and is_faulty(done_place, done, earlier, pages, reply.fields, is_turn) {
        any problem in problems { done_place.is_named_by(problem, pages) }
      }
    }

    if place.is_spare(pages) {
      if positions.has(slot.span.start) { fail Mismatch.not_an_input(slot.span.start) }
      continue
    }

    line = place.line_in(pages)
    position = if slot.field.is_protected { none } else { positions.get(slot.span.start) }
    value = match position {
      some(index) => typed_value(slot, reply.fields[index]) catch Reason(reason) {
        problems.push(Problem { field: place.name, reason, line })
        continue
      }
      none => place.value_in(earlier, pages) else :empty
    }

    // A turn lets the operator look ahead before a page is filled in.
    is_excused = is_turn and (position is none or value is :empty)
    if not is_excused and slot.field.fault(value) is some(reason) {
      problems.push(Problem { field: place.name, reason, line })
    }

    if line is some(number) {
      values[(number, place.name)] = value
    } else {
      record[place.name] = value
    }
  }

  for address in came_back {
    if not positions.has(address) { fail Mismatch.left_out(address) }
  }

  if not problems.is_empty() { fail Rejected { problems } }
  pages.set(values)
  record
}

// Returns what's wrong in the lines of the other pages, in order.
internal fn Form.faults_off_page(self, pages: Pages) -> List<Problem> {
  claim @are_faults_off_page(pages, result)

  var problems = List<Problem>()
  for index, values in pages.lines {
    invariant every problem in problems { @is_fault_off_page(pages, problem.line, problem.field) }
    invariant every done: Int, name: Text {
      if done <= index and @is_fault_off_page(pages, done, name) {
        has_problem(problems, done, name)
      }
    }

    line = index + 1
    if pages.is_on_page(line) { continue }
    for name, column in @columns {
      invariant every problem in problems { @is_fault_off_page(pages, problem.line, problem.field) }
      invariant every done: Int, other: Text {
        if (done < line or (done == line and not _rest.has(other)))
            and @is_fault_off_page(pages, done, other) {
          has_problem(problems, done, other)
        }
      }

      if column.fault(values.get(name) else :empty) is some(reason) {
        problems.push(Problem { field: name, reason, line })
      }
    }
  }

  problems
}

// Returns the places on this page that the problems name.
internal fn places_named(problems: [Problem], pages: Pages) -> Set<Place> {
  claim every place: Place {
    if (place.row is some(row) and row < pages.rows) or place.row is none {
      result.has(place) == any problem in problems { place.is_named_by(problem, pages) }
    }
  }

  var places = Set<Place>()
  for index, problem in problems {
    invariant every place: Place {
      if (place.row is some(row) and row < pages.rows) or place.row is none {
        places.has(place) == any done in problems[..index] { place.is_named_by(done, pages) }
      }
    }

    if problem.line is none {
      places.add(Place { name: problem.field })
    } else if problem.line is some(line) and pages.is_on_page(line) {
      places.add(Place { name: problem.field, row: line - pages.line_on(0) })
    }
  }

  places
}

// Returns the line with a value for every column, in their order.
internal fn Form.completed(self, line: Record) -> Record {
  claim @completes(line, result)

  var record = Record()
  record.reserve(@columns.size)
  for name, _ in @columns { record[name] = line.get(name) else :empty }
  record
}

// Returns where each field's address is in the reply. A station isn't trusted, since one that was
// tampered with can send any field it likes.
fn Form.positions_in(self, reply: Reply) -> Map<Address, Size> fails Mismatch {
  claim succeeds == @has_inputs_for(reply)
  claim if succeeds {
    every index, sent in reply.fields { result.get(sent.address) == index }
  }

  claim if succeeds {
    every address, index in result {
      index < reply.fields.size and reply.fields[index].address == address
    }
  }

  // Reading these as "nothing changed" would lose what was typed.
  if not reply.key.sends_fields() or not reply.loose_codes.is_empty() { fail :no_fields }

  var positions = Map<Address, Size>()
  positions.reserve(reply.fields.size)
  for index, sent in reply.fields {
    invariant every address, earlier in positions {
      earlier < index and reply.fields[earlier].address == address
    }

    invariant every earlier in 0..index { positions.get(reply.fields[earlier].address) == earlier }

    if sent.address >= @template.size() or not starts_input(@template, sent.address) {
      fail :not_an_input(sent.address)
    }

    if positions.put(sent.address, index) is not none { fail :repeated(sent.address) }
  }

  positions
}

fn typed_value(slot: Slot, sent: Returned) -> Value fails Reason | Mismatch {
  claim if sent.codes.is_empty() { succeeds and result is :empty }
  claim fails Mismatch(_) == (sent.codes.size > slot.span.width or not are_keyed(sent.codes))
  claim if succeeds { slot.reads_as(sent.codes, result) }
  claim every value: Value {
    if slot.reads_as(sent.codes, value) { fails Mismatch(_) or (succeeds and result == value) }
  }

  if sent.codes.size > slot.span.width { fail Mismatch.overfull(sent.address) }
  if sent.text() is some(text) { return slot.field.parse(text) }

  // A stray code may be a damaged position order, which would hide the next field in this one.
  if sent.is_garbled() { fail Mismatch.garbled(sent.address) }
  fail Reason.unprintable
}
