// What claims say about the record or the problems that a reply gives. None of this is compiled.

part of form

internal spec fn Form.completes(self, line: Record, record: Record) -> Bool {
  every name: Text {
    record.get(name) == if @columns.has(name) { some(line.get(name) else :empty) } else { none }
  }
}

// Whether these are the same lines in the same order, and each has just a good value for each
// column.
internal spec fn Form.are_checked(self, kept: [Record], lines: [Record]) -> Bool {
  lines.size == kept.size and every index, line in lines {
    @completes(kept[index], line)
      and every name, column in @columns { column.passes(line.get(name) else :empty) }
  }
}

// Whether the record and the later lines have the right value for each field on the screen, and
// nothing else has changed.
internal spec fn Form.is_answer(
  self,
  earlier: Record,
  pages: Pages,
  returned: [Returned],
  is_turn: Bool,
  record: Record,
  later: Pages,
) -> Bool {
  (every name, _ in record { @fields.has(name) })
    and @spares_other_pages(pages, later)
    and every place, slot in @slots {
      place.is_spare(pages)
        or (place.later_value(pages, record, later) is some(value)
          and slot.accepts(place.value_in(earlier, pages) else :empty, returned, is_turn, value))
    }
}

internal spec fn Form.spares_other_pages(self, pages: Pages, later: Pages) -> Bool {
  later.lines.size == pages.lines.size and every line: Int, name: Text {
    (pages.is_on_page(line) and @columns.has(name))
      or later.get(line, name) == pages.get(line, name)
  }
}

// The value that a place's field or line has afterward, even if the page has turned.
internal spec fn Place.later_value(self, pages: Pages, record: Record, later: Pages) -> Value? {
  if @line_in(pages) is some(line) { later.get(line, @name) } else { record.get(@name) }
}

// Whether the problems name all of the fields that have no acceptable value, on any page, and no
// others. A turn only looks at the screen.
internal spec fn Form.are_faults(
  self,
  earlier: Record,
  pages: Pages,
  returned: [Returned],
  is_turn: Bool,
  problems: [Problem],
) -> Bool {
  problems.size > 0
    and (every problem in problems {
      @is_fault_on_page(earlier, pages, returned, is_turn, problem)
        or (not is_turn and @is_fault_off_page(pages, problem.line, problem.field))
    })
    and @has_faults_on_page(earlier, pages, returned, is_turn, problems)
    and (is_turn or @has_faults_off_page(pages, problems))
}

internal spec fn Form.are_faults_on_page(
  self,
  earlier: Record,
  pages: Pages,
  returned: [Returned],
  is_turn: Bool,
  problems: [Problem],
) -> Bool {
  problems.size > 0
    and (every problem in problems {
      @is_fault_on_page(earlier, pages, returned, is_turn, problem)
    })
    and @has_faults_on_page(earlier, pages, returned, is_turn, problems)
}

internal spec fn Form.are_faults_off_page(self, pages: Pages, problems: [Problem]) -> Bool {
  (every problem in problems { @is_fault_off_page(pages, problem.line, problem.field) })
    and @has_faults_off_page(pages, problems)
}

spec fn Form.has_faults_on_page(
  self,
  earlier: Record,
  pages: Pages,
  returned: [Returned],
  is_turn: Bool,
  problems: [Problem],
) -> Bool {
  every place, slot in @slots {
    if is_faulty(place, slot, earlier, pages, returned, is_turn) {
      any problem in problems { place.is_named_by(problem, pages) }
    }
  }
}

spec fn Form.is_fault_on_page(
  self,
  earlier: Record,
  pages: Pages,
  returned: [Returned],
  is_turn: Bool,
  problem: Problem,
) -> Bool {
  any place, slot in @slots {
    place.is_named_by(problem, pages) and is_faulty(place, slot, earlier, pages, returned, is_turn)
  }
}

internal spec fn Place.is_named_by(self, problem: Problem, pages: Pages) -> Bool {
  problem.field == @name and problem.line == @line_in(pages)
}

spec fn is_faulty(
  place: Place,
  slot: Slot,
  earlier: Record,
  pages: Pages,
  returned: [Returned],
  is_turn: Bool,
) -> Bool {
  not place.is_spare(pages) and every value: Value {
    not slot.accepts(place.value_in(earlier, pages) else :empty, returned, is_turn, value)
  }
}

spec fn Form.has_faults_off_page(self, pages: Pages, problems: [Problem]) -> Bool {
  every line: Int, name: Text {
    if @is_fault_off_page(pages, line, name) { has_problem(problems, line, name) }
  }
}

spec fn has_problem(problems: [Problem], line: Int, name: Text) -> Bool {
  any problem in problems { problem.field == name and problem.line == line }
}

spec fn Form.is_fault_off_page(self, pages: Pages, line: Int?, name: Text) -> Bool {
  line is some(number)
    and pages.has_line(number)
    and not pages.is_on_page(number)
    and @columns.get(name) is some(column)
    and not column.passes(pages.get(number, name) else :empty)
}

internal spec fn Slot.accepts(
  self,
  before: Value,
  returned: [Returned],
  is_turn: Bool,
  after: Value,
) -> Bool {
  @field.lets_by(after, is_turn, @is_in(returned)) and @reply_leaves(before, returned, after)
}

// Whether a reply leaves the field with this value. An erased field is empty, and one that's
// protected or wasn't sent back keeps its value.
spec fn Slot.reply_leaves(self, before: Value, returned: [Returned], after: Value) -> Bool {
  if @field.is_protected or every sent in returned { sent.address != @span.start } {
    after == before
  } else {
    every sent in returned {
      if sent.address == @span.start {
        (if sent.codes.is_empty() { after is :empty }) and @reads_as(sent.codes, after)
      }
    }
  }
}

internal spec fn Slot.reads_as(self, codes: [u8], value: Value) -> Bool {
  are_graphics(codes) and @field.is_meant(decoded(codes), value)
}

// Whether the reply has only this page's input fields, has none twice, and has only what they can
// hold.
internal spec fn Form.could_send(self, pages: Pages, reply: Reply) -> Bool {
  @has_inputs_for(reply) and every place, slot in @slots {
    if place.is_spare(pages) { not slot.is_in(reply.fields) } else { slot.could_hold(reply.fields) }
  }
}

internal spec fn Slot.is_in(self, returned: [Returned]) -> Bool {
  any sent in returned { sent.address == @span.start }
}

internal spec fn has_each(returned: [Returned], addresses: Set<Address>) -> Bool {
  every address in addresses {
    any sent in returned { sent.address == address }
  }
}

spec fn Form.has_inputs_for(self, reply: Reply) -> Bool {
  reply.key.sends_fields() and reply.loose_codes.is_empty() and every index, sent in reply.fields {
    (any _, slot in @slots {
      not slot.field.is_protected and slot.span.start == sent.address
    }) and every other in 0..index { reply.fields[other].address != sent.address }
  }
}

spec fn Slot.could_hold(self, returned: [Returned]) -> Bool {
  @field.is_protected or every sent in returned {
    if sent.address == @span.start { sent.codes.size <= @span.width and are_keyed(sent.codes) }
  }
}
