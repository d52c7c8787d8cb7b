// Places named fields and labels on a screen, and draws records in them.

part layout, reading, proofs/form

must not panic

import ./ebcdic
import ./fields { Field, Problem, Reason, Record, Value, check_showable, is_showable }
import ./replies { Reply, Returned, are_graphics, are_keyed, decoded }
import ./screen {
  Attribute, BadSize, Code, Display, Screen, Unprintable, distance, is_attribute, is_flagged,
  is_protected, null, owns,
}
import ./terminal { first_input, starts_input }
import ./wire { Address, CellCount }

// Fixed text, which is placed as a protected field is.
pub data Label { row: Int, column: Int, text: Text, display: Display = :normal }

// Each case names a field, or gives a label's text.
pub type BadLayout =
  | off_screen(Text)
  | bad_width(Text)
  | empty_range(Text)
  | too_narrow(Text)
  | duplicate_name(Text)
  | overlap(Text, Text)

BadLayout is Shown {
  fn text(self) -> Text {
    match self {
      :off_screen(name) => "\"{name}\" starts off the screen"
      :bad_width(name) => "\"{name}\" needs at least one cell, and room for its attribute"
      :empty_range(name) => "no number is in the range of \"{name}\""
      :too_narrow(name) => "\"{name}\" is too narrow for any number in its range"
      :duplicate_name(name) => "two fields are called \"{name}\""
      :overlap(first, second) => "\"{second}\" or its attribute overlaps \"{first}\""
    }
  }
}

// The cells of a field's characters, which may wrap around the end of the screen.
internal data Span { start: Address, width: CellCount }

internal data Slot { field: Field, span: Span }

// The template has the attributes and the labels, and its cursor is in the first input field.
pub type Form {
  internal readonly template: Screen,
  internal readonly slots: Map<Text, Slot>,
  internal readonly fields: Map<Text, Field>,
}
  claim every name: Text { @fields.get(name) == @slots.get(name)?.field }
  claim every _, slot in @slots { slot.span.is_on(@template) }
  // Each slot is exactly one field of the screen, and shares no cell with another.
  claim every _, slot in @slots { slot.is_placed_on(@template) }
  claim are_disjoint(@slots, @template.size())
  // The operator can type nowhere else.
  claim has_no_other_inputs(@slots, @template.cells)
  claim any code in @template.cells { is_attribute(code) }

internal fn Span.is_on(self, buffer: Screen) -> Bool {
  @start < buffer.size() and @width < buffer.size()
}

// Between fields the screen is protected, and the cursor skips to the next input field.
const filler = Attribute { is_protected: true, is_numeric: true }

pub fn Form.new(named: [Field], labels: [Label] = [], rows: Int = 24, columns: Int = 80) -> Form
    fails BadLayout | BadSize | Unprintable {
  // The form has the size and the fields that were asked for, and no other fields.
  claim if succeeds {
    result.template.size() == rows * columns and result.template.columns == columns
  }

  claim if succeeds {
    result.slots.size == named.size
      and every field in named { result.slots.get(field.name)?.field == field }
  }

  claim if succeeds {
    every field in named { not field.takes_no_number() }
  }

  claim if fails BadLayout.too_narrow(name) {
    any field in named { field.name == name and field.takes_no_number() }
  }

  var plan = Plan { buffer: Screen.new(rows, columns) }, slots = Map<Text, Slot>()
  for index, field in named {
    invariant plan.is_tidy() and plan.holds(slots) and are_disjoint(slots, plan.buffer.size())
    invariant plan.buffer.size() == rows * columns and plan.buffer.columns == columns
    invariant slots.size == index
      and every done in named[..index] { slots.get(done.name)?.field == done }

    if slots.has(field.name) { fail BadLayout.duplicate_name(field.name) }
    if field.kind is :number(low, high) and low > high { fail BadLayout.empty_range(field.name) }
    spec before = plan
    span = plan.place(field.name, field.row, field.column, field.width, attribute_for(field))
    if field.is_too_narrow() { fail BadLayout.too_narrow(field.name) }
    proof placing_keeps_slots(before, plan, span, attribute_for(field).code(), slots)
    prove Slot { field, span }.is_placed_on(plan.buffer) and plan.has_taken(span)
    slots[field.name] = Slot { field, span }
    prove has_no_other_inputs(slots, plan.buffer.cells)
  }

  for label in labels {
    invariant plan.is_tidy() and plan.holds(slots)
    invariant plan.buffer.size() == rows * columns and plan.buffer.columns == columns

    attribute = Attribute { ..filler, display: label.display }
    spec before = plan
    span = plan.place(label.text, label.row, label.column, label.text.char_count(), attribute)
    proof placing_keeps_slots(before, plan, span, attribute.code(), slots)
    prove plan.holds(slots)
    spec placed = plan
    write_text(edit plan.buffer, span, label.text)
    proof label_keeps_slots(placed, plan, span, slots)
  }

  // With no attribute at all, the operator could type anywhere.
  if plan.names.is_empty() { plan.buffer.cells[0] = filler.code() }
  plan.buffer.cursor = first_input(plan.buffer)
  Form { template: plan.buffer, slots, fields: Map.of(named, field => (field.name, field)) }
}

fn attribute_for(field: Field) -> Attribute {
  if field.is_protected { return Attribute { ..filler, display: field.display } }
  Attribute { is_numeric: field.kind is :number(_, _), display: field.display }
}

// A form that's being laid out. For each cell that's taken, `owners` has an index into `names`.
type Plan { buffer: Screen, names: List<Text> = [], owners: Map<Address, Size> = Map() }
  claim every _, index in @owners { index < @names.size }

fn Plan.place(edit self, name: Str, row: Int, column: Int, width: Int, attribute: Attribute) -> Span
    fails BadLayout {
  proved require @is_tidy()
  claim @buffer.size() == (old @buffer).size()
  claim if succeeds { result.is_on(@buffer) }
  claim @buffer.columns == old @buffer.columns
  claim if succeeds {
    result.start == row * @buffer.columns + column
      and result.width == width
      and not @names.is_empty()
  }

  claim if succeeds { @adds(old self, result, attribute.code()) }
  claim if succeeds { @is_tidy() and result.is_blank_field_of(@buffer.cells) }

  start = @buffer.address(row, column) else fail :off_screen(name)
  if not (1 <= width < @buffer.size()) { fail :bad_width(name) }
  attribute_at = @buffer.behind(start)
  @names.push(name)
  for step in 0..width + 1 {
    invariant every at in 0..@buffer.size() {
      if distance(attribute_at, at, @buffer.size()) < step {
        @owners.has(at) and not (old @owners).has(at)
      } else {
        @owners.has(at) == (old @owners).has(at)
      }
    }

    if @owners.put(@buffer.ahead(attribute_at, step), @names.size - 1) is some(other) {
      fail :overlap(@names[other], name)
    }
  }

  @buffer.cells[attribute_at] = attribute.code()

  // A filler ends the field, unless the next one's attribute does. It takes no cell from a field
  // that's placed later, whose own attribute just replaces it.
  end = @buffer.ahead(start, width)
  if not @owners.has(end) { @buffer.cells[end] = filler.code() }
  proof placing_is_tidy(old self, self, Span { start, width }, attribute.code())
  Span { start, width }
}

// The text has to fit in the span.
fn write_text(edit buffer: Screen, span: Span, text: Str) fails Unprintable {
  require span.is_on(buffer)
  proved require utf8_chars(text).size <= span.width
  claim buffer.size() == (old buffer).size() and buffer.columns == old buffer.columns
  claim span.has_all_changes(old buffer.cells, buffer.cells) and buffer.cursor == old buffer.cursor
  claim succeeds == every point in utf8_chars(text) { ebcdic.code_of(point) != 0 }
  claim if succeeds and span.shows(old buffer.cells, []) {
    span.shows(buffer.cells, utf8_chars(text))
  }

  var address = span.start
  spec var count = 0
  for character in text.chars {
    invariant 0 <= count <= utf8_chars(text).size and utf8_chars(_rest) == utf8_chars(text)[count..]

    invariant address < buffer.size() and distance(span.start, address, buffer.size()) == count

    spec count += 1
    buffer.cells[address] = ebcdic.encode(character) else fail Unprintable { character }
    address = buffer.ahead(address, 1)
  }
}

// Returns the address of a field's first character.
pub fn Form.address_of(self, name: Str) -> Address? {
  claim if result is some(address) { address < @template.size() }

  @slots.get(name)?.span.start
}

// Returns the screen that shows a record, with no field modified. A value is never cut to fit. An
// input field may show one that's missing or out of range, since the operator can put that right.
pub fn Form.render(self, record: Record) -> Screen fails Problem {
  claim if succeeds { result.size() == @template.size() }
  claim succeeds == @can_show(record)
  claim if succeeds {
    @shows(result.cells, record)
      and result.columns == @template.columns
      and result.cursor == @template.cursor
  }

  check_showable(@fields, record)
  @draw(record)
}

internal fn Form.draw(self, record: Record) -> Screen {
  proved require @can_show(record)
  claim result.has_shape_of(@template) and result.cursor == @template.cursor
  claim @shows(result.cells, record)

  var buffer = copy @template
  for name, slot in @slots {
    invariant buffer.has_shape_of(@template) and buffer.cursor == @template.cursor
    invariant @has_frame(buffer.cells)
    invariant every other, its in @slots {
      its.span.shows(
        buffer.cells,
        (if _rest.has(other) { Value.empty } else { record.get(other) else :empty }).spelling(),
      )
    }

    value = record.get(name) else continue
    spec before = buffer.cells
    write_value(edit buffer, slot.span, value) catch _ { panic("the value was checked") }
    proof writing_spares_others(self, name, before, buffer.cells)
  }

  buffer
}

fn write_value(edit buffer: Screen, span: Span, value: Value) fails Unprintable {
  require span.is_on(buffer)
  proved require value.spelling().size <= span.width

  match value {
    :empty => {}
    :text(text) => write_text(edit buffer, span, text)
    :number(number) => write_text(edit buffer, span, "{number}")
  }
}
