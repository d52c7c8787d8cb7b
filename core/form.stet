// Places named fields and labels on a screen. Its parts draw records in them, and read them back.

part tables, drawing, outputs, focus, reading
part layout, showing, exposure, answers, proofs/form, proofs/lines

must not panic

import ./ebcdic
import ./fields {
  Field, Problem, Reason, Record, Kind, Value, check_protected, check_showable, is_showable,
}
import ./pages { LineValues, Pages }
import ./replies { Reply, Returned, are_graphics, are_keyed, decoded }
import ./screen {
  Attribute, BadSize, Code, Display, Screen, Unprintable, brightened, distance, hides, is_attribute,
  is_flagged, is_protected, null, owns, spec_is_attribute, spec_attribute_of, spec_brightened,
  spec_is_flagged, unflagged,
}
import ./terminal { first_input, starts_input }
import ./wire { Address, CellCount }

// Fixed text, which is placed as a protected field is.
pub data Label { row: Int, column: Int, text: Text, display: Display = :normal }

// A case that has text names a field or a column, or gives a label's text.
pub type BadLayout =
  | off_screen(Text)
  | bad_width(Text)
  | empty_range(Text)
  | too_narrow(Text)
  | duplicate_name(Text)
  | overlap(Text, Text)
  | no_rows
  | no_columns

BadLayout is Shown {
  fn text(self) -> Text {
    match self {
      :off_screen(name) => "\"{name}\" starts off the screen"
      :bad_width(name) => "\"{name}\" needs at least one cell, and room for its attribute"
      :empty_range(name) => "no number is in the range of \"{name}\""
      :too_narrow(name) => "\"{name}\" is too narrow for any number in its range"
      :duplicate_name(name) => "two fields are called \"{name}\""
      :overlap(first, second) => "\"{second}\" or its attribute overlaps \"{first}\""
      :no_rows => "a table needs at least one row"
      :no_columns => "a table needs at least one column"
    }
  }
}

// The cells of a field's characters, which may wrap around the end of the screen.
internal data Span { start: Address, width: CellCount }

// A field of the heading, or a column's copy on one of the table's rows, counted from 0.
internal data Place { name: Text, row: Size? = none }

// Returns none for a field of the heading.
internal fn Place.line_in(self, pages: Pages) -> Int? { pages.line_on(try @row) }

// Whether it's on a row that's past the last line.
internal fn Place.is_spare(self, pages: Pages) -> Bool {
  @line_in(pages) is some(line) and not pages.has_line(line)
}

internal fn Place.value_in(self, record: Record, pages: Pages) -> read Value? {
  from record, pages

  if @line_in(pages) is some(line) { pages.get(line, @name) } else { record.get(@name) }
}

internal data Slot { field: Field, span: Span }

// The template has the attributes and the labels, and its cursor is in the first input field.
pub type Form {
  internal readonly template: Screen,

  // The heading's come first, and then each row's in the order of its columns.
  internal readonly slots: Map<Place, Slot>,

  // What a record is checked against, and what each of its lines is. A column is its first copy.
  internal readonly fields: Map<Text, Field>,
  internal readonly columns: Map<Text, Field>,

  // This is 0 if there's no table.
  internal readonly table_rows: Size,
}
  claim are_copies(@slots, @fields, @columns, @table_rows)
  claim every _, slot in @slots { slot.span.is_on(@template) }
  // Each slot is exactly one field of the screen, and shares no cell with another.
  claim every _, slot in @slots { slot.is_placed_on(@template) }
  claim are_disjoint(@slots, @template.size())
  // The operator can type nowhere else.
  claim has_no_other_inputs(@slots, @template.cells)
  claim any code in @template.cells { is_attribute(code) }

internal fn Span.is_on(self, buffer: Screen) -> Bool {
  @start < buffer.size() and @width < buffer.size()
}

// Between fields the screen is protected, and the cursor skips to the next input field.
const filler = Attribute { is_protected: true, is_numeric: true }

// Stands in for the call `filler.code()`, which a `proved require` mustn't reach (AGENTS.md).
const spec_filler_code = filler.code()

pub fn Form.new(
  named: [Field],
  labels: [Label] = [],
  rows: Int = 24,
  columns: Int = 80,
  table: Table? = none,
) -> Form fails BadLayout | BadSize | Unprintable {
  // The form has the size and the fields that were asked for, and no other fields.
  claim if succeeds {
    result.template.size() == rows * columns and result.template.columns == columns
  }

  claim if succeeds {
    result.fields.size == named.size
      and every field in named { result.slots.get(Place { name: field.name })?.field == field }
  }

  claim if succeeds {
    match table {
      some(asked) => result.has_table(asked)
      none => result.table_rows == 0 and result.columns.is_empty()
    }
  }

  claim if succeeds {
    every _, slot in result.slots { not slot.field.takes_no_number() }
  }

  claim if fails BadLayout.too_narrow(name) {
    (any field in named { field.name == name and field.takes_no_number() })
      or (table is some(asked) and asked.has_too_narrow(name))
  }

  var plan = Plan { buffer: Screen.new(rows, columns) }, slots = Map<Place, Slot>()
  var heading = Map<Text, Field>()
  for index, field in named {
    invariant plan.is_sound(slots)
    invariant plan.buffer.size() == rows * columns and plan.buffer.columns == columns
    invariant heading.size == index
      and every done in named[..index] { heading.get(done.name) == done }
    invariant every place: Place {
      slots.get(place)?.field == if place.row is none { heading.get(place.name) } else { none }
    }

    if heading.put(field.name, field) is not none { fail BadLayout.duplicate_name(field.name) }
    plan.place_field(edit slots, Place { name: field.name }, field)
  }

  var first_copies = Map<Text, Field>()
  if table is some(asked) {
    first_copies = asked.first_copies(heading)
    plan.place_table(edit slots, first_copies, asked.rows)
  }

  prove are_copies(slots, heading, first_copies, table?.rows else 0)

  for label in labels {
    invariant plan.is_tidy() and plan.holds(slots)
    invariant plan.buffer.size() == rows * columns and plan.buffer.columns == columns

    attribute = Attribute { ..filler, display: label.display }
    spec before = plan
    span = plan.place(label.text, label.row, label.column, label.text.char_count(), attribute)
    proof placing_keeps_slots(before, plan, span, attribute.code(), slots)
    prove plan.holds(slots)
    spec placed = plan
    write_text(edit plan.buffer, span, label.text)
    proof label_keeps_slots(placed, plan, span, slots)
  }

  // With no attribute at all, the operator could type anywhere.
  if plan.names.is_empty() { plan.buffer.cells[0] = filler.code() }
  plan.buffer.cursor = first_input(plan.buffer)
  Form {
    template: plan.buffer,
    slots,
    fields: heading,
    columns: first_copies,
    table_rows: table?.rows else 0,
  }
}

fn attribute_for(field: Field) -> Attribute {
  if field.is_protected { return Attribute { ..filler, display: field.display } }
  Attribute { is_numeric: field.kind is :number(_, _), display: field.display }
}

// A form that's being laid out. For each cell that's taken, `owners` has an index into `names`.
// Its keys are Ints, since `has` on a Map of Addresses can't be in a `proved require` (AGENTS.md).
type Plan { buffer: Screen, names: List<Text> = [], owners: Map<Int, Size> = Map() }
  claim every _, index in @owners { index < @names.size }

fn Plan.place_field(edit self, edit slots: Map<Place, Slot>, place: Place, field: Field)
    fails BadLayout {
  proved require @is_sound(slots) and not slots.has(place)
  claim @buffer.has_shape_of(old @buffer)
  claim if succeeds {
    @is_sound(slots) and slots.get(place)?.field == field and 0 <= field.row < @buffer.size()
  }

  claim every other: Place { other == place or slots.get(other) == (old slots).get(other) }
  claim if fails :too_narrow(name) { name == field.name and field.takes_no_number() }

  if field.kind is :number(low, high) and low > high { fail :empty_range(field.name) }
  spec before = self
  span = @place(field.name, field.row, field.column, field.width, attribute_for(field))
  if field.is_too_narrow() { fail :too_narrow(field.name) }
  proof placing_keeps_slots(before, self, span, attribute_for(field).code(), slots)
  prove Slot { field, span }.is_placed_on(@buffer) and @has_taken(span)
  slots[place] = Slot { field, span }
  prove has_no_other_inputs(slots, @buffer.cells)
}

fn Plan.place(edit self, name: Str, row: Int, column: Int, width: Int, attribute: Attribute) -> Span
    fails BadLayout {
  proved require @is_tidy()
  claim @buffer.size() == (old @buffer).size()
  claim if succeeds { result.is_on(@buffer) }
  claim @buffer.columns == old @buffer.columns
  claim if succeeds {
    result.start == row * @buffer.columns + column
      and result.width == width
      and not @names.is_empty()
  }

  claim if succeeds { @adds(old self, result, attribute.code()) }
  claim if succeeds { @is_tidy() and result.is_blank_field_of(@buffer.cells) }

  start = @buffer.address(row, column) else fail :off_screen(name)
  if not (1 <= width < @buffer.size()) { fail :bad_width(name) }
  attribute_at = @buffer.behind(start)
  @names.push(name)
  for step in 0..width + 1 {
    invariant every at in 0..@buffer.size() {
      if distance(attribute_at, at, @buffer.size()) < step {
        @owners.has(at) and not (old @owners).has(at)
      } else {
        @owners.has(at) == (old @owners).has(at)
      }
    }

    if @owners.put(@buffer.ahead(attribute_at, step), @names.size - 1) is some(other) {
      fail :overlap(@names[other], name)
    }
  }

  @buffer.cells[attribute_at] = attribute.code()

  // A filler ends the field, unless the next one's attribute does. It takes no cell from a field
  // that's placed later, whose own attribute just replaces it.
  end = @buffer.ahead(start, width)
  if not @owners.has(end) { @buffer.cells[end] = filler.code() }
  proof placing_is_tidy(old self, self, Span { start, width }, attribute.code())
  Span { start, width }
}

// The text has to fit in the span.
fn write_text(edit buffer: Screen, span: Span, text: Str) fails Unprintable {
  require span.is_on(buffer)
  proved require utf8_chars(text).size <= span.width
  claim buffer.size() == (old buffer).size() and buffer.columns == old buffer.columns
  claim span.has_all_changes(old buffer.cells, buffer.cells) and buffer.cursor == old buffer.cursor
  claim succeeds == every point in utf8_chars(text) { ebcdic.code_of(point) != 0 }
  claim if succeeds and span.shows(old buffer.cells, []) {
    span.shows(buffer.cells, utf8_chars(text))
  }

  var address = span.start
  spec var count = 0
  for character in text.chars {
    invariant 0 <= count <= utf8_chars(text).size and utf8_chars(_rest) == utf8_chars(text)[count..]

    invariant address < buffer.size() and distance(span.start, address, buffer.size()) == count

    spec count += 1
    buffer.cells[address] = ebcdic.encode(character) else fail Unprintable { character }
    address = buffer.ahead(address, 1)
  }
}

// Returns the address of a field's first character.
pub fn Form.address_of(self, name: Str) -> Address? {
  claim if result is some(address) { address < @template.size() }

  @slots.get(Place { name })?.span.start
}
