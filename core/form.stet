// Places named fields and labels on a screen, and draws records in them.

part layout, reading, answers, proofs/form, proofs/lines

must not panic

import ./ebcdic
import ./fields {
  Field, Problem, Reason, Record, Kind, Value, check_protected, check_showable, is_showable,
}
import ./pages { LineValues, Pages }
import ./replies { Reply, Returned, are_graphics, are_keyed, decoded }
import ./screen {
  Attribute, BadSize, Code, Display, Screen, Unprintable, distance, is_attribute, is_flagged,
  is_protected, null, owns,
}
import ./terminal { first_input, starts_input }
import ./wire { Address, CellCount }

// Fixed text, which is placed as a protected field is.
pub data Label { row: Int, column: Int, text: Text, display: Display = :normal }

// A field that's repeated on each row of a table.
pub data Column {
  name: Text,
  column: Int,
  width: Int,
  kind: Kind = :text,
  is_protected: Bool = false,
  is_required: Bool = false,
  display: Display = :normal,
}

internal fn Column.on_row(self, row: Int) -> Field {
  Field {
    name: @name,
    row,
    column: @column,
    width: @width,
    kind: @kind,
    is_protected: @is_protected,
    is_required: @is_required,
    display: @display,
  }
}

// Rows of the screen that show a record's lines, a page at a time.
pub data Table { first_row: Int, rows: Int, columns: List<Column> }

// A case that has text names a field or a column, or gives a label's text.
pub type BadLayout =
  | off_screen(Text)
  | bad_width(Text)
  | empty_range(Text)
  | too_narrow(Text)
  | duplicate_name(Text)
  | overlap(Text, Text)
  | no_rows
  | no_columns

BadLayout is Shown {
  fn text(self) -> Text {
    match self {
      :off_screen(name) => "\"{name}\" starts off the screen"
      :bad_width(name) => "\"{name}\" needs at least one cell, and room for its attribute"
      :empty_range(name) => "no number is in the range of \"{name}\""
      :too_narrow(name) => "\"{name}\" is too narrow for any number in its range"
      :duplicate_name(name) => "two fields are called \"{name}\""
      :overlap(first, second) => "\"{second}\" or its attribute overlaps \"{first}\""
      :no_rows => "a table needs at least one row"
      :no_columns => "a table needs at least one column"
    }
  }
}

// The cells of a field's characters, which may wrap around the end of the screen.
internal data Span { start: Address, width: CellCount }

// A field of the heading, or a column's copy on one of the table's rows, counted from 0.
internal data Place { name: Text, row: Size? = none }

// Returns none for a field of the heading.
internal fn Place.line_in(self, pages: Pages) -> Int? { pages.line_on(try @row) }

// Whether it's on a row that's past the last line.
internal fn Place.is_spare(self, pages: Pages) -> Bool {
  @line_in(pages) is some(line) and not pages.has_line(line)
}

internal fn Place.value_in(self, record: Record, pages: Pages) -> read Value? {
  from record, pages

  if @line_in(pages) is some(line) { pages.get(line, @name) } else { record.get(@name) }
}

internal data Slot { field: Field, span: Span }

// The template has the attributes and the labels, and its cursor is in the first input field.
pub type Form {
  internal readonly template: Screen,

  // The heading's come first, and then each row's in the order of its columns.
  internal readonly slots: Map<Place, Slot>,

  // What a record is checked against, and what each of its lines is. A column is its first copy.
  internal readonly fields: Map<Text, Field>,
  internal readonly columns: Map<Text, Field>,

  // This is 0 if there's no table.
  internal readonly table_rows: Size,
}
  claim are_copies(@slots, @fields, @columns, @table_rows)
  claim every _, slot in @slots { slot.span.is_on(@template) }
  // Each slot is exactly one field of the screen, and shares no cell with another.
  claim every _, slot in @slots { slot.is_placed_on(@template) }
  claim are_disjoint(@slots, @template.size())
  // The operator can type nowhere else.
  claim has_no_other_inputs(@slots, @template.cells)
  claim any code in @template.cells { is_attribute(code) }

internal fn Span.is_on(self, buffer: Screen) -> Bool {
  @start < buffer.size() and @width < buffer.size()
}

// Between fields the screen is protected, and the cursor skips to the next input field.
const filler = Attribute { is_protected: true, is_numeric: true }

pub fn Form.new(
  named: [Field],
  labels: [Label] = [],
  rows: Int = 24,
  columns: Int = 80,
  table: Table? = none,
) -> Form fails BadLayout | BadSize | Unprintable {
  // The form has the size and the fields that were asked for, and no other fields.
  claim if succeeds {
    result.template.size() == rows * columns and result.template.columns == columns
  }

  claim if succeeds {
    result.fields.size == named.size
      and every field in named { result.slots.get(Place { name: field.name })?.field == field }
  }

  claim if succeeds {
    match table {
      some(asked) => result.has_table(asked)
      none => result.table_rows == 0 and result.columns.is_empty()
    }
  }

  claim if succeeds {
    every _, slot in result.slots { not slot.field.takes_no_number() }
  }

  claim if fails BadLayout.too_narrow(name) {
    (any field in named { field.name == name and field.takes_no_number() })
      or (table is some(asked) and asked.has_too_narrow(name))
  }

  var plan = Plan { buffer: Screen.new(rows, columns) }, slots = Map<Place, Slot>()
  var heading = Map<Text, Field>()
  for index, field in named {
    invariant plan.is_sound(slots)
    invariant plan.buffer.size() == rows * columns and plan.buffer.columns == columns
    invariant heading.size == index
      and every done in named[..index] { heading.get(done.name) == done }
    invariant every place: Place {
      slots.get(place)?.field == if place.row is none { heading.get(place.name) } else { none }
    }

    if heading.put(field.name, field) is not none { fail BadLayout.duplicate_name(field.name) }
    plan.place_field(edit slots, Place { name: field.name }, field)
  }

  var first_copies = Map<Text, Field>()
  if table is some(asked) {
    first_copies = asked.first_copies(heading)
    plan.place_table(edit slots, first_copies, asked.rows)
  }

  prove are_copies(slots, heading, first_copies, table?.rows else 0)

  for label in labels {
    invariant plan.is_tidy() and plan.holds(slots)
    invariant plan.buffer.size() == rows * columns and plan.buffer.columns == columns

    attribute = Attribute { ..filler, display: label.display }
    spec before = plan
    span = plan.place(label.text, label.row, label.column, label.text.char_count(), attribute)
    proof placing_keeps_slots(before, plan, span, attribute.code(), slots)
    prove plan.holds(slots)
    spec placed = plan
    write_text(edit plan.buffer, span, label.text)
    proof label_keeps_slots(placed, plan, span, slots)
  }

  // With no attribute at all, the operator could type anywhere.
  if plan.names.is_empty() { plan.buffer.cells[0] = filler.code() }
  plan.buffer.cursor = first_input(plan.buffer)
  Form {
    template: plan.buffer,
    slots,
    fields: heading,
    columns: first_copies,
    table_rows: table?.rows else 0,
  }
}

fn Table.first_copies(self, heading: Map<Text, Field>) -> Map<Text, Field> fails BadLayout {
  claim never fails :too_narrow(_)
  claim if succeeds {
    @rows >= 1
      and result.size == @columns.size >= 1
      and (every column in @columns {
        result.get(column.name) == column.on_row(@first_row) and not heading.has(column.name)
      })
      and every name, first in result {
        any column in @columns { column.name == name and first == column.on_row(@first_row) }
      }
  }

  if @rows < 1 { fail :no_rows }
  if @columns.is_empty() { fail :no_columns }

  var copies = Map<Text, Field>()
  for index, column in @columns {
    invariant copies.size == index and every done in @columns[..index] {
      copies.get(done.name) == done.on_row(@first_row) and not heading.has(done.name)
    }

    invariant every name, first in copies {
      any done in @columns { done.name == name and first == done.on_row(@first_row) }
    }

    if heading.has(column.name) or copies.has(column.name) { fail :duplicate_name(column.name) }
    copies[column.name] = column.on_row(@first_row)
  }

  copies
}

fn attribute_for(field: Field) -> Attribute {
  if field.is_protected { return Attribute { ..filler, display: field.display } }
  Attribute { is_numeric: field.kind is :number(_, _), display: field.display }
}

// A form that's being laid out. For each cell that's taken, `owners` has an index into `names`.
type Plan { buffer: Screen, names: List<Text> = [], owners: Map<Address, Size> = Map() }
  claim every _, index in @owners { index < @names.size }

fn Plan.place_table(edit self, edit slots: Map<Place, Slot>, columns: Map<Text, Field>, rows: Int)
    fails BadLayout {
  proved require @is_sound(slots) and every place, _ in slots { place.row is none }
  proved require not columns.is_empty()
  claim @buffer.has_shape_of(old @buffer)
  claim if succeeds { @is_sound(slots) and rows <= @buffer.size() }
  claim if succeeds {
    every place: Place {
      if place.row is some(row) {
        has_copy(slots, place, columns, row < rows)
      } else {
        slots.get(place) == (old slots).get(place)
      }
    }
  }

  claim if fails :too_narrow(name) {
    any _, first in columns { first.name == name and first.takes_no_number() }
  }

  for row in 0..rows {
    invariant @is_sound(slots) and @buffer.has_shape_of(old @buffer)
    invariant row == 0 or every _, first in columns { 0 <= first.row <= @buffer.size() - row }

    for name, first in columns {
      invariant every other, its in columns {
        if _rest.has(other) {
          row == 0 or 0 <= its.row <= @buffer.size() - row
        } else {
          0 <= its.row < @buffer.size() - row
        }
      }

      invariant every place: Place {
        if place.row is some(other) {
          has_copy(
            slots,
            place,
            columns,
            other < row or (other == row and not _rest.has(place.name)),
          )
        } else {
          slots.get(place) == (old slots).get(place)
        }
      }

      @place_field(edit slots, Place { name, row }, Field { ..first, row: first.row + row })
    }

    prove columns.has(columns.key_at(0))
  }
}

fn Plan.place_field(edit self, edit slots: Map<Place, Slot>, place: Place, field: Field)
    fails BadLayout {
  proved require @is_sound(slots) and not slots.has(place)
  claim @buffer.has_shape_of(old @buffer)
  claim if succeeds {
    @is_sound(slots) and slots.get(place)?.field == field and 0 <= field.row < @buffer.size()
  }

  claim every other: Place { other == place or slots.get(other) == (old slots).get(other) }
  claim if fails :too_narrow(name) { name == field.name and field.takes_no_number() }

  if field.kind is :number(low, high) and low > high { fail :empty_range(field.name) }
  spec before = self
  span = @place(field.name, field.row, field.column, field.width, attribute_for(field))
  if field.is_too_narrow() { fail :too_narrow(field.name) }
  proof placing_keeps_slots(before, self, span, attribute_for(field).code(), slots)
  prove Slot { field, span }.is_placed_on(@buffer) and @has_taken(span)
  slots[place] = Slot { field, span }
  prove has_no_other_inputs(slots, @buffer.cells)
}

fn Plan.place(edit self, name: Str, row: Int, column: Int, width: Int, attribute: Attribute) -> Span
    fails BadLayout {
  proved require @is_tidy()
  claim @buffer.size() == (old @buffer).size()
  claim if succeeds { result.is_on(@buffer) }
  claim @buffer.columns == old @buffer.columns
  claim if succeeds {
    result.start == row * @buffer.columns + column
      and result.width == width
      and not @names.is_empty()
  }

  claim if succeeds { @adds(old self, result, attribute.code()) }
  claim if succeeds { @is_tidy() and result.is_blank_field_of(@buffer.cells) }

  start = @buffer.address(row, column) else fail :off_screen(name)
  if not (1 <= width < @buffer.size()) { fail :bad_width(name) }
  attribute_at = @buffer.behind(start)
  @names.push(name)
  for step in 0..width + 1 {
    invariant every at in 0..@buffer.size() {
      if distance(attribute_at, at, @buffer.size()) < step {
        @owners.has(at) and not (old @owners).has(at)
      } else {
        @owners.has(at) == (old @owners).has(at)
      }
    }

    if @owners.put(@buffer.ahead(attribute_at, step), @names.size - 1) is some(other) {
      fail :overlap(@names[other], name)
    }
  }

  @buffer.cells[attribute_at] = attribute.code()

  // A filler ends the field, unless the next one's attribute does. It takes no cell from a field
  // that's placed later, whose own attribute just replaces it.
  end = @buffer.ahead(start, width)
  if not @owners.has(end) { @buffer.cells[end] = filler.code() }
  proof placing_is_tidy(old self, self, Span { start, width }, attribute.code())
  Span { start, width }
}

// The text has to fit in the span.
fn write_text(edit buffer: Screen, span: Span, text: Str) fails Unprintable {
  require span.is_on(buffer)
  proved require utf8_chars(text).size <= span.width
  claim buffer.size() == (old buffer).size() and buffer.columns == old buffer.columns
  claim span.has_all_changes(old buffer.cells, buffer.cells) and buffer.cursor == old buffer.cursor
  claim succeeds == every point in utf8_chars(text) { ebcdic.code_of(point) != 0 }
  claim if succeeds and span.shows(old buffer.cells, []) {
    span.shows(buffer.cells, utf8_chars(text))
  }

  var address = span.start
  spec var count = 0
  for character in text.chars {
    invariant 0 <= count <= utf8_chars(text).size and utf8_chars(_rest) == utf8_chars(text)[count..]

    invariant address < buffer.size() and distance(span.start, address, buffer.size()) == count

    spec count += 1
    buffer.cells[address] = ebcdic.encode(character) else fail Unprintable { character }
    address = buffer.ahead(address, 1)
  }
}

// Returns the address of a field's first character.
pub fn Form.address_of(self, name: Str) -> Address? {
  claim if result is some(address) { address < @template.size() }

  @slots.get(Place { name })?.span.start
}

// Returns where a focus puts the cursor on this page, or none if there's no focus.
internal fn Form.cursor_for(self, pages: Pages, focus: Str?, line: Int?) -> Address? fails Problem {
  proved require pages.rows == @table_rows
  claim succeeds
    == (@can_focus(pages.lines.size, focus, line)
      and if line is some(number) { pages.is_on_page(number) })
  claim if succeeds { result == @focused(pages, focus, line) }
  claim if succeeds and result is some(address) { address < @template.size() }

  number = line else {
    name = try focus
    return @address_of(name) else fail Problem { field: name, reason: :unknown_field }
  }

  if not pages.has_line(number) {
    fail Problem { field: focus else "", reason: :unknown_line, line }
  }

  if not pages.is_on_page(number) {
    fail Problem { field: focus else "", reason: :off_page, line }
  }

  name = focus else fail Problem { field: "", reason: :unknown_field, line }
  slot = @slots.get(Place { name, row: number - pages.line_on(0) })
    else fail Problem { field: name, reason: :unknown_field, line }
  slot.span.start
}

// Returns the first cell of the table's first input field, if the page has one.
internal fn Form.first_table_input(self, pages: Pages) -> Address? {
  claim if result is some(address) { address < @template.size() }

  if pages.lines.is_empty() { return none }
  starts = @slots.filter_map((place, slot) => {
    if place.row == 0 and not slot.field.is_protected { some(slot.span.start) } else { none }
  })

  starts.min()
}

// Checks each line as a record is checked, and returns them at their first page.
internal fn Form.paginate(self, take lines: List<Record>) -> Pages fails Problem {
  claim succeeds == @can_list(old lines)
  claim if succeeds { identical(result, Pages.new(old lines, @table_rows)) }

  if @table_rows == 0 and not lines.is_empty() {
    fail Problem { field: "", reason: :no_table, line: 1 }
  }

  for index, line in lines { check_showable(@columns, line, index + 1) }
  Pages.new(lines, @table_rows)
}

// Checks new values for protected columns, as they'd be checked if they were shown.
internal fn Form.check_outputs(self, pages: Pages, outputs: LineValues) fails Problem {
  claim succeeds == @can_output(pages, outputs)

  for (line, name), value in outputs {
    if not pages.has_line(line) { fail Problem { field: name, reason: :unknown_line, line } }
    column = @columns.get(name) else fail Problem { field: name, reason: :unknown_field, line }
    if not column.is_protected { fail Problem { field: name, reason: :not_protected, line } }
    if column.fault(value) is some(reason) { fail Problem { field: name, reason, line } }
  }
}

// Returns the screen that shows a record, with no field modified and no lines in a table. A value
// is never cut to fit. An input field may show one that's missing or out of range.
pub fn Form.render(self, record: Record) -> Screen fails Problem {
  claim if succeeds { result.size() == @template.size() }
  claim succeeds == @can_show(record)
  claim if succeeds {
    @shows(result.cells, record, Pages.new([], @table_rows))
      and result.columns == @template.columns
      and if @table_rows == 0 { result.cursor == @template.cursor }
  }

  @with_page(@draw_heading(record), Pages.new([], @table_rows))
}

// Does what `check_showable` does as it goes, so that each name is only looked up once.
internal fn Form.draw_heading(self, record: Record) -> Screen fails Problem {
  claim succeeds == @can_show(record)
  claim if succeeds { @is_heading(result, record) }

  var buffer = copy @template
  for name, value in record {
    invariant buffer.has_shape_of(@template) and buffer.cursor == @template.cursor
    invariant @has_frame(buffer.cells) and @has_template_attributes(buffer.cells)
    invariant every done, given in record {
      _rest.has(done) or (@fields.get(done) is some(its) and its.fits(given))
    }

    invariant every other, its in @slots {
      its.span.shows(
        buffer.cells,
        (if other.row is not none or _rest.has(other.name) {
          Value.empty
        } else {
          record.get(other.name) else :empty
        }).spelling(),
      )
    }

    place = Place { name }
    slot = @slots.get(place) else fail Problem { field: name, reason: :unknown_field }
    if slot.field.misfit(value) is some(reason) { fail Problem { field: name, reason } }
    spec before = buffer.cells
    write_value(edit buffer, slot, value)
    proof writing_spares_others(self, place, before, buffer.cells)
  }

  check_protected(@fields, record, none)
  buffer
}

// Adds a page's lines to a screen that has just the heading.
internal fn Form.with_page(self, take heading: Screen, pages: Pages) -> Screen {
  require heading.size() == @template.size()
  proved require @can_list(pages.lines)
    and @has_frame(heading.cells)
    and @has_template_attributes(heading.cells)
  claim result.has_shape_of(old heading) and if @table_rows == 0 { result == old heading }
  claim every record: Record {
    if @is_heading(old heading, record) { @shows(result.cells, record, pages) }
  }

  if @table_rows == 0 { return heading }
  var buffer = take heading
  for place, slot in @slots {
    invariant buffer.has_shape_of(old heading) and @has_frame(buffer.cells)
    invariant every other, its in @slots {
      at = its.span.attribute_at(buffer.cells.size)
      buffer.cells[at]
        == if not _rest.has(other) and other.is_spare(pages) {
          filler.code()
        } else {
          @template.cells[at]
        }
    }

    invariant every other, its in @slots {
      if other.line_in(pages) is some(line) and not _rest.has(other) {
        if its.span.shows(old heading.cells, []) {
          its.span.shows(buffer.cells, (pages.get(line, other.name) else :empty).spelling())
        }
      } else {
        every at in 0..buffer.cells.size {
          if its.span.has(at, buffer.cells.size) { buffer.cells[at] == (old heading.cells)[at] }
        }
      }
    }

    line = place.line_in(pages) else continue
    spec before = buffer.cells
    if not pages.has_line(line) {
      buffer.cells[buffer.behind(slot.span.start)] = filler.code()
      proof protecting_spares_others(self, place, before, buffer.cells)
    } else if pages.get(line, place.name) is some(value) {
      proof slot_is_its_field(self, place, slot)
      write_value(edit buffer, slot, value)
      proof writing_spares_others(self, place, before, buffer.cells)
    }
  }

  buffer.cursor = first_input(buffer)
  buffer
}

fn write_value(edit buffer: Screen, slot: Slot, value: Value) {
  require slot.span.is_on(buffer)
  proved require slot.field.fits(value) and slot.field.width == slot.span.width
  claim buffer.has_shape_of(old buffer) and buffer.cursor == old buffer.cursor
  claim slot.span.has_all_changes(old buffer.cells, buffer.cells)
  claim if slot.span.shows(old buffer.cells, []) { slot.span.shows(buffer.cells, value.spelling()) }

  text = match value {
    :empty => ""
    :text(given) => given
    :number(number) => "{number}"
  }

  write_text(edit buffer, slot.span, text) catch _ { panic("a value that fits is printable") }
}
