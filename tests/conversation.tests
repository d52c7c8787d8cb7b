// Runs a host and a station against each other on generated forms. What the host should get is
// worked out from the cells that the operator sees, and from which fields the operator touched.
import blockform {
  Attention, AttentionNumber, Attribute, Display, Field, Form, FunctionNumber, Keystroke, Label,
  Malformed, Mismatch, OutOfTurn, Record, Reply, Screen, Session, Terminal, Value,
}
import ./desk { is_readable }

const largest = 700

// Wider fields cross the blocks of 32 cells, and the last screen needs 14-bit addresses.
table Model | rows: Int | columns: Int | stretch: Int {
  small     | 4         | 12           | 1
  odd       | 3         | 37           | 5
  standard  | 24        | 80           | 17
  wide      | 27        | 160          | 90
}

fn Model.size(self) -> Int { @rows * @columns }

type Width = Int where 1 <= it <= 9
type Gap = Int where 0 <= it <= 2
type Role = input | required_input | output | label

data Shape {
  width: Width,
  is_stretched: Bool,
  gap: Gap,
  role: Role,
  is_number: Bool,
  display: Display,
}

data Layout { model: Model, fields: List<Field> = [], labels: List<Label> = [] }

// The shapes follow one another from `origin`, around the end of the screen, until it's full.
fn layout_of(model: Model, origin: i16, shapes: [Shape]) -> Layout {
  var layout = Layout { model }, used = 0
  for index, shape in shapes {
    start = (Int(origin) + used + 1).floor_mod(model.size())
    (row, column) = (start / model.columns, start % model.columns)
    width = shape.width * if shape.is_stretched { model.stretch } else { 1 }
    used += 1 + width + shape.gap
    if used > model.size() { break }
    if shape.role is :label {
      layout.labels.push(Label { row, column, text: "L".repeat(width), display: shape.display })
      continue
    }

    layout.fields.push(Field {
      name: "f{index}",
      row,
      column,
      width,
      kind: if shape.is_number { :number(0, largest) } else { :text },
      is_protected: shape.role is :output,
      is_required: shape.role is :required_input,
      display: shape.display,
    })
  }

  layout
}

fn Layout.cells_from(self, row: Int, column: Int, count: Int) -> List<Int> {
  List.filled_by(count, step => (row * @model.columns + column + step) % @model.size())
}

fn Layout.cells_of(self, field: Field) -> List<Int> {
  @cells_from(field.row, field.column, field.width)
}

// What the operator should see of a record, with a line for each row.
fn Layout.picture(self, record: Record) -> Text {
  var seen = List.filled(@model.size(), Char(' '))
  texts = @labels + @fields.map(field => {
    Label {
      row: field.row,
      column: field.column,
      text: "{record[field.name]}",
      display: field.display,
    }
  })

  for label in texts.filter(label => label.display is not :hidden) {
    characters = label.text.char_list()
    for step, at in @cells_from(label.row, label.column, characters.size) {
      seen[at] = characters[step]
    }
  }

  var picture = ""
  for row in seen.chunks(@model.columns) {
    picture.add("{row.map(c => "{c}").join("").trim_end()}\n")
  }

  picture
}

fn record_of(fields: [Field], seed: u8) -> Record {
  var record = Record()
  for index, field in fields {
    pick = (Int(seed) / (index + 1)) % 5
    words: List<Text> = ["", "a", "*".repeat(field.width), " x  y z  ", "éa ".repeat(field.width)]
    record[field.name] = if pick == 0 {
      :empty
    } else if field.kind is :text {
      :text(words[pick].first_bytes(field.width))
    } else {
      :number(pick * 111 % 10.pow(min(field.width, 3)))
    }
  }

  record
}

// Returns none if what's on the screen isn't a value of the field's kind.
fn Layout.value_seen(self, field: Field, seen: Screen) -> Value? {
  var text = ""
  for at in @cells_of(field) {
    if seen.cell(at) is :character(shown) { text.push_char(shown) }
  }

  if text.is_blank() { return :empty }
  if field.kind is :text { :text(text.trim_end()) } else { :number(try text.to_int()) }
}

fn is_good(field: Field, value: Value) -> Bool {
  match value {
    :empty => not field.is_required
    :text(text) => field.kind is :text
      and text.char_count() <= field.width
      and not (field.is_required and text.is_blank())
    :number(number) => field.kind is not :text and 0 <= number <= largest
  }
}

type Run {
  layout: Layout,
  form: Form,
  host: Session,
  station: Terminal,

  // This gets the same messages, but is blanked now and then without the host knowing.
  blanked: Screen,

  // What was last shown or accepted, with each protected field's latest value.
  record: Record = Record(),
  touched: Set<Text> = Set(),

  // The fields that the host has had back since the form was drawn.
  came_back: List<Field> = [],

  // The fields that the last reply with fields was rejected for, since the form was drawn.
  faulty: List<Text> = [],

  // Whether the host has lost track of the screen, and so has to repaint it.
  is_lost: Bool = false,

  // What the host will try to send while the next reply is on the link.
  crossings: List<Answer> = [],
}

fn Run.deliver(edit self, message: [u8]) {
  @station.receive(message)
  @blanked = blockform.apply(@blanked, message)
  for field in @layout.fields.filter(field => field.display is :hidden) {
    expect not is_readable(@blanked, @layout.cells_of(field))
  }
}

fn Run.show(edit self, take record: Record, focus: Field?) {
  message = @host.show(record, focus?.name[..])
  @deliver(message)
  @record = record
  @expect_fresh_screen(focus)
}

fn Run.show_out_of_turn(edit self, record: Record, focus: Field?) {
  expect @host.show(record, focus?.name[..]) fails OutOfTurn {}
  expect @host.record == @record
}

// The record may have input fields, which a refresh would refuse at any time.
fn Run.focus_out_of_turn(edit self, seed: u8, position: u8?) {
  focus = @field_at(position) else return
  expect @host.refresh(record_of(@layout.fields, seed), focus.name) fails OutOfTurn {}
  expect @host.record == @record
}

fn Run.expect_fresh_screen(edit self, focus: Field?) {
  var drawn = @form.render(@record)
  starts =
    @layout.fields.filter(field => not field.is_protected).map(field => @layout.cells_of(field)[0])
  expect drawn.cursor == (starts.min() else 0)
  if focus is some(field) { drawn.cursor = @layout.cells_of(field)[0] }
  expect @station.screen == drawn
  expect @station.screen.text() == @layout.picture(@record)
  for field in @layout.fields {
    text = "{@record[field.name]}".char_list()
    for step, at in @layout.cells_of(field) {
      expect @station.screen.cell(at)
        == if step < text.size { :character(text[step]) } else { :null }
    }
  }

  @touched = Set()
  @came_back = []
  @faulty = []
  @is_lost = false
}

fn Run.deliver_refresh(edit self, seed: u8, focus: Field?) {
  outputs = record_of(@layout.fields.filter(field => field.is_protected), seed)
  message = @host.refresh(outputs, focus?.name[..])
  @deliver(message)
  for name, value in outputs { @record[name] = value }
}

fn Run.refresh(edit self, seed: u8, focus: Field?) {
  before = @station.screen
  @deliver_refresh(seed, focus)
  if @is_lost { return @expect_fresh_screen(focus) }

  var expected = @form.render(@record)
  for field in @layout.fields.filter(field => not field.is_protected) {
    places = @layout.cells_of(field)
    for at in places { expected.set(at, before.cell(at)) }
    if @faulty.has(field.name) and field.display is not :hidden {
      attribute = Attribute { is_numeric: field.kind is not :text, display: :bright }
      expected.set((places[0] - 1).floor_mod(expected.size()), :attribute(attribute))
    }

    if before.is_modified(places[0]) { expected.mark_modified(places[0]) }
  }

  expected.cursor = if focus is some(field) { @layout.cells_of(field)[0] } else { before.cursor }
  expect @station.screen == expected
}

fn Run.press(edit self, key: Keystroke) {
  before = @station.screen
  @station.press(key) catch _ { return }
  for field in @layout.fields {
    places = @layout.cells_of(field)
    is_edited = key is :character(_) | :delete | :erase_to_end and places.has(before.cursor)
    if is_edited or places.any(at => @station.screen.cell(at) != before.cell(at)) {
      expect not field.is_protected
      @touched.add(field.name)
    }
  }
}

// Until the host has read a reply, the operator mustn't be able to change anything or send another.
fn Run.reply(edit self, key: Attention) -> List<u8> {
  bytes = @station.send(key)
  for crossing in replace(edit @crossings, []) {
    match crossing {
      :refresh(seed, focus) => {
        @focus_out_of_turn(seed, focus)
        @deliver_refresh(seed, none)
      }
      :show(seed, focus) => @show_out_of_turn(record_of(@layout.fields, seed), @field_at(focus))
      :show_again => @show_out_of_turn(@record, none)
    }
  }

  expect @station.is_locked
  bytes
}

fn Run.send(edit self, key: Attention) {
  bytes = @reply(key)
  var expected = Record(), faulty = List<Text>()
  for field in @layout.fields {
    seen = if @touched.has(field.name) {
      @layout.value_seen(field, @station.screen)
    } else {
      @record[field.name]
    }

    if seen is some(value) and is_good(field, value) {
      expected[field.name] = value
    } else {
      faulty.push(field.name)
    }
  }

  @faulty = faulty
  @came_back = @layout.fields.filter(field => @touched.has(field.name))
  starts = @came_back.map(field => @layout.cells_of(field)[0])
  expect Reply.parse(bytes, @layout.model.size()).fields.map(sent => Int(sent.address)).sorted()
    == starts.sorted()

  match @host.receive(bytes) {
    :accepted(pressed, record) => {
      expect pressed == key and faulty.is_empty() and record == expected
      @record = expected
    }
    :rejected(pressed, problems) => {
      expect pressed == key
        and not faulty.is_empty()
        and problems.map(problem => problem.field) == faulty
    }
    :interrupted(_) => panic("the key sends the fields")
    :accepted_with_lines(_, _, _) | :turned(_) => panic("the form has no table")
  }
}

// Damage that a host can always notice. The number is a field's position.
type Damage = bad_key | cut_cursor | cut_position | off_screen | loose_text | forged(u8)

// The position order for an address, in the 14-bit form that any screen accepts.
fn position(address: Int) -> List<u8> { [0x11, u8(address / 256), u8(address % 256)] }

fn Run.send_damaged(edit self, damage: Damage) {
  bytes = @reply(:enter)
  match damage {
    :bad_key => expect @host.receive([0x00] + bytes[1..]) fails Malformed.unknown_code(0)
    :cut_cursor => expect @host.receive(bytes[..2]) fails Malformed.truncated
    :cut_position => expect @host.receive(bytes + position(0)[..2]) fails Malformed.truncated
    :off_screen => {
      expect @host.receive(bytes + position(@layout.model.size())) fails Malformed.bad_address(
        bytes.size + 1
      )
    }
    :loose_text => expect @host.receive(bytes[..3] + [0xc1] + bytes[3..]) fails Mismatch.no_fields
    :forged(number) => {
      field = @field_at(number)
      start = if field is some(chosen) { @layout.cells_of(chosen)[0] } else { 0 }
      forged = bytes + position(start) + List.filled((field?.width else 0) + 1, u8(0xf1))
      if field?.is_protected else true {
        expect @host.receive(forged) fails Mismatch.not_an_input(start)
      } else if field is some(chosen) and @touched.has(chosen.name) {
        expect @host.receive(forged) fails Mismatch.repeated(start)
      } else {
        expect @host.receive(forged) fails Mismatch.overfull(start)
      }
    }
  }

  @is_lost = true
}

// Drops a field that has come back before, if there is one, and sends the rest of the reply.
fn Run.send_without(edit self, key: Attention, number: u8) {
  if @came_back.is_empty() { return @send(key) }
  lost = @layout.cells_of(@came_back[Int(number) % @came_back.size])[0]
  bytes = @reply(key)
  rest = Reply.parse(bytes, @layout.model.size()).fields.filter(sent => sent.address != lost)
  damaged = bytes[..3] + rest.flat_map(sent => position(sent.address) + sent.codes)
  expect @host.receive(damaged) fails Mismatch.left_out(lost)
  @is_lost = true
}

// A reply has no checksum, so a changed byte or a cut may leave one that a station could have sent.
// Even then it can't change a protected field, or get a bad value accepted.
fn Run.try_garbled(self, place: u16, byte: u8?) {
  var host = copy @host, station = copy @station
  var bytes = station.send(:enter)
  at = Int(place) % bytes.size
  if byte is some(wrong) { bytes[at] = wrong } else { bytes.truncate(at) }
  :accepted(_, record) = (host.receive(bytes) catch _ { return }) else return
  expect record.size == @layout.fields.size
  for field in @layout.fields {
    expect is_good(field, record[field.name])
    if field.is_protected { expect record[field.name] == @record[field.name] }
  }
}

// The focus is a field's position, counted around the form.
type Answer = show(u8, u8?) | show_again | refresh(u8, u8?)

fn Run.field_at(self, position: u8?) -> Field? {
  if @layout.fields.is_empty() { return none }
  @layout.fields[Int(try position) % @layout.fields.size]
}

fn Run.answer(edit self, answer: Answer) {
  match answer {
    :show(seed, focus) => @show(record_of(@layout.fields, seed), @field_at(focus))
    :show_again => @show(@record, none)
    :refresh(seed, focus) => @refresh(seed, @field_at(focus))
  }

  expect not @station.is_locked and @host.record == @record
}

type Step =
  | key(Keystroke)
  | number(i16)
  | spaces
  | erase_next
  | blank
  | unasked(Answer)
  | cross_next_reply(Answer)
  | enter(Answer)
  | function_key(FunctionNumber, Answer)
  | interrupt(AttentionNumber, Answer)
  | clear(Answer)
  | damaged(Damage, Answer)
  | lossy(FunctionNumber?, u8, Answer)
  | garbled(u16, u8?)

fn Run.take_step(edit self, step: Step) {
  match step {
    :key(key) => @press(key)
    :number(number) => for digit in "{number}".chars { @press(:character(digit)) }
    :spaces => for _ in 0..2 { @press(:character(' ')) }
    :erase_next => for key in [Keystroke.tab, :erase_to_end] { @press(key) }
    :blank => @blanked.clear()
    :unasked(:refresh(seed, focus)) => {
      @focus_out_of_turn(seed, focus)
      @answer(:refresh(seed, none))
    }
    :unasked(:show(seed, focus)) =>
      @show_out_of_turn(record_of(@layout.fields, seed), @field_at(focus))
    :unasked(:show_again) => @show_out_of_turn(@record, none)
    :cross_next_reply(crossing) => @crossings.push(crossing)
    :enter(answer) => {
      @send(:enter)
      @answer(answer)
    }
    :function_key(number, answer) => {
      @send(:pf(number))
      @answer(answer)
    }
    :interrupt(number, answer) => {
      bytes = @reply(:pa(number))
      expect @host.receive(bytes) == :interrupted(:pa(number))
      @answer(answer)
    }
    :clear(answer) => {
      bytes = @reply(:clear)
      expect @host.receive(bytes) == :interrupted(:clear)
      @is_lost = true
      @answer(answer)
    }
    :damaged(damage, answer) => {
      @send_damaged(damage)
      @answer(answer)
    }
    :lossy(key, number, answer) => {
      @send_without(if key is some(function) { :pf(function) } else { :enter }, number)
      @answer(answer)
    }
    :garbled(place, byte) => @try_garbled(place, byte)
  }
}

fn converse(layout: Layout, seed: u8, steps: [Step]) {
  (rows, columns) = (layout.model.rows, layout.model.columns)
  form = Form.new(layout.fields, layout.labels, rows, columns)
  station = Terminal.new(rows, columns)
  var run = Run { layout, form, host: Session.new(form), station, blanked: station.screen }
  run.answer(:show(seed, none))
  for step in steps + [Step.enter(:show_again)] { run.take_step(step) }
}

// A small screen is soon full, so its fields often meet around the end.
test "the host and the station stay in step" (
  origin: i16,
  shapes: (Shape, Shape, List<Shape>),
  seed: u8,
  steps: List<Step>,
) {
  converse(layout_of(:small, origin, [shapes.0, shapes.1] + shapes.2), seed, steps)
}

test "they stay in step on larger screens" (
  model: Model,
  origin: i16,
  shapes: (Shape, Shape, List<Shape>),
  seed: u8,
  steps: List<Step>,
) {
  set_time_limit(120s)
  converse(layout_of(model, origin, [shapes.0, shapes.1] + shapes.2), seed, steps)
}

// The size of the message that replaces one record with another.
fn size_of_change(layout: Layout, seeds: (u8, u8), key: Attention) -> Int {
  (rows, columns) = (layout.model.rows, layout.model.columns)
  var host = Session.new(Form.new(layout.fields, layout.labels, rows, columns))
  var station = Terminal.new(rows, columns)
  station.receive(host.show(record_of(layout.fields, seeds.0)))
  _ = host.receive(station.send(key))
  host.show(record_of(layout.fields, seeds.1)).size
}

test "hiding a field adds at most five bytes to a message, and only if it's written" (
  model: Model,
  origin: i16,
  shapes: List<Shape>,
  seeds: (u8, u8),
  key: Attention,
) {
  layout = layout_of(model, origin, shapes)
  plain = Layout {
    ..layout,
    fields: layout.fields.map(field => Field { ..field, display: :normal }),
  }

  (first, second) = (record_of(layout.fields, seeds.0), record_of(layout.fields, seeds.1))
  written = layout.fields.count(field => {
    is_rewritten = key is :pa(_) and not field.is_protected
    field.display is :hidden and (is_rewritten or first[field.name] != second[field.name])
  })

  expect size_of_change(layout, seeds, key) <= size_of_change(plain, seeds, key) + 5 * written
}
