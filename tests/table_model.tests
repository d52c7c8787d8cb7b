// Runs generated conversations on generated tables, against a slow model of the rules. The model
// reads the operator's typing from the station's cells, and never from a reply.
import blockform {
  Attention, Column, Display, Field, Form, Keystroke, LineValues, Malformed, Mismatch, OutOfTurn,
  Outcome, Problem, Reason, Record, Screen, Session, Table, Terminal, Value,
}
import ./desk { is_readable }

const screen_rows = 6
const screen_columns = 12
const largest = 50

type Role = input | required | output
data Shape { role: Role, is_number: Bool, display: Display }

type RowCount = Int where 1 <= it <= 3
type LineCount = Int where 0 <= it <= 8
type Indent = Int where 0 <= it <= 5

// With some indents, the last column runs on into the next row. The heading may be below the table,
// and the columns may be listed from the right.
data Design {
  heading: (Shape, Shape),
  columns: (Shape, Shape?, Shape?),
  rows: RowCount,
  indent: Indent,
  is_heading_below: Bool,
  is_reversed: Bool,
}

// A field on the screen or off it. The heading is line 0.
data Spot { line: Int, field: Field }

fn field_of(name: Str, row: Int, column: Int, shape: Shape) -> Field {
  Field {
    name,
    row,
    column,
    width: 2,
    kind: if shape.is_number { :number(0, largest) } else { :text },
    is_protected: shape.role is :output,
    is_required: shape.role is :required,
    display: shape.display,
  }
}

fn Design.fields(self) -> List<Field> {
  row = if @is_heading_below { 5 } else { 0 }
  [field_of("h1", row, 1, @heading.0), field_of("h2", row, 4, @heading.1)]
}

fn Design.first_row(self) -> List<Field> {
  var found = List<Field>()
  for index, shape in [some(@columns.0), @columns.1, @columns.2] {
    given = shape else continue
    found.push(field_of("c{index}", Int(not @is_heading_below), @indent + 3 * index, given))
  }

  if @is_reversed { found.reversed() } else { found }
}

fn Design.form(self) -> Form {
  columns = @first_row().map(field => Column {
    name: field.name,
    column: field.column,
    width: field.width,
    kind: field.kind,
    is_protected: field.is_protected,
    is_required: field.is_required,
    display: field.display,
  })

  table = Table { first_row: @first_row()[0].row, rows: @rows, columns }
  Form.new(@fields(), [], screen_rows, screen_columns, table)
}

fn start_of(field: Field) -> Int { field.row * screen_columns + field.column }

// Now and then an input field is given nothing, or a number that's out of range.
fn value_for(field: Field, seed: Int) -> Value {
  pick = seed % 23
  if pick == 22 { return :empty }
  if field.kind is :text { return :text("t{pick % 10}") }
  :number(if pick == 21 and not field.is_protected { largest + 1 } else { pick })
}

fn fault_of(field: Field, value: Value?) -> Reason? {
  match value {
    none => :not_a_number
    some(:empty) if field.is_required => :missing
    some(:number(number)) if not (0 <= number <= largest) => :out_of_range(0, largest)
    else => none
  }
}

type Run {
  design: Design,
  host: Session,
  station: Terminal,

  // This gets the same messages, but is blanked now and then without the host knowing.
  blanked: Screen,

  // The earlier values of the heading, and then of each line.
  earlier: List<Record> = [],
  page: Int = 1,

  // The starts of the fields that were typed in since the page was drawn.
  touched: Set<Int> = Set(),

  // Whether any of them has been in a reply that the host read.
  has_come_back: Bool = false,

  // What the last reply with fields was rejected for, unless a show or a repaint has come since.
  problems: List<Problem> = [],

  // A refresh that will be sent while the next reply is on the link.
  crossing: u8? = none,
}

fn Run.line_count(self) -> Int { @earlier.size - 1 }
fn Run.page_count(self) -> Int { max(1, @line_count().ceil_div(@design.rows)) }
fn Run.page_of(self, line: Int) -> Int { line.ceil_div(@design.rows) }

// Each line's fields are on the row where its own page has them.
fn Run.spots(self, line_count: Int) -> List<Spot> {
  var spots = @design.fields().map(field => Spot { line: 0, field })
  for line in 1..=line_count {
    for first in @design.first_row() {
      spots.push(Spot {
        line,
        field: Field { ..first, row: first.row + (line - 1) % @design.rows },
      })
    }
  }

  spots
}

fn Run.is_visible(self, spot: Spot) -> Bool { spot.line == 0 or @page_of(spot.line) == @page }
fn Run.visible(self) -> List<Spot> { @spots(@line_count()).filter(spot => @is_visible(spot)) }

fn Run.text_in(self, field: Field) -> Text {
  var text = ""
  for step in 0..field.width {
    if @station.screen.cell(start_of(field) + step) is :character(shown) { text.push_char(shown) }
  }

  text
}

fn Run.display_of(self, spot: Spot) -> Display {
  if spot.line > @line_count() { return :normal }
  is_named =
    @problems.any(problem => problem.field == spot.field.name and problem.line == line_of(spot))
  if is_named and spot.field.display is not :hidden { :bright } else { spot.field.display }
}

fn Run.expect_screen(self) {
  expect @host.page() == @page and @host.page_count() == @page_count()
  for spot in @spots(@page * @design.rows).filter(spot => @is_visible(spot)) {
    start = start_of(spot.field)
    is_spare = spot.line > @line_count()
    owner = @station.screen.attribute_address(start) else panic("the screen has fields")
    expect @station.screen.cell(owner) is :attribute(attribute)
      and attribute.is_protected == (is_spare or spot.field.is_protected)
      and attribute.display == @display_of(spot)
    expect @station.screen.is_modified(start) == @touched.has(start)
    if is_spare {
      expect @text_in(spot.field) == ""
    } else if not @touched.has(start) {
      expect @text_in(spot.field) == "{@earlier[spot.line][spot.field.name]}"
    }
  }
}

fn Run.expect_fresh_page(edit self, focus: Spot?, is_turn: Bool) {
  @touched = Set()
  @has_come_back = false
  inputs = @visible().filter(spot => not spot.field.is_protected)
  in_table = inputs.filter(spot => is_turn and spot.line > 0).map(spot => start_of(spot.field))
  first = in_table.min() else inputs.map(spot => start_of(spot.field)).min() else 0
  expect @station.screen.cursor == (focus.map(spot => start_of(spot.field)) else first)
}

fn pick(spots: [Spot], position: u8?) -> Spot? { spots[Int(try position) % spots.size] }

fn line_of(spot: Spot?) -> Int? {
  if spot is some(found) and found.line > 0 { found.line } else { none }
}

fn Run.deliver(edit self, message: [u8]) {
  @station.receive(message)
  @blanked = blockform.apply(@blanked, message)
  for spot in @spots(@design.rows).filter(spot => spot.field.display is :hidden) {
    start = start_of(spot.field)
    expect not is_readable(@blanked, List.filled_by(spot.field.width, step => start + step))
  }
}

fn Run.show(edit self, line_count: LineCount, seed: u8, position: u8?) {
  spots = @spots(line_count)
  @earlier = List.filled(line_count + 1, Record())
  @problems = []
  for index, spot in spots {
    @earlier[spot.line][spot.field.name] = value_for(spot.field, Int(seed) + index * 5)
  }

  focus = pick(spots, position)
  @page = @page_of(line_of(focus) else 1)
  message = @host.show(@earlier[0], focus?.field.name[..], line_of(focus), copy @earlier[1..])
  @deliver(message)
  @expect_fresh_page(focus, is_turn: false)
}

// Changes about half of the protected fields, on every page.
fn Run.deliver_refresh(edit self, seed: u8, focus: Spot?) {
  var outputs = Record(), lines = LineValues()
  for index, spot in @spots(@line_count()) {
    if not spot.field.is_protected or (Int(seed) + index) % 2 == 0 { continue }
    value = value_for(spot.field, Int(seed) + index)
    if spot.line == 0 {
      outputs[spot.field.name] = value
    } else {
      lines[(spot.line, spot.field.name)] = value
    }

    @earlier[spot.line][spot.field.name] = value
  }

  message = @host.refresh(outputs, focus?.field.name[..], line_of(focus), lines)
  @deliver(message)
}

type Drawing = keeps_typing | turns | repaints

fn Run.refresh(edit self, seed: u8, position: u8?, drawing: Drawing) {
  before = @station.screen
  typed = @visible().filter(spot => @touched.has(start_of(spot.field)))
  texts = typed.map(spot => @text_in(spot.field))
  var focus = pick(@spots(@line_count()), position)
  if focus is some(spot) and not @is_visible(spot) {
    (name, line) = (spot.field.name, spot.line)
    expect @host.refresh(Record(), name, line) fails Problem {
      field: name,
      reason: :off_page,
      line,
    }

    focus = none
  }

  @deliver_refresh(seed, focus)
  if drawing is :repaints { @problems = [] }
  if drawing is not :keeps_typing { return @expect_fresh_page(focus, drawing is :turns) }
  expect typed.map(spot => @text_in(spot.field)) == texts
  expect @station.screen.cursor == (focus.map(spot => start_of(spot.field)) else before.cursor)
}

fn Run.press(edit self, key: Keystroke) {
  cursor = @station.screen.cursor
  spots = @visible()
  texts = spots.map(spot => @text_in(spot.field))
  @station.press(key) catch _ { return }
  for index, spot in spots {
    start = start_of(spot.field)
    is_edited =
      key is :character(_) | :delete | :erase_to_end and start <= cursor < start + spot.field.width
    if is_edited or @text_in(spot.field) != texts[index] { @touched.add(start) }
  }
}

// Returns none if what was typed isn't a value of the field's kind.
fn Run.typed_in(self, field: Field) -> Value? {
  text = @text_in(field)
  if text.is_blank() { return :empty }
  if field.kind is :text { :text(text.trim_end()) } else { :number(try text.to_int()) }
}

// Returns what the host should make of a key that sends the fields.
fn Run.model_reply(edit self, key: Attention) -> (Outcome, Drawing) {
  is_turn = key is :pf(7 | 8)
  var kept = copy @earlier, here = List<Problem>(), elsewhere = List<Problem>()
  for spot in @spots(@line_count()) {
    came_back = @is_visible(spot) and @touched.has(start_of(spot.field))
    value = if came_back {
      @typed_in(spot.field)
    } else {
      some(@earlier[spot.line][spot.field.name])
    }

    if value is some(good) { kept[spot.line][spot.field.name] = good }
    reason = fault_of(spot.field, value) else continue
    if is_turn and (not came_back or reason is :missing) { continue }
    problem = Problem { field: spot.field.name, reason, line: line_of(spot) }
    if @is_visible(spot) { here.push(problem) } else { elsewhere.push(problem) }
  }

  if not here.is_empty() { return (:rejected(key, here + elsewhere), :keeps_typing) }
  @earlier = kept
  if is_turn {
    @page = (@page + if key is :pf(7) { -1 } else { 1 }).clamp(1, @page_count())
    return (:turned(key), :turns)
  }

  if elsewhere.first()?.line is some(line) {
    @page = @page_of(line)
    return (:rejected(key, elsewhere), :turns)
  }

  (:accepted_with_lines(key, @earlier[0], copy @earlier[1..]), :keeps_typing)
}

// The last two lose all of the reply's fields, if one has come back before.
type Ask = back | forward | enter | pf5 | pa1 | clear | damaged | cut_forward | cut_enter
type Answer = refresh(u8, u8?) | plain_refresh | show(LineCount, u8, u8?)

fn Run.ask(edit self, ask: Ask) -> Drawing {
  key: Attention = match ask {
    :back => :pf(7)
    :forward | :damaged | :cut_forward => :pf(8)
    :enter | :cut_enter => :enter
    :pf5 => :pf(5)
    :pa1 => :pa(1)
    :clear => :clear
  }

  bytes = @station.send(key)
  if @crossing.take() is some(seed) {
    @deliver_refresh(seed, none)
    expect @station.is_locked and @host.show(Record()) fails OutOfTurn {}
  }

  if ask is :damaged {
    expect @host.receive(bytes[..2]) fails Malformed.truncated
    return :repaints
  }

  if ask is :cut_forward | :cut_enter and @has_come_back {
    expect @host.receive(bytes[..3]) fails Mismatch.left_out(_)
    return :repaints
  }

  if not key.sends_fields() {
    expect @host.receive(bytes) == :interrupted(key)
    return if key is :clear { :repaints } else { :keeps_typing }
  }

  (outcome, drawing) = @model_reply(key)
  expect @host.receive(bytes) == outcome and @host.page() == @page
  @has_come_back = not @touched.is_empty()
  @problems = if outcome is :rejected(_, problems) { problems } else { [] }
  drawing
}

type Digits = Int where 0 <= it <= 60

type Step =
  | key(Keystroke)
  | fill_next(Digits)
  | erase_next
  | blank
  | unasked(u8, u8?)
  | cross(u8)
  | ask(Ask, Answer)
  | turn(Bool)

fn Run.take_step(edit self, step: Step) {
  match step {
    :key(key) => @press(key)
    :fill_next(number) => {
      @press(:tab)
      for digit in "{number}".chars { @press(:character(digit)) }
    }
    :erase_next => for key in [Keystroke.tab, :erase_to_end] { @press(key) }
    :unasked(seed, focus) => {
      if pick(@spots(@line_count()), focus) is some(spot) {
        expect @host.refresh(Record(), spot.field.name, line_of(spot)) fails OutOfTurn {}
      }

      @refresh(seed, none, :keeps_typing)
    }
    :blank => @blanked.clear()
    :cross(seed) => @crossing = seed
    :turn(is_forward) => @take_step(:ask(if is_forward { :forward } else { :back }, :plain_refresh))
    :ask(ask, answer) => {
      drawing = @ask(ask)
      match answer {
        :refresh(seed, focus) => @refresh(seed, focus, drawing)
        :plain_refresh => @refresh(0, none, drawing)
        :show(line_count, seed, focus) => @show(line_count, seed, focus)
      }
    }
  }

  expect not @station.is_locked and @host.record == @earlier[0]
  @expect_screen()
}

test "a table follows the model" (
  design: Design,
  line_count: LineCount,
  seed: u8,
  focus: u8?,
  steps: List<Step>,
) {
  set_time_limit(120s)
  var run = Run {
    design,
    host: Session.new(design.form()),
    station: Terminal.new(screen_rows, screen_columns),
    blanked: Screen.new(screen_rows, screen_columns),
  }

  run.show(line_count, seed, focus)
  run.expect_screen()
  for step in steps { run.take_step(step) }

  // Every page is then looked at, so a value can't have gone astray unseen.
  run.take_step(:ask(:enter, :plain_refresh))
  run.take_step(:ask(:clear, :plain_refresh))
  for is_forward in [true, false] {
    for _ in 1..run.page_count() { run.take_step(:turn(is_forward)) }
  }
}
