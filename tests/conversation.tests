// Runs a host and a station against each other on generated forms. What the host should get is
// worked out from the cells that the operator sees, and from which fields the operator touched.
import blockform { Field, Form, Keystroke, Record, Screen, Session, Terminal, Value }

const rows = 4
const columns = 12
const size = rows * columns
const largest = 700

type Place = Int where 0 <= it < size
type Width = Int where 1 <= it <= 9

data Shape { width: Width, has_gap: Bool, is_protected: Bool, is_number: Bool, is_required: Bool }

// The fields follow one another from `origin`, around the end of the screen, until it's full.
fn fields_of(origin: Place, shapes: [Shape]) -> List<Field> {
  var fields = List<Field>(), used = 0
  for index, shape in shapes {
    start = (origin + used + 1) % size
    used += 1 + shape.width + 2 * Int(shape.has_gap)
    if used > size { break }
    fields.push(Field {
      name: "f{index}",
      row: start / columns,
      column: start % columns,
      width: shape.width,
      kind: if shape.is_number { :number(0, largest) } else { :text },
      is_protected: shape.is_protected,
      is_required: shape.is_required and not shape.is_protected,
    })
  }

  fields
}

fn record_of(fields: [Field], seed: u8) -> Record {
  var record = Record()
  for index, field in fields {
    pick = (Int(seed) / (index + 1)) % 4
    word = ["", "a", "*********", " x  y z  "][pick]
    record[field.name] = if pick == 0 {
      :empty
    } else if field.kind is :text {
      :text(word.first_bytes(field.width))
    } else {
      :number(pick * 111 % 10.pow(field.width))
    }
  }

  record
}

fn cells_of(field: Field) -> List<Int> {
  List.filled_by(field.width, step => (field.row * columns + field.column + step) % size)
}

// Returns none if what's on the screen isn't a value of the field's kind.
fn value_seen(field: Field, seen: Screen) -> Value? {
  var text = ""
  for at in cells_of(field) {
    if seen.cell(at) is :character(shown) { text.push_char(shown) }
  }

  if text.is_blank() { return :empty }
  if field.kind is :text { :text(text.trim_end()) } else { :number(try text.to_int()) }
}

type Run {
  fields: List<Field>,
  form: Form,
  host: Session,
  station: Terminal,
  record: Record = Record(),
  touched: Set<Text> = Set(),
}

fn Run.show(edit self, take record: Record) {
  @station.receive(@host.show(record))
  expect @station.screen == @form.render(record)
  for field in @fields {
    text = match record[field.name] {
      :empty => ""
      :text(given) => given
      :number(number) => "{number}"
    }

    for step, at in cells_of(field) {
      expect @station.screen.cell(at)
        == if step < text.size { :character(Char(text[step])) } else { :null }
    }
  }

  @record = record
  @touched = Set()
}

fn Run.refresh(edit self, seed: u8) {
  before = @station.screen
  outputs = record_of(@fields.filter(field => field.is_protected), seed)
  @station.receive(@host.refresh(outputs))
  for name, value in outputs { @record[name] = value }

  drawn = @form.render(@record)
  inputs = @fields.filter(field => not field.is_protected).flat_map(cells_of)
  expect @station.screen.cursor == before.cursor
  for at in 0..size {
    expect @station.screen.cell(at) == if inputs.has(at) { before.cell(at) } else { drawn.cell(at) }
    expect @station.screen.is_modified(at) == before.is_modified(at)
  }
}

fn Run.press(edit self, key: Keystroke) {
  before = @station.screen
  @station.press(key) catch _ { return }
  for field in @fields {
    places = cells_of(field)
    is_edited = key is :character(_) | :delete | :erase_to_end and places.has(before.cursor)
    if is_edited or places.any(at => @station.screen.cell(at) != before.cell(at)) {
      expect not field.is_protected
      @touched.add(field.name)
    }
  }
}

fn Run.enter(edit self) {
  var expected = Record(), faulty = List<Text>()
  for field in @fields {
    seen = if @touched.has(field.name) {
      value_seen(field, @station.screen)
    } else {
      @record[field.name]
    }

    is_good = match seen {
      some(:empty) => not field.is_required
      some(:text(text)) => not (field.is_required and text.is_blank())
      some(:number(number)) => 0 <= number <= largest
      none => false
    }

    if is_good and seen is some(value) {
      expected[field.name] = value
    } else {
      faulty.push(field.name)
    }
  }

  match @host.receive(@station.send(:enter)) {
    :accepted(_, record) => expect faulty.is_empty() and record == expected
    :rejected(_, problems) => {
      expect not faulty.is_empty() and problems.map(problem => problem.field) == faulty
    }
    :interrupted(_) => panic("Enter sends the fields")
  }
}

type Answer = show(u8) | show_again | refresh(u8)

fn Run.answer(edit self, answer: Answer) {
  match answer {
    :show(seed) => @show(record_of(@fields, seed))
    :show_again => @show(@record)
    :refresh(seed) => @refresh(seed)
  }

  expect not @station.is_locked
}

type Step =
  | key(Keystroke)
  | number(i16)
  | spaces
  | erase_next
  | unasked(Answer)
  | enter(Answer)
  | interrupt(Answer)
  | clear

test "the host and the station stay in step" (
  origin: Place,
  shapes: (Shape, Shape, List<Shape>),
  seed: u8,
  steps: List<Step>,
) {
  fields = fields_of(origin, [shapes.0, shapes.1] + shapes.2)
  form = Form.new(fields, [], rows, columns)
  var run = Run { fields, form, host: Session.new(form), station: Terminal.new(rows, columns) }
  run.answer(:show(seed))
  for step in steps + [Step.enter(:show_again)] {
    match step {
      :key(key) => run.press(key)
      :number(number) => for digit in "{number}".chars { run.press(:character(digit)) }
      :spaces => for _ in 0..2 { run.press(:character(' ')) }
      :erase_next => for key in [Keystroke.tab, :erase_to_end] { run.press(key) }
      :unasked(answer) => run.answer(answer)
      :enter(answer) => {
        run.enter()
        run.answer(answer)
      }
      :interrupt(answer) => {
        expect run.host.receive(run.station.send(:pa(1))) == :interrupted(:pa(1))
        run.answer(answer)
      }
      :clear => {
        expect run.host.receive(run.station.send(:clear)) == :interrupted(:clear)
        run.answer(:show_again)
      }
    }
  }
}
