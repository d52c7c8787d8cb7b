// A pick list, and the operator's desk, for the tests of tables.
import blockform {
  Attention, Display, Keystroke, Outcome, Column, Field, Form, Label, Record, Screen, Session,
  Table, Terminal, Value,
}

pub const pick_table = Table {
  first_row: 2,
  rows: 3,
  columns: [
    Column { name: "part", column: 1, width: 4, is_protected: true },
    Column { name: "left", column: 6, width: 3, kind: :number(0, 999), is_protected: true },
    Column { name: "picked", column: 11, width: 3, kind: :number(0, 500), is_required: true },
    Column { name: "note", column: 18, width: 8 },
  ],
}

pub fn pick_form(table: Table? = pick_table) -> Form {
  fields = [
    Field { name: "order", row: 0, column: 1, width: 6, is_protected: true },
    Field { name: "picker", row: 0, column: 11, width: 4, is_required: true },
    Field { name: "status", row: 5, column: 1, width: 28, is_protected: true },
  ]

  Form.new(fields, [Label { row: 1, column: 1, text: "Part Left Picked Note" }], 6, 30, table)
}

pub fn heading(picker: Str = "Al") -> Record {
  Map.of_pairs([("order", Value.text("K1")), ("picker", :text(picker)), ("status", :empty)])
}

// Lines P1, P2 and so on, which have these counts picked and nothing else.
pub fn lines_of(counts: [Int]) -> List<Record> {
  List.filled_by(counts.size, index => {
    Map.of_pairs([
      ("part", Value.text("P{index + 1}")),
      ("left", :empty),
      ("picked", :number(counts[index])),
      ("note", :empty),
    ])
  })
}

pub fn order_lines(counts: [Int] = [10, 20, 30, 40, 50, 60, 70]) -> List<Record> {
  var lines = lines_of(counts)
  lines[1]["note"] = :text("Rush")
  lines
}

pub data Desk { host: Session, station: Terminal }

pub fn new_desk(form: Form = pick_form()) -> Desk {
  Desk { host: Session.new(form), station: Terminal.new(6, 30) }
}

// The focus is on `picked` in the line, if there is one.
pub fn showing(lines: List<Record> = order_lines(), line: Int? = 1) -> Desk {
  var desk = new_desk()
  focus: Str? = if line is none { none } else { "picked" }
  desk.station.receive(desk.host.show(heading(), focus, line, lines))
  desk
}

pub fn Desk.refresh(edit self) { @station.receive(@host.refresh(Record())) }

// The reply is read, and answered with a refresh of nothing.
pub fn Desk.send(edit self, key: Attention) -> Outcome {
  outcome = @host.receive(@station.send(key))
  @refresh()
  outcome
}

pub fn Desk.press(edit self, keys: [Keystroke]) {
  for key in keys { @station.press(key) }
}

// The words on a row of the screen.
pub fn Desk.row(self, row: Int) -> Text {
  @station.screen.text().lines()[row].words().list().join(" ")
}

pub fn Desk.table(self) -> List<Text> { [@row(2), @row(3), @row(4)] }

pub fn Desk.cursor(self) -> (Int, Int) {
  (@station.screen.cursor / 30, @station.screen.cursor % 30)
}

// The display of the field that has this cell.
pub fn display_at(screen: Screen, address: Int) -> Display {
  owner = screen.attribute_address(address) else panic("the screen has fields")
  :attribute(attribute) = screen.cell(owner) else panic("a field starts at an attribute")
  attribute.display
}

// Whether the operator can see a character in any of these cells.
pub fn is_readable(screen: Screen, addresses: [Int]) -> Bool {
  addresses.any(at => {
    screen.cell(at) is :character(_)
      and (screen.attribute_address(at) is none or display_at(screen, at) is not :hidden)
  })
}

// The row and the column of the first cell of each bright field.
pub fn Desk.bright(self) -> List<(Int, Int)> {
  List
    .filled_by(180, at => at)
    .filter(at => @station.screen.cell(at) is :attribute(found) and found.display is :bright)
    .map(at => ((at + 1) / 30 % 6, (at + 1) % 30))
}

pub fn Desk.has_flags(self) -> Bool {
  List.filled_by(180, at => @station.screen.is_modified(at)).has(true)
}

// The session isn't told.
pub fn Desk.restart(edit self) { @station = Terminal.new(6, 30) }
