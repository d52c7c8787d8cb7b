// Helpers for the tests of any form: a session joined to its station, and what can be seen there.
import blockform {
  Attention, Display, Form, Keystroke, LineValues, Outcome, Record, Screen, Session, Terminal,
  Value,
}

pub data Desk { host: Session, station: Terminal }

// The station has the form's size, and has been sent nothing.
pub fn Desk.new(form: Form) -> Desk {
  blank = form.render(Record())
  Desk { host: Session.new(form), station: Terminal.new(blank.rows(), blank.columns) }
}

pub fn Desk.show(
  edit self,
  record: Record,
  focus: Str? = none,
  line: Int? = none,
  lines: List<Record> = [],
) {
  @station.receive(@host.show(record, focus, line, lines))
}

pub fn Desk.refresh(
  edit self,
  outputs: Record = Record(),
  focus: Str? = none,
  line: Int? = none,
  lines: LineValues = LineValues(),
) {
  @station.receive(@host.refresh(outputs, focus, line, lines))
}

// The reply is read, and is left for the test to answer.
pub fn Desk.ask(edit self, key: Attention) -> Outcome { @host.receive(@station.send(key)) }

// The reply is read, and answered with a refresh of nothing.
pub fn Desk.send(edit self, key: Attention) -> Outcome {
  outcome = @ask(key)
  @refresh()
  outcome
}

pub fn Desk.press(edit self, keys: [Keystroke]) {
  for key in keys { @station.press(key) }
}

// The session isn't told.
pub fn Desk.restart(edit self) {
  @station = Terminal.new(@station.screen.rows(), @station.screen.columns)
}

// The words on a row of the screen.
pub fn Desk.row(self, row: Int) -> Text {
  @station.screen.text().lines()[row].words().list().join(" ")
}

// Every row, with the spaces between its words as they are.
pub fn Desk.rows(self) -> List<Text> { @station.screen.text().lines().map(row => Text(row.trim())) }

pub fn Desk.cursor(self) -> (Int, Int) { row_and_column(@station.screen, @station.screen.cursor) }

// The row and the column of the first cell of each bright field.
pub fn Desk.bright(self) -> List<(Int, Int)> {
  screen = @station.screen
  List
    .filled_by(screen.size(), at => at)
    .filter(at => screen.cell(at) is :attribute(found) and found.display is :bright)
    .map(at => row_and_column(screen, (at + 1) % screen.size()))
}

pub fn Desk.has_flags(self) -> Bool {
  List.filled_by(@station.screen.size(), at => @station.screen.is_modified(at)).has(true)
}

fn row_and_column(screen: Screen, address: Int) -> (Int, Int) {
  (address / screen.columns, address % screen.columns)
}

// The display of the field that has this cell.
pub fn display_at(screen: Screen, address: Int) -> Display {
  owner = screen.attribute_address(address) else panic("the screen has fields")
  :attribute(attribute) = screen.cell(owner) else panic("a field starts at an attribute")
  attribute.display
}

// Whether the operator can see a character in any of these cells.
pub fn is_readable(screen: Screen, addresses: [Int]) -> Bool {
  addresses.any(at => {
    screen.cell(at) is :character(_)
      and (screen.attribute_address(at) is none or display_at(screen, at) is not :hidden)
  })
}

// What a refresh is given, to change the status line.
pub fn status(text: Str) -> Record { Map.of_pairs([("status", Value.text(text))]) }

// The same for a column. Each pair is a line and its number.
pub fn in_column(name: Str, numbers: [(Int, Int)]) -> LineValues {
  Map.of(numbers, ((line, number)) => ((line, Text(name)), Value.number(number)))
}

// The field and the line of each problem that a reply was rejected for.
pub fn faults(outcome: Outcome) -> List<(Text, Int?)> {
  :rejected(_, problems) = outcome else panic("the reply wasn't rejected")
  problems.map(problem => (problem.field, problem.line))
}
