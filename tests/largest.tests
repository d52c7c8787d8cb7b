// The largest screen, with the most fields that it can have and with the widest, and long lists.
import blockform {
  Column, Display, Field, Form, Kind, Mismatch, Record, Session, Table, Terminal, Value,
}
import ./desk { display_at }
import ./picking { heading, lines_of, showing }

const side = 128

// Every other cell is a field, which makes 8,192.
fn most_fields(kind: Kind = :text, display: Display = :normal) -> List<Field> {
  List.filled_by(side * side / 2, index => {
    (row, column) = (index * 2 / side, index * 2 % side)
    Field { name: "f{index}", row, column, width: 1, kind, display }
  })
}

test "8,192 fields of one cell each" {
  set_time_limit(120s)
  fields = most_fields()
  form = Form.new(fields, [], side, side)
  var host = Session.new(form), station = Terminal.new(side, side)
  station.receive(host.show(Record()))
  station.type_text("x".repeat(fields.size))
  typed: Record = Map.of(fields, field => (field.name, Value.text("x")))
  expect host.receive(station.send(:enter)) == :accepted(:enter, typed)
  station.receive(host.show(typed))
  expect station.screen == form.render(typed)
}

test "one field that goes all the way around" {
  form =
    Form.new([Field { name: "all", row: 100, column: 7, width: side * side - 1 }], [], side, side)
  var host = Session.new(form), station = Terminal.new(side, side), record = Record()
  record["all"] = :text("abc".repeat(5461))
  station.receive(host.show(record))
  station.press(:delete)
  record["all"] = :text("bc" + "abc".repeat(5460))
  expect host.receive(station.send(:enter)) == :accepted(:enter, record)

  station.receive(host.show(record))
  station.press(:erase_to_end)
  record["all"] = :empty
  expect host.receive(station.send(:enter)) == :accepted(:enter, record)
  expect host.show(record).size < 16
}

test "8,192 numbers that were accepted are still there after Clear" {
  set_time_limit(120s)
  fields = most_fields(kind: :number(1, 500))
  form = Form.new(fields, [], side, side)
  var host = Session.new(form), station = Terminal.new(side, side)
  station.receive(host.show(Record()))
  station.type_text("7".repeat(fields.size))
  typed: Record = Map.of(fields, field => (field.name, Value.number(7)))
  expect host.receive(station.send(:enter)) == :accepted(:enter, typed)
  station.receive(host.refresh(Record()))

  expect host.receive(station.send(:clear)) == :interrupted(:clear)
  station.receive(host.refresh(Record()))
  expect station.screen == form.render(typed)
}

test "8,192 fields are brightened at once, and put back" {
  set_time_limit(120s)
  fields = most_fields(kind: :number(1, 5))
  var host = Session.new(Form.new(fields, [], side, side)), station = Terminal.new(side, side)
  station.receive(host.show(Record()))
  for (digit, display) in [(9, Display.bright), (3, :normal)] {
    station.type_text("{digit}".repeat(fields.size))
    typed = station.screen.text()
    _ = host.receive(station.send(:enter))
    station.receive(host.refresh(Record()))
    expect station.screen.text() == typed
    for at in 0..side * side by 2 {
      expect display_at(station.screen, at) == display and station.screen.is_modified(at)
    }
  }
}

test "8,192 hidden fields come back, one is lost, and a blank screen shows none of them" {
  set_time_limit(120s)
  fields = most_fields(display: :hidden)
  var host = Session.new(Form.new(fields, [], side, side)), station = Terminal.new(side, side)
  station.receive(host.show(Record()))
  station.type_text("x".repeat(fields.size))
  reply = station.send(:enter)
  expect host.receive(reply) is :accepted(:enter, _)

  var lossy = copy host
  _ = lossy.refresh(Record())
  expect lossy.receive(reply[..reply.size - 4]) fails Mismatch.left_out(0)

  station = Terminal.new(side, side)
  station.receive(host.show(Map.of(fields, field => (field.name, Value.text("y")))))
  expect station.screen.cell(0) == :character('y') and station.screen.text().is_blank()
}

test "10,000 lines, with a count typed on every page" {
  set_time_limit(120s)
  line: Record = Map.of_pairs([
    ("part", Value.text("P")),
    ("left", :empty),
    ("picked", :number(10)),
    ("note", :empty),
  ])
  var lines = List.filled(10_000, line), desk = showing(lines, none)
  expect desk.host.page() == 1 and desk.host.page_count() == 3334
  desk.press([:tab])
  for page in 1..=3334 {
    expect desk.host.page() == page
    desk.station.type_text("{100 + page % 400}")
    lines[(page - 1) * 3]["picked"] = :number(100 + page % 400)
    expect desk.send(:pf(8)) == :turned(:pf(8))
  }

  expect desk.send(:enter) == :accepted_with_lines(:enter, heading(), lines)
}

test "a problem in each of 10,000 lines" {
  set_time_limit(120s)
  var desk = showing(lines_of(List.filled(999, 501)) + List.filled(9001, Record()), 10_000)
  :rejected(_, problems) = desk.send(:enter) else panic("no line is right")
  expect problems.filter_map(problem => problem.line)
    == [10_000] + List.filled_by(9999, at => at + 1)
}

test "a table of 8,192 rows, whose last page has one line" {
  set_time_limit(120s)
  rows = side * side / 2
  table = Table { first_row: 0, rows, columns: [Column { name: "x", column: 0, width: 1 }] }
  var host = Session.new(Form.new([], [], rows, 2, table)), station = Terminal.new(rows, 2)
  station.receive(host.show(Record(), lines: List.filled(rows + 1, Record())))
  station.type_text("a".repeat(rows))
  expect host.receive(station.send(:pf(8))) == :turned(:pf(8))
  station.receive(host.refresh(Record()))
  station.type_text("b")

  typed: List<Record> =
    (List.filled(rows, Text("a")) + ["b"]).map(text => Map.of_pairs([("x", Value.text(text))]))
  expect host.receive(station.send(:enter)) == :accepted_with_lines(:enter, Record(), typed)
}
