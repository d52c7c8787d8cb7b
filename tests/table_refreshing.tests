// Changing a protected column while the operator works.
import blockform { LineValues, Problem, Reason, Record, Value }
import ./picking { showing }

fn left(line: Int, count: Int) -> ((Int, Text), Value) { ((line, "left"), :number(count)) }

test "a protected column changes in any line, and the typing stays" {
  var desk = showing()
  desk.station.type_text("11")
  desk.station.receive(desk.host.refresh(Record(), lines: Map.of_pairs([left(2, 5), left(7, 9)])))
  expect desk.table() == ["P1 11", "P2 5 20 Rush", "P3 30"]
  expect desk.station.screen.is_modified(71) and desk.cursor() == (2, 13)
}

test "a repaint has a column's latest value" {
  var desk = showing(line: 7)
  desk.station.receive(desk.host.refresh(Record(), lines: Map.of_pairs([left(7, 9)])))
  expect desk.host.receive(desk.station.send(:clear)) == :interrupted(:clear)
  desk.refresh()
  expect desk.table() == ["P7 9 70", "", ""]
}

test "a refresh with one bad value changes nothing, on the screen or not" {
  (line, name, value, reason) = each(
    (1, "picked", Value.number(1), Reason.not_protected),
    (7, "note", Value.empty, Reason.not_protected),
    (8, "left", Value.number(1), Reason.unknown_line),
    (0, "left", Value.number(1), Reason.unknown_line),
    (7, "left", Value.number(-1), Reason.out_of_range(0, 999)),
    (7, "part", Value.text("12345"), Reason.too_long),
    (7, "status", Value.empty, Reason.unknown_field),
  )

  var desk = showing()
  lines: LineValues = Map.of_pairs([left(2, 5), ((line, Text(name)), value)])
  status: Record = Map.of_pairs([("status", Value.text("New"))])
  expect desk.host.refresh(status, lines: lines) fails Problem { field: name, reason, line }
  desk.refresh()
  expect desk.station.screen == showing().station.screen
}
