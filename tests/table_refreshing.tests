// Changing a protected column while the operator works.
import blockform { Problem, Reason, Value }
import ./desk { in_column, status }
import ./picking { showing, table_of }

test "a protected column changes in any line, and the typing stays" {
  var desk = showing()
  desk.station.type_text("11")
  desk.refresh(lines: in_column("left", [(2, 5), (7, 9)]))
  expect table_of(desk) == ["P1 11", "P2 5 20 Rush", "P3 30"]
  expect desk.station.screen.is_modified(71) and desk.cursor() == (2, 13)
}

test "a repaint has a column's latest value" {
  var desk = showing(line: 7)
  desk.refresh(lines: in_column("left", [(7, 9)]))
  expect desk.ask(:clear) == :interrupted(:clear)
  desk.refresh()
  expect table_of(desk) == ["P7 9 70", "", ""]
}

test "a refresh with one bad value changes nothing, on the screen or not" {
  (line, name, value, reason) = each(
    (1, "picked", Value.number(1), Reason.not_protected),
    (7, "note", Value.empty, Reason.not_protected),
    (8, "left", Value.number(1), Reason.unknown_line),
    (0, "left", Value.number(1), Reason.unknown_line),
    (7, "left", Value.number(-1), Reason.out_of_range(0, 999)),
    (7, "part", Value.text("12345"), Reason.too_long),
    (7, "status", Value.empty, Reason.unknown_field),
  )

  var desk = showing(), lines = in_column("left", [(2, 5)])
  lines[(line, name)] = value
  expect desk.host.refresh(status("New"), lines: lines) fails Problem { field: name, reason, line }
  desk.refresh()
  expect desk.station.screen == showing().station.screen
}
