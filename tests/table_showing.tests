// Showing a record with its lines.
import blockform { Attention, Problem, Reason, Record, Value }
import ./desk { Desk }
import ./picking { form_hiding, heading, lines_of, order_lines, pick_form, showing, table_of }

test "lines fill the pages in order, from page 1" {
  desk = showing(line: none)
  expect desk.host.page() == 1 and desk.host.page_count() == 3
  expect desk.row(0) == "K1 Al" and table_of(desk) == ["P1 10", "P2 20 Rush", "P3 30"]
  expect desk.cursor() == (0, 11) and not desk.has_flags()
}

fn page_count(line_count: Int) -> Int {
  showing(lines_of(List.filled(line_count, 1)), none).host.page_count()
}

test page_count {
  0 => 1
  1 => 1
  3 => 1
  4 => 2
  6 => 2
}

test "it opens at the focus's page" {
  desk = showing(line: 5)
  expect desk.host.page() == 2 and table_of(desk) == ["P4 40", "P5 50", "P6 60"]
  expect desk.cursor() == (3, 11)
}

test "rows past the last line are blank and protected" {
  var desk = showing(line: 7)
  expect table_of(desk) == ["P7 70", "", ""]
  desk.station.press(:down)
  expect desk.station.type_text("1") fails :protected
  desk.station.press(:tab)
  expect desk.cursor() == (0, 11)
}

test "every line is checked first, and one that's refused doesn't use up the answer" {
  (name, value, reason) = each(
    ("note", Value.text("123456789"), Reason.too_long),
    ("left", Value.number(-1), Reason.out_of_range(0, 999)),
    ("picked", Value.text("x"), Reason.not_a_number),
    ("picker", Value.empty, Reason.unknown_field),
  )

  var desk = Desk.new(pick_form()), lines = order_lines()
  lines[6][name] = value
  expect desk.host.show(heading(), lines: lines) fails Problem { field: name, reason, line: 7 }
  desk.show(heading(), lines: order_lines())
  expect table_of(desk) == ["P1 10", "P2 20 Rush", "P3 30"]
}

test "a focus has to be a field, or a column in a line that exists" {
  var desk = Desk.new(pick_form())
  lines = order_lines()
  line = each(0, 8, Int.min_value(), Int.max_value())
  expect desk.host.show(heading(), "note", line, lines) fails Problem {
    field: "note",
    reason: :unknown_line,
    line,
  }

  expect desk.host.show(heading(), "note", none, lines) fails Problem {
    field: "note",
    reason: :unknown_field,
    line: none,
  }

  expect desk.host.show(heading(), "picker", 1, lines) fails Problem {
    field: "picker",
    reason: :unknown_field,
    line: 1,
  }

  expect desk.host.show(heading(), none, 1, lines) fails Problem {
    field: "",
    reason: :unknown_field,
    line: 1,
  }
}

test "a form with no table has one page, and refuses lines" {
  var desk = Desk.new(pick_form(none))
  expect desk.host.show(heading(), lines: [Record()]) fails Problem {
    field: "",
    reason: :no_table,
    line: 1,
  }

  expect desk.host.page() == 1 and desk.host.page_count() == 1
}

test "a refresh's focus has to be on the page, which a repaint keeps" {
  var desk = showing(line: 5)
  key = each(Attention.pa(1), :clear)
  expect desk.ask(key) == :interrupted(key)

  line = each(3, 7)
  expect desk.host.refresh(Record(), "note", line) fails Problem {
    field: "note",
    reason: :off_page,
    line,
  }

  desk.refresh(Record(), "note", 6)
  expect table_of(desk) == ["P4 40", "P5 50", "P6 60"] and desk.cursor() == (4, 18)
}

test "a hidden column is hidden on every row" {
  desk = showing(line: none, form: form_hiding(["picked"]))
  expect table_of(desk) == ["P1", "P2 Rush", "P3"]
}
