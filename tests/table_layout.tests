// Where a table may go, and what a form with one does when it has no lines.
import blockform { BadLayout, Column, Field, Form, Mismatch, Record, Reply, Table }
import ./picking { heading, pick_form, pick_table }

fn with_column(column: Column) -> Table {
  Table { ..pick_table, columns: pick_table.columns + [column] }
}

const extra = Column { name: "bin", column: 27, width: 2 }

test "a table needs a row and a column" {
  expect pick_form(Table { ..pick_table, rows: each(0, -1) }) fails BadLayout.no_rows
  expect pick_form(Table { ..pick_table, columns: [] }) fails BadLayout.no_columns
}

test "a column can't share its name with a field or another column" {
  name = each("picker", "note")
  expect pick_form(with_column(Column { ..extra, name })) fails BadLayout.duplicate_name(name)
}

test "each copy of a column is placed and checked like any field" {
  rows = each(4, Int.max_value())
  expect pick_form(Table { ..pick_table, rows }) fails BadLayout.overlap("status", "part")
  expect pick_form(Table { ..pick_table, first_row: 1 }) fails BadLayout.overlap("part", _)
  expect pick_form(with_column(Column { ..extra, width: 4 })) fails BadLayout.overlap("bin", "part")
  expect pick_form(with_column(Column { ..extra, width: 0 })) fails BadLayout.bad_width("bin")
  expect pick_form(with_column(Column {
    ..extra,
    kind: :number(1, 0),
  })) fails BadLayout.empty_range("bin")

  expect pick_form(with_column(Column {
    ..extra,
    kind: :number(100, 200),
  })) fails BadLayout.too_narrow("bin")
}

test "every row has to be on the screen" {
  first_row = each(-1, 4, Int.min_value(), Int.max_value())
  table = Table { first_row, rows: each(3, Int.max_value()), columns: [extra] }
  expect Form.new([], [], 6, 30, table) fails BadLayout.off_screen("bin")
}

test "a row with no line is blank and protected, and the cursor starts elsewhere" {
  below = Field { name: "total", row: 1, column: 1, width: 3 }
  form = Form.new([below], [], 2, 30, Table { first_row: 0, rows: 1, columns: [extra] })
  drawn = form.render(Record())
  expect drawn.cell(26) is :attribute(attribute) and attribute.is_protected
  expect drawn.text() == "\n\n" and drawn.cursor == 31
}

test "a record with no lines is read as its heading" {
  untouched: List<u8> = [0x7d, 0x40, 0x40]
  expect pick_form().read(heading(), Reply.parse(untouched, 180)) == heading()

  forged = untouched + [0x11, 0, 71, 0xf5]
  expect pick_form().read(heading(), Reply.parse(forged, 180)) fails Mismatch.not_an_input(71)
}
