// The pick list that most tests show: an order and its lines, three to a page, on a 6x30 screen.
import blockform { Column, Field, Form, Label, Record, Table, Value }
import ./desk { Desk }

pub const pick_table = Table {
  first_row: 2,
  rows: 3,
  columns: [
    Column { name: "part", column: 1, width: 4, is_protected: true },
    Column { name: "left", column: 6, width: 3, kind: :number(0, 999), is_protected: true },
    Column { name: "picked", column: 11, width: 3, kind: :number(0, 500), is_required: true },
    Column { name: "note", column: 18, width: 8 },
  ],
}

pub fn pick_form(table: Table? = pick_table) -> Form {
  fields = [
    Field { name: "order", row: 0, column: 1, width: 6, is_protected: true },
    Field { name: "picker", row: 0, column: 11, width: 4, is_required: true },
    Field { name: "status", row: 5, column: 1, width: 28, is_protected: true },
  ]

  Form.new(fields, [Label { row: 1, column: 1, text: "Part Left Picked Note" }], 6, 30, table)
}

// The same form, with these columns hidden.
pub fn form_hiding(names: [Str]) -> Form {
  columns = pick_table.columns.map(column => {
    Column { ..column, display: if names.has(column.name) { :hidden } else { :normal } }
  })

  pick_form(Table { ..pick_table, columns })
}

pub fn heading(picker: Str = "Al") -> Record {
  Map.of_pairs([("order", Value.text("K1")), ("picker", :text(picker)), ("status", :empty)])
}

// Lines P1, P2 and so on, which have these counts picked and nothing else.
pub fn lines_of(counts: [Int]) -> List<Record> {
  List.filled_by(counts.size, index => {
    Map.of_pairs([
      ("part", Value.text("P{index + 1}")),
      ("left", :empty),
      ("picked", :number(counts[index])),
      ("note", :empty),
    ])
  })
}

// The usual seven lines.
pub fn counts(first: Int = 10) -> List<Record> { lines_of([first, 20, 30, 40, 50, 60, 70]) }

// Lines with a note in the second.
pub fn order_lines(counts: [Int] = [10, 20, 30, 40, 50, 60, 70]) -> List<Record> {
  var lines = lines_of(counts)
  lines[1]["note"] = :text("Rush")
  lines
}

// The focus is on `picked` in the line, if there is one.
pub fn showing(
  lines: List<Record> = order_lines(),
  line: Int? = 1,
  form: Form = pick_form(),
) -> Desk {
  var desk = Desk.new(form)
  focus: Str? = if line is none { none } else { "picked" }
  desk.show(heading(), focus, line, lines)
  desk
}

// The words on each of the table's rows.
pub fn table_of(desk: Desk) -> List<Text> { [desk.row(2), desk.row(3), desk.row(4)] }
