// A pick list, and the operator's desk, for the tests of tables.
import blockform { Column, Field, Form, Label, Record, Table, Value }

pub const pick_table = Table {
  first_row: 2,
  rows: 3,
  columns: [
    Column { name: "part", column: 1, width: 4, is_protected: true },
    Column { name: "left", column: 6, width: 3, kind: :number(0, 999), is_protected: true },
    Column { name: "picked", column: 11, width: 3, kind: :number(0, 500), is_required: true },
    Column { name: "note", column: 18, width: 8 },
  ],
}

pub fn pick_form(table: Table? = pick_table) -> Form {
  fields = [
    Field { name: "order", row: 0, column: 1, width: 6, is_protected: true },
    Field { name: "picker", row: 0, column: 11, width: 4, is_required: true },
    Field { name: "status", row: 5, column: 1, width: 28, is_protected: true },
  ]

  Form.new(fields, [Label { row: 1, column: 1, text: "Part Left Picked Note" }], 6, 30, table)
}

pub fn heading(picker: Str = "Al") -> Record {
  Map.of_pairs([("order", Value.text("K1")), ("picker", :text(picker)), ("status", :empty)])
}
