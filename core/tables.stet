// Lays out a form's table, and checks its lines.

part of form

// A field that's repeated on each row of a table.
pub data Column {
  name: Text,
  column: Int,
  width: Int,
  kind: Kind = :text,
  is_protected: Bool = false,
  is_required: Bool = false,
  display: Display = :normal,
}

internal fn Column.on_row(self, row: Int) -> Field {
  Field {
    name: @name,
    row,
    column: @column,
    width: @width,
    kind: @kind,
    is_protected: @is_protected,
    is_required: @is_required,
    display: @display,
  }
}

// Rows of the screen that show a record's lines, a page at a time.
pub data Table { first_row: Int, rows: Int, columns: List<Column> }

fn Table.first_copies(self, heading: Map<Text, Field>) -> Map<Text, Field> fails BadLayout {
  claim never fails :too_narrow(_)
  claim if succeeds {
    @rows >= 1
      and result.size == @columns.size >= 1
      and (every column in @columns {
        result.get(column.name) == column.on_row(@first_row) and not heading.has(column.name)
      })
      and every name, first in result {
        any column in @columns { column.name == name and first == column.on_row(@first_row) }
      }
  }

  if @rows < 1 { fail :no_rows }
  if @columns.is_empty() { fail :no_columns }

  var copies = Map<Text, Field>()
  for column in @columns {
    invariant every name, first in copies {
      any done in @columns { done.name == name and first == done.on_row(@first_row) }
    }

    if heading.has(column.name) or copies.has(column.name) { fail :duplicate_name(column.name) }
    copies[column.name] = column.on_row(@first_row)
  }

  copies
}

fn Plan.place_table(edit self, edit slots: Map<Place, Slot>, columns: Map<Text, Field>, rows: Int)
    fails BadLayout {
  require not columns.is_empty()
  proved require @is_sound(slots) and every place, _ in slots { place.row is none }
  claim @buffer.has_shape_of(old @buffer)
  claim if succeeds { @is_sound(slots) and rows <= @buffer.size() }
  claim if succeeds {
    every place: Place {
      if place.row is some(row) {
        has_copy(slots, place, columns, row < rows)
      } else {
        slots.get(place) == (old slots).get(place)
      }
    }
  }

  claim if fails :too_narrow(name) {
    any _, first in columns { first.name == name and first.takes_no_number() }
  }

  for row in 0..rows {
    invariant @is_sound(slots) and @buffer.has_shape_of(old @buffer)
    invariant row == 0 or every _, first in columns { 0 <= first.row <= @buffer.size() - row }

    for name, first in columns {
      invariant every other, its in columns {
        if _rest.has(other) {
          row == 0 or 0 <= its.row <= @buffer.size() - row
        } else {
          0 <= its.row < @buffer.size() - row
        }
      }

      invariant every place: Place {
        if place.row is some(other) {
          has_copy(
            slots,
            place,
            columns,
            other < row or (other == row and not _rest.has(place.name)),
          )
        } else {
          slots.get(place) == (old slots).get(place)
        }
      }

      @place_field(edit slots, Place { name, row }, Field { ..first, row: first.row + row })
    }
  }
}

// Checks each line as a record is checked, and returns them at their first page.
internal fn Form.paginate(self, take lines: List<Record>) -> Pages fails Problem {
  claim succeeds == @can_list(old lines)
  claim if succeeds { identical(result, Pages.new(old lines, @table_rows)) }

  if @table_rows == 0 and not lines.is_empty() {
    fail Problem { field: "", reason: :no_table, line: 1 }
  }

  for index, line in lines { check_showable(@columns, line, index + 1) }
  Pages.new(lines, @table_rows)
}
