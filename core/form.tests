import ./sketch { bytes_of, sketch_of }

fn field(name: Str, column: Int, width: Int) -> Field { Field { name, row: 0, column, width } }

fn line(named: [Field], labels: [Label] = []) -> Form { Form.new(named, labels, 1, 12) }

test "a field has an attribute before it, and a filler after it" {
  form = line([field("a", 5, 3)], [Label { row: 0, column: 1, text: "No" }])
  expect sketch_of(form.render(Record())) == "|No|[^___|___"
  expect form.address_of("a") == 5 and form.address_of("b") is none
}

test "neighbors share an attribute cell, in whichever order they're given" {
  (a, b) = (field("a", 1, 2), Field { ..field("b", 4, 2), kind: :number(0, 9) })
  expect sketch_of(line(each([a, b], [b, a])).render(Record())) == "[^__#__|_____"
}

test "a field and its attribute may wrap around the end" {
  record: Record = Map.of_pairs([("a", Value.text("wxyz"))])
  expect sketch_of(line([field("a", 10, 4)]).render(record)) == "yz|______[^wx"
  expect sketch_of(line([field("a", 0, 4)]).render(record)) == "^wxyz|______["
  expect sketch_of(line([field("a", 10, 11)]).render(record)) == "yz_______[^wx"
}

test "a form with no fields can't be typed on" {
  expect sketch_of(line([]).render(Record())) == "^|___________"
}

test "fields can't overlap each other's cells or attributes" {
  other = each(field("b", 7, 1), field("b", 2, 2), field("b", 5, 1), field("b", 11, 5))
  expect line([field("a", 4, 3), other]) fails BadLayout.overlap("a", "b")
  expect line(
    [field("a", 4, 3)],
    [Label { row: 0, column: 1, text: "Name" }],
  ) fails BadLayout.overlap("a", "Name")
}

test "other mistakes in a layout" {
  expect line([field("a", each(-1, 12), 1)]) fails BadLayout.off_screen("a")
  expect line([field("a", 1, each(0, -1, 12, Int.max_value()))]) fails BadLayout.bad_width("a")
  expect line([numeric(1, 9, 0)]) fails BadLayout.bad_width("a")
  expect line([field("a", 1, 1), field("a", 5, 1)]) fails BadLayout.duplicate_name("a")
  expect line([Field { ..field("a", 1, 1), kind: :number(1, 0) }]) fails BadLayout.empty_range("a")
  expect line([], [Label { row: 0, column: 1, text: "€" }]) fails Unprintable { .. }
}

fn numeric(low: Int, high: Int, width: Int) -> Field {
  Field { ..field("a", 1, width), kind: :number(low, high) }
}

test "a field is refused if it's too narrow for every number in its range" {
  narrow = each(numeric(1000, 9999, 3), numeric(-99, -10, 2), numeric(-9, -1, 1))
  asked = Field { ..narrow, is_required: each(true, false), is_protected: each(true, false) }
  expect line([asked]) fails BadLayout.too_narrow("a")
}

test "a field may be too narrow for just some of its range" {
  allowed = each(
    numeric(1000, 9999, 4),
    numeric(-99, -10, 3),
    numeric(1, 500, 2),
    numeric(-99, -9, 2),
    numeric(-500, 500, 1),
  )
  expect line([allowed]).address_of("a") == 1
}

test "a range may reach the ends of Int" {
  (least, most) = (Int.min_value(), Int.max_value())
  expect line([numeric(least, most, 1)]).address_of("a") == 1
  expect line([
    each(numeric(least, least, 11), numeric(most, most, 11)),
  ]) fails BadLayout.too_narrow("a")
}

fn counts() -> Form {
  input = Field { ..field("input", 5, 3), kind: :number(1, 9) }
  line([input, Field { ..input, name: "output", column: 1, is_protected: true }])
}

fn drawn(name: Str, value: Value) -> Text {
  sketch_of(counts().render(Map.of_pairs([(name, value)])))
}

test "a value that doesn't fit is refused" {
  expect drawn("input", :number(1000)) fails Problem {
    field: "input",
    reason: :too_long,
    line: none,
  }

  expect drawn("input", :text("1")) fails Problem {
    field: "input",
    reason: :not_a_number,
    line: none,
  }

  expect drawn("imput", :empty) fails Problem { field: "imput", reason: :unknown_field, line: none }
}

test "a value that's out of range is only shown where the operator can correct it" {
  expect drawn("input", :number(-12)) == "|___#^-12|___"
  expect drawn("output", :number(3)) == "|3__#^___|___"
  expect drawn("output", :number(12)) fails Problem {
    field: "output",
    reason: :out_of_range(1, 9),
    line: none,
  }
}

// The fields start at addresses 1, 5 and 9.
fn order_form() -> Form {
  line([
    Field { ..field("job", 1, 3), is_protected: true },
    Field { ..field("count", 5, 3), kind: :number(1, 500), is_required: true },
    field("note", 9, 3),
  ])
}

fn order(count: Value, note: Value) -> Record {
  Map.of_pairs([("job", Value.text("J1")), ("count", count), ("note", note)])
}

fn answered(hex: Str, earlier: Record = order(:number(12), :text("ok "))) -> Record {
  bytes = bytes_of(hex)
  order_form().read(earlier, Reply.parse(bytes, 16))
}

test "an untouched field keeps its value exactly" {
  expect answered("7d4040") == order(:number(12), :text("ok "))
  expect answered("7d4040 1140c5 f7") == order(:number(7), :text("ok "))
}

test "a field that was erased or filled with spaces is empty" {
  expect answered("7d4040 1140c9" + each("", "404040")) == order(:number(12), :empty)
}

test "the record has every field, even those that the earlier one left out" {
  expect answered("7d4040 1140c5 f7", Record()).values() == [:empty, :number(7), :empty]
}

test "all the problems are reported, in the form's order" {
  expect answered("7d4040 1140c9 1c 1140c5") fails Rejected {
    problems: [
      Problem { field: "count", reason: :missing, line: none },
      Problem { field: "note", reason: :unprintable, line: none },
    ],
  }
}

test "an untouched field is checked too" {
  expect answered("7d4040", order(:number(0), :empty)) fails Rejected {
    problems: [Problem { field: "count", reason: :out_of_range(1, 500), line: none }],
  }

  expect answered("7d4040", Map.of_pairs([("cuont", Value.empty)])) fails Problem {
    field: "cuont",
    reason: :unknown_field,
    line: none,
  }
}

test "a reply that this form couldn't have caused is refused" {
  expect answered("7d4040 1140c1 c1") fails Mismatch.not_an_input(1)
  expect answered("7d4040 1140c6 f1") fails Mismatch.not_an_input(6)
  expect answered("7d4040 11404f f1") fails Mismatch.not_an_input(15)
  expect answered("7d4040 1140c5 f1 1140c5 f2") fails Mismatch.repeated(5)
  expect answered("7d4040 1140c5 f0f0f0f1") fails Mismatch.overfull(5)
  expect answered(each("6c", "6d", "7d4040 c1")) fails Mismatch.no_fields
}

test "a field may only have codes that a key stores" {
  for code in 0..256 {
    if code == 0x11 { continue }  // It would start another field.
    for text in ["{code.hex(2)}", "f1 {code.hex(2)} f1", "1c {code.hex(2)}"] {
      for address in ["40c5", "40c9"] {
        is_refused = {
          _ = answered("7d4040 11 {address} {text}")
          false
        } catch e {
          e is Mismatch(_)
        }

        expect is_refused == (code is not 0x40..=0xfe | 0x1c | 0x1e)
      }
    }
  }

  expect answered("7d4040 1140c9 c1" + each("1c", "1e")) fails Rejected {
    problems: [Problem { field: "note", reason: :unprintable, line: none }],
  }
}

type Start = Int where 0 <= it < 12
type Width = Int where 1 <= it <= 4

// The claims would hold of a `Form.new` that refused every layout, and don't cover a label's text.
test "a layout is accepted just when nothing overlaps" (
  places: [(Start, Width); 3],
  field_count: Width,
) {
  var named = List<Field>(), labels = List<Label>(), taken = List<Int>()
  for index, (column, width) in places {
    taken.append(List.filled_by(width + 1, step => (column + 11 + step) % 12))
    if index + 1 < field_count {
      named.push(field("f{index}", column, width))
    } else {
      labels.push(Label { row: 0, column, text: "é" + "{index}xy".first_bytes(width - 1) })
    }
  }

  if Set.of(taken).size < taken.size {
    expect line(named, labels) fails BadLayout.overlap(_, _)
    return
  }

  shown = line(named, labels).render(Record())
  for label in labels {
    for step, character in label.text.char_list() {
      expect shown.cell((label.column + step) % 12) == :character(character)
    }
  }
}
