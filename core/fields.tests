const note = Field { name: "note", row: 0, column: 1, width: 4 }
const count = Field { ..note, name: "count", kind: :number(-5, 500), is_required: true }

test "a value has to be of the field's kind, and fit in it" {
  expect note.misfit(each(Value.empty, :text(""), :text("éééé"))) is none
  expect note.misfit(:text("abcde")) == :too_long
  expect note.misfit(:text(each("a\nb", "€"))) == :unprintable
  expect note.misfit(:number(1)) == :not_text and count.misfit(:text("1")) == :not_a_number
}

test "a number's sign takes a cell" {
  expect count.misfit(:number(each(9999, -999))) is none
  expect count.misfit(:number(each(10_000, -1000, Int.min_value()))) == :too_long
}

test "a range includes both of its ends" {
  expect count.fault(:number(each(-5, 0, 500))) is none
  expect count.fault(:number(each(-6, 501))) == :out_of_range(-5, 500)
}

test "spaces don't fill a required field" {
  required = Field { ..note, is_required: true }
  blank = each(Value.empty, :text(""), :text("  "))
  expect required.fault(blank) == :missing and note.fault(blank) is none
}

test "text keeps its spaces, apart from those at the end" {
  expect note.parse(" a b ") == :text(" a b")
  expect each(note, count).parse(each("", "   ")) == :empty
}

test "a number may have a sign, zeros and spaces around it" {
  expect count.parse(each("7", "007", " 7 ", "+7")) == :number(7)
  expect count.parse("-3") == :number(-3)
}

test "anything else isn't a number" {
  expect count.parse(each("-", "1.5", "1 2", "1-", "--1", "x", "1_0")) fails :not_a_number
  expect count.parse("9".repeat(30) + each("x", ".5", "-")) fails :not_a_number
}

test "a number that's too large for an Int is out of range" {
  expect count.parse(each("", "-", "+") + "9".repeat(30)) fails :out_of_range(-5, 500)
}
