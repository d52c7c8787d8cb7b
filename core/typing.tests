import ./sketch { screen_of, sketch_of }

fn edited(sketch: Str, change: Edit) -> Text {
  var buffer = screen_of(sketch)
  edit_field(edit buffer, change)
  sketch_of(buffer)
}

test "typing flags its own field, and no other" {
  expect edited("[a^b[cd", :overwrite('X')) == "[!a^X[cd"
  expect edited("^b]c[a", :overwrite('X')) == "^X]c[!a"
}

test "an attribute or a protected cell takes no edit" {
  change = each(Edit.overwrite('X'), :insert('X'), :delete, :erase)
  expect edited(each("^[a", "]^a[b", "^a[b]c", "[a^]"), change) fails :protected
}

test "a numeric field takes digits, a minus and a point" {
  expect edited("#^_", :overwrite(each('0', '9', '-', '.'))).starts_with("#!")
  expect edited("#^_", each(Edit.overwrite('x'), :insert(' '))) fails :not_numeric
}

test "a control character can't be typed" {
  expect edited("[^_", :overwrite(each('\0', '\u{11}', '\u{1d}', '€'))) fails :unprintable
}

test "an insert pushes characters into the next null" {
  expect edited("[^ab_c_]", :insert('X')) == "[!^Xabc_]"
  expect edited("c_][^ab", :insert('X')) == "bc][!^Xa"
  expect edited("[_^ab]_", :insert('X')) fails :field_full
}

test "a delete pulls in the rest of the field" {
  expect edited("[a^bc]d", :delete) == "[!a^c_]d"
  expect edited("cd]e[^ab", :delete) == "d_]e[!^bc"
}

test "an erase stops at the next attribute" {
  expect edited("cd[e[a^b", :erase) == "__[e[!a^_"
  expect edited("a[b^c", :erase) == "_[!b^_"
}

test "a screen with no fields is edited as far as its end" {
  expect edited("a^bc", :erase) == "a^__"
  expect edited("a^bc", :delete) == "a^c_"
  expect edited("_^bc", :insert('X')) fails :field_full
}

test "erasing all input flags the fields that lost something" {
  var buffer = screen_of("^b]c[_#1[!_[a")
  erase_input(edit buffer)
  expect sketch_of(buffer) == "^_]c[_#!_[!_[!_"
}
