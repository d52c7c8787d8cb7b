import ./sketch { screen_of, sketch_of }

test "a screen has from 1 to 16,384 cells" {
  expect Screen.new().size() == 1920 and Screen.new().rows() == 24
  expect Screen.new(1, 1).size() == 1 and Screen.new(128, 128).size() == 16_384
  expect Screen.new(each(0, -1, 129, Int.max_value()), 128) fails BadSize { .. }
  expect Screen.new(-2, -2) fails BadSize { .. }
}

test "addresses run along the rows" {
  blank = Screen.new()
  expect blank.address(1, 0) == 80 and blank.address(23, 79) == 1919
  expect blank.address(24, 0) is none and blank.address(0, 80) is none
  expect blank.address(1, -1) is none and blank.address(Int.max_value(), 0) is none
}

test "a cell holds the attribute that it was given" (attribute: Attribute) {
  var drawn = Screen.new(1, 2)
  drawn.set(1, :attribute(attribute))
  expect drawn.cell(1) == :attribute(attribute) and not drawn.is_modified(0)
  drawn.mark_modified(0)
  expect drawn.cell(1) == :attribute(attribute) and drawn.is_modified(0)
}

test "a character that the station lacks is refused" {
  var drawn = screen_of("^é")
  expect drawn.set(0, :character('€')) fails Unprintable { character: '€' }
  expect sketch_of(drawn) == "^é"
}

test "a field runs to the next attribute, even around the end" {
  drawn = screen_of("cd]x[!ab")
  expect List.filled_by(7, address => drawn.attribute_address(address) else -1)
    == [4, 4, 2, 2, 4, 4, 4]

  expect drawn.is_modified(0) and not drawn.is_modified(3)
  expect screen_of("abc").attribute_address(1) is none
}

test "the operator sees neither attributes nor hidden fields" {
  expect screen_of("34]Pin_[a*12", rows: 2).text() == "   Pin\n  a\n"
}
