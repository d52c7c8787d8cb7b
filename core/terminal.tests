import ./sketch { bytes_of, screen_of, sketch_of }

fn pressed(sketch: Str, keys: [Keystroke], rows: Int = 1) -> Text {
  var station = Terminal { screen: screen_of(sketch, rows) }
  for key in keys { station.press(key) }
  sketch_of(station.screen)
}

test "a full field sends the cursor past the attributes after it" {
  expect pressed("[^_[[_", [:character('A')]) == "[!A[[^_"
  expect pressed("[^_]x[_", [:character('A')]) == "[!A]^x[_"
  expect pressed("[^_|x[_", [:character('A')]) == "[!A|x[^_"
  expect pressed("[^_", [:character('A')]) == "[!^A"
}

test "text is typed around the end of the screen" {
  var station = Terminal { screen: screen_of("__]x[^__") }
  expect station.type_text("abcde") fails :protected
  expect sketch_of(station.screen) == "cd]^x[!ab"
}

test "the tab keys visit input fields that have cells" {
  expect pressed("[^a[]b#c", [:tab]) == "[a[]b#^c"
  expect pressed("a]^b[", [:tab]) == "^a]b["
  expect pressed("[ab[c^d", [:back_tab]) == "[ab[^cd"
  expect pressed("[^ab[cd", [:back_tab]) == "[ab[^cd"
  expect pressed("]a[b[^c", [:home]) == "]a[^b[c"
  expect pressed("]a^b", [each(Keystroke.tab, :back_tab, :home)]) == "^]ab"
}

test "the arrows wrap" {
  expect pressed("^abcdef", [:left], rows: 3) == "abcde^f"
  expect pressed("abcde^f", [:right], rows: 3) == "^abcdef"
  expect pressed("a^bcdef", [:up], rows: 3) == "abcde^f"
  expect pressed("abcd^ef", [:down], rows: 3) == "^abcdef"
}

test "insert mode lasts until it's toggled, or a reply is sent" {
  expect pressed("[^ab_", [:toggle_insert, :character('X'), :toggle_insert, :character('Y')])
    == "[!XY^b"

  var station = Terminal.new()
  station.press(:toggle_insert)
  _ = station.send(:enter)
  expect not station.is_inserting
}

test "the keyboard is locked from a reply until a message that unlocks it" {
  var station = Terminal { screen: screen_of("[^_") }
  station.type_text("A")
  expect station.send(:enter) == bytes_of("7d 40c1 1140c1 c1")
  expect station.type_text("B") fails :locked
  expect station.send(:enter) fails :locked
  station.receive(bytes_of("f140"))
  expect station.is_locked
  station.receive(bytes_of("f1c2"))
  station.type_text("B")
  expect sketch_of(station.screen) == "[!^B"
}

test "a damaged message changes nothing" {
  var station = Terminal { screen: screen_of("[!^a") }
  _ = station.send(:enter)
  expect station.receive(bytes_of("f5c3 c1 11")) fails :truncated
  expect sketch_of(station.screen) == "[!^a" and station.is_locked
}

test "Clear blanks the screen" {
  var station = Terminal { screen: screen_of("]a[!^b") }
  expect station.send(:clear) == [0x6d] and sketch_of(station.screen) == "^____"
}
