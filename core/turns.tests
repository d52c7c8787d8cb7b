import ./fields { Field, Value }

// The claims are about a line that exists, and over which a record gets through.
test "a reply that crosses a refresh is read, and then it's the host's turn" {
  form = Form.new([Field { name: "note", row: 0, column: 1, width: 3 }], [], 1, 5)
  var line = Line.new(form, Terminal.new(1, 5), Record())
  line.press(:character('x'))
  line.refresh(Record(), none)
  line.send(:enter)
  line.deliver()
  expect line.read() == :accepted(:enter, Map.of_pairs([("note", Value.text("x"))]))

  line.show(Record(), none)
  expect line.press(:character('y')) fails :locked
  line.deliver()
  expect not line.station.is_locked and line.read() is none
}
