import ./fields { Field, Value }

// The claims are about a link that exists, and over which a record gets through.
test "a reply that crosses a refresh is read, and then it's the host's turn" {
  form = Form.new([Field { name: "note", row: 0, column: 1, width: 3 }], [], 1, 5)
  var link = Link.new(form, Terminal.new(1, 5), Record())
  link.press(:character('x'))
  link.refresh(Record(), none)
  link.send(:enter)
  link.deliver()
  expect link.read() == :accepted(:enter, Map.of_pairs([("note", Value.text("x"))]))

  link.show(Record(), none)
  expect link.press(:character('y')) fails :locked
  link.deliver()
  expect not link.station.is_locked and link.read() is none
}
