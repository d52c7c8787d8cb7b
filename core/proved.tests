import ./fields { Field }
import ./form { Column, Table }

// The claims are about a conversation that exists, and in which a record gets through.
test "an erased field is empty, and an untouched one keeps its value" {
  first = Field { name: "first", row: 0, column: 1, width: 3 }
  form = Form.new([first, Field { ..first, name: "second", column: 5 }], [], 1, 9)
  var talk = Conversation.new(form, Terminal.new(1, 9)) else panic("the sizes agree")
  talk.show(Map.of_pairs([("first", Value.text("a")), ("second", :text("b"))]), none)
  talk.press(:character('x'))
  expect talk.damage(:enter, [0x7d])
  talk.refresh(Record(), "second")
  talk.press(:erase_to_end)
  expect talk.send(:enter)
    == :accepted(:enter, Map.of_pairs([("first", Value.text("a")), ("second", :empty)]))
}

test "typing stays with its line through a turn" {
  table = Table { first_row: 0, rows: 1, columns: [Column { name: "x", column: 1, width: 3 }] }
  form = Form.new([], [], 1, 9, table)
  var talk = Conversation.new(form, Terminal.new(1, 9)) else panic("the sizes agree")
  talk.show(Record(), none, lines: [Record(), Record()])
  talk.press(:character('a'))
  expect talk.send(:pf(8)) == :turned(:pf(8))
  talk.refresh(Record(), none)
  lines: List<Record> = [Map.of_pairs([("x", Value.text("a"))]), Map.of_pairs([("x", Value.empty)])]
  expect talk.send(:enter) == :accepted_with_lines(:enter, Record(), lines)
}

test "a field is bright from its rejection until it's accepted" {
  form = Form.new([Field { name: "x", row: 0, column: 1, width: 3, is_required: true }], [], 1, 9)
  var talk = Conversation.new(form, Terminal.new(1, 9)) else panic("the sizes agree")
  talk.show(Record(), none)
  for is_bright in [true, false] {
    expect (talk.send(:enter) is :rejected(_, _)) == is_bright
    talk.refresh(Record(), none)
    talk.press(:character('a'))
    expect talk.station.screen.cell(0) is :attribute(attribute)
      and (attribute.display is :bright) == is_bright
  }
}
