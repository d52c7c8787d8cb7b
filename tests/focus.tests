// When a refresh may move the cursor. The numbered test is the owner's case.
import blockform { Field, Form, OutOfTurn, Record, Value }
import ./picking { heading, lines_of, new_desk, showing }

fn status(text: Str) -> Record { Map.of_pairs([("status", Value.text(text))]) }

test "5: a refresh with a focus has to wait for its turn" {
  var desk = showing(lines_of([10, 20, 30, 40, 50, 60, 70]))
  desk.press([:erase_to_end])
  desk.station.type_text("1")
  expect desk.host.refresh(status("Hold"), "picked", 3) fails OutOfTurn {}

  desk.station.type_text("2")
  reply = desk.station.send(:enter)
  expect desk.host.refresh(status("x".repeat(29)), "picked", 3) fails OutOfTurn {}
  expect desk.host.receive(reply)
    == :accepted_with_lines(:enter, heading(), lines_of([12, 20, 30, 40, 50, 60, 70]))

  desk.station.receive(desk.host.refresh(Record(), "picked", 3))
  expect desk.cursor() == (4, 11)
}

test "a focus that's wrong is out of turn too" {
  var desk = showing()
  expect desk.host.refresh(Record(), "picked") fails OutOfTurn {}
  expect desk.host.refresh(Record(), line: 1) fails OutOfTurn {}
  expect desk.host.refresh(Record(), "picked", each(0, 4, 8)) fails OutOfTurn {}
}

test "without a table, only a first message or an answer may have a focus" {
  first = Field { name: "first", row: 0, column: 1, width: 2 }
  var desk = new_desk(Form.new([first, Field { ..first, name: "second", row: 1 }], [], 6, 30))
  desk.station.receive(desk.host.refresh(Record(), "second"))
  expect desk.cursor() == (1, 1)
  expect desk.host.refresh(Record(), "first") fails OutOfTurn {}

  expect desk.host.receive(desk.station.send(:pa(1))) == :interrupted(:pa(1))
  desk.station.receive(desk.host.refresh(Record(), "first"))
  expect desk.cursor() == (0, 1)
}
