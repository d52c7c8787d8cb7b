// When a refresh may move the cursor.
import blockform { Field, Form, OutOfTurn, Record }
import ./desk { Desk, status }
import ./picking { counts, heading, showing }

test "a refresh with a focus has to wait for its turn" {
  var desk = showing(counts())
  desk.press([:erase_to_end])
  desk.station.type_text("1")
  expect desk.host.refresh(status("Hold"), "picked", 3) fails OutOfTurn {}

  desk.station.type_text("2")
  reply = desk.station.send(:enter)
  expect desk.host.refresh(status("x".repeat(29)), "picked", 3) fails OutOfTurn {}
  expect desk.host.receive(reply) == :accepted_with_lines(:enter, heading(), counts(12))

  desk.refresh(Record(), "picked", 3)
  expect desk.cursor() == (4, 11)
}

test "a focus that's wrong is out of turn too" {
  var desk = showing()
  expect desk.host.refresh(Record(), "picked") fails OutOfTurn {}
  expect desk.host.refresh(Record(), line: 1) fails OutOfTurn {}
  expect desk.host.refresh(Record(), "picked", each(0, 4, 8)) fails OutOfTurn {}
}

test "without a table, only a first message or an answer may have a focus" {
  first = Field { name: "first", row: 0, column: 1, width: 2 }
  var desk = Desk.new(Form.new([first, Field { ..first, name: "second", row: 1 }], [], 6, 30))
  desk.refresh(Record(), "second")
  expect desk.cursor() == (1, 1)
  expect desk.host.refresh(Record(), "first") fails OutOfTurn {}

  expect desk.ask(:pa(1)) == :interrupted(:pa(1))
  desk.refresh(Record(), "first")
  expect desk.cursor() == (0, 1)
}
