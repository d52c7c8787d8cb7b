// Replies that lack a field which has come back before.
import blockform { Field, Form, Mismatch, Outcome, Record }
import ./desk { Desk, faults, status }
import ./picking { counts, heading, showing, table_of }

fn accepted(first: Int) -> Outcome { :accepted_with_lines(:enter, heading(), counts(first)) }

fn refuse(edit desk: Desk, reply: [u8]) {
  expect desk.host.receive(reply) fails Mismatch.left_out(_)
  desk.refresh()
}

test "a reply that has lost a correction is refused" {
  var desk = showing(counts())
  desk.station.type_text("600")
  expect faults(desk.send(:enter)) == [("picked", 1)]
  desk.press([:back_tab])
  desk.station.type_text("012")
  reply = desk.station.send(:enter)
  refuse(edit desk, reply[..3])
  expect table_of(desk) == ["P1 10", "P2 20", "P3 30"] and desk.bright().is_empty()

  desk.press([:tab])
  desk.station.type_text("012")
  expect desk.send(:enter) == accepted(12)
}

test "a station that restarted doesn't turn the page, after a PA key and a refresh" {
  var desk = showing(counts())
  desk.station.type_text("011")
  desk.press([:tab])
  desk.station.type_text("600")
  expect faults(desk.send(:enter)) == [("picked", 2)]
  expect desk.send(:pa(1)) == :interrupted(:pa(1))
  desk.refresh(status("Hold"))

  desk.restart()
  reply = desk.station.send(:pf(8))
  refuse(edit desk, reply)
  expect desk.host.page() == 1 and desk.row(0) == "K1 Al" and desk.row(1) == "Part Left Picked Note"
  expect table_of(desk) == ["P1 10", "P2 20", "P3 30"] and desk.row(5) == "Hold"
}

test "a record isn't accepted again from a station that restarted" {
  var desk = showing(counts())
  desk.station.type_text("011")
  expect desk.send(:enter) == accepted(11)

  desk.restart()
  reply = desk.station.send(:enter)
  refuse(edit desk, reply)
  expect desk.row(0) == "K1 Al" and table_of(desk) == ["P1 11", "P2 20", "P3 30"]
  expect desk.send(:enter) == accepted(11)
}

test "a whole reply isn't refused after a turn, a show, Clear or Erase Input" {
  var desk = showing(counts())
  desk.station.type_text("011")
  expect desk.send(:pf(8)) == :turned(:pf(8))
  expect desk.send(:enter) == accepted(11)

  desk.station.type_text("600")
  expect faults(desk.ask(:enter)) == [("picked", 4)]
  desk.show(heading(), "picked", 1, counts())
  expect desk.send(:enter) == accepted(10)

  desk.station.type_text("600")
  expect faults(desk.send(:enter)) == [("picked", 1)]
  expect desk.send(:clear) == :interrupted(:clear)
  expect desk.send(:enter) == accepted(10)

  desk.press([:tab])
  desk.station.type_text("600")
  expect faults(desk.send(:enter)) == [("picked", 1)]
  desk.press([:erase_input])
  expect faults(desk.send(:enter))
    == [("picker", none), ("picked", 1), ("picked", 2), ("picked", 3)]
}

test "without a table, a reply that has lost one of two fields is refused" {
  first = Field { name: "first", row: 0, column: 1, width: 2 }
  var desk = Desk.new(Form.new([first, Field { ..first, name: "second", row: 1 }], [], 6, 30))
  desk.show(Record())
  desk.station.type_text("abcd")
  expect desk.send(:enter) is :accepted(:enter, _)

  desk.station.type_text("wxyz")
  reply = desk.station.send(each(:enter, :pf(3), :pf(8)))
  refuse(edit desk, reply[..8])
  expect desk.row(0) == "ab" and desk.row(1) == "cd" and not desk.has_flags()
}

test "a blank screen can't be told from an untouched form, if no field has come back" {
  var desk = showing(counts())
  desk.restart()
  expect desk.send(:enter) == accepted(10)
}
