// Which fields are bright.
import blockform { Display, Field, Form, Malformed, Problem, Record, Reply }
import ./desk { Desk, display_at, faults, status }
import ./picking { counts, heading, lines_of, showing, table_of }

// Returns the message that answers the rejection.
fn make_two_mistakes(edit desk: Desk) -> List<u8> {
  desk.station.type_text("600")
  desk.press([:tab, :tab, :tab])
  desk.station.type_text("2.5")
  expect faults(desk.ask(:enter)) == [("picked", 1), ("picked", 3)]
  message = desk.host.refresh(Record())
  desk.station.receive(message)
  message
}

test "each field that was rejected is brightened, by a short update" {
  var desk = showing(counts())
  message = make_two_mistakes(edit desk)
  expect desk.bright() == [(2, 11), (4, 11)] and table_of(desk) == ["P1 600", "P2 20", "P3 2.5"]
  part: List<u8> = [0xd7, 0x81, 0x99, 0xa3]
  expect not message.contains(part) and message.size == 12
}

test "they stay bright until the next reply is answered" {
  var desk = showing(counts())
  _ = make_two_mistakes(edit desk)
  desk.press([:home, :tab])
  desk.station.type_text("012")
  expect desk.bright() == [(2, 11), (4, 11)]

  desk.press([:tab, :tab, :tab])
  desk.station.type_text("501")
  expect faults(desk.send(:enter)) == [("picked", 3)] and desk.bright() == [(4, 11)]
}

test "a PA key and an unasked refresh leave a field bright, and Clear doesn't" {
  var desk = showing(counts())
  desk.station.type_text("600")
  expect faults(desk.send(:enter)) == [("picked", 1)] and desk.bright() == [(2, 11)]
  expect desk.send(:pa(1)) == :interrupted(:pa(1)) and desk.bright() == [(2, 11)]
  desk.refresh(status("Hold"))
  expect desk.row(5) == "Hold" and desk.bright() == [(2, 11)]
  expect desk.send(:clear) == :interrupted(:clear)
  expect desk.row(2) == "P1 10" and desk.bright().is_empty()
}

test "a turn that's rejected brightens the field, and one that isn't puts it back" {
  var desk = showing(counts())
  desk.station.type_text("600")
  expect faults(desk.send(:pf(8))) == [("picked", 1)] and desk.bright() == [(2, 11)]

  desk.press([:back_tab])
  desk.station.type_text("011")
  expect desk.send(:pf(8)) == :turned(:pf(8)) and desk.host.page() == 2 and desk.bright().is_empty()
  expect desk.send(:pf(7)) == :turned(:pf(7))
    and desk.row(2) == "P1 11"
    and desk.bright().is_empty()
}

test "a rejection that turns the page only brightens fields on the new one" {
  var lines = counts()
  for line in [5, 7] { lines[line - 1]["picked"] = :empty }
  var desk = showing(lines)
  expect faults(desk.send(:enter)) == [("picked", 5), ("picked", 7)]
  expect desk.host.page() == 2 and desk.bright() == [(3, 11)]
  expect desk.send(:pf(8)) == :turned(:pf(8)) and desk.host.page() == 3 and desk.bright().is_empty()
}

test "a refused refresh leaves it to the next, and a repaint or a show brightens nothing" {
  var desk = showing(counts())
  desk.station.type_text("600")
  expect faults(desk.ask(:enter)) == [("picked", 1)]
  expect desk.host.refresh(status("x".repeat(29))) fails Problem {
    field: "status",
    reason: :too_long,
    line: none,
  }

  desk.refresh()
  expect desk.bright() == [(2, 11)]

  _ = desk.station.send(:enter)
  expect desk.host.receive([]) fails Malformed.truncated
  desk.refresh()
  expect desk.bright().is_empty()

  desk.press([:tab])
  desk.station.type_text("600")
  expect faults(desk.ask(:enter)) == [("picked", 1)]
  desk.show(heading(), "picked", 1, counts())
  expect desk.bright().is_empty()
}

fn displays(desk: Desk) -> List<Display> {
  List.filled_by(4, row => display_at(desk.station.screen, row * 30 + 1))
}

test "a hidden field stays hidden, and each gets its own display back" {
  laid_out: List<Display> = [:normal, :selectable, :bright, :hidden]
  fields = List.filled_by(4, row => {
    Field { name: "f{row}", row, column: 1, width: 4, is_required: true, display: laid_out[row] }
  })

  var desk = Desk.new(Form.new(fields, [], 6, 30))
  desk.show(Record())
  expect desk.send(:enter) is :rejected(:enter, problems) and problems.size == 4
  expect displays(desk) == [:bright, :bright, :bright, :hidden] and not desk.has_flags()

  desk.station.type_text("aaaabbbbccccdddd")
  expect desk.send(:enter) is :accepted(:enter, _) and displays(desk) == laid_out
}

test "typing in narrow fields survives, and just the fields that were typed in come back" {
  width = each(1, 2, 3)
  fields = List.filled_by(4, index => {
    column = index * (width + 1)  // The first one's attribute is the screen's last cell.
    Field { name: "f{index}", row: 0, column, width, kind: :number(1, 5), is_required: true }
  })

  var desk = Desk.new(Form.new(fields, [], 6, 30))
  desk.show(Record())
  for field in fields[..3] { type_in(edit desk, field, "9") }
  expect desk.send(:enter) is :rejected(:enter, problems) and problems.size == 4
  expect desk.row(0) == "9 9 9" and desk.bright().size == 4 and returned_count(desk) == 3

  for field in fields[1..] { type_in(edit desk, field, "2") }
  expect desk.send(:enter) is :rejected(:enter, rest) and rest.size == 1
  expect desk.row(0) == "9 2 2 2" and desk.bright() == [(0, 0)] and returned_count(desk) == 4

  type_in(edit desk, fields[0], "1")
  expect desk.send(:enter) is :accepted(:enter, record) and record["f0"] == :number(1)
  expect desk.row(0) == "1 2 2 2" and desk.bright().is_empty() and returned_count(desk) == 4
}

fn type_in(edit desk: Desk, field: Field, text: Str) {
  while desk.cursor() != (field.row, field.column) { desk.press([:tab]) }
  desk.station.type_text(text)
}

fn returned_count(desk: Desk) -> Int {
  var station = copy desk.station
  Reply.parse(station.send(:enter), 180).fields.size
}

test "a blank field that's brightened keeps what's typed in it, through any refresh" {
  var lines = counts()
  lines[0]["picked"] = :empty
  var desk = showing(lines)
  expect faults(desk.send(:enter)) == [("picked", 1)] and not desk.has_flags()
  desk.station.type_text("10")
  desk.refresh(status("Hold"))
  expect desk.send(:pa(1)) == :interrupted(:pa(1))

  reply = desk.station.send(:enter)
  desk.refresh(status("Wait"))
  expect desk.bright() == [(2, 11)] and desk.station.is_locked
  expect desk.host.receive(reply) is :accepted_with_lines(:enter, _, kept) and kept == counts()
}

test "an accepted record puts a field back, whichever call answers it" {
  var desk = showing(counts())
  desk.station.type_text("600")
  expect faults(desk.send(:enter)) == [("picked", 1)]
  desk.press([:back_tab])
  desk.station.type_text("010")
  expect desk.ask(:pf(5)) is :accepted_with_lines(_, _, _)
  desk.station.receive(
    if each(true, false) { desk.host.refresh(Record()) } else { desk.host.show(heading()) }
  )
  expect desk.bright().is_empty()
}

test "a rejection that turns the page puts back what the last one brightened" {
  var desk = showing(lines_of([999, 20, 30, 40, 999]))
  expect faults(desk.send(:enter)) == [("picked", 1), ("picked", 5)] and desk.bright() == [(2, 11)]
  desk.station.type_text("010")
  expect faults(desk.send(:enter)) == [("picked", 5)] and desk.bright() == [(3, 11)]

  // The new page's brightness lasts as long as any other's.
  desk.refresh()
  expect desk.send(:pa(1)) == :interrupted(:pa(1)) and desk.bright() == [(3, 11)]
  expect desk.send(:pf(8)) == :turned(:pf(8)) and desk.bright().is_empty()
}

test "a rejection isn't brightened if a refused reply is read before its answer" {
  var desk =
    showing(lines_of(if each(true, false) { [999, 20, 30, 40] } else { [10, 20, 30, 999] }))
  expect desk.ask(:enter) is :rejected(:enter, _)
  expect desk.host.receive([]) fails Malformed.truncated
  desk.refresh()
  expect desk.bright().is_empty()
}
