// Which fields are bright. The numbered tests are cases that the owner gave.
import blockform { Display, Field, Form, Malformed, Outcome, Problem, Record, Value }
import ./picking { Desk, display_at, heading, lines_of, new_desk, showing }

fn counts() -> List<Record> { lines_of([10, 20, 30, 40, 50, 60, 70]) }

fn status(text: Str) -> Record { Map.of_pairs([("status", Value.text(text))]) }

// The lines whose `picked` a reply was rejected for.
fn wrong_lines(outcome: Outcome) -> List<Int> {
  :rejected(_, problems) = outcome else panic("the reply wasn't rejected")
  expect problems.all(problem => problem.field == "picked")
  problems.filter_map(problem => problem.line)
}

// Returns the message that answers the rejection.
fn make_two_mistakes(edit desk: Desk) -> List<u8> {
  desk.station.type_text("600")
  desk.press([:tab, :tab, :tab])
  desk.station.type_text("2.5")
  expect wrong_lines(desk.host.receive(desk.station.send(:enter))) == [1, 3]
  message = desk.host.refresh(Record())
  desk.station.receive(message)
  message
}

test "1: each field that was rejected is brightened, by a short update" {
  var desk = showing(counts())
  message = make_two_mistakes(edit desk)
  expect desk.bright() == [(2, 11), (4, 11)] and desk.table() == ["P1 600", "P2 20", "P3 2.5"]
  part: List<u8> = [0xd7, 0x81, 0x99, 0xa3]
  expect not message.contains(part) and message.size == 12
}

test "2: they stay bright until the next reply is answered" {
  var desk = showing(counts())
  _ = make_two_mistakes(edit desk)
  desk.press([:home, :tab])
  desk.station.type_text("012")
  expect desk.bright() == [(2, 11), (4, 11)]

  desk.press([:tab, :tab, :tab])
  desk.station.type_text("501")
  expect wrong_lines(desk.send(:enter)) == [3] and desk.bright() == [(4, 11)]
}

test "3: a PA key and an unasked refresh leave a field bright, and Clear doesn't" {
  var desk = showing(counts())
  desk.station.type_text("600")
  expect wrong_lines(desk.send(:enter)) == [1] and desk.bright() == [(2, 11)]
  expect desk.send(:pa(1)) == :interrupted(:pa(1)) and desk.bright() == [(2, 11)]
  desk.station.receive(desk.host.refresh(status("Hold")))
  expect desk.row(5) == "Hold" and desk.bright() == [(2, 11)]
  expect desk.send(:clear) == :interrupted(:clear)
  expect desk.row(2) == "P1 10" and desk.bright().is_empty()
}

test "4: a turn that's rejected brightens the field, and one that isn't puts it back" {
  var desk = showing(counts())
  desk.station.type_text("600")
  expect wrong_lines(desk.send(:pf(8))) == [1] and desk.bright() == [(2, 11)]

  desk.press([:back_tab])
  desk.station.type_text("011")
  expect desk.send(:pf(8)) == :turned(:pf(8)) and desk.host.page() == 2 and desk.bright().is_empty()
  expect desk.send(:pf(7)) == :turned(:pf(7))
    and desk.row(2) == "P1 11"
    and desk.bright().is_empty()
}

test "5: a rejection that turns the page only brightens fields on the new one" {
  var lines = counts()
  for line in [5, 7] { lines[line - 1]["picked"] = :empty }
  var desk = showing(lines)
  expect wrong_lines(desk.send(:enter)) == [5, 7]
  expect desk.host.page() == 2 and desk.bright() == [(3, 11)]
  expect desk.send(:pf(8)) == :turned(:pf(8)) and desk.host.page() == 3 and desk.bright().is_empty()
}

test "6: a refused refresh leaves it to the next, and a repaint or a show brightens nothing" {
  var desk = showing(counts())
  desk.station.type_text("600")
  expect wrong_lines(desk.host.receive(desk.station.send(:enter))) == [1]
  expect desk.host.refresh(status("x".repeat(29))) fails Problem {
    field: "status",
    reason: :too_long,
    line: none,
  }

  desk.refresh()
  expect desk.bright() == [(2, 11)]

  _ = desk.station.send(:enter)
  expect desk.host.receive([]) fails Malformed.truncated
  desk.refresh()
  expect desk.bright().is_empty()

  desk.press([:tab])
  desk.station.type_text("600")
  expect wrong_lines(desk.host.receive(desk.station.send(:enter))) == [1]
  desk.station.receive(desk.host.show(heading(), "picked", 1, counts()))
  expect desk.bright().is_empty()
}

fn displays(desk: Desk) -> List<Display> {
  List.filled_by(4, row => display_at(desk.station.screen, row * 30 + 1))
}

test "7: a hidden field stays hidden, and each gets its own display back" {
  laid_out: List<Display> = [:normal, :selectable, :bright, :hidden]
  fields = List.filled_by(4, row => {
    Field { name: "f{row}", row, column: 1, width: 4, is_required: true, display: laid_out[row] }
  })

  var desk = new_desk(Form.new(fields, [], 6, 30))
  desk.station.receive(desk.host.show(Record()))
  expect desk.send(:enter) is :rejected(:enter, problems) and problems.size == 4
  expect displays(desk) == [:bright, :bright, :bright, :hidden] and not desk.has_flags()

  desk.station.type_text("aaaabbbbccccdddd")
  expect desk.send(:enter) is :accepted(:enter, _) and displays(desk) == laid_out
}
