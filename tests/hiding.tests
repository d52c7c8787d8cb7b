// Hidden values, on a screen that was blanked.
import blockform { Display, Field, Form, Label, Record, Reply, Value }
import ./desk { Desk, in_column }
import ./picking { counts, form_hiding, heading, lines_of, showing, table_of }

// The first row has 357 and "Gift", but neither can be seen. Scraps of its other values may be.
fn expect_covered(desk: Desk) {
  screen = desk.station.screen
  expect screen.cell(66) == :character('3') and screen.cell(78) == :character('G')
  expect not "357Gift".char_list().any(hidden => desk.row(2).contains("{hidden}"))
}

test "a hidden value doesn't show when a refresh crosses Clear" {
  var desk = showing(counts(), form: form_hiding(["left"]))
  reply = desk.station.send(:clear)
  desk.refresh(lines: in_column("left", [(2, 357)]))
  expect desk.station.screen.text().is_blank()

  expect desk.host.receive(reply) == :interrupted(:clear)
  desk.refresh()
  expect desk.row(0) == "K1 Al" and table_of(desk) == ["P1 10", "P2 20", "P3 30"]
  var lines = counts()
  lines[1]["left"] = :number(357)
  expect desk.send(:enter) == :accepted_with_lines(:enter, heading(), lines)
}

test "nor when a station that restarted is shown a record" {
  var desk = showing(counts(), form: form_hiding(["left", "note"])), lines = counts(11)
  desk.station.type_text("011")
  desk.refresh(lines: in_column("left", [(1, 468)]))
  reply = desk.station.send(:enter)
  expect Reply.parse(reply, 180).fields.map(sent => sent.address) == [71]
  lines[0]["left"] = :number(468)
  expect desk.host.receive(reply) == :accepted_with_lines(:enter, heading(), lines)
  desk.refresh()

  desk.restart()
  expect desk.ask(:pa(1)) == :interrupted(:pa(1))
  lines[0]["left"] = :number(357)
  lines[0]["note"] = :text("Gift")
  desk.show(heading(), lines: lines)
  expect_covered(desk)
}

test "nor when a station that restarted turns the page" {
  var lines = counts()
  lines[3]["left"] = :number(357)
  lines[3]["note"] = :text("Gift")
  var desk = showing(lines, form: form_hiding(["left", "note"]))
  desk.restart()
  expect desk.send(:pf(8)) == :turned(:pf(8))
  expect_covered(desk)
}

fn code(text: Str) -> Record { Map.of_pairs([("code", Value.text(text))]) }

// The field goes around the end of the screen.
fn showing_code(display: Display, is_protected: Bool) -> Desk {
  field = Field { name: "code", row: 5, column: 27, width: 8, is_protected, display }
  label = Label { row: 2, column: 1, text: "A repaint would be longer" }
  var desk = Desk.new(Form.new([field], [label], 6, 30))
  desk.show(code("abcdefgh"))
  desk
}

test "nor does any part of one outside a table, which takes at most five more bytes" {
  (is_protected, is_shown) = each((true, true), (true, false), (false, true))
  next = code(each("Xbcdefgh", "abXdefgh", "abcdefgX", "XbcdefgX", "XXXXXXXX", "ab", "abcdefgh"))
  var sizes = List<Int>()
  for display in [Display.normal, :hidden] {
    var desk = showing_code(display, is_protected)
    desk.restart()
    _ = desk.ask(:enter)
    message = if is_shown { desk.host.show(next) } else { desk.host.refresh(next) }
    desk.station.receive(message)
    expect display is :normal or desk.station.screen.text().is_blank()
    sizes.push(message.size)
  }

  expect sizes[1] <= sizes[0] + if next == code("abcdefgh") { 0 } else { 5 }
}

test "hidden typing that a reply lost doesn't show once its row is past the last line" {
  var desk = showing(lines_of([10, 20, 30, 40]), form: form_hiding(["note"]))
  desk.press([:tab, :tab, :tab])
  desk.station.type_text("Gift")
  expect desk.host.receive(desk.station.send(:pf(8))[..3]) == :turned(:pf(8))
  desk.refresh()
  expect table_of(desk) == ["P4 40", "", ""]
}
