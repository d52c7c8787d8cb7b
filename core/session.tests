import ../tests/desk { status }
import ./fields { Field, Value }
import ./form { Label }
import ./sketch { bytes_of, sketch_of }
import ./terminal { Terminal }

fn order_form() -> Form {
  Form.new(
    [
      Field { name: "count", row: 0, column: 7, width: 3, kind: :number(1, 500) },
      Field { name: "note", row: 0, column: 11, width: 6 },
      Field { name: "status", row: 0, column: 18, width: 6, is_protected: true },
    ],
    [Label { row: 0, column: 1, text: "Order" }],
    rows: 1,
    columns: 24,
  )
}

fn order(count: Int, note: Str, status: Value = :empty) -> Record {
  Map.of_pairs([("count", Value.number(count)), ("note", :text(note)), ("status", status)])
}

fn started() -> (Session, Terminal) {
  var host = Session.new(order_form()), station = Terminal.new(1, 24)
  station.receive(host.show(order(12, "ab")))
  (host, station)
}

test "after a reply, only the typed fields and the changes are sent" {
  var (host, station) = started()
  station.type_text("34")
  expect host.receive(station.send(:pf(2))) == :accepted(:pf(2), order(34, "ab"))
  message = host.show(order(34, "ab"))
  expect message == bytes_of("f1c3 1140c7 13 f3f400")
  station.receive(message)
  expect sketch_of(station.screen) == "|Order#^34_[ab____|______"
}

test "typing that the host hasn't seen is replaced too" {
  var (host, station) = started()
  station.type_text("999xyz")
  expect host.show(order(12, "ab")) fails OutOfTurn {}
  expect host.receive(station.send(:pa(1))) == :interrupted(:pa(1))
  station.receive(host.show(order(12, "ab"), focus: "note"))
  expect sketch_of(station.screen) == "|Order#12_[^ab____|______"
}

test "a correction to one field doesn't lose what was typed in another" {
  var (host, station) = started()
  station.type_text("999xyz")
  expect host.receive(station.send(:enter))
    == :rejected(:enter, [Problem { field: "count", reason: :out_of_range(1, 500) }])

  station.receive(host.refresh(status("No"), focus: "count"))
  expect sketch_of(station.screen) == "|Order%!^999[!xyz___|No____"
  station.press(:delete)
  expect host.receive(station.send(:enter)) == :accepted(:enter, order(99, "xyz", :text("No")))
}

test "a refresh doesn't disturb an operator who is typing" {
  var (host, station) = started()
  station.type_text("4")
  station.receive(host.refresh(status("Busy")))
  expect sketch_of(station.screen) == "|Order#!4^2_[ab____|Busy__"
  expect host.refresh(order(1, "")) fails Problem {
    field: "count",
    reason: :not_protected,
    line: none,
  }

  expect host.receive(station.send(:pa(1))) == :interrupted(:pa(1))
  expect host.refresh(Record(), focus: "x") fails Problem {
    field: "x",
    reason: :unknown_field,
    line: none,
  }
}

test "the keyboard stays locked when a refresh crosses a reply on the link" {
  var (host, station) = started()
  station.type_text("345")
  reply = station.send(:enter)
  station.receive(host.refresh(status("12:00")))

  // The host would learn of neither of these until it had moved on to the next record.
  expect station.press(:erase_to_end) fails :locked
  expect station.send(:enter) fails :locked

  expect host.receive(reply) == :accepted(:enter, order(345, "ab", :text("12:00")))
  station.receive(host.show(order(7, "ab")))
  expect sketch_of(station.screen) == "|Order#^7__[ab____|______" and not station.is_locked
}

test "the form is repainted after Clear, or a reply that makes no sense" {
  var (host, station) = started()
  bytes = station.send(:clear)
  match each(1, 2, 3) {
    1 => expect host.receive(bytes) == :interrupted(:clear)
    2 => expect host.receive([0x00]) fails :unknown_code(0)
    else => expect host.receive(bytes_of("7d4040 1140d2 c1")) fails Mismatch.not_an_input(18)
  }

  station.receive(host.refresh(Record()))
  expect sketch_of(station.screen) == "|Order#^12_[ab____|______"
}

test "no record is accepted from a station that wasn't shown the form" {
  var host = Session.new(order_form())
  expect host.receive(bytes_of("7d4040")) fails Mismatch.not_shown
}

test "a reply whose position order became a control code is refused whole" {
  name = Field { name: "name", row: 0, column: 1, width: 6 }
  form = Form.new([name, Field { name: "note", row: 0, column: 8, width: 2 }], [], 1, 11)
  var host = Session.new(form), station = Terminal.new(1, 11)
  station.receive(host.show(Record()))
  station.type_text("A")
  station.press(:tab)
  station.type_text("B")
  expect station.send(:enter) == bytes_of("7d40c9 1140c1 c1 1140c8 c2")

  // One bit is lost, so the note looks like part of the name.
  expect host.receive(bytes_of("7d40c9 1140c1 c1 1040c8 c2")) fails Mismatch.garbled(1)
  station.receive(host.show(Record()))
  expect sketch_of(station.screen) == "[^______[__|"
}
