// Enter and the PF keys that don't turn the page check every line.
import blockform { Attention, Mismatch, Problem, Reason, Record, Value }
import ./picking { heading, lines_of, order_lines, showing, table_of }

fn picked(line: Int, reason: Reason) -> Problem { Problem { field: "picked", reason, line } }

test "an accepted record comes with all of its lines, which become the earlier values" {
  var desk = showing(line: 5)
  desk.station.type_text("055")
  key = each(Attention.enter, :pf(6), :pf(9))
  expect desk.send(key)
    == :accepted_with_lines(key, heading(), order_lines([10, 20, 30, 40, 55, 60, 70]))
  expect table_of(desk) == ["P4 40", "P5 055", "P6 60"] and desk.has_flags()

  expect desk.send(:clear) == :interrupted(:clear)
  expect table_of(desk) == ["P4 40", "P5 55", "P6 60"]
}

test "each accepted line has every column in order, on the screen or not" {
  var desk = showing(List.filled(4, Map.of_pairs([("picked", Value.number(1))])))
  :accepted_with_lines(_, _, lines) = desk.send(:enter) else panic("nothing is wrong")
  expect lines.size == 4 and lines.all(line => line.keys() == ["part", "left", "picked", "note"])
}

test "a rejection lists every problem, with those on the screen first" {
  var lines = order_lines()
  for line in [2, 7] { lines[line - 1]["picked"] = :empty }
  var desk = showing(lines, 5)
  desk.station.type_text("600")
  desk.press([:home, :erase_to_end])
  expect desk.send(:enter) == :rejected(:enter, [
    Problem { field: "picker", reason: :missing },
    picked(5, :out_of_range(0, 500)),
    picked(2, :missing),
    picked(7, :missing),
  ])
  expect desk.host.page() == 2
    and desk.row(0) == "K1"
    and table_of(desk) == ["P4 40", "P5 600", "P6 60"]

  expect desk.send(:clear) == :interrupted(:clear)
  expect desk.row(0) == "K1 Al" and table_of(desk) == ["P4 40", "P5 50", "P6 60"]
}

test "if no problem is on the screen, the typing is kept and the page turns to the first" {
  var desk = showing(lines_of([10, 20, 30, 40, 999, 60, 999]))
  desk.station.type_text("11")
  too_many = Reason.out_of_range(0, 500)
  expect desk.ask(:enter) == :rejected(:enter, [picked(5, too_many), picked(7, too_many)])
  expect desk.host.page() == 2
  desk.refresh(Record(), "picked", 5)
  expect table_of(desk) == ["P4 40", "P5 999", "P6 60"] and not desk.has_flags()

  desk.station.type_text("055")
  expect desk.send(:enter) == :rejected(:enter, [picked(7, too_many)])
  desk.station.type_text("077")
  expect desk.send(:enter)
    == :accepted_with_lines(:enter, heading(), lines_of([11, 20, 30, 40, 55, 60, 77]))
}

test "a required column is neither checked nor taken on a row past the last line" {
  var desk = showing(line: 7)
  reply = desk.station.send(:enter)
  expect desk.host.receive(reply + [0x11, 0, 101, 0xf5]) fails Mismatch.not_an_input(101)
  desk.refresh()
  expect desk.send(:enter) == :accepted_with_lines(:enter, heading(), order_lines())
}
