// PF7 and PF8.
import blockform { Attention, Mismatch, OutOfTurn, Problem, Record }
import ./desk { Desk, in_column }
import ./picking { heading, lines_of, order_lines, pick_form, showing, table_of }

test "typing stays with its line as the pages turn" {
  var desk = showing()
  expect desk.host.page() == 1 and desk.host.page_count() == 3
  expect table_of(desk) == ["P1 10", "P2 20 Rush", "P3 30"]
  desk.station.type_text("11")
  desk.press([:tab, :tab, :tab, :erase_to_end])
  expect desk.ask(:pf(8)) == :turned(:pf(8)) and desk.host.page() == 2

  message = desk.host.refresh(Record())
  part: List<u8> = [0xd7, 0x81, 0x99, 0xa3]
  expect message[0] == 0xf1 and not message.contains(part)
  desk.station.receive(message)
  expect table_of(desk) == ["P4 40", "P5 50", "P6 60"]
    and not desk.has_flags()
    and desk.cursor() == (2, 11)

  desk.station.type_text("44")
  expect desk.send(:pf(7)) == :turned(:pf(7)) and table_of(desk) == ["P1 11", "P2 20", "P3 30"]
  reply = desk.station.send(:enter)
  expect reply.size == 3
  expect desk.host.receive(reply)
    == :accepted_with_lines(:enter, heading(), lines_of([11, 20, 30, 44, 50, 60, 70]))
}

test "the page stays at either end, and spare rows take nothing" {
  var desk = showing()
  expect desk.send(:pf(7)) == :turned(:pf(7)) and desk.host.page() == 1
  for _ in 0..2 { expect desk.send(:pf(8)) == :turned(:pf(8)) }
  expect desk.host.page() == 3 and table_of(desk) == ["P7 70", "", ""]
  desk.station.type_text("77")
  expect desk.send(:pf(8)) == :turned(:pf(8)) and desk.host.page() == 3
  expect table_of(desk) == ["P7 77", "", ""] and not desk.has_flags()

  desk.press([:down])
  expect desk.station.type_text("1") fails :protected
  desk.press([:tab])
  expect desk.cursor() == (0, 11)
  forged = desk.station.send(:enter) + [0x11, 0, 101, 0xf5]
  expect desk.host.receive(forged) fails Mismatch.not_an_input(101)
  desk.refresh()
  expect desk.host.page() == 3 and table_of(desk) == ["P7 77", "", ""]

  expect desk.send(:pf(7)) == :turned(:pf(7))
  desk.press([:down])
  desk.station.type_text("55")
  expect desk.send(:enter)
    == :accepted_with_lines(:enter, heading(), order_lines([10, 20, 30, 40, 55, 60, 77]))
}

test "a turn rejects a wrong field, but lets a required one be blank" {
  var desk = showing()
  desk.station.type_text("600")
  expect desk.send(:pf(8))
    == :rejected(:pf(8), [Problem { field: "picked", reason: :out_of_range(0, 500), line: 1 }])
  expect desk.host.page() == 1 and desk.row(2) == "P1 600" and desk.station.screen.is_modified(71)

  desk.press([:back_tab, :erase_to_end])
  expect desk.send(:pf(8)) == :turned(:pf(8)) and desk.host.page() == 2
  desk.station.type_text("44")
  expect desk.send(:enter)
    == :rejected(:enter, [Problem { field: "picked", reason: :missing, line: 1 }])
  expect table_of(desk) == ["P1", "P2 20 Rush", "P3 30"] and desk.cursor() == (2, 11)

  desk.station.type_text("12")
  expect desk.send(:enter)
    == :accepted_with_lines(:enter, heading(), order_lines([12, 20, 30, 44, 50, 60, 70]))
}

test "a turn keeps the heading's typing, and a PA key keeps none" {
  var desk = showing()
  desk.station.type_text("11")
  desk.press([:home])
  desk.station.type_text("Bo")
  expect desk.send(:pf(8)) == :turned(:pf(8))
  desk.station.type_text("44")
  expect desk.send(:pa(1)) == :interrupted(:pa(1)) and desk.host.page() == 2
  expect desk.row(2) == "P4 44" and desk.station.screen.is_modified(71)

  expect desk.send(:clear) == :interrupted(:clear)
  expect desk.row(0) == "K1 Bo" and table_of(desk) == ["P4 40", "P5 50", "P6 60"]
  expect desk.send(:pf(5))
    == :accepted_with_lines(:pf(5), heading("Bo"), order_lines([11, 20, 30, 40, 50, 60, 70]))
}

test "a refresh that crosses a turn is for the page that's still on the screen" {
  var desk = showing()
  desk.station.type_text("11")
  desk.refresh(lines: in_column("left", [(2, 5), (7, 9)]))
  expect table_of(desk) == ["P1 11", "P2 5 20 Rush", "P3 30"]
    and desk.station.screen.is_modified(71)
  expect desk.host.refresh(Record(), lines: in_column("picked", [(1, 1)])) fails Problem {
    field: "picked",
    reason: :not_protected,
    line: 1,
  }

  expect desk.host.refresh(Record(), lines: in_column("left", [(8, 1)])) fails Problem {
    field: "left",
    reason: :unknown_line,
    line: 8,
  }

  expect desk.ask(:pa(1)) == :interrupted(:pa(1))
  expect desk.host.refresh(Record(), "picked", 4) fails Problem {
    field: "picked",
    reason: :off_page,
    line: 4,
  }

  desk.refresh()
  reply = desk.station.send(:pf(8))
  desk.refresh(lines: in_column("left", [(1, 3)]))
  expect desk.row(2) == "P1 3 11" and desk.station.is_locked
  expect desk.host.receive(reply) == :turned(:pf(8))
  desk.refresh()
  expect table_of(desk) == ["P4 40", "P5 50", "P6 60"]

  var lines = order_lines([11, 20, 30, 40, 50, 60, 70])
  for (line, left) in [(1, 3), (2, 5), (7, 9)] { lines[line - 1]["left"] = :number(left) }
  expect desk.send(:enter) == :accepted_with_lines(:enter, heading(), lines)
}

test "no lines make one empty page" {
  var desk = showing([], none)
  expect desk.host.page() == 1 and desk.host.page_count() == 1 and table_of(desk) == ["", "", ""]
  expect desk.send(:pf(8)) == :turned(:pf(8)) and desk.cursor() == (0, 11)
  expect desk.send(:enter) == :accepted_with_lines(:enter, heading(), [])
}

test "without a table, PF7 and PF8 are like any other PF key" {
  var desk = Desk.new(pick_form(none))
  desk.show(heading())
  key = each(Attention.pf(7), :pf(8))
  expect desk.send(key) == :accepted(key, heading())
}

test "a turn doesn't check a field that didn't come back" {
  var desk = showing(lines_of([999, 20, 30, 999]))
  expect desk.send(:pf(8)) == :turned(:pf(8)) and desk.row(2) == "P4 999"
}

test "a reply that's read again before its turn is answered can't reach the next page's lines" {
  var desk = showing()
  desk.station.type_text("11")
  reply = desk.station.send(:pf(8))
  expect desk.host.receive(reply) == :turned(:pf(8))
  expect desk.host.receive(reply) fails Mismatch.not_shown
  desk.refresh()
  expect table_of(desk) == ["P4 40", "P5 50", "P6 60"]
  expect desk.send(:enter)
    == :accepted_with_lines(:enter, heading(), order_lines([11, 20, 30, 40, 50, 60, 70]))
}

test "a turn may be answered by another record, which gets none of the typing" {
  var desk = showing()
  desk.station.type_text("11")
  expect desk.ask(:pf(8)) == :turned(:pf(8))
  expect desk.host.refresh(Record(), "picked", 1) fails Problem {
    field: "picked",
    reason: :off_page,
    line: 1,
  }

  desk.show(heading(), lines: lines_of([10, 2]))
  expect table_of(desk) == ["P1 10", "P2 2", ""] and not desk.has_flags()
  expect desk.host.show(heading()) fails OutOfTurn {}
}
