// What a session does in each phase, and which reason it gives first when several apply.
import blockform { Malformed, Mismatch, Problem, Reason, Record, Value }
import ./desk { Desk, faults, in_column, status }
import ./picking { counts, heading, lines_of, pick_form, showing, table_of }

test "a first message may be a refresh, which draws an empty form" {
  var desk = Desk.new(pick_form())
  desk.refresh(status("Idle"))
  expect desk.rows() == ["", "Part Left Picked Note", "", "", "", "Idle"]
  expect desk.host.page() == 1 and desk.host.page_count() == 1 and desk.cursor() == (0, 11)
  expect faults(desk.send(:enter)) == [("picker", none)] and desk.bright() == [(0, 11)]

  desk.station.type_text("Bo")
  record: Record =
    Map.of_pairs([("order", Value.empty), ("picker", :text("Bo")), ("status", :text("Idle"))])
  expect desk.send(:enter) == :accepted_with_lines(:enter, record, []) and desk.bright().is_empty()
}

test "a protected field is the reason for refusing a reply that has lost a field too" {
  var desk = showing(counts())
  desk.station.type_text("011")
  expect desk.send(:enter) == :accepted_with_lines(:enter, heading(), counts(11))

  _ = desk.station.send(:enter)
  expect desk.host.receive([0x7d, 0x40, 0x40, 0x11, 0x40, 0xc1, 0xc1]) fails Mismatch.not_an_input(
    1
  )
  desk.refresh()
  expect table_of(desk) == ["P1 11", "P2 20", "P3 30"]
}

test "a scrap of text on a station that restarted gets the form repainted" {
  var desk = showing(counts())
  desk.restart()
  desk.refresh(status("Hold"))
  expect desk.rows() == ["", "", "", "", "", "Hold"]

  expect desk.ask(:enter) fails Mismatch.no_fields
  desk.refresh()
  expect desk.row(0) == "K1 Al" and desk.row(1) == "Part Left Picked Note" and desk.row(5) == "Hold"
  expect table_of(desk) == ["P1 10", "P2 20", "P3 30"]
  var record = heading()
  record["status"] = :text("Hold")
  expect desk.send(:enter) == :accepted_with_lines(:enter, record, counts())
}

fn problem(field: Str, reason: Reason, line: Int? = none) -> Problem {
  Problem { field, reason, line }
}

fn refusal_of_show(edit desk: Desk, picker: Str, lines: List<Record>) -> Problem? {
  desk.show(heading(picker), "picked", 8, lines) catch Problem(found) { return found }
  none
}

test "a show checks the heading, then the lines, and then the focus" {
  var desk = Desk.new(pick_form()), noted = counts()
  noted[6]["note"] = :text("123456789")
  expect refusal_of_show(edit desk, "Alice", noted) == problem("picker", :too_long)
  expect refusal_of_show(edit desk, "Al", noted) == problem("note", :too_long, 7)
  expect refusal_of_show(edit desk, "Al", counts()) == problem("picked", :unknown_line, 8)

  desk.show(heading(), "picked", 7, counts())
  expect desk.host.page() == 3 and desk.cursor() == (2, 11)
}

fn refusal_of_refresh(edit desk: Desk, text: Str, line: Int) -> Problem? {
  desk.refresh(status(text), "picked", 4, in_column("left", [(line, 5)])) catch Problem(found) {
    return found
  }

  none
}

test "a refresh checks in the same order, and one that's refused changes nothing" {
  var desk = showing(counts())
  expect desk.ask(:pa(1)) == :interrupted(:pa(1))
  expect refusal_of_refresh(edit desk, "x".repeat(29), 8) == problem("status", :too_long)
  expect refusal_of_refresh(edit desk, "Hold", 8) == problem("left", :unknown_line, 8)
  expect refusal_of_refresh(edit desk, "Hold", 2) == problem("picked", :off_page, 4)

  desk.refresh()
  expect not desk.station.is_locked
  expect desk.send(:enter) == :accepted_with_lines(:enter, heading(), counts())
}

type Extra = pa_key | clear | damaged

test "a turn is still drawn as one if another reply is read before its answer" {
  var desk = showing(lines_of([10, 20, 30, 999])), other = copy desk.station
  expect faults(desk.ask(:enter)) == [("picked", 4)]
  match each(Extra.all) {
    :pa_key => expect desk.host.receive(other.send(:pa(1))) == :interrupted(:pa(1))
    :clear => expect desk.host.receive(other.send(:clear)) == :interrupted(:clear)
    :damaged => expect desk.host.receive([]) fails Malformed.truncated
  }

  desk.refresh()
  expect table_of(desk) == ["P4 999", "", ""] and desk.cursor() == (2, 11)
  expect desk.bright().is_empty()
}
