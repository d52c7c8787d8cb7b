// A host offers jobs to an operator, and saves what's reported for each.
import blockform { Field, Form, Malformed, OutOfTurn, Problem, Record, Reply, Value }
import ./desk { Desk, status }

fn job_form() -> Form {
  fields = [
    Field { name: "job", row: 0, column: 1, width: 6, is_protected: true },
    Field { name: "count", row: 1, column: 1, width: 4, kind: :number(1, 500) },
    Field { name: "note", row: 2, column: 1, width: 10 },
    Field { name: "status", row: 3, column: 1, width: 19, is_protected: true },
  ]

  Form.new(fields, [], 4, 20)
}

fn text_or_empty(text: Str) -> Value {
  if text.is_empty() { :empty } else { :text(text) }
}

fn job(name: Str, count: Int, note: Str, message: Str = "") -> Record {
  Map.of_pairs([
    ("job", Value.text(name)),
    ("count", :number(count)),
    ("note", text_or_empty(note)),
    ("status", text_or_empty(message)),
  ])
}

fn job_a() -> Record { job("A", 12, "Rush") }
fn job_b() -> Record { job("B", 7, "Slow") }

fn showing_job_a() -> Desk {
  var desk = Desk.new(job_form())
  desk.show(job_a())
  desk
}

test "a reply that's unread stays with its job" {
  var desk = showing_job_a()
  desk.station.type_text("48")
  reply = desk.station.send(:enter)
  expect desk.show(job_b()) fails OutOfTurn {}
  expect desk.host.receive(reply) == :accepted(:enter, job("A", 48, "Rush"))

  desk.show(job_b())
  expect desk.ask(:enter) == :accepted(:enter, job_b())
}

test "a count that's half typed stays with its job" {
  var desk = showing_job_a()
  desk.station.type_text("4")
  expect desk.show(job_b()) fails OutOfTurn {}
  desk.refresh(status("Job B waits"))
  desk.station.type_text("8")
  expect desk.ask(:enter) == :accepted(:enter, job("A", 48, "Rush", "Job B waits"))

  desk.refresh()
  expect desk.show(job_b()) fails OutOfTurn {}
}

type Asking = interruption | clear | rejected | refused

test "any reply earns one answer, which a call that fails doesn't use up" {
  var desk = showing_job_a()
  match each(Asking.all) {
    :interruption => expect desk.ask(:pa(1)) == :interrupted(:pa(1))
    :clear => expect desk.ask(:clear) == :interrupted(:clear)
    :rejected => {
      desk.station.type_text("600")
      expect desk.ask(:enter) is :rejected(:enter, _)
    }
    :refused => {
      _ = desk.station.send(:enter)
      expect desk.host.receive([0x7d, 0x40]) fails Malformed.truncated
    }
  }

  too_long = job("B", 7, "x".repeat(11))
  expect desk.show(too_long) fails Problem { field: "note", reason: :too_long, line: none }
  expect desk.refresh(status("x".repeat(20))) fails Problem {
    field: "status",
    reason: :too_long,
    line: none,
  }

  desk.show(job_b())
  expect desk.show(each(job_b(), too_long)) fails OutOfTurn {}
  expect desk.ask(:enter) == :accepted(:enter, job_b())
}

test "a refresh that's a session's first message takes the first turn" {
  var desk = Desk.new(job_form())
  desk.refresh(status("Idle"))
  expect desk.show(job_a()) fails OutOfTurn {}
}

test "a record that was saved is still there after Clear" {
  var desk = showing_job_a()
  desk.station.type_text("48")
  desk.press([:tab, :erase_to_end])
  expect desk.ask(:enter) == :accepted(:enter, job("A", 48, ""))
  desk.refresh(status("Saved"))

  expect desk.send(:clear) == :interrupted(:clear)
  expect desk.rows() == ["A", "48", "", "Saved"] and not desk.has_flags()
  reply = desk.station.send(:enter)
  expect Reply.parse(reply, 80).fields.is_empty()
  expect desk.host.receive(reply) == :accepted(:enter, job("A", 48, "", "Saved"))
}

test "a repaint draws what was last accepted, and not what was rejected or refused" {
  var desk = showing_job_a()
  desk.station.type_text("048")
  expect desk.ask(:pf(5)) == :accepted(:pf(5), job("A", 48, "Rush"))
  desk.refresh()
  expect desk.rows() == ["A", "048", "Rush", ""] and desk.has_flags()

  desk.station.press(:home)
  desk.station.type_text("600")
  expect desk.ask(:enter) is :rejected(:enter, _)
  desk.refresh()
  reply = desk.station.send(:enter)
  expect desk.host.receive(reply[..2]) fails Malformed.truncated
  desk.refresh()
  expect desk.rows() == ["A", "48", "Rush", ""]
  expect desk.ask(:enter) == :accepted(:enter, job("A", 48, "Rush"))
}

test "a job that's shown replaces the one that was accepted" {
  var desk = showing_job_a()
  desk.station.type_text("48")
  expect desk.ask(:enter) == :accepted(:enter, job("A", 48, "Rush"))
  desk.show(job_b())

  expect desk.send(:clear) == :interrupted(:clear)
  expect desk.rows() == ["B", "7", "Slow", ""]
  expect desk.ask(:enter) == :accepted(:enter, job_b())
}
