// A host offers jobs to an operator, and saves what's reported for each.
import blockform {
  Field, Form, Malformed, OutOfTurn, Outcome, Problem, Record, Session, Terminal, Value,
}

fn job_form() -> Form {
  fields = [
    Field { name: "job", row: 0, column: 1, width: 6, is_protected: true },
    Field { name: "count", row: 1, column: 1, width: 4, kind: :number(1, 500) },
    Field { name: "note", row: 2, column: 1, width: 10 },
    Field { name: "status", row: 3, column: 1, width: 19, is_protected: true },
  ]

  Form.new(fields, [], 4, 20)
}

fn text_or_empty(text: Str) -> Value {
  if text.is_empty() { :empty } else { :text(text) }
}

fn job(name: Str, count: Int, note: Str, status: Str = "") -> Record {
  Map.of_pairs([
    ("job", Value.text(name)),
    ("count", :number(count)),
    ("note", text_or_empty(note)),
    ("status", text_or_empty(status)),
  ])
}

fn job_a() -> Record { job("A", 12, "Rush") }
fn job_b() -> Record { job("B", 7, "Slow") }

type Desk { host: Session, station: Terminal }

fn showing_job_a() -> Desk {
  var desk = Desk { host: Session.new(job_form()), station: Terminal.new(4, 20) }
  desk.show(job_a())
  desk
}

fn Desk.show(edit self, record: Record) { @station.receive(@host.show(record)) }

fn Desk.refresh(edit self, status: Str? = none) {
  var outputs = Record()
  if status is some(text) { outputs["status"] = :text(text) }
  @station.receive(@host.refresh(outputs))
}

fn Desk.enter(edit self) -> Outcome { @host.receive(@station.send(:enter)) }

test "a reply that's unread stays with its job" {
  var desk = showing_job_a()
  desk.station.type_text("48")
  reply = desk.station.send(:enter)
  expect desk.show(job_b()) fails OutOfTurn {}
  expect desk.host.receive(reply) == :accepted(:enter, job("A", 48, "Rush"))

  desk.show(job_b())
  expect desk.enter() == :accepted(:enter, job_b())
}

test "a count that's half typed stays with its job" {
  var desk = showing_job_a()
  desk.station.type_text("4")
  expect desk.show(job_b()) fails OutOfTurn {}
  desk.refresh("Job B waits")
  desk.station.type_text("8")
  expect desk.enter() == :accepted(:enter, job("A", 48, "Rush", "Job B waits"))

  desk.refresh()
  expect desk.show(job_b()) fails OutOfTurn {}
}

type Asking = interruption | clear | rejected | refused

test "any reply earns one answer, which a call that fails doesn't use up" {
  var desk = showing_job_a()
  match each(Asking.all) {
    :interruption => expect desk.host.receive(desk.station.send(:pa(1))) == :interrupted(:pa(1))
    :clear => expect desk.host.receive(desk.station.send(:clear)) == :interrupted(:clear)
    :rejected => {
      desk.station.type_text("600")
      expect desk.enter() is :rejected(:enter, _)
    }
    :refused => {
      _ = desk.station.send(:enter)
      expect desk.host.receive([0x7d, 0x40]) fails Malformed.truncated
    }
  }

  too_long = job("B", 7, "x".repeat(11))
  expect desk.show(too_long) fails Problem { field: "note", reason: :too_long }
  expect desk.refresh("x".repeat(20)) fails Problem { field: "status", reason: :too_long }
  desk.show(job_b())
  expect desk.show(each(job_b(), too_long)) fails OutOfTurn {}
  expect desk.enter() == :accepted(:enter, job_b())
}

test "a refresh that's a session's first message takes the first turn" {
  var desk = Desk { host: Session.new(job_form()), station: Terminal.new(4, 20) }
  desk.refresh("Idle")
  expect desk.show(job_a()) fails OutOfTurn {}
}
