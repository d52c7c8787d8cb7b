// A host offers jobs to an operator, and saves what's reported for each.
import blockform { Field, Form, Outcome, Record, Session, Terminal, Value }

fn job_form() -> Form {
  fields = [
    Field { name: "job", row: 0, column: 1, width: 6, is_protected: true },
    Field { name: "count", row: 1, column: 1, width: 4, kind: :number(1, 500) },
    Field { name: "note", row: 2, column: 1, width: 10 },
    Field { name: "status", row: 3, column: 1, width: 19, is_protected: true },
  ]

  Form.new(fields, [], 4, 20)
}

fn text_or_empty(text: Str) -> Value {
  if text.is_empty() { :empty } else { :text(text) }
}

fn job(name: Str, count: Int, note: Str, status: Str = "") -> Record {
  Map.of_pairs([
    ("job", Value.text(name)),
    ("count", :number(count)),
    ("note", text_or_empty(note)),
    ("status", text_or_empty(status)),
  ])
}

fn job_a() -> Record { job("A", 12, "Rush") }
fn job_b() -> Record { job("B", 7, "Slow") }

type Desk { host: Session, station: Terminal }

fn showing_job_a() -> Desk {
  var desk = Desk { host: Session.new(job_form()), station: Terminal.new(4, 20) }
  desk.show(job_a())
  desk
}

fn Desk.show(edit self, record: Record) { @station.receive(@host.show(record)) }

fn Desk.enter(edit self) -> Outcome { @host.receive(@station.send(:enter)) }

test "a reply that's unread stays with its job" {
  var desk = showing_job_a()
  desk.station.type_text("48")
  reply = desk.station.send(:enter)
  desk.show(job_b()) catch _ {}
  expect desk.host.receive(reply) == :accepted(:enter, job("A", 48, "Rush"))
}

test "a count that's half typed stays with its job" {
  var desk = showing_job_a()
  desk.station.type_text("4")
  desk.show(job_b()) catch _ {}
  desk.station.type_text("8")
  expect desk.enter() == :accepted(:enter, job("A", 48, "Rush"))
}
