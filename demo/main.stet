// A host and a station in one program. The operator reports a job, makes a mistake and corrects it.
// In a factory, the bytes between the two would go over a link.
import blockform { Field, Form, Label, Record, Session, Terminal }

fn job_form() -> Form {
  fields = [
    Field { name: "job", row: 1, column: 8, width: 10, is_protected: true },
    Field { name: "good", row: 2, column: 8, width: 4, kind: :number(0, 500), is_required: true },
    Field { name: "shift", row: 2, column: 24, width: 6 },
    Field { name: "note", row: 3, column: 8, width: 24 },
    Field { name: "status", row: 4, column: 1, width: 38, is_protected: true, display: :bright },
  ]

  labels = [
    Label { row: 0, column: 1, text: "PRESS 4: JOB REPORT", display: :bright },
    Label { row: 1, column: 1, text: "Job" },
    Label { row: 2, column: 1, text: "Good" },
    Label { row: 2, column: 17, text: "Shift" },
    Label { row: 3, column: 1, text: "Note" },
  ]

  Form.new(fields, labels, rows: 5, columns: 40)
}

// Returns the host's next message.
fn answer(edit host: Session, reply: [u8]) -> List<u8> {
  Console.print("The station sends {reply.size} bytes.")
  match host.receive(reply) {
    :accepted(_, record) => {
      Console.print("Saved good={record["good"]} shift={record["shift"]} note={record["note"]}")
      var saved = copy record
      saved["status"] = :text("Saved")
      host.show(saved)
    }
    :rejected(_, problems) => {
      var status = Record()
      status["status"] = :text("{problems[0]}")
      host.refresh(status, focus: problems[0].field)
    }
    :interrupted(_) => host.refresh(Record())
    :accepted_with_lines(_, _, _) | :turned(_) => panic("the form has no table")
  }
}

fn deliver(edit station: Terminal, message: [u8]) {
  station.receive(message)
  Console.print("The host sends {message.size} bytes.")
  border = "+{"-".repeat(station.screen.columns)}+"
  Console.print(border)
  for line in station.screen.text().lines() {
    Console.print("|{line.pad_end(station.screen.columns)}|")
  }

  Console.print(border)
}

fn main() {
  var host = Session.new(job_form()), station = Terminal.new(rows: 5, columns: 40)
  var job = Record()
  job["job"] = :text("HINGE-0042")
  job["shift"] = :text("Night")
  job["note"] = :text("Check the die first")
  deliver(edit station, host.show(job))

  // The operator types a count, passes over the shift and erases the note.
  station.type_text("840")
  for _ in 0..2 { station.press(:tab) }
  station.press(:erase_to_end)
  message = answer(edit host, station.send(:enter))
  deliver(edit station, message)

  station.type_text("48")
  last_message = answer(edit host, station.send(:enter))
  deliver(edit station, last_message)
}
