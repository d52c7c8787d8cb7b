// Times each step of a conversation, on the usual screen and on the largest, and with a table.
import blockform {
  Attention, Column, Field, Form, Label, Record, Reply, Screen, Session, Table, Terminal,
}
import extra/timing

// Each row has a label and an input field in every 40 columns.
fn form_of(rows: Int, columns: Int) -> Form {
  var fields = List<Field>(), labels = List<Label>()
  for row in 0..rows {
    for part in 0..columns / 40 {
      labels.push(Label { row, column: part * 40 + 1, text: "Reading {labels.size}" })
      fields.push(Field { name: "field{fields.size}", row, column: part * 40 + 14, width: 24 })
    }
  }

  Form.new(fields, labels, rows, columns)
}

// The first `changed` fields depend on the version.
fn record_of(count: Int, changed: Int, version: Int) -> Record {
  var record = Record()
  for index in 0..count {
    seed = if index < changed { index + version * 1009 + 1 } else { index }
    record["field{index}"] = :text("{(seed * 2_654_435_761).hex(8)} lot {seed % 977}")
  }

  record
}

fn measure(rows: Int, columns: Int) {
  form = form_of(rows, columns)
  count = rows * (columns / 40)
  record = record_of(count, 0, 0)
  first = form.render(record)
  few = timing.inputs(List.filled_by(16, version => form.render(record_of(count, 3, version))))
  screens = List.filled_by(16, version => form.render(record_of(count, count, version)))
  all = timing.inputs(screens)
  paintings = timing.inputs(screens.map(screen => blockform.repaint(screen)))

  var host = Session.new(form), station = Terminal.new(rows, columns)
  station.receive(host.show(record))
  for _ in 0..3 {
    station.type_text("bolt")
    station.press(:tab)
  }

  typed = timing.inputs([copy station])
  var idle = Terminal.new(rows, columns)
  interruption = idle.send(:pa(1))
  replies = timing.inputs([station.send(:enter)])
  records = timing.inputs([copy record])

  report = timing.run((edit bench) => {
    bench.time("update, 3 fields", few, after => blockform.update(first, after))
    bench.time("update, all fields", all, after => blockform.update(first, after))
    bench.time("repaint", all, wanted => blockform.repaint(wanted))
    bench.time("apply a repaint", paintings, message => blockform.apply(first, message))
    bench.time_with_setup(
      "send a reply",
      typed,
      ready => copy ready,
      (take ready) => {
        var sender = take ready
        sender.send(:enter)
      },
    )

    bench.time("render", records, values => form.render(values))
    bench.time(
      "read a reply",
      replies,
      bytes => form.read(record, Reply.parse(bytes, first.size())),
    )
    bench.time("session receive", replies, bytes => host.receive(bytes))
    bench.time("session show", records, values => {
      _ = host.receive(interruption)  // A record can only be shown in answer to a reply.
      host.show(values)
    })
  })

  Console.print("{rows}x{columns}, with {count} fields\n{report.text()}")
}

// A page has five lines of three columns. Each call reads a reply and answers it.
fn measure_table(line_count: Int) {
  columns =
    List.filled_by(3, index => Column { name: "field{index}", column: index * 26 + 1, width: 24 })
  form = Form.new([], table: Table { first_row: 2, rows: 5, columns })
  var host = Session.new(form), station = Terminal.new()
  lines = List.filled_by(line_count, version => record_of(3, 3, version))
  station.receive(host.show(Record(), "field0", line_count / 2, lines))
  station.type_text("bolt")

  replies = [Attention.pf(8), :pf(7), :enter].map(key => {
    var sender = copy station
    sender.send(key)
  })

  turns = timing.inputs(copy replies[..2])
  enters = timing.inputs(copy replies[2..])
  report = timing.run((edit bench) => {
    bench.time("turn", turns, bytes => (host.receive(bytes), host.refresh(Record())))
    bench.time("accept", enters, bytes => (host.receive(bytes), host.refresh(Record())))
  })

  Console.print("24x80, with {line_count} lines\n{report.text()}")
}

fn main() {
  measure(24, 80)
  measure(128, 128)
  for line_count in [10, 10_000] { measure_table(line_count) }
}
