#!/bin/sh
# Releases programs that say `must not panic` from a new project, as a user of the package would.
# The package's claims are proved again there, and less is taken for granted than here.
set -eu

package=$PWD
project=$(mktemp -d)
trap 'rm -rf "$project"' EXIT

cd "$project"
stet new . tool empty > /dev/null
stet add "$package" factory/blockform > /dev/null

release() {
  cat > src/main.stet
  stet release
  out/main
}

# The smallest program that shows a form.
release << 'END'
must not panic

import factory/blockform { Field, Form, Record, Session }

fn main() {
  var host = Session.new(Form.new([Field { name: "count", row: 1, column: 8, width: 4 }]))
  Console.print("{host.show(Record()).size}")
}
END

# One that reads a reply and answers it, with no table.
release << 'END'
must not panic

import factory/blockform { Field, Form, Record, Session }

fn main() {
  var host = Session.new(Form.new([Field { name: "count", row: 1, column: 8, width: 4 }]))
  _ = host.show(Record())
  outcome = host.receive([0x7d, 0x40, 0x40])
  Console.print("{outcome is :accepted(_, _)} {host.refresh(Record(), "count").size}")
}
END

# A release only proves the code that it reaches, so this one makes every public call.
release << 'END'
must not panic

import factory/blockform {
  Column, Field, Form, Label, Record, Reply, Screen, Session, Table, Terminal, Value,
}

fn converse(form: Form) {
  var host = Session.new(form), station = Terminal.new()
  station.receive(host.show(Record(), "picked", 1, [Record()]))
  station.type_text("12")
  station.press(:tab)
  outcome = host.receive(station.send(:pf(8)))
  station.receive(host.refresh(Record()))
  Console.print("{outcome is :turned(_)} on page {host.page()} of {host.page_count()}")
  Console.print(station.screen.text().trim())
}

fn map_without_session(form: Form) {
  bytes: List<u8> = [0x7d, 0x40, 0x40]
  reply = Reply.parse(bytes, form.render(Record()).size())
  for sent in reply.fields { Console.print(sent.text() else "") }
  value = form.read(Record(), reply).get("count") else Value.empty
  Console.print("{reply.key.sends_fields()} {value} {form.address_of("count") else 0}")
}

fn draw() {
  var screen = Screen.new()
  at = screen.address(1, 1) else return
  Console.print("{screen.cell(at) is :null} {screen.is_modified(at)} {screen.rows()}")
  Console.print("{screen.attribute_address(at) is none}")
  screen.set(at, :character('x'))
  screen.mark_modified(at)
  screen = blockform.apply(screen, blockform.repaint(screen))
  screen.clear()
  Console.print("{blockform.update(screen, screen).size}")
}

fn main() {
  fields = [Field { name: "count", row: 1, column: 8, width: 4, kind: :number(1, 500) }]
  picked = Column { name: "picked", column: 1, width: 3, display: :hidden }
  table = Table { first_row: 2, rows: 3, columns: [picked] }
  form = Form.new(fields, [Label { row: 1, column: 1, text: "Count" }], table: table)
  converse(form)
  map_without_session(form)
  draw()
}
END
