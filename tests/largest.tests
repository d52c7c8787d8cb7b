// The largest screen, with the most fields that it can have and with the widest.
import blockform { Field, Form, Record, Session, Terminal, Value }

const side = 128

test "8,192 fields of one cell each" {
  set_time_limit(120s)
  fields = List.filled_by(side * side / 2, index => {
    Field { name: "f{index}", row: index * 2 / side, column: index * 2 % side, width: 1 }
  })

  form = Form.new(fields, [], side, side)
  var host = Session.new(form), station = Terminal.new(side, side)
  station.receive(host.show(Record()))
  station.type_text("x".repeat(fields.size))
  typed: Record = Map.of(fields, field => (field.name, Value.text("x")))
  expect host.receive(station.send(:enter)) == :accepted(:enter, typed)
  station.receive(host.show(typed))
  expect station.screen == form.render(typed)
}

test "one field that goes all the way around" {
  form =
    Form.new([Field { name: "all", row: 100, column: 7, width: side * side - 1 }], [], side, side)
  var host = Session.new(form), station = Terminal.new(side, side), record = Record()
  record["all"] = :text("abc".repeat(5461))
  station.receive(host.show(record))
  station.press(:delete)
  record["all"] = :text("bc" + "abc".repeat(5460))
  expect host.receive(station.send(:enter)) == :accepted(:enter, record)

  station.receive(host.show(record))
  station.press(:erase_to_end)
  record["all"] = :empty
  expect host.receive(station.send(:enter)) == :accepted(:enter, record)
  expect host.show(record).size < 16
}

test "8,192 numbers that were accepted are still there after Clear" {
  set_time_limit(120s)
  fields = List.filled_by(side * side / 2, index => {
    (row, column) = (index * 2 / side, index * 2 % side)
    Field { name: "f{index}", row, column, width: 1, kind: :number(1, 500) }
  })

  form = Form.new(fields, [], side, side)
  var host = Session.new(form), station = Terminal.new(side, side)
  station.receive(host.show(Record()))
  station.type_text("7".repeat(fields.size))
  typed: Record = Map.of(fields, field => (field.name, Value.number(7)))
  expect host.receive(station.send(:enter)) == :accepted(:enter, typed)
  station.receive(host.refresh(Record()))

  expect host.receive(station.send(:clear)) == :interrupted(:clear)
  station.receive(host.refresh(Record()))
  expect station.screen == form.render(typed)
}
