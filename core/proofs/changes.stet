// How the effect of a message grows as orders are added to it.

part of changes

// The effect of the orders after the command and the control byte.
spec fn written(message: [u8], size: Int, start: Int?) -> Effect? {
  require message.size >= 2

  no_effect(size, start).after(message[2..])
}

spec fn cell_order(code: Code) -> [u8] {
  if is_attribute(code) { [orders.field_order, attribute_to_wire(code)] } else { [code] }
}

proof fn orders_are_added(earlier: [u8], later: [u8], start: Int?, done: Effect) {
  require earlier.size >= 2, earlier.is_prefix_of(later)
  require written(earlier, done.stored.size, start) == done
  claim written(later, done.stored.size, start) == done.after(later[earlier.size..])

  orders_join(no_effect(done.stored.size, start), earlier[2..], later[earlier.size..])
}

proof fn order_is_added(earlier: [u8], later: [u8], size: Int, start: Int?) {
  about written(earlier, size, start), written(later, size, start)

  require 2 <= earlier.size < later.size, earlier.is_prefix_of(later)
  require later.size == earlier.size + order_size(later[earlier.size])

  claim if written(earlier, size, start) is some(done) {
    written(later, size, start) == done.after_one(later[earlier.size..])
  }

  orders_join(no_effect(size, start), earlier[2..], later[earlier.size..])
}

proof fn text_is_added(
  earlier: [u8],
  later: [u8],
  start: Int?,
  done: Effect,
  at: Int,
  text: [Code],
) {
  require earlier.size >= 2, later == earlier + text, text.size >= 1
  require written(earlier, done.stored.size, start) == done, done.current == at
  require 0 <= at, at + text.size <= done.stored.size, every code in text { is_text(code) }
  claim written(later, done.stored.size, start) == done.storing(at, text)

  orders_are_added(earlier, later, start, done)
  text_is_stored(done, at, text, text.size)
}

proof fn cells_are_added(
  earlier: [u8],
  later: [u8],
  start: Int?,
  done: Effect,
  at: Int,
  cells: [Code],
) {
  require earlier.size >= 2, later == earlier + cells.flat_map(cell_order)
  require written(earlier, done.stored.size, start) == done, done.current == at
  require 0 <= at, at + cells.size < done.stored.size
  decreases cells.size
  claim written(later, done.stored.size, start) == done.storing(at, cells)

  if cells.size == 0 {} else {
    last = cells.size - 1
    middle = earlier + cells[..last].flat_map(cell_order)
    cells_are_added(earlier, middle, start, done, at, cells[..last])
    order_is_added(middle, later, done.stored.size, start)
    prove done.storing(at, cells[..last]).storing(at + last, [cells[last]])
      == done.storing(at, cells)
  }
}
