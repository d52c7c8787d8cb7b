// What the orders of a message mean, for claims to use. This is never compiled. It takes one order
// or character at a time, and is the only link between the proofs of the code that writes messages
// and of the code that carries them out.

must not panic

import ./screen { attribute_from_wire }
import ./wire { address_in }

// What some orders have done so far, which doesn't depend on what the screen held.
internal spec data Effect {
  // For each cell, the last code that was stored in it.
  stored: [u8?],

  // Where the next code goes. If that isn't known, only a position order has a meaning.
  current: Int?,

  // Where the cursor was last put.
  cursor: Int?,
}

internal spec fn no_effect(size: Int, start: Int?) -> Effect {
  Effect { stored: range_list(0, size).map(_ => none), current: start, cursor: none }
}

// Returns none if any of the orders is damaged.
internal spec fn Effect.after(self, orders: [u8]) -> Effect? {
  decreases orders.size

  if orders.size == 0 { return self }
  size = order_size(orders[0])
  if orders.size < size { return none }
  (try @after_one(orders[..size])).after(orders[size..])
}

internal spec fn order_size(code: u8) -> Int {
  match code {
    0x11 => 3
    0x3c => 4
    0x1d => 2
    else => 1
  }
}

internal spec fn Effect.after_one(self, order: [u8]) -> Effect? {
  require order.size >= 1, order.size == order_size(order[0])

  if order[0] == 0x11 {
    address = address_in(order[1], order[2])
    return if address < @stored.size { Effect { ..self, current: address } } else { none }
  }

  at = try @current
  match order[0] {
    0x13 => Effect { ..self, cursor: at }
    0x1d => @storing(at, [attribute_from_wire(order[1])])
    0x3c => {
      stop = address_in(order[1], order[2])
      if stop < @stored.size and is_text(order[3]) { @repeating(at, stop, order[3]) } else { none }
    }
    else => if is_text(order[0]) { @storing(at, [order[0]]) } else { none }
  }
}

// Whether the code is a null or a character.
internal spec fn is_text(code: u8) -> Bool { code == 0 or 0x40 <= code <= 0xfe }

// Stores codes that don't go past the end of the screen.
internal spec fn Effect.storing(self, at: Int, codes: [u8]) -> Effect {
  end = at + codes.size
  Effect {
    stored: range_list(0, @stored.size).map(cell => {
      if at <= cell < end { some(codes[cell - at]) } else { @stored[cell] }
    }),
    current: if end < @stored.size { end } else { 0 },
    cursor: @cursor,
  }
}

internal spec fn Effect.repeating(self, at: Int, stop: Int, code: u8) -> Effect {
  Effect {
    stored: range_list(0, @stored.size).map(cell => {
      is_passed = if at < stop { at <= cell < stop } else { at <= cell or cell < stop }
      if is_passed { some(code) } else { @stored[cell] }
    }),
    current: stop,
    cursor: @cursor,
  }
}

// Whether the effect turns one array of cells into the other.
internal spec fn Effect.turns(self, before: [u8], after: [u8]) -> Bool {
  before.size == @stored.size
    and after.size == @stored.size
    and every cell in 0..after.size { after[cell] == (@stored[cell] else before[cell]) }
}

// A run of text can be taken all at once.
internal proof fn text_is_stored(effect: Effect, at: Int, orders: [u8], count: Int) {
  require effect.current == at, 0 <= at, 1 <= count <= orders.size
  require at + count <= effect.stored.size, every i in 0..count { is_text(orders[i]) }
  decreases count
  claim effect.after(orders) == effect.storing(at, orders[..count]).after(orders[count..])

  if count > 1 {
    text_is_stored(effect, at, orders, count - 1)
    prove effect.storing(at, orders[..count - 1]).storing(at + count - 1, [orders[count - 1]])
      == effect.storing(at, orders[..count])
  }
}

// Orders that follow whole ones carry on from where those stopped.
internal proof fn orders_join(effect: Effect, first: [u8], second: [u8]) {
  decreases first.size
  claim if effect.after(first) is some(middle) {
    effect.after(first + second) == middle.after(second)
  }

  if first.size > 0 and first.size >= order_size(first[0]) {
    size = order_size(first[0])
    if effect.after_one(first[..size]) is some(next) { orders_join(next, first[size..], second) }
  }
}
