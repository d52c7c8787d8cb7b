// What a reply has to report of a screen, and what its bytes mean. None of this is compiled.

part of replies

internal spec data Sent { address: Int, codes: [u8] }

// The codes from an attribute up to the next, going around the screen, without their nulls.
internal spec fn text_after(cells: [Code], owner: Int) -> [u8] {
  require 0 <= owner < cells.size

  around = cells[owner + 1..] + cells[..owner + 1]
  around[..around.find_where(is_attribute) else 0].filter(code => code != null)
}

internal spec fn is_sent(cells: [Code], owner: Int) -> Bool {
  0 <= owner < cells.size and is_attribute(cells[owner]) and is_flagged(cells[owner])
}

internal spec fn sent_for(cells: [Code], owner: Int) -> Sent {
  require 0 <= owner < cells.size

  Sent {
    address: if owner + 1 < cells.size { owner + 1 } else { 0 },
    codes: text_after(cells, owner),
  }
}

// The modified fields whose attributes come before `end`.
internal spec fn modified_fields(cells: [Code], end: Int) -> [Sent] {
  claim every index, sent in result {
    owner = if sent.address == 0 { cells.size - 1 } else { sent.address - 1 }
    owner < end
      and is_sent(cells, owner)
      and sent == sent_for(cells, owner)
      and every other in 0..index { result[other].address != sent.address }
  }

  claim every owner in 0..end {
    if is_sent(cells, owner) { result.has(sent_for(cells, owner)) }
  }

  if end <= 0 { return [] }
  earlier = modified_fields(cells, end - 1)
  if is_sent(cells, end - 1) { earlier + [sent_for(cells, end - 1)] } else { earlier }
}

// Whether the reply has each modified field once, with all of its text, and nothing else.
internal spec fn Reply.reports(self, buffer: Screen) -> Bool {
  @cursor == buffer.cursor
    and (@loose_codes.is_empty() or every code in buffer.cells { not is_attribute(code) })
    and as_sent(@fields) == modified_fields(buffer.cells, buffer.cells.size)
}

internal spec fn as_sent(fields: [Returned]) -> [Sent] {
  fields.map(field => Sent { address: field.address, codes: field.codes })
}

internal spec fn are_graphics(codes: [u8]) -> Bool {
  every code in codes { 0x40 <= code <= 0xfe }
}

// Whether each code is one that a key stores: a character, Dup or Field Mark.
internal spec fn are_keyed(codes: [u8]) -> Bool {
  every code in codes { code is 0x40..=0xfe | 0x1c | 0x1e }
}

// The UTF-8 for some characters' codes.
internal spec fn decoded(codes: [u8]) -> [u8] {
  codes.flat_map(code => if Graphic.of(code) is some(graphic) {
    "{ebcdic.decode(graphic)}".bytes
  } else {
    []
  })
}

// Where the text that starts these bytes ends.
spec fn text_size(bytes: [u8]) -> Int { bytes.find_where(byte => byte == 0x11) else bytes.size }

// Splits bytes that start at a position order. Returns none if they're damaged.
spec fn fields_in(bytes: [u8], size: Int) -> [Sent]? {
  decreases bytes.size

  if bytes.size == 0 { return [] }
  if bytes.size < 3 or bytes[0] != 0x11 or address_in(bytes[1], bytes[2]) >= size { return none }
  end = 3 + text_size(bytes[3..])
  [Sent { address: address_in(bytes[1], bytes[2]), codes: bytes[3..end] }]
    + try fields_in(bytes[end..], size)
}

// The fields after a key's code, the cursor's address and any loose text.
spec fn fields_of(bytes: [u8], size: Int) -> [Sent]? {
  if bytes.size < 3 or address_in(bytes[1], bytes[2]) >= size { return none }
  fields_in(bytes[3 + text_size(bytes[3..])..], size)
}
