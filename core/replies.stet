// What a station sends when the operator presses an attention key. That's the key's code and the
// cursor's address, and then for each modified field a position order and its characters. Nulls are
// left out, so an erased field is a position with nothing after it.

part reports, proofs/replies

must not panic

import masks
import ./ebcdic { Graphic }
import ./screen { Code, Screen, is_attribute, is_flagged, null }
import ./wire {
  Address, CellCount, Malformed, address_in, encode_address, position_order, read_address,
}

pub type FunctionNumber = Int where 1 <= it <= 24
pub type AttentionNumber = Int where 1 <= it <= 3

// Enter and the function (PF) keys send the modified fields. The others send only their own code.
pub type Attention = enter | pf(FunctionNumber) | pa(AttentionNumber) | clear

const enter_code: u8 = 0x7d
const clear_code: u8 = 0x6d
const pa_codes: [u8; 3] = [0x6c, 0x6e, 0x6b]

const pf_codes: [u8; 24] = [
  0xf1, 0xf2, 0xf3, 0xf4, 0xf5, 0xf6, 0xf7, 0xf8, 0xf9, 0x7a, 0x7b, 0x7c,
  0xc1, 0xc2, 0xc3, 0xc4, 0xc5, 0xc6, 0xc7, 0xc8, 0xc9, 0x4a, 0x4b, 0x4c,
]

pub fn Attention.sends_fields(self) -> Bool { self is :enter | :pf(_) }

fn Attention.code(self) -> u8 {
  claim attention_of(result) == self

  match self {
    :enter => enter_code
    :pf(number) => pf_codes[number - 1]
    :pa(number) => pa_codes[number - 1]
    :clear => clear_code
  }
}

fn attention_of(code: u8) -> Attention? {
  if code == enter_code { return :enter }
  if code == clear_code { return :clear }
  if pf_codes.find(code) is some(index) { return :pf(index + 1) }
  :pa((try pa_codes.find(code)) + 1)
}

internal simd fn build(buffer: Screen, key: Attention) -> List<u8> {
  claim Reply.parse(result, buffer.size()) returns reply
    and reply.key == key
    and if key.sends_fields() { reply.reports(buffer) }

  var bytes: List<u8> = [key.code()]
  if not key.sends_fields() { return bytes }
  size = buffer.size()
  bytes.put_be16(encode_address(buffer.cursor, size))

  cells = buffer.cells[..]
  first = next_where(cells, 0, is_attribute)
  if first == size { put_characters(edit bytes, cells) }

  spec head = bytes
  spec var body: [u8] = []
  var end = first
  loop {
    invariant fields_in(body, size) == modified_fields(cells, end)

    owner = next_where(cells, end, code => is_attribute(code) & is_flagged(code))
    proof unflagged_are_skipped(cells, end, owner)
    if owner == size { break }
    spec start = bytes.size
    end = next_where(cells, owner + 1, is_attribute)
    bytes.push(position_order)
    bytes.put_be16(encode_address(buffer.ahead(owner, 1), size))
    put_characters(edit bytes, cells[owner + 1..end])
    if end == size { put_characters(edit bytes, cells[..first]) }

    proof text_is_in_pieces(cells, first, owner, end)
    prove bytes[start..][3..] == text_after(cells, owner)
    proof unflagged_are_skipped(cells, owner + 1, end)
    proof field_is_added(body, bytes[start..], size)
    spec body = body + bytes[start..]
  }

  prove 3 + text_size(bytes[3..]) == head.size and bytes[head.size..] == body
  bytes
}

// Searches 32 cells at a time. Returns the number of cells if none matches.
inline fn next_where(cells: [Code], from: Size, matches: fn(Code) -> Bool) -> Size {
  require from <= cells.size
  claim from <= result <= cells.size
  claim every at in from..result { not matches(cells[at]) }
  claim result == cells.size or matches(cells[result])

  var at = from
  while at + 32 <= cells.size {
    found = masks.bitmask_x32(lane => matches(cells[at + lane]))
    if found != 0 { return at + found.trailing_zeros() }
    at += 32
  }

  at + (cells[at..].find_where(matches) else cells.size - at)
}

fn put_characters(edit bytes: List<u8>, cells: [Code]) {
  claim bytes == old bytes + cells.filter(code => code != null)

  for code in cells {
    if code != null { bytes.push(code) }
  }
}

// A modified field. Its address is that of the cell after its attribute.
pub data Returned { address: Address, codes: [u8] }

// Returns none if the field has a control code, such as the one that a Dup key stores.
pub fn Returned.text(self) -> Text? {
  claim (result is not none) == are_graphics(@codes)
  claim if result is some(text) { text.bytes == decoded(@codes) }

  var text = ""
  for code in @codes { text.push_char(ebcdic.decode(try Graphic.of(code))) }
  text
}

// The Dup and Field Mark keys store these, and no key stores any other control code.
const dup_code: u8 = 0x1c
const field_mark_code: u8 = 0x1e

internal fn Returned.is_garbled(self) -> Bool {
  claim result == not are_keyed(@codes)

  @codes.any(code => Graphic.of(code) is none and code != dup_code and code != field_mark_code)
}

// It borrows the bytes that it was read from.
pub data Reply {
  key: Attention,

  // This is none if the key doesn't send fields.
  cursor: Address?,
  fields: List<Returned>,

  // A screen with no fields sends all of its characters here.
  loose_codes: [u8],
}

// Reads a reply from a screen that has `size` cells.
pub fn Reply.parse(bytes: [u8], size: CellCount) -> Reply fails Malformed {
  claim terminates
  claim if succeeds { result.fields.all(field => field.address < size) }

  // It accepts just the replies that are whole, and loses none of their fields.
  claim succeeds
    == (bytes.size >= 1
      and attention_of(bytes[0]) is some(key)
      and if key.sends_fields() { fields_of(bytes, size) is not none } else { bytes.size == 1 })

  claim if succeeds and result.key.sends_fields() {
    as_sent(result.fields) == fields_of(bytes, size)
      and result.cursor == address_in(bytes[1], bytes[2])
      and result.loose_codes == bytes[3..3 + text_size(bytes[3..])]
  }

  claim if succeeds { result.key == attention_of(bytes[0]) }

  key = attention_of(bytes.first() else fail :truncated) else fail :unknown_code(0)
  if not key.sends_fields() {
    if bytes.size > 1 { fail :unknown_code(1) }
    return Reply { key, cursor: none, fields: [], loose_codes: bytes[..0] }
  }

  cursor = read_address(bytes, 1, size)
  var offset = 3 + bytes[3..].find_or_end(position_order), fields = List<Returned>()
  loose_codes = bytes[3..offset]
  while offset < bytes.size {
    invariant offset == bytes.size or (offset < bytes.size and bytes[offset] == position_order)
    invariant fields_of(bytes, size) == match fields_in(bytes[offset..], size) {
      some(rest) => some(as_sent(fields) + rest)
      none => none
    }

    address = read_address(bytes, offset + 1, size)
    start = offset + 3
    offset = start + bytes[start..].find_or_end(position_order)
    fields.push(Returned { address, codes: bytes[start..offset] })
  }

  Reply { key, cursor, fields, loose_codes }
}
