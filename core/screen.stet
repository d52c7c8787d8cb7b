// A screen's memory, which is one flat array with a byte for each cell. A field begins at an
// attribute cell and runs to the next, even around the end of the array.

must not panic

import ./ebcdic { Graphic }
import ./wire { Address, CellCount, max_cells }

// What a cell stores: a null, an attribute or a Graphic. An attribute is 0x20 plus the bits below,
// which puts it among the codes that no character has. So two screens can be compared as bytes.
internal type Code = u8 where it == 0 or 0x20 <= it <= 0xfe

internal const null: Code = 0

const protected_bit: u8 = 0x10
const numeric_bit: u8 = 0x08
const display_bits: u8 = 0x06
const modified_bit: u8 = 0x01

// What the display bits are for two of the displays.
const bright_bits: u8 = 0x04
const hidden_bits: u8 = 0x06

internal fn is_attribute(code: u8) -> Bool { 0x20 <= code < 0x40 }

// These three are for an attribute's code.
internal fn is_protected(code: Code) -> Bool { code & protected_bit != 0 }
internal fn is_numeric(code: Code) -> Bool { code & numeric_bit != 0 }
internal fn is_flagged(code: Code) -> Bool { code & modified_bit != 0 }

// What the modified flag adds to an attribute's code. It's the lowest bit, so that's 1 or 0.
internal spec fn flag_of(code: u8) -> Int { code % 2 }

internal fn flagged(code: Code) -> Code {
  require is_attribute(code)

  code | modified_bit
}

// Turns off the flag if the code is an attribute's.
internal fn unflagged(code: Code) -> Code {
  if is_attribute(code) { code & ~modified_bit } else { code }
}

// A hidden field stays hidden.
internal fn brightened(code: Code) -> Code {
  require is_attribute(code)
  claim is_attribute(result) and is_flagged(result) == is_flagged(code)
  claim result == spec_brightened(code)
  claim attribute_of(result)
    == Attribute { ..attribute_of(code), display: if hides(code) { :hidden } else { :bright } }

  if hides(code) { code } else { code - (code & display_bits) + 2 * u8(Int(Display.bright)) }
}

// On the wire an attribute has six bits, of which the second lowest is unused.
internal fn attribute_from_wire(byte: u8) -> Code { 0x20 + (byte & 0x3c) / 2 + (byte & 1) }

internal fn attribute_to_wire(code: Code) -> u8 {
  require is_attribute(code)
  claim attribute_from_wire(result) == code

  wire.printable((code & 0x1e) * 2 + (code & 1))
}

// The cases are in the order of their two bits. A selectable field looks normal, and can be picked
// by a light pen.
pub type Display = normal | selectable | bright | hidden

// The cursor skips a field that's both protected and numeric.
pub data Attribute {
  is_protected: Bool = false,
  is_numeric: Bool = false,
  display: Display = :normal,
}

internal fn Attribute.code(self) -> Code {
  claim is_attribute(result) and attribute_of(result) == self and not is_flagged(result)

  Code(0x20 + 16 * Int(@is_protected) + 8 * Int(@is_numeric) + 2 * Int(@display))
}

fn attribute_of(code: Code) -> Attribute {
  Attribute {
    is_protected: is_protected(code),
    is_numeric: is_numeric(code),
    display: Display.all[(code >> 1) & 3],
  }
}

// A null looks like a space, but is never sent back.
pub type Cell = null | character(Char) | attribute(Attribute)

pub data BadSize { rows: Int, columns: Int }
pub data Unprintable { character: Char }

BadSize is Shown {
  fn text(self) -> Text {
    "a screen has 1 to {max_cells} cells, so it can't be {@rows}x{@columns}"
  }
}

Unprintable is Shown {
  fn text(self) -> Text {
    "the station can't show U+{Int(@character).hex(4).upper_ascii()}"
  }
}

pub type Screen { pub readonly columns: CellCount, internal cells: List<Code>, pub cursor: Address }
  where cursor < cells.size <= max_cells

pub Screen is Equal

// Returns a screen of nulls, with no fields.
pub fn Screen.new(rows: Int = 24, columns: Int = 80) -> Screen fails BadSize {
  claim succeeds == (rows >= 1 and columns >= 1 and rows * columns <= max_cells)

  height = CellCount.of(rows) else fail BadSize { rows, columns }
  width = CellCount.of(columns) else fail BadSize { rows, columns }
  size = CellCount.of(height * width) else fail BadSize { rows, columns }
  Screen { columns: width, cells: List.filled(size, null), cursor: 0 }
}

pub fn Screen.size(self) -> CellCount { @cells.size }
pub fn Screen.rows(self) -> Int { @cells.size / @columns }

internal spec fn Screen.has_shape_of(self, other: Screen) -> Bool {
  @cells.size == other.cells.size and @columns == other.columns
}

// Rows and columns are counted from 0. Returns none for a place that's off the screen.
pub fn Screen.address(self, row: Int, column: Int) -> Address? {
  claim if result is some(address) { address < @size() }

  if not (0 <= row < @size() and 0 <= column < @columns) { return none }
  address = row * @columns + column
  if address < @size() { address } else { none }
}

// Returns the address that's some cells further on, going around the end of the screen.
internal fn Screen.ahead(self, address: Address, count: Int) -> Address {
  require address < @size(), 0 <= count <= @size()

  if address + count < @size() { address + count } else { address + count - @size() }
}

internal fn Screen.behind(self, address: Address) -> Address {
  require address < @size()

  if address == 0 { @size() - 1 } else { address - 1 }
}

pub fn Screen.cell(self, address: Address) -> Cell {
  require address < @size()
  claim if spec_attribute_of(@cells[address]) is some(attribute) { result == :attribute(attribute) }

  code = @cells[address]
  if Graphic.of(code) is some(graphic) { return :character(ebcdic.decode(graphic)) }
  if code == null { :null } else { :attribute(attribute_of(code)) }
}

// Changes any cell, as only the host may. A new attribute's field isn't modified.
pub fn Screen.set(edit self, address: Address, cell: Cell) fails Unprintable {
  require address < @size()

  @cells[address] = match cell {
    :null => null
    :character(character) => ebcdic.encode(character) else fail Unprintable { character }
    :attribute(attribute) => attribute.code()
  }
}

pub fn Screen.clear(edit self) {
  @cells.fill(null)
  @cursor = 0
}

// How many steps forward it is from one cell to another.
internal spec fn distance(from: Int, to: Int, size: Int) -> Int {
  if from <= to { to - from } else { to - from + size }
}

// Whether `owner` is the nearest attribute at or before an address, going around the screen.
internal spec fn owns(cells: [Code], owner: Int, address: Int) -> Bool {
  0 <= owner < cells.size and is_attribute(cells[owner]) and every other in 0..cells.size {
    if is_attribute(cells[other]) {
      distance(owner, address, cells.size) <= distance(other, address, cells.size)
    }
  }
}

// Returns the address of the attribute whose field has this cell, or none if there are no fields.
pub fn Screen.attribute_address(self, address: Address) -> Address? {
  require address < @size()
  claim if result is some(found) { found < @size() and is_attribute(@cells[found]) }
  claim match result {
    some(found) => owns(@cells, found, address)
    none => every code in @cells { not is_attribute(code) }
  }

  @cells[..address + 1].find_last_where(is_attribute) else @cells.find_last_where(is_attribute)
}

// Whether the field that has this cell would be sent back.
pub fn Screen.is_modified(self, address: Address) -> Bool {
  require address < @size()

  @attribute_address(address) is some(found) and is_flagged(@cells[found])
}

// Has the field that has this cell sent back, as if the operator had typed in it.
pub fn Screen.mark_modified(edit self, address: Address) {
  require address < @size()

  if @attribute_address(address) is some(found) { @cells[found] = flagged(@cells[found]) }
}

// Returns what the operator sees, with a line for each row. Attributes, nulls and the characters of
// hidden fields are all spaces, which are left off the end of a line.
pub fn Screen.text(self) -> Text {
  var output = "", line = ""
  var is_hidden = @attribute_address(0) is some(found) and hides(@cells[found])
  for address, code in @cells {
    if is_attribute(code) { is_hidden = hides(code) }
    line.push_char(match Graphic.of(code) {
      some(graphic) if not is_hidden => ebcdic.decode(graphic)
      else => ' '
    })

    if (address + 1) % @columns == 0 {
      output.add("{line.trim_end()}\n")
      line.clear()
    }
  }

  output
}

internal fn hides(code: Code) -> Bool { attribute_of(code).display is :hidden }

// The functions whose names begin with `spec_` are stand-ins for the ordinary ones of those names.
// A `proved require` that reaches ordinary code breaks a user's release, as AGENTS.md explains.
internal spec fn spec_is_attribute(code: u8) -> Bool { 0x20 <= code < 0x40 }
internal spec fn spec_is_flagged(code: u8) -> Bool { flag_of(code) == 1 }
internal spec fn spec_flagged(code: u8) -> Int { code - flag_of(code) + 1 }

// Returns none if the code isn't an attribute's.
internal spec fn spec_attribute_of(code: u8) -> Attribute? {
  if not spec_is_attribute(code) { return none }
  Attribute {
    is_protected: code & protected_bit != 0,
    is_numeric: code & numeric_bit != 0,
    display: Display.all[(code >> 1) & 3],
  }
}

internal spec fn spec_brightened(code: u8) -> Int {
  if code & display_bits == hidden_bits { code } else { code - (code & display_bits) + bright_bits }
}

internal spec fn Screen.spec_behind(self, address: Int) -> Int {
  if address == 0 { @cells.size - 1 } else { address - 1 }
}

// Each stand-in gives the same answer as the function that it stands in for.
pub proof fn stand_ins_agree(code: Code, buffer: Screen, address: Address) {
  require address < buffer.size()
  claim spec_is_attribute(code) == is_attribute(code) and spec_is_flagged(code) == is_flagged(code)
  claim if is_attribute(code) {
    spec_attribute_of(code) == attribute_of(code)
      and spec_flagged(code) == flagged(code)
      and spec_brightened(code) == brightened(code)
  }

  claim buffer.spec_behind(address) == buffer.behind(address)
}
