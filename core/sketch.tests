// Lets a test draw a screen as a line of text, with a character for each cell.
//
//   _  a null               [  an input attribute      #  a numeric input attribute
//   ]  a protected one      |  one that's skipped      *  a hidden input attribute
//   %  a bright numeric input attribute
//
// A ! after an attribute says that its field is modified, and a ^ comes before the cursor's cell.
// Neither takes a cell.
import codec
import ./screen { Attribute, Cell, Screen }

const symbols: List<(Char, Cell)> = [
  ('_', :null),
  ('[', :attribute(Attribute {})),
  ('#', :attribute(Attribute { is_numeric: true })),
  ('%', :attribute(Attribute { is_numeric: true, display: :bright })),
  (']', :attribute(Attribute { is_protected: true })),
  ('|', :attribute(Attribute { is_protected: true, is_numeric: true })),
  ('*', :attribute(Attribute { display: :hidden })),
]

pub fn screen_of(sketch: Str, rows: Int = 1) -> Screen {
  size = sketch.char_list().count(symbol => symbol is not '!' | '^')
  var drawn = Screen.new(rows, size / rows), address = 0
  for symbol in sketch.chars {
    match symbol {
      '!' => drawn.mark_modified(address - 1)
      '^' => drawn.cursor = address
      else => {
        drawn.set(address, symbols.first_where(pair => pair.0 == symbol)?.1 else :character(symbol))
        address += 1
      }
    }
  }

  drawn
}

pub fn sketch_of(drawn: Screen) -> Text {
  var sketch = ""
  for address in 0..drawn.size() {
    if address == drawn.cursor { sketch.push('^') }
    cell = drawn.cell(address)
    sketch.push_char(match cell {
      :character(character) => character
      else => symbols.first_where(pair => pair.1 == cell)?.0 else '?'
    })

    if cell is :attribute(_) and drawn.is_modified(address) { sketch.push('!') }
  }

  sketch
}

// Returns the bytes for some hex digits, which may have spaces among them.
pub fn bytes_of(hex: Str) -> List<u8> {
  codec.from_hex(hex.replace(" ", "")) else panic("the test's bytes aren't hex")
}
