import ./sketch { bytes_of, screen_of }

// Some text that doesn't change is added, so that an update is shorter than a repaint.
fn update_of(before: Str, after: Str) -> List<u8> {
  rest = "]the rest of the screen"
  update(screen_of(before + rest), screen_of(after + rest))
}

test "a screen that hasn't changed only needs its keyboard unlocked" {
  expect update_of("[!a^b", "[!a^b") == bytes_of("f1c2")
}

test "a gap is crossed in whichever way is shorter" {
  expect update_of("abcdef", "aXcdYf") == bytes_of("f1c2 1140c1 e7 8384 e8")
  expect update_of("abcdef", "aXcdeY") == bytes_of("f1c2 1140c1 e7 1140c5 e8")
  expect update_of("ab[def", "aX[Yef") == bytes_of("f1c2 1140c1 e7 1d40 e8")
  expect update_of("ab[def", "aX[dYf") == bytes_of("f1c2 1140c1 e7 1140c4 e8")
}

test "a repeat is used for five cells or more" {
  expect update_of("abcdefg", "a____fg") == bytes_of("f1c2 1140c1 00000000")
  expect update_of("abcdefg", "a_____g") == bytes_of("f1c2 1140c1 3c40c600")
  expect update_of("a_____g", "______g") == bytes_of("f1c2 114040 00")
  expect update_of("ab____g", "______G") == bytes_of("f1c2 114040 3c40c600 c7")
}

test "the cursor is placed on the way, if it can be" {
  expect update_of("abcde", "a^Xcde") == bytes_of("f1c2 1140c1 13 e7")
  expect update_of("abcde", "aX^cde") == bytes_of("f1c2 1140c1 e7 13")
  expect update_of("abcde", "abcd^e") == bytes_of("f1c2 1140c4 13")
}

test "flags are reset together, unless most of them stay on" {
  expect update_of("[!a[!b[!c", "[a[b[c") == bytes_of("f1c3")
  expect update_of("[!a[!b[!c", "[a[b[!c") == bytes_of("f1c3 1140c4 1dc1")
  expect update_of("[!a[!b[!c", "[!a[!b[c") == bytes_of("f1c2 1140c4 1d40")
}

test "the screen is erased if that's shorter" {
  expect update(screen_of("abcdefgh"), screen_of("X_______")) == bytes_of("7ec3 e7")
  expect repaint(Screen.new()) == bytes_of("f5c3")
}

test "one repeat can fill the largest screen" {
  var full = Screen.new(128, 128)
  for address in 0..full.size() { full.set(address, :character('*')) }
  expect repaint(full) == bytes_of("7ec3 3c00005c")
  expect orders.apply(Screen.new(128, 128), repaint(full)) == full
}

test "attributes are changed without the text between them, and keep their flags" {
  var message = bytes_of("f1c2")
  put_attributes(edit message, screen_of("a[b[c[").cells, screen_of("a*b*c*").cells, Set.of([0, 2]))
  expect message == bytes_of("f1c2 1140c1 1d4d 1140c3 1d4c 1140c5 1d4d")
  expect orders.apply(screen_of("X[!^Y[c[!"), message) == screen_of("X*!^Y*c*!")
}

// The orders that put_changes should make, worked out one cell at a time.
fn plain_orders(known: [Code], wanted: [Code], cursor: Int) -> List<u8> {
  size = wanted.size
  var bytes = List<u8>(), current: Int? = none, is_cursor_placed = false
  for at in 0..size {
    if known[at] == wanted[at] or at < (current else 0) { continue }
    position = [0x11] + encode_address(at, size).be_bytes().list()
    bytes.append(match current {
      some(from) if plain_cells(wanted[from..at]).size < 3 => plain_cells(wanted[from..at])
      else => position
    })

    if at == cursor {
      bytes.push(0x13)
      is_cursor_placed = true
    }

    stop = at + (wanted[at..].find_where(code => code != wanted[at]) else size - at)
    end = min(stop + 1, size)
    if not is_attribute(wanted[at])
        and stop - at > 4
        and known[at + 4..end] != wanted[at + 4..end] {
      bytes.append([0x3c] + encode_address(stop % size, size).be_bytes().list() + [wanted[at]])
      current = stop
    } else {
      bytes.append(plain_cells(wanted[at..at + 1]))
      current = at + 1
    }
  }

  if is_cursor_placed { return bytes }
  if current != cursor {
    bytes.append([0x11] + encode_address(cursor, size).be_bytes().list())
  }

  bytes + [0x13]
}

fn plain_cells(cells: [Code]) -> List<u8> {
  cells.flat_map(code => if is_attribute(code) { [0x1d, attribute_to_wire(code)] } else { [code] })
}

fn check(before: Screen, after: Screen) {
  expect write(before.cells, after.cells, 0, after.cursor)[2..]
    == plain_orders(before.cells, after.cells, after.cursor)

  message = update(before, after)
  expect orders.apply(before, message) == after
  expect orders.apply(before, repaint(after)) == after
  expect message.size <= repaint(after).size
  expect least_repaint_size(after.cells) <= repaint(after).size - 2
}

// Returns each screen of this size that can be made from the codes.
fn all_screens(size: CellCount, codes: [Code]) -> List<Screen> {
  List.filled_by(codes.size.pow(size), number => {
    var drawn = Screen.new(1, size)
    for at in 0..size {
      drawn.cells[at] = codes[number / codes.size.pow(at) % codes.size]
    }

    drawn.cursor = number % size
    drawn
  })
}

test "every pair of tiny screens" {
  screens = all_screens(each(1, 2, 3), [0, 0xc1, 0x20, 0x21, 0x30])
  for before in screens {
    for after in screens { check(before, after) }
  }
}

test "every pair of screens with room for a repeat" {
  screens = all_screens(7, [0, 0xc1])
  for before in screens {
    for after in screens { check(before, after) }
  }
}

// Random cells would have no runs and nothing in common, so a screen is painted in strokes.
type Ink = null | space | star | input | flagged_input | any(Code) | letters(u8)
data Stroke { start: u16, length: u8, is_long: Bool, ink: Ink }

fn paint(edit drawn: Screen, strokes: [Stroke]) {
  for stroke in strokes {
    for step in 0..if stroke.is_long { stroke.length } else { stroke.length % 8 } {
      drawn.cells[(Int(stroke.start) + Int(step)) % drawn.size()] = match stroke.ink {
        :null => 0
        :space => 0x40
        :star => 0x5c
        :input => 0x20
        :flagged_input => 0x21
        :any(code) => code
        :letters(seed) => Code(0xc1 + (Int(seed) + Int(step) * Int(step) / 3) % 9)
      }
    }
  }
}

table Model | rows: Int | columns: Int {
  short     | 1         | 13
  odd       | 3         | 37
  even      | 2         | 64
  standard  | 24        | 80
  wide      | 27        | 160
}

test "an update gives exactly the new screen" (
  model: Model,
  background: List<Stroke>,
  edits: (List<Stroke>, List<Stroke>),
  cursors: (u16, u16),
) {
  var before = Screen.new(model.rows, model.columns)
  paint(edit before, background)
  var after = copy before
  paint(edit before, edits.0)
  paint(edit after, edits.1)
  before.cursor = Int(cursors.0) % before.size()
  after.cursor = Int(cursors.1) % after.size()
  check(before, after)
}

test "a run, an attribute or the cursor may be anywhere in a block of 32 cells" {
  ink = each(Ink.null, :star, :input)
  var text = Screen.new(1, 80)
  paint(edit text, [Stroke { start: 0, length: 80, is_long: true, ink: :letters(0) }])
  for start in 0..80 {
    for length in [1, 2, 3, 4, 5, 33] {
      var after = copy text
      paint(edit after, [Stroke { start: u16(start), length: u8(length), is_long: true, ink }])
      after.cursor = (start + 40) % 80
      check(Screen.new(1, 80), after)
      check(text, after)
    }
  }
}
