import ./screen { Attribute }
import ./sketch { bytes_of, screen_of, sketch_of }

fn applied(sketch: Str, hex: Str) -> Text { sketch_of(apply(screen_of(sketch), bytes_of(hex))) }

test "a message with every order" {
  expect applied("wxyz^wxyzwx", "f5c3 1d60 c1c2 1d40 13 3c40c74b 1140c9 1df0") == "]AB[^...__|"
}

test "a write starts at the cursor, and keeps the other cells" {
  expect applied("ab^cd", "f1c2 e7") == "ab^Xd"
  expect applied("ab^cd", "f1c2 e7 00 e8") == "Yb^X_"
}

test "a repeat stops short of its address, and wraps" {
  expect applied("^abcde", "f1c2 1140c1 3c40c35c e7") == "^a**Xe"
  expect applied("^abcde", "f1c2 1140c3 3c40c100") == "^_bc__"
  expect applied("^a[cde", "f1c2 1140c2 3c40c2e7") == "^XXXXX"
}

test "flags are reset only if the control byte says so, and before the orders" {
  expect applied("^[!a[!b", "f1c2") == "^[!a[!b"
  expect applied("^[!a[!b", "f1c3") == "^[a[b"
  expect applied("^[!a[!b", "f1c3 1dc1") == "^[!a[b"
}

test "each bit of an attribute" {
  drawn = apply(Screen.new(1, 4), [0x7e, 0xc2, 0x1d, 0xe8, 0x1d, 0x5c, 0x1d, 0xc4, 0x1d, 0xc2])
  expect drawn.cell(0) == :attribute(Attribute { is_protected: true, display: :bright })
  expect drawn.cell(1) == :attribute(Attribute { is_numeric: true, display: :hidden })
  expect drawn.cell(2) == :attribute(Attribute { display: :selectable })
  expect drawn.cell(3) == :attribute(Attribute {})
}

test "a message that's cut short is refused" {
  hex = each("", "f1", "f1c2 11", "f1c2 1140", "f1c2 1d", "f1c2 3c40", "f1c2 3c4040")
  expect applied("abc", hex) fails :truncated
}

test "a failure says where the problem is" {
  expect applied("abc", "f3c2") fails :unknown_code(0)
  expect applied("abc", "f1c2 c1 29") fails :unknown_code(3)
  expect applied("abc", "f1c2 ff") fails :unknown_code(2)
  expect applied("abc", "f1c2 3c40401d") fails :unknown_code(5)
  expect applied("abc", "f1c2 1140c3") fails :bad_address(3)
  expect applied("abc", "f1c2 c1 3c40c3c1") fails :bad_address(4)
}

// Long text is copied in blocks, which mustn't reach past it or hide a bad code in it.
test "text of any length may start anywhere" {
  letters = "abcdefghi".repeat(8)
  for start in 0..80 {
    for length in [1, 31, 32, 33, 34, 70] {
      var expected = screen_of(".".repeat(80))
      before = copy expected
      var message: List<u8> = [0xf1, 0xc2, 0x11, 0, u8(start)]
      for step in 0..length {
        message.push(u8(0x81 + step % 9))
        expected.set((start + step) % 80, :character(Char(letters[step])))
      }

      padding = [0x11, 0x40, 0x40].repeat(12).map(byte => u8(byte))
      expect apply(before, message + padding) == expected
      message.push(0xff)
      expect apply(before, message + padding) fails Malformed.unknown_code(5 + length)
    }
  }
}
