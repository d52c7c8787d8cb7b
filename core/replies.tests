import ./sketch { bytes_of, screen_of }

test "only modified fields are sent, without their nulls" {
  expect build(screen_of("[!A_^B[C[!__]D"), :enter) == bytes_of("7d 40c3 1140c1 c1c2 1140c7")
}

test "a field that wraps is sent in one piece" {
  expect build(screen_of("C]x[!AB"), :pf(3)) == bytes_of("f3 4040 1140c4 c1c2c3")
  expect build(screen_of("AB[!"), :enter) == bytes_of("7d 4040 114040 c1c2")
}

test "a screen with no fields sends every character" {
  bytes = build(screen_of("A_^B"), :enter)
  expect bytes == bytes_of("7d 40c2 c1c2")
  expect Reply.parse(bytes, 3).loose_codes == bytes_of("c1c2")
}

test "PA keys and Clear send no fields" {
  expect build(screen_of("[!A"), :pa(2)) == [0x6e]
  expect build(screen_of("[!A"), :clear) == [0x6d]
  expect Reply.parse([0x6d], 2).cursor is none
}

test "every key is read back as itself" {
  for number in 1..=24 {
    for key in [Attention.enter, :clear, :pf(number), :pa(number % 3 + 1)] {
      expect Reply.parse(build(Screen.new(), key), 1920).key == key
    }
  }

  expect build(Screen.new(), :pf(12))[0] == 0x7c and build(Screen.new(), :pf(24))[0] == 0x4c
}

test "a reply is split into its fields" {
  bytes = bytes_of("7d c150 1140c1 c1c2 1140c7 11c151 1c")
  reply = Reply.parse(bytes, 1920)
  expect reply.cursor == 80 and reply.fields.map(field => field.address) == [1, 7, 81]
  expect reply.fields[0].text() == "AB" and reply.fields[1].text() == ""
  expect reply.fields[2].text() is none
}

test "a 14-bit address may contain the position order's code" {
  bytes = bytes_of("7d 1111 111111 c1 110011")
  reply = Reply.parse(bytes, 16_384)
  expect reply.cursor == 0x1111 and reply.fields.map(field => field.address) == [0x1111, 0x11]
}

test "a damaged reply is refused" {
  expect Reply.parse(
    bytes_of(each("", "7d", "7d40", "7d4040 11", "7d4040 1140")),
    9,
  ) fails :truncated

  expect Reply.parse(bytes_of("00"), 9) fails :unknown_code(0)
  expect Reply.parse(bytes_of("6d4040"), 9) fails :unknown_code(1)
  expect Reply.parse(bytes_of("7d40c9"), 9) fails :bad_address(1)
  expect Reply.parse(bytes_of("7d4040 1140c9"), 9) fails :bad_address(4)
}

test "a field is found anywhere on a screen of several blocks" {
  for owner in 0..100 {
    for width in [0, 1, 31, 32, 33, 98] {
      var buffer = screen_of("A".repeat(100))
      buffer.set(owner, :attribute(screen.Attribute {}))
      buffer.set((owner + width + 1) % 100, :attribute(screen.Attribute {}))
      buffer.mark_modified(owner)
      bytes = build(buffer, :enter)
      [field] = Reply.parse(bytes, 100).fields else panic("just one field is modified")
      expect field.address == (owner + 1) % 100 and field.text() == "A".repeat(width)
    }
  }
}

test "each key has the code of the reference card's character" {
  for index, character in "123456789:#@ABCDEFGHI¢.<".char_list() {
    expect Attention.pf(index + 1).code() == ebcdic.encode(character)
  }

  for index, character in "%>,".char_list() {
    expect Attention.pa(index + 1).code() == ebcdic.encode(character)
  }
}
