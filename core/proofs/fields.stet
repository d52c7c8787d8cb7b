// Why no number in a range takes fewer cells than the one that's nearest to zero.

part of fields

proof fn nearer_zero_is_shorter(near: Int, far: Int) {
  require near == 0 or 0 < near <= far or far <= near < 0
  claim utf8_chars(signed_decimal(near)).size <= utf8_chars(signed_decimal(far)).size

  number_is_ascii(near)
  number_is_ascii(far)
  smaller_has_fewer_digits(if near < 0 { -near } else { near }, if far < 0 { -far } else { far })
}

proof fn smaller_has_fewer_digits(small: Int, large: Int) {
  require 0 <= small <= large
  claim decimal(small).size <= decimal(large).size
  decreases small

  if small >= 10 { smaller_has_fewer_digits(small / 10, large / 10) }
}

proof fn number_is_ascii(number: Int) {
  claim utf8_chars(signed_decimal(number)).size == signed_decimal(number).size
  claim every point in utf8_chars(signed_decimal(number)) { ebcdic.code_of(point) != 0 }

  digits_are_characters(signed_decimal(number))
}

proof fn digits_are_characters(bytes: [u8]) {
  require every byte in bytes { byte is '-' | '0'..='9' }
  claim utf8_chars(bytes).size == bytes.size
  claim every point in utf8_chars(bytes) { ebcdic.code_of(point) != 0 }
  decreases bytes.size

  if bytes.size > 0 { digits_are_characters(bytes[1..]) }
}
