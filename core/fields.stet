// A named field, the values that it can hold, and how those are read from what was typed.

part proofs/fields

must not panic

import ./ebcdic
import ./screen { Display }

// A number is a whole one, from the first limit to the second, inclusive.
pub type Kind = text | number(Int, Int)

// The row and the column are those of the field's first character, counted from 0. Its attribute
// takes the cell before that.
pub data Field {
  name: Text,
  row: Int,
  column: Int,
  width: Int,
  kind: Kind = :text,
  is_protected: Bool = false,
  is_required: Bool = false,
  display: Display = :normal,
}

pub type Value = empty | text(Text) | number(Int)

// A value prints as it's shown in its field.
Value is Shown {
  fn text(self) -> Text {
    match self {
      :empty => ""
      :text(text) => text
      :number(number) => "{number}"
    }
  }
}

// The characters that show a value, as code points.
internal spec fn Value.spelling(self) -> [Int] {
  match self {
    :empty => []
    :text(text) => utf8_chars(text)
    :number(number) => utf8_chars(signed_decimal(number))
  }
}

// Values by the names of their fields. A field that's left out is empty.
pub type Record = Map<Text, Value>

pub type Reason =
  | missing
  | not_a_number
  | out_of_range(Int, Int)
  | too_long
  | unprintable
  | not_text
  | unknown_field
  | not_protected
  | no_table
  | unknown_line
  | off_page

// What's wrong with one field, or with a column in one line, counted from 1. It leaves the value
// out, since that may be hidden.
pub data Problem { field: Text, reason: Reason, line: Int? = none }

Problem is Shown {
  fn text(self) -> Text {
    name = if @line is some(number) { "line {number}'s {@field}" } else { @field }
    match @reason {
      :missing => "{name} is required"
      :not_a_number => "{name} must be a whole number"
      :out_of_range(low, high) => "{name} must be from {low} to {high}"
      :too_long => "{name} is too long"
      :unprintable => "{name} has a character that can't be shown"
      :not_text => "{name} must be text"
      :unknown_field if @line is none => "the form has no field called {@field}"
      :unknown_field => "the table has no column called {@field}"
      :not_protected => "{name} is an input field, so it can't be refreshed"
      :no_table => "the form has no table to show lines in"
      :unknown_line => "{name} is in a line that doesn't exist"
      :off_page => "{name} is on another page"
    }
  }
}

// Returns why a value can't be shown in the field, if it can't.
internal fn Field.misfit(self, value: Value) -> Reason? {
  claim (result is none) == @fits(value)

  match value {
    :empty => none
    :text(text) => {
      if @kind is not :text { return :not_a_number }

      // A user's release can't use proofs/found/, and needs both steps to find this proof again.
      proof utf8_chars_size(text)
      if text.char_count() > @width { return :too_long }
      for character in text.chars {
        if ebcdic.encode(character) is none { return :unprintable }
      }

      none
    }
    :number(number) => {
      if @kind is :text { return :not_text }

      // A number's characters are all printable, and take a byte each.
      proof number_is_ascii(number)
      if "{number}".size > @width { :too_long } else { none }
    }
  }
}

internal spec fn Field.fits(self, value: Value) -> Bool {
  value is :empty
    or ((value is :text(_)) == (@kind is :text)
      and value.spelling().size <= @width
      and every point in value.spelling() { ebcdic.code_of(point) != 0 })
}

// Returns why a value can't be accepted for the field, if it can't.
internal fn Field.fault(self, value: Value) -> Reason? {
  claim (result is none) == (@fits(value) and @allows(value))

  if @misfit(value) is some(reason) { return reason }
  is_blank = value is :empty or (value is :text(text) and text.is_blank())
  if @is_required and is_blank { return :missing }
  if value is :number(number) and @kind is :number(low, high) and not (low <= number <= high) {
    return :out_of_range(low, high)
  }

  none
}

// What a program may rely on, of a value in a record that was accepted.
internal spec fn Field.allows(self, value: Value) -> Bool {
  match value {
    :empty => not @is_required
    :text(text) =>
      @kind is :text and text.char_count() <= @width and not (@is_required and spec_is_blank(text))
    :number(number) => @kind is :number(low, high) and low <= number <= high
  }
}

// Stands in for a text's `is_blank`, which a `proved require` mustn't reach (AGENTS.md).
spec fn spec_is_blank(text: [u8]) -> Bool {
  every point in utf8_chars(text) { is_blank_char(point) }
}

internal spec fn Field.passes(self, value: Value) -> Bool { @fits(value) and @allows(value) }

// A turn only checks a field that came back, and lets that be blank.
internal spec fn Field.lets_by(self, value: Value, is_turn: Bool, came_back: Bool) -> Bool {
  @passes(value) or (is_turn and (not came_back or value is :empty))
}

// A value is never cut to fit. An input field may show one that's missing or out of range, since
// the operator can put that right.
internal fn check_showable(named: Map<Text, Field>, record: Record, line: Int?) fails Problem {
  claim succeeds == is_showable(named, record)

  for name, value in record {
    field = named.get(name) else fail Problem { field: name, reason: :unknown_field, line }
    if field.misfit(value) is some(reason) { fail Problem { field: name, reason, line } }
  }

  check_protected(named, record, line)
}

internal fn check_protected(named: Map<Text, Field>, record: Record, line: Int?) fails Problem {
  for name, field in named {
    if field.is_protected and field.fault(record.get(name) else :empty) is some(reason) {
      fail Problem { field: name, reason, line }
    }
  }
}

// Each value has a field that it fits, and each protected field's passes its checks.
internal spec fn is_showable(named: Map<Text, Field>, record: Record) -> Bool {
  (every name, value in record { named.get(name) is some(field) and field.fits(value) })
    and every name, field in named {
      if field.is_protected { field.allows(record.get(name) else :empty) }
    }
}

internal fn Field.is_too_narrow(self) -> Bool {
  require if @kind is :number(low, high) { low <= high }
  claim result == @takes_no_number()

  :number(low, high) = @kind else return false
  nearest_zero = 0.clamp(low, high)
  prove every value: Value {
    if value is :number(_) and @allows(value) {
      Value.number(nearest_zero).spelling().size <= value.spelling().size
    }
  } by {
    if value is :number(number) { nearer_zero_is_shorter(nearest_zero, number) }
  }

  proof number_is_ascii(nearest_zero)
  @misfit(:number(nearest_zero)) is not none
}

// Whether the field is numeric, and yet there's no number that could be accepted for it.
internal spec fn Field.takes_no_number(self) -> Bool {
  @kind is :number(_, _) and every value: Value {
    if value is :number(_) { not (@fits(value) and @allows(value)) }
  }
}

const spaces = ascii_set(" \t\n\r\u{c}")

// Whether this is the value that the operator meant by some text.
internal spec fn Field.is_meant(self, typed: [u8], value: Value) -> Bool {
  is_blank = spec_is_blank(typed)
  match value {
    :empty => is_blank
    :text(text) => not is_blank and @kind is :text and text.bytes == typed.trim_end_chars(spaces)
    :number(number) =>
      not is_blank and @kind is :number(_, _) and parsed_int(typed.trim_chars(spaces)) == number
  }
}

// Operators often erase by typing spaces, so those at the end don't count.
internal fn Field.parse(self, typed: Str) -> Value fails Reason {
  claim if typed.is_empty() { succeeds and result is :empty }
  claim if succeeds { @is_meant(typed, result) }
  claim every value: Value {
    if @is_meant(typed, value) { succeeds and result == value }
  }

  if typed.is_blank() { return :empty }
  :number(low, high) = @kind else return :text(typed.trim_end())
  :number(typed.trim().parse_int() catch e {
    fail if e is :too_large { Reason.out_of_range(low, high) } else { Reason.not_a_number }
  })
}
