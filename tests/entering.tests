// Typing whose result may surprise an operator.
import ./picking { counts, form_hiding, heading, showing }

test "a gap in a number is closed up, though it shows until the form is drawn again" {
  var desk = showing(counts())
  desk.press([:erase_to_end, :character('1'), :right, :character('2')])
  expect desk.send(:enter) == :accepted_with_lines(:enter, heading(), counts(12))
  expect desk.rows()[2] == "P1        1 2"
  expect desk.send(:clear) == :interrupted(:clear) and desk.rows()[2] == "P1        12"
}

test "a digit too many goes into the next input field" {
  var desk = showing(counts()), lines = counts(120)
  desk.station.type_text("1200")
  lines[0]["note"] = :text("0")
  expect desk.send(:enter) == :accepted_with_lines(:enter, heading(), lines)
}

test "a hidden field keeps the characters that aren't typed over, and shows none" {
  var desk = showing(counts(), form: form_hiding(["note"])), lines = counts()
  first_page = desk.rows()
  desk.press([:tab])
  desk.station.type_text("abcdef")
  expect desk.rows() == first_page
  expect desk.send(:pf(8)) == :turned(:pf(8)) and desk.row(2) == "P4 40"
  expect desk.send(:pf(7)) == :turned(:pf(7)) and desk.rows() == first_page

  desk.press([:tab])
  desk.station.type_text("XY")
  expect desk.rows() == first_page
  lines[0]["note"] = :text("XYcdef")
  expect desk.send(:enter) == :accepted_with_lines(:enter, heading(), lines)
  expect desk.rows() == first_page
}
