// A program puts these messages in front of its operator, as the README's example does.
import blockform { Field, Form, Problem, Reason, Record, Rejected, Reply }

fn wording(reason: Reason) -> Text { "{Problem { field: "count", reason }}" }

test wording {
  :missing              => "count is required"
  :not_a_number         => "count must be a whole number"
  :out_of_range(1, 500) => "count must be from 1 to 500"
  :too_long             => "count is too long"
  :unprintable          => "count has a character that can't be shown"
  :not_text             => "count must be text"
  :unknown_field        => "the form has no field called count"
  :not_protected        => "count is an input field, so it can't be refreshed"
}

fn line_wording(reason: Reason) -> Text { "{Problem { field: "count", reason, line: 7 }}" }

test line_wording {
  :missing       => "line 7's count is required"
  :unknown_field => "the table has no column called count"
  :no_table      => "the form has no table to show lines in"
  :unknown_line  => "line 7's count is in a line that doesn't exist"
  :off_page      => "line 7's count is on another page"
}

test "a rejection doesn't give away what was typed in a hidden field" {
  pin = Field { name: "pin", row: 0, column: 1, width: 4, kind: :number(0, 99), display: :hidden }
  form = Form.new([pin, Field { name: "user", row: 1, column: 1, width: 4, is_required: true }])
  bytes: List<u8> = [0x7d, 0x40, 0x40, 0x11, 0x40, 0xc1, 0xf7, 0xf3, 0xf1, 0xf5]
  _ = form.read(Record(), Reply.parse(bytes, 1920)) catch Rejected(rejected) {
    expect "{rejected}" == "pin must be from 0 to 99; user is required"
    return
  }

  panic("the reply is rejected")
}
