// A record's lines, and the page of them that's on the screen. Lines and pages are counted from 1,
// and a table's rows from 0.

must not panic

import ./fields { Record, Value }

// Values by their line and the name of their column.
pub type LineValues = Map<(Int, Text), Value>

internal type Pages {
  internal readonly lines: List<Record> = [],

  // How many lines fill a page, and how many come before this one.
  internal readonly rows: Size = 0,
  internal readonly skipped: Size = 0,
} where if lines.is_empty() { skipped == 0 } else { rows > 0 and skipped < lines.size }
  claim @lines.is_empty() or @skipped % @rows == 0

internal fn Pages.new(take lines: List<Record>, rows: Size) -> Pages {
  require lines.is_empty() or rows > 0

  Pages { lines, rows }
}

internal fn Pages.number(self) -> Int {
  claim result >= 1 and @skipped == (result - 1) * @rows

  if @lines.is_empty() { 1 } else { @skipped / @rows + 1 }
}

// No lines make one empty page.
internal fn Pages.count(self) -> Int {
  claim if @lines.is_empty() {
    result == 1
  } else {
    (result - 1) * @rows < @lines.size <= result * @rows
  }

  if @lines.is_empty() { 1 } else { (@lines.size - 1) / @rows + 1 }
}

// Whether both have the same lines on the screen, though maybe with other values.
internal spec fn Pages.is_at_page_of(self, other: Pages) -> Bool {
  @skipped == other.skipped and @lines.size == other.lines.size
}

internal fn Pages.has_line(self, line: Int) -> Bool { 1 <= line <= @lines.size }

// Stands in for `has_line`, which a `proved require` mustn't reach (AGENTS.md).
spec fn Pages.spec_has_line(self, line: Int) -> Bool { 1 <= line <= @lines.size }

internal fn Pages.is_on_page(self, line: Int) -> Bool { @skipped < line <= @skipped + @rows }

// The line may not exist, if the row is on the last page.
internal fn Pages.line_on(self, row: Size) -> Int { @skipped + row + 1 }

internal fn Pages.get(self, line: Int, name: Str) -> read Value? {
  from self

  if @has_line(line) { @lines[line - 1].get(name) } else { none }
}

internal fn Pages.set(edit self, values: LineValues) {
  proved require every (line, _), _ in values { @spec_has_line(line) }
  claim @lines.size == (old @lines).size and @rows == old @rows and @skipped == old @skipped
  claim every line: Int, name: Text {
    @get(line, name) == (values.get((line, name)) else (old self).get(line, name))
  }

  for (line, name), value in values {
    invariant @lines.size == (old @lines).size and @rows == old @rows and @skipped == old @skipped
    invariant every other: Int, column: Text {
      @get(other, column)
        == if _rest.has((other, column)) {
          (old self).get(other, column)
        } else {
          values.get((other, column)) else (old self).get(other, column)
        }
    }

    @lines[line - 1][name] = value
  }
}

internal fn Pages.turn_to(edit self, line: Int) {
  require @has_line(line)
  claim @is_on_page(line) and identical(@lines, old @lines) and @rows == old @rows

  @skipped = (line - 1) / @rows * @rows
}

// These two stay where they are at either end.
internal fn Pages.turn_back(edit self) {
  claim identical(@lines, old @lines) and @rows == old @rows
  claim @skipped == max(old @skipped - @rows, 0)

  if @has_line(@skipped) { @turn_to(@skipped) }
}

internal fn Pages.turn_forward(edit self) {
  claim identical(@lines, old @lines) and @rows == old @rows
  claim @skipped
    == if old @skipped + @rows < @lines.size { old @skipped + @rows } else { old @skipped }

  next = @line_on(@rows)
  if @has_line(next) { @turn_to(next) }
}
