// Brightens the fields that a reply was rejected for.

part of form

// Returns the places on this page that the problems name.
internal fn places_named(problems: [Problem], pages: Pages) -> Set<Place> {
  claim every place: Place {
    if (place.row is some(row) and row < pages.rows) or place.row is none {
      result.has(place) == any problem in problems { place.is_named_by(problem, pages) }
    }
  }

  var places = Set<Place>()
  for index, problem in problems {
    invariant every place: Place {
      if (place.row is some(row) and row < pages.rows) or place.row is none {
        places.has(place) == any done in problems[..index] { place.is_named_by(done, pages) }
      }
    }

    if problem.line is none {
      places.add(Place { name: problem.field })
    } else if problem.line is some(line) and pages.is_on_page(line) {
      places.add(Place { name: problem.field, row: line - pages.line_on(0) })
    }
  }

  places
}

// Adds a page's lines to a screen that has just the heading, and brightens some fields.
internal fn Form.with_bright_page(
  self,
  take heading: Screen,
  pages: Pages,
  bright: Set<Place>,
) -> Screen {
  require heading.size() == @template.size()
  proved require @can_list(pages.lines)
    and @has_frame(heading.cells)
    and @has_template_attributes(heading.cells)
  claim result.has_shape_of(old heading)
    and if @table_rows == 0 { result.cursor == old heading.cursor }
  claim every record: Record {
    if @is_heading(old heading, record) { @shows_bright(result.cells, record, pages, bright) }
  }

  var buffer = @with_page(heading, pages)
  if not bright.is_empty() { @set_displays(edit buffer, pages, bright) }
  buffer
}

// Brightens some fields, and gives each of the others the display that it was laid out with.
internal fn Form.set_displays(self, edit buffer: Screen, pages: Pages, bright: Set<Place>) {
  require buffer.size() == @template.size()
  claim buffer.has_shape_of(old buffer) and buffer.cursor == old buffer.cursor
  claim every record: Record, earlier: Set<Place> {
    if @shows_bright(old buffer.cells, record, pages, earlier) {
      @shows_bright(buffer.cells, record, pages, bright)
        and is_restyled(old buffer.cells, buffer.cells)
    }
  }

  for place, slot in @slots {
    invariant buffer.has_shape_of(old buffer) and buffer.cursor == old buffer.cursor
    invariant every at, code in old buffer.cells {
      buffer.cells[at] == code
        or any _, its in @slots { its.span.attribute_at(buffer.size()) == at }
    }

    invariant every other, its in @slots {
      at = its.span.attribute_at(buffer.size())
      buffer.cells[at]
        == if _rest.has(other) or other.is_spare(pages) {
          (old buffer.cells)[at]
        } else if bright.has(other) {
          brightened(@template.cells[at])
        } else {
          @template.cells[at]
        }
    }

    if place.is_spare(pages) { continue }
    at = buffer.behind(slot.span.start)
    laid_out = @template.cells[at]
    buffer.cells[at] = if bright.has(place) { brightened(laid_out) } else { laid_out }
  }
}
