// Brightens the fields that a reply was rejected for.

part of form

// Returns the places on this page that the problems name.
internal fn places_named(problems: [Problem], pages: Pages) -> Set<Place> {
  var places = Set<Place>()
  for problem in problems {
    if problem.line is none {
      places.add(Place { name: problem.field })
    } else if problem.line is some(line) and pages.is_on_page(line) {
      places.add(Place { name: problem.field, row: line - pages.line_on(0) })
    }
  }

  places
}

// Adds a page's lines to a screen that has just the heading, and brightens some fields.
internal fn Form.with_bright_page(
  self,
  take heading: Screen,
  pages: Pages,
  bright: Set<Place>,
) -> Screen {
  require heading.size() == @template.size()

  var buffer = @with_page(heading, pages)
  if not bright.is_empty() { @set_displays(edit buffer, pages, bright) }
  buffer
}

// Brightens some fields, and gives each of the others the display that it was laid out with.
internal fn Form.set_displays(self, edit buffer: Screen, pages: Pages, bright: Set<Place>) {
  require buffer.size() == @template.size()

  for place, slot in @slots {
    if place.is_spare(pages) { continue }
    at = buffer.behind(slot.span.start)
    laid_out = @template.cells[at]
    buffer.cells[at] = if bright.has(place) { brightened(laid_out) } else { laid_out }
  }
}
