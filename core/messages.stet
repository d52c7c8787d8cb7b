// Builds a session's messages, from its phase and the screen that it wants.

part of session

// Returns a message that draws the page in place of any typing, with no field flagged.
fn Phase.redraw(
  edit self,
  form: Form,
  take heading: Screen,
  pages: Pages,
  take bright: Set<Place>,
  cursor: Address?,
) -> List<u8> {
  require heading.size() == form.template.size()
  require if cursor is some(address) { address < form.template.size() }
  proved require form.can_list(pages.lines)
    and form.has_frame(heading.cells)
    and form.has_template_attributes(heading.cells)
  proved require if @shown() is some(buffer) { form.has_frame(buffer.cells) }
  claim self is :typing(drawing)
    and drawing.screen.has_shape_of(old heading)
    and identical(drawing.bright, old bright)
    and drawing.came_back.is_empty()
    and match cursor {
      some(address) => drawing.screen.cursor == address
      none => if form.table_rows == 0 { drawing.screen.cursor == old heading.cursor }
    }

  claim orders.unlocks_keyboard(result)
  claim every record: Record {
    if form.is_heading(old heading, record) and @shown() is some(drawn) {
      form.shows(drawn.cells, record, pages, old bright)
    }
  }

  var wanted = form.draw_page(heading, pages, bright)
  if cursor is some(address) { wanted.cursor = address }
  message = if @drawing() is some(drawing) {
    known = drawing.known_cells(form, @has_all_typing())
    control = reset_flags_bit | unlock_keyboard_bit
    changes.or_repaint(write_covered(form, known, wanted.cells, control, wanted.cursor), wanted)
  } else {
    changes.repaint(wanted)
  }

  self = :typing(Drawing { screen: wanted, bright })
  message
}

// Returns the drawing's cells, but with those of each field that may have been typed in unknown.
fn Drawing.known_cells(self, form: Form, has_all_typing: Bool) -> List<Code> {
  require @screen.size() == form.template.size()
  claim result.size == @screen.size()
  claim @forgets_typing(form, has_all_typing, result)

  var known = copy @screen.cells
  for _, slot in form.slots {
    invariant every at, code in known {
      code == @screen.cells[at]
        or (code == unknown and any _, its in form.slots { its.span.has(at, known.size) })
    }

    if slot.field.is_protected { continue }
    if has_all_typing and not @came_back.has(slot.span.start) { continue }
    forget(edit known, slot.span)
  }

  known
}

fn forget(edit known: [Code], span: Span) {
  require span.start < known.size, span.width < known.size
  claim known.size == old known.size
  claim every at, code in old known {
    known[at] == if span.has(at, known.size) { unknown } else { code }
  }

  end = span.start + span.width
  known[span.start..min(end, known.size)].fill(unknown)
  if end > known.size { known[..end - known.size].fill(unknown) }
}

// Adds the orders that leave just these fields bright, and put the others back. Storing an
// attribute overwrites its flag, so no field may be flagged but those that came back.
fn Drawing.write_displays(
  edit self,
  edit message: List<u8>,
  form: Form,
  pages: Pages,
  take bright: Set<Place>,
) {
  require @screen.size() == form.template.size()
  proved require message.size >= 2

  if bright != @bright {
    known = copy @screen.cells
    form.restyle(edit @screen, pages, bright)
    changes.put_attributes(edit message, known, @screen.cells, @came_back)
  }

  @bright = bright
}
