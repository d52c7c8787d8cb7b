// Builds a session's messages. `redraw` and `write_over` each end a phase, and lead to typing.

part of session

// Returns a message that draws the page in place of any typing, with no field flagged.
fn Phase.redraw(
  edit self,
  form: Form,
  take heading: Screen,
  pages: Pages,
  take bright: Set<Place>,
  cursor: Address?,
) -> List<u8> {
  require heading.size() == form.template.size()
  require if cursor is some(address) { address < form.template.size() }
  proved require form.can_draw(heading, pages) and @is_for(form)
  claim self is :typing(drawing) and identical(drawing.bright, old bright)
  claim orders.unlocks_keyboard(result)
  claim every record: Record {
    if form.is_heading(old heading, record) {
      @shows(form, record, pages)
        and (old self).is_redrawn_by(form, result, self)
        and @has_cursor(form, cursor)
        and keeps_values_hidden(form, result)
    }
  }

  var wanted = form.draw_page(heading, pages, bright)
  if cursor is some(address) { wanted.cursor = address }
  message = if @drawing() is some(drawing) {
    drawing.write_afresh(form, wanted, @has_all_typing())
  } else {
    changes.repaint(wanted)
  }

  self = :typing(Drawing { screen: wanted, bright })
  message
}

// Returns a message that changes the protected fields, and keeps the typing. If it answers a reply
// that had fields, it changes which are bright too.
fn Phase.write_over(
  edit self,
  form: Form,
  take heading: Screen,
  pages: Pages,
  cursor: Address?,
) -> List<u8> {
  require @is_showing(), heading.size() == form.template.size()
  require if cursor is some(address) { address < form.template.size() }
  proved require form.can_draw(heading, pages) and @is_for(form)
  claim self is :typing(drawing) and identical(drawing.bright, (old self).next_bright())
  claim orders.unlocks_keyboard(result) == (old self).is_answer_due()
  claim puts_cursor(form, result, cursor)
  claim every record: Record {
    if form.is_heading(old heading, record) and (old self).shows_inputs(form, record, pages) {
      @shows(form, record, pages)
        and (old self).is_written_over_by(form, result, self)
        and keeps_values_hidden(form, result)
    }
  }

  control: u8 = if @is_answer_due() { unlock_keyboard_bit } else { 0 }
  edit drawing = @drawing() else panic("the station is showing the form")
  wanted = form.draw_page(heading, pages, drawing.bright)
  proof only_outputs_differ(form, drawing.screen.cells, wanted.cells, pages, drawing.bright)
  var message = drawing.write_outputs(form, wanted, control, cursor)
  if edit self is :checked(checked, rejected) {
    checked.write_displays(edit message, form, pages, replace(edit rejected, Set()))
  }

  @resume()
  message
}

// Returns a message that turns this drawing, and any typing on it, into the wanted screen.
fn Drawing.write_afresh(self, form: Form, wanted: Screen, has_all_typing: Bool) -> List<u8> {
  require @screen.size() == wanted.size() == form.template.size()
  proved require form.has_frame(@screen.cells) and form.has_frame(wanted.cells)
  claim orders.unlocks_keyboard(result)
  claim if wanted.has_shape_of(form.template) and form.is_concealed(wanted.cells) {
    keeps_values_hidden(form, result)
  }

  claim every station: Screen {
    if station.has_shape_of(wanted) and @matches(form, station, has_all_typing) {
      orders.apply(station, result) == wanted
    }
  }

  known = @known_cells(form, has_all_typing)
  proof known_cells_are_right(form, self, has_all_typing, known, wanted.cells)
  control = reset_flags_bit | unlock_keyboard_bit
  changes.or_repaint(write_covered(form, known, wanted.cells, control, wanted.cursor), wanted)
}

// Returns the drawing's cells, but with those of each field that may have been typed in unknown.
fn Drawing.known_cells(self, form: Form, has_all_typing: Bool) -> List<Code> {
  require @screen.size() == form.template.size()
  claim result.size == @screen.size()
  claim @forgets_typing(form, has_all_typing, result)

  var known = copy @screen.cells
  for _, slot in form.slots {
    invariant every at, code in known {
      code == @screen.cells[at]
        or (code == unknown and any _, its in form.slots { its.span.has(at, known.size) })
    }

    if slot.field.is_protected { continue }
    if has_all_typing and not @came_back.has(slot.span.start) { continue }
    forget(edit known, slot.span)
  }

  known
}

fn forget(edit known: [Code], span: Span) {
  require span.start < known.size, span.width < known.size
  claim known.size == old known.size
  claim every at, code in old known {
    known[at] == if span.has(at, known.size) { unknown } else { code }
  }

  end = span.start + span.width
  known[span.start..min(end, known.size)].fill(unknown)
  if end > known.size { known[..end - known.size].fill(unknown) }
}

// Returns a message that turns this drawing into the wanted screen, which becomes the drawing. It
// only stores cells of fields that have a change, so it can't reach an input field that has none.
fn Drawing.write_outputs(
  edit self,
  form: Form,
  take wanted: Screen,
  control: u8,
  cursor: Address?,
) -> List<u8> {
  require @screen.size() == wanted.size() == form.template.size()
  require control == 0 or control == unlock_keyboard_bit
  require if cursor is some(address) { address < wanted.size() }
  proved require form.has_frame(@screen.cells) and form.has_frame(wanted.cells)
  claim identical(self, Drawing { ..old self, screen: old wanted })
  claim result.size >= 2 and orders.unlocks_keyboard(result) == (control != 0)
  claim puts_cursor(form, result, cursor)
  claim if form.is_concealed(@screen.cells) { keeps_values_hidden(form, result) }
  claim if differ_only_in_outputs(form, old @screen.cells, @screen.cells) {
    every station: Screen {
      if is_typing(old @screen.cells, station.cells) {
        orders.apply(station, result) returns after
          and keeps_typing(form, station.cells, after.cells, @screen.cells)
      }
    }
  }

  shown = replace(edit @screen, wanted)
  message = write_covered(form, take shown.cells, @screen.cells, control, cursor)
  proof outputs_keep_typing(form, old @screen.cells, @screen.cells, message, cursor)
  message
}

// Adds the orders that leave just these fields bright, and put the others back. Storing an
// attribute overwrites its flag, so the flagged fields have to be just those that came back.
fn Drawing.write_displays(
  edit self,
  edit message: List<u8>,
  form: Form,
  pages: Pages,
  take bright: Set<Place>,
) {
  require @screen.size() == form.template.size()
  proved require message.size >= 2
  claim identical(@bright, old bright) and identical(@came_back, old @came_back)
  claim @screen.has_shape_of(old @screen)
  claim every cursor: Address? {
    if puts_cursor(form, old message, cursor) { puts_cursor(form, message, cursor) }
  }

  claim orders.unlocks_keyboard(message) == orders.unlocks_keyboard(old message)
  claim every record: Record {
    if form.shows(old @screen.cells, record, pages, old @bright) {
      form.shows(@screen.cells, record, pages, @bright)
        and (if keeps_values_hidden(form, old message) { keeps_values_hidden(form, message) })
        and (old self).still_keeps_typing(form, old message, message, self)
    }
  }

  if bright != @bright {
    known = copy @screen.cells
    form.restyle(edit @screen, pages, bright)
    changes.put_attributes(edit message, known, @screen.cells, @came_back)
    proof displays_keep_typing(form, old self, @screen.cells, old message, message)
    proof displays_keep_hidden(form, old self, @screen.cells, pages, bright, old message, message)
  }

  @bright = bright
}
