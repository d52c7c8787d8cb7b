// The host's side of a conversation with one station. It remembers what the station shows, so that
// it can send just what has to change.
//
// The host never learns exactly what's in a field that was typed in, since a reply leaves out its
// nulls. So such a field is either rewritten whole, or left alone.

part hiding, tracking, proofs/hiding, proofs/session

must not panic

import ./changes { attribute_store, draws, keeps_to_changed_fields }
import ./effects { Effect }
import ./fields { Problem, Record, Value }
import ./form {
  Form, Mismatch, Place, Rejected, Slot, Span, answer_is_showable, attributes_are_alike,
  field_owns_span, has_each, is_restyled, outputs_are_showable, places_named, slot_is_its_field,
}
import ./orders { reset_flags_bit, unlock_keyboard_bit }
import ./pages { LineValues, Pages }
import ./replies { Attention, Reply, Returned, as_sent, is_sent, modified_fields, text_after }
import ./screen {
  Code, Screen, flag_of, hides, is_attribute, is_flagged, is_protected, owns, unflagged,
}
import ./typing { is_erased, is_typing }
import ./wire { Address, Malformed }

// This stands for a cell that may hold anything. It's a visible attribute's code, so it differs
// from whatever a field's cell should hold, and from a hidden field's attribute.
const unknown: Code = 0x20

// Each case has the key that the operator pressed. PA keys and Clear send no fields, so they only
// interrupt. A form that has a table gives `accepted_with_lines` in place of `accepted`, and
// `turned` for PF7 or PF8, even where there's no page to turn to.
pub type Outcome =
  | accepted(Attention, Record)
  | accepted_with_lines(Attention, Record, List<Record>)
  | rejected(Attention, List<Problem>)
  | turned(Attention)
  | interrupted(Attention)

internal fn Outcome.is_accepted(self) -> Bool {
  self is :accepted(_, _) | :accepted_with_lines(_, _, _)
}

internal spec fn Outcome.key(self) -> Attention {
  match self {
    :accepted(key, _)
      | :accepted_with_lines(key, _, _)
      | :rejected(key, _)
      | :turned(key)
      | :interrupted(key) => key
  }
}

// A record or a focus was offered while the station wasn't waiting for an answer.
pub data OutOfTurn {}

OutOfTurn is Shown {
  fn text(self) -> Text {
    "a record or a focus can only be sent while the station is waiting for an answer"
  }
}

// Every message that it returns has to reach the station, in order. If one may have been lost, or
// anything else has written to the station, start a new session.
pub type Session {
  internal readonly form: Form,

  // The values that were last shown, accepted or kept by a turn. Untouched fields keep them, and a
  // repaint draws them.
  pub readonly record: Record = Record(),

  // The record's lines, which hold their earlier values in the same way.
  internal readonly pages: Pages,

  // The screen that shows the record, or none if the station has to be repainted. The station's
  // only differs in the fields that are flagged.
  internal readonly shown: Screen? = none,

  // Whether the record or the page has changed since `shown` was drawn, so that the next message
  // has to replace the typing.
  internal readonly is_stale: Bool = false,

  // The addresses of the fields that have come back since the form was drawn. They're still
  // flagged, so each later reply has to have them.
  internal readonly came_back: Set<Address> = Set(),

  // Whether no other field was typed in. That's only known from a reply until the next message,
  // which is while the keyboard is locked.
  internal readonly has_all_typing: Bool = false,

  // The fields that are brightened in `shown`. A hidden one may be here, but stays hidden.
  internal readonly bright: Set<Place> = Set(),

  // The fields on this page that the last reply was rejected for, until it's answered.
  internal readonly rejected: Set<Place> = Set(),

  // Whether the station is waiting for a message, as it is at first and once its reply is read.
  internal readonly is_answer_due: Bool = true,
}
  claim @is_answer_due or (@is_showing() and not @has_all_typing)
  claim @rejected.is_empty() or (@has_all_typing and @shown is not none)
  claim @pages.rows == @form.table_rows and @form.can_list(@pages.lines)
  claim if @shown is some(buffer) { buffer.size() == @form.template.size() }
  claim if @shown is some(buffer) {
    @form.can_show(@record)
      and @form.has_frame(buffer.cells)
      and (@is_stale or @form.shows(buffer.cells, @record, @pages, @bright))
      and buffer.columns == @form.template.columns
  }

pub fn Session.new(take form: Form) -> Session {
  pages = Pages.new([], form.table_rows)
  Session { form, pages }
}

// Whether the station has this record and this page, apart from typing.
internal fn Session.is_showing(self) -> Bool { @shown is not none and not @is_stale }

// Pages are counted from 1, and a form with no lines has one.
pub fn Session.page(self) -> Int { @pages.number() }
pub fn Session.page_count(self) -> Int { @pages.count() }

// Returns a message that makes the station show exactly this record, in place of anything that was
// typed. The cursor goes to the field that's named by `focus`, or else to the first input field.
// With a `line`, the focus is a column in that line, and the table opens at its page.
//
// It has to be the session's first message, or the first since a reply was read. A reply doesn't
// say which record it was typed on, so at any other time this one could get the last one's typing.
pub fn Session.show(
  edit self,
  take record: Record,
  focus: Str? = none,
  line: Int? = none,
  take lines: List<Record> = [],
) -> List<u8> fails OutOfTurn | Problem {
  claim terminates
  claim if fails { identical(self, old self) }
  claim fails OutOfTurn(_) == not old @is_answer_due
  claim succeeds
    == (old @is_answer_due
      and @form.can_show(old record)
      and @form.can_list(old lines)
      and @form.can_focus((old lines).size, focus, line))
  claim identical(@form, old @form)
  claim if succeeds {
    identical(@record, old record)
      and identical(@pages.lines, old lines)
      and (if line is some(number) { @pages.is_on_page(number) } else { @pages.skipped == 0 })
      and @is_showing()
      and @came_back.is_empty()
      and not @has_all_typing
      and @bright.is_empty()
      and not @is_answer_due
      and orders.unlocks_keyboard(result)
  }

  // Whatever was typed, the station then shows just the record, with no field flagged.
  claim every station: Screen {
    if succeeds and (old self).matches(station) {
      orders.apply(station, result) returns after
        and @shown == after
        and match @form.focused(@pages, focus, line) {
          some(cursor) => after.cursor == cursor
          none => if @form.table_rows == 0 { after.cursor == @form.template.cursor }
        }
    }
  }

  // It makes no part of a hidden value readable, whatever the station shows.
  claim every station: Screen {
    if succeeds and station.has_shape_of(@form.template) {
      orders.apply(station, result) returns after and @form.keeps_hidden(station.cells, after.cells)
    }
  }

  if not @is_answer_due { fail OutOfTurn {} }
  heading = @form.draw_heading(record)
  var pages = @form.paginate(lines)
  if line is some(number) and pages.has_line(number) { pages.turn_to(number) }
  cursor = @form.cursor_for(pages, focus, line)

  @record = record
  @pages = pages
  @is_stale = true
  @rejected = Set()
  @redraw(heading, cursor)
}

// Returns a message that draws the earlier values in place of any typing, with no field flagged.
// Only those that were just rejected are brightened.
fn Session.redraw(edit self, take heading: Screen, cursor: Address?) -> List<u8> {
  require if cursor is some(address) { address < @form.template.size() }
  proved require @form.can_show(@record) and @form.is_heading(heading, @record)
  claim identical(@form, old @form)
    and identical(@record, old @record)
    and identical(@pages, old @pages)
  claim identical(@bright, old @rejected)
  claim @is_showing() and @came_back.is_empty() and not @has_all_typing
  claim not @is_answer_due and orders.unlocks_keyboard(result)
  claim every station: Screen {
    if (old self).matches(station) {
      orders.apply(station, result) returns after and @shown == after and match cursor {
        some(address) => after.cursor == address
        none => if @form.table_rows == 0 { after.cursor == @form.template.cursor }
      }
    }
  }

  claim every station: Screen {
    if station.has_shape_of(@form.template) {
      orders.apply(station, result) returns after and @form.keeps_hidden(station.cells, after.cells)
    }
  }

  var wanted = @form.draw_page(heading, @pages, @rejected)
  proof drawing_is_concealed(@form, wanted.cells, @record, @pages, @rejected)
  if cursor is some(address) { wanted.cursor = address }
  message = if @shown is some(buffer) {
    known = @known_cells(buffer)
    spec remembered = known
    control = reset_flags_bit | unlock_keyboard_bit
    edits = write_covered(@form, known, wanted.cells, control, wanted.cursor)
    prove every station: Screen {
      if @matches(station) { orders.apply(station, edits) == wanted }
    } by {
      known_cells_are_right(self, station, remembered, wanted.cells)
    }

    changes.or_repaint(edits, wanted)
  } else {
    changes.repaint(wanted)
  }

  @shown = wanted
  @bright = replace(edit @rejected, Set())
  @is_stale = false
  @came_back = Set()
  @has_all_typing = false
  @is_answer_due = false
  message
}

fn Session.known_cells(self, buffer: Screen) -> List<Code> {
  require buffer.size() == @form.template.size()
  claim result.size == buffer.size()
  claim @forgets_typing(buffer.cells, result)

  var known = copy buffer.cells
  for _, slot in @form.slots {
    invariant every at, code in known {
      code == buffer.cells[at]
        or (code == unknown and any _, its in @form.slots { its.span.has(at, known.size) })
    }

    if slot.field.is_protected { continue }
    if @has_all_typing and not @came_back.has(slot.span.start) { continue }
    forget(edit known, slot.span)
  }

  known
}

fn forget(edit known: [Code], span: Span) {
  require span.start < known.size, span.width < known.size
  claim known.size == old known.size
  claim every at, code in old known {
    known[at] == if span.has(at, known.size) { unknown } else { code }
  }

  end = span.start + span.width
  known[span.start..min(end, known.size)].fill(unknown)
  if end > known.size { known[..end - known.size].fill(unknown) }
}

// Returns a message that changes some protected fields, such as a status line. What the operator
// typed stays, and so do its flags, so it's all in the next reply. It unlocks the keyboard if it
// answers a reply, and may also be sent unasked. The cursor only moves if there's a `focus`, which
// is only allowed when a `show` is.
//
// `lines` changes protected columns in any lines, on this page or not. With a `line`, the focus is
// a column in that line, which has to be on this page. If the last reply turned the page, this
// draws the new one, and by default puts the cursor in the table's first input field.
//
// If it answers Enter or a PF key, it brightens the fields on the screen that the reply was
// rejected for, and gives the others the display that they were laid out with.
pub fn Session.refresh(
  edit self,
  outputs: Record,
  focus: Str? = none,
  line: Int? = none,
  lines: LineValues = LineValues(),
) -> List<u8> fails OutOfTurn | Problem {
  claim terminates
  claim if fails { identical(self, old self) }

  spec is_out_of_turn = not old @is_answer_due and (focus is not none or line is not none)
  claim fails OutOfTurn(_) == is_out_of_turn
  claim identical(@form, old @form)
  claim if succeeds { @is_showing() and not @has_all_typing and not @is_answer_due }
  claim if succeeds {
    if (old self).is_showing() {
      identical(@came_back, old @came_back)
    } else {
      @came_back.is_empty()
    }
  }

  claim if succeeds { identical(@bright, (old self).next_bright()) }

  // An unasked one may cross a reply on the link. If it unlocked the keyboard, the operator could
  // then change fields that the host takes for untouched, or send the same typing again.
  claim if succeeds { orders.unlocks_keyboard(result) == old @is_answer_due }

  // Nor does it move the cursor, whatever the station shows, since the operator may be typing.
  claim every station: Screen {
    if succeeds and not old @is_answer_due and station.has_shape_of(@form.template) {
      orders.apply(station, result) returns after and after.cursor == station.cursor
    }
  }

  claim if succeeds {
    every name: Text {
      @record.get(name) == (outputs.get(name) else (old @record).get(name))
    }
  }

  claim @pages.skipped == old @pages.skipped and @pages.lines.size == (old @pages.lines).size
  claim if succeeds {
    @form.can_output(old @pages, lines) and every number: Int, name: Text {
      @pages.get(number, name) == (lines.get((number, name)) else (old @pages).get(number, name))
    }
  }

  // A focus is never on another page, or in a line that doesn't exist.
  claim if succeeds and line is some(number) {
    @pages.has_line(number) and @pages.is_on_page(number)
  }

  claim if succeeds {
    every name, field in @form.fields { field.is_protected or not outputs.has(name) }
  }

  claim if old @shown is not none
      and not is_out_of_turn
      and @form.can_output(old @pages, lines)
      and @form.can_focus(@pages.lines.size, focus, line)
      and (if line is some(number) { @pages.is_on_page(number) }) {
    succeeds == every name, value in outputs {
      @form.fields.get(name) is some(field)
        and field.is_protected
        and field.fits(value)
        and field.allows(value)
    }
  }

  // The input fields keep their cells and their flags, and the rest of the screen shows the record.
  // A change of display relies on the reply for the flags.
  claim every station: Screen {
    if succeeds
        and (old self).matches(station)
        and (old self).is_showing()
        and (@bright == old @bright or (old self).knows_came_back(station)) {
      orders.apply(station, result) returns after
        and @shown is some(drawn)
        and is_overlay(@form, after.cells, station.cells, drawn.cells)
        and after.cursor == (@form.focused(@pages, focus, line) else station.cursor)
        and @matches(after)
    }
  }

  // After Clear, a reply that was refused or a turn, it draws the page afresh.
  claim every station: Screen {
    if succeeds and (old self).matches(station) and not (old self).is_showing() {
      orders.apply(station, result) returns after and @shown == after
    }
  }

  // It makes no part of a hidden value readable, whatever the station shows.
  claim every station: Screen {
    if succeeds and station.has_shape_of(@form.template) {
      orders.apply(station, result) returns after and @form.keeps_hidden(station.cells, after.cells)
    }
  }

  if not @is_answer_due and (focus is not none or line is not none) { fail OutOfTurn {} }
  var record = copy @record
  for name, value in outputs {
    invariant every other: Text {
      record.get(other)
        == if outputs.has(other) and not _rest.has(other) {
          outputs.get(other)
        } else {
          @record.get(other)
        }
    }

    invariant every other, field in @form.fields {
      field.is_protected or not outputs.has(other) or _rest.has(other)
    }

    if @form.fields.get(name) is some(field) and not field.is_protected {
      fail Problem { field: name, reason: :not_protected }
    }

    record[name] = value
  }

  heading = @form.draw_heading(record)
  @form.check_outputs(@pages, lines)
  cursor = @form.cursor_for(@pages, focus, line)

  @record = record
  @pages.set(lines)
  proof outputs_are_showable(@form, old @pages, lines, @pages)
  if @is_stale {
    return @redraw(heading, cursor else @form.first_table_input(@pages))
  }

  buffer = @shown else return @redraw(heading, cursor)
  wanted = @form.draw_page(heading, @pages, @bright)
  control: u8 = if @is_answer_due { unlock_keyboard_bit } else { 0 }

  // A write only stores cells of fields that have a change, so it can't reach an input field.
  var message = write_covered(@form, buffer.cells, wanted.cells, control, cursor)
  proof drawing_is_concealed(@form, wanted.cells, @record, @pages, @bright)
  prove every place, slot in @form.slots {
    slot.field.is_protected
      or place.value_in(@record, @pages) == place.value_in(old @record, old @pages)
  } by {
    slot_is_its_field(@form, place, slot)
  }

  proof attributes_are_alike(@form, buffer.cells, old @pages, wanted.cells, @pages, @bright)
  proof inputs_are_unchanged(
    @form,
    buffer.cells,
    old @record,
    old @pages,
    wanted.cells,
    @record,
    @pages,
    @bright,
  )
  prove every station: Screen {
    if (old self).matches(station) {
      orders.apply(station, message) returns after
        and is_overlay(@form, after.cells, station.cells, wanted.cells)
        and is_typing(wanted.cells, after.cells)
    }
  } by {
    if orders.effect_of(station, message) is some(effect)
        and orders.apply(station, message) returns after {
      refresh_is_overlay(@form, buffer.cells, wanted.cells, station.cells, effect, after.cells)
    }
  }

  spec before = buffer
  spec overlaid = wanted
  @shown = wanted
  spec written = message
  spec host = self
  @brighten_rejected(edit message)
  prove every station: Screen {
    if (old self).matches(station)
        and (@bright == old @bright or (old self).knows_came_back(station)) {
      orders.apply(station, message) returns after
        and @shown is some(drawn)
        and is_overlay(@form, after.cells, station.cells, drawn.cells)
        and after.cursor == (cursor else station.cursor)
        and @matches(after)
    }
  } by {
    if orders.apply(station, written) returns middle {
      overlay_keeps_flags(@form, before.cells, station.cells, overlaid.cells, middle.cells)
      prove host.matches(middle)
      prove if (old self).knows_came_back(station) { host.knows_came_back(middle) }
    }
  }

  @is_answer_due = false
  message
}

// Adds the changes of display to a message, if it answers a reply that had fields. Storing an
// attribute overwrites its flag, and only then does the host know what that should be.
fn Session.brighten_rejected(edit self, edit message: List<u8>) {
  proved require @shown is not none and not @is_stale and message.size >= 2
  claim identical(@form, old @form)
    and identical(@record, old @record)
    and identical(@pages, old @pages)
    and identical(@came_back, old @came_back)
  claim @is_showing() and not @has_all_typing and identical(@bright, (old self).next_bright())
  claim orders.unlocks_keyboard(message) == orders.unlocks_keyboard(old message)
  claim old @has_all_typing or message == old message
  claim every station: Screen {
    if orders.apply(station, old message) returns middle
        and (old self).matches(middle)
        and (@bright == old @bright or (old self).knows_came_back(middle)) {
      orders.apply(station, message) returns after
        and @shown is some(drawn)
        and is_overlay(@form, after.cells, middle.cells, drawn.cells)
        and after.cursor == middle.cursor
        and @matches(after)
    }
  }

  claim every station: Screen {
    if station.has_shape_of(@form.template) and orders.apply(station, old message) returns middle {
      orders.apply(station, message) returns after
        and if @form.keeps_hidden(station.cells, middle.cells) {
          @form.keeps_hidden(station.cells, after.cells)
        }
    }
  }

  prove every middle: Screen {
    if @matches(middle) and @shown is some(drawn) {
      is_overlay(@form, middle.cells, middle.cells, drawn.cells)
    }
  } by {
    if @shown is some(drawn) { typing_is_overlay(@form, drawn.cells, middle.cells) }
  }

  if not @has_all_typing { return }
  @has_all_typing = false
  if @rejected != @bright and edit @shown is some(buffer) {
    known = copy buffer.cells
    @form.restyle(edit buffer, @pages, @rejected)
    changes.put_attributes(edit message, known, buffer.cells, @came_back)
    prove every station: Screen {
      if station.has_shape_of(@form.template)
          and orders.apply(station, old message) returns middle
          and orders.apply(station, message) returns after
          and @form.keeps_hidden(station.cells, middle.cells) {
        @form.keeps_hidden(station.cells, after.cells)
      }
    } by {
      if orders.apply(station, old message) returns middle
          and orders.apply(station, message) returns after {
        restyling_spares_hidden(@form, known, buffer.cells, @pages, @bright, @rejected)
        sparing_keeps_hidden(@form, station.cells, middle.cells, after.cells)
      }
    }

    prove every station: Screen {
      if orders.apply(station, old message) returns middle
          and (old self).matches(middle)
          and (old self).knows_came_back(middle) {
        orders.apply(station, message) returns after
          and is_overlay(@form, after.cells, middle.cells, buffer.cells)
          and is_typing(buffer.cells, after.cells)
      }
    } by {
      if orders.apply(station, old message) returns middle
          and orders.apply(station, message) returns after {
        restyling_keeps_typing(@form, known, buffer.cells, @came_back, middle.cells, after.cells)
        typing_is_overlay(@form, buffer.cells, after.cells)
      }
    }
  }

  @bright = replace(edit @rejected, Set())
}

// Reads the station's reply. Its keyboard then stays locked until the next `show` or `refresh`,
// which repaints the screen if it was cleared or if this call failed. A record that's accepted
// becomes the earlier values, even if the program goes on to turn it down. So does the typing when
// the page turns. `page` gives the new page at once, and the next `refresh` draws it.
//
// It refuses a reply that lacks a field which has come back since the form was drawn.
pub fn Session.receive(edit self, bytes: [u8]) -> Outcome fails Malformed | Mismatch | Problem {
  claim terminates
  claim identical(@form, old @form)
  claim @is_answer_due
  claim if fails { @shown is none }
  claim if fails or result is :interrupted(:clear) { @came_back.is_empty() }

  // Only an accepted record or a turn changes an earlier value, and only a turn changes the page.
  claim if fails or not @has_kept(result) {
    identical(@record, old @record) and identical(@pages, old @pages)
  }

  claim @is_stale or @pages.skipped == old @pages.skipped

  // Its answer is to brighten just the fields on the page that a rejection names.
  claim identical(@bright, old @bright)
  claim if succeeds and result is :rejected(_, problems) {
    every place, _ in @form.slots {
      @rejected.has(place) == any problem in problems { place.is_named_by(problem, @pages) }
    }
  } else {
    @rejected.is_empty()
  }

  // A true report of the station's screen is never refused, and gives each field the value that the
  // operator left there.
  claim every station: Screen {
    if (old self).matches(station)
        and (old self).knows_came_back(station)
        and (old self).is_showing()
        and is_report_of(bytes, station) {
      succeeds
        and @matches(station)
        and @knows_came_back(station)
        and (old self).follows_screen(station.cells, result, self)
    }
  }

  // These hold for any bytes, even those of a station that was tampered with.
  claim if succeeds {
    Reply.parse(bytes, @form.template.size()) returns reply
      and result.key() == reply.key
      and if reply.key.sends_fields() {
        @form.could_send(old @pages, reply) and (old self).follows_reply(reply.fields, result, self)
      } else {
        result is :interrupted(_)
          and @is_stale == old @is_stale
          and (reply.key is :clear or identical(@came_back, old @came_back))
      }
  }

  claim if Reply.parse(bytes, @form.template.size()) returns reply {
    succeeds
        == (not reply.key.sends_fields()
          or ((old self).is_showing()
            and @form.could_send(old @pages, reply)
            and has_each(reply.fields, old @came_back)))
      and if succeeds {
        (if result.is_accepted() {
          @is_showing()
        } else {
          @shown == (if reply.key is :clear { none } else { old @shown })
        })
          and @has_all_typing == reply.key.sends_fields()
          and every sent in reply.fields { @came_back.has(sent.address) }
      }
  }

  @is_answer_due = true
  shown = @shown.take()
  came_back = replace(edit @came_back, Set())
  @has_all_typing = false
  @rejected = Set()
  reply = Reply.parse(bytes, @form.template.size())
  if not reply.key.sends_fields() {
    if reply.key is not :clear {
      @shown = shown
      @came_back = came_back
    }

    return :interrupted(reply.key)
  }

  prove every station: Screen {
    if (old self).matches(station) and (old self).is_showing() and reply.reports(station) {
      @form.could_send(@pages, reply)
        and is_read_alike(@form, station.cells, reply.fields)
        and if (old self).knows_came_back(station) { has_each(reply.fields, came_back) }
    }
  } by {
    report_is_read(old self, station, reply)
  }

  // Until a turn is answered the station has the last page, so its typing would go to other lines.
  if shown is none or @is_stale { fail Mismatch.not_shown }
  outcome = @take_typing(reply, came_back)

  // Only flagged fields have new values, so the station still differs from `shown` in just those.
  @shown = if outcome.is_accepted() {
    @form.draw_page(@form.draw_heading(@record), @pages, @bright)
  } else {
    shown
  }

  @came_back = Set.of(reply.fields.map(field => field.address))
  @has_all_typing = true
  if outcome is :rejected(_, problems) { @rejected = places_named(problems, @pages) }
  prove every station: Screen {
    if (old self).matches(station) and reply.reports(station) {
      @matches(station)
        and @knows_came_back(station)
        and (old self).follows_screen(station.cells, outcome, self)
    }
  } by {
    outcome_follows_screen(old self, station.cells, reply.fields, outcome, self)
    flags_are_remembered(old self, self, station, reply.fields)
    if outcome.is_accepted() { accepting_keeps_match(old self, self, station, outcome) }
  }

  outcome
}

internal fn Session.is_turn(self, key: Attention) -> Bool {
  @form.table_rows > 0 and key is :pf(7 | 8)
}

// Checks a reply's fields, and makes them the earlier values if nothing on the screen is wrong.
fn Session.take_typing(edit self, reply: Reply, came_back: Set<Address>) -> Outcome fails Mismatch {
  proved require @shown is none and not @is_stale and @is_answer_due and @form.can_show(@record)
  claim identical(@form, old @form)
    and @shown is none
    and @is_answer_due
    and identical(@came_back, old @came_back)
    and @has_all_typing == old @has_all_typing
    and identical(@bright, old @bright)
    and identical(@rejected, old @rejected)
  claim succeeds == (@form.could_send(old @pages, reply) and has_each(reply.fields, came_back))
  claim if fails or not @has_kept(result) { identical(self, old self) }
  claim @is_stale or @pages.skipped == old @pages.skipped
  claim if succeeds {
    result.key() == reply.key and (old self).follows_reply(reply.fields, result, self)
  }

  claim if succeeds and result.is_accepted() { not @is_stale }
  claim @form.can_show(@record)

  is_turn = @is_turn(reply.key)
  elsewhere = if is_turn { List<Problem>() } else { @form.faults_off_page(@pages) }
  @record = @form.read_page(
    @record,
    edit @pages,
    reply,
    came_back,
    is_turn,
  ) catch Rejected(rejected) {
    return :rejected(reply.key, rejected.problems + elsewhere)
  }

  proof answer_is_showable(@form, old @record, old @pages, reply.fields, is_turn, @record, @pages)
  if is_turn {
    if reply.key is :pf(7) { @pages.turn_back() } else { @pages.turn_forward() }
    @is_stale = true
    return :turned(reply.key)
  }

  if elsewhere.first()?.line is some(line) {
    @pages.turn_to(line)
    @is_stale = true
    return :rejected(reply.key, elsewhere)
  }

  if @form.table_rows == 0 { return :accepted(reply.key, @record) }
  :accepted_with_lines(reply.key, @record, @pages.lines.map(line => @form.completed(line)))
}
