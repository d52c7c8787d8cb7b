// The host's side of a conversation with one station. It remembers what the station shows, so that
// it can send just what has to change.
//
// The host never learns exactly what's in a field that was typed in, since a reply leaves out its
// nulls. So such a field is either rewritten whole, or left alone.

part phase, messages, hiding, promises, tracking, proofs/hiding, proofs/session

must not panic

import ./changes { adds_attributes, attribute_store, draws, keeps_to_changed_fields }
import ./effects { Effect }
import ./fields { Problem, Record, Value }
import ./form {
  Form, Mismatch, Place, Rejected, Slot, Span, answer_is_showable, attributes_are_alike,
  field_owns_span, has_each, is_restyled, outputs_are_showable, places_named, slot_is_its_field,
}
import ./orders { reset_flags_bit, unlock_keyboard_bit }
import ./pages { LineValues, Pages }
import ./replies { Attention, Reply, Returned, as_sent, is_sent, modified_fields, text_after }
import ./screen {
  Code, Screen, flag_of, hides, is_attribute, is_flagged, is_protected, owns, unflagged,
}
import ./typing { is_erased, is_typing }
import ./wire { Address, Malformed }

// This stands for a cell that may hold anything. It's a visible attribute's code, so it differs
// from whatever a field's cell should hold, and from a hidden field's attribute.
const unknown: Code = 0x20

// Each case has the key that the operator pressed. PA keys and Clear send no fields, so they only
// interrupt. A form that has a table gives `accepted_with_lines` in place of `accepted`, and
// `turned` for PF7 or PF8, even where there's no page to turn to.
pub type Outcome =
  | accepted(Attention, Record)
  | accepted_with_lines(Attention, Record, List<Record>)
  | rejected(Attention, List<Problem>)
  | turned(Attention)
  | interrupted(Attention)

internal fn Outcome.is_accepted(self) -> Bool {
  self is :accepted(_, _) | :accepted_with_lines(_, _, _)
}

internal spec fn Outcome.key(self) -> Attention {
  match self {
    :accepted(key, _)
      | :accepted_with_lines(key, _, _)
      | :rejected(key, _)
      | :turned(key)
      | :interrupted(key) => key
  }
}

// A record or a focus was offered while the station wasn't waiting for an answer.
pub data OutOfTurn {}

OutOfTurn is Shown {
  fn text(self) -> Text {
    "a record or a focus can only be sent while the station is waiting for an answer"
  }
}

// Every message that it returns has to reach the station, in order. If one may have been lost, or
// anything else has written to the station, start a new session.
pub type Session {
  internal readonly form: Form,

  // The values that were last shown, accepted or kept by a turn. Untouched fields keep them, and a
  // repaint draws them.
  pub readonly record: Record = Record(),

  // The record's lines, which hold their earlier values in the same way.
  internal readonly pages: Pages,

  internal readonly phase: Phase = :lost,
}
  claim @pages.rows == @form.table_rows and @form.can_list(@pages.lines)
  claim @phase.is_for(@form)
  claim @phase.shown() is none or @form.can_show(@record)
  claim if @phase.is_showing() { @phase.shows(@form, @record, @pages) }

pub fn Session.new(take form: Form) -> Session {
  pages = Pages.new([], form.table_rows)
  Session { form, pages }
}

// Pages are counted from 1, and a form with no lines has one.
pub fn Session.page(self) -> Int { @pages.number() }
pub fn Session.page_count(self) -> Int { @pages.count() }

// Returns a message that makes the station show exactly this record, in place of anything that was
// typed. The cursor goes to the field that's named by `focus`, or else to the first input field.
// With a `line`, the focus is a column in that line, and the table opens at its page.
//
// It has to be the session's first message, or the first since a reply was read. A reply doesn't
// say which record it was typed on, so at any other time this one could get the last one's typing.
pub fn Session.show(
  edit self,
  take record: Record,
  focus: Str? = none,
  line: Int? = none,
  take lines: List<Record> = [],
) -> List<u8> fails OutOfTurn | Problem {
  claim terminates
  claim if fails { identical(self, old self) }
  claim fails OutOfTurn(_) == not old @phase.is_answer_due()
  claim succeeds
    == (old @phase.is_answer_due()
      and @form.can_show(old record)
      and @form.can_list(old lines)
      and @form.can_focus((old lines).size, focus, line))
  claim identical(@form, old @form)
  claim if succeeds {
    identical(@record, old record)
      and identical(@pages.lines, old lines)
      and (if line is some(number) { @pages.is_on_page(number) } else { @pages.skipped == 0 })
      and @phase is :typing(drawing)
      and drawing.bright.is_empty()
      and orders.unlocks_keyboard(result)
  }

  claim if succeeds { (old @phase).is_redrawn_by(@form, result, @phase) }
  claim if succeeds { @phase.has_cursor(@form, @form.focused(@pages, focus, line)) }
  claim if succeeds { keeps_values_hidden(@form, result) }

  if not @phase.is_answer_due() { fail OutOfTurn {} }
  heading = @form.draw_heading(record)
  var pages = @form.paginate(lines)
  if line is some(number) and pages.has_line(number) { pages.turn_to(number) }
  cursor = @form.cursor_for(pages, focus, line)

  @record = record
  @pages = pages
  @phase.redraw(@form, heading, @pages, Set(), cursor)
}

// Returns a message that changes some protected fields, such as a status line. What the operator
// typed stays, and so do its flags, so it's all in the next reply. It unlocks the keyboard if it
// answers a reply, and may also be sent unasked. The cursor only moves if there's a `focus`, which
// is only allowed when a `show` is.
//
// `lines` changes protected columns in any lines, on this page or not. With a `line`, the focus is
// a column in that line, which has to be on this page. If the last reply turned the page, this
// draws the new one, and by default puts the cursor in the table's first input field.
//
// If it answers Enter or a PF key, it brightens the fields on the screen that the reply was
// rejected for, and gives the others the display that they were laid out with.
pub fn Session.refresh(
  edit self,
  outputs: Record,
  focus: Str? = none,
  line: Int? = none,
  lines: LineValues = LineValues(),
) -> List<u8> fails OutOfTurn | Problem {
  claim terminates
  claim if fails { identical(self, old self) }

  spec is_out_of_turn = not old @phase.is_answer_due() and (focus is not none or line is not none)
  claim fails OutOfTurn(_) == is_out_of_turn
  claim identical(@form, old @form)
  claim @pages.is_at_page_of(old @pages)
  claim if succeeds { @has_outputs(old self, outputs, lines) }
  claim if succeeds {
    @phase is :typing(drawing) and identical(drawing.bright, old @phase.next_bright())
  }

  claim if succeeds { keeps_values_hidden(@form, result) }

  // It keeps the typing, unless Clear, a reply that was refused or a turn has made it draw afresh.
  claim if succeeds {
    if old @phase.is_showing() {
      (old @phase).is_written_over_by(@form, result, @phase)
        and puts_cursor(@form, result, @form.focused(@pages, focus, line))
    } else {
      (old @phase).is_redrawn_by(@form, result, @phase)
    }
  }

  // An unasked one may cross a reply on the link. If it unlocked the keyboard, the operator could
  // then change fields that the host takes for untouched, or send the same typing again. Nor does
  // it move the cursor, since the operator may be typing.
  claim if succeeds {
    orders.unlocks_keyboard(result) == old @phase.is_answer_due()
  }

  claim if succeeds and not old @phase.is_answer_due() { puts_cursor(@form, result, none) }

  // A focus is never on another page, or in a line that doesn't exist.
  claim if succeeds and line is some(number) {
    @pages.has_line(number) and @pages.is_on_page(number)
  }

  claim if old @phase.shown() is not none
      and not is_out_of_turn
      and @form.can_output_lines(old @pages, lines)
      and @form.can_focus(@pages.lines.size, focus, line)
      and (if line is some(number) { @pages.is_on_page(number) }) {
    succeeds == @form.can_output_fields(outputs)
  }

  if not @phase.is_answer_due() and (focus is not none or line is not none) { fail OutOfTurn {} }
  record = @form.with_outputs(@record, outputs)
  heading = @form.draw_heading(record)
  @form.check_outputs(@pages, lines)
  cursor = @form.cursor_for(@pages, focus, line)

  @record = record
  @pages.set(lines)
  proof outputs_are_showable(@form, old @pages, lines, @pages)
  proof outputs_spare_inputs(old self, @record, @pages)
  if @phase.is_showing() {
    @phase.write_over(@form, heading, @pages, cursor)
  } else {
    start = if @phase.has_turned() { cursor else @form.first_table_input(@pages) } else { cursor }
    rejected = @phase.take_rejected()
    @phase.redraw(@form, heading, @pages, rejected, start)
  }
}

// Reads the station's reply. Its keyboard then stays locked until the next `show` or `refresh`,
// which repaints the screen if it was cleared or if this call failed. A record that's accepted
// becomes the earlier values, even if the program goes on to turn it down. So does the typing when
// the page turns. `page` gives the new page at once, and the next `refresh` draws it.
//
// It refuses a reply that lacks a field which has come back since the form was drawn.
pub fn Session.receive(edit self, bytes: [u8]) -> Outcome fails Malformed | Mismatch | Problem {
  claim terminates
  claim identical(@form, old @form)
  claim @phase.is_answer_due()
  claim if fails or result is :interrupted(:clear) { @phase.shown() is none }

  // Only an accepted record or a turn changes an earlier value, and only a turn changes the page.
  claim if fails or not @has_kept(result) {
    identical(@record, old @record) and identical(@pages, old @pages)
  }

  claim @phase.has_turned() or @pages.skipped == old @pages.skipped

  // Its answer is to brighten just the fields on the page that a rejection names.
  claim @phase.shown() is none or identical(@phase.bright(), old @phase.bright())
  claim if succeeds { @will_brighten(result) } else { @phase.rejected().is_empty() }

  // A true report of the station's screen is never refused, and gives each field the value that the
  // operator left there.
  claim every station: Screen {
    if (old self).matches(station)
        and (old self).knows_came_back(station)
        and old @phase.is_showing()
        and is_report_of(bytes, station) {
      succeeds
        and @matches(station)
        and @knows_came_back(station)
        and (old self).follows_screen(station.cells, result, self)
    }
  }

  // These hold for any bytes, even those of a station that was tampered with.
  claim if succeeds {
    Reply.parse(bytes, @form.template.size()) returns reply
      and result.key() == reply.key
      and if reply.key.sends_fields() {
        @form.could_send(old @pages, reply) and (old self).follows_reply(reply.fields, result, self)
      } else {
        result is :interrupted(_)
          and @phase.has_turned() == old @phase.has_turned()
          and (reply.key is :clear or identical(@phase.came_back(), old @phase.came_back()))
      }
  }

  claim if Reply.parse(bytes, @form.template.size()) returns reply {
    succeeds == (not reply.key.sends_fields() or (old self).can_take(reply))
      and if succeeds {
        (if result.is_accepted() {
          @phase.is_showing()
        } else {
          @phase.shown() == (if reply.key is :clear { none } else { old @phase.shown() })
        })
          and @phase.has_all_typing() == reply.key.sends_fields()
          and every sent in reply.fields { @phase.came_back().has(sent.address) }
      }
  }

  {
    reply = Reply.parse(bytes, @form.template.size())
    if not reply.key.sends_fields() {
      if reply.key is :clear { @phase.lose() } else { @phase.interrupt() }
      return :interrupted(reply.key)
    }

    proof reports_are_read(self, reply)
    outcome = @take_fields(reply)
    proof outcome_tracks_station(old self, reply, outcome, self)
    outcome
  } catch failure {
    @phase.lose()
    fail failure
  }
}

internal fn Session.is_turn(self, key: Attention) -> Bool {
  @form.table_rows > 0 and key is :pf(7 | 8)
}

// Checks a reply's fields, and makes them the earlier values if nothing on the screen is wrong.
fn Session.take_fields(edit self, reply: Reply) -> Outcome fails Mismatch | Problem {
  claim if fails { identical(self, old self) }
  claim succeeds == (old self).can_take(reply)
  claim if succeeds { (old self).leads_to(reply, result, self) }

  // Until a turn is answered the station has the last page, so its typing would go to other lines.
  (:typing(drawing) | :interrupted(drawing) | :checked(drawing, _)) =
    @phase else fail Mismatch.not_shown

  is_turn = @is_turn(reply.key)
  elsewhere = if is_turn { List<Problem>() } else { @form.faults_off_page(@pages) }
  @record = @form.read_page(
    @record,
    edit @pages,
    reply,
    drawing.came_back,
    is_turn,
  ) catch Rejected(rejected) {
    problems = rejected.problems + elsewhere
    prove if problems[0].line is some(line) { @pages.is_on_page(line) }
    @phase.reject(reply, places_named(problems, @pages))
    return :rejected(reply.key, problems)
  }

  proof answer_is_showable(@form, old @record, old @pages, reply.fields, is_turn, @record, @pages)
  if is_turn {
    if reply.key is :pf(7) { @pages.turn_back() } else { @pages.turn_forward() }
    @phase.turn(reply, Set())
    return :turned(reply.key)
  }

  if elsewhere.first()?.line is some(line) {
    @pages.turn_to(line)
    @phase.turn(reply, places_named(elsewhere, @pages))
    return :rejected(reply.key, elsewhere)
  }

  // Only flagged fields have new values, so the station still differs from this in just those.
  accepted = @form.draw_page(@form.draw_heading(@record), @pages, drawing.bright)
  @phase.accept(reply, accepted)
  if @form.table_rows == 0 { return :accepted(reply.key, @record) }
  :accepted_with_lines(reply.key, @record, @pages.lines.map(line => @form.completed(line)))
}
