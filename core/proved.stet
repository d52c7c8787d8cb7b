// The rules that span a whole conversation. No program uses this module. It joins a real session to
// a real terminal, so its claims hold for any sequence of the calls below, on any form.

must not panic

import ./fields { Problem, Record, Value }
import ./form { Form, Mismatch, Place, Slot, slot_is_its_field }
import ./pages { LineValues, Pages }
import ./replies { Attention, Reply, is_sent, text_after }
import ./screen { Code, Screen, is_attribute, is_flagged, is_numeric, is_protected, owns }
import ./session { OutOfTurn, Outcome, Session, is_overlay, is_report_of, overlay_keeps_flags }
import ./terminal { Keystroke, Terminal }
import ./typing { Refusal, is_erased, is_typing }
import ./wire { Malformed }

pub type Conversation {
  host: Session,
  station: Terminal,

  // For each attribute's address, whether a key has touched its field since the form was drawn.
  touched: ProofOnly<List<Bool>>,

  // The same, as it was when Enter or a PF key was last pressed, so these fields have come back.
  came_back: ProofOnly<List<Bool>>,

  // The record that the program last showed, or that was last accepted or kept by a turn, and its
  // lines and page as they were then.
  latest: ProofOnly<Record>,
  latest_pages: ProofOnly<Pages>,

  // What the last Enter or PF key was rejected for, unless there has since been a show, Clear or a
  // refused reply.
  problems: ProofOnly<List<Problem>>,
}
  // The host is never wrong about the station's screen.
  claim @host.matches(@station.screen) and @host.knows_came_back(@station.screen)
  claim (not @host.phase.has_all_typing() and not @host.phase.has_turned()) or @station.is_locked
  // An operator who is waiting is owed an answer, so the next message unlocks the keyboard.
  claim @host.phase.is_answer_due() or not @station.is_locked
  // Its earlier values are never those of an older record.
  claim every name, field in @host.form.fields {
    field.is_protected or @host.record.get(name) == @latest.get(name)
  }

  claim @host.pages.is_at_page_of(@latest_pages)
    and @host.form.has_same_inputs(@host.pages, @latest_pages)

  // The fields that will be sent back are just those that the operator touched.
  claim @touched.size == @station.screen.size() and @came_back.size == @touched.size
  claim if @host.phase.shown() is not none {
    every at, code in @station.screen.cells {
      if is_attribute(code) { is_flagged(code) == @touched[at] }
    }
  }

  // The host forgets none that has come back.
  claim if @host.phase.shown() is not none {
    every _, slot in @host.form.slots {
      if @came_back[slot.span.attribute_at(@came_back.size)] {
        @host.phase.came_back().has(slot.span.start)
      }
    }
  }

  // Once a reply is answered, and whatever is then typed, just those fields are brightened.
  claim @host.phase.is_answer_due() or @points_out(@problems)
  claim every place, _ in @host.form.slots {
    @host.phase.next_bright().has(place)
      == any problem in @problems { place.is_named_by(problem, @host.pages) }
  }

// Whether each field on the station's screen is bright if a problem names it and it isn't hidden,
// and otherwise has the display that it was laid out with. A row past the last line is normal.
spec fn Conversation.points_out(self, problems: [Problem]) -> Bool {
  @station.screen.size() == @host.form.template.size() and every place, slot in @host.form.slots {
    is_named = any problem in problems { place.is_named_by(problem, @host.pages) }
    @station.screen.cell(slot.span.attribute_at(@station.screen.size())) is :attribute(attribute)
      and attribute.display
        == if place.is_spare(@host.pages) {
          :normal
        } else if is_named and slot.field.display is not :hidden {
          :bright
        } else {
          slot.field.display
        }
  }
}

spec fn untouched(station: Terminal) -> List<Bool> { station.screen.cells.map(_ => false) }

// Returns none if the station's screen isn't the form's size.
pub fn Conversation.new(take form: Form, take station: Terminal) -> Conversation? {
  claim (result is not none) == (old station).screen.has_shape_of((old form).template)

  if station.screen.size() != form.template.size()
      or station.screen.columns != form.template.columns {
    return none
  }

  touched: ProofOnly<List<Bool>> = proof_only(untouched(station))
  host = Session.new(form)
  latest_pages: ProofOnly<Pages> = proof_only(host.pages)
  Conversation {
    host,
    station,
    touched,
    came_back: touched,
    latest: proof_only(Record()),
    latest_pages,
    problems: proof_only([]),
  }
}

pub fn Conversation.show(
  edit self,
  take record: Record,
  focus: Str?,
  line: Int? = none,
  take lines: List<Record> = [],
) fails OutOfTurn | Problem | Malformed {
  claim never fails Malformed(_)
  claim if succeeds {
    @host.form.shows(@station.screen.cells, old record, @host.pages, Set())
      and not @station.is_locked
      and identical(@host.record, old record)
      and identical(@host.pages.lines, old lines)
      and @touched == untouched(@station)
      and @problems.is_empty()
  }

  spec offered = record
  @station.receive(@host.show(record, focus, line, lines))
  @latest_pages = proof_only(@host.pages)
  @latest = proof_only(offered)
  @problems = proof_only([])
  @touched = proof_only(untouched(@station))
  @came_back = proof_only(untouched(@station))
}

pub fn Conversation.refresh(
  edit self,
  outputs: Record,
  focus: Str?,
  line: Int? = none,
  lines: LineValues = LineValues(),
) fails OutOfTurn | Problem | Malformed {
  claim never fails Malformed(_)
  claim if succeeds { not @station.is_locked and @points_out(@problems) }
  claim @problems == old @problems
  claim if succeeds {
    every place, slot in @host.form.slots {
      if slot.field.is_protected or not (old @host).phase.is_showing() {
        slot.span.shows(
          @station.screen.cells,
          (place.value_in(@host.record, @host.pages) else :empty).spelling(),
        )
      } else {
        every at, code in old @station.screen.cells {
          if slot.span.takes(at, @station.screen.size()) {
            is_kept(code, @station.screen.cells[at])
          }
        }
      }
    }
  }

  // If it draws an input field at all, it's with the latest record's value, and with no flag.
  claim if succeeds and not (old @host).phase.is_showing() {
    @touched == untouched(@station) and every place, slot in @host.form.slots {
      slot.field.is_protected
        or slot.span.shows(
          @station.screen.cells,
          (place.value_in(old @latest, old @latest_pages) else :empty).spelling(),
        )
    }
  }

  spec is_repainted = not @host.phase.is_showing()
  spec before = @station.screen
  message = @host.refresh(outputs, focus, line, lines)
  @station.receive(message)
  prove if is_repainted { @host.phase.shown() == @station.screen }
  proof if not is_repainted
      and (old @host).phase.shown() is some(shown)
      and @host.phase.shown() is some(drawn) {
    overlay_keeps_flags(@host.form, shown.cells, before.cells, drawn.cells, @station.screen.cells)
    overlay_keeps_fields(
      @host.form,
      @host.record,
      @host.pages,
      (old @host).phase.bright(),
      @host.phase.bright(),
      shown.cells,
      before.cells,
      drawn.cells,
      @station.screen.cells,
    )
  }

  prove every place, slot in @host.form.slots {
    slot.field.is_protected
      or place.value_in(@host.record, @host.pages) == place.value_in(@latest, @latest_pages)
  } by {
    slot_is_its_field(@host.form, place, slot)
  }

  proof displays_are_as_drawn(@host, @station.screen)
  @touched = proof_only(if is_repainted { untouched(@station) } else { @touched })
  @came_back = proof_only(if is_repainted { untouched(@station) } else { @came_back })
}

// Whether a cell is as it was, apart from an attribute's display.
spec fn is_kept(before: Code, after: Code) -> Bool {
  after == before
    or (is_attribute(before)
      and is_attribute(after)
      and is_protected(after) == is_protected(before)
      and is_numeric(after) == is_numeric(before)
      and is_flagged(after) == is_flagged(before))
}

pub fn Conversation.press(edit self, key: Keystroke) fails Refusal {
  claim @problems == old @problems

  spec before = @station.screen
  @station.press(key)
  @touched =
    proof_only(range_list(0, before.size()).map(at => @touched[at] or key.touches(before, at)))
}

pub fn Conversation.send(edit self, key: Attention) -> Outcome
    fails Refusal | Malformed | Mismatch | Problem {
  claim if not old @station.is_locked and old @host.phase.shown() is not none { succeeds }
  claim if succeeds { (result is :interrupted(_)) == not key.sends_fields() }
  claim if succeeds { result.key() == key }

  // An untouched field keeps its earlier value. One that was touched has what's in its cells, and
  // is empty if they were erased. In a table, that value goes to the line that was on its row.
  claim if succeeds and @host.has_kept(result) {
    every place, slot in @host.form.slots {
      cells = @station.screen.cells
      owner = slot.span.attribute_at(cells.size)
      place.is_spare(old @host.pages)
        or (place.later_value(old @host.pages, @host.record, @host.pages) is some(value)
          and if @touched[owner] {
            not slot.field.is_protected
              and slot.reads_as(text_after(cells, owner), value)
              and if slot.span.shows(cells, []) { value is :empty }
          } else {
            value == (place.value_in(old @host.record, old @host.pages) else :empty)
          })
    }
  }

  // No other line gets any of it, and the page never turns without it.
  claim @host.form.spares_other_pages(old @host.pages, @host.pages)
  claim @host.pages.skipped == old @host.pages.skipped or (succeeds and @host.has_kept(result))

  // The program is given just those values.
  claim if succeeds {
    match result {
      :accepted(_, record) => @host.form.table_rows == 0 and identical(record, @host.record)
      :accepted_with_lines(_, record, lines) =>
        identical(record, @host.record) and @host.form.are_checked(@host.pages.lines, lines)
      :turned(_) => @host.has_kept(result)
      :rejected(_, _) | :interrupted(_) => true
    }
  }

  claim if succeeds {
    match result {
      :rejected(_, problems) => @problems == problems
      :interrupted(:pa(_)) => @problems == old @problems
      else => @problems.is_empty()
    }
  }

  bytes = @station.send(key)
  prove if key.sends_fields() { is_report_of(bytes, @station.screen) }
  outcome = @host.receive(bytes)
  @came_back = proof_only(if key.sends_fields() { @touched } else { @came_back })
  @problems = proof_only(
    match outcome {
      :rejected(_, problems) => problems
      :interrupted(:pa(_)) => @problems
      else => []
    }
  )

  @latest = proof_only(if @host.has_kept(outcome) { @host.record } else { @latest })
  @latest_pages = proof_only(if @host.has_kept(outcome) { @host.pages } else { @latest_pages })

  prove every _, slot in @host.form.slots {
    if key.sends_fields() {
      cells = @station.screen.cells
      owner = slot.span.attribute_at(cells.size)
      is_sent(cells, owner) == @touched[owner]
        and (if @touched[owner] { not slot.field.is_protected })
        and if slot.span.shows(cells, []) { is_erased(cells, owner) }
    }
  } by {
    if key.sends_fields() and @host.phase.shown() is some(shown) {
      slot_is_field_on_station(@host.form, slot, shown.cells, @station.screen.cells)
    }
  }

  outcome
}

// The host gets some other bytes in place of the station's reply, and refuses them. If it wouldn't,
// nothing happens, and this returns false.
pub fn Conversation.damage(edit self, key: Attention, bytes: [u8]) -> Bool fails Refusal {
  claim identical(@host.record, old @host.record) and identical(@host.pages, old @host.pages)

  // A reply that lacks a field which has come back before is always refused.
  claim if succeeds and Reply.parse(bytes, @host.form.template.size()) returns reply {
    every _, slot in @host.form.slots {
      if reply.key.sends_fields()
          and (old @came_back)[slot.span.attribute_at(@came_back.size)]
          and not slot.is_in(reply.fields) {
        result
      }
    }
  }

  var host = copy @host
  _ = host.receive(bytes) catch _ {
    _ = @station.send(key)
    @host = host
    @problems = proof_only([])
    return true
  }

  false
}

proof fn overlay_keeps_fields(
  form: Form,
  record: Record,
  pages: Pages,
  earlier: Set<Place>,
  bright: Set<Place>,
  shown: [Code],
  on_station: [Code],
  drawn: [Code],
  after: [Code],
) {
  require form.has_frame(shown),
    is_typing(shown, on_station),
    form.shows(drawn, record, pages, bright),
    is_overlay(form, after, on_station, drawn)
  require form.has_attributes(shown, pages, earlier)
  claim every place, slot in form.slots {
    if slot.field.is_protected {
      slot.span.shows(after, (place.value_in(record, pages) else :empty).spelling())
    } else {
      every at, code in on_station {
        if slot.span.takes(at, after.size) { is_kept(code, after[at]) }
      }
    }
  }
}

// Typing leaves each field with the display that the session drew it with.
proof fn displays_are_as_drawn(host: Session, station: Screen) {
  require host.phase.is_showing(), host.matches(station)
  claim every place, slot in host.form.slots {
    station.cell(slot.span.attribute_at(station.size())) is :attribute(attribute)
      and attribute.display
        == if place.is_spare(host.pages) {
          :normal
        } else if host.phase.bright().has(place) and slot.field.display is not :hidden {
          :bright
        } else {
          slot.field.display
        }
  }
}

proof fn slot_is_field_on_station(form: Form, slot: Slot, shown: [Code], on_station: [Code]) {
  require form.has_frame(shown),
    is_typing(shown, on_station),
    any _, its in form.slots { its == slot }

  spec owner = slot.span.attribute_at(on_station.size)
  claim is_attribute(on_station[owner])
    and if is_flagged(on_station[owner]) { not slot.field.is_protected }
  claim if slot.span.shows(on_station, []) { is_erased(on_station, owner) }

  prove slot.span.is_field_of(shown) and owns(shown, owner, owner)
}
