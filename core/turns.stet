// The rules for whose turn it is. No program uses this module. It joins a real session to a real
// terminal by a link that delivers whole and in order, but as late as it likes, so any messages and
// replies may cross.

must not panic

import ./fields { Problem, Record }
import ./form { Form, Mismatch }
import ./orders { unlocks_keyboard }
import ./pages { LineValues }
import ./replies { Attention }
import ./session { OutOfTurn, Outcome, Session }
import ./terminal { Keystroke, Terminal }
import ./typing { Refusal }
import ./wire { Malformed }

pub type Link {
  host: Session,
  station: Terminal,

  // What has been sent each way and hasn't arrived, oldest first.
  to_station: List<List<u8>> = [],
  to_host: List<List<u8>> = [],
}
  // There's always just one turn. It's the operator's, the host's, or on its way to one of them.
  claim Int(not @station.is_locked)
      + @to_host.size
      + Int(@host.phase.is_answer_due())
      + @to_station.count(message => unlocks_keyboard(message))
    == 1
  // From a turn of the page until its answer, the operator can't type, and no reply is unread.
  claim @host.phase.is_showing() or (@station.is_locked and @to_host.is_empty())

// The operator can't type, and won't be able to until the host sends more. No reply is unread.
spec fn Link.is_waiting(self) -> Bool {
  @station.is_locked
    and @to_host.is_empty()
    and every message in @to_station { not unlocks_keyboard(message) }
}

// The link starts empty, once the station has the session's first message.
pub fn Link.new(take form: Form, take station: Terminal, take record: Record) -> Link {
  var host = Session.new(form)
  station.receive(host.show(record))
  Link { host, station }
}

pub fn Link.show(
  edit self,
  take record: Record,
  focus: Str?,
  line: Int? = none,
  take lines: List<Record> = [],
) {
  // The record is never replaced while the operator may be typing on it, or their reply is unread.
  claim (old self).is_waiting() or (fails and identical(self, old self))

  // An operator who is waiting can always be given another.
  claim if (old self).is_waiting()
      and @host.form.can_show(old record)
      and @host.form.can_list(old lines)
      and focus is none
      and line is none {
    succeeds
  }

  @to_station.push(@host.show(record, focus, line, lines))
}

pub fn Link.refresh(
  edit self,
  outputs: Record,
  focus: Str?,
  line: Int? = none,
  lines: LineValues = LineValues(),
) {
  // It may have a focus just when a record may be shown.
  claim fails OutOfTurn(_)
    == (not (old self).is_waiting() and (focus is not none or line is not none))

  // This may come at any time, so it never replaces a value that the operator can type over.
  claim every name, field in @host.form.fields {
    field.is_protected or @host.record.get(name) == (old @host.record).get(name)
  }

  claim @host.form.has_same_inputs(@host.pages, old @host.pages)

  // Nor does it put other lines under their typing.
  claim @host.pages.is_at_page_of(old @host.pages)

  @to_station.push(@host.refresh(outputs, focus, line, lines))
}

pub fn Link.deliver(edit self) fails Malformed {
  if @to_station.is_empty() { return }
  @station.receive(@to_station[0])
  _ = @to_station.remove(0)
}

pub fn Link.press(edit self, key: Keystroke) fails Refusal { @station.press(key) }

pub fn Link.send(edit self, key: Attention) fails Refusal { @to_host.push(@station.send(key)) }

// Returns none if no reply is on the link.
pub fn Link.read(edit self) -> Outcome? fails Malformed | Mismatch | Problem {
  if @to_host.is_empty() { return none }
  @host.receive(@to_host.remove(0))
}
