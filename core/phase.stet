// Where a session is in its conversation, and every move from one phase to another.
//
//   From                     Enter or a PF key    A PA key                 Clear, or a refusal
//   -----------------------  -------------------  -----------------------  -------------------
//   lost                     is refused           lost                     lost
//   typing                   checked or turned    interrupted              lost
//   interrupted              checked or turned    interrupted              lost
//   checked                  checked or turned    interrupted              lost
//   turned                   is refused           turned_then_interrupted  turned_then_lost
//   turned_then_interrupted  is refused           turned_then_interrupted  turned_then_lost
//   turned_then_lost         is refused           turned_then_lost         turned_then_lost
//
// A session starts as lost. A `show` or a `refresh` leads from any phase to typing, unless it
// fails, and then nothing changes.

part of session

// What the station shows, apart from typing. Its screen only differs in fields that are flagged.
internal data Drawing {
  screen: Screen,

  // The fields that are brightened in it. A hidden one may be here, but stays hidden.
  bright: Set<Place>,

  // The addresses of the fields that have come back since the form was drawn. They're still
  // flagged, so each later reply has to have them.
  came_back: Set<Address> = Set(),
}

// A set of places has the fields that the reply was rejected for, which its answer will brighten.
internal type Phase =
  // The station could be showing anything, so it has to be repainted.
  | lost
  // It's the operator's turn. In every other phase, the station is waiting for an answer.
  | typing(Drawing)
  // A PA key was read. It sends no fields, so any of them may have been typed in.
  | interrupted(Drawing)
  // The fields were read, and accepted or rejected. The page stays, and so does the typing.
  | checked(Drawing, Set<Place>)
  // The fields were read, and kept by a turn of the page. The station still has the last page.
  | turned(Drawing, Set<Place>)
  // Another reply was read before a turn was answered, which a sound station never sends.
  | turned_then_interrupted(Drawing)
  | turned_then_lost

internal fn Phase.is_answer_due(self) -> Bool { self is not :typing(_) }

// Whether the station has the session's record and page, apart from typing.
internal fn Phase.is_showing(self) -> Bool { self is :typing(_) | :interrupted(_) | :checked(_, _) }

// Whether the next message has to draw the page that a reply turned to.
internal fn Phase.has_turned(self) -> Bool {
  self is :turned(_, _) | :turned_then_interrupted(_) | :turned_then_lost
}

// Whether no field was typed in but those that came back. That's only known from a reply with
// fields until its answer, which is while the keyboard is locked.
internal fn Phase.has_all_typing(self) -> Bool { self is :checked(_, _) | :turned(_, _) }

// Returns none if the station is lost.
internal fn Phase.drawing(self) -> edit Drawing? {
  match edit self {
    :typing(drawing)
      | :interrupted(drawing)
      | :checked(drawing, _)
      | :turned(drawing, _)
      | :turned_then_interrupted(drawing) => drawing
    :lost | :turned_then_lost => none
  }
}

// The move for Clear, and for a reply that's refused.
fn Phase.lose(edit self) {
  self = if @has_turned() { :turned_then_lost } else { :lost }
}

// The move for a PA key.
fn Phase.interrupt(edit self) {
  self = match replace(edit self, :lost) {
    :lost => :lost
    :typing(drawing) | :interrupted(drawing) | :checked(drawing, _) => :interrupted(drawing)
    :turned(drawing, _) | :turned_then_interrupted(drawing) => :turned_then_interrupted(drawing)
    :turned_then_lost => :turned_then_lost
  }
}

// The next three are the moves for Enter or a PF key. This screen shows the record that's accepted.
fn Phase.accept(edit self, reply: Reply, take screen: Screen) {
  require @is_showing()

  self = :checked(Drawing { ..replace(edit self, :lost).drawing_after(reply), screen }, Set())
}

// Some fields on the screen are wrong, so the page stays.
fn Phase.reject(edit self, reply: Reply, take rejected: Set<Place>) {
  require @is_showing()

  self = :checked(replace(edit self, :lost).drawing_after(reply), rejected)
}

// The key was PF7 or PF8, or else the only fields that are wrong are on other pages.
fn Phase.turn(edit self, reply: Reply, take rejected: Set<Place>) {
  require @is_showing()

  self = :turned(replace(edit self, :lost).drawing_after(reply), rejected)
}

// The move for `write_over`, which keeps the drawing. `redraw` goes to typing with a new one.
fn Phase.resume(edit self) {
  require @is_showing()

  self = :typing(replace(edit self, :lost).into_drawing())
}

fn Phase.drawing_after(take self, reply: Reply) -> Drawing {
  require @is_showing()

  var drawing = @into_drawing()
  drawing.came_back = Set.of(reply.fields.map(field => field.address))
  drawing
}

fn Phase.into_drawing(take self) -> Drawing {
  require @is_showing()

  match take self {
    :typing(drawing) | :interrupted(drawing) | :checked(drawing, _) => drawing
    else => panic("the station is showing the form")
  }
}

// Hands the fields that were just rejected to the message that will brighten them.
fn Phase.take_rejected(edit self) -> Set<Place> {
  if edit self is :checked(_, rejected) | :turned(_, rejected) {
    return replace(edit rejected, Set())
  }

  Set()
}
