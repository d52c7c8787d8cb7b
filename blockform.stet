// Forms on a block terminal, whose screen is one flat array of cells. Hidden attribute cells
// delimit its fields, and only the fields that the operator changed are sent back.

pub module

must not panic

import ./core/changes
import ./core/fields
import ./core/form
import ./core/orders
import ./core/pages
import ./core/replies
import ./core/screen
import ./core/session
import ./core/terminal
import ./core/typing
import ./core/wire

pub type AttentionNumber = replies.AttentionNumber

pub type FunctionNumber = replies.FunctionNumber

// The host's side of a conversation with one station.
pub type Session = session.Session
pub type Outcome = session.Outcome
pub type OutOfTurn = session.OutOfTurn

// Forms and records.
pub type Form = form.Form
pub type Label = form.Label
pub type Table = form.Table
pub type Column = form.Column
pub type BadLayout = form.BadLayout
pub type Field = fields.Field
pub type Kind = fields.Kind
pub type Record = fields.Record
pub type LineValues = pages.LineValues
pub type Value = fields.Value
pub type Problem = fields.Problem
pub type Reason = fields.Reason
pub type Rejected = form.Rejected
pub type Mismatch = form.Mismatch

// Screen memory.
pub type Screen = screen.Screen
pub type Address = wire.Address
pub type CellCount = wire.CellCount
pub type Cell = screen.Cell
pub type Attribute = screen.Attribute
pub type Display = screen.Display
pub type BadSize = screen.BadSize
pub type Unprintable = screen.Unprintable

// The station.
pub type Terminal = terminal.Terminal
pub type Keystroke = terminal.Keystroke
pub type Refusal = typing.Refusal

// What passes between the station and the host.
pub type Attention = replies.Attention
pub type Reply = replies.Reply
pub type Returned = replies.Returned
pub type Malformed = wire.Malformed

// Returns a short message that turns one screen into the other, with its flags and its cursor.
pub fn update(before: Screen, after: Screen) -> List<u8> {
  require before.size() == after.size(), before.columns == after.columns
  claim terminates
  claim apply(before, result) == after

  changes.update(before, after)
}

// Returns a message that draws the screen, whatever the station showed before.
pub fn repaint(wanted: Screen) -> List<u8> {
  claim terminates
  claim every before: Screen {
    if before.size() == wanted.size() and before.columns == wanted.columns {
      apply(before, result) == wanted
    }
  }

  changes.repaint(wanted)
}

// Returns the screen as a message leaves it.
pub fn apply(before: Screen, message: [u8]) -> Screen fails Malformed {
  orders.apply(before, message)
}
