// A station, with its screen and its keyboard. It takes the host's messages and the operator's
// keys, and makes the replies.

must not panic

import ./orders
import ./replies { Attention, Reply }
import ./screen { BadSize, Screen, is_attribute, is_flagged, is_numeric, is_protected, null, owns }
import ./typing { Refusal, edit_field, erase_input, is_erased, is_in_rest, is_input, is_typing }
import ./wire { Address, Malformed }

// The keys that don't involve the host.
pub type Keystroke =
  | character(Char)
  | delete
  | erase_to_end
  | erase_input
  | toggle_insert
  | tab
  | back_tab
  | home
  | left
  | right
  | up
  | down

// Whether the key, if it's accepted, counts as a change to the field that has this attribute.
internal spec fn Keystroke.touches(self, buffer: Screen, owner: Int) -> Bool {
  match self {
    :character(_) | :delete | :erase_to_end => owns(buffer.cells, owner, buffer.cursor)
    :erase_input => owns(buffer.cells, owner, owner)
      and not is_protected(buffer.cells[owner])
      and not is_erased(buffer.cells, owner)
    :toggle_insert | :tab | :back_tab | :home | :left | :right | :up | :down => false
  }
}

internal spec fn Keystroke.erases(self, buffer: Screen, address: Int) -> Bool {
  require 0 <= address < buffer.cells.size

  match self {
    :erase_to_end =>
      is_input(buffer.cells, buffer.cursor) and is_in_rest(buffer.cells, buffer.cursor, address)
    :erase_input => is_input(buffer.cells, address)
    else => false
  }
}

pub type Terminal {
  pub readonly screen: Screen,
  pub readonly is_locked: Bool = false,
  pub readonly is_inserting: Bool = false,
}

pub fn Terminal.new(rows: Int = 24, columns: Int = 80) -> Terminal fails BadSize {
  Terminal { screen: Screen.new(rows, columns) }
}

// Carries out a message from the host.
pub fn Terminal.receive(edit self, message: [u8]) fails Malformed {
  claim if fails { identical(self, old self) }

  @screen = orders.apply(@screen, message)
  if orders.unlocks_keyboard(message) { @is_locked = false }
}

// Returns the reply for the host, and locks the keyboard until the host answers.
pub fn Terminal.send(edit self, key: Attention) -> List<u8> fails Refusal {
  claim terminates
  claim fails == old @is_locked
  claim @is_locked
  claim key is :clear or @screen == old @screen
  claim if succeeds {
    Reply.parse(result, @screen.size()) returns reply
      and reply.key == key
      and if key.sends_fields() { reply.reports(@screen) }
  }

  if @is_locked { fail :locked }
  if key is :clear { @screen.clear() }
  @is_locked = true
  @is_inserting = false
  replies.build(@screen, key)
}

// A key that's refused does nothing, and needs no reset.
pub fn Terminal.press(edit self, key: Keystroke) fails Refusal {
  claim terminates
  claim is_typing(old @screen.cells, @screen.cells)
  claim if old @is_locked { fails }
  claim if fails { identical(self, old self) }
  claim @screen.columns == old @screen.columns and @is_locked == old @is_locked

  // A key flags the fields that it touches, and changes no cell or flag of any other.
  claim every owner in 0..@screen.size() {
    if succeeds and key.touches(old @screen, owner) {
      is_flagged(@screen.cells[owner])
    } else {
      every at in 0..@screen.size() {
        if owns(old @screen.cells, owner, at) { @screen.cells[at] == (old @screen.cells)[at] }
      }
    }
  }

  claim if succeeds and key is :character(typed) {
    @screen.cell(old @screen.cursor) == :character(typed)
  }

  // The two erase keys work wherever they should, and leave only nulls.
  claim if not old @is_locked {
    every at in 0..@screen.size() {
      if key.erases(old @screen, at) { succeeds and @screen.cells[at] == null }
    }
  }

  if @is_locked { fail :locked }
  cursor = @screen.cursor
  match key {
    :character(typed) => {
      edit_field(edit @screen, if @is_inserting { :insert(typed) } else { :overwrite(typed) })
      @screen.cursor = cell_after_typing(@screen, cursor)
    }
    :delete => edit_field(edit @screen, :delete)
    :erase_to_end => edit_field(edit @screen, :erase)
    :erase_input => {
      erase_input(edit @screen)
      @screen.cursor = first_input(@screen)
    }
    :toggle_insert => @is_inserting = not @is_inserting
    :tab => @screen.cursor = next_input(@screen, cursor)
    :back_tab => @screen.cursor = previous_input(@screen, cursor)
    :home => @screen.cursor = first_input(@screen)
    :left => @screen.cursor = @screen.behind(cursor)
    :right => @screen.cursor = @screen.ahead(cursor, 1)
    :up => @screen.cursor = (cursor - @screen.columns).floor_mod(@screen.size())
    :down => @screen.cursor = (cursor + @screen.columns) % @screen.size()
  }
}

// Presses a key for each character, and stops at the first that's refused. As on a real station,
// text that's too long for its field runs on into the next.
pub fn Terminal.type_text(edit self, text: Str) fails Refusal {
  claim is_typing(old @screen.cells, @screen.cells)

  for character in text.chars { @press(:character(character)) }
}

// After a field's last cell, the cursor passes over any attributes. If one of those is to be
// skipped, it goes on to the next input field.
fn cell_after_typing(buffer: Screen, typed_at: Address) -> Address {
  require typed_at < buffer.size()
  claim result < buffer.size()

  for step in 1..buffer.size() {
    address = buffer.ahead(typed_at, step)
    code = buffer.cells[address]
    if not is_attribute(code) { return address }
    if is_protected(code) and is_numeric(code) { return next_input(buffer, address) }
  }

  typed_at
}

// These three return the first cell of an input field, or of the screen if it has no such field.
internal fn first_input(buffer: Screen) -> Address {
  claim result < buffer.size()

  next_input(buffer, buffer.size() - 1)
}

fn next_input(buffer: Screen, from: Address) -> Address {
  require from < buffer.size()
  claim result < buffer.size()

  for step in 1..=buffer.size() {
    address = buffer.ahead(from, step)
    if starts_input(buffer, address) { return address }
  }

  0
}

fn previous_input(buffer: Screen, from: Address) -> Address {
  require from < buffer.size()
  claim result < buffer.size()

  for step in reverse 0..buffer.size() {
    address = buffer.ahead(from, step)
    if starts_input(buffer, address) { return address }
  }

  0
}

internal fn starts_input(buffer: Screen, address: Address) -> Bool {
  require address < buffer.size()

  before = buffer.cells[buffer.behind(address)]
  is_attribute(before) and not is_protected(before) and not is_attribute(buffer.cells[address])
}
