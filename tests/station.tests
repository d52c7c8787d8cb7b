// Compares a Terminal with a slow model that shares none of its code. The model keeps its flags
// apart from its cells, and looks up the field of one cell at a time.
import blockform { Attribute, Cell, Keystroke, Reply, Terminal }

const rows = 3
const columns = 5
const size = rows * columns

type Place = Int where 0 <= it < size

table Glyph | cell: Cell      | code: u8 {
  null      | :null           | 0x00
  space     | :character(' ') | 0x40
  letter    | :character('A') | 0xc1
  digit     | :character('7') | 0xf7
}

type Order = position(Place) | repeat(Place, Glyph) | field(Attribute, Bool) | cursor | put(Glyph)

data Message { erases: Bool, resets_flags: Bool, orders: List<Order> }

fn Message.bytes(self) -> List<u8> {
  var bytes: List<u8> = [if @erases { 0xf5 } else { 0xf1 }, 0xc2 + u8(Int(@resets_flags))]
  for order in @orders {
    match order {
      :position(place) => bytes.extend([0x11, 0x40, u8(0xc0 + place)])
      :repeat(stop, glyph) => bytes.extend([0x3c, 0x00, u8(stop), glyph.code])
      :field(attribute, flag) => {
        kind = 32 * Int(attribute.is_protected) + 16 * Int(attribute.is_numeric)
        bytes.extend([0x1d, u8(0x40 + kind + 4 * Int(attribute.display) + Int(flag))])
      }
      :cursor => bytes.push(0x13)
      :put(glyph) => bytes.push(glyph.code)
    }
  }

  bytes
}

type Model {
  cells: List<Cell> = List.filled(size, Cell.null),
  flags: List<Bool> = List.filled(size, false),
  cursor: Int = 0,
  is_inserting: Bool = false,
}

fn Model.receive(edit self, message: Message) {
  if message.erases { self = Model { is_inserting: @is_inserting } }
  if message.resets_flags { @flags.fill(false) }
  var at = @cursor
  for order in message.orders {
    match order {
      :position(place) => at = place
      :repeat(stop, glyph) => loop {
        at = @store(at, glyph.cell, false)
        if at == stop { break }
      }
      :field(attribute, flag) => at = @store(at, :attribute(attribute), flag)
      :cursor => @cursor = at
      :put(glyph) => at = @store(at, glyph.cell, false)
    }
  }
}

fn Model.store(edit self, at: Int, cell: Cell, flag: Bool) -> Int {
  @cells[at] = cell
  @flags[at] = flag
  (at + 1) % size
}

// Returns every place once, starting with this one.
fn around(from: Int) -> List<Int> { List.filled_by(size, step => (from + step) % size) }

fn Model.attribute(self, at: Int) -> Attribute? {
  if @cells[at] is :attribute(attribute) { attribute } else { none }
}

fn Model.owner(self, at: Int) -> Int? {
  try around(at + 1).last_where(place => @attribute(place) is not none)
}

fn Model.rules(self, at: Int) -> Attribute { @attribute(@owner(at) else at) else Attribute {} }

fn Model.is_input(self, at: Int) -> Bool { @attribute(at) is none and not @rules(at).is_protected }

fn Model.starts_input(self, at: Int) -> Bool {
  @is_input(at) and @owner(at) == (at + size - 1) % size
}

fn Model.tab_from(self, at: Int) -> Int {
  around(at + 1).first_where(place => @starts_input(place)) else 0
}

fn Model.rest_of_field(self, from: Int) -> List<Int> {
  places = around(from)
  copy places[..places.find_where(place => @attribute(place) is not none) else size - from]
}

// Returns false if the key is refused.
fn Model.press(edit self, key: Keystroke) -> Bool {
  match key {
    :character(_) | :delete | :erase_to_end => return @change_field(key)
    :erase_input => {
      for at in 0..size {
        if not @is_input(at) or @cells[at] is :null { continue }
        @cells[at] = :null
        if @owner(at) is some(owner) { @flags[owner] = true }
      }

      @cursor = @tab_from(size - 1)
    }
    :toggle_insert => @is_inserting = not @is_inserting
    :tab => @cursor = @tab_from(@cursor)
    :back_tab => @cursor = around(@cursor).last_where(place => @starts_input(place)) else 0
    :home => @cursor = @tab_from(size - 1)
    :left => @cursor = (@cursor + size - 1) % size
    :right => @cursor = (@cursor + 1) % size
    :up => @cursor = (@cursor + size - columns) % size
    :down => @cursor = (@cursor + columns) % size
  }

  true
}

fn Model.change_field(edit self, key: Keystroke) -> Bool {
  if not @is_input(@cursor) { return false }
  places = @rest_of_field(@cursor)
  var contents = places.map(place => @cells[place])
  if key is :character(typed) {
    if typed is not ' '..='~' | '\u{a0}'..='ÿ' { return false }
    if @rules(@cursor).is_numeric and not "0123456789-.".char_list().has(typed) { return false }
    contents.remove(if @is_inserting { contents.find(:null) else return false } else { 0 })
    contents.insert(0, :character(typed))
  } else if key is :delete {
    contents.remove(0)
  } else {
    contents.clear()
  }

  for index, place in places { @cells[place] = contents.get(index) else :null }
  if @owner(@cursor) is some(owner) { @flags[owner] = true }
  if key is :character(_) { @advance() }
  true
}

fn Model.advance(edit self) {
  @cursor = (@cursor + 1) % size
  while @attribute(@cursor) is some(attribute) {
    if attribute.is_protected and attribute.is_numeric {
      @cursor = @tab_from(@cursor)
      return
    }

    @cursor = (@cursor + 1) % size
  }
}

fn Model.modified_fields(self) -> List<(Int, Text)> {
  around(0).filter(at => @flags[at]).map(owner => {
    var text = ""
    for place in @rest_of_field((owner + 1) % size) {
      if @cells[place] is :character(character) { text.push_char(character) }
    }

    ((owner + 1) % size, text)
  })
}

type Step = host(Message) | key(Keystroke) | glyph(Glyph) | digits(u8) | enter

fn press(edit station: Terminal, edit model: Model, key: Keystroke) {
  if model.press(key) { station.press(key) } else { expect station.press(key) fails _ }
}

test "a terminal agrees with the model" (layout: List<Order>, steps: List<Step>) {
  var station = Terminal.new(rows, columns), model = Model {}
  for step in [Step.host(Message { erases: true, resets_flags: true, orders: layout })] + steps {
    match step {
      :host(message) => {
        station.receive(message.bytes())
        model.receive(message)
      }
      :key(key) => press(edit station, edit model, key)
      :glyph(glyph) => if glyph.cell is :character(typed) {
        press(edit station, edit model, :character(typed))
      }
      :digits(number) => for digit in "{number}".chars {
        press(edit station, edit model, :character(digit))
      }
      :enter => {
        bytes = station.send(:enter)
        reply = Reply.parse(bytes, size)
        expect reply.cursor == model.cursor
        expect reply.fields.map(field => (Int(field.address), field.text() else "?"))
          == model.modified_fields()

        station.receive([0xf1, 0xc2])
        model.is_inserting = false
      }
    }

    expect station.screen.cursor == model.cursor
    for at in 0..size {
      expect station.screen.cell(at) == model.cells[at]
      expect station.screen.is_modified(at) == (model.owner(at) is some(by) and model.flags[by])
    }
  }
}
