// Why the rules for a page's slots are rules for the heading and for each line.

part of form

// A slot has the rules of its field or its column.
internal proof fn slot_is_its_field(form: Form, place: Place, slot: Slot) {
  require form.slots.get(place) == slot
  claim if place.row is some(row) { row < form.table_rows }
  claim (if place.row is none { form.fields.get(place.name) } else { form.columns.get(place.name) })
      is some(field)
    and field.is_protected == slot.field.is_protected
    and every value: Value {
      field.fits(value) == slot.field.fits(value)
        and field.allows(value) == slot.field.allows(value)
    }
}

// Each column of a line that's on the page has a slot.
internal proof fn line_has_slot(form: Form, pages: Pages, line: Int, name: Text) {
  require pages.rows == form.table_rows, pages.is_on_page(line), form.columns.has(name)

  spec place = Place { name, row: Size(line - pages.skipped - 1) }
  claim place.line_in(pages) == line and form.slots.has(place)
}

// Two screens that are at one page, and have the same fields brightened, have the same attributes.
internal proof fn attributes_are_alike(
  form: Form,
  first: [Code],
  first_pages: Pages,
  second: [Code],
  second_pages: Pages,
  bright: Set<Place>,
) {
  require form.has_frame(first), form.has_attributes(first, first_pages, bright)
  require form.has_frame(second), form.has_attributes(second, second_pages, bright)
  require first_pages.is_at_page_of(second_pages)
  claim every at in 0..first.size {
    if is_attribute(first[at]) or is_attribute(second[at]) { first[at] == second[at] }
  }
}

// What a reply leaves can be shown again, and if it isn't a turn, passes every check on the page.
internal proof fn answer_is_showable(
  form: Form,
  earlier: Record,
  pages: Pages,
  returned: [Returned],
  is_turn: Bool,
  record: Record,
  later: Pages,
) {
  require form.can_show(earlier), form.can_list(pages.lines), pages.rows == form.table_rows
  require form.is_answer(earlier, pages, returned, is_turn, record, later)
  claim form.can_show(record) and form.can_list(later.lines)
  claim if not is_turn and form.are_faults_off_page(pages, []) {
    every line in later.lines {
      every name, column in form.columns { column.passes(line.get(name) else :empty) }
    }
  }

  prove every name, field in form.fields {
    record.get(name) is some(value)
      and field.fits(value)
      and if field.is_protected { field.allows(value) }
  } by {
    place = Place { name }
    prove form.slots.get(place)?.field == field
    prove place.value_in(earlier, pages) == earlier.get(name)
  }

  prove every index, line in later.lines {
    is_showable(form.columns, line)
      and if not is_turn and form.are_faults_off_page(pages, []) {
        every name, column in form.columns { column.passes(line.get(name) else :empty) }
      }
  } by {
    prove is_showable(form.columns, pages.lines[index])
    prove every name: Text {
      line.get(name) == later.get(index + 1, name)
        and pages.lines[index].get(name) == pages.get(index + 1, name)
    }

    prove every name, column in form.columns {
      value = line.get(name) else :empty
      column.fits(value)
        and (if column.is_protected { column.allows(value) })
        and (is_turn or form.is_fault_off_page(pages, index + 1, name) or column.passes(value))
    } by {
      if pages.is_on_page(index + 1) { line_has_slot(form, pages, index + 1, name) }
    }
  }
}

internal proof fn outputs_are_showable(
  form: Form,
  pages: Pages,
  outputs: LineValues,
  later: Pages,
) {
  require form.can_list(pages.lines),
    form.can_output_lines(pages, outputs),
    later.is_at_page_of(pages)
  require every line: Int, name: Text {
    later.get(line, name) == (outputs.get((line, name)) else pages.get(line, name))
  }

  claim form.can_list(later.lines)

  prove every index, line in later.lines { is_showable(form.columns, line) } by {
    prove is_showable(form.columns, pages.lines[index])
  }
}
