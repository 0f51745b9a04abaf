// The bytes that a row of the current layout starts as.

import ./cell { Cell, Value }
import ./plan { Plan }
import ./schema { Field, Schema }
import ./texts { Texts }

pub type Templates {
  pub readonly inserted: List<u8>,  // This has today's defaults.
  pub readonly upgraded: List<u8>,  // This has each field's first default.
  pub readonly ticketed: List<Field>,
  counted: List<u32>,  // In these columns, `inserted` has a ticket that isn't pinned.
}

pub fn Templates.of(schema: Schema, current: Plan, texts: [Texts]) -> Templates {
  blank = List.filled(current.row_size, u8(0))
  var made = Templates { inserted: blank, upgraded: blank, ticketed: [], counted: [] }
  for field in schema.fields() {
    definition = schema.listed(field)
    cell = current.cell_at(field.column)
    made.set_default(cell, definition.default.value(), texts[field.column])
    if cell.has_ticket() {
      cell.store_ticket(edit made.upgraded, texts[field.column].first_default)
      made.ticketed.push(field)
    } else {
      cell.store(edit made.upgraded, definition.first_default.value())
    }
  }

  made
}

// If the default is a text, `stored` has to have it already.
pub fn Templates.set_default(edit self, cell: Cell, default: Value, stored: Texts) {
  if cell.has_ticket() {
    cell.store_ticket(edit @inserted, stored.default)
    if stored.default != stored.first_default { @counted.push_unique(cell.column) }
  } else {
    cell.store(edit @inserted, default)
  }
}

// Counts the tickets in one more copy of `inserted`.
pub inline fn Templates.count_copy(self, id: u32, edit texts: [Texts]) {
  for column in @counted { texts[column].give_default(id) }
}
