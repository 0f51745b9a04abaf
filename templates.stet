// The bytes that a row of the current layout starts as.

import ./cell { Cell, Datum, Value, neighbor_stays }
import ./limits { out_of_room }
import ./plan { Plan, are_whole }
import ./schema { Definition, Field, Schema, have_own_columns }
import ./slots { Ticket }
import ./texts { Texts, has_no_texts, keeps_defaults, keeps_others }

pub type Templates {
  pub readonly inserted: List<u8>,  // This has today's defaults.
  pub readonly blank: List<u8>,  // This has each field's first default, for a row that's upgraded.
  ticketed: List<Field>,
  counted: List<u32>,  // In these columns, `inserted` has a ticket that isn't pinned.
}

// Each text field's store has that field's two defaults.
pub spec fn have_defaults(texts: [Texts], fields: Schema) -> Bool {
  texts.size == fields.columns.size and every column, entry in fields.columns {
    if entry is some(found) and found.kind is :text(_) {
      found.first_default.value().datum() == :text(texts[column].first.bytes)
        and found.default.value().datum() == :text(texts[column].latest.bytes)
    }
  }
}

// They're right for every field.
pub spec fn Templates.suit(self, fields: Schema, current: Plan, texts: [Texts]) -> Bool {
  opaque

  current.is_for(fields)
    and have_defaults(texts, fields)
    and @fit(current)
    and every column, entry in fields.columns {
      if entry is some(found) and current.cells[column] is some(cell) {
        @cover(found, cell, texts[column])
      }
    }
}

spec fn has_ticket_in(current: Plan, column: u32) -> Bool {
  current.cells.get(column) is some(some(cell)) and cell.has_ticket()
}

spec fn Templates.fit(self, current: Plan) -> Bool {
  @inserted.size == current.row_size
    and @blank.size == current.row_size
    and have_own_columns(@ticketed)
    and (every field in @ticketed { current.has(field) })
    and (every column in @counted { has_ticket_in(current, column) })
    and @counted.all_distinct(column => column)
}

spec fn Templates.cover(self, found: Definition, cell: Cell, stored: Texts) -> Bool {
  cell.peek(@blank) == written_as(cell, found.first_default.value(), stored.first.ticket)
    and cell.peek(@inserted) == written_as(cell, found.default.value(), stored.latest.ticket)
    and if cell.has_ticket() {
      (stored.latest == stored.first or @counted.has(cell.column))
        and any field in @ticketed { field.column == cell.column }
    }
}

spec fn written_as(cell: Cell, value: Value, ticket: Ticket) -> Datum {
  if cell.has_ticket() { :int(ticket) } else { value.datum() }
}

spec fn keeps_other_cells(current: Plan, column: u32, before: [u8], after: [u8]) -> Bool {
  after.size == before.size and every other, entry in current.cells {
    if other != column and entry is some(cell) { cell.peek(after) == cell.peek(before) }
  }
}

pub proof fn they_suit(
  made: Templates,
  fields: Schema,
  current: Plan,
  before: [Texts],
  after: [Texts],
) {
  require made.suit(fields, current, before), keeps_defaults(before, after)

  claim made.suit(fields, current, after) and have_defaults(after, fields)
  claim current.is_blank(made.blank, after) and made.inserted.size == current.row_size
}

pub fn Templates.of(fields: Schema, current: Plan, texts: [Texts]) -> Templates {
  proved require current.is_for(fields) and have_defaults(texts, fields)
  claim result.suit(fields, current, texts)
  claim never panics

  zeros = List.filled(current.row_size, u8(0))
  var made = Templates { inserted: zeros, blank: zeros, ticketed: [], counted: [] }
  listed = fields.fields()
  for at, field in listed {
    invariant every each in made.ticketed {
      every later in at..listed.size { each.column != listed[later].column }
    }

    invariant every column in made.counted {
      every later in at..listed.size { column != listed[later].column }
    }

    invariant every done in 0..at {
      column = listed[done].column
      fields.columns[column] is some(found)
        and current.cells[column] is some(cell)
        and made.cover(found, cell, texts[column])
    }

    made.add(current, field, fields.listed(field), texts[field.column])
  }

  made
}

inline fn Templates.add(edit self, current: Plan, field: Field, found: Definition, stored: Texts) {
  proved require @fit(current)
    and current.has(field)
    and current.cells[field.column]?.kind == found.kind
  proved require found.kind.holds(found.default.value())
    and found.kind.holds(found.first_default.value())
  proved require every each in @ticketed { each.column != field.column }
  proved require not @counted.has(field.column)
  claim @fit(current) and (old self).grow_to(self, current, field.column)
  claim current.cells[field.column] is some(cell) and @cover(found, cell, stored)
  claim @ticketed == old @ticketed or @ticketed == old @ticketed + [field]
  claim @counted == old @counted or @counted == old @counted + [field.column]
  claim never panics

  cell = current.cell_at(field.column)
  put(current, cell, edit @inserted, found.default.value(), stored.default)
  put(current, cell, edit @blank, found.first_default.value(), stored.first_default)
  if cell.has_ticket() { @ticketed.push(field) }

  // The column can't be listed yet, and searching for it would make `of` take quadratic time.
  if needs_counting(cell, stored) { @counted.push(cell.column) }
}

// A first default is pinned, so only the copies of a later one's ticket are counted.
fn needs_counting(cell: Cell, stored: Texts) -> Bool {
  cell.has_ticket() and stored.default != stored.first_default
}

// They still cover each other column that they did.
spec fn Templates.grow_to(self, after: Templates, current: Plan, column: u32) -> Bool {
  keeps_other_cells(current, column, @inserted, after.inserted)
    and keeps_other_cells(current, column, @blank, after.blank)
    and @counted.is_prefix_of(after.counted)
    and @ticketed.is_prefix_of(after.ticketed)
}

fn put(_current: Plan, cell: Cell, edit row: [u8], value: Value, ticket: Ticket) {
  proved require _current.cells.get(cell.column) == some(some(cell))
    and row.size == _current.row_size
  proved require cell.kind.holds(value)
  claim cell.peek(row) == written_as(cell, value, ticket)
  claim keeps_other_cells(_current, cell.column, old row, row)
  claim never panics

  if cell.has_ticket() { cell.store_ticket(edit row, ticket) } else { cell.store(edit row, value) }
  prove every column, entry in _current.cells {
    if column != cell.column and entry is some(other) { other.peek(row) == other.peek(old row) }
  }
}

// Follows a change to one field's default, which gave `_fields` from `_earlier`.
pub fn Templates.set_default(
  edit self,
  current: Plan,
  column: u32,
  default: Value,
  edit texts: [Texts],
  _earlier: ProofOnly<Schema>,
  _fields: Schema,
) {
  proved require @suit(_earlier, current, texts)
    and schema.sets_default(column, default, _earlier, _fields)
  claim @suit(_fields, current, texts) and current.is_for(_fields)
  claim texts.size == old texts.size and every each in 0..texts.size {
    texts[each].first == (old texts)[each].first and texts[each].held == (old texts)[each].held
  }

  claim never panics except [out_of_room]

  if default is :text(text) { texts[column].set_default(text) }
  cell = current.cell_at(column)
  put(current, cell, edit @inserted, default, texts[column].default)
  if needs_counting(cell, texts[column]) { @counted.push_unique(column) }
}

// Each field's default, by column.
pub spec fn defaults_of(fields: Schema) -> List<Datum?> {
  fields.columns.map(
    entry => some(
      if entry is some(found) { found.default.value().datum() } else { Datum.bool(false) }
    )
  )
}

// Counts the tickets in a new row's copy of `inserted`.
pub inline fn Templates.count_copy(
  self,
  id: u32,
  edit texts: [Texts],
  _fields: Schema,
  _current: Plan,
) {
  proved require @suit(_fields, _current, texts) and has_no_texts(texts, id)
  claim _current.values(_current, id, @inserted, texts) == defaults_of(_fields)
  claim keeps_others(old texts, texts, id)
  claim never panics

  for at, column in @counted {
    invariant keeps_others(old texts, texts, id)
    invariant every each, stored in texts {
      stored.held[id]
        == if any done in 0..at { @counted[done] == each } { stored.latest } else { stored.first }
    }

    texts[column].give_default(id)
  }
}

// Gives up the texts of a row that's being removed. This goes by the fields of today, since a
// dropped one's column may have another's texts by now.
pub inline fn Templates.release_texts(
  self,
  own: Plan,
  id: u32,
  row: [u8],
  edit texts: [Texts],
  _fields: Schema,
  _current: Plan,
) {
  proved require @suit(_fields, _current, texts) and own.precedes(_current)
  proved require are_whole(own.values(_current, id, row, texts))
  claim has_no_texts(texts, id) and keeps_others(old texts, texts, id)
  claim never panics

  proof tickets_are_listed(self, own, id, row, texts, _fields, _current)
  for at, field in @ticketed {
    invariant every each, stored in texts {
      stored.held[id]
        == if any done in 0..at { @ticketed[done].column == each } {
          stored.first
        } else {
          (old texts)[each].held[id]
        }
    }

    if own.cell(field) is some(cell) and cell.has_ticket() {
      texts[field.column].release(id, cell.load_ticket(row))
    }
  }
}

proof fn tickets_are_listed(
  made: Templates,
  own: Plan,
  id: u32,
  row: [u8],
  texts: [Texts],
  fields: Schema,
  current: Plan,
) {
  require made.suit(fields, current, texts),
    own.precedes(current),
    are_whole(own.values(current, id, row, texts))

  claim made.fit(current) and texts.size == current.cells.size
  claim every field in made.ticketed {
    field.added_in > own.version or own.carried(current, field.column) is not none
  }

  claim every column, stored in texts {
    if own.carried(current, column) is some(cell) and cell.has_ticket() {
      cell.peek(row) == :int(stored.held[id].ticket)
        and any field in made.ticketed { field.column == column }
    } else {
      stored.held[id] == stored.first
    }
  }
}
