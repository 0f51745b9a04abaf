// From what each call does to the bytes and the texts, to what it does to the values.

part of rows

// A column has a field that was just added, or has none.
spec fn is_fresh(now: Plan, column: u32) -> Bool {
  column < now.cells.size
    and (now.cells[column] is none or now.origins[column].added_in == now.version)
}

// One column was added, dropped or widened, and its texts are new unless it was widened.
spec fn column_changes(
  was: Plan,
  now: Plan,
  old_texts: [Texts],
  texts: [Texts],
  column: u32,
) -> Bool {
  now.version > was.version
    and old_texts.size == was.cells.size
    and texts.size == now.cells.size
    and every each, stored in texts {
      if each == column and is_fresh(now, column) {
        every held in stored.held { held == stored.first }
      } else {
        each < old_texts.size
          and stored.held == old_texts[each].held
          and stored.first == old_texts[each].first
          and now.origins[each] == was.origins[each]
          and (now.cells[each] is none) == (was.cells[each] is none)
      }
    }
}

spec fn row_follows(
  before: View,
  after: View,
  old_texts: [Texts],
  texts: [Texts],
  column: u32,
  id: u32,
) -> Bool {
  (was, now, current) =
    (before.values(id, old_texts), after.values(id, texts), after.current.plan.value)
  if before.all.stamps[id] is none { return now.is_empty() and was.is_empty() }
  are_whole(now) and now.size == current.cells.size and every each, value in now {
    if each == column and is_fresh(current, column) {
      value == current.origins[each].first_default
    } else {
      each < was.size and value == was[each]
    }
  }
}

proof fn row_survives_change(
  before: Store,
  after: View,
  old_texts: [Texts],
  texts: [Texts],
  column: u32,
  id: u32,
) {
  require column_changes(
    before.current.plan.value, after.current.plan.value, old_texts, texts, column,
  )
  require after.row(id) == before.view().row(id), are_whole(before.view().values(id, old_texts))

  claim row_follows(before.view(), after, old_texts, texts, column, id)

  row_is_sound(before, id)
}

proof fn rows_survive_change(
  before: Store,
  after: View,
  old_texts: [Texts],
  texts: [Texts],
  column: u32,
) {
  require column_changes(
    before.current.plan.value, after.current.plan.value, old_texts, texts, column,
  )
  require before.view().is_whole(old_texts),
    every id: u32 { after.row(id) == before.view().row(id) }

  claim every id: u32 {
    row_follows(before.view(), after, old_texts, texts, column, id)
  } by {
    row_survives_change(before, after, old_texts, texts, column, id)
  }
}

proof fn stamps_are_sound(stored: Store) {
  claim every id: u32 {
    if stored.pages.stamps[id] is some(stamp) { stored.view().has(stamp) }
  }
}

// A row's plan has each of today's fields that's no newer than it, in a kind that's no wider.
proof fn cell_is_sound(table: Table, own: Plan, field: Field) {
  require own.precedes(table.store.current.plan.value), table.schema.definition(field) is not none

  claim table.texts.size == table.schema.columns.size
  claim match own.carried(table.store.current.plan.value, field.column) {
    some(cell) => field.added_in <= own.version
      and table.schema.definition(field) is some(found)
      and (cell.kind == found.kind or cell.kind.widens_to(found.kind))
    none => field.added_in > own.version
  }
}

// What `value` is, in terms of the row's own plan and bytes.
proof fn value_is_stored(table: Table, row: RowId, field: Field) {
  require table.schema.definition(field) is not none

  claim table.texts.size == table.schema.columns.size
  claim table.has(row) == (table.value(row, field) is not none)
  claim table.has(row) == (table.store.view().row(u32(row)) is not none)
  claim if table.store.view().row(u32(row)) is some(own)
      and table.schema.definition(field) is some(found) {
    stored = table.texts[field.column]
    table.store.pages.stamps[u32(row)] == own.plan.version
      and match own.plan.carried(table.store.current.plan.value, field.column) {
        some(cell) => field.added_in <= own.plan.version
          and (cell.kind == found.kind or cell.kind.widens_to(found.kind))
          and table.value(row, field) == cell.value(own.bytes, stored.held[u32(row)], stored.first)
        none => field.added_in > own.plan.version
          and table.value(row, field) == found.first_default.value().datum()
      }
  }

  row_is_sound(table.store, u32(row))
  prove are_whole(table.store.view().values(u32(row), table.texts))
}

proof fn scanned_row_is_stored(table: Table, own: Layout, id: u32, field: Field, source: Source) {
  require table.can_scan(own, field, source), table.store.pages.stamps[id] == own.version

  claim table.value(RowId(id), field) is some(shown)
    and source.value(id, own.bytes(table.store.pages, id)) == shown

  value_is_stored(table, RowId(id), field)
}

internal proof fn row_can_show_its_value(table: Table, row: RowId, field: Field, value: Value) {
  claim if table.value(row, field) == value.datum() {
    table.can_show(row, field, value) and table.takes(field, value)
  }

  if table.schema.definition(field) is not none { value_is_stored(table, row, field) }
}

internal proof fn accepted_field_has_a_name(table: Table, field: Field) {
  claim table.has_field(field) == any name: Text { table.field(name) == field }

  if table.schema.definition(field) is some(found) { prove table.field(found.name) == field }
}
