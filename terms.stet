// The terms that the calls' claims are stated in. A caller's own claims can use them too.

part of rows

// What `get` returns, or none if it's refused. The calls' claims are stated in terms of this.
pub spec fn Table.value(self, row: RowId, field: Field) -> Datum? {
  values = @store.view().values(u32(row), @texts)
  if @schema.definition(field) is not none and field.column < values.size {
    values[field.column]
  } else {
    none
  }
}

// Every value is the same in both tables, unless it's in the row or the field that's left out.
pub spec fn keeps_values(before: Table, after: Table, but_row: RowId?, but_field: Field?) -> Bool {
  every row: RowId {
    every field: Field {
      row == but_row or field == but_field or after.value(row, field) == before.value(row, field)
    }
  }
}

// Every row has the stamp, the place and the bytes that it had.
pub spec fn rewrites_no_row(before: Table, after: Table) -> Bool {
  identical(after.store.pages, before.store.pages)
    and every id: u32 { after.store.view().row(id) == before.store.view().row(id) }
}

// One row now has this stamp, or is gone, and every other row has the stamp that it had.
pub spec fn stamps_only(before: Table, after: Table, row: RowId, stamp: u32?) -> Bool {
  after.store.pages.stamps == before.store.pages.stamps.with_item_at(u32(row), stamp)
}

// The field is one of this table's, and hasn't been dropped.
pub spec fn Table.has_field(self, field: Field) -> Bool { @schema.definition(field) is not none }

// The table has this field, and the value fits it.
pub spec fn Table.takes(self, field: Field, value: Value) -> Bool {
  @schema.definition(field) is some(found) and found.kind.holds(value)
}

// Says that a row's own layout has room for a value, or shows it as the field's first default.
pub spec fn Table.can_show(self, row: RowId, field: Field, value: Value) -> Bool {
  own = @store.view().row(u32(row)) else return false
  match own.plan.carried(@store.current.plan.value, field.column) {
    some(cell) => cell.kind.holds(value)
    none => @value(row, field) == value.datum()
  }
}

// The rows to upgrade, the layouts to retire and the long texts to free.
pub spec fn Table.work_left(self) -> Int {
  @store.view().old_rows() + @store.older.size + @store.view().texts_to_free()
}

// Each row's stamp is among the versions that `layouts` lists. So none names a retired layout, or
// is later than the table's version.
pub spec fn Table.is_valid(self) -> Bool {
  every row: RowId {
    if @version_of(row) is some(stamp) { 0 < @version() - @store.older.size <= stamp <= @version() }
  }
}

pub proof fn every_table_is_valid(table: Table) { claim table.is_valid() }
