// A table whose fields can be added, dropped and widened at once, however many rows it has.
//
// Each row is stamped with the version of the layout that it was written in, and is read through
// that layout.

pub module

import ./cell
import ./layout { Layout }
import ./pages { prefetch_row }
import ./plan { Plan }
import ./problem
import ./schema { Schema }
import ./slots { Dropped }
import ./store { Store }
import ./templates { Templates }
import ./texts { Texts }
import ./writes { CellWrite }

pub type Datum = cell.Datum

pub type Kind = cell.Kind
pub type Value = cell.Value
pub type Field = schema.Field
pub type Swept = store.Swept
pub type Problem = problem.Problem

// Rows are numbered from 0 as they're inserted, and a number is never used again.
pub type RowId = distinct u32

pub type Table {
  schema: Schema,
  store: Store,
  texts: List<Texts>,  // This is indexed by column.
  templates: Templates,
  pub readonly size: Size,
}
  claim every pub method {
    if (old self).is_valid() { @is_valid() }
  }
  claim every pub method { schema.follows(old @schema, @schema) }

// Returns a table with no fields and no rows.
pub fn Table.new() -> Table {
  claim result.is_valid()

  fields = Schema.new()
  stored = Store.new(fields)
  Table {
    templates: Templates.of(fields, stored.current.plan, []),
    schema: fields,
    store: stored,
    texts: [],
    size: 0,
  }
}

// Adds a field. The rows that are already there show this default until they're given a value.
pub fn Table.add_field(edit self, name: Str, kind: Kind, default: Value) -> Field fails Problem {
  claim identical(@store.pages, old @store.pages)
  claim if succeeds and (old self).is_valid() {
    @schema.definition(result) is some(added)
      and added.first_default.value() == default
      and result.added_in > (old self).version()
  }

  field = @schema.add(name, kind, default)
  if field.column == @texts.size { @texts.push(Texts.new()) }
  if default is :text(text) { @texts[field.column] = Texts.new(text) }
  @start_layout(proof_only(old @schema))
  field
}

// Drops a field. Its bytes stay in each row, unread, until that row is upgraded.
pub fn Table.drop_field(edit self, field: Field) fails Problem {
  claim identical(@store.pages, old @store.pages)
  claim if succeeds { @schema.definition(field) is none }

  @schema.drop(field)
  dropped = replace(edit @texts[field.column], Texts.new())
  has_texts = @store.current.plan.cell_at(field.column).has_ticket()
  @start_layout(
    proof_only(old @schema),
    if has_texts { Box.of(dropped.into_dropped()) } else { none },
  )
}

// Changes a field to a larger integer, or to a text with more capacity.
pub fn Table.widen_field(edit self, field: Field, kind: Kind) fails Problem {
  claim identical(@store.pages, old @store.pages)

  @schema.widen(field, kind)
  @start_layout(proof_only(old @schema))
}

// Sets the default for rows that are inserted from now on. No existing row changes.
pub fn Table.set_default(edit self, field: Field, default: Value) fails Problem {
  @schema.set_default(field, default)
  @templates.set_default(
    @store.current.plan,
    field.column,
    default,
    edit @texts,
    proof_only(old @schema),
    @schema,
  )
}

fn Table.start_layout(edit self, earlier: ProofOnly<Schema>, take dropped: Box<Dropped>? = none) {
  @store.start_layout(@schema, earlier, dropped)
  @templates = Templates.of(@schema, @store.current.plan, @texts)
}

// Finds a field by its name. That searches all of them, so keep the result for a loop.
pub fn Table.field(self, name: Str) -> Field? { @schema.find(name) }

pub data FieldInfo { field: Field, name: Str, kind: Kind, default: Value }

// Lists the fields in the order that they were added.
pub fn Table.fields(self) -> List<FieldInfo> {
  @schema.fields().map(field => {
    found = @schema.listed(field)
    FieldInfo { field, name: found.name, kind: found.kind, default: found.default.value() }
  })
}

// Adds a row in the current layout. Fields that are left out get their defaults, and a field that's
// given twice gets its last value.
pub fn Table.insert(edit self, values: [(Field, Value)]) -> RowId fails Problem {
  for (field, value) in values {
    if value is :text(text) { text.bytes.prefetch(0) }
    @check_fits(field, value)
  }

  id = u32.of(@store.pages.id_count) else fail :out_of_ids
  @store.add_row(@templates.inserted)
  @templates.count_copy(id, edit @texts, @schema, @store.current.plan)
  @write_current(id, values)
  @size += 1
  RowId(id)
}

// Writes values that fit, to a row of the current layout.
inline fn Table.write_current(edit self, id: u32, values: [(Field, Value)]) {
  @store.write_all(id, values, edit @texts)
}

inline fn Table.check_fits(self, field: Field, value: Value) fails Problem {
  definition = @schema.definition(field) else fail :no_such_field
  if not definition.kind.holds(value) { fail :does_not_fit }
}

// Reads a value where it lies, in whichever layout the row has.
pub inline fn Table.get(self, row: RowId, field: Field) -> Value fails Problem {
  claim fails == (@schema.definition(field) is none or not @has(row))
  claim if @schema.definition(field) is some(definition) and @version_of(row) is some(stamp) {
    if @is_valid() and stamp < field.added_in {
      succeeds and result == definition.first_default.value()
    }
  }

  definition = @schema.definition(field) else fail :no_such_field
  found = @store.find(u32(row)) else fail :no_such_row
  match found.plan.cell(field) {
    some(cell) => cell.read(u32(row), found.bytes, @texts)
    none => definition.first_default.value()
  }
}

// These three are `get` for a caller who knows the field's kind.
pub inline fn Table.get_int(self, row: RowId, field: Field) -> Int fails Problem {
  :int(number) = @get(row, field) else fail :wrong_kind
  number
}

pub inline fn Table.get_bool(self, row: RowId, field: Field) -> Bool fails Problem {
  :bool(flag) = @get(row, field) else fail :wrong_kind
  flag
}

pub inline fn Table.get_text(self, row: RowId, field: Field) -> Str fails Problem {
  :text(text) = @get(row, field) else fail :wrong_kind
  text
}

// Visits one field of every row, in no particular order. This is faster than a `get` for each row,
// since it consults each layout's plan once. It stops at the first visit that fails.
pub fn Table.scan<E>(self, field: Field, visit: fn(RowId, Value) fails E) fails Problem | E {
  definition = @schema.definition(field) else fail Problem.no_such_field
  for age in reverse 0..=@store.older.size {
    own = @store.layout(u32(@store.current.version - age))
    match own.plan.cell(field) {
      some(cell) if cell.has_ticket() => {
        stored = @texts[field.column]
        own.each_row(@store.pages, cell.offset, (id, bytes) => {
          visit(RowId(id), :text(stored.text(id, cell.load_ticket(bytes))))
        })
      }
      some(cell) =>
        own.each_row(@store.pages, cell.offset, (id, bytes) => visit(RowId(id), cell.load(bytes)))
      none =>
        own.each_row(@store.pages, 0, (id, _) => visit(RowId(id), definition.first_default.value()))
    }
  }
}

// Writes a value. The row is upgraded only if its own layout can't show that value: either the
// value needs the field's wider kind, or the row is older than the field and the value isn't the
// default that it shows already.
pub fn Table.set(edit self, row: RowId, field: Field, value: Value) fails Problem {
  definition = @schema.definition(field) else fail :no_such_field
  id = u32(row)
  found = @store.find(u32(row)) else fail :no_such_row
  version = found.plan.version
  match found.plan.cell(field) {
    some(cell) => if cell.kind.holds(value) {
      write = CellWrite {
        own: proof_only(found.plan),
        current: proof_only(@store.current.plan.value),
        id,
        target: cell,
        value,
      }

      @store.write(write, edit @texts)
      return
    }
    none => if value == definition.first_default.value() { return }
  }

  prefetch_row(found.bytes)
  if not definition.kind.holds(value) { fail :does_not_fit }
  @store.upgrade(id, version, @schema, @templates.upgraded, edit @texts)
  @write_current(id, [(field, value)])
}

// Removes a row, from whichever layout it has.
pub fn Table.remove(edit self, row: RowId) fails Problem {
  id = u32(row)
  found = @store.find(u32(row)) else fail :no_such_row
  prefetch_row(found.bytes)
  @templates.release_texts(found.plan, id, found.bytes, edit @texts, @schema, @store.current.plan)
  @store.remove(id, found.plan.version)
  @size -= 1
}

pub fn Table.has(self, row: RowId) -> Bool {
  @store.pages.is_at_home(u32(row)) or @store.pages.is_stray(u32(row))
}

// Does up to `budget` units of work, where a unit upgrades one row, retires one layout, or frees
// one long text of a dropped field. It takes the oldest layout first, and keeps no position, so any
// other call may come between two sweeps.
pub fn Table.sweep(edit self, budget: Size) -> Swept {
  claim result.upgraded + result.retired + result.freed <= budget
  claim result.is_done or result.upgraded + result.retired + result.freed == budget
  claim result.is_done == @store.older.is_empty()
  claim @store.older.size == old @store.older.size - result.retired

  // No row goes down with a retired layout.
  claim @stored_rows() == (old self).stored_rows()

  @store.sweep(budget, @schema, @templates.upgraded, edit @texts)
}

// The version that new rows are stamped with. Each change to the fields adds 1 to it.
pub fn Table.version(self) -> Int { @store.current.version }

// The version that a row is stamped with, or none if there's no such row.
pub fn Table.version_of(self, row: RowId) -> Int? { Int(try @store.pages.stamp(u32(row))) }

pub data LayoutUse { version: Int, rows: Size }

// Lists the layouts that haven't been retired, oldest first.
pub fn Table.layouts(self) -> List<LayoutUse> {
  var layouts = @store.older.map(use_of)
  layouts.push(use_of(@store.current))
  layouts
}

fn use_of(used: Layout) -> LayoutUse { LayoutUse { version: used.version, rows: used.size } }

// The layouts' versions run without a gap up to the schema's. So a stamp finds its own layout, and
// a field that's added is newer than every layout.
pub spec fn Table.is_valid(self) -> Bool {
  @store.current.version == @schema.version and every at, each in @store.older.items() {
    each.version + @store.older.size - at == @store.current.version
  }
}

pub spec fn Table.stored_rows(self) -> Int {
  @store.current.size + @store.older.items().sum(each => each.size)
}
