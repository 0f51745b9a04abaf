// A table whose fields can be added, dropped and widened at once, however many rows it has.
//
// Each row is stamped with the version of the layout that it was written in, and is read through
// that layout.

pub module

part scan, save, load, proofs/rows

import clock
import cursor { Cursor }
import ./cell { Cell, neighbor_stays }
import ./encoding {
  TextForm, put_form, put_kind, put_schema, put_size, put_value, read_form, read_kind, read_schema,
  read_value,
}
import ./envelope
import ./ids { rows_per_page, words_per_page }
import ./layout { Layout }
import ./limits { id_limit, out_of_room }
import ./pages { Pages, page_of, prefetch_row, slot_of }
import ./plan { Plan, are_whole }
import ./problem
import ./schema { Schema }
import ./slots { TextNumbers, Ticket }
import ./store { Store, View, row_is_sound, values_stay }
import ./templates { Templates, they_suit }
import ./texts { Texts, gives, has_no_texts, keeps_defaults, keeps_others }
import ./writes { CellWrite, all_fit, last_given }

pub type Datum = cell.Datum
pub type Kind = cell.Kind
pub type Value = cell.Value
pub type Field = schema.Field
pub type Swept = store.Swept
pub type Problem = problem.Problem

// Rows are numbered from 0 as they're inserted, and a number is never used again.
pub type RowId = distinct u32

pub type Table {
  schema: Schema,
  store: Store,
  texts: List<Texts>,  // This is indexed by column.
  templates: Templates,
  pub readonly size: Size,
}
  claim @store.current.plan.is_for(@schema) and @size == @store.view().row_count()
  claim @templates.suit(@schema, @store.current.plan.value, @texts)
  // Every row has a value for every field, and no text is held for a row that's gone.
  claim @store.view().is_whole(@texts)
  claim every pub method { schema.follows(old @schema, @schema) }
  claim every pub method except [add_field, drop_field, widen_field, set_default, declare_field] {
    identical(@schema, old @schema)
  }
  claim every pub method except [insert] { @store.pages.id_count == old @store.pages.id_count }
  // A call that's refused changes nothing.
  claim every pub method except [sweep] {
    if fails { identical(self, old self) }
  }

// What `get` returns, or none if it's refused. The calls' claims are stated in terms of this.
pub spec fn Table.value(self, row: RowId, field: Field) -> Datum? {
  values = @store.view().values(u32(row), @texts)
  if @schema.definition(field) is not none and field.column < values.size {
    values[field.column]
  } else {
    none
  }
}

// Every value is the same in both tables, unless it's in the row or the field that's left out.
pub spec fn keeps_values(before: Table, after: Table, but_row: RowId?, but_field: Field?) -> Bool {
  every row: RowId {
    every field: Field {
      row == but_row or field == but_field or after.value(row, field) == before.value(row, field)
    }
  }
}

// Every row has the stamp, the place and the bytes that it had.
pub spec fn rewrites_no_row(before: Table, after: Table) -> Bool {
  identical(after.store.pages, before.store.pages)
    and every id: u32 { after.store.view().row(id) == before.store.view().row(id) }
}

// One row now has this stamp, or is gone, and every other row has the stamp that it had.
pub spec fn stamps_only(before: Table, after: Table, row: RowId, stamp: u32?) -> Bool {
  after.store.pages.stamps == before.store.pages.stamps.with_item_at(u32(row), stamp)
}

// Returns a table with no fields and no rows.
pub fn Table.new() -> Table {
  claim result.size == 0 and result.version() == 1
  claim never panics except [out_of_room]

  fields = Schema.new()
  stored = Store.new(fields)
  Table {
    templates: Templates.of(fields, stored.current.plan, []),
    schema: fields,
    store: stored,
    texts: [],
    size: 0,
  }
}

// Adds a field. The rows that are already there show this default until they're given a value.
// Only this table accepts the result, and the copies that are made of it from now on.
pub fn Table.add_field(edit self, name: Str, kind: Kind, default: Value) -> Field fails Problem
    uses Random {
  claim fails
    == ((old self).field(name) is not none or not kind.holds(default) or (old @schema).is_spent())
  claim rewrites_no_row(old self, self)
  claim if succeeds {
    keeps_values(old self, self, none, result) and (old @schema).definition(result) is none
  }

  claim if succeeds {
    @schema.definition(result) is some(added)
      and added.name == name
      and added.kind == kind
      and added.first_default.value() == default
      and added.default.value() == default
      and schema.changes_only(result, old @schema, @schema)
      and result.added_in > (old self).version()
  }

  // Its tag is a fresh draw, which is what sets it apart from other tables' fields.
  claim if succeeds {
    last clock.random_id(limit) returned tag and tag == result.tag and limit == 1 << 62
  }

  // It's newer than every row, and they all show its default, whatever fields there were before.
  claim if succeeds {
    every row: RowId {
      if @version_of(row) is some(stamp) {
        stamp < result.added_in and @value(row, result) == default.datum()
      }
    }
  }

  claim never panics except [out_of_room]

  proof {
    they_suit(@templates, @schema, @store.current.plan.value, @texts, @texts)
    stamps_are_sound(@store)
  }

  field = @schema.add(name, kind, default)
  stored = Texts.new(if default is :text(text) { text } else { "" })
  if field.column == @texts.size { @texts.push(stored) } else { @texts[field.column] = stored }
  @store.start_layout(@schema, proof_only(old @schema), none)
  @templates = Templates.of(@schema, @store.current.plan, @texts)
  proof rows_survive_change(old @store, @store.view(), old @texts, @texts, field.column)
  field
}

// Drops a field. Its bytes stay in each row, unread, until that row is upgraded.
pub fn Table.drop_field(edit self, field: Field) fails Problem {
  claim fails == ((old @schema).definition(field) is none or (old @schema).is_spent())
  claim rewrites_no_row(old self, self) and keeps_values(old self, self, none, field)
  claim if succeeds { @schema.definition(field) is none }
  claim schema.changes_only(field, old @schema, @schema)
  claim never panics except [out_of_room]

  proof they_suit(@templates, @schema, @store.current.plan.value, @texts, @texts)
  @schema.drop(field)
  dropped = replace(edit @texts[field.column], Texts.new())
  has_texts = @store.current.plan.cell_at(field.column).has_ticket()
  @store.start_layout(
    @schema,
    proof_only(old @schema),
    if has_texts { Box.of(dropped.into_dropped()) } else { none },
  )
  @templates = Templates.of(@schema, @store.current.plan, @texts)
  proof rows_survive_change(old @store, @store.view(), old @texts, @texts, field.column)
}

// Changes a field to a larger integer, or to a text with more capacity.
pub fn Table.widen_field(edit self, field: Field, kind: Kind) fails Problem {
  claim succeeds
    == ((old @schema).definition(field) is some(was)
      and was.kind.widens_to(kind)
      and not (old @schema).is_spent())
  claim rewrites_no_row(old self, self) and keeps_values(old self, self, none, none)
  claim if succeeds and (old @schema).definition(field) is some(was) {
    @schema.definition(field) == schema.Definition { ..was, kind }
  }

  claim schema.changes_only(field, old @schema, @schema)
  claim never panics except [out_of_room]

  proof they_suit(@templates, @schema, @store.current.plan.value, @texts, @texts)
  @schema.widen(field, kind)
  @store.start_layout(@schema, proof_only(old @schema), none)
  @templates = Templates.of(@schema, @store.current.plan, @texts)
  proof rows_survive_change(old @store, @store.view(), @texts, @texts, field.column)
}

// Sets the default for rows that are inserted from now on. No existing row changes.
pub fn Table.set_default(edit self, field: Field, default: Value) fails Problem {
  claim succeeds == (old self).takes(field, default)
  claim rewrites_no_row(old self, self) and keeps_values(old self, self, none, none)
  claim if succeeds {
    schema.sets_default(field.column, default, old @schema, @schema)
  }

  claim never panics except [out_of_room]

  @schema.set_default(field, default)
  @templates.set_default(
    @store.current.plan,
    field.column,
    default,
    edit @texts,
    proof_only(old @schema),
    @schema,
  )
  proof values_stay(@store.view(), @store.view(), old @texts, @texts)
}

// Adds a field, or gives the one of that name this kind and default. It's for a program to call for
// each of its fields at every start. No value changes, so a kind can only be widened, and a new
// default is for the rows that are inserted from now on.
pub fn Table.declare_field(edit self, name: Str, kind: Kind, default: Value) -> Field fails Problem
    uses Random {
  spec known = (old self).field(name)
  spec keeps_kind = known is some(own) and (old @schema).definition(own)?.kind == kind
  spec widens =
    known is some(own) and (old @schema).definition(own) is some(was) and was.kind.widens_to(kind)

  claim succeeds
    == (kind.holds(default)
      and (keeps_kind or ((known is none or widens) and not (old @schema).is_spent())))
  claim rewrites_no_row(old self, self)
  claim if succeeds {
    @schema.definition(result) is some(now)
      and now.name == name
      and now.kind == kind
      and now.default.value() == default
      and schema.changes_only(result, old @schema, @schema)
      and @version() == (old self).version() + Int(not keeps_kind)
  }

  // A field that was there is the same `Field`, and no row shows anything new.
  claim if succeeds and known is some(own) {
    result == own and keeps_values(old self, self, none, none)
  }

  // One that wasn't is new, and every row shows its default.
  claim if succeeds and known is none {
    result.added_in > (old self).version()
      and keeps_values(old self, self, none, result)
      and every row: RowId { not @has(row) or @value(row, result) == default.datum() }
  }

  claim if succeeds and known is none {
    last clock.random_id(limit) returned tag and tag == result.tag and limit == 1 << 62
  }

  // Declaring a field as it is changes nothing.
  claim if known is some(own) and (old @schema).definition(own) is some(was) {
    if was.kind == kind and was.default.value() == default {
      succeeds and identical(self, old self)
    }
  }

  claim never panics except [out_of_room]

  field = @field(name) else return @add_field(name, kind, default)

  // This comes first, so that nothing can be refused once the field has been widened.
  if not kind.holds(default) { fail :does_not_fit }
  if kind != @schema.listed(field).kind { @widen_field(field, kind) }

  // Setting the same text again could store a second copy, apart from the rows that share it.
  if default != @schema.listed(field).default.value() { @set_default(field, default) }
  field
}

// Finds a field by its name. That searches all of them, so keep the result for a loop.
pub fn Table.field(self, name: Str) -> Field? {
  claim every field: Field { (result == field) == @schema.is_named(field, name) }
  claim never panics

  @schema.find(name)
}

pub data FieldInfo { field: Field, name: Str, kind: Kind, default: Value }

// Lists the fields in the order that they were added.
pub fn Table.fields(self) -> List<FieldInfo> {
  claim never panics

  @schema.fields().map(field => {
    found = @schema.listed(field)
    FieldInfo { field, name: found.name, kind: found.kind, default: found.default.value() }
  })
}

// Adds a row in the current layout. Fields that are left out get their defaults, and a field that's
// given twice gets its last value.
pub fn Table.insert(edit self, values: [(Field, Value)]) -> RowId fails Problem {
  claim succeeds
    == (old @store.pages.id_count < id_limit
      and every pair in values { (old self).takes(pair.0, pair.1) })
  claim if succeeds {
    Int(result) == old @store.pages.id_count
      and @store.pages.id_count == Int(result) + 1
      and not (old self).has(result)
  }

  claim if succeeds {
    keeps_values(old self, self, result, none)
      and stamps_only(old self, self, result, @schema.version)
  }

  claim if succeeds {
    every field: Field {
      if @schema.definition(field) is some(found) {
        @value(result, field)
          == (last_given(values, values.size, field.column) else found.default.value().datum())
      }
    }
  }

  claim never panics except [out_of_room]

  @check_fit(values)
  id = u32.of(@store.pages.id_count) else fail :out_of_ids
  @add_row(id)
  @write_current(id, values)
  RowId(id)
}

pub spec fn Table.has_field(self, field: Field) -> Bool { @schema.definition(field) is not none }

// The table has this field, and the value fits it.
pub spec fn Table.takes(self, field: Field, value: Value) -> Bool {
  @schema.definition(field) is some(found) and found.kind.holds(value)
}

inline fn Table.check_fit(self, values: [(Field, Value)]) fails Problem {
  claim succeeds == every pair in values { @takes(pair.0, pair.1) }
  claim if succeeds { all_fit(@store.current.plan.value, values) }

  for (field, value) in values {
    if value is :text(text) { text.bytes.prefetch(0) }
    definition = @schema.definition(field) else fail :no_such_field
    if not definition.kind.holds(value) { fail :does_not_fit }
  }
}

// Adds a row of defaults under the next id.
inline fn Table.add_row(edit self, id: u32) {
  proved require id == @store.pages.id_count
  claim @store.view().values(id, @texts) == templates.defaults_of(@schema)
  claim keeps_values(old self, self, RowId(id), none)
    and stamps_only(old self, self, RowId(id), @schema.version)
  claim @store.pages.id_count == id + 1
  claim never panics

  spec before = @store.view()
  proof {
    they_suit(@templates, @schema, @store.current.plan.value, @texts, @texts)
    row_is_sound(@store, id)
    pages.one_is_restamped(@store.pages.stamps, id, @schema.version)
    prove are_whole(before.values(id, @texts))
  }

  @store.add_row(@templates.inserted)
  @templates.count_copy(id, edit @texts, @schema, @store.current.plan)
  @size += 1
  proof {
    they_suit(@templates, @schema, @store.current.plan.value, old @texts, @texts)
    values_stay(before, @store.view(), old @texts, @texts)
  }
}

// Writes values that fit, to a row of the current layout.
inline fn Table.write_current(edit self, id: u32, values: [(Field, Value)]) {
  spec before = (old @store).view()

  proved require @store.pages.stamps[id] == @schema.version
    and all_fit(@store.current.plan.value, values)
  claim @store.view().values(id, @texts)
    == writes.with_given(before.values(id, old @texts), values, values.size)
  claim keeps_values(old self, self, RowId(id), none)
    and @store.pages.stamps == old @store.pages.stamps
  claim never panics except [out_of_room]

  @store.write_all(id, values, edit @texts)
  proof {
    they_suit(@templates, @schema, @store.current.plan.value, old @texts, @texts)
    values_stay(before, @store.view(), old @texts, @texts)
  }
}

// Reads a value where it lies, in whichever layout the row has.
pub inline fn Table.get(self, row: RowId, field: Field) -> Value fails Problem {
  claim fails == (@schema.definition(field) is none or not @has(row))
  claim if @schema.definition(field) is some(definition) and @version_of(row) is some(stamp) {
    if stamp < field.added_in { succeeds and result == definition.first_default.value() }
  }

  claim if succeeds { @value(row, field) == result.datum() } else { @value(row, field) is none }
  claim never panics

  definition = @schema.definition(field) else fail :no_such_field
  proof value_is_stored(self, row, field)
  found = @store.find(u32(row)) else fail :no_such_row
  match found.plan.cell(field) {
    some(cell) => cell.read(u32(row), found.bytes, @texts)
    none => definition.first_default.value()
  }
}

// These three are `get` for a caller who knows the field's kind.
pub inline fn Table.get_int(self, row: RowId, field: Field) -> Int fails Problem {
  claim if succeeds {
    @value(row, field) == :int(result)
  } else {
    @value(row, field) is not some(:int(_))
  }

  claim never panics

  :int(number) = @get(row, field) else fail :wrong_kind
  number
}

pub inline fn Table.get_bool(self, row: RowId, field: Field) -> Bool fails Problem {
  claim if succeeds {
    @value(row, field) == :bool(result)
  } else {
    @value(row, field) is not some(:bool(_))
  }

  claim never panics

  :bool(flag) = @get(row, field) else fail :wrong_kind
  flag
}

pub inline fn Table.get_text(self, row: RowId, field: Field) -> Str fails Problem {
  claim if succeeds {
    @value(row, field) == :text(result.bytes)
  } else {
    @value(row, field) is not some(:text(_))
  }

  claim never panics

  :text(text) = @get(row, field) else fail :wrong_kind
  text
}

// Writes a value. The row is upgraded only if its own layout can't show that value: either the
// value needs the field's wider kind, or the row is older than the field and the value isn't the
// default that it shows already.
pub fn Table.set(edit self, row: RowId, field: Field, value: Value) fails Problem {
  claim succeeds == ((old self).has(row) and (old self).takes(field, value))
  claim if succeeds { @value(row, field) == value.datum() }
  claim keeps_values(old self, self, row, none) and keeps_values(old self, self, none, field)
  claim if succeeds and not (old self).can_show(row, field, value) {
    stamps_only(old self, self, row, @schema.version)
  } else {
    @store.pages.stamps == old @store.pages.stamps
  }

  claim never panics except [out_of_room]

  definition = @schema.definition(field) else fail :no_such_field
  id = u32(row)
  proof {
    value_is_stored(self, row, field)
    row_is_sound(@store, id)
  }

  found = @store.find(id) else fail :no_such_row
  version = found.plan.version
  match found.plan.cell(field) {
    some(cell) => if cell.kind.holds(value) {
      return @write_in_place(id, cell, value, proof_only(found.plan))
    }
    none => if value == definition.first_default.value() { return }
  }

  prefetch_row(found.bytes)
  if not definition.kind.holds(value) { fail :does_not_fit }
  @upgrade_and_write(id, version, field, value)
}

// Says that a row's own layout has room for a value, or shows it as the field's first default.
pub spec fn Table.can_show(self, row: RowId, field: Field, value: Value) -> Bool {
  own = @store.view().row(u32(row)) else return false
  match own.plan.carried(@store.current.plan.value, field.column) {
    some(cell) => cell.kind.holds(value)
    none => @value(row, field) == value.datum()
  }
}

inline fn Table.write_in_place(
  edit self,
  id: u32,
  target: Cell,
  value: Value,
  own: ProofOnly<Plan>,
) {
  spec before = (old @store).view()

  proved require before.row(id)?.plan == own and target.kind.holds(value)
  proved require own.carried(@store.current.plan.value, target.column) == target
  claim @store.view().values(id, @texts)
    == before.values(id, old @texts).with_item_at(target.column, value.datum())
  claim keeps_values(old self, self, RowId(id), none)
    and @store.pages.stamps == old @store.pages.stamps
  claim never panics except [out_of_room]

  prove are_whole(before.values(id, @texts))
  write = CellWrite { own, current: proof_only(@store.current.plan.value), id, target, value }
  @store.write(write, edit @texts)
  proof {
    they_suit(@templates, @schema, @store.current.plan.value, old @texts, @texts)
    values_stay(before, @store.view(), old @texts, @texts)
  }
}

inline fn Table.upgrade_and_write(edit self, id: u32, version: u32, field: Field, value: Value) {
  proved require @store.pages.stamps[id] == version
    and version < @schema.version
    and @takes(field, value)
  claim @value(RowId(id), field) == value.datum()
    and stamps_only(old self, self, RowId(id), @schema.version)
  claim keeps_values(old self, self, RowId(id), none) and keeps_values(old self, self, none, field)
  claim never panics except [out_of_room]

  @store.upgrade(id, version, @schema, @templates.blank, edit @texts)
  proof they_suit(@templates, @schema, @store.current.plan.value, old @texts, @texts)
  @write_current(id, [(field, value)])
}

// Removes a row, from whichever layout it has.
pub fn Table.remove(edit self, row: RowId) fails Problem {
  claim succeeds == (old self).has(row)
  claim keeps_values(old self, self, row, none) and stamps_only(old self, self, row, none)
  claim never panics

  id = u32(row)
  spec before = @store.view()
  proof row_is_sound(@store, id)
  found = @store.find(id) else fail :no_such_row
  prefetch_row(found.bytes)
  prove are_whole(before.values(id, @texts))
  @templates.release_texts(found.plan, id, found.bytes, edit @texts, @schema, @store.current.plan)
  @store.remove(id, found.plan.version)
  proof {
    pages.one_is_restamped(before.all.stamps, id, none)
    row_is_sound(@store, id)
    they_suit(@templates, @schema, @store.current.plan.value, old @texts, @texts)
    values_stay(before, @store.view(), old @texts, @texts)
  }

  @size -= 1
}

pub fn Table.has(self, row: RowId) -> Bool {
  claim result == (@store.pages.stamps[u32(row)] is not none)
  claim never panics

  @store.pages.is_at_home(u32(row)) or @store.pages.is_stray(u32(row))
}

// Does up to `budget` units of work, where a unit upgrades one row, retires one layout, or frees
// one long text of a dropped field. It takes the oldest layout first, and keeps no position, so any
// other call may come between two sweeps.
pub fn Table.sweep(edit self, budget: Size) -> Swept {
  claim result.upgraded + result.retired + result.freed <= budget
  claim result.is_done or result.upgraded + result.retired + result.freed == budget
  claim result.is_done == @store.older.is_empty() and result.is_done == (@work_left() == 0)

  // It reports just what it did. So each unit brings the end one nearer.
  claim @store.older.size == old @store.older.size - result.retired
  claim @store.view().texts_to_free() == (old @store).view().texts_to_free() - result.freed
  claim @store.view().old_rows() == (old @store).view().old_rows() - result.upgraded
  claim 0
    <= @work_left()
    == (old self).work_left() - result.upgraded - result.retired - result.freed

  // Dropped long texts go as they're counted. No more go than it reports, even when it retires
  // their layout, and no more stay than it has yet to count.
  claim 0 <= (old @store).view().stored_texts() - @store.view().stored_texts() <= result.freed
  claim @store.view().stored_texts() <= @store.view().texts_to_free()

  // No value changes, and no row goes down with a retired layout.
  claim keeps_values(old self, self, none, none) and @size == old @size
  claim every row: RowId { @has(row) == (old self).has(row) }
  claim never panics except [out_of_room]
  claim terminates

  swept = @store.sweep(budget, @schema, @templates.blank, edit @texts)
  proof store.work_is_left(@store.view())
  swept
}

// The rows to upgrade, the layouts to retire and the long texts to free.
pub spec fn Table.work_left(self) -> Int {
  @store.view().old_rows() + @store.older.size + @store.view().texts_to_free()
}

// The version that new rows are stamped with. Each change to the fields adds 1 to it.
pub fn Table.version(self) -> Int {
  claim never panics

  @store.current.version
}

// The version that a row is stamped with, or none if there's no such row.
pub fn Table.version_of(self, row: RowId) -> Int? {
  claim result == @store.pages.stamps[u32(row)].map(stamp => Int(stamp))
  claim never panics

  Int(try @store.pages.stamp(u32(row)))
}

pub data LayoutUse { version: Int, rows: Size }

// Lists the layouts that haven't been retired, oldest first.
pub fn Table.layouts(self) -> List<LayoutUse> {
  // They run without a gap up to the table's version, and each counts the rows with its stamp.
  claim result.size == @store.older.size + 1
  claim every at, used in result {
    used.version == @version() - @store.older.size + at
      and u32.of(used.version) is some(stamp)
      and used.rows == pages.stamp_count(@store.pages.stamps, stamp)
  }

  claim never panics

  proof store.layouts_are_counted(@store.view())
  var layouts = @store.older.map(use_of)
  layouts.push(use_of(@store.current))
  layouts
}

fn use_of(used: Layout) -> LayoutUse { LayoutUse { version: used.version, rows: used.size } }

// The layouts' versions run without a gap up to the schema's, and each row's stamp is one of them.
// So no stamp names a retired layout, or is later than the table's version.
pub spec fn Table.is_valid(self) -> Bool {
  oldest = @version() - @store.older.size
  oldest > 0
    and @version() == @schema.version
    and (every at, each in @store.older.items() { each.version == oldest + at })
    and every row: RowId {
      if @version_of(row) is some(stamp) { oldest <= stamp <= @version() }
    }
}

pub proof fn every_table_is_valid(table: Table) { claim table.is_valid() }
