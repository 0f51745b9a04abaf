// A table whose fields can be added, dropped and widened at once, however many rows it has.
//
// Each row is stamped with the version of the layout that it was written in, and is read through
// that layout.
//
// This file has the public calls, apart from those in scan.stet, save.stet and load.stet. The terms
// in their claims are defined in terms.stet, and their private helpers are in steps.stet.

pub module

part scan, save, load, terms, steps, proofs/rows

import clock
import cursor { Cursor }
import ./cell { Cell, neighbor_stays }
import ./encoding {
  TextForm, put_form, put_kind, put_schema, put_size, put_value, read_form, read_kind, read_schema,
  read_value,
}
import ./envelope
import ./ids { rows_per_page, words_per_page }
import ./layout { Layout }
import ./limits { id_limit, out_of_room }
import ./pages { Pages, page_of, prefetch_row, slot_of }
import ./plan { Plan, are_whole }
import ./problem
import ./schema { Schema }
import ./slots { TextNumbers, Ticket }
import ./store { Store, View, row_is_sound, values_stay }
import ./templates { Templates, they_suit }
import ./texts { Texts, gives, has_no_texts, keeps_defaults, keeps_others }
import ./writes { CellWrite, all_fit, last_given }

pub type Datum = cell.Datum
pub type Kind = cell.Kind
pub type Value = cell.Value
pub type Field = schema.Field
pub type Swept = store.Swept
pub type Problem = problem.Problem

// Rows are numbered from 0 as they're inserted, and a number is never used again.
pub type RowId = distinct u32

// A field as `Table.fields` lists it, with the kind and the default that it has now.
pub data FieldInfo { field: Field, name: Str, kind: Kind, default: Value }

// A layout as `Table.layouts` lists it, with the number of rows that have its stamp.
pub data LayoutUse { version: Int, rows: Size }

pub type Table {
  schema: Schema,
  store: Store,
  texts: List<Texts>,  // This is indexed by column.
  templates: Templates,
  pub readonly size: Size,
}
  claim @store.current.plan.is_for(@schema) and @size == @store.view().row_count()
  claim @templates.suit(@schema, @store.current.plan.value, @texts)
  // Every row has a value for every field, and no text is held for a row that's gone.
  claim @store.view().is_whole(@texts)
  claim every pub method { schema.follows(old @schema, @schema) }
  claim every pub method except [add_field, drop_field, widen_field, set_default, declare_field] {
    identical(@schema, old @schema)
  }
  claim every pub method except [insert] { @store.pages.id_count == old @store.pages.id_count }
  // A call that's refused changes nothing.
  claim every pub method except [sweep] {
    if fails { identical(self, old self) }
  }

// Returns a table with no fields and no rows.
pub fn Table.new() -> Table {
  claim result.size == 0 and result.version() == 1
  claim never panics except [out_of_room]

  fields = Schema.new()
  Table.assemble(fields, Store.new(fields), [], 0)
}

// Adds a field. The rows that are already there show this default until they're given a value.
// Only this table accepts the result, and the copies that are made of it from now on.
pub fn Table.add_field(edit self, name: Str, kind: Kind, default: Value) -> Field fails Problem
    uses Random {
  claim fails
    == ((old self).field(name) is not none or not kind.holds(default) or (old @schema).is_spent())
  claim rewrites_no_row(old self, self)
  claim if succeeds {
    keeps_values(old self, self, none, result) and (old @schema).definition(result) is none
  }

  claim if succeeds {
    @schema.definition(result) is some(added)
      and added.name == name
      and added.kind == kind
      and added.first_default.value() == default
      and added.default.value() == default
      and schema.changes_only(result, old @schema, @schema)
      and result.added_in > (old self).version()
  }

  // Its tag is a fresh draw, which is what sets it apart from other tables' fields.
  claim if succeeds {
    last clock.random_id(limit) returned tag and tag == result.tag and limit == 1 << 62
  }

  // It's newer than every row, and they all show its default, whatever fields there were before.
  claim if succeeds {
    every row: RowId {
      if @version_of(row) is some(stamp) {
        stamp < result.added_in and @value(row, result) == default.datum()
      }
    }
  }

  claim never panics except [out_of_room]

  proof {
    they_suit(@templates, @schema, @store.current.plan.value, @texts, @texts)
    stamps_are_sound(@store)
  }

  field = @schema.add(name, kind, default)
  stored = Texts.new(if default is :text(text) { text } else { "" })
  if field.column == @texts.size { @texts.push(stored) } else { @texts[field.column] = stored }
  @store.start_layout(@schema, proof_only(old @schema), none)
  @templates = Templates.of(@schema, @store.current.plan, @texts)
  proof rows_survive_change(old @store, @store.view(), old @texts, @texts, field.column)
  field
}

// Drops a field. Its bytes stay in each row, unread, until that row is upgraded.
pub fn Table.drop_field(edit self, field: Field) fails Problem {
  claim fails == ((old @schema).definition(field) is none or (old @schema).is_spent())
  claim rewrites_no_row(old self, self) and keeps_values(old self, self, none, field)
  claim if succeeds { @schema.definition(field) is none }
  claim schema.changes_only(field, old @schema, @schema)
  claim never panics except [out_of_room]

  proof they_suit(@templates, @schema, @store.current.plan.value, @texts, @texts)
  @schema.drop(field)
  dropped = replace(edit @texts[field.column], Texts.new())
  has_texts = @store.current.plan.cell_at(field.column).has_ticket()
  @store.start_layout(
    @schema,
    proof_only(old @schema),
    if has_texts { Box.of(dropped.into_dropped()) } else { none },
  )
  @templates = Templates.of(@schema, @store.current.plan, @texts)
  proof rows_survive_change(old @store, @store.view(), old @texts, @texts, field.column)
}

// Changes a field to a larger integer, or to a text with more capacity.
pub fn Table.widen_field(edit self, field: Field, kind: Kind) fails Problem {
  claim succeeds
    == ((old @schema).definition(field) is some(was)
      and was.kind.widens_to(kind)
      and not (old @schema).is_spent())
  claim rewrites_no_row(old self, self) and keeps_values(old self, self, none, none)
  claim if succeeds and (old @schema).definition(field) is some(was) {
    @schema.definition(field) == schema.Definition { ..was, kind }
  }

  claim schema.changes_only(field, old @schema, @schema)
  claim never panics except [out_of_room]

  proof they_suit(@templates, @schema, @store.current.plan.value, @texts, @texts)
  @schema.widen(field, kind)
  @store.start_layout(@schema, proof_only(old @schema), none)
  @templates = Templates.of(@schema, @store.current.plan, @texts)
  proof rows_survive_change(old @store, @store.view(), @texts, @texts, field.column)
}

// Sets the default for rows that are inserted from now on. No existing row changes.
pub fn Table.set_default(edit self, field: Field, default: Value) fails Problem {
  claim succeeds == (old self).takes(field, default)
  claim rewrites_no_row(old self, self) and keeps_values(old self, self, none, none)
  claim if succeeds {
    schema.sets_default(field.column, default, old @schema, @schema)
  }

  claim never panics except [out_of_room]

  @schema.set_default(field, default)
  @templates.set_default(
    @store.current.plan,
    field.column,
    default,
    edit @texts,
    proof_only(old @schema),
    @schema,
  )
  proof values_stay(@store.view(), @store.view(), old @texts, @texts)
}

// Adds a field, or gives the one of that name this kind and default. It's for a program to call for
// each of its fields at every start. No value changes, so a kind can only be widened, and a new
// default is for the rows that are inserted from now on.
pub fn Table.declare_field(edit self, name: Str, kind: Kind, default: Value) -> Field fails Problem
    uses Random {
  spec known = (old self).field(name)
  spec keeps_kind = known is some(own) and (old @schema).definition(own)?.kind == kind
  spec widens =
    known is some(own) and (old @schema).definition(own) is some(was) and was.kind.widens_to(kind)

  claim succeeds
    == (kind.holds(default)
      and (keeps_kind or ((known is none or widens) and not (old @schema).is_spent())))
  claim rewrites_no_row(old self, self)
  claim if succeeds {
    @schema.definition(result) is some(now)
      and now.name == name
      and now.kind == kind
      and now.default.value() == default
      and schema.changes_only(result, old @schema, @schema)
      and @version() == (old self).version() + Int(not keeps_kind)
  }

  // A field that was there is the same `Field`, and no row shows anything new.
  claim if succeeds and known is some(own) {
    result == own and keeps_values(old self, self, none, none)
  }

  // One that wasn't is new, and every row shows its default.
  claim if succeeds and known is none {
    result.added_in > (old self).version()
      and keeps_values(old self, self, none, result)
      and every row: RowId { not @has(row) or @value(row, result) == default.datum() }
  }

  claim if succeeds and known is none {
    last clock.random_id(limit) returned tag and tag == result.tag and limit == 1 << 62
  }

  // Declaring a field as it is changes nothing.
  claim if known is some(own) and (old @schema).definition(own) is some(was) {
    if was.kind == kind and was.default.value() == default {
      succeeds and identical(self, old self)
    }
  }

  claim never panics except [out_of_room]

  field = @field(name) else return @add_field(name, kind, default)

  // This comes first, so that nothing can be refused once the field has been widened.
  if not kind.holds(default) { fail :does_not_fit }
  if kind != @schema.listed(field).kind { @widen_field(field, kind) }

  // Setting the same text again could store a second copy, apart from the rows that share it.
  if default != @schema.listed(field).default.value() { @set_default(field, default) }
  field
}

// Finds a field by its name. That searches all of them, so keep the result for a loop.
pub fn Table.field(self, name: Str) -> Field? {
  claim every field: Field { (result == field) == @schema.is_named(field, name) }
  claim never panics

  @schema.find(name)
}

// Lists the fields in the order that they were added.
pub fn Table.fields(self) -> List<FieldInfo> {
  claim never panics

  @schema.fields().map(field => {
    found = @schema.listed(field)
    FieldInfo { field, name: found.name, kind: found.kind, default: found.default.value() }
  })
}

// Adds a row in the current layout. Fields that are left out get their defaults, and a field that's
// given twice gets its last value.
pub fn Table.insert(edit self, values: [(Field, Value)]) -> RowId fails Problem {
  claim succeeds
    == (old @store.pages.id_count < id_limit
      and every pair in values { (old self).takes(pair.0, pair.1) })
  claim if succeeds {
    Int(result) == old @store.pages.id_count
      and @store.pages.id_count == Int(result) + 1
      and not (old self).has(result)
  }

  claim if succeeds {
    keeps_values(old self, self, result, none)
      and stamps_only(old self, self, result, @schema.version)
  }

  claim if succeeds {
    every field: Field {
      if @schema.definition(field) is some(found) {
        @value(result, field)
          == (last_given(values, values.size, field.column) else found.default.value().datum())
      }
    }
  }

  claim never panics except [out_of_room]

  @check_fit(values)
  id = u32.of(@store.pages.id_count) else fail :out_of_ids
  @add_row(id)
  @write_current(id, values)
  RowId(id)
}

// Reads a value where it lies, in whichever layout the row has.
pub inline fn Table.get(self, row: RowId, field: Field) -> Value fails Problem {
  claim fails == (@schema.definition(field) is none or not @has(row))
  claim if @schema.definition(field) is some(definition) and @version_of(row) is some(stamp) {
    if stamp < field.added_in { succeeds and result == definition.first_default.value() }
  }

  claim if succeeds { @value(row, field) == result.datum() } else { @value(row, field) is none }
  claim never panics

  definition = @schema.definition(field) else fail :no_such_field
  proof value_is_stored(self, row, field)
  found = @store.find(u32(row)) else fail :no_such_row
  match found.plan.cell(field) {
    some(cell) => cell.read(u32(row), found.bytes, @texts)
    none => definition.first_default.value()
  }
}

// Reads an integer of any size. A field of another kind is refused with `wrong_kind`.
pub inline fn Table.get_int(self, row: RowId, field: Field) -> Int fails Problem {
  claim if succeeds {
    @value(row, field) == :int(result)
  } else {
    @value(row, field) is not some(:int(_))
  }

  claim never panics

  :int(number) = @get(row, field) else fail :wrong_kind
  number
}

// Reads a bool. A field of another kind is refused with `wrong_kind`.
pub inline fn Table.get_bool(self, row: RowId, field: Field) -> Bool fails Problem {
  claim if succeeds {
    @value(row, field) == :bool(result)
  } else {
    @value(row, field) is not some(:bool(_))
  }

  claim never panics

  :bool(flag) = @get(row, field) else fail :wrong_kind
  flag
}

// Reads a text, which is borrowed from the table. A field of another kind is refused with
// `wrong_kind`.
pub inline fn Table.get_text(self, row: RowId, field: Field) -> Str fails Problem {
  claim if succeeds {
    @value(row, field) == :text(result.bytes)
  } else {
    @value(row, field) is not some(:text(_))
  }

  claim never panics

  :text(text) = @get(row, field) else fail :wrong_kind
  text
}

// Writes a value. The row is upgraded only if its own layout can't show that value: either the
// value needs the field's wider kind, or the row is older than the field and the value isn't the
// default that it shows already.
pub fn Table.set(edit self, row: RowId, field: Field, value: Value) fails Problem {
  claim succeeds == ((old self).has(row) and (old self).takes(field, value))
  claim if succeeds { @value(row, field) == value.datum() }
  claim keeps_values(old self, self, row, none) and keeps_values(old self, self, none, field)
  claim if succeeds and not (old self).can_show(row, field, value) {
    stamps_only(old self, self, row, @schema.version)
  } else {
    @store.pages.stamps == old @store.pages.stamps
  }

  claim never panics except [out_of_room]

  definition = @schema.definition(field) else fail :no_such_field
  id = u32(row)
  proof {
    value_is_stored(self, row, field)
    row_is_sound(@store, id)
  }

  found = @store.find(id) else fail :no_such_row
  version = found.plan.version
  match found.plan.cell(field) {
    some(cell) => if cell.kind.holds(value) {
      return @write_in_place(id, cell, value, proof_only(found.plan))
    }
    none => if value == definition.first_default.value() { return }
  }

  prefetch_row(found.bytes)
  if not definition.kind.holds(value) { fail :does_not_fit }
  @upgrade_and_write(id, version, field, value)
}

// Removes a row, from whichever layout it has.
pub fn Table.remove(edit self, row: RowId) fails Problem {
  claim succeeds == (old self).has(row)
  claim keeps_values(old self, self, row, none) and stamps_only(old self, self, row, none)
  claim never panics

  id = u32(row)
  spec before = @store.view()
  proof row_is_sound(@store, id)
  found = @store.find(id) else fail :no_such_row
  prefetch_row(found.bytes)
  prove are_whole(before.values(id, @texts))
  @templates.release_texts(found.plan, id, found.bytes, edit @texts, @schema, @store.current.plan)
  @store.remove(id, found.plan.version)
  proof {
    pages.one_is_restamped(before.all.stamps, id, none)
    row_is_sound(@store, id)
    they_suit(@templates, @schema, @store.current.plan.value, old @texts, @texts)
    values_stay(before, @store.view(), old @texts, @texts)
  }

  @size -= 1
}

// Says whether a row was inserted, and hasn't been removed.
pub fn Table.has(self, row: RowId) -> Bool {
  claim result == (@store.pages.stamps[u32(row)] is not none)
  claim never panics

  @store.pages.is_at_home(u32(row)) or @store.pages.is_stray(u32(row))
}

// Does up to `budget` units of work, where a unit upgrades one row, retires one layout, or frees
// one long text of a dropped field. It takes the oldest layout first, and keeps no position, so any
// other call may come between two sweeps.
pub fn Table.sweep(edit self, budget: Size) -> Swept {
  claim result.upgraded + result.retired + result.freed <= budget
  claim result.is_done or result.upgraded + result.retired + result.freed == budget
  claim result.is_done == @store.older.is_empty() and result.is_done == (@work_left() == 0)

  // It reports just what it did. So each unit brings the end one nearer.
  claim @store.older.size == old @store.older.size - result.retired
  claim @store.view().texts_to_free() == (old @store).view().texts_to_free() - result.freed
  claim @store.view().old_rows() == (old @store).view().old_rows() - result.upgraded
  claim 0
    <= @work_left()
    == (old self).work_left() - result.upgraded - result.retired - result.freed

  // Dropped long texts go as they're counted. No more go than it reports, even when it retires
  // their layout, and no more stay than it has yet to count.
  claim 0 <= (old @store).view().stored_texts() - @store.view().stored_texts() <= result.freed
  claim @store.view().stored_texts() <= @store.view().texts_to_free()

  // No value changes, and no row goes down with a retired layout.
  claim keeps_values(old self, self, none, none) and @size == old @size
  claim every row: RowId { @has(row) == (old self).has(row) }
  claim never panics except [out_of_room]
  claim terminates

  swept = @store.sweep(budget, @schema, @templates.blank, edit @texts)
  proof store.work_is_left(@store.view())
  swept
}

// The version that new rows are stamped with. Each change to the fields adds 1 to it.
pub fn Table.version(self) -> Int {
  claim never panics

  @store.current.version
}

// The version that a row is stamped with, or none if there's no such row.
pub fn Table.version_of(self, row: RowId) -> Int? {
  claim result == @store.pages.stamps[u32(row)].map(stamp => Int(stamp))
  claim never panics

  Int(try @store.pages.stamp(u32(row)))
}

// Lists the layouts that haven't been retired, oldest first.
pub fn Table.layouts(self) -> List<LayoutUse> {
  // They run without a gap up to the table's version, and each counts the rows with its stamp.
  claim result.size == @store.older.size + 1
  claim every at, used in result {
    used.version == @version() - @store.older.size + at
      and u32.of(used.version) is some(stamp)
      and used.rows == pages.stamp_count(@store.pages.stamps, stamp)
  }

  claim never panics

  proof store.layouts_are_counted(@store.view())
  var layouts = @store.older.map(use_of)
  layouts.push(use_of(@store.current))
  layouts
}
