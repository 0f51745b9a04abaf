// A table whose fields can be added, dropped and widened at once, however many rows it has.
//
// Each row is stamped with the version of the layout that it was written in, and is read through
// that layout.

pub module

import ./cell
import ./layout { Layout }
import ./problem
import ./schema { Schema }
import ./templates { Templates }
import ./texts { Texts }

pub type Kind = cell.Kind
pub type Value = cell.Value
pub type Field = schema.Field
pub type Problem = problem.Problem

// Rows are numbered from 0 as they're inserted, and a number is never used again.
pub type RowId = distinct u32

// A row's stamp, and its position among the rows that have that stamp.
type Place { version: u32, position: u32 }

// Versions start at 1.
const removed = Place { version: 0, position: 0 }

pub type Table {
  schema: Schema,
  current: Layout,
  older: Deque<Layout>,  // These are the versions just before the current one, oldest first.
  places: List<Place>,   // This is indexed by row id.
  texts: List<Texts>,    // This is indexed by column.
  templates: Templates,
  pub readonly size: Size,
}
  claim every pub method {
    if (old self).is_valid() { @is_valid() }
  }
  claim every pub method { schema.follows(old @schema, @schema) }

// Returns a table with no fields and no rows.
pub fn Table.new() -> Table {
  claim result.is_valid()

  fields = Schema.new()
  current = Layout.of(fields)
  Table {
    templates: Templates.of(fields, current, []),
    schema: fields,
    current,
    older: Deque(),
    places: [],
    texts: [],
    size: 0,
  }
}

// Adds a field. The rows that are already there show this default until they're given a value.
pub fn Table.add_field(edit self, name: Str, kind: Kind, default: Value) -> Field fails Problem {
  claim identical(@places, old @places)
  claim if succeeds and (old self).is_valid() {
    @schema.definition(result) is some(added)
      and added.first_default.value() == default
      and every place in @places { place.version < result.added_in }
  }

  field = @schema.add(name, kind, default)
  if field.column == @texts.size { @texts.push(Texts.new()) }
  if default is :text(text) { @texts[field.column] = Texts.new(text) }
  @start_layout()
  field
}

// Drops a field. Its bytes stay in each row, unread, until that row is upgraded.
pub fn Table.drop_field(edit self, field: Field) fails Problem {
  claim identical(@places, old @places)
  claim if succeeds { @schema.definition(field) is none }

  @schema.drop(field)
  dropped = replace(edit @texts[field.column], Texts.new())
  if @current.cell_at(field.column).has_ticket() { @current.dropped_texts = Box.of(dropped) }
  @start_layout()
}

// Changes a field to a larger integer, or to a text with more capacity.
pub fn Table.widen_field(edit self, field: Field, kind: Kind) fails Problem {
  claim identical(@places, old @places)

  @schema.widen(field, kind)
  @start_layout()
}

// Sets the default for rows that are inserted from now on. No existing row changes.
pub fn Table.set_default(edit self, field: Field, default: Value) fails Problem {
  @schema.set_default(field, default)
  if default is :text(text) { @texts[field.column].set_default(text) }
  @templates.set_default(@current.cell_at(field.column), default, @texts[field.column])
}

fn Table.start_layout(edit self) {
  previous = replace(edit @current, Layout.of(@schema))

  // Setting up an empty table's fields leaves no layouts behind.
  if previous.rows.size > 0 or not @older.is_empty() { @older.push_back(previous) }
  @templates = Templates.of(@schema, @current, @texts)
}

// Finds a field by its name. That searches all of them, so keep the result for a loop.
pub fn Table.field(self, name: Str) -> Field? { @schema.find(name) }

pub data FieldInfo { field: Field, name: Str, kind: Kind, default: Value }

// Lists the fields in the order that they were added.
pub fn Table.fields(self) -> List<FieldInfo> {
  @schema.fields().map(field => {
    found = @schema.listed(field)
    FieldInfo { field, name: found.name, kind: found.kind, default: found.default.value() }
  })
}

// Adds a row in the current layout. Fields that are left out get their defaults, and a field that's
// given twice gets its last value.
pub fn Table.insert(edit self, values: [(Field, Value)]) -> RowId fails Problem {
  for (field, value) in values { @check_fits(field, value) }
  id = u32.of(@places.size) else fail :out_of_ids
  position = @current.push(id, @templates.inserted)
  @templates.count_copy(edit @texts)
  for (field, value) in values {
    cell = @current.cell_at(field.column)
    cell.write(edit @current.rows.row(position), edit @texts, value)
  }

  @places.push(Place { version: @current.version, position })
  @size += 1
  RowId(id)
}

inline fn Table.check_fits(self, field: Field, value: Value) fails Problem {
  definition = @schema.definition(field) else fail :no_such_field
  if not definition.kind.holds(value) { fail :does_not_fit }
}

// Reads a value where it lies, in whichever layout the row has.
pub inline fn Table.get(self, row: RowId, field: Field) -> Value fails Problem {
  claim fails == (@schema.definition(field) is none or not @has(row))
  claim if @schema.definition(field) is some(definition) and @version_of(row) is some(stamp) {
    if @is_valid() and stamp < field.added_in {
      succeeds and result == definition.first_default.value()
    }
  }

  definition = @schema.definition(field) else fail :no_such_field
  place = @place(row) else fail :no_such_row
  own = @layout(place.version)
  match own.cell(field) {
    some(cell) => cell.read(own.rows.row(place.position), @texts)
    none => definition.first_default.value()
  }
}

// These three are `get` for a caller who knows the field's kind.
pub inline fn Table.get_int(self, row: RowId, field: Field) -> Int fails Problem {
  :int(number) = @get(row, field) else fail :wrong_kind
  number
}

pub inline fn Table.get_bool(self, row: RowId, field: Field) -> Bool fails Problem {
  :bool(flag) = @get(row, field) else fail :wrong_kind
  flag
}

pub inline fn Table.get_text(self, row: RowId, field: Field) -> Str fails Problem {
  :text(text) = @get(row, field) else fail :wrong_kind
  text
}

// Visits one field of every row, in no particular order. This is faster than a `get` for each row,
// since it consults each layout's plan once. It stops at the first visit that fails.
pub fn Table.scan<E>(self, field: Field, visit: fn(RowId, Value) fails E) fails Problem | E {
  definition = @schema.definition(field) else fail Problem.no_such_field
  for age in reverse 0..=@older.size {
    own = @layout(u32(@current.version - age))
    match own.cell(field) {
      some(cell) => own.each_row((id, bytes) => visit(RowId(id), cell.read(bytes, @texts)))
      none => own.each_row((id, _) => visit(RowId(id), definition.first_default.value()))
    }
  }
}

// Writes a value. The row is upgraded only if its own layout can't show that value: either the
// value needs the field's wider kind, or the row is older than the field and the value isn't the
// default that it shows already.
pub fn Table.set(edit self, row: RowId, field: Field, value: Value) fails Problem {
  definition = @schema.definition(field) else fail :no_such_field
  place = @place(row) else fail :no_such_row
  age = Int(@current.version - place.version)
  edit own = if age == 0 { @current } else { @older[@older.size - age] }
  match own.cell(field) {
    some(cell) => if cell.kind.holds(value) {
      cell.write(edit own.rows.row(place.position), edit @texts, value)
      return
    }
    none => if value == definition.first_default.value() { return }
  }

  if not definition.kind.holds(value) { fail :does_not_fit }
  position = @upgrade(row, place)
  @current.cell_at(field.column).write(edit @current.rows.row(position), edit @texts, value)
}

// Removes a row, from whichever layout it has.
pub fn Table.remove(edit self, row: RowId) fails Problem {
  place = @place(row) else fail :no_such_row
  age = Int(@current.version - place.version)
  own = if age == 0 { @current } else { @older[@older.size - age] }
  own.release_texts(place.position, @current, edit @texts)
  @vacate(place)
  @places[Int(row)] = removed
  @size -= 1
}

pub fn Table.has(self, row: RowId) -> Bool { @place(row) is not none }

pub data Swept { upgraded: Size, retired: Size, is_done: Bool }

// Does up to `budget` units of work, where a unit upgrades one row or retires one layout. It takes
// the oldest layout first, and keeps no position, so any other call may come between two sweeps.
pub fn Table.sweep(edit self, budget: Size) -> Swept {
  claim result.upgraded + result.retired <= budget
  claim result.is_done or result.upgraded + result.retired == budget
  claim result.is_done == @older.is_empty()
  claim @older.size == old @older.size - result.retired

  // No row goes down with a retired layout.
  claim @stored_rows() == (old self).stored_rows()

  var upgraded: Size = 0, retired: Size = 0
  while upgraded + retired < budget and not @older.is_empty() {
    oldest = @older[0]
    if oldest.rows.size == 0 {
      @older.pop_front()
      retired += 1
    } else {
      // Taking the last row leaves no gap to fill.
      last = u32(oldest.rows.size - 1)
      _ = @upgrade(RowId(oldest.id_at(last)), Place { version: oldest.version, position: last })
      upgraded += 1
    }
  }

  Swept { upgraded, retired, is_done: @older.is_empty() }
}

// Moves a row from an older layout to the current one, and returns its position there.
fn Table.upgrade(edit self, row: RowId, place: Place) -> u32 {
  claim if (old self).is_valid() { @is_valid() }
  claim @stored_rows() == (old self).stored_rows() and @older.size == old @older.size

  edit own = @older[@older.size - Int(@current.version - place.version)]
  position = own.copy_up(place.position, edit @current, @schema, @templates.upgraded, edit @texts)
  @vacate(place)
  @places[Int(row)] = Place { version: @current.version, position }
  position
}

// Takes a row's bytes out of their layout, whose last row fills the gap.
fn Table.vacate(edit self, place: Place) {
  edit own = @layout(place.version)
  own.rows.swap_remove(place.position)
  if place.position < own.rows.size {
    moved = own.id_at(place.position)
    @places[moved] = place
  }
}

inline fn Table.place(self, row: RowId) -> Place? {
  place = try @places.get(Int(row))
  if place.version == removed.version { none } else { place }
}

inline fn Table.layout(self, version: u32) -> edit Layout {
  age = Int(@current.version - version)
  if age == 0 { @current } else { @older[@older.size - age] }
}

// The version that new rows are stamped with. Each change to the fields adds 1 to it.
pub fn Table.version(self) -> Int { @current.version }

// The version that a row is stamped with, or none if there's no such row.
pub fn Table.version_of(self, row: RowId) -> Int? { Int((try @place(row)).version) }

pub data LayoutUse { version: Int, rows: Size }

// Lists the layouts that haven't been retired, oldest first.
pub fn Table.layouts(self) -> List<LayoutUse> {
  var layouts = @older.map(use_of)
  layouts.push(use_of(@current))
  layouts
}

fn use_of(used: Layout) -> LayoutUse { LayoutUse { version: used.version, rows: used.rows.size } }

// The layouts' versions run without a gap up to the schema's, and no row has a later stamp. So a
// stamp finds its own layout, and a field that's added is newer than every row.
pub spec fn Table.is_valid(self) -> Bool {
  @current.version == @schema.version
    and (every at, each in @older.items() { each.version + @older.size - at == @current.version })
    and every place in @places { place.version <= @current.version }
}

pub spec fn Table.stored_rows(self) -> Int {
  @current.rows.size + @older.items().sum(each => each.rows.size)
}
