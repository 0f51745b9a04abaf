// A table whose fields can be added, dropped and widened at once, however many rows it has.
//
// Each row is stamped with the version of the layout that it was written in, and is read through
// that layout.

pub module

part moves

import ./cell
import ./layout { Layout }
import ./pages { Pages, page_of, prefetch_row, slot_of }
import ./ids { rows_per_page }
import ./packed { Packed, RowChange }
import ./upgrade { RowUpgrade }
import ./writes { CellWrite, RowWrite }
import ./plan { Plan }
import ./problem
import ./schema { Schema }
import ./templates { Templates }
import ./texts { Texts }

pub type Datum = cell.Datum

pub type Kind = cell.Kind
pub type Value = cell.Value
pub type Field = schema.Field
pub type Problem = problem.Problem

// Rows are numbered from 0 as they're inserted, and a number is never used again.
pub type RowId = distinct u32

pub type Table {
  schema: Schema,
  current: Layout,
  older: Deque<Layout>,  // These are the versions just before the current one, oldest first.
  pages: Pages,
  address_plan: Frozen<Plan>,
  texts: List<Texts>,  // This is indexed by column.
  templates: Templates,
  pub readonly size: Size,
}
  claim every pub method {
    if (old self).is_valid() { @is_valid() }
  }
  claim every pub method { schema.follows(old @schema, @schema) }

// Returns a table with no fields and no rows.
pub fn Table.new() -> Table {
  claim result.is_valid()

  fields = Schema.new()
  current = Layout.of(fields)
  Table {
    templates: Templates.of(fields, current.plan, []),
    schema: fields,
    current,
    older: Deque(),
    pages: Pages.new(),
    address_plan: Frozen.of(Plan.for_addresses()),
    texts: [],
    size: 0,
  }
}

// Adds a field. The rows that are already there show this default until they're given a value.
pub fn Table.add_field(edit self, name: Str, kind: Kind, default: Value) -> Field fails Problem {
  claim identical(@pages, old @pages)
  claim if succeeds and (old self).is_valid() {
    @schema.definition(result) is some(added)
      and added.first_default.value() == default
      and result.added_in > (old self).version()
  }

  field = @schema.add(name, kind, default)
  if field.column == @texts.size { @texts.push(Texts.new()) }
  if default is :text(text) { @texts[field.column] = Texts.new(text) }
  @start_layout()
  field
}

// Drops a field. Its bytes stay in each row, unread, until that row is upgraded.
pub fn Table.drop_field(edit self, field: Field) fails Problem {
  claim identical(@pages, old @pages)
  claim if succeeds { @schema.definition(field) is none }

  @schema.drop(field)
  dropped = replace(edit @texts[field.column], Texts.new())
  if @current.plan.cell_at(field.column).has_ticket() {
    @current.dropped_texts = Box.of(dropped.into_dropped())
  }

  @start_layout()
}

// Changes a field to a larger integer, or to a text with more capacity.
pub fn Table.widen_field(edit self, field: Field, kind: Kind) fails Problem {
  claim identical(@pages, old @pages)

  @schema.widen(field, kind)
  @start_layout()
}

// Sets the default for rows that are inserted from now on. No existing row changes.
pub fn Table.set_default(edit self, field: Field, default: Value) fails Problem {
  @schema.set_default(field, default)
  if default is :text(text) { @texts[field.column].set_default(text) }
  @templates.set_default(@current.plan.cell_at(field.column), default, @texts[field.column])
}

fn Table.start_layout(edit self) {
  previous = replace(edit @current, Layout.of(@schema))

  // Setting up an empty table's fields leaves no layouts behind.
  if previous.size > 0 or previous.texts_to_free() > 0 or not @older.is_empty() {
    @older.push_back(previous)
  }

  @templates = Templates.of(@schema, @current.plan, @texts)
}

// Finds a field by its name. That searches all of them, so keep the result for a loop.
pub fn Table.field(self, name: Str) -> Field? { @schema.find(name) }

pub data FieldInfo { field: Field, name: Str, kind: Kind, default: Value }

// Lists the fields in the order that they were added.
pub fn Table.fields(self) -> List<FieldInfo> {
  @schema.fields().map(field => {
    found = @schema.listed(field)
    FieldInfo { field, name: found.name, kind: found.kind, default: found.default.value() }
  })
}

// Adds a row in the current layout. Fields that are left out get their defaults, and a field that's
// given twice gets its last value.
pub fn Table.insert(edit self, values: [(Field, Value)]) -> RowId fails Problem {
  for (field, value) in values {
    if value is :text(text) { text.bytes.prefetch(0) }
    @check_fits(field, value)
  }

  id = u32.of(@pages.id_count) else fail :out_of_ids
  @add_row(id)
  @write_current(id, values)
  @size += 1
  RowId(id)
}

// Writes values that fit, to a row of the current layout.
inline fn Table.write_current(edit self, id: u32, values: [(Field, Value)]) {
  write = RowWrite { current: @current.plan.value, id, given: values }
  if @pages.is_at_home(id) {
    @pages.change(id, write, edit @texts)
  } else {
    @current.strays.change(@pages.address(id).position, write, edit @texts)
  }
}

inline fn Table.check_fits(self, field: Field, value: Value) fails Problem {
  definition = @schema.definition(field) else fail :no_such_field
  if not definition.kind.holds(value) { fail :does_not_fit }
}

// Reads a value where it lies, in whichever layout the row has.
pub inline fn Table.get(self, row: RowId, field: Field) -> Value fails Problem {
  claim fails == (@schema.definition(field) is none or not @has(row))
  claim if @schema.definition(field) is some(definition) and @version_of(row) is some(stamp) {
    if @is_valid() and stamp < field.added_in {
      succeeds and result == definition.first_default.value()
    }
  }

  definition = @schema.definition(field) else fail :no_such_field
  found = @find(row) else fail :no_such_row
  match found.plan.cell(field) {
    some(cell) => cell.read(u32(row), found.bytes, @texts)
    none => definition.first_default.value()
  }
}

// These three are `get` for a caller who knows the field's kind.
pub inline fn Table.get_int(self, row: RowId, field: Field) -> Int fails Problem {
  :int(number) = @get(row, field) else fail :wrong_kind
  number
}

pub inline fn Table.get_bool(self, row: RowId, field: Field) -> Bool fails Problem {
  :bool(flag) = @get(row, field) else fail :wrong_kind
  flag
}

pub inline fn Table.get_text(self, row: RowId, field: Field) -> Str fails Problem {
  :text(text) = @get(row, field) else fail :wrong_kind
  text
}

// Visits one field of every row, in no particular order. This is faster than a `get` for each row,
// since it consults each layout's plan once. It stops at the first visit that fails.
pub fn Table.scan<E>(self, field: Field, visit: fn(RowId, Value) fails E) fails Problem | E {
  definition = @schema.definition(field) else fail Problem.no_such_field
  for age in reverse 0..=@older.size {
    own = @layout(u32(@current.version - age))
    match own.plan.cell(field) {
      some(cell) if cell.has_ticket() => {
        stored = @texts[field.column]
        own.each_row(@pages, cell.offset, (id, bytes) => {
          visit(RowId(id), :text(stored.text(id, cell.load_ticket(bytes))))
        })
      }
      some(cell) =>
        own.each_row(@pages, cell.offset, (id, bytes) => visit(RowId(id), cell.load(bytes)))
      none => own.each_row(@pages, 0, (id, _) => visit(RowId(id), definition.first_default.value()))
    }
  }
}

// Writes a value. The row is upgraded only if its own layout can't show that value: either the
// value needs the field's wider kind, or the row is older than the field and the value isn't the
// default that it shows already.
pub fn Table.set(edit self, row: RowId, field: Field, value: Value) fails Problem {
  definition = @schema.definition(field) else fail :no_such_field
  id = u32(row)
  found = @find(row) else fail :no_such_row
  version = found.plan.version
  match found.plan.cell(field) {
    some(cell) => if cell.kind.holds(value) {
      write = CellWrite {
        own: proof_only(found.plan),
        current: proof_only(@current.plan.value),
        id,
        target: cell,
        value,
      }

      if @pages.is_at_home(id) {
        @pages.change(id, write, edit @texts)
      } else {
        @write_stray(id, write)
      }

      return
    }
    none => if value == definition.first_default.value() { return }
  }

  prefetch_row(found.bytes)
  if not definition.kind.holds(value) { fail :does_not_fit }
  @upgrade(id, version)
  @write_current(id, [(field, value)])
}

fn Table.write_stray(edit self, id: u32, write: CellWrite) {
  address = @pages.address(id)
  age = Int(@current.version - address.version)
  edit own = if age == 0 { @current } else { @older[@older.size - age] }
  own.strays.change(address.position, write, edit @texts)
}

// Removes a row, from whichever layout it has.
pub fn Table.remove(edit self, row: RowId) fails Problem {
  id = u32(row)
  found = @find(row) else fail :no_such_row
  prefetch_row(found.bytes)
  age = Int(@current.version - found.plan.version)
  edit own = if age == 0 { @current } else { @older[@older.size - age] }
  own.size -= 1
  @size -= 1
  was_at_home = @pages.is_at_home(id)
  @pages.remove(id)
  if was_at_home {
    release_texts(own.plan, id, @pages.home(id), @templates.ticketed, edit @texts)
  } else {
    address = @pages.address(id)
    release_texts(own.plan, id, own.strays.row(address.position), @templates.ticketed, edit @texts)
    own.remove_stray(address, edit @pages)
  }

  @rebuild_if_sparse(page_of(id))
}

// This goes by the fields of today, since a dropped one's column may have another's texts by now.
inline fn release_texts(own: Plan, id: u32, bytes: [u8], ticketed: [Field], edit stored: [Texts]) {
  for field in ticketed {
    if own.cell(field) is some(cell) and cell.has_ticket() {
      stored[field.column].release(id, cell.load_ticket(bytes))
    }
  }
}

pub fn Table.has(self, row: RowId) -> Bool {
  @pages.is_at_home(u32(row)) or @pages.is_stray(u32(row))
}

pub data Swept { upgraded: Size, retired: Size, freed: Size = 0, is_done: Bool }

// Does up to `budget` units of work, where a unit upgrades one row, retires one layout, or frees
// one long text of a dropped field. It takes the oldest layout first, and keeps no position, so any
// other call may come between two sweeps.
pub fn Table.sweep(edit self, budget: Size) -> Swept {
  claim result.upgraded + result.retired + result.freed <= budget
  claim result.is_done or result.upgraded + result.retired + result.freed == budget
  claim result.is_done == @older.is_empty()
  claim @older.size == old @older.size - result.retired

  // No row goes down with a retired layout.
  claim @stored_rows() == (old self).stored_rows()

  var upgraded: Size = 0, retired: Size = 0, freed: Size = 0
  while upgraded + retired + freed < budget and not @older.is_empty() {
    left = budget - upgraded - retired - freed
    oldest = @older[0]
    if oldest.page_numbers.last() is some(number) {
      residents = @pages.residents(number)
      if residents <= left { @upgrade_page(number) } else { @upgrade_residents(number, left) }
      upgraded += min(residents, left)
    } else if oldest.size > 0 {
      // Taking the last stray leaves no gap to fill.
      @upgrade(oldest.stray_ids[oldest.size - 1], oldest.version)
      upgraded += 1
    } else if oldest.texts_to_free() > 0 {
      count = min(oldest.texts_to_free(), left)
      @older[0].free_texts(count)
      freed += count
    } else {
      @older.pop_front()
      retired += 1
    }
  }

  Swept { upgraded, retired, freed, is_done: @older.is_empty() }
}

type Found { plan: read Plan, bytes: [u8] }

inline fn Table.find(self, row: RowId) -> Found? {
  id = u32(row)
  if @pages.is_at_home(id) {
    return Found { plan: @pages.plan(page_of(id)), bytes: @pages.home(id) }
  }

  if not @pages.is_stray(id) { return none }
  address = @pages.address(id)
  own = @layout(address.version)
  Found { plan: own.plan.value, bytes: own.strays.row(address.position) }
}

inline fn Table.layout(self, version: u32) -> edit Layout {
  age = Int(@current.version - version)
  if age == 0 { @current } else { @older[@older.size - age] }
}

// The version that new rows are stamped with. Each change to the fields adds 1 to it.
pub fn Table.version(self) -> Int { @current.version }

// The version that a row is stamped with, or none if there's no such row.
pub fn Table.version_of(self, row: RowId) -> Int? { Int(try @pages.stamp(u32(row))) }

pub data LayoutUse { version: Int, rows: Size }

// Lists the layouts that haven't been retired, oldest first.
pub fn Table.layouts(self) -> List<LayoutUse> {
  var layouts = @older.map(use_of)
  layouts.push(use_of(@current))
  layouts
}

fn use_of(used: Layout) -> LayoutUse { LayoutUse { version: used.version, rows: used.size } }

// The layouts' versions run without a gap up to the schema's. So a stamp finds its own layout, and
// a field that's added is newer than every layout.
pub spec fn Table.is_valid(self) -> Bool {
  @current.version == @schema.version
    and every at, each in @older.items() { each.version + @older.size - at == @current.version }
}

pub spec fn Table.stored_rows(self) -> Int { @current.size + @older.items().sum(each => each.size) }
