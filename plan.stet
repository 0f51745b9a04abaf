// Where each field lies in the rows of one version. A plan never changes.

import ./cell { Cell, Datum, Kind, Offset }
import ./limits { out_of_room }
import ./schema { Field, Schema }
import ./texts { Texts, keeps_defaults, keeps_first_defaults, keeps_row }

// A row that moves away leaves an address of this size in its place.
const min_row_size = 8

// What never changes about the field in a column.
pub spec data Origin { added_in: Int, first_default: Datum }

pub type Plan {
  pub readonly version: u32,
  pub readonly row_size: Offset,
  pub readonly cells: List<Cell?>,  // These two are indexed by column.
  pub readonly origins: ProofOnly<List<Origin>>,
}
  claim @row_size >= min_row_size and @origins.size == @cells.size
  claim are_laid_out(@cells, @row_size)
  claim every origin in @origins { origin.added_in <= @version }

spec fn are_laid_out(cells: [Cell?], row_size: Int) -> Bool {
  (every column, entry in cells {
    if entry is some(cell) { cell.column == column and cell.end() <= row_size }
  })
    and every column, entry in cells {
      every other in 0..column {
        if entry is some(cell) and cells[other] is some(neighbor) { cell.is_apart_from(neighbor) }
      }
    }
}

spec fn origin_of(entry: schema.Definition?) -> Origin {
  found = entry else return Origin { added_in: 0, first_default: :bool(false) }
  Origin { added_in: found.added_in, first_default: found.first_default.value().datum() }
}

// This plan has just the schema's fields.
pub spec fn Plan.is_for(self, fields: Schema) -> Bool {
  @version == fields.version
    and @cells.size == fields.columns.size
    and every column, entry in fields.columns {
      @cells[column]?.kind == entry?.kind and @origins[column] == origin_of(entry)
    }
}

pub spec fn Plan.has(self, field: Field) -> Bool {
  @cells.get(field.column) is some(some(_)) and @origins[field.column].added_in == field.added_in
}

// These are its fields, once each and oldest first.
pub spec fn Plan.has_just(self, listed: [Field]) -> Bool {
  (every field in listed { @has(field) })
    and schema.have_own_columns(listed)
    and schema.are_in_order(listed)
    and every column, entry in @cells {
      entry is none or any field in listed { field.column == column }
    }
}

// A plan that's being laid out. Each cell follows the one that was added before it, with no
// padding.
type Draft { cells: List<Cell?>, size: Offset = 0 }
  claim are_laid_out(@cells, @size)

inline fn Draft.new(columns: Size) -> Draft { Draft { cells: List<Cell?>.filled(columns, none) } }

// Returns the new cell, or none if the row would be too large.
inline fn Draft.add(edit self, column: u32, kind: Kind) -> Cell? {
  proved require column < @cells.size
  claim if result is some(cell) {
    cell.column == column
      and cell.kind == kind
      and @cells == (old @cells).with_item_at(column, some(cell))
  }

  cell = Cell { offset: @size, column, kind }
  @size = try @size.checked_add(cell.size())
  @cells[column] = cell
  cell
}

inline fn Draft.finish(take self, version: u32, origins: ProofOnly<List<Origin>>) -> Plan {
  proved require origins.size == @cells.size and every each in origins { each.added_in <= version }

  Draft { cells, size } = take self
  Plan { version, row_size: max(size, min_row_size), cells, origins }
}

// Lays out the schema's fields, oldest first.
pub fn Plan.of(fields: Schema) -> Plan {
  claim result.is_for(fields)
  claim never panics except [out_of_room]

  var draft = Draft.new(fields.columns.size)
  listed = fields.fields()
  for at, field in listed {
    invariant every column, entry in draft.cells {
      entry is none or entry?.kind == fields.columns[column]?.kind
    }

    invariant every done in 0..at { draft.cells[listed[done].column] is not none }

    if draft.add(field.column, fields.listed(field).kind) is none { out_of_room() }
  }

  draft.finish(fields.version, proof_only(fields.columns.map(entry => origin_of(entry))))
}

// Lays out an earlier version of this plan for a table that's being loaded, so with no room for the
// fields that were dropped since. `kinds` is indexed by column. It returns none unless they're for
// just the fields that are old enough, and could have been widened to today's.
pub fn Plan.earlier(self, version: u32, kinds: [Kind?], listed: [Field]) -> Plan? {
  proved require @has_just(listed)
  claim if result is some(own) { own.version == version and own.precedes(self) }
  claim never panics

  var draft = Draft.new(kinds.size)
  for at, field in listed {
    invariant every done in 0..at {
      column = listed[done].column
      draft.cells.get(column) is some(some(from))
        and @cells[column] is some(to)
        and from.leads_to(to)
    }

    if field.added_in > version { break }
    some(some(kind)) = kinds.get(field.column) else return none
    cell = try draft.add(field.column, kind)
    if not cell.leads_to(@cell_at(field.column)) { return none }
  }

  if draft.cells.count(entry => entry is none) != kinds.count(kind => kind is none) { return none }

  // Proofs only read the current plan's origins.
  draft.finish(version, proof_only(kinds.map(_ => origin_of(none))))
}

// This is for a page that all of its rows have left. No version is 0.
pub fn Plan.for_addresses() -> Plan {
  Plan { version: 0, row_size: min_row_size, cells: [], origins: proof_only([]) }
}

pub fn Plan.is_for_addresses(self) -> Bool { @version == 0 }

// Says where these rows keep a field that the table has now, or returns none if they're older than
// it. One comparison stands for the whole history since this version, however long that is.
pub inline fn Plan.cell(self, field: Field) -> Cell? {
  // Whatever these rows have in a newer field's column belongs to a field that was dropped.
  claim if field.added_in > @version { result is none }

  if field.added_in > @version { none } else { @cell_at(field.column) }
}

pub inline fn Plan.cell_at(self, column: Int) -> Cell {
  @cells[column] else panic("a version has every live field that isn't newer than it")
}

// Says that these rows have the field that's in a column now.
pub spec fn Plan.carries(self, current: Plan, column: Int) -> Bool {
  current.cells.get(column) is some(some(_)) and current.origins[column].added_in <= @version
}

pub spec fn Plan.carried(self, current: Plan, column: Int) -> Cell? {
  if @carries(current, column) and column < @cells.size { @cells[column] } else { none }
}

// These rows have each of the current fields that's old enough, in the same kind or a narrower one.
pub spec fn Plan.precedes(self, current: Plan) -> Bool {
  opaque

  every column, entry in current.cells {
    if entry is some(to) and @carries(current, column) {
      @carried(current, column) is some(from) and from.leads_to(to)
    }
  }
}

// A change to the fields leaves every earlier plan usable, though it visits none of them.
pub proof fn still_precedes(own: Plan, was: Plan, now: Plan, before: Schema, after: Schema) {
  require was.is_for(before), now.is_for(after), schema.follows(before, after)
  require own.precedes(was), own.version <= was.version

  claim own.precedes(now)

  schema.columns_follow(before, after)
}

// What a row of this plan shows in a column of the current one, or none if its bytes are wrong.
pub spec fn Plan.value(
  self,
  current: Plan,
  id: u32,
  row: [u8],
  texts: [Texts],
  column: Int,
) -> Datum? {
  if not (0 <= column < min(texts.size, current.cells.size)) { return none }
  (held, first) = (texts[column].held[id], texts[column].first)
  match @carried(current, column) {
    some(cell) => cell.value(row, held, first)
    none => if held == first { current.origins[column].first_default } else { none }
  }
}

pub spec fn Plan.values(self, current: Plan, id: u32, row: [u8], texts: [Texts]) -> List<Datum?> {
  opaque

  claim result.size == current.cells.size
  claim every column, each in result { each == @value(current, id, row, texts, column) }

  range_list(0, current.cells.size).map(column => @value(current, id, row, texts, column))
}

pub spec fn are_whole(values: [Datum?]) -> Bool {
  every each in values { each is not none }
}

// These bytes have every field's first default.
pub spec fn Plan.is_blank(self, row: [u8], texts: [Texts]) -> Bool {
  opaque

  claim if result { row.size == @row_size and texts.size == @cells.size }

  row.size == @row_size and texts.size == @cells.size and every column, entry in @cells {
    first = texts[column].first
    if entry is some(cell) {
      cell.value(row, first, first) == @origins[column].first_default
    }
  }
}

pub proof fn stays_blank(current: Plan, row: [u8], before: [Texts], after: [Texts]) {
  require current.is_blank(row, before), keeps_defaults(before, after)

  claim current.is_blank(row, after)
}

// A row's values don't depend on other rows' texts.
pub proof fn values_stay(
  own: Plan,
  current: Plan,
  id: u32,
  row: [u8],
  before: [Texts],
  after: [Texts],
) {
  require keeps_first_defaults(before, after), keeps_row(before, after, id)

  claim own.values(current, id, row, after) == own.values(current, id, row, before)
}
