// Where each field lies in the rows of one version. A plan never changes.

import ./cell { Cell, Offset }
import ./schema { Field, Schema }

// A row that moves away leaves an address of this size in its place.
const min_row_size = 8

pub type Plan {
  pub readonly version: u32,
  pub readonly row_size: Offset,
  cells: List<Cell?>,  // This is indexed by column.
}

// Lays out the schema's fields with no padding, oldest first.
pub fn Plan.of(schema: Schema) -> Plan {
  var cells = List<Cell?>.filled(schema.columns.size, none), size: Offset = 0
  for field in schema.fields() {
    cell = Cell { offset: size, column: field.column, kind: schema.listed(field).kind }
    cells[field.column] = cell
    size += cell.size()
  }

  Plan { version: schema.version, row_size: max(size, min_row_size), cells }
}

// This is for a page that all of its rows have left. No version is 0.
pub fn Plan.for_addresses() -> Plan { Plan { version: 0, row_size: min_row_size, cells: [] } }

// Says where these rows keep a field that the table has now, or returns none if they're older than
// it. One comparison stands for the whole history since this version, however long that is.
pub inline fn Plan.cell(self, field: Field) -> Cell? {
  // Whatever these rows have in a newer field's column belongs to a field that was dropped.
  claim if field.added_in > @version { result is none }

  if field.added_in > @version { none } else { @cell_at(field.column) }
}

pub inline fn Plan.cell_at(self, column: Int) -> Cell {
  @cells[column] else panic("a version has every live field that isn't newer than it")
}
