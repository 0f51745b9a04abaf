// How the rows of one version are laid out, and those rows.

import ./cell { Cell, Value }
import ./schema { Definition, Field, Schema }
import ./slab { Slab }
import ./upgrade { Upgrade }

// A row begins with its id, so that whatever moves it can record where it went.
const id_size = 4

pub type Layout {
  pub readonly version: u32,
  plan: List<Cell?>,  // This is indexed by column, and never changes.
  row_size: Size,
  pub rows: Slab,
  upgrade: Upgrade = Upgrade.new(),
  upgrade_target: u32 = 0,  // The version that `upgrade` leads to. No version is 0.
}

// Lays out the schema's fields with no padding, oldest first.
pub fn Layout.of(schema: Schema) -> Layout {
  var plan = List<Cell?>.filled(schema.columns.size, none), row_size: Size = id_size
  for field in schema.fields() {
    kind = schema.listed(field).kind
    plan[field.column] = Cell { offset: row_size, kind }
    row_size += kind.width()
  }

  Layout { version: schema.version, plan, row_size, rows: Slab.new(row_size) }
}

// Says where these rows keep a field that the table has now, or returns none if they're older than
// it. One comparison stands for the whole history since this version, however long that is.
pub inline fn Layout.cell(self, field: Field) -> Cell? {
  // Whatever these rows have in a newer field's column belongs to a field that was dropped.
  claim if field.added_in > @version { result is none }

  if field.added_in > @version { return none }
  @plan[field.column] else panic("a version has every live field that isn't newer than it")
}

// Returns a row of the current layout in which each field has the value that `choose` gives it.
pub fn Layout.filled_row(self, schema: Schema, choose: fn(Definition) -> Value) -> List<u8> {
  require schema.version == @version

  var row = List.filled(@row_size, u8(0))
  for column, entry in schema.columns {
    if entry is some(definition) { @cell_at(column).store(edit row, choose(definition)) }
  }

  row
}

pub inline fn Layout.cell_at(self, column: Int) -> Cell {
  @plan[column] else panic("the current layout has every live field")
}

// Adds a copy of the template as the row with this id, and returns its position.
pub fn Layout.push(edit self, id: u32, template: [u8]) -> u32 {
  position = @rows.push(template)
  @rows.row(position).store_le32(0, id)
  u32(position)
}

pub fn Layout.id_at(self, position: Size) -> u32 { @rows.row(position).load_le32(0) }

pub fn Layout.each_row<E>(self, visit: fn(u32, [u8]) fails E) fails E {
  @rows.each(row => visit(row.load_le32(0), row))
}

// Adds a row's upgraded copy to the current layout, and returns its position there. The fields that
// this layout lacks come from the template.
pub fn Layout.copy_up(
  edit self,
  position: Size,
  edit current: Layout,
  schema: Schema,
  template: [u8],
) -> u32 {
  // This is done on first use, so that a change to the fields needn't visit the old layouts.
  if @upgrade_target != current.version {
    @upgrade = @compose_upgrade(current, schema)
    @upgrade_target = current.version
  }

  new_position = current.push(@id_at(position), template)
  @upgrade.apply(@rows.row(position), edit current.rows.row(new_position))
  new_position
}

fn Layout.compose_upgrade(self, current: Layout, schema: Schema) -> Upgrade {
  var composed = Upgrade.new()
  for field in schema.fields() {
    if @cell(field) is some(from) { composed.carry(from, current.cell_at(field.column)) }
  }

  composed
}
