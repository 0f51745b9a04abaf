// How the rows of one version are laid out, and those rows.

import ./cell { Cell }
import ./schema { Field, Schema }
import ./slab { Slab }
import ./texts { Texts }
import ./upgrade { Upgrade }

// A row begins with its id, so that whatever moves it can record where it went.
const id_size = 4

pub type Layout {
  pub readonly version: u32,
  plan: List<Cell?>,  // This is indexed by column, and never changes.
  pub readonly row_size: Size,
  pub readonly ticketed: List<Field>,
  pub rows: Slab,
  upgrade: Upgrade = Upgrade.new(),
  upgrade_target: u32 = 0,  // The version that `upgrade` leads to. No version is 0.

  // The texts of the field that the next version dropped. They're freed along with this layout, so
  // that the drop doesn't wait for that.
  pub dropped_texts: Box<Texts>? = none,
}

// Lays out the schema's fields with no padding, oldest first.
pub fn Layout.of(schema: Schema) -> Layout {
  var plan = List<Cell?>.filled(schema.columns.size, none), row_size: Size = id_size
  var ticketed = List<Field>()
  for field in schema.fields() {
    cell = Cell { offset: row_size, column: field.column, kind: schema.listed(field).kind }
    plan[field.column] = cell
    if cell.has_ticket() { ticketed.push(field) }
    row_size = cell.end()
  }

  Layout { version: schema.version, plan, row_size, ticketed, rows: Slab.new(row_size) }
}

// Says where these rows keep a field that the table has now, or returns none if they're older than
// it. One comparison stands for the whole history since this version, however long that is.
pub inline fn Layout.cell(self, field: Field) -> Cell? {
  // Whatever these rows have in a newer field's column belongs to a field that was dropped.
  claim if field.added_in > @version { result is none }

  if field.added_in > @version { return none }
  @plan[field.column] else panic("a version has every live field that isn't newer than it")
}

pub inline fn Layout.cell_at(self, column: Int) -> Cell {
  @plan[column] else panic("the current layout has every live field")
}

// Adds a copy of the template as the row with this id, and returns its position.
pub fn Layout.push(edit self, id: u32, template: [u8]) -> u32 {
  position = @rows.push(template)
  @rows.row(position).store_le32(0, id)
  u32(position)
}

// This skips the tickets of dropped fields, whose columns may have other fields' texts by now.
pub fn Layout.release_texts(self, position: Size, current: Layout, edit texts: [Texts]) {
  for field in current.ticketed {
    if @cell(field) is some(cell) and cell.has_ticket() {
      texts[cell.column].release(cell.load_ticket(@rows.row(position)))
    }
  }
}

pub fn Layout.id_at(self, position: Size) -> u32 { @rows.row(position).load_le32(0) }

pub fn Layout.each_row<E>(self, visit: fn(u32, [u8]) fails E) fails E {
  @rows.each(row => visit(row.load_le32(0), row))
}

// Adds a row's upgraded copy to the current layout, and returns its position there. The fields that
// this layout lacks come from the template.
pub fn Layout.copy_up(
  edit self,
  position: Size,
  edit current: Layout,
  schema: Schema,
  template: [u8],
  edit texts: [Texts],
) -> u32 {
  // This is done on first use, so that a change to the fields needn't visit the old layouts.
  if @upgrade_target != current.version {
    @upgrade = @compose_upgrade(current, schema)
    @upgrade_target = current.version
  }

  new_position = current.push(@id_at(position), template)
  @upgrade.apply(@rows.row(position), edit current.rows.row(new_position), edit texts)
  new_position
}

fn Layout.compose_upgrade(self, current: Layout, schema: Schema) -> Upgrade {
  var composed = Upgrade.new()
  for field in schema.fields() {
    if @cell(field) is some(from) { composed.carry(from, current.cell_at(field.column)) }
  }

  composed
}
