// A table's fields as they are now. Of their history it keeps just what an old row needs: the
// version that added each field, and the default that the field had then.

import clock { random_id }
import ./cell { Kind, Value }
import ./problem { Problem }

// Refers to one field of one table. Once that field is dropped it refers to nothing, even if a
// later field has the same name and column, since a table adds no two fields in the same version.
//
// Another table may have a field of that column and version, so each field also has a random tag.
// One tag for a whole table wouldn't do, since its copies would share it.
pub type Field { internal column: u32, internal added_in: u32, internal tag: Int }
pub Field is Equal

const tag_count = 1 << 62

// A Value that owns its text.
pub type Default = bool(Bool) | int(Int) | text(Text)

pub fn Default.of(value: Value) -> Default {
  match value {
    :bool(flag) => :bool(flag)
    :int(number) => :int(number)
    :text(text) => :text(text)
  }
}

pub fn Default.value(self) -> Value {
  match self {
    :bool(flag) => :bool(flag)
    :int(number) => :int(number)
    :text(text) => :text(text)
  }
}

pub data Definition {
  name: Text,
  kind: Kind,
  added_in: u32,
  tag: Int,
  first_default: Default,  // This is for the rows that are older than the field.
  default: Default,        // This is for the rows that are inserted now.
}

fn Definition.field(self, column: Int) -> Field {
  Field { column: u32(column), added_in: @added_in, tag: @tag }
}

// A field keeps its column for life, so every version's plan can be indexed by column. A dropped
// field's column is reused, so a long history doesn't make the plans longer.
pub type Schema { pub readonly version: u32, pub readonly columns: List<Definition?> }
  claim @columns.size < @version
  claim every column in @columns {
    if column is some(now) { now.added_in <= @version }
  }
  claim every column in @columns {
    if column is some(now) {
      now.kind.holds(now.first_default.value()) and now.kind.holds(now.default.value())
    }
  }
  // No two fields have the same name.
  claim every later, column in @columns {
    every at in 0..later {
      if column is some(now) and @columns[at] is some(other) { now.name != other.name }
    }
  }
  claim every pub method { follows(old self, self) }

// What any change, or any series of changes, may do to the fields.
pub spec fn follows(before: Schema, after: Schema) -> Bool {
  before.version <= after.version and every field: Field {
    if after.definition(field) is some(now) {
      match before.definition(field) {
        some(was) => now.first_default == was.first_default
          and (now.kind == was.kind or was.kind.widens_to(now.kind))
        none => field.added_in > before.version
      }
    }
  }
}

pub fn Schema.new() -> Schema { Schema { version: 1, columns: [] } }

// Returns the schema that was saved, or none if no table could have had it.
pub fn Schema.of(version: u32, take columns: List<Definition?>) -> Schema? {
  claim if result is some(made) { made.version == version and made.columns == old columns }
  claim never panics

  if columns.size >= version { return none }
  var names = Set<Text>(), versions = Set<u32>()
  for at, entry in columns {
    invariant every done in 0..at {
      if columns[done] is some(found) { found.is_possible_in(version) and names.has(found.name) }
    }

    found = entry else continue
    if not found.is_possible_in(version) or names.has(found.name) or versions.has(found.added_in) {
      return none
    }

    names.add(found.name)
    versions.add(found.added_in)
  }

  Schema { version, columns }
}

fn Definition.is_possible_in(self, version: u32) -> Bool {
  1 < @added_in <= version
    and 0 <= @tag < tag_count
    and @kind.holds(@first_default.value())
    and @kind.holds(@default.value())
}

pub inline fn Schema.definition(self, field: Field) -> read Definition? {
  if @columns.get(field.column) is some(some(found))
      and found.added_in == field.added_in
      and found.tag == field.tag {
    found
  } else {
    none
  }
}

pub fn Schema.find(self, name: Str) -> Field? {
  claim every field: Field { (result == field) == @is_named(field, name) }

  for column, entry in @columns {
    if entry is some(found) and found.name == name { return found.field(column) }
  }

  none
}

pub spec fn Schema.is_named(self, field: Field, name: Str) -> Bool {
  @definition(field) is some(found) and found.name == name
}

// Returns the fields in the order that they were added.
pub fn Schema.fields(self) -> List<Field> {
  claim @are_listed(result, @columns.size)
  claim are_in_order(result)
  claim never panics

  var fields = List<Field>()
  for column, entry in @columns {
    invariant @are_listed(fields, column)

    if entry is some(found) { fields.push(found.field(column)) }
  }

  fields.sorted_by(field => field.added_in)
}

pub spec fn are_in_order(fields: [Field]) -> Bool {
  every later in 0..fields.size {
    every at in 0..later { fields[at].added_in <= fields[later].added_in }
  }
}

// These are the fields of the first `count` columns, once each.
pub spec fn Schema.are_listed(self, fields: [Field], count: Int) -> Bool {
  (every field in fields { field.column < count and @definition(field) is not none })
    and have_own_columns(fields)
    and every column, entry in @columns {
      if column < count and entry is not none {
        any field in fields { field.column == column }
      }
    }
}

pub spec fn have_own_columns(fields: [Field]) -> Bool {
  every later in 0..fields.size {
    every at in 0..later { fields[at].column != fields[later].column }
  }
}

// Returns the definition of a field that `fields` listed, or `find` found.
pub fn Schema.listed(self, field: Field) -> read Definition {
  @definition(field) else panic("a schema only lists fields that it has")
}

pub fn Schema.add(edit self, name: Str, kind: Kind, default: Value) -> Field fails Problem {
  claim if fails { identical(self, old self) }
  claim fails
    == ((old self).find(name) is not none or not kind.holds(default) or (old self).is_spent())
  claim if succeeds {
    @version == old @version + 1
      and result.added_in == @version
      and @definition(result) is some(added)
      and added.name == name
      and added.kind == kind
      and added.first_default.value() == default
      and added.default.value() == default
  }

  claim if succeeds { changes_only(result, old self, self) }
  claim if succeeds {
    changes_only_column(result.column, old self, self)
      and (old @columns).get(result.column) is not some(some(_))
  }

  if @find(name) is not none { fail :name_in_use }
  if not kind.holds(default) { fail :does_not_fit }
  added_in = @next_version()
  kept = Default.of(default)

  // Random.below is faster, but it often repeats itself in a caller's generated tests.
  tag = random_id(tag_count)
  added = Definition { name, kind, added_in, tag, first_default: kept, default: kept }
  column = @columns.find_where(entry => entry is none) else @columns.size
  if column == @columns.size { @columns.push(added) } else { @columns[column] = added }
  @version = added_in
  Field { column: u32(column), added_in, tag }
}

pub fn Schema.drop(edit self, field: Field) fails Problem {
  claim if fails { identical(self, old self) }
  claim fails == ((old self).definition(field) is none or (old self).is_spent())
  claim if succeeds { @version == old @version + 1 and @definition(field) is none }
  claim changes_only(field, old self, self)
  claim if succeeds { changes_only_column(field.column, old self, self) }

  if @definition(field) is none { fail :no_such_field }
  @version = @next_version()
  @columns[field.column] = none
}

pub fn Schema.widen(edit self, field: Field, kind: Kind) fails Problem {
  claim if fails { identical(self, old self) }
  claim succeeds
    == ((old self).definition(field) is some(was)
      and was.kind.widens_to(kind)
      and not (old self).is_spent())

  claim if succeeds and (old self).definition(field) is some(was) {
    @version == old @version + 1 and @definition(field) == Definition { ..was, kind }
  }

  claim changes_only(field, old self, self)
  claim if succeeds { changes_only_column(field.column, old self, self) }

  was = @definition(field) else fail :no_such_field
  if not was.kind.widens_to(kind) { fail :not_wider }
  widened = Definition { ..was, kind }
  @version = @next_version()
  @columns[field.column] = widened
}

// This needs no new version, since it doesn't change how any row is read.
pub fn Schema.set_default(edit self, field: Field, default: Value) fails Problem {
  claim if fails { identical(self, old self) }
  claim succeeds == ((old self).definition(field) is some(was) and was.kind.holds(default))
  claim if succeeds {
    @definition(field) is some(now) and now.default.value() == default
  }

  claim @version == old @version and changes_only(field, old self, self)
  claim if succeeds { sets_default(field.column, default, old self, self) }

  was = @definition(field) else fail :no_such_field
  if not was.kind.holds(default) { fail :does_not_fit }
  @columns[field.column] = Definition { ..was, default: Default.of(default) }
}

// Starting over at 0 would make new fields look older than the rows.
fn Schema.next_version(self) -> u32 fails Problem {
  @version.checked_add(1) else fail :out_of_versions
}

pub spec fn Schema.is_spent(self) -> Bool { @version == 0xffff_ffff }

pub spec fn changes_only(field: Field, before: Schema, after: Schema) -> Bool {
  every other: Field {
    other == field or after.definition(other) == before.definition(other)
  }
}

// Only this column differs, and it may be one more than there were.
pub spec fn changes_only_column(column: u32, before: Schema, after: Schema) -> Bool {
  column <= before.columns.size
    and after.columns.size == max(before.columns.size, column + 1)
    and every other, entry in before.columns { other == column or after.columns[other] == entry }
}

pub spec fn sets_default(column: u32, default: Value, before: Schema, after: Schema) -> Bool {
  after.version == before.version
    and changes_only_column(column, before, after)
    and before.columns.get(column) is some(some(was))
    and after.columns[column] is some(now)
    and now == Definition { ..was, default: now.default }
    and now.default.value() == default
}

// This is `follows`, by column.
pub proof fn columns_follow(before: Schema, after: Schema) {
  require follows(before, after)

  claim every column, entry in after.columns {
    if entry is some(now) and now.added_in <= before.version {
      before.columns.get(column) is some(some(was))
        and now.added_in == was.added_in
        and now.first_default == was.first_default
        and (now.kind == was.kind or was.kind.widens_to(now.kind))
    }
  } by {
    if entry is some(now) { prove after.definition(now.field(column)) == now }
  }
}

// This extends `follows` from one change to any history.
pub proof fn changes_compose(first: Schema, second: Schema, third: Schema) {
  require follows(first, second), follows(second, third)

  claim follows(first, third)
}

// Whatever has happened since, a dropped field is still dropped, and every field that was added
// since is newer than all of the rows that could hold its values.
pub proof fn nothing_is_revived(dropped: Field, before: Schema, after: Schema) {
  require dropped.added_in <= before.version, before.definition(dropped) is none
  require follows(before, after)

  claim after.definition(dropped) is none
  claim every field: Field {
    if after.definition(field) is not none and before.definition(field) is none {
      field.added_in > before.version
    }
  }
}
