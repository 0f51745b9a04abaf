// The table that the retailer can't afford: every change rewrites every row at once. It's written
// from the spec, and shares no code with the package.

import rows { Kind, Problem, Value }

pub type Datum = bool(Bool) | int(Int) | text(Text)

pub fn Datum.value(self) -> Value {
  match self {
    :bool(flag) => :bool(flag)
    :int(number) => :int(number)
    :text(text) => :text(text)
  }
}

pub data PlainField { name: Text, kind: Kind, default: Datum }

// `room` has the kinds that the fields had at the row's version, which say when it has to upgrade.
pub data PlainRow { values: Map<Text, Datum>, version: Int, room: Map<Text, Kind> }

pub data PlainTable {
  fields: List<PlainField> = [],
  rows: Map<Int, PlainRow> = Map(),
  version: Int = 1,
  next_id: Int = 0,
}

fn bits(kind: Kind) -> Int? {
  Map.of_pairs([(Kind.int8, 8), (:int16, 16), (:int32, 32), (:int64, 64)]).get(kind)
}

fn fits(datum: Datum, kind: Kind) -> Bool {
  match datum {
    :bool(_) => kind == :bool
    :int(number) => bits(kind) is some(count) and (number >> (count - 1)) is 0 | -1
    :text(text) => kind is :text(capacity) and text.size <= capacity
  }
}

fn is_wider(new: Kind, was: Kind) -> Bool {
  if new is :text(larger) and was is :text(smaller) { return larger > smaller }
  bits(new) is some(more) and bits(was) is some(fewer) and more > fewer
}

fn PlainTable.field(self, name: Str) -> edit PlainField fails Problem {
  @fields.first_where(field => field.name == name) else fail :no_such_field
}

pub fn PlainTable.add_field(edit self, name: Str, kind: Kind, default: Datum) fails Problem {
  if @fields.any(field => field.name == name) { fail :name_in_use }
  if not fits(default, kind) { fail :does_not_fit }
  @fields.push(PlainField { name, kind, default })
  for _, edit row in @rows { row.values[name] = default }
  @version += 1
}

pub fn PlainTable.drop_field(edit self, name: Str) fails Problem {
  _ = @field(name)
  @fields.retain(field => field.name != name)
  for _, edit row in @rows {
    row.values.swap_remove(name)
    row.room.swap_remove(name)
  }

  @version += 1
}

pub fn PlainTable.widen_field(edit self, name: Str, kind: Kind) fails Problem {
  edit field = @field(name)
  if not is_wider(kind, field.kind) { fail :not_wider }
  field.kind = kind
  @version += 1
}

pub fn PlainTable.set_default(edit self, name: Str, default: Datum) fails Problem {
  edit field = @field(name)
  if not fits(default, field.kind) { fail :does_not_fit }
  field.default = default
}

pub fn PlainTable.declare_field(edit self, name: Str, kind: Kind, default: Datum) fails Problem {
  if not fits(default, kind) { fail :does_not_fit }
  if @fields.all(field => field.name != name) { return @add_field(name, kind, default) }
  edit field = @field(name)
  if field.kind != kind {
    if not is_wider(kind, field.kind) { fail :not_wider }
    @version += 1
  }

  field = PlainField { name, kind, default }
}

pub fn PlainTable.insert(edit self, given: [(Str, Datum)]) fails Problem {
  var values = Map.of(@fields, field => (field.name, field.default))
  for (name, datum) in given {
    if not fits(datum, @field(name).kind) { fail :does_not_fit }
    values[name] = datum
  }

  @rows[@next_id] = PlainRow { values, version: @version, room: @kinds() }
  @next_id += 1
}

pub fn PlainTable.set(edit self, id: Int, name: Str, datum: Datum) fails Problem {
  kind = @field(name).kind
  edit row = @rows.get(id) else fail :no_such_row
  if not fits(datum, kind) { fail :does_not_fit }
  can_show = row.values[name] == datum or (row.room.get(name) is some(own) and fits(datum, own))
  row.values[name] = datum
  if not can_show { @restamp(id) }
}

pub fn PlainTable.remove(edit self, id: Int) fails Problem {
  if @rows.swap_remove(id) is none { fail :no_such_row }
}

// This is all that an upgrade may do.
pub fn PlainTable.restamp(edit self, id: Int) {
  @rows[id].version = @version
  @rows[id].room = @kinds()
}

fn PlainTable.kinds(self) -> Map<Text, Kind> { Map.of(@fields, field => (field.name, field.kind)) }
