// Runs the same steps on a Table and on the plain table, through the package's public calls.

import random
import rows { Field, Kind, Problem, RowId, Table }
import ./plain { Datum, PlainTable }

// With so few names, steps often drop a field and add it again.
type Name = total | tax | coupon | gift

type Step =
  | add_field(Name, Kind, Datum)
  | drop_field(Name)
  | widen_field(Name, Kind)
  | set_default(Name, Datum)
  | declare_field(Name, Kind, Datum)
  | insert(List<(Name, Datum)>)
  | set(u16, Name, Datum)
  | remove(u16)
  | sweep(u16)

type Pair {
  real: Table = Table.new(),
  plain: PlainTable = PlainTable {},
  handles: Map<Name, Field> = Map(),  // A dropped field's handle stays until its name is reused.
  dropped: List<Field> = [],

  // These count the texts of over 64 bytes that each field was given, and those of dropped fields
  // that no sweep has freed. A field reuses its room, so there may be fewer to free.
  long_texts: Map<Name, Int> = Map(),
  max_to_free: Int = 0,
}

// Picks any id that has been used, or the first that hasn't.
fn Pair.id(self, pick: u16) -> Int { Int(pick) % (@plain.next_id + 1) }

fn Pair.handle(self, name: Name) -> Field fails Problem {
  @handles.get(name) else fail :no_such_field
}

fn Pair.step_real(edit self, step: Step) fails Problem {
  match step {
    :add_field(name, kind, default) =>
      @handles[name] = @real.add_field(name.name, kind, default.value())
    :drop_field(name) => {
      @real.drop_field(@handle(name))
      @dropped.push(@handle(name))
    }
    :widen_field(name, kind) => @real.widen_field(@handle(name), kind)
    :set_default(name, default) => @real.set_default(@handle(name), default.value())
    :declare_field(name, kind, default) => {
      known = @real.field(name.name)
      @handles[name] = @real.declare_field(name.name, kind, default.value())
      expect known is none or known == @handles[name]
    }
    :insert(given) => {
      row = @real.insert(@known(given).map(((name, datum)) => (@handles[name], datum.value())))
      expect Int(row) == @plain.next_id
    }
    :set(pick, name, datum) => @real.set(RowId(u32(@id(pick))), @handle(name), datum.value())
    :remove(pick) => @real.remove(RowId(u32(@id(pick))))
    :sweep(budget) => @sweep(budget)
  }
}

// A caller has no way to name a field that was never added.
fn Pair.known(self, given: [(Name, Datum)]) -> List<(Name, Datum)> {
  given.filter(((name, _)) => @handles.has(name))
}

fn Pair.step_plain(edit self, step: Step) fails Problem {
  match step {
    :add_field(name, kind, default) => @plain.add_field(name.name, kind, default)
    :drop_field(name) => @plain.drop_field(name.name)
    :widen_field(name, kind) => @plain.widen_field(name.name, kind)
    :set_default(name, default) => @plain.set_default(name.name, default)
    :declare_field(name, kind, default) => @plain.declare_field(name.name, kind, default)
    :insert(given) => @plain.insert(@known(given).map(((name, datum)) => (name.name, datum)))
    :set(pick, name, datum) => @plain.set(@id(pick), name.name, datum)
    :remove(pick) => @plain.remove(@id(pick))
    :sweep(_) => {}
  }
}

// The spec doesn't say which rows a sweep takes, so the plain table follows the real one's choice.
fn Pair.sweep(edit self, budget: u16) {
  layouts = @real.layouts().size
  old_rows = @plain.rows.count((_, row) => row.version != @plain.version)
  work = old_rows + layouts - 1
  swept = @real.sweep(budget)
  upgraded = @plain.rows.filter_map((id, row) => {
    if @real.version_of(RowId(u32(id))) != row.version { id } else { none }
  })

  for id in upgraded { @plain.restamp(id) }
  expect swept.upgraded == upgraded.size and swept.retired == layouts - @real.layouts().size
  expect swept.upgraded + swept.retired == min(Int(budget) - swept.freed, work)
  expect swept.is_done == (Int(budget) - swept.freed >= work)
  expect swept.freed <= @max_to_free
  @max_to_free = if swept.is_done { 0 } else { @max_to_free - swept.freed }
}

fn Pair.count_if_long(edit self, name: Name, datum: Datum) {
  if datum is :text(text) and text.size > 64 { @long_texts.increment(name) }
}

fn Pair.count_long_texts(edit self, step: Step) {
  match step {
    :add_field(name, _, datum) | :declare_field(name, _, datum) => @count_if_long(name, datum)
    :set_default(name, datum) | :set(_, name, datum) => @count_if_long(name, datum)
    :insert(given) => for (name, datum) in @known(given) { @count_if_long(name, datum) }
    :drop_field(name) => @max_to_free += @long_texts.swap_remove(name) else 0
    :widen_field(_, _) | :remove(_) | :sweep(_) => {}
  }
}

fn outcome(call: fn() fails Problem) -> Problem? {
  call() catch problem { return problem }
  none
}

fn Pair.step(edit self, step: Step) {
  real = outcome(() => @step_real(step))
  expect real == outcome(() => @step_plain(step))
  if real is none { @count_long_texts(step) }
}

fn Pair.compare(self) {
  expect @real.size == @plain.rows.size and @real.version() == @plain.version
  fields = @real.fields()
  expect fields.map(info => (info.name, info.kind, info.default))
    == @plain.fields.map(field => (field.name[..], field.kind, field.default.value()))

  for info in fields {
    var scanned = List<Int>()
    @real.scan(info.field, (row, value) => {
      expect value == @plain.rows[Int(row)].values[info.name].value()
      expect @real.get(row, info.field) == value
      scanned.push(Int(row))
    })

    expect scanned.sorted() == @plain.rows.keys().sorted()
  }

  for field in @dropped { expect @real.get(RowId(0), field) fails :no_such_field }
  for id in 0..=@plain.next_id {
    expect @real.version_of(RowId(u32(id))) == @plain.rows.get(id)?.version
    expect (@real.version_of(RowId(u32(id))) else 0) <= @real.version()
  }

  // Each row's layout is still there, and counts it.
  var counts = Map<Int, Int>()
  for _, row in @plain.rows { counts.increment(row.version) }
  used = @real.layouts().filter(layout => layout.rows > 0)
  expect Map.of(used, layout => (layout.version, Int(layout.rows))) == counts
}

fn Pair.finish(edit self) {
  @compare()
  @sweep(0xffff)
  @compare()
  expect @real.layouts().size == 1
}

test "any steps give the plain table's values, refusals and upgrades" (steps: List<Step>) {
  var pair = Pair {}
  for step in steps {
    pair.step(step)
    pair.compare()
  }

  pair.finish()
}

// Most generated steps are refused, so the next two tests choose ones that usually fit.

const kinds: [Kind] = [
  :bool,
  :int8,
  :int8,
  :int16,
  :int32,
  :int64,
  :text(0),
  :text(2),
  :text(3),
  :text(16),
  :text(17),
  :text(65),
  :text(300),
]

const texts: List<Text> = [
  "",
  "a",
  "é",
  "abc",
  "€",
  "é".repeat(8),
  "y".repeat(17),
  "é".repeat(32),
  "z".repeat(65),
  "x".repeat(300),
]

// An integer is at the edge of some kind, or just past it.
fn likely_datum(edit rng: random.Rng, kind: Kind) -> Datum {
  match kind {
    :bool => :bool(rng.below(2) == 0)
    :text(_) => :text(texts[rng.below(texts.size)])
    else => {
      edge = Int.max_value() >> [63, 63, 56, 48, 32, 0][rng.below(6)]
      number = edge.checked_add(rng.below(2)) else edge
      :int(if rng.below(2) == 0 { number } else { -number - 1 })
    }
  }
}

fn Pair.likely_kind(self, name: Name) -> Kind {
  @plain.fields.first_where(field => field.name == name.name)?.kind else :bool
}

fn Pair.likely_value(self, edit rng: random.Rng) -> (Name, Datum) {
  name = Name.all[rng.below(Name.all.size)]
  (name, likely_datum(edit rng, @likely_kind(name)))
}

fn Pair.likely_step(self, edit rng: random.Rng, max_budget: Int) -> Step {
  (name, datum) = @likely_value(edit rng)
  kind = kinds[rng.below(kinds.size)]
  pick = u16(rng.below(1 << 16))
  match rng.below(35) {
    0..=5 => :add_field(name, kind, likely_datum(edit rng, kind))
    6 => :drop_field(name)
    7..=10 => :widen_field(name, kind)
    11..=12 => :set_default(name, datum)
    13..=18 => :insert([(name, datum), @likely_value(edit rng)][..rng.below(3)])
    19 => :remove(pick)
    20 => :sweep(u16(rng.below(max_budget + 1)))
    21..=22 => :declare_field(name, kind, likely_datum(edit rng, kind))
    23 => :declare_field(name, @likely_kind(name), datum)
    else => :set(pick, name, datum)
  }
}

test "a long history agrees with the plain table after every step" (seed: u64) {
  var pair = Pair {}, rng = random.new(seed)
  for _ in 0..250 {
    pair.step(pair.likely_step(edit rng, 4))
    pair.compare()
  }

  pair.finish()
}

test "layouts of several pages agree with the plain table" {
  var pair = Pair {}, rng = random.new(u64(each(0..4)))
  for _ in 0..3 {
    for _ in 0..200 { pair.step(pair.likely_step(edit rng, 300)) }
    goal = pair.real.size + 2100
    while pair.real.size < goal { pair.step(:insert([pair.likely_value(edit rng)])) }
    pair.compare()
  }

  pair.finish()
}

// Takes one kind of step for a long run of ids, which is what makes a page change its layout, lose
// its residents, or empty altogether.
fn Pair.burst(edit self, edit rng: random.Rng) {
  (first, count) = (rng.below(@plain.next_id + 1), [30, 200, 512, 700][rng.below(4)])
  (name, datum) = @likely_value(edit rng)
  (kind, skipped) = (rng.below(7), [0, 1, 4][rng.below(3)])
  if kind == 0 { return @step(:sweep(u16(count))) }
  for id in first..first + count {
    if rng.below(10) < skipped { continue }
    @step(match kind {
      1..=2 => :insert([@likely_value(edit rng)][..rng.below(2)])
      3..=5 => :set(u16(id), name, datum)
      else => :remove(u16(id))
    })
  }
}

fn Pair.empty(edit self) {
  for id in @plain.rows.keys() { @step(:remove(u16(id))) }
  @finish()
}

test "runs of inserts, writes and removals agree with the plain table" {
  var pair = Pair {}, rng = random.new(u64(each(0..16)))
  for _ in 0..25 {
    if rng.below(8) == 0 { pair.empty() }
    for _ in 0..rng.below(12) { pair.step(pair.likely_step(edit rng, 4)) }
    pair.burst(edit rng)
    pair.compare()
  }

  pair.finish()
}

// Saving and loading does nothing to the plain table.
fn Pair.reload(edit self) {
  loaded = Table.load(@real.save())
  expect loaded.layouts() == @real.layouts() and loaded.fields() == @real.fields()
  @real = loaded
  @max_to_free = 0
  @compare()
}

test "a table that's saved and loaded between any steps agrees too" (steps: List<(Step, Bool)>) {
  var pair = Pair {}
  for (step, reloads) in steps {
    pair.step(step)
    if reloads { pair.reload() }
  }

  pair.finish()
}

test "a long history goes on in the same way after each load" (seed: u64) {
  var pair = Pair {}, rng = random.new(seed)
  for _ in 0..12 {
    for _ in 0..rng.below(40) { pair.step(pair.likely_step(edit rng, 4)) }
    pair.reload()
  }

  pair.finish()
}

test "pages that are full, sparse, empty or half swept are saved and loaded" {
  var pair = Pair {}, rng = random.new(u64(each(0..16)))
  for _ in 0..25 {
    if rng.below(8) == 0 { pair.empty() }
    for _ in 0..rng.below(12) { pair.step(pair.likely_step(edit rng, 4)) }
    pair.burst(edit rng)
    if rng.below(2) == 0 { pair.reload() }
  }

  pair.finish()
}

test "after any history, declaring each field as it is leaves the same saved bytes" (seed: u64) {
  var pair = Pair {}, rng = random.new(seed)
  for _ in 0..6 {
    for _ in 0..rng.below(60) { pair.step(pair.likely_step(edit rng, 4)) }
    if rng.below(2) == 0 { pair.reload() }
    before = pair.real.save()
    for field in pair.plain.fields {
      _ = pair.real.declare_field(field.name, field.kind, field.default.value())
    }

    expect pair.real.save() == before
  }
}

// Several tables, some of them copies, and every field that any of them has returned. A field is
// known by its place in `added`, so that nothing here relies on how the package tells them apart.
type Family { members: List<Member> = [Member {}], added: List<Field> = [] }
type Member { pair: Pair = Pair {}, own: Map<Name, Int> = Map() }

fn Family.step(edit self, at: Int, step: Step) {
  edit member = @members[at]
  version = member.pair.plain.version
  member.pair.step(step)
  if member.pair.plain.version == version { return }
  if step is :drop_field(name) { member.own.swap_remove(name) }
  if step is :add_field(name, _, _) | :declare_field(name, _, _) and not member.own.has(name) {
    field = member.pair.handles[name]
    expect not @added.has(field)
    member.own[name] = @added.size
    @added.push(field)
  }
}

// Tries every call that takes a field, with a value and a kind that might well suit it.
fn Pair.expect_refused(edit self, field: Field, edit rng: random.Rng) {
  (_, datum) = @likely_value(edit rng)
  (row, value) = (RowId(u32(rng.below(@plain.next_id + 1))), datum.value())
  expect @real.get(row, field) fails :no_such_field
  expect @real.get_int(row, field) fails :no_such_field
  expect @real.get_bool(row, field) fails :no_such_field
  expect @real.get_text(row, field) fails :no_such_field
  expect @real.scan(field, (_, _) => panic("a refused scan visits no row")) fails :no_such_field
  expect @real.set(row, field, value) fails :no_such_field
  expect @real.insert([(field, value)]) fails :no_such_field
  expect @real.set_default(field, value) fails :no_such_field
  expect @real.widen_field(field, kinds[rng.below(kinds.size)]) fails :no_such_field
  expect @real.drop_field(field) fails :no_such_field
}

fn Family.compare(edit self, edit rng: random.Rng) {
  for edit member in @members {
    own = member.own.values().sorted()
    for number, field in @added {
      if not own.has(number) { member.pair.expect_refused(field, edit rng) }
    }

    expect member.pair.real.fields().map(info => info.field) == own.map(number => @added[number])
    for name, number in member.own { expect member.pair.real.field(name.name) == @added[number] }
    member.pair.compare()
  }
}

test "among tables and their copies, each takes its own fields and refuses all others" (seed: u64) {
  var family = Family {}, rng = random.new(seed)
  copies_by_saving = each(false, true)
  for _ in 0..60 {
    at = rng.below(family.members.size)
    step = family.members[at].pair.likely_step(edit rng, 4)
    match rng.below(20) {
      0 => family.members.push(Member {})
      1..=2 => {
        var member = copy family.members[at]
        if copies_by_saving { member.pair.reload() }
        family.members.push(member)
      }
      3..=7 => family.step(at, step)
      // Tables that change in the same way are the easiest to confuse.
      else => for each in 0..family.members.size { family.step(each, step) }
    }

    family.compare(edit rng)
  }
}
