import random
import ./ids { rows_per_page }
import ./store { use_up_ids }
import ./slots { long_count, stored_count }
import ./tests/helpers { row_counts }

type Shop { orders: Table, total: Field, coupon: Field, first: RowId, second: RowId }

// A table at version 3, with two orders.
fn shop() -> Shop {
  var orders = Table.new()
  total = orders.add_field("total", :int16, :int(0))
  coupon = orders.add_field("coupon", :text(6), :text("none"))
  first = orders.insert([(total, :int(-1200)), (coupon, :text("SPRING"))])
  second = orders.insert([(total, :int(75))])
  Shop { orders, total, coupon, first, second }
}

fn values(orders: Table, row: RowId) -> List<Value> {
  orders.fields().map(info => orders.get(row, info.field))
}

test "a row has the values that it was given, and defaults for the rest" {
  Shop { orders, total, coupon, first, second } = shop()
  expect orders.get(first, total) == :int(-1200) and orders.get(first, coupon) == :text("SPRING")
  expect orders.get(second, total) == :int(75) and orders.get(second, coupon) == :text("none")
  expect orders.field("total") == total and orders.field("tax") is none
  expect orders.size == 2 and row_counts(orders) == [(3, 2)]
  expect orders.get(RowId(2), total) fails :no_such_row
}

test "an insert with one bad value adds nothing" {
  var s = shop()
  expect s.orders.insert([(s.total, :int(1)), (s.coupon, :text("TOOLONG"))]) fails :does_not_fit
  expect s.orders.insert([(s.total, :text("1"))]) fails :does_not_fit
  expect s.orders.size == 2 and s.orders.insert([]) == RowId(2)
}

test "adding a field leaves the old rows in their own layout" {
  var s = shop()
  gift = s.orders.add_field("gift", :bool, :bool(true))
  third = s.orders.insert([(gift, :bool(false))])
  expect s.orders.get_bool(s.first, gift) and not s.orders.get_bool(third, gift)
  expect s.orders.get(s.first, s.total) == :int(-1200)
  expect s.orders.version_of(s.first) == 3 and s.orders.version_of(third) == 4
  expect s.orders.version() == 4 and row_counts(s.orders) == [(3, 2), (4, 1)]
}

test "an old row shows the default that the field was added with" {
  var s = shop()
  tax = s.orders.add_field("tax", :int8, :int(19))
  before = s.orders.insert([])
  s.orders.set_default(tax, :int(21))
  after = s.orders.insert([])
  expect [s.first, before, after].map(row => s.orders.get_int(row, tax)) == [19, 19, 21]
}

test "a field that's dropped and added again has none of its old values" {
  var s = shop()
  s.orders.drop_field(s.coupon)
  expect s.orders.field("coupon") is none
  again = s.orders.add_field("coupon", :text(6), :text(""))
  expect s.orders.get_text(s.first, again) == ""
  expect s.orders.get(s.first, s.coupon) fails :no_such_field
  expect s.orders.insert([(s.coupon, :text("X"))]) fails :no_such_field
  expect s.orders.scan(s.coupon, (_, _) => {}) fails Problem.no_such_field
}

test "a widened field keeps its narrow values, and takes wide ones" {
  var s = shop()
  expect s.orders.insert([(s.total, :int(1 << 40))]) fails :does_not_fit
  s.orders.widen_field(s.total, :int64)
  third = s.orders.insert([(s.total, :int(1 << 40))])
  expect s.orders.get_int(s.first, s.total) == -1200 and s.orders.get_int(third, s.total) == 1 << 40
  expect s.orders.fields() == [
    FieldInfo { field: s.total, name: "total", kind: :int64, default: :int(0) },
    FieldInfo { field: s.coupon, name: "coupon", kind: :text(6), default: :text("none") },
  ]
}

test "a value isn't read as another kind" {
  s = shop()
  expect s.orders.get_int(s.first, s.coupon) fails :wrong_kind
  expect s.orders.get_bool(s.first, s.total) fails :wrong_kind
  expect s.orders.get_text(s.first, s.total) fails :wrong_kind
}

test "a write that the row's own layout can show doesn't upgrade it" {
  var s = shop()
  s.orders.widen_field(s.total, :int64)
  s.orders.widen_field(s.coupon, :text(20))
  tax = s.orders.add_field("tax", :int8, :int(19))
  s.orders.set_default(tax, :int(21))
  s.orders.set(s.first, s.total, :int(32_767))
  s.orders.set(s.first, s.coupon, :text("WINTER"))
  s.orders.set(s.first, tax, :int(19))
  expect s.orders.version_of(s.first) == 3
  expect values(s.orders, s.first) == [:int(32_767), :text("WINTER"), :int(19)]
}

test "any other write upgrades just that row, straight to the current layout" {
  var s = shop()
  s.orders.widen_field(s.total, :int64)
  s.orders.widen_field(s.coupon, :text(20))
  tax = s.orders.add_field("tax", :int8, :int(19))
  s.orders.set_default(tax, :int(21))
  var expected: List<Value> = [:int(-1200), :text("SPRING"), :int(19)]
  (at, value) = each((0, Value.int(32_768)), (1, Value.text("AUTUMN7")), (2, Value.int(21)))
  s.orders.set(s.first, [s.total, s.coupon, tax][at], value)
  expected[at] = value
  expect values(s.orders, s.first) == expected
  expect values(s.orders, s.second) == [:int(75), :text("none"), :int(19)]
  expect s.orders.version_of(s.first) == 6 and s.orders.version_of(s.second) == 3
}

test "a write that's refused doesn't upgrade the row" {
  var s = shop()
  tax = s.orders.add_field("tax", :int8, :int(19))
  expect s.orders.set(s.first, tax, :int(128)) fails :does_not_fit
  expect s.orders.set(s.first, s.total, :bool(true)) fails :does_not_fit
  expect s.orders.set(RowId(2), tax, :int(19)) fails :no_such_row
  expect s.orders.version_of(s.first) == 3
}

test "upgrading doesn't carry a dropped field's value into its namesake" {
  var s = shop()
  s.orders.drop_field(s.coupon)
  _ = s.orders.add_field("coupon", :text(6), :text(""))
  gift = s.orders.add_field("gift", :bool, :bool(false))
  s.orders.set(s.first, gift, :bool(true))
  expect values(s.orders, s.first) == [:int(-1200), :text(""), :bool(true)]
}

test "a text that was read from one row can be written to another" {
  var s = shop()
  s.orders.set(s.second, s.coupon, :text(copy s.orders.get_text(s.first, s.coupon)))
  expect s.orders.get_text(s.second, s.coupon) == "SPRING"
}

test "a sweep stops at its budget, and retires a layout only after its last row" {
  var s = shop()
  tax = s.orders.add_field("tax", :int8, :int(19))
  s.orders.set_default(tax, :int(21))
  expect s.orders.sweep(0) == Swept { upgraded: 0, retired: 0, is_done: false }
  expect s.orders.sweep(1) == Swept { upgraded: 1, retired: 0, is_done: false }
  expect row_counts(s.orders) == [(3, 1), (4, 1)]
  expect s.orders.sweep(9) == Swept { upgraded: 1, retired: 1, is_done: true }
  expect row_counts(s.orders) == [(4, 2)]
  expect s.orders.sweep(9) == Swept { upgraded: 0, retired: 0, is_done: true }
  expect values(s.orders, s.first) == [:int(-1200), :text("SPRING"), :int(19)]
  expect values(s.orders, s.second) == [:int(75), :text("none"), :int(19)]
}

test "the fields can change in the middle of a sweep" {
  var s = shop()
  s.orders.widen_field(s.total, :int32)
  _ = s.orders.sweep(1)
  s.orders.drop_field(s.coupon)
  s.orders.widen_field(s.total, :int64)
  expect row_counts(s.orders) == [(3, 1), (4, 1), (5, 0), (6, 0)]
  expect s.orders.sweep(5) == Swept { upgraded: 2, retired: 3, is_done: true }
  expect values(s.orders, s.first) == [:int(-1200)] and values(s.orders, s.second) == [:int(75)]
}

test "a table can lose all of its fields and keep its rows" {
  var s = shop()
  s.orders.drop_field(s.total)
  s.orders.drop_field(s.coupon)
  expect s.orders.sweep(9).is_done
  total = s.orders.add_field("total", :int16, :int(7))
  expect s.orders.size == 2 and s.orders.get_int(s.first, total) == 7
}

test "a removed row is gone for good, and no longer keeps its layout" {
  var s = shop()
  s.orders.widen_field(s.total, :int32)
  s.orders.remove(s.first)
  expect not s.orders.has(s.first) and s.orders.version_of(s.first) is none
  expect s.orders.get(s.first, s.total) fails :no_such_row
  expect s.orders.remove(s.first) fails :no_such_row
  expect s.orders.size == 1 and s.orders.get_int(s.second, s.total) == 75
  s.orders.remove(s.second)
  expect s.orders.sweep(9) == Swept { upgraded: 0, retired: 1, is_done: true }
  expect s.orders.insert([]) == RowId(2)
}

data TooHigh { row: RowId }

test "a scan sees the rows of every layout, and stops when its visitor fails" {
  var s = shop()
  tax = s.orders.add_field("tax", :int8, :int(19))
  s.orders.set(s.second, tax, :int(25))
  var seen = List<(Int, Int)>()
  s.orders.scan(tax, (row, value) => if value is :int(rate) { seen.push((Int(row), rate)) })
  expect seen.sorted() == [(0, 19), (1, 25)]
  expect s.orders.scan(tax, (row, value) => if value == :int(25) {
    fail TooHigh { row }
  }) fails TooHigh { row: RowId(1) }
}

test "removing a row doesn't take a dropped field's text for its successor's" {
  var s = shop()
  note = s.orders.add_field("note", :text(60), :text(""))
  noted = s.orders.insert([(note, :text("ring twice"))])
  s.orders.drop_field(note)
  city = s.orders.add_field("city", :text(24), :text(""))
  s.orders.set(s.first, city, :text("Düsseldorf"))
  s.orders.remove(noted)
  s.orders.set(s.second, city, :text("Göteborg"))
  expect s.orders.get_text(s.first, city) == "Düsseldorf"
}

test "a text is stored only while a row or a default has it" {
  var s = shop()
  filler = "x".repeat(each(0, 70))
  s.orders.widen_field(s.coupon, :text(80))
  _ = s.orders.sweep(9)
  s.orders.set_default(s.coupon, :text("early{filler}"))
  early = s.orders.insert([])
  twice = s.orders.insert([(s.coupon, :text("once{filler}")), (s.coupon, :text("twice{filler}"))])
  s.orders.set_default(s.coupon, :text("late{filler}"))
  s.orders.set(s.first, s.coupon, :text("written{filler}"))
  expect s.orders.get_text(early, s.coupon) == "early{filler}"
  expect stored_count(s.orders.texts[s.coupon.column].slots) == 4 + 2  // Rows, and defaults.
  for row in [s.first, s.second, early, twice] { s.orders.remove(row) }
  expect stored_count(s.orders.texts[s.coupon.column].slots) == 2
}

test "removing a stray gives up its texts, in the current layout or an older one" {
  var s = shop()
  note = s.orders.add_field("note", :text(80), :text(""))
  s.orders.set(s.first, note, :text("x".repeat(each(10, 70))))
  if each(false, true) { s.orders.widen_field(s.total, :int32) }
  expect s.orders.store.pages.is_stray(u32(s.first))
    and stored_count(s.orders.texts[note.column].slots) == 1
  s.orders.remove(s.first)
  expect stored_count(s.orders.texts[note.column].slots) == 0
}

fn dropped_count(orders: Table) -> Int {
  orders.store.older
    .map(own => if own.dropped_texts is some(texts) { long_count(texts.value) } else { 0 })
    .sum()
}

test "a sweep frees no more of a dropped field's long texts than its budget allows" {
  var s = shop()
  note = s.orders.add_field("note", :text(80), :text(""))
  for id in 0..100 { _ = s.orders.insert([(note, :text(id.zero_pad(80)))]) }
  s.orders.drop_field(note)
  expect dropped_count(s.orders) == 100
  budget: Size = each(1, 7, 500)
  var is_done = false
  while not is_done {
    before = dropped_count(s.orders)
    swept = s.orders.sweep(budget)
    expect swept.freed == before - dropped_count(s.orders)
    expect swept.upgraded + swept.retired + swept.freed <= budget
    is_done = swept.is_done
  }

  expect dropped_count(s.orders) == 0
}

test "a dropped field's long texts go as the sweep counts them, and none is left to its last call" {
  var orders = Table.new()
  note = orders.add_field("note", :text(65_535), :text(""))
  for id in 0..200 {
    _ = orders.insert([(note, :text("{id}".pad_end(65_535, 'x')))])
  }

  orders.drop_field(note)
  expect orders.sweep(200) == Swept { upgraded: 200, retired: 0, freed: 0, is_done: false }
  for stored in [150, 100, 50, 0] {
    expect orders.sweep(50) == Swept { upgraded: 0, retired: 0, freed: 50, is_done: false }
    expect dropped_count(orders) == stored
  }

  expect orders.sweep(50) == Swept { upgraded: 0, retired: 1, freed: 0, is_done: true }
}

test "a drop leaves the room of long texts to the sweep, even if the table has been emptied" {
  var orders = Table.new()
  note = orders.add_field("note", :text(80), :text(""))
  ids = List.filled_by(5, id => orders.insert([(note, :text(id.zero_pad(80)))]))
  for row in ids { orders.remove(row) }
  orders.drop_field(note)
  expect orders.sweep(3) == Swept { upgraded: 0, retired: 0, freed: 3, is_done: false }
  expect orders.sweep(3) == Swept { upgraded: 0, retired: 1, freed: 2, is_done: true }
}

test "a table that has used every id refuses an insert, and stores nothing of it" {
  var s = shop()
  note = s.orders.add_field("note", :text(80), :text(""))
  use_up_ids(edit s.orders.store)
  expect s.orders.insert([(note, :text("ring twice"))]) fails :out_of_ids
  expect s.orders.size == 2 and row_counts(s.orders) == [(3, 2), (4, 0)]
  expect stored_count(s.orders.texts[note.column].slots) == 0
  expect values(s.orders, s.first) == [:int(-1200), :text("SPRING"), :text("")]
}

test "a table that has used every version refuses just the declarations that need another" {
  fields = try Schema.of(0xffff_fffe, [])
  stored = Store.new(fields)
  var orders = Table {
    templates: Templates.of(fields, stored.current.plan, []),
    schema: fields,
    store: stored,
    texts: [],
    size: 0,
  }

  tax = orders.declare_field("tax", :int8, :int(19))
  before = orders.save()
  expect orders.declare_field(each("tax", "tip"), :int16, :int(21)) fails :out_of_versions
  expect orders.save() == before
  expect orders.declare_field("tax", :int8, :int(19)) == tax and orders.save() == before
  expect orders.declare_field("tax", :int8, :int(21)) == tax
  expect orders.fields()[0].default == :int(21)
}

// Two full pages of orders, whose totals are their ids.
fn full_shop() -> Shop {
  var s = shop()
  for row in [s.first, s.second] { s.orders.set(row, s.total, :int(Int(row))) }
  for id in 2..2 * rows_per_page { _ = s.orders.insert([(s.total, :int(id))]) }
  s
}

fn check_totals(s: Shop) {
  var count = 0
  s.orders.scan(s.total, (row, value) => {
    expect value == :int(Int(row)) and s.orders.get(row, s.total) == value
    count += 1
  })

  expect count == s.orders.size
}

test "rows are back at home after writes and sweeps of any size have upgraded them" {
  var s = full_shop()
  gift = s.orders.add_field("gift", :bool, :bool(false))
  (step, budget) = each((1, 1), (9, 1), (9, 100), (9, 5000))
  for id in 0..s.orders.size by step { s.orders.set(RowId(u32(id)), gift, :bool(true)) }
  while not s.orders.sweep(budget).is_done {}
  check_totals(s)
  expect s.orders.store.current.strays.size == 0
}

test "a page gives its memory back as its rows are removed" {
  var s = full_shop()
  for id in u32(1)..rows_per_page { s.orders.remove(RowId(id)) }
  check_totals(s)
  expect s.orders.store.pages.plan(0).version == 0 and s.orders.version_of(s.first) == 3
  s.orders.remove(s.first)
  check_totals(s)
  expect s.orders.store.pages.homes(0).bytes.is_empty() and s.orders.store.current.strays.size == 0
}

test "a table that's emptied and then changed can fill the rest of its page" {
  var s = shop()
  for row in [s.first, s.second] { s.orders.remove(row) }
  s.orders.drop_field(s.coupon)
  expect row_counts(s.orders) == [(4, 0)]
  for id in 2..2 * rows_per_page { _ = s.orders.insert([(s.total, :int(id))]) }
  check_totals(s)
}

test "a scan stops in the middle of a page when its visitor fails" {
  s = full_shop()
  var visits = 0
  expect s.orders.scan(s.total, (row, _) => {
    visits += 1
    if visits == 100 { fail TooHigh { row } }
  }) fails TooHigh { .. }

  expect visits == 100
}

fn page_versions(orders: Table) -> List<u32> {
  List.filled_by(orders.store.pages.count(), number => orders.store.pages.plan(u32(number)).version)
}

// A sweep may rewrite only a few pages for its budget.
fn checked_sweep(edit orders: Table, budget: Size) -> Swept {
  before = page_versions(orders)
  swept = orders.sweep(budget)
  after = page_versions(orders)
  rewritten = List.filled_by(after.size, at => after[at] != before[at]).count(is_new => is_new)
  expect rewritten <= 2 + budget / 128
  swept
}

type Leaving = removed_at_once | removed_later | upgraded

// A sweep pays for a page by its residents, so it could rewrite any number of empty ones for free.
test "a sweep's budget bounds the pages that it rewrites, however their rows have left" {
  (leaving, staying) = (each(Leaving.all), each(0, 1, 127, 128))
  budget: Size = each(1, 300)
  var orders = Table.new()
  for id in 0..12 * rows_per_page {
    row = orders.insert([])
    if leaving is :removed_at_once and id % rows_per_page < rows_per_page - staying {
      orders.remove(row)
    }
  }

  gift = orders.add_field("gift", :bool, :bool(false))
  for id in u32(0)..12 * rows_per_page {
    if id % rows_per_page >= rows_per_page - staying { continue }
    if leaving is :removed_later { orders.remove(RowId(id)) }
    if leaving is :upgraded { orders.set(RowId(id), gift, :bool(true)) }
  }

  while not checked_sweep(edit orders, budget).is_done {}
}

// Every id, in order, shuffled, or going round the pages so that they all fill up together.
fn drawn_order(pages: Int, edit rng: random.Rng) -> List<RowId> {
  var all = List.filled_by(pages * rows_per_page, id => RowId(u32(id)))
  match rng.below(3) {
    0 => rng.shuffle(edit all)
    1 => all.sort_by(row => slot_of(u32(row)))
    else => {}
  }

  all
}

test "however rows were written, a finished sweep has brought them all home within its budget" {
  var orders = Table.new(), rng = random.new(u64(each(0..60)))
  all = drawn_order(8, edit rng)
  for _ in all { _ = orders.insert([]) }
  kept = [rows_per_page, rows_per_page * 3 / 4][rng.below(2)]
  for row in all.filter(each => slot_of(u32(each)) >= kept) { orders.remove(row) }

  versions = [2, 3, 4, 20][rng.below(4)]
  turns = all.filter(row => orders.has(row)).map(row => (row, rng.below(versions)))
  for turn in 0..versions {
    flag = orders.add_field("flag {turn}", :bool, :bool(false))
    for (row, own_turn) in turns {
      if own_turn == turn { orders.set(row, flag, :bool(true)) }
      if rng.below(3000) == 0 { _ = checked_sweep(edit orders, rng.below(300)) }
    }

    if rng.below(4) == 0 { orders = Table.load(orders.save()) }
  }

  budget = [1, 100, 1000][rng.below(3)]
  while not checked_sweep(edit orders, budget).is_done {}
  expect orders.store.current.strays.size == 0
  flags = orders.fields()
  for (row, turn) in turns { expect orders.get_bool(row, flags[turn].field) }
}

test "texts that were shared are shared after loading, and go with their last row" {
  var orders = Table.new()
  texts = ["a", "b", "c"].map(letter => letter.repeat(80))
  note = orders.add_field("note", :text(80), :text(texts[0]))
  var inserted = List.filled_by(3, _ => orders.insert([]))
  for text in texts[1..] {
    orders.set_default(note, :text(text))
    for _ in 0..3 { inserted.push(orders.insert([])) }
  }

  var loaded = Table.load(orders.save())
  expect stored_count(loaded.texts[note.column].slots) == 3
  for at, row in inserted {
    expect loaded.get_text(row, note) == texts[at / 3]
    loaded.remove(row)
  }

  expect stored_count(loaded.texts[note.column].slots) == 2  // These are the defaults.
}
