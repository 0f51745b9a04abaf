// What each call does, on a small table.

import rows { FieldInfo, Problem, RowId, Swept, Value }
import ./helpers { Shop, full_shop, row_counts, shop, values }

test "a row has the values that it was given, and defaults for the rest" {
  Shop { orders, total, coupon, first, second } = shop()
  expect orders.get(first, total) == :int(-1200) and orders.get(first, coupon) == :text("SPRING")
  expect orders.get(second, total) == :int(75) and orders.get(second, coupon) == :text("none")
  expect orders.field("total") == total and orders.field("tax") is none
  expect orders.size == 2 and row_counts(orders) == [(3, 2)]
  expect orders.get(RowId(2), total) fails :no_such_row
}

test "an insert with one bad value adds nothing" {
  var s = shop()
  expect s.orders.insert([(s.total, :int(1)), (s.coupon, :text("TOOLONG"))]) fails :does_not_fit
  expect s.orders.insert([(s.total, :text("1"))]) fails :does_not_fit
  expect s.orders.size == 2 and s.orders.insert([]) == RowId(2)
}

test "adding a field leaves the old rows in their own layout" {
  var s = shop()
  gift = s.orders.add_field("gift", :bool, :bool(true))
  third = s.orders.insert([(gift, :bool(false))])
  expect s.orders.get_bool(s.first, gift) and not s.orders.get_bool(third, gift)
  expect s.orders.get(s.first, s.total) == :int(-1200)
  expect s.orders.version_of(s.first) == 3 and s.orders.version_of(third) == 4
  expect s.orders.version() == 4 and row_counts(s.orders) == [(3, 2), (4, 1)]
}

test "an old row shows the default that the field was added with" {
  var s = shop()
  tax = s.orders.add_field("tax", :int8, :int(19))
  before = s.orders.insert([])
  s.orders.set_default(tax, :int(21))
  after = s.orders.insert([])
  expect [s.first, before, after].map(row => s.orders.get_int(row, tax)) == [19, 19, 21]
}

test "a field that's dropped and added again has none of its old values" {
  var s = shop()
  s.orders.drop_field(s.coupon)
  expect s.orders.field("coupon") is none
  again = s.orders.add_field("coupon", :text(6), :text(""))
  expect s.orders.get_text(s.first, again) == ""
  expect s.orders.get(s.first, s.coupon) fails :no_such_field
  expect s.orders.insert([(s.coupon, :text("X"))]) fails :no_such_field
  expect s.orders.scan(s.coupon, (_, _) => {}) fails Problem.no_such_field
}

test "a widened field keeps its narrow values, and takes wide ones" {
  var s = shop()
  expect s.orders.insert([(s.total, :int(1 << 40))]) fails :does_not_fit
  s.orders.widen_field(s.total, :int64)
  third = s.orders.insert([(s.total, :int(1 << 40))])
  expect s.orders.get_int(s.first, s.total) == -1200 and s.orders.get_int(third, s.total) == 1 << 40
  expect s.orders.fields() == [
    FieldInfo { field: s.total, name: "total", kind: :int64, default: :int(0) },
    FieldInfo { field: s.coupon, name: "coupon", kind: :text(6), default: :text("none") },
  ]
}

test "a value isn't read as another kind" {
  s = shop()
  expect s.orders.get_int(s.first, s.coupon) fails :wrong_kind
  expect s.orders.get_bool(s.first, s.total) fails :wrong_kind
  expect s.orders.get_text(s.first, s.total) fails :wrong_kind
}

test "a write that the row's own layout can show doesn't upgrade it" {
  var s = shop()
  s.orders.widen_field(s.total, :int64)
  s.orders.widen_field(s.coupon, :text(20))
  tax = s.orders.add_field("tax", :int8, :int(19))
  s.orders.set_default(tax, :int(21))
  s.orders.set(s.first, s.total, :int(32_767))
  s.orders.set(s.first, s.coupon, :text("WINTER"))
  s.orders.set(s.first, tax, :int(19))
  expect s.orders.version_of(s.first) == 3
  expect values(s.orders, s.first) == [:int(32_767), :text("WINTER"), :int(19)]
}

test "any other write upgrades just that row, straight to the current layout" {
  var s = shop()
  s.orders.widen_field(s.total, :int64)
  s.orders.widen_field(s.coupon, :text(20))
  tax = s.orders.add_field("tax", :int8, :int(19))
  s.orders.set_default(tax, :int(21))
  var expected: List<Value> = [:int(-1200), :text("SPRING"), :int(19)]
  (at, value) = each((0, Value.int(32_768)), (1, Value.text("AUTUMN7")), (2, Value.int(21)))
  s.orders.set(s.first, [s.total, s.coupon, tax][at], value)
  expected[at] = value
  expect values(s.orders, s.first) == expected
  expect values(s.orders, s.second) == [:int(75), :text("none"), :int(19)]
  expect s.orders.version_of(s.first) == 6 and s.orders.version_of(s.second) == 3
}

test "a write that's refused doesn't upgrade the row" {
  var s = shop()
  tax = s.orders.add_field("tax", :int8, :int(19))
  expect s.orders.set(s.first, tax, :int(128)) fails :does_not_fit
  expect s.orders.set(s.first, s.total, :bool(true)) fails :does_not_fit
  expect s.orders.set(RowId(2), tax, :int(19)) fails :no_such_row
  expect s.orders.version_of(s.first) == 3
}

test "upgrading doesn't carry a dropped field's value into its namesake" {
  var s = shop()
  s.orders.drop_field(s.coupon)
  _ = s.orders.add_field("coupon", :text(6), :text(""))
  gift = s.orders.add_field("gift", :bool, :bool(false))
  s.orders.set(s.first, gift, :bool(true))
  expect values(s.orders, s.first) == [:int(-1200), :text(""), :bool(true)]
}

test "a text that was read from one row can be written to another" {
  var s = shop()
  s.orders.set(s.second, s.coupon, :text(copy s.orders.get_text(s.first, s.coupon)))
  expect s.orders.get_text(s.second, s.coupon) == "SPRING"
}

test "a sweep stops at its budget, and retires a layout only after its last row" {
  var s = shop()
  tax = s.orders.add_field("tax", :int8, :int(19))
  s.orders.set_default(tax, :int(21))
  expect s.orders.sweep(0) == Swept { upgraded: 0, retired: 0, is_done: false }
  expect s.orders.sweep(1) == Swept { upgraded: 1, retired: 0, is_done: false }
  expect row_counts(s.orders) == [(3, 1), (4, 1)]
  expect s.orders.sweep(9) == Swept { upgraded: 1, retired: 1, is_done: true }
  expect row_counts(s.orders) == [(4, 2)]
  expect s.orders.sweep(9) == Swept { upgraded: 0, retired: 0, is_done: true }
  expect values(s.orders, s.first) == [:int(-1200), :text("SPRING"), :int(19)]
  expect values(s.orders, s.second) == [:int(75), :text("none"), :int(19)]
}

test "the fields can change in the middle of a sweep" {
  var s = shop()
  s.orders.widen_field(s.total, :int32)
  _ = s.orders.sweep(1)
  s.orders.drop_field(s.coupon)
  s.orders.widen_field(s.total, :int64)
  expect row_counts(s.orders) == [(3, 1), (4, 1), (5, 0), (6, 0)]
  expect s.orders.sweep(5) == Swept { upgraded: 2, retired: 3, is_done: true }
  expect values(s.orders, s.first) == [:int(-1200)] and values(s.orders, s.second) == [:int(75)]
}

test "a table can lose all of its fields and keep its rows" {
  var s = shop()
  s.orders.drop_field(s.total)
  s.orders.drop_field(s.coupon)
  expect s.orders.sweep(9).is_done
  total = s.orders.add_field("total", :int16, :int(7))
  expect s.orders.size == 2 and s.orders.get_int(s.first, total) == 7
}

test "a removed row is gone for good, and no longer keeps its layout" {
  var s = shop()
  s.orders.widen_field(s.total, :int32)
  s.orders.remove(s.first)
  expect not s.orders.has(s.first) and s.orders.version_of(s.first) is none
  expect s.orders.get(s.first, s.total) fails :no_such_row
  expect s.orders.remove(s.first) fails :no_such_row
  expect s.orders.size == 1 and s.orders.get_int(s.second, s.total) == 75
  s.orders.remove(s.second)
  expect s.orders.sweep(9) == Swept { upgraded: 0, retired: 1, is_done: true }
  expect s.orders.insert([]) == RowId(2)
}

data TooHigh { row: RowId }

test "a scan sees the rows of every layout, and stops when its visitor fails" {
  var s = shop()
  tax = s.orders.add_field("tax", :int8, :int(19))
  s.orders.set(s.second, tax, :int(25))
  var seen = List<(Int, Int)>()
  s.orders.scan(tax, (row, value) => if value is :int(rate) { seen.push((Int(row), rate)) })
  expect seen.sorted() == [(0, 19), (1, 25)]
  expect s.orders.scan(tax, (row, value) => if value == :int(25) {
    fail TooHigh { row }
  }) fails TooHigh { row: RowId(1) }
}

test "removing a row doesn't take a dropped field's text for its successor's" {
  var s = shop()
  note = s.orders.add_field("note", :text(60), :text(""))
  noted = s.orders.insert([(note, :text("ring twice"))])
  s.orders.drop_field(note)
  city = s.orders.add_field("city", :text(24), :text(""))
  s.orders.set(s.first, city, :text("Düsseldorf"))
  s.orders.remove(noted)
  s.orders.set(s.second, city, :text("Göteborg"))
  expect s.orders.get_text(s.first, city) == "Düsseldorf"
}

test "a scan stops in the middle of a page when its visitor fails" {
  s = full_shop()
  var visits = 0
  expect s.orders.scan(s.total, (row, _) => {
    visits += 1
    if visits == 100 { fail TooHigh { row } }
  }) fails TooHigh { .. }

  expect visits == 100
}
