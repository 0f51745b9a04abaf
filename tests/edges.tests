// Odd names, the order of refusals, and tables at the edges of a text's cell or a page.

import rows { RowId, Swept, Table }
import ./helpers { row_counts }

test "names that only look alike are different fields" {
  var orders = Table.new()
  names: [Str] = ["", "tax", "Tax", "tax ", "\u{e9}", "e\u{301}"]
  for at, name in names { _ = orders.add_field(name, :int8, :int(at + 1)) }
  row = orders.insert([])

  loaded = Table.load(orders.save())
  expect loaded.version() == 7 and loaded.field("TAX") is none
  for at, name in names { expect loaded.get_int(row, try loaded.field(name)) == at + 1 }
  expect orders.add_field("", :int8, :int(1)) fails :name_in_use
}

test "a call with two faults is refused for the first" {
  var orders = Table.new()
  cents = orders.add_field("cents", :int8, :int(0))
  gift = orders.add_field("gift", :bool, :bool(false))
  row = orders.insert([])
  orders.remove(row)
  orders.drop_field(gift)

  expect orders.get(row, gift) fails :no_such_field
  expect orders.get_bool(row, cents) fails :no_such_row
  expect orders.set(row, cents, :int(300)) fails :no_such_row
  expect orders.add_field("cents", :int8, :int(300)) fails :name_in_use
  expect orders.insert([(cents, :int(300)), (gift, :bool(true))]) fails :does_not_fit
  expect orders.insert([(gift, :bool(true)), (cents, :int(300))]) fails :no_such_field
}

test "an insert that gives a field twice checks both values, and stores the last" {
  var orders = Table.new()
  cents = orders.add_field("cents", :int8, :int(0))
  expect orders.insert([(cents, :int(300)), (cents, :int(5))]) fails :does_not_fit
  expect orders.insert([(cents, :int(7)), (cents, :int(5))]) == RowId(0)
  expect orders.get_int(RowId(0), cents) == 5
}

test "a text grows from no room, to all that a row holds, to being stored apart" {
  var orders = Table.new()
  code = orders.add_field("code", :text(0), :text(""))
  var ids: List<RowId> = [orders.insert([])]
  orders.widen_field(code, :text(16))
  for _ in 0..2 { ids.push(orders.insert([])) }
  orders.widen_field(code, :text(17))
  texts: List<Text> = ["", "\u{e9}".repeat(8), "\u{e9}".repeat(8) + "x"]
  for at, row in ids { orders.set(row, code, :text(texts[at])) }
  expect orders.set(ids[0], code, :text("\u{e9}".repeat(9))) fails :does_not_fit

  var loaded = Table.load(orders.save())
  expect ids.map(row => loaded.version_of(row)) == [2, 3, 4]
  expect loaded.sweep(10) == Swept { upgraded: 2, retired: 2, freed: 0, is_done: true }
  for at, row in ids { expect loaded.get_text(row, code) == texts[at] }
}

test "an emptied table keeps its old layouts until they're swept, and then leaves none behind" {
  var orders = Table.new()
  row = orders.insert([])
  _ = orders.add_field("a", :bool, :bool(false))
  orders.remove(row)
  _ = orders.add_field("b", :bool, :bool(false))
  expect row_counts(orders) == [(1, 0), (2, 0), (3, 0)]
  expect orders.sweep(2) == Swept { upgraded: 0, retired: 2, is_done: true }
  _ = orders.add_field("c", :bool, :bool(false))
  expect row_counts(orders) == [(4, 0)]

  var loaded = Table.load(orders.save())
  expect loaded.insert([]) == RowId(1) and loaded.version_of(RowId(1)) == 4
}

test "pages on each side of a quarter full are swept a row at a time, with a load before each" {
  var orders = Table.new()
  cents = orders.add_field("cents", :int16, :int(0))
  for id in 0..1537 { _ = orders.insert([(cents, :int(id))]) }
  for id in u32(127)..=511 { orders.remove(RowId(id)) }
  for id in u32(640)..=1023 { orders.remove(RowId(id)) }
  gift = orders.add_field("gift", :bool, :bool(false))
  for id in u32(1024)..=1423 { orders.set(RowId(id), gift, :bool(true)) }
  expect row_counts(orders) == [(2, 368), (3, 400)]

  for sweeps in 1..=369 {
    orders = Table.load(orders.save())
    expect orders.sweep(1).is_done == (sweeps == 369)
  }

  var total = 0, gifts = 0
  orders.scan(cents, (_, value) => if value is :int(number) { total += number })
  orders.scan(gift, (_, value) => if value == :bool(true) { gifts += 1 })
  expect row_counts(orders) == [(3, 768)] and total == 738_305 and gifts == 400
  expect orders.insert([]) == RowId(1537)
}
