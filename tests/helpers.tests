// Helpers that several files of tests share.

import rows { Field, RowId, Table, Value }

pub data Shop { orders: Table, total: Field, coupon: Field, first: RowId, second: RowId }

// A table at version 3, with two orders.
pub fn shop() -> Shop {
  var orders = Table.new()
  total = orders.add_field("total", :int16, :int(0))
  coupon = orders.add_field("coupon", :text(6), :text("none"))
  first = orders.insert([(total, :int(-1200)), (coupon, :text("SPRING"))])
  second = orders.insert([(total, :int(75))])
  Shop { orders, total, coupon, first, second }
}

// Two full pages of orders, whose totals are their ids.
pub fn full_shop() -> Shop {
  var s = shop()
  for row in [s.first, s.second] { s.orders.set(row, s.total, :int(Int(row))) }
  for id in 2..1024 { _ = s.orders.insert([(s.total, :int(id))]) }
  s
}

pub fn values(orders: Table, row: RowId) -> List<Value> {
  orders.fields().map(info => orders.get(row, info.field))
}

// Lists each layout's version, with its number of rows.
pub fn row_counts(orders: Table) -> List<(Int, Int)> {
  orders.layouts().map(used => (used.version, Int(used.rows)))
}
