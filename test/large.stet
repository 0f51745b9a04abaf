// Takes a table far in each direction: many rows, many versions, many fields and the widest texts.

import rows { RowId, Table }
import ./support/checks { Wrong, verify }

// Checks a table, and the one that's loaded from it, each before and after it's swept.
fn check_both(take orders: Table, check: fn(Table) fails Wrong | rows.Problem) {
  loaded = Table.load(orders.save())
  verify(loaded.layouts() == orders.layouts(), "the layouts are loaded")
  var both = [orders, loaded]
  for edit each in both {
    check(each)
    while not each.sweep(1000).is_done {}
    verify(each.layouts().size == 1, "one layout is left")
    check(each)
  }
}

// Each of `versions` layouts has its own rows, and its own field named "batch".
fn rows_in_many_versions(versions: Int, rows_in_each: Int) {
  var orders = Table.new()
  number = orders.add_field("number", :int32, :int(0))
  var batch = orders.add_field("batch", :int32, :int(0))
  for version in 0..versions {
    for _ in 0..rows_in_each {
      _ = orders.insert([(number, :int(-orders.size)), (batch, :int(version))])
    }

    orders.drop_field(batch)
    batch = orders.add_field("batch", :int32, :int(-1))
  }

  orders.widen_field(number, :int64)
  orders.set_default(batch, :int(-2))
  verify(orders.declare_field("batch", :int64, :int(1 << 40)) == batch, "a field is declared")
  check_both(orders, checked => {
    for id in 0..versions * rows_in_each {
      row = RowId(u32(id))
      verify(checked.get_int(row, number) == -id, "a row keeps its number")
      verify(checked.get_int(row, batch) == -1, "a row shows the last batch's first default")
    }
  })
}

// Each row is older than one more field than the next row is.
fn many_fields(count: Int, kind: rows.Kind, filler: Str) {
  var orders = Table.new()
  for at in 0..count {
    field = orders.add_field("note {at}", kind, :text("first"))
    orders.set_default(field, :text(filler))
    _ = orders.insert([])
    verify(orders.declare_field("note {at}", kind, :text(filler)) == field, "a field is declared")
  }

  check_both(orders, checked => {
    for at, info in checked.fields() {
      checked.scan(info.field, (row, value) => {
        verify(value == :text(if Int(row) < at { "first" } else { filler }), "a row's default")
      })
    }
  })
}

fn main() {
  rows_in_many_versions(100, 50_000)
  rows_in_many_versions(100_000, 1)
  many_fields(1000, :text(5), "later")
  many_fields(20, :text(65_535), "x".repeat(65_535))
}
