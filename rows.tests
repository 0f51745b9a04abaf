// The tests that need a Table's private fields. Those of its public calls are in tests/.

import ./slots { stored_count }
import ./store { use_up_ids }
import ./tests/helpers { row_counts, shop, values }

// These two let page_life.tests and stored_texts.tests look inside a table.
pub fn store_of(orders: Table) -> read Store { orders.store }

pub fn text_count(orders: Table, field: Field) -> Int {
  stored_count(orders.texts[field.column].slots)
}

test "a table that has used every id refuses an insert, and stores nothing of it" {
  var s = shop()
  note = s.orders.add_field("note", :text(80), :text(""))
  use_up_ids(edit s.orders.store)
  expect s.orders.insert([(note, :text("ring twice"))]) fails :out_of_ids
  expect s.orders.size == 2 and row_counts(s.orders) == [(3, 2), (4, 0)]
  expect text_count(s.orders, note) == 0
  expect values(s.orders, s.first) == [:int(-1200), :text("SPRING"), :text("")]
}

test "a table that has used every version refuses just the declarations that need another" {
  fields = try Schema.of(0xffff_fffe, [])
  var orders = Table.assemble(fields, Store.new(fields), [], 0)
  tax = orders.declare_field("tax", :int8, :int(19))
  before = orders.save()
  expect orders.declare_field(each("tax", "tip"), :int16, :int(21)) fails :out_of_versions
  expect orders.save() == before
  expect orders.declare_field("tax", :int8, :int(19)) == tax and orders.save() == before
  expect orders.declare_field("tax", :int8, :int(21)) == tax
  expect orders.fields()[0].default == :int(21)
}
