// When a table stores a text, and when it gives one up.

import ./rows { Swept, Table, store_of, text_count }
import ./slots { long_count }
import ./tests/helpers { shop }

test "a text is stored only while a row or a default has it" {
  var s = shop()
  filler = "x".repeat(each(0, 70))
  s.orders.widen_field(s.coupon, :text(80))
  _ = s.orders.sweep(9)
  s.orders.set_default(s.coupon, :text("early{filler}"))
  early = s.orders.insert([])
  twice = s.orders.insert([(s.coupon, :text("once{filler}")), (s.coupon, :text("twice{filler}"))])
  s.orders.set_default(s.coupon, :text("late{filler}"))
  s.orders.set(s.first, s.coupon, :text("written{filler}"))
  expect s.orders.get_text(early, s.coupon) == "early{filler}"
  expect text_count(s.orders, s.coupon) == 4 + 2  // Rows, and defaults.
  for row in [s.first, s.second, early, twice] { s.orders.remove(row) }
  expect text_count(s.orders, s.coupon) == 2
}

test "removing a stray gives up its texts, in the current layout or an older one" {
  var s = shop()
  note = s.orders.add_field("note", :text(80), :text(""))
  s.orders.set(s.first, note, :text("x".repeat(each(10, 70))))
  if each(false, true) { s.orders.widen_field(s.total, :int32) }
  expect store_of(s.orders).pages.is_stray(u32(s.first)) and text_count(s.orders, note) == 1
  s.orders.remove(s.first)
  expect text_count(s.orders, note) == 0
}

test "texts that were shared are shared after loading, and go with their last row" {
  var orders = Table.new()
  texts = ["a", "b", "c"].map(letter => letter.repeat(80))
  note = orders.add_field("note", :text(80), :text(texts[0]))
  var inserted = List.filled_by(3, _ => orders.insert([]))
  for text in texts[1..] {
    orders.set_default(note, :text(text))
    for _ in 0..3 { inserted.push(orders.insert([])) }
  }

  var loaded = Table.load(orders.save())
  expect text_count(loaded, note) == 3
  for at, row in inserted {
    expect loaded.get_text(row, note) == texts[at / 3]
    loaded.remove(row)
  }

  expect text_count(loaded, note) == 2  // These are the defaults.
}

fn dropped_count(orders: Table) -> Int {
  store_of(orders).older
    .map(own => if own.dropped_texts is some(texts) { long_count(texts.value) } else { 0 })
    .sum()
}

test "a sweep frees no more of a dropped field's long texts than its budget allows" {
  var s = shop()
  note = s.orders.add_field("note", :text(80), :text(""))
  for id in 0..100 { _ = s.orders.insert([(note, :text(id.zero_pad(80)))]) }
  s.orders.drop_field(note)
  expect dropped_count(s.orders) == 100
  budget: Size = each(1, 7, 500)
  var is_done = false
  while not is_done {
    before = dropped_count(s.orders)
    swept = s.orders.sweep(budget)
    expect swept.freed == before - dropped_count(s.orders)
    expect swept.upgraded + swept.retired + swept.freed <= budget
    is_done = swept.is_done
  }

  expect dropped_count(s.orders) == 0
}

test "a dropped field's long texts go as the sweep counts them, and none is left to its last call" {
  var orders = Table.new()
  note = orders.add_field("note", :text(65_535), :text(""))
  for id in 0..200 {
    _ = orders.insert([(note, :text("{id}".pad_end(65_535, 'x')))])
  }

  orders.drop_field(note)
  expect orders.sweep(200) == Swept { upgraded: 200, retired: 0, freed: 0, is_done: false }
  for stored in [150, 100, 50, 0] {
    expect orders.sweep(50) == Swept { upgraded: 0, retired: 0, freed: 50, is_done: false }
    expect dropped_count(orders) == stored
  }

  expect orders.sweep(50) == Swept { upgraded: 0, retired: 1, freed: 0, is_done: true }
}

test "a drop leaves the room of long texts to the sweep, even if the table has been emptied" {
  var orders = Table.new()
  note = orders.add_field("note", :text(80), :text(""))
  ids = List.filled_by(5, id => orders.insert([(note, :text(id.zero_pad(80)))]))
  for row in ids { orders.remove(row) }
  orders.drop_field(note)
  expect orders.sweep(3) == Swept { upgraded: 0, retired: 0, freed: 3, is_done: false }
  expect orders.sweep(3) == Swept { upgraded: 0, retired: 1, freed: 2, is_done: true }
}
