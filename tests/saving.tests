// A saved table comes back as it was, and its bytes have nothing that was deleted.

import rows { Field, FieldInfo, RowId, Swept, Table }
import ./helpers { row_counts }

type Shop { orders: Table, cents: Field, card: Field, tax: Field }

fn shop() -> Shop {
  var orders = Table.new()
  cents = orders.add_field("cents", :int16, :int(0))
  card = orders.add_field("card number", :text(16), :text(""))
  _ = orders.insert([(cents, :int(1250)), (card, :text("4111111111111111"))])
  _ = orders.insert([(cents, :int(900)), (card, :text("5500000000000004"))])
  tax = orders.add_field("tax", :int8, :int(19))
  orders.set_default(tax, :int(21))
  _ = orders.insert([(cents, :int(70))])
  orders.widen_field(cents, :int64)
  orders.drop_field(card)
  _ = orders.insert([(cents, :int(5_000_000_000))])
  last = orders.insert([(cents, :int(1))])
  orders.remove(last)
  Shop { orders, cents, card, tax }
}

const ids = [RowId(0), RowId(1), RowId(2), RowId(3)]

fn reload(orders: Table) -> Table { Table.load(orders.save()) }

fn numbers(orders: Table, field: Field) -> List<Int> { ids.map(row => orders.get_int(row, field)) }

fn stamps(orders: Table) -> List<Int?> { ids.map(row => orders.version_of(row)) }

test "a loaded table has the same fields, rows, stamps, layouts and next id" {
  Shop { orders, cents, tax, .. } = shop()
  var loaded = reload(orders)
  expect loaded.size == 4 and loaded.version() == 6
  expect loaded.fields() == [
    FieldInfo { field: cents, name: "cents", kind: :int64, default: :int(0) },
    FieldInfo { field: tax, name: "tax", kind: :int8, default: :int(21) },
  ]
  expect numbers(loaded, cents) == [1250, 900, 70, 5_000_000_000]
  expect numbers(loaded, tax) == [19, 19, 21, 21] and stamps(loaded) == [3, 3, 4, 6]
  expect row_counts(loaded) == [(3, 2), (4, 1), (5, 0), (6, 1)] and not loaded.has(RowId(4))
  next = loaded.insert([])
  expect next == RowId(5) and loaded.get_int(next, cents) == 0 and loaded.get_int(next, tax) == 21
}

test "a loaded table is written and swept as the original would be, and apart from it" {
  Shop { orders, cents, tax, .. } = shop()
  var loaded = reload(orders)
  loaded.set(ids[0], cents, :int(1300))
  loaded.set(ids[0], tax, :int(19))
  loaded.set(ids[1], cents, :int(40_000))
  expect stamps(loaded) == [3, 6, 4, 6] and loaded.get_int(ids[1], tax) == 19
  expect loaded.sweep(2) == Swept { upgraded: 1, retired: 1, is_done: false }
  expect loaded.sweep(10) == Swept { upgraded: 1, retired: 2, is_done: true }
  expect numbers(loaded, tax) == [19, 19, 21, 21]
  expect numbers(orders, cents) == [1250, 900, 70, 5_000_000_000] and stamps(orders) == [3, 3, 4, 6]
}

test "a dropped field isn't saved, and doesn't come back under its name" {
  var s = shop()
  saved = s.orders.save()
  expect not saved.contains(each("card number", "41111111", "55000000"))
  var loaded = Table.load(saved)
  expect loaded.get(ids[0], s.card) fails :no_such_field
  card = loaded.add_field("card number", :text(16), :text("none"))
  other = s.orders.add_field("card number", :text(16), :text("none"))
  expect loaded.get(ids[0], other) fails :no_such_field
  expect s.orders.get(ids[0], card) fails :no_such_field
  expect ids.all(row => loaded.get_text(row, card) == "none")
  var again = reload(loaded)
  expect ids.all(row => again.get_text(row, card) == "none")
  expect again.sweep(100).is_done
  expect ids.all(row => again.get_text(row, card) == "none")
}

test "bytes that were cut short, added to or changed are refused" {
  saved = shop().orders.save()
  for size in 0..saved.size { expect Table.load(saved[..size]) fails :damaged }
  expect Table.load(saved + [0]) fails :damaged
  expect Table.load(saved + saved) fails :damaged
  for at in 0..saved.size {
    var changed = copy saved
    for difference in 1..256 {
      changed[at] = saved[at] ^ u8(difference)
      expect Table.load(changed) fails :damaged
    }
  }
}

test "overwritten and removed texts aren't saved, unless another row has them" {
  var people = Table.new()
  name = people.add_field("name", :text(16), :text(""))
  street = people.add_field("street", :text(40), :text(""))
  note = people.add_field("note", :text(300), :text(""))
  (qs, zs, quarry) = ("q".repeat(200), "z".repeat(200), "7 Quarry Road, Halifax")
  ann = people.insert([
    (name, :text("Ann Featherstone")),
    (street, :text("12 Larkspur Lane, Leeds")),
    (note, :text(qs)),
  ])
  bart = people.insert([(name, :text("Bartholomew")), (street, :text(quarry)), (note, :text(zs))])
  lodger = people.insert([(street, :text(quarry))])
  people.set(ann, name, :text("Al"))
  people.set(ann, street, :text("moved"))
  people.set(ann, note, :text(""))
  people.remove(bart)

  saved = people.save()
  expect not saved.contains(each("therstone", "Larkspur", "Bartholomew", "qqqqqqqq", "zzzzzzzz"))
  loaded = Table.load(saved)
  expect [name, street, note].map(field => loaded.get_text(ann, field)) == ["Al", "moved", ""]
  expect loaded.get_text(lodger, street) == quarry
}

test "dropped texts that the sweep hasn't freed aren't saved, and leave nothing to free" {
  var orders = Table.new()
  note = orders.add_field("note", :text(65_535), :text(""))
  for id in 0..200 {
    _ = orders.insert([(note, :text("{id}".pad_end(65_535, 'x')))])
  }

  orders.drop_field(note)
  expect orders.sweep(250) == Swept { upgraded: 200, retired: 0, freed: 50, is_done: false }
  saved = orders.save()
  expect saved.size < 65_535
  var loaded = Table.load(saved)
  expect loaded.fields().is_empty() and row_counts(loaded) == [(2, 0), (3, 200)]
  expect loaded.sweep(1) == Swept { upgraded: 0, retired: 1, freed: 0, is_done: true }
}

test "a long default is saved once, however many rows got it" {
  var orders = Table.new()
  (first, second) = ("a".repeat(65_535), "b".repeat(65_535))
  terms = orders.add_field("terms", :text(65_535), :text(first))
  for next in [second, ""] {
    for _ in 0..100_000 { _ = orders.insert([]) }
    orders.set_default(terms, :text(next))
  }

  saved = orders.save()
  expect saved.size < 10_000_000
  var loaded = Table.load(saved)
  expect [RowId(0), RowId(99_999)].all(row => loaded.get_text(row, terms) == first)
  expect [RowId(100_000), RowId(199_999)].all(row => loaded.get_text(row, terms) == second)
  row = loaded.insert([])
  expect row == RowId(200_000) and loaded.get_text(row, terms) == ""
}

test "a text that's kept for good isn't saved once no row has it" {
  var orders = Table.new()
  terms = orders.add_field("terms", :text(300), :text(""))
  secret = "confidential".repeat(each(1, 9))
  orders.set_default(terms, :text(secret))
  for row in List.filled_by(65_535, _ => orders.insert([])) { orders.remove(row) }
  orders.set_default(terms, :text(""))
  expect not orders.save().contains("confidential")
}

test "a table with no rows keeps its next id" {
  var orders = Table.new()
  count = each(0, 1, 511, 512, 513, 1000, 1024)
  for row in List.filled_by(count, _ => orders.insert([])) { orders.remove(row) }
  var loaded = reload(orders)
  expect loaded.version() == 1 and loaded.fields().is_empty() and loaded.size == 0
  expect Int(loaded.insert([])) == count
}

// `load` refuses a page that should have been rebuilt, so no table may be left with one.
test "a table loads however few rows are at home in a page, and however the others left" {
  (staying, more) = (each(0, 1, 127, 128), each(0, 1, 600))
  (is_removed, leaves_early) = (each(false, true), each(false, true))
  var orders = Table.new()
  page = List.filled_by(if leaves_early { 511 } else { 512 + more }, _ => orders.insert([]))
  gift = orders.add_field("gift", :bool, :bool(false))
  for row in page[staying..min(page.size, 512)] {
    if is_removed { orders.remove(row) } else { orders.set(row, gift, :bool(true)) }
  }

  for _ in page.size..512 + more { _ = orders.insert([]) }
  expect reload(reload(orders)).layouts() == orders.layouts()
}
