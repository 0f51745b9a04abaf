// Bytes that an earlier release saved, and bytes that were crafted to pass the checksum.

import crc
import random
import rows { Kind, RowId, Table }

// This is `sample_table` as it was saved in format 1. Never write it again: add one for each
// format.
const sample: [u8] = embed "format1.bin"

// This has every kind, every form of text, dropped and widened fields, and layouts with no rows.
// Its first page is empty, its second has only strays, and its last ends with a removed row.
fn sample_table() -> Table {
  var orders = Table.new()
  card = orders.add_field("card", :text(16), :text(""))
  cents = orders.add_field("cents", :int16, :int(-1))
  city = orders.add_field("città", :text(8), :text("Köln"))
  terms = orders.add_field("terms", :text(17), :text("net 30"))
  for id in 0..1025 {
    row = orders.insert([(cents, :int(id))])
    if id != 600 and id != 1024 { orders.remove(row) }
  }

  orders.set_default(terms, :text("net 60"))
  for _ in 0..2 { _ = orders.insert([]) }
  _ = orders.add_field("gift", :bool, :bool(true))
  tax = orders.add_field("tax", :int8, :int(19))
  _ = orders.add_field("customer", :int32, :int(-70_000))
  orders.widen_field(cents, :int64)
  orders.widen_field(city, :text(24))
  orders.widen_field(terms, :text(300))
  orders.drop_field(card)
  orders.set_default(tax, :int(21))
  orders.set_default(terms, :text("é".repeat(33)))
  for _ in 0..2 { _ = orders.insert([(city, :text("Łódź"))]) }
  orders.set_default(terms, :text("cash"))
  _ = orders.insert([(city, :text(""))])
  orders.set(RowId(1024), cents, :int(-5_000_000_000))
  last = orders.insert([])
  orders.remove(last)
  orders
}

fn fields_in(orders: Table) -> List<(Text, Kind, Text)> {
  orders.fields().map(info => (copy info.name, info.kind, "{info.default}"))
}

fn values_in(orders: Table) -> List<Text> {
  var lines = List<Text>()
  for info in orders.fields() {
    orders.scan(info.field, (row, value) => lines.push("{Int(row)} {info.name}={value}"))
  }

  lines.sorted()
}

test "a table that was saved in format 1 still loads" {
  var loaded = Table.load(sample), made = sample_table()
  expect fields_in(loaded) == fields_in(made) and loaded.layouts() == made.layouts()
  expect values_in(loaded) == values_in(made) and values_in(loaded).has("1024 cents=-5000000000")
  for id in u32(0)..1100 {
    expect loaded.version_of(RowId(id)) == made.version_of(RowId(id))
  }

  expect loaded.insert([]) == made.insert([])
}

fn contents() -> List<u8> { copy sample[12..sample.size - 4] }

fn forge(crafted: [u8]) -> List<u8> {
  var saved = List<u8>()
  saved.put_le32(1)
  saved.put_le64(u64(crafted.size + 16))
  saved.extend(crafted)
  saved.put_le32(crc.crc32(0, saved))
  saved
}

expect forge(contents()) == sample

// If these load at all, the table has to work like any other.
fn try_crafted(crafted: [u8]) {
  var orders = Table.load(forge(crafted)) catch :damaged { return }
  shown = values_in(orders)
  expect shown.size == orders.size * orders.fields().size
  expect orders.layouts().sum(used => used.rows) == orders.size
  expect values_in(Table.load(orders.save())) == shown

  before = copy orders
  for info in before.fields() {
    expect before.field(info.name) == info.field
    before.scan(info.field, (row, value) => orders.set(row, info.field, value))
  }

  expect orders.layouts() == before.layouts()
  expect orders.sweep(1 << 20).is_done and values_in(orders) == shown
  expect not before.has(orders.insert([]))
}

test "with any one byte changed and the checksum mended, a table is refused or works" {
  var crafted = contents()
  at = each(0..crafted.size)
  was = crafted[at]
  for byte in [0, 1, 6, 0x7f, 0xff, was +% 1, was -% 1, was ^ 0x80] {
    crafted[at] = byte
    try_crafted(crafted)
  }
}

test "so is one with several bytes changed, added or taken out" (seed: u64) {
  var rng = random.new(seed)
  for _ in 0..20 {
    var crafted = contents()
    for _ in 0..=rng.below(3) {
      (at, byte) = (rng.below(crafted.size), u8(rng.below([8, 256][rng.below(2)])))
      match rng.below(4) {
        0 => crafted.insert(at, byte)
        1 => _ = crafted.remove(at)
        else => crafted[at] = byte
      }
    }

    try_crafted(crafted)
  }
}

test "a huge count takes no memory or time before it's refused" {
  whole = contents()
  at = each(0..whole.size)
  huge: List<u8> = List.filled(each(4, 7), u8(0xff)) + [0x0f]
  try_crafted(concat([whole[..at], huge, whole[at + 1..]]))
}

test "contents that end early or late are refused, even with the right size and checksum" {
  whole = contents()
  for size in 0..whole.size { expect Table.load(forge(whole[..size])) fails :damaged }
  expect Table.load(forge(whole + [0])) fails :damaged
}
