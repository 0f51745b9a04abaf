// A declaration adds a field or brings it into line, and changes no value that a row shows.

import rows { Field, FieldInfo, Kind, RowId, Table, Value }

type Shop { orders: Table, cents: Field, city: Field }

// A loaded table at version 3, with two orders.
fn shop() -> Shop {
  var orders = Table.new()
  cents = orders.add_field("cents", :int16, :int(0))
  city = orders.add_field("city", :text(12), :text("Leeds"))
  _ = orders.insert([(cents, :int(1250)), (city, :text("York"))])
  _ = orders.insert([(cents, :int(900))])
  Shop { orders: Table.load(orders.save()), cents, city }
}

fn column(orders: Table, field: Field) -> List<Value> {
  List.filled_by(orders.size, id => orders.get(RowId(u32(id)), field))
}

fn reloaded_and_swept(orders: Table) -> Table {
  var loaded = Table.load(orders.save())
  while not loaded.sweep(1).is_done {}
  loaded
}

test "a missing field is added, and only once" {
  var orders = Table.new()
  cents = orders.declare_field("cents", :int16, :int(0))
  expect orders.version() == 2 and orders.field("cents") == cents
  expect orders.declare_field("cents", :int16, :int(0)) == cents
  expect orders.version() == 2 and orders.fields().size == 1
}

test "declaring the fields as they are changes nothing" {
  var s = shop()
  before = s.orders.save()
  expect s.orders.declare_field("cents", :int16, :int(0)) == s.cents
  expect s.orders.declare_field("city", :text(12), :text("Leeds")) == s.city
  expect s.orders.version() == 3 and s.orders.save() == before
}

test "a wider kind comes with a default that the old kind couldn't hold" {
  var s = shop()
  expect s.orders.declare_field("cents", :int64, :int(5_000_000_000)) == s.cents
  expect s.orders.version() == 4 and column(s.orders, s.cents) == [:int(1250), :int(900)]
  expect s.orders.version_of(RowId(0)) == 3 and s.orders.version_of(RowId(1)) == 3
  expect s.orders.insert([]) == RowId(2) and s.orders.get_text(RowId(2), s.city) == "Leeds"
  expect s.orders.insert([(s.cents, :int(40_000))]) == RowId(3)
  expect column(s.orders, s.cents) == [:int(1250), :int(900), :int(5_000_000_000), :int(40_000)]
  expect s.orders.fields().map(info => info.name) == ["cents", "city"]
}

test "a row keeps the default that it got when it was inserted" {
  var s = shop()
  long = "x".repeat(100)
  expect s.orders.declare_field("city", :text(12), :text("Hull")) == s.city
  expect s.orders.version() == 3 and s.orders.insert([]) == RowId(2)
  expect s.orders.declare_field("city", :text(300), :text(long)) == s.city
  expect s.orders.version() == 4 and s.orders.insert([]) == RowId(3)
  before = s.orders.save()
  expect s.orders.declare_field("city", :text(300), :text(long)) == s.city
  expect s.orders.save() == before
  cities: List<Value> = [:text("York"), :text("Leeds"), :text("Hull"), :text(long)]
  expect column(s.orders, s.city) == cities
  expect column(reloaded_and_swept(s.orders), s.city) == cities
}

test "a default that doesn't fit its own kind is refused, and changes nothing" {
  var s = shop()
  before = s.orders.save()
  expect s.orders.declare_field("cents", :int32, :int(5_000_000_000)) fails :does_not_fit
  expect s.orders.declare_field("city", :text(40), :int(1)) fails :does_not_fit
  expect s.orders.declare_field("tax", :int8, :int(200)) fails :does_not_fit
  expect s.orders.declare_field("cents", :int8, :int(200)) fails :does_not_fit
  expect s.orders.fields() == [
    FieldInfo { field: s.cents, name: "cents", kind: :int16, default: :int(0) },
    FieldInfo { field: s.city, name: "city", kind: :text(12), default: :text("Leeds") },
  ]
  expect s.orders.version() == 3 and s.orders.save() == before
}

test "old rows show a new field's default, even under a dropped field's name" {
  var s = shop()
  tax = s.orders.declare_field("tax", :int8, :int(19))
  expect s.orders.version() == 4 and column(s.orders, tax) == [:int(19), :int(19)]
  expect s.orders.version_of(RowId(0)) == 3 and s.orders.version_of(RowId(1)) == 3
  s.orders.drop_field(s.city)
  city = s.orders.declare_field("city", :text(12), :text("none"))
  expect s.orders.version() == 6 and column(s.orders, city) == [:text("none"), :text("none")]
  expect s.orders.get(RowId(0), s.city) fails :no_such_field
  expect s.orders.fields().map(info => info.name) == ["cents", "tax", "city"]
}

test "a row that's older than a field keeps the default that the field was added with" {
  var s = shop()
  tax = s.orders.declare_field("tax", :int8, :int(19))
  _ = s.orders.sweep(each(0, 1, 9))
  expect s.orders.declare_field("tax", each(Kind.int8, Kind.int16), :int(21)) == tax
  _ = s.orders.insert([])
  rates: List<Value> = [:int(19), :int(19), :int(21)]
  expect column(s.orders, tax) == rates and column(reloaded_and_swept(s.orders), tax) == rates
}

test "a narrower kind, or one of another sort, is refused and changes nothing" {
  var s = shop()
  for id in u32(0)..each(0, 2) { s.orders.remove(RowId(id)) }
  before = s.orders.save()
  expect s.orders.declare_field("cents", :int8, :int(1)) fails :not_wider
  expect s.orders.declare_field("cents", :text(12), :text("free")) fails :not_wider
  expect s.orders.declare_field("cents", :bool, :bool(true)) fails :not_wider
  expect s.orders.declare_field("city", :text(11), :text("Hull")) fails :not_wider
  expect s.orders.declare_field("city", :int64, :int(1)) fails :not_wider
  expect s.orders.save() == before
}
