// Times saving and loading tables of unusual shapes. bench/retail.stet has an ordinary one.

import rows { Field, Kind, Table, Value }

fn report(title: Str, orders: Table) {
  start = Clock.monotonic()
  saved = orders.save()
  middle = Clock.monotonic()
  loaded = Table.load(saved)
  times = "save {(middle - start).ms()} ms, load {(Clock.monotonic() - middle).ms()} ms"
  Console.print(
    "{loaded.size.with_commas()} rows, {title}: {times}, {saved.size.with_commas()} bytes"
  )
}

fn many_layouts() -> Table {
  var orders = Table.new()
  for at in 0..19 { _ = orders.add_field("number {at}", :int32, :int(at)) }
  for _ in 0..50_000 {
    _ = orders.insert([])
    trial = orders.add_field("trial", :int32, :int(0))
    _ = orders.insert([])
    orders.drop_field(trial)
  }

  orders
}

fn many_fields() -> Table {
  var orders = Table.new()
  for at in 0..1000 {
    _ = orders.add_field("number {at}", :int32, :int(at))
    for _ in 0..100 { _ = orders.insert([]) }
  }

  orders
}

fn many_texts(count: Int, field_count: Int, kind: Kind, text_for: fn(Int) -> Text) -> Table {
  var orders = Table.new()
  fields = List.filled_by(field_count, at => orders.add_field("text {at}", kind, :text("")))
  for id in 0..count {
    text = text_for(id)
    values: List<(Field, Value)> = fields.map(field => (field, :text(text)))
    _ = orders.insert(values)
  }

  orders
}

fn main() {
  report("100,000 layouts", many_layouts())
  report("1,000 fields", many_fields())
  report("20 shared texts", many_texts(10_000_000, 20, :text(24), id => "city {id * 7919 % 2000}"))
  report("a long text", many_texts(5_000_000, 1, :text(300), id => id.zero_pad(200)))
}
