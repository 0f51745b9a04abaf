// A retailer's table of 20 fields: orders arrive while the fields change, and are then read,
// written, removed, scanned and swept. The times go to standard error and the answers don't, so
// that two builds can be compared.
//
// Its arguments are the numbers of orders and of products, which are ten million and 50,000 by
// default. With --reload, it saves the orders once they're inserted, and goes on with the table
// that it loads from those bytes.

import io
import random
import rows { Field, Kind, RowId, Table, Value }

const rounds = 5
const sweep_budget = 1000
const calls_between_sweeps = 10_000

table Job | title: Str {
  insert  | "insert, with 200 changes"
  save    | "save"
  load    | "load"
  read    | "read a whole order"
  write   | "set, in place"
  upgrade | "set, with an upgrade"
  remove  | "remove"
  numbers | "scan a number"
  texts   | "scan a text"
  sweep   | "sweep what's left"
}

data Spent { time: Duration = 0s, count: Int = 0 }

type Shop {
  orders: Table,
  count: Int,
  customer: Field,
  placed_at: Field,
  total: Field,
  quantity: Field,
  status: Field,
  is_paid: Field,
  product: Field,
  city: Field,
  note: Field,
  trials: Deque<Field>,  // These fields come and go, oldest first.
  products: List<Text>,
  cities: List<Text>,
  rng: random.Rng = random.new(1),
  drawn: Int = 0,
  checksum: Int = 0,
  spent: Map<Job, Spent> = Map(),
}

// Returns 2,000 names of 4 to 22 bytes, over half of which have an accent.
fn city_names() -> List<Text> {
  var names = List<Text>()
  for start in "Ber Mün Kra Zü Lis Mal Or Bo Gö Ham Pa Ro Łó Ut Dub Se Cór Tam Val Wi".words() {
    for middle in ["", "len", "ta", "rö", "ning"] {
      for end in "lin chen ków rich bon mö na ne borg burg ris ma dź recht do villa ba pere".words() {
        names.push("{start}{middle}{end}")
      }

      names.push("São {start}{middle}o")
      names.push("{start}{middle}y-sur-Rhône")
    }
  }

  names
}

fn Shop.new(count: Int, products: Int) -> Shop {
  var orders = Table.new()
  customer = orders.add_field("customer", :int32, :int(0))
  placed_at = orders.add_field("placed_at", :int64, :int(0))
  product = orders.add_field("product", :text(12), :text(""))
  quantity = orders.add_field("quantity", :int8, :int(1))
  total = orders.add_field("total", :int32, :int(0))
  _ = orders.add_field("tax", :int16, :int(1900))
  _ = orders.add_field("currency", :int16, :int(978))
  status = orders.add_field("status", :int8, :int(0))
  is_paid = orders.add_field("is_paid", :bool, :bool(false))
  _ = orders.add_field("is_gift", :bool, :bool(false))
  city = orders.add_field("city", :text(24), :text(""))
  _ = orders.add_field("warehouse", :int16, :int(7))
  _ = orders.add_field("postage", :int32, :int(495))
  _ = orders.add_field("shipped_at", :int64, :int(-1))
  _ = orders.add_field("is_insured", :bool, :bool(true))
  note = orders.add_field("note", :text(60), :text(""))
  trials = List.filled_by(4, at => orders.add_field("first trial {at}", :int8, :int(at)))
  Shop {
    orders,
    count,
    customer,
    placed_at,
    total,
    quantity,
    status,
    is_paid,
    product,
    city,
    note,
    trials: Deque.of(trials),
    products: List.filled_by(products, at => "SKU-{(at * 7919 % 100_000_000).zero_pad(8)}"),
    cities: city_names(),
  }
}

// Makes two changes to the fields.
fn Shop.change(edit self, batch: Int) {
  if batch == 50 {
    @orders.widen_field(@total, :int64)
    @orders.widen_field(@quantity, :int16)
  } else if batch % 5 == 0 {
    @orders.widen_field(@trials[2], :int32)
    @orders.widen_field(@trials[3], :int64)
  } else {
    @orders.drop_field(@trials.pop_front() else panic("there are always four trials"))
    kind: Kind = if batch % 2 == 0 { :int8 } else { :int16 }
    @trials.push_back(@orders.add_field("trial {batch}", kind, :int(batch)))
  }
}

// One order in 20 has a note, and no two notes are the same.
fn Shop.insert_orders(edit self) {
  for batch in 0..100 {
    @change(batch)
    for id in @count * batch / 100..@count * (batch + 1) / 100 {
      note = if @rng.below(20) == 0 { "Leave parcel {id} with the neighbor" } else { "" }
      _ = @orders.insert([
        (@customer, :int(@rng.below(2_000_000))),
        (@placed_at, :int(1_800_000_000_000 + id * 300)),
        (@total, :int(@rng.below(100_000))),
        (@product, :text(@products[@rng.below(@products.size)])),
        (@city, :text(@cities[@rng.below(@cities.size)])),
        if note.is_empty() { (@quantity, :int(1 + id % 8)) } else { (@note, :text(note)) },
      ])
    }
  }
}

// This looks at a text's bytes too, as any real reader would.
fn digest(value: Value) -> Int {
  match value {
    :bool(flag) => Int(flag)
    :int(number) => number
    :text(text) => text.size + (text.bytes.last() else 0)
  }
}

fn Shop.any_order(edit self) -> RowId {
  loop {
    row = RowId(u32(@rng.below(@count)))
    if @orders.has(row) { return row }
  }
}

// Returns an order that still has an old layout, and never the same one twice. It jumps about by a
// large prime, among the orders that the sweeps between calls don't reach.
fn Shop.old_order(edit self) -> RowId {
  @drawn += 1
  RowId(u32(@count / 10 + @drawn * 2_654_435_761 % (@count * 89 / 100)))
}

fn Shop.read_order(edit self, fields: [Field]) {
  row = @any_order()
  var sum = 0
  for field in fields { sum += digest(@orders.get(row, field)) }
  @checksum = @checksum *% 31 +% sum
}

fn Shop.write_in_place(edit self) {
  row = @any_order()
  match @rng.below(10) {
    0..=3 => @orders.set(row, @status, :int(@rng.below(6)))
    4..=5 => @orders.set(row, @total, :int(@rng.below(100_000)))
    6..=7 => @orders.set(row, @is_paid, :bool(true))
    8 => @orders.set(row, @city, :text(@cities[@rng.below(@cities.size)]))
    else => @orders.set(row, @note, :text("Called about order {Int(row)}"))
  }
}

fn Shop.scan(edit self, field: Field) {
  var sum = 0
  @orders.scan(field, (row, value) => { sum += digest(value) ^ Int(row) })
  @checksum = @checksum *% 31 +% sum
}

fn Shop.time(edit self, job: Job, count: Int, work: fn(edit Shop) fails rows.Problem) {
  start = Clock.monotonic()
  work(edit self)
  edit spent = @spent.get_or_insert(job, Spent {})
  spent.time += Clock.monotonic() - start
  spent.count += count
}

fn Shop.time_calls(edit self, job: Job, count: Int, call: fn(edit Shop) fails rows.Problem) {
  @time(job, count, (edit shop) => {
    for done in 0..count by calls_between_sweeps {
      for _ in done..min(done + calls_between_sweeps, count) { call(edit shop) }
      _ = shop.orders.sweep(sweep_budget)
    }
  })
}

fn Shop.reload(edit self) {
  var saved = List<u8>()
  @time(:save, @count, (edit shop) => { saved = shop.orders.save() })
  io.print_error("saved in {saved.size.with_commas()} bytes")
  @orders = Table.new()
  @time(:load, @count, (edit shop) => { shop.orders = Table.load(saved) })
}

fn Shop.run(edit self, reloads: Bool) {
  @time(:insert, @count, (edit shop) => shop.insert_orders())
  if reloads { @reload() }
  fields = @orders.fields().map(info => info.field)
  tenth = @count / 10 / rounds
  for _ in 0..rounds {
    @time_calls(:read, 2 * tenth, (edit shop) => shop.read_order(fields))
    @time_calls(:write, 3 * tenth, (edit shop) => shop.write_in_place())
    @time_calls(:upgrade, tenth, (edit shop) => {
      row = shop.old_order()
      shop.orders.set(row, shop.trials[3], :int(-1))
    })

    @time_calls(:remove, tenth / 2, (edit shop) => {
      row = shop.old_order()
      shop.orders.remove(row)
    })

    @time(:numbers, @orders.size, (edit shop) => shop.scan(shop.total))
    @time(:texts, @orders.size, (edit shop) => shop.scan(shop.city))
  }

  old_rows =
    @orders.layouts().filter(used => used.version < @orders.version()).sum(used => used.rows)
  @time(:sweep, old_rows, (edit shop) => {
    while not shop.orders.sweep(sweep_budget).is_done {}
  })

  for _ in 0..@count / 1000 { @read_order(fields) }
}

data BadArgument {}

BadArgument is Shown {
  fn text(self) -> Text {
    "give the numbers of orders and of products, each from 100 to 2^31"
  }
}

fn main() {
  reloads = Env.args().any(argument => argument == "--reload")
  numbers = Env.args().filter(argument => argument != "--reload")
  sizes = numbers.map(argument => argument.to_int() else fail BadArgument {})
  if sizes.size > 2 or not sizes.all(size => 100 <= size <= 1 << 31) { fail BadArgument {} }
  var shop = Shop.new(sizes.get(0) else 10_000_000, sizes.get(1) else 50_000)
  shop.run(reloads)
  for job, spent in shop.spent {
    each_ns = (spent.time.float_seconds() * 1e9 / F64(spent.count)).to_fixed(1)
    io.print_error(
      "{job.title.pad_end(26)}{"{spent.time.ms()}".pad_start(6)} ms{each_ns.pad_start(9)} ns each"
    )
  }

  Console.print(
    "{shop.orders.size} orders, {shop.orders.layouts().size} layout, checksum {shop.checksum}"
  )
}
