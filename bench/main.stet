// Times each call on a large table, and checks the totals as it goes. Its argument is the number of
// orders, which is ten million by default.

import random
import rows { Field, RowId, Table }

const sweep_budget = 1000

data WrongTotal { job: Text, found: Int, expected: Int }
data BadArgument {}

BadArgument is Shown {
  fn text(self) -> Text { "give the number of orders, from 100 to 2^31" }
}

// Orders are numbered from 0, and each one's total follows from its number.
fn total_of(id: Int) -> Int { id % 20_000 }

fn report(job: Str, count: Int, start: MonotonicTime) {
  each_ns = (Clock.monotonic() - start).float_seconds() * 1e9 / F64(count)
  Console.print("{job.pad_end(44)}{each_ns.to_fixed(1).pad_start(10)} ns each")
}

fn check_total(job: Str, found: Int, expected: Int) {
  if found != expected { fail WrongTotal { job, found, expected } }
}

fn time_reads(orders: Table, total: Field, picks: [RowId], label: Str) {
  var expected = 0, expected_of_picks = 0
  for id in 0..orders.size { expected += total_of(id) }
  for row in picks { expected_of_picks += total_of(Int(row)) }

  var start = Clock.monotonic(), sum = 0
  for id in 0..orders.size { sum += orders.get_int(RowId(u32(id)), total) }
  report("get in order, {label}", orders.size, start)
  check_total("get in order", sum, expected)

  (start, sum) = (Clock.monotonic(), 0)
  for row in picks { sum += orders.get_int(row, total) }
  report("get at random, {label}", picks.size, start)
  check_total("get at random", sum, expected_of_picks)

  (start, sum) = (Clock.monotonic(), 0)
  orders.scan(total, (_, value) => if value is :int(cents) { sum += cents })
  report("scan, {label}", orders.size, start)
  check_total("scan", sum, expected)
}

fn time_declarations(edit orders: Table) {
  note = orders.declare_field("note", :text(20), :text(""))
  var start = Clock.monotonic()
  for _ in 0..5000 { _ = orders.declare_field("note", :text(20), :text("")) }
  report("declare a field as it is", 5000, start)

  start = Clock.monotonic()
  for more in u16(1)..=5000 {
    _ = orders.declare_field("note", :text(20 + more), :text("{more}"))
  }

  report("declare a wider kind and a new default", 5000, start)
  orders.drop_field(note)
}

fn time_sweep(edit orders: Table) {
  start = Clock.monotonic()
  var upgraded = 0, times = List<Duration>()
  loop {
    call_start = Clock.monotonic()
    swept = orders.sweep(sweep_budget)
    times.push(Clock.monotonic() - call_start)
    upgraded += swept.upgraded
    if swept.is_done { break }
  }

  report("sweep a row", upgraded, start)
  times.sort()
  Console.print(
    "  a sweep of {sweep_budget}: median {times[times.size / 2]}, longest {times[times.size - 1]}"
  )
}

fn order_count() -> Int {
  arguments = Env.args()
  if arguments.is_empty() { return 10_000_000 }
  [argument] = arguments else fail BadArgument {}
  if argument.to_int() is some(count) and 100 <= count <= 1 << 31 { return count }
  fail BadArgument {}
}

fn main() {
  count = order_count()
  var orders = Table.new(), rng = random.new(1)
  customer = orders.add_field("customer", :int32, :int(0))
  fax = orders.add_field("fax", :text(10), :text(""))
  total = orders.add_field("total", :int16, :int(0))
  sku = orders.add_field("sku", :text(12), :text(""))
  _ = orders.add_field("placed_at", :int64, :int(1_800_000_000))
  var promotion = orders.add_field("promotion", :int8, :int(0))
  picks = List.filled_by(count / 10, _ => RowId(u32(rng.below(count))))

  // A hundredth of the orders arrive in each of a hundred layouts.
  var start = Clock.monotonic()
  for batch in 0..100 {
    for id in count * batch / 100..count * (batch + 1) / 100 {
      _ = orders.insert([
        (customer, :int(id)),
        (total, :int(total_of(id))),
        (sku, :text("TEA-0042")),
      ])
    }

    orders.drop_field(promotion)
    promotion = orders.add_field("promotion", :int8, :int(batch))
    if batch == 33 { orders.widen_field(total, :int32) }
    if batch == 66 { orders.drop_field(fax) }
  }

  report("insert", count, start)

  start = Clock.monotonic()
  for _ in 0..5000 {
    orders.drop_field(orders.add_field("trial", :int64, :int(0)))
  }

  report("add or drop a field", 10_000, start)
  time_declarations(edit orders)
  orders.widen_field(total, :int64)
  time_reads(orders, total, picks, "100 layouts")

  start = Clock.monotonic()
  for row in picks { orders.set(row, total, :int(total_of(Int(row)))) }
  report("set at random, in place", picks.size, start)

  start = Clock.monotonic()
  for row in picks { orders.set(row, promotion, :int(-1)) }
  report("set at random, with an upgrade", picks.size, start)

  time_sweep(edit orders)
  check_total("layouts", orders.layouts().size, 1)
  time_reads(orders, total, picks, "1 layout")
}
