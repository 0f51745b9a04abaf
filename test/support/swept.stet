// Checks that a swept table whose rows were written under three versions is about as small and
// quick as one that had no such writes.

import io
import random
import rows { Field, RowId, Table }
import ./checks { Wrong, verify }

const order_count = 10_000_000
const reads = 200_000

fn total(orders: Table, field: Field) -> Int {
  var sum = 0
  orders.scan(field, (_, value) => if value is :int(number) { sum += number })
  sum
}

fn swept_table(is_written: Bool) -> Table {
  var orders = Table.new()
  cents = orders.add_field("cents", :int64, :int(0))
  for id in 0..order_count { _ = orders.insert([(cents, :int(id))]) }
  for round in 0..3 {
    flag = orders.add_field("flag {round}", :int8, :int(0))
    if not is_written { continue }
    for id in round..order_count by 3 { orders.set(RowId(u32(id)), flag, :int(1)) }
  }

  var upgraded = 0, retired = 0
  loop {
    swept = orders.sweep(1000)
    upgraded += swept.upgraded
    retired += swept.retired
    if swept.is_done { break }
  }

  if is_written {
    verify(upgraded == 6_666_667 and retired == 3, "the sweep's work")
    totals = orders.fields().map(info => total(orders, info.field))
    verify(totals == [49_999_995_000_000, 3_333_334, 3_333_333, 3_333_333], "the totals")
  }

  for id in 0..order_count {
    verify(orders.version_of(RowId(u32(id))) == 5, "a row's stamp")
  }

  orders
}

// This is in the system's pages.
fn memory_in_use() -> Int {
  counts = io.read("/proc/self/statm")
  counts.words().get(1)?.to_int() else fail Wrong { check: "the memory can be read" }
}

data Measured { orders: Table, memory: Int }

fn measure<E>(make: fn() -> Table fails E) -> Measured {
  before = memory_in_use()
  orders = make()
  Measured { orders, memory: memory_in_use() - before }
}

fn time_reads(orders: Table, edit rng: random.Rng) -> Duration {
  cents = orders.fields()[0].field
  start = Clock.monotonic()
  for _ in 0..reads {
    row = RowId(u32(rng.below(order_count)))
    verify(orders.has(row) and orders.get_int(row, cents) == Int(row), "a row's cents")
  }

  Clock.monotonic() - start
}

fn compare(plain: Measured, written: Measured) {
  // A busy machine can hold up any one round, so each table's best counts.
  var rng = random.new(1), plain_time = 1h, written_time = 1h
  for _ in 0..50 {
    plain_time = min(plain_time, time_reads(plain.orders, edit rng))
    written_time = min(written_time, time_reads(written.orders, edit rng))
  }

  Console.print("with no writes: {plain.memory} pages, and reads took {plain_time}")
  Console.print("with writes: {written.memory} pages, and reads took {written_time}")
  verify(3 * written.memory <= 4 * plain.memory, "the memory is within a third")
  verify(written_time * 3 <= plain_time * 4, "the time is within a third")
}

// With --load, it compares the tables that the last run saved. They get a process of their own, or
// the first would seem smaller for reusing freed memory.
fn main() {
  (plain_file, written_file): (Path, Path) = ("tmp/plain.rows", "tmp/written.rows")
  if Env.args().any(argument => argument == "--load") {
    (plain, written) = (io.read(plain_file), io.read(written_file))
    compare(measure(() => Table.load(plain)), measure(() => Table.load(written)))
  } else {
    (plain, written) = (measure(() => swept_table(false)), measure(() => swept_table(true)))
    compare(plain, written)
    io.save(plain_file, plain.orders.save())
    io.save(written_file, written.orders.save())
  }
}
