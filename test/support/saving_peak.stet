// Checks the memory that `save` needs. A process has only one peak, so test/memory.sh runs this
// once for each table. An argument is the seed of a drawn one.

import random
import rows { RowId, Table }
import unix { Process }
import ./checks { Wrong, verify }

const mb = 1_000_000

fn peak_memory() -> Int {
  :ok(_, _, peak) = Process.resource_usage() else fail Wrong { check: "the peak can be read" }
  peak
}

// The table has only grown so far, so the peak before the save is its size.
fn checked_save(orders: Table) -> List<u8> {
  table_size = peak_memory()
  saved = orders.save()
  peak = peak_memory()
  Console.print("table {table_size / mb} MB, bytes {saved.size / mb} MB, peak {peak / mb} MB")
  verify(4 * peak <= 5 * (table_size + saved.size), "the peak is at most a quarter above the sum")
  saved
}

fn save_pairs() {
  var orders = Table.new()
  fields = ["a", "b", "c"].map(name => orders.add_field(name, :text(40), :text("")))
  for id in 0..10_000_000 {
    text = "{id - id % 2}".pad_end(14)
    _ = orders.insert(fields.map(field => (field, :text(text))))
  }

  loaded = Table.load(checked_save(orders))
  for field in fields {
    verify(loaded.get_text(RowId(9_999_999), field) == "9999998       ", "the last row loads")
  }
}

// Draws the texts' size, how many rows share each, and whether those rows are near each other.
fn save_drawn(seed: u64) {
  var orders = Table.new(), rng = random.new(seed)
  fields = List.filled_by(1 + rng.below(4), at => orders.add_field("{at}", :text(64), :text("")))
  count = 6_000_000 / fields.size
  (size, sharers) = ([1, 16, 17, 64][rng.below(4)], [1, 2, 2, 3, 5][rng.below(5)])
  stride = [1, 2_654_435_761][rng.below(2)]
  for _ in 0..count { _ = orders.insert([]) }
  for at in 0..count {
    text = (at / sharers).to_radix(36, size)
    for field in fields {
      orders.set(RowId(u32(at * stride % count)), field, :text(text))
    }
  }

  _ = checked_save(orders)
}

fn main() {
  [seed] = Env.args() else return save_pairs()
  save_drawn(seed.to_u64() else fail Wrong { check: "the seed is a number" })
}
