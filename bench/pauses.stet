// Times the longest sweep in loads that free or grow a lot of memory. Give it one load's name,
// since the memory that a load leaves behind changes the next one's times.

import random
import rows { Field, Kind, RowId, Table, Value }

const order_count = 5_000_000
const budget = 100

type Load = equal_notes | mixed_notes | rewritten_notes | narrowed_rows | widened_texts

fn add_texts(edit orders: Table, count: Size, kind: Kind) -> List<Field> {
  List.filled_by(count, _ => orders.add_field("text {orders.version()}", kind, :text("")))
}

// Gives every order a text of its own, in each of these fields.
fn fill(edit orders: Table, fields: [Field], next_size: fn() -> Int) {
  for id in 0..order_count {
    text = id.zero_pad(next_size())
    _ = orders.insert(fields.map(field => (field, Value.text(text))))
  }
}

// Returns a table whose fields have just changed.
fn changed_table(load: Load) -> Table {
  var orders = Table.new(), rng = random.new(1)
  match load {
    :equal_notes | :mixed_notes | :rewritten_notes => {
      note = orders.add_field("note", :text(500), :text(""))
      fill(edit orders, [note], () => if load is :equal_notes { 80 } else { 80 + rng.below(400) })
      if load is :rewritten_notes {
        for at in 0..order_count {
          row = RowId(u32(rng.below(order_count)))
          orders.set(row, note, :text(at.zero_pad(80 + rng.below(400))))
        }
      }

      orders.drop_field(note)
    }
    // Only the rows' own pages are freed here.
    :narrowed_rows => {
      codes = add_texts(edit orders, 16, :text(16))
      notes = add_texts(edit orders, 1, :text(500))
      fill(edit orders, notes, () => 80)
      for code in codes { orders.drop_field(code) }
    }
    // These outgrow the row, so the sweep has to store them apart.
    :widened_texts => {
      codes = add_texts(edit orders, 10, :text(16))
      fill(edit orders, codes, () => 16)
      for code in codes { orders.widen_field(code, :text(40)) }
    }
  }

  orders
}

data UnknownLoad {}

UnknownLoad is Shown {
  fn text(self) -> Text { "name one of {Load.all.map(load => load.name).join(", ")}" }
}

fn main() {
  [name] = Env.args() else fail UnknownLoad {}
  load = Load.from_name(name.utf8_lossy()) else fail UnknownLoad {}
  var orders = changed_table(load), times = List<Duration>(), is_done = false
  while not is_done {
    start = Clock.monotonic()
    is_done = orders.sweep(budget).is_done
    times.push(Clock.monotonic() - start)
  }

  times.sort()
  Console.print("{load.name}: median {times[times.size / 2]}, longest {times[times.size - 1]}")
}
