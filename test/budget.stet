// Checks by the clock that a sweep's budget bounds its work, when a field that has five million
// different texts is dropped. Freeing them all at once takes some 50 ms.

import random
import rows { Field, RowId, Table }
import ./support/pauses { check_pauses }

const order_count = 5_000_000

type History = untouched | emptied | rewritten

fn fill(edit orders: Table, note_size: Int, history: History) -> Field {
  _ = orders.add_field("total", :int32, :int(0))
  note = orders.add_field("note", :text(500), :text(""))
  for id in 0..order_count { _ = orders.insert([(note, :text(id.zero_pad(note_size)))]) }
  var rng = random.new(1)
  match history {
    :untouched => {}
    :emptied => for id in 0..order_count { orders.remove(RowId(u32(id))) }
    :rewritten => for at in 0..order_count {
      row = RowId(u32(rng.below(order_count)))
      orders.set(row, note, :text(at.zero_pad(note_size + rng.below(400))))
    }
  }

  note
}

fn main() {
  // Texts of up to 64 bytes are stored in another way than longer ones.
  loads: [(Int, History)] = [(80, :untouched), (64, :untouched), (80, :emptied), (80, :rewritten)]
  for (note_size, history) in loads {
    check_pauses(
      "{history} notes of {note_size} bytes",
      (edit orders) => fill(edit orders, note_size, history),
    )
  }
}
