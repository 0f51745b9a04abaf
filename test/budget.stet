// Checks by the clock that a sweep's budget bounds its work, when a field that has five million
// different texts is dropped. Freeing them all at once takes some 50 ms.

import random
import rows { RowId, Table }

const order_count = 5_000_000
const budget = 1000

// A sweep averages 0.02 ms, and the one that frees the largest block of memory takes 2 or 3 ms.
const limit = 10ms

type History = untouched | emptied | rewritten

data TooSlow { note_size: Int, history: History, longest: Duration }

// Returns the time of the slowest call, from the drop to the last sweep.
fn longest_call(note_size: Int, history: History) -> Duration {
  var orders = Table.new()
  _ = orders.add_field("total", :int32, :int(0))
  note = orders.add_field("note", :text(500), :text(""))
  for id in 0..order_count { _ = orders.insert([(note, :text(id.zero_pad(note_size)))]) }
  var rng = random.new(1)
  match history {
    :untouched => {}
    :emptied => for id in 0..order_count { orders.remove(RowId(u32(id))) }
    :rewritten => for at in 0..order_count {
      row = RowId(u32(rng.below(order_count)))
      orders.set(row, note, :text(at.zero_pad(note_size + rng.below(400))))
    }
  }

  var start = Clock.monotonic()
  orders.drop_field(note)
  var longest = Clock.monotonic() - start, is_done = false
  while not is_done {
    start = Clock.monotonic()
    is_done = orders.sweep(budget).is_done
    longest = max(longest, Clock.monotonic() - start)
  }

  longest
}

fn main() {
  // Texts of up to 64 bytes are stored in another way than longer ones.
  loads: [(Int, History)] = [(80, :untouched), (64, :untouched), (80, :emptied), (80, :rewritten)]
  for (note_size, history) in loads {
    // A busy machine can hold up any one call, but not a call in each of this many runs.
    var longest = longest_call(note_size, history)
    for _ in 0..20 {
      if longest > limit { longest = min(longest, longest_call(note_size, history)) }
    }

    Console.print("{history} notes of {note_size} bytes: the longest call took {longest}")
    if longest > limit { fail TooSlow { note_size, history, longest } }
  }
}
