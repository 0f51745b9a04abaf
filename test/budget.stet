// Checks by the clock that a sweep's budget bounds its work, when a field that has five million
// different texts is dropped. Freeing them all at once takes some 50 ms.

import rows { RowId, Table }

const order_count = 5_000_000
const budget = 1000

// A sweep averages 0.02 ms, and the one that frees the largest block of memory takes 2 or 3 ms.
const limit = 10ms

data TooSlow { note_size: Int, is_emptied: Bool, longest: Duration }

// Returns the time of the slowest call, from the drop to the last sweep.
fn longest_call(note_size: Int, is_emptied: Bool) -> Duration {
  var orders = Table.new()
  _ = orders.add_field("total", :int32, :int(0))
  note = orders.add_field("note", :text(200), :text(""))
  for id in 0..order_count { _ = orders.insert([(note, :text(id.zero_pad(note_size)))]) }
  if is_emptied {
    for id in 0..order_count { orders.remove(RowId(u32(id))) }
  }

  var start = Clock.monotonic()
  orders.drop_field(note)
  var longest = Clock.monotonic() - start, is_done = false
  while not is_done {
    start = Clock.monotonic()
    is_done = orders.sweep(budget).is_done
    longest = max(longest, Clock.monotonic() - start)
  }

  longest
}

fn main() {
  // Texts of up to 64 bytes are stored in another way than longer ones.
  for (note_size, is_emptied) in [(80, false), (64, false), (80, true)] {
    // A busy machine can hold up any one call, but not a call in each of this many runs.
    var longest = longest_call(note_size, is_emptied)
    for _ in 0..20 {
      if longest > limit { longest = min(longest, longest_call(note_size, is_emptied)) }
    }

    Console.print("notes of {note_size} bytes: the longest call took {longest}")
    if longest > limit { fail TooSlow { note_size, is_emptied, longest } }
  }
}
