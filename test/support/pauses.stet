// Checks by the clock that no call pauses for long when a field is dropped and swept.

import rows { Field, Table }
import ./checks { verify }

const budget = 1000

// A sweep averages 0.02 ms, and the one that frees the largest block of memory takes 2 or 3 ms.
const limit = 10ms

// A busy machine can hold up any one call, but not a call in each of this many runs.
const max_runs = 21

// Returns the time of the slowest call, from the drop to the last sweep.
fn longest_call(edit orders: Table, dropped: Field) -> Duration {
  var start = Clock.monotonic()
  orders.drop_field(dropped)
  var longest = Clock.monotonic() - start, is_done = false
  while not is_done {
    start = Clock.monotonic()
    is_done = orders.sweep(budget).is_done
    longest = max(longest, Clock.monotonic() - start)
  }

  longest
}

// `fill` is given a new table for each run, and returns the field to drop.
pub fn check_pauses(title: Str, fill: fn(edit Table) -> Field fails rows.Problem) {
  var best = 1h
  for _ in 0..max_runs {
    var orders = Table.new()
    dropped = fill(edit orders)
    best = min(best, longest_call(edit orders, dropped))
    if best <= limit { break }
  }

  Console.print("{title}: the longest call took {best}")
  verify(best <= limit, "the longest call")
}
