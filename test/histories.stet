// Checks by the clock that a sweep's budget bounds its work, whatever has happened to a dropped
// field's texts. It draws their sizes, and rounds of inserts, writes and removals in random order.
// Another field's texts come and go among them, and that one is kept.

import random
import rows { Field, RowId, Table }

const order_count = 500_000
const budget = 1000
const limit = 10ms
const filler: Text = "x".repeat(4000)

type Round = insert | rewrite | clear | remove

type Load { orders: Table, dropped: Field, kept: Field, rng: random.Rng, ids: List<RowId> = [] }

fn Load.run(edit self, round: Round) {
  smallest = @rng.below(1000)
  spread = [1, 100, 3000][@rng.below(3)]
  for _ in 0..if round is :clear | :remove { @ids.size / 4 } else { order_count } {
    text = filler[..smallest + @rng.below(spread)]
    match round {
      :insert => {
        other = filler[..@rng.below(200)]
        @ids.push(@orders.insert([(@dropped, :text(text)), (@kept, :text(other))]))
      }
      :rewrite => @orders.set(@ids[@rng.below(@ids.size)], @dropped, :text(text))
      :clear => @orders.set(@ids[@rng.below(@ids.size)], @dropped, :text(""))
      :remove => @orders.remove(@ids.swap_remove(@rng.below(@ids.size)))
    }
  }
}

// Returns the time of the slowest call, from the drop to the last sweep.
fn longest_call(seed: u64) -> Duration {
  var orders = Table.new()
  dropped = orders.add_field("note", :text(4000), :text(""))
  kept = orders.add_field("address", :text(200), :text(""))
  var load = Load { orders, dropped, kept, rng: random.new(seed) }
  load.run(:insert)
  for _ in 0..3 { load.run(Round.all[load.rng.below(Round.all.size)]) }

  var start = Clock.monotonic()
  load.orders.drop_field(dropped)
  var longest = Clock.monotonic() - start, is_done = false
  while not is_done {
    start = Clock.monotonic()
    is_done = load.orders.sweep(budget).is_done
    longest = max(longest, Clock.monotonic() - start)
  }

  longest
}

data TooSlow { seed: u64, longest: Duration }

fn main() {
  for seed in u64(0)..8 {
    // A busy machine can hold up any one call, but not a call in each of this many runs.
    var longest = longest_call(seed)
    for _ in 0..20 {
      if longest > limit { longest = min(longest, longest_call(seed)) }
    }

    Console.print("history {seed}: the longest call took {longest}")
    if longest > limit { fail TooSlow { seed, longest } }
  }
}
