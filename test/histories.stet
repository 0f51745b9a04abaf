// Checks by the clock that a sweep's budget bounds its work, whatever has happened to a dropped
// field's texts. It draws their sizes, and rounds of inserts, writes and removals in random order.
// Another field's texts come and go among them, and that one is kept.

import random
import rows { Field, RowId, Table }
import ./support/pauses { check_pauses }

const order_count = 500_000
const filler: Text = "x".repeat(4000)

type Round = insert | rewrite | clear | remove

type Load { dropped: Field, kept: Field, rng: random.Rng, ids: List<RowId> = [] }

fn Load.run(edit self, edit orders: Table, round: Round) {
  smallest = @rng.below(1000)
  spread = [1, 100, 3000][@rng.below(3)]
  for _ in 0..if round is :clear | :remove { @ids.size / 4 } else { order_count } {
    text = filler[..smallest + @rng.below(spread)]
    match round {
      :insert => {
        other = filler[..@rng.below(200)]
        @ids.push(orders.insert([(@dropped, :text(text)), (@kept, :text(other))]))
      }
      :rewrite => orders.set(@ids[@rng.below(@ids.size)], @dropped, :text(text))
      :clear => orders.set(@ids[@rng.below(@ids.size)], @dropped, :text(""))
      :remove => orders.remove(@ids.swap_remove(@rng.below(@ids.size)))
    }
  }
}

fn fill(edit orders: Table, seed: u64) -> Field {
  dropped = orders.add_field("note", :text(4000), :text(""))
  kept = orders.add_field("address", :text(200), :text(""))
  var load = Load { dropped, kept, rng: random.new(seed) }
  load.run(edit orders, :insert)
  for _ in 0..3 {
    load.run(edit orders, Round.all[load.rng.below(Round.all.size)])
  }

  dropped
}

fn main() {
  for seed in u64(0)..8 {
    check_pauses("history {seed}", (edit orders) => fill(edit orders, seed))
  }
}
