import random

fn block_count(all: [List<Block>]) -> Int { all.sum(shelf => shelf.size) }

// Starts with the number, and ends in characters of several bytes.
fn text_of(number: Int, size: Int) -> Text {
  end = ["é", "€", "🍵"][number % 3].repeat(number % 7)
  "{number}".pad_end(size - end.size, 'x') + end
}

test "texts of every size read back, beside others that move" {
  set_time_limit(120s)
  var stored = Shelves.new()
  stored.put(0, text_of(64, 64))
  for size in 65..=max_long {
    stored.put(size % 2, text_of(size, size))
    stored.remove(1 - size % 2)
    expect stored.read(size % 2) == text_of(size, size)
  }
}

test "a shelf of several blocks keeps its texts, and shrinks as they go in any order" {
  var rng = random.new(u64(each(0..4))), stored = Shelves.new()
  kept = List.filled_by(200, number => text_of(number, max_long - rng.below(1000)))
  for number, text in kept { stored.put(number, text) }
  var left = List.filled_by(kept.size, number => number)
  rng.shuffle(edit left)
  while left.pop() is some(gone) {
    stored.remove(gone)
    expect left.all(number => stored.read(number) == kept[number])
    expect block_count(stored.shelves) == left.size.ceil_div(64)
  }
}

test "abandoned shelves give up their blocks as their texts are counted off" {
  var stored = Shelves.new()
  for number in 0..200 { stored.put(number, text_of(number, max_long)) }
  stored.remove(7)
  var left = stored.abandon()
  for blocks in [3, 2, 1, 0] {
    left.free(50)
    expect block_count(left.shelves) == blocks
  }

  expect left.left_to_free() == 0
}
