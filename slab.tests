import random

test "it behaves like a list of rows, as it grows and shrinks across segments" (seed: u64) {
  var rng = random.new(seed), slab = Slab.new(2), model = List<u16>()
  for target in [2 * rows_per_segment + 1, rows_per_segment, rows_per_segment + 1, 0, 3] {
    while model.size < target {
      number = u16(rng.below(1 << 16))
      expect slab.push(number.le_bytes()) == model.size
      model.push(number)
    }

    while model.size > target {
      position = rng.below(model.size)
      slab.swap_remove(position)
      model.swap_remove(position)
    }

    expect List.filled_by(slab.size, position => slab.row(position).load_le16(0)) == model
    expect slab.segments.size == target.ceil_div(rows_per_segment)
  }
}
