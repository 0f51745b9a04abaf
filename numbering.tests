import random

test "a shared text keeps the first number that it's given, and no other text has one" (seed: u64) {
  var rng = random.new(seed), given = Map<Int, Size>()
  most = each(2, 3, 100, 1 << 16)
  holders = List.filled_by(1 + rng.below(200), _ => u16(rng.below(most)))
  var numbers = Numbering.of(holders)
  for next in 0..600 {
    place = rng.below(holders.size)
    expect numbers.find_or_give(place, next) == given.get(place)
    if holders[place] > 1 and not given.has(place) { given[place] = next }
  }
}
