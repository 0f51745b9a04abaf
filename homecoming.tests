test "pages that become due together take turns" {
  var coming = Homecoming.new()
  for number in u32(0)..3 {
    coming.set_count(number, min_returning - 2)
    for _ in 0..=number { coming.count_one(number) }
  }

  turns = List.filled_by(3 * upgrades_per_turn, _ => coming.next_page())
  expect turns[0] == 2 and turns[upgrades_per_turn] == 1
  expect turns.count(turn => turn is not none) == 2
}
