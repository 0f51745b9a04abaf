// Counts the texts that take up room, so that a test can see a leak.
pub fn stored_count(stored: Slots) -> Int {
  stored.sizes.count(size => size > 0) + stored.long.count(long => not long.text.is_empty())
}

pub fn long_count(dropped: Dropped) -> Int { dropped.long.count(long => not long.text.is_empty()) }
