// Counts the texts that take up room, so that a test can see a leak.
pub fn stored_count(stored: Slots) -> Int {
  stored.sizes.count(size => size > 0) + shelves.shelved_count(stored.long)
}

pub fn long_count(dropped: Dropped) -> Int { shelves.unfreed_count(dropped.long) }
