// These count the slots that take up room, so that a test can see a leak.
pub fn shelved_count(stored: Shelves) -> Int { slot_count(stored.shelves) }
pub fn unfreed_count(left: Abandoned) -> Int { slot_count(left.shelves) }

fn slot_count(all: [List<Block>]) -> Int { all.sum(shelf => shelf.sum(each => each.owners.size)) }
