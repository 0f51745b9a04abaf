// Counts the texts that take up room, so that a test can see a leak.
pub fn stored_count(texts: Texts) -> Int {
  texts.sizes.count(size => size > 0) + texts.long.count(long => not long.text.is_empty())
}
