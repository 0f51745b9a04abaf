// Remembers where recent texts were stored, by their hashes. It may forget a text or name the wrong
// place, so the caller checks each guess. No input can make it slow, since a hash has only 8
// places.

import ./limits { count_one, out_of_room }

const ways = 8

// This many, and their texts, still fit in a core's own cache. Beyond that, looking a text up takes
// far longer than storing it again.
const max_buckets = 1 << 12

const each_byte: u64 = 0x0101_0101_0101_0101

pub type Recent {
  tags: List<u64> = [],  // A bucket has a byte of each entry's hash, or 0 for an unused entry.
  places: List<u32> = [],
  added: Size = 0,
}
  claim @places.size == @tags.size * ways

pub fn Recent.new() -> Recent { Recent {} }

fn tag_of(hash: u64) -> u64 { max(hash >> 56, 1) }

fn Recent.bucket_of(self, hash: u64) -> Int { Int(hash & 0xffff_ffff) & (@tags.size - 1) }

// Sets the top bit of each byte that's 0, and perhaps of some bytes above the lowest such.
fn zero_bytes(word: u64) -> u64 { (word -% each_byte) & ~word & (each_byte << 7) }

pub inline fn Recent.find(self, hash: u64, is_right: fn(Size) -> Bool) -> Size? {
  bucket = @bucket_of(hash)
  var matches = zero_bytes((try @tags.get(bucket)) ^ (tag_of(hash) * each_byte))
  while matches != 0 {
    place = @places[bucket * ways + matches.trailing_zeros() / 8]
    if is_right(place) { return place }
    matches &= matches - 1
  }

  none
}

pub fn Recent.add(edit self, hash: u64, place: u32) {
  claim never panics except [out_of_room]

  count_one(edit @added)

  // A field with only a few texts isn't worth any buckets.
  if @added < ways { return }
  if @added > 3 * @tags.size and @tags.size < max_buckets { @start_larger() }
  bucket = @bucket_of(hash)
  unused = zero_bytes(@tags[bucket])
  way = if unused != 0 { unused.trailing_zeros() / 8 } else { @added % ways }
  @tags[bucket] = (@tags[bucket] & ~(u64(0xff) << (8 * way))) | (tag_of(hash) << (8 * way))
  @places[bucket * ways + way] = place
}

// This forgets everything, which only costs one more copy of each text.
fn Recent.start_larger(edit self) {
  count = min(max(2 * @tags.size, 8), max_buckets)
  @added = ways
  @tags = List.filled(count, 0)
  @places = List.filled(count * ways, 0)
}

// Returns a text's first 16 bytes, with some repeated if it's shorter. Sizes vary from one text to
// the next, so from 4 bytes up this doesn't branch on them.
inline fn head(bytes: [u8]) -> (u64, u64) {
  if bytes.size < 4 { return (bytes.load_le64_padded(), 0) }
  last = bytes.size - 4
  (
    u64(bytes.load_le32(0)) | (u64(bytes.load_le32(min(4, last))) << 32),
    u64(bytes.load_le32(min(8, last))) | (u64(bytes.load_le32(min(12, last))) << 32),
  )
}

fn mix(a: u64, b: u64) -> u64 {
  (x, y) = (a ^ 0x9e37_79b9_7f4a_7c15, b ^ 0xd1b5_4a32_d192_ed03)
  (x *% y) ^ x.mul_high(y)
}

pub inline fn hash_of(bytes: [u8]) -> u64 {
  (low, high) = head(bytes)
  var hash = mix(low, high +% u64(bytes.size)), end = bytes.size
  while end > 16 {
    hash = mix(hash ^ bytes.load_le64(end - 16), bytes.load_le64(end - 8))
    end -= 16
  }

  hash
}

pub inline fn are_equal(a: [u8], b: [u8]) -> Bool {
  require a.size == b.size

  claim result == (a == b)

  if a.size <= 16 { head(a) == head(b) } else { a == b }
}
