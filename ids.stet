// A set of row ids, with a bit for each. Unlike a BitSet, it has all the words of every page,
// whichever bits are set.

import ./limits { for_each_id, id_limit }

pub const rows_per_page = 512
pub const words_per_page = rows_per_page / 64

pub type Ids { words: List<u64>, pub readonly members: ProofOnly<List<Bool>> }
  claim @members.size == id_limit
    and @words.size * 64 <= id_limit
    and @words.size % words_per_page == 0
  claim every id, is_member in @members {
    is_member == (id / 64 < @words.size and has_bit(@words[id / 64], id % 64))
  }

spec fn has_bit(word: u64, at: Int) -> Bool {
  opaque

  0 <= at < 64 and (word >> at) & 1 != 0
}

inline fn with_bit(word: u64, at: Size, is_set: Bool) -> u64 {
  require at < 64

  claim every each in 0..64 {
    has_bit(result, each) == if each == at { is_set } else { has_bit(word, each) }
  }

  if is_set { word | (u64(1) << at) } else { word & ~(u64(1) << at) }
}

inline fn highest_bit(word: u64) -> Size? {
  claim match result {
    some(at) => at < 64 and has_bit(word, at)
    none => every each in 0..64 { not has_bit(word, each) }
  }

  Size.of(word.bit_width() - 1)
}

inline fn take_lowest_bit(edit word: u64) -> Size? {
  claim match result {
    some(at) => at < 64 and has_bit(old word, at) and every each in 0..64 {
      has_bit(word, each) == (each != at and has_bit(old word, each))
        and (each >= at or not has_bit(old word, each))
    }
    none => every each in 0..64 { not has_bit(old word, each) }
  }

  if word == 0 { return none }
  at = word.trailing_zeros()
  word &= word - 1
  at
}

pub fn Ids.new() -> Ids {
  claim result.page_count() == 0

  Ids { words: [], members: proof_only(for_each_id(false)) }
}

pub spec fn Ids.page_count(self) -> Int { @words.size / words_per_page }

pub fn Ids.add_page(edit self) {
  proved require @page_count() * rows_per_page < id_limit
  claim @page_count() == (old self).page_count() + 1
  claim never panics

  @words.grow_by(words_per_page, 0)
}

pub inline fn Ids.has(self, id: u32) -> Bool {
  claim result == @members[id]

  @words.get(id / 64) is some(word) and (word >> (id % 64)) & 1 != 0
}

pub inline fn Ids.put(edit self, id: u32, is_member: Bool) {
  proved require id / rows_per_page < @page_count()
  claim @members == (old @members).with_item_at(id, is_member)
    and @page_count() == (old self).page_count()
  claim never panics

  @words[id / 64] = with_bit(@words[id / 64], id % 64, is_member)
  @members = proof_only(@members.with_item_at(id, is_member))
}

pub spec fn member_count(members: [Bool], from: Int, to: Int) -> Int {
  decreases max(to - from, 0)

  if to <= from {
    0
  } else {
    member_count(members, from, to - 1) + Int(members.get(to - 1) == true)
  }
}

spec fn ones_from(word: u64, at: Int) -> Int {
  opaque

  if 0 <= at < 64 { (word >> at).count_ones() } else { 0 }
}

proof fn one_bit_is_counted(word: u64, at: Int) {
  require 0 <= at < 64

  claim ones_from(word, at) == ones_from(word, at + 1) + Int(has_bit(word, at)) by bits
}

proof fn word_is_counted(all: Ids, from: Int, at: Int, bits: Int) {
  require 0 <= at < all.words.size, from <= 64 * at, 0 <= bits <= 64

  claim member_count(all.members, from, 64 * at + bits) + ones_from(all.words[at], bits)
    == member_count(all.members, from, 64 * at) + all.words[at].count_ones()

  if bits > 0 {
    word_is_counted(all, from, at, bits - 1)
    one_bit_is_counted(all.words[at], bits - 1)
  }
}

pub fn Ids.count(self, number: u32) -> Size {
  proved require number < @page_count()
  claim result == member_count(@members, number * rows_per_page, (number + 1) * rows_per_page)
  claim never panics

  spec first = number * words_per_page
  var count: Size = 0
  for at, word in @words.chunk(number, words_per_page) {
    invariant count == member_count(@members, 64 * first, 64 * (first + at)) and count <= 64 * at

    proof word_is_counted(self, 64 * first, first + at, 64)
    count += word.count_ones()
  }

  count
}

pub inline fn Ids.last(self, number: u32) -> u32? {
  proved require number < @page_count()
  claim match result {
    some(id) => id / rows_per_page == number and @members[id]
    none => every id: u32 { id / rows_per_page != number or not @members[id] }
  }

  claim never panics

  end = (Int(number) + 1) * words_per_page
  for at in reverse end - words_per_page..end {
    if highest_bit(@words[at]) is some(bit) { return u32(64 * at + bit) }
  }

  none
}

pub spec fn are_rising(list: [u32]) -> Bool {
  every later in 0..list.size {
    every at in 0..later { list[at] < list[later] }
  }
}

pub fn Ids.list(self, number: u32) -> List<u32> {
  proved require number < @page_count()
  claim are_rising(result) and every id in result { id / rows_per_page == number and @members[id] }
  claim every id: u32 {
    if id / rows_per_page == number and @members[id] { result.has(id) }
  }

  claim never panics

  var found = List<u32>()
  found.reserve_exact(@count(number))
  first = Int(number) * words_per_page
  for at in first..first + words_per_page {
    var left = @words[at]
    loop {
      invariant are_rising(found)
        and every id in found { 64 * first <= id < 64 * at + 64 and @members[id] }
      invariant every bit in 0..64 {
        if has_bit(left, bit) {
          has_bit(@words[at], bit) and every id in found { id < 64 * at + bit }
        }
      }

      invariant every id: u32 {
        if 64 * first <= id < 64 * at + 64 and @members[id] {
          found.has(id) or (id / 64 == at and has_bit(left, id % 64))
        }
      }

      lowest = take_lowest_bit(edit left) else break
      found.push(u32(64 * at + lowest))
    }
  }

  found
}

// Some of 64 consecutive ids.
pub type Batch { first: u32, word: u64 }
  claim @first % 64 == 0

pub spec fn Batch.has(self, id: u32) -> Bool {
  opaque

  @first <= id < @first + 64 and has_bit(@word, id - @first)
}

pub inline fn Batch.pop(edit self) -> u32? {
  claim if result is some(id) {
    (old self).has(id)
  } else {
    every id: u32 { not @has(id) }
  }

  claim every id: u32 { @has(id) == ((old self).has(id) and id != result) }
  claim never panics

  @first + u32(try take_lowest_bit(edit @word))
}

pub inline fn Ids.batch(self, number: u32, at: Size) -> Batch {
  proved require number < @page_count() and at < words_per_page
  claim every id: u32 {
    result.has(id) == (id / 64 == number * words_per_page + at and @members[id])
  }

  claim never panics

  index = Int(number) * words_per_page + at
  Batch { first: u32(64 * index), word: @words[index] }
}
