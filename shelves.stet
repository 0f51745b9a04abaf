// Long texts, each under a number that the caller chooses.
//
// Texts of about the same size share a shelf of large blocks, and its last text fills any gap. So
// memory is given back a block at a time, in whatever order the texts came and went. If each had an
// allocation of its own, freeing them would leave scattered holes, which Stet's allocator saves up
// and then returns to the system in one long pause.

import ./block { Block, SlotSize, max_padding }

pub const max_long = 0xffff

const class_count = 176

type Class = Int where 0 <= it < class_count

// Slots grow by 16 bytes up to 1 KB, by 128 up to 8 KB, and then by 1 KB.
fn slot_size_of(class: Class) -> SlotSize {
  if class < 64 {
    16 * (class + 1)
  } else if class < 120 {
    128 * (class - 55)
  } else {
    1024 * (class - 111)
  }
}

// Picks the smallest slots that have room.
fn class_of(size: u16) -> Class {
  claim 0 <= slot_size_of(result) - size <= max_padding
  claim result == 0 or slot_size_of(result - 1) < size

  last = max(Int(size) - 1, 0)
  if last < 1024 { last / 16 } else if last < 8192 { last / 128 + 56 } else { last / 1024 + 112 }
}

// Where a text lies on its size's shelf. An unused number has a size of 0.
data Spot { block: Size = 0, slot: u32 = 0, size: u16 = 0 }

pub type Shelves {
  shelves: List<List<Block>> = [],  // This is indexed by class.
  spots: List<Spot> = [],
  pub readonly texts: ProofOnly<List<List<u8>>> = proof_only([]),
}
  claim @texts.size == @spots.size and @shelves.size <= class_count
  // Each text lies at its spot.
  claim every number, spot in @spots {
    spot.size == @texts[number].size
      and (spot.size == 0 or spot.has(number, @texts[number], @shelves))
  }
  // Each slot is the spot of the number that it lists, so a removed text leaves none behind.
  claim every class, shelf in @shelves {
    every at, each in shelf {
      each.slot_size == slot_size_of(class)
        and each.owners.size > 0
        and every slot, owner in each.owners {
          @spots.get(owner) is some(spot)
            and spot.size > 0
            and class_of(spot.size) == class
            and spot.block == at
            and spot.slot == slot
        }
    }
  }
  claim texts_on(@shelves) == @spots.count(spot => spot.size > 0)

// These count the texts that are really in the blocks, whatever `spots` says.
spec fn texts_in(shelf: [Block]) -> Int { shelf.sum(each => each.owners.size) }
spec fn texts_on(shelves: [List<Block>]) -> Int { shelves.sum(shelf => texts_in(shelf)) }

proof fn empty_shelves_add_nothing(before: [List<Block>], after: [List<Block>]) {
  require before.size <= after.size, identical(after[..before.size], before)
  require every at in before.size..after.size { after[at].is_empty() }
  decreases after.size

  claim texts_on(after) == texts_on(before)

  if after.size > before.size { empty_shelves_add_nothing(before, after[..after.size - 1]) }
}

// That block may be a new one.
proof fn last_block_gains_one(before: [Block], after: [Block]) {
  spec last = after.size - 1

  require 0 <= last <= before.size <= after.size, identical(after[..last], before[..last])
  require after[last].owners.size == (before.get(last)?.owners.size else 0) + 1

  claim texts_in(after) == texts_in(before) + 1
}

proof fn one_shelf_changes(before: [List<Block>], after: [List<Block>], at: Int) {
  require 0 <= at < before.size == after.size, identical(after, before.with_item_at(at, after[at]))

  claim texts_on(after) == texts_on(before) - texts_in(before[at]) + texts_in(after[at])
}

spec fn has_no_empty_block(shelf: [Block]) -> Bool {
  every each in shelf { each.owners.size > 0 }
}

spec fn Spot.has(self, number: Int, text: [u8], shelves: [List<Block>]) -> Bool {
  shelves.get(class_of(@size)) is some(shelf)
    and shelf.get(@block) is some(found)
    and @slot < found.owners.size
    and found.owners[@slot] == number
    and found.texts[@slot] == text
}

pub fn Shelves.new() -> Shelves { Shelves {} }

pub fn Shelves.read(self, number: Size) -> Str {
  proved require number < @texts.size and @texts[number].size > 0
  claim result.bytes == @texts[number]
  claim never panics

  spot = @spots[number]
  @shelves[class_of(spot.size)][spot.block].read(spot.slot, spot.size)
}

// Stores a text under a number that's unused, or is the next one.
pub fn Shelves.put(edit self, number: Size, text: Str) {
  proved require 0 < text.size <= max_long
  proved require number == @texts.size or (number < @texts.size and @texts[number].size == 0)
  claim @texts.size == max(old @texts.size, number + 1) and @texts[number] == text.bytes
  claim every other, was in old @texts { other == number or @texts[other] == was }
  claim never panics

  class = class_of(u16(text.size))
  @shelves.grow_to(class + 1, [])
  spec grown = @shelves
  spot = push_text(edit @shelves[class], slot_size_of(class), number, text)

  // Without these steps, the search is too long for a caller's release.
  proof {
    empty_shelves_add_nothing(old @shelves, grown)
    one_shelf_changes(grown, @shelves, class)
  }

  if number == @spots.size {
    @spots.push(spot)
    @texts = proof_only(@texts + [text.bytes])
  } else {
    @spots[number] = spot
    @texts = proof_only(@texts.with_item_at(number, text.bytes))
  }
}

// Adds a text at the end of a shelf, and returns its spot.
fn push_text(edit shelf: List<Block>, slot_size: SlotSize, number: Size, text: Str) -> Spot {
  proved require text.size <= max_long and 0 <= slot_size - text.size <= max_padding
  proved require every each in shelf { each.slot_size == slot_size }
  claim result.size == text.size and texts_in(shelf) == texts_in(old shelf) + 1
  claim result.block == shelf.size - 1 <= old shelf.size <= shelf.size
  claim every at in 0..result.block { identical(shelf[at], (old shelf)[at]) }
  claim shelf[result.block].slot_size == slot_size
    and shelf[result.block].owners.size == result.slot + 1
  claim if result.block < old shelf.size {
    shelf[result.block].owners == (old shelf)[result.block].owners + [number]
      and shelf[result.block].texts == (old shelf)[result.block].texts + [text.bytes]
  } else {
    shelf[result.block].owners == [number] and shelf[result.block].texts == [text.bytes]
  }

  claim never panics

  if shelf.last()?.is_full() else true { shelf.push(Block.new(slot_size)) }
  last = shelf.size - 1
  spot = Spot { block: last, slot: u32(shelf[last].owners.size), size: u16(text.size) }

  // A block grows as it's used at first, since a shelf may only ever have a few texts, or a few may
  // come and go just past the end of a block.
  if last > 0 and spot.slot == 8 { shelf[last].reserve_all() }
  shelf[last].push(number, text)
  proof last_block_gains_one(old shelf, shelf)  // This spares a caller's release the search.
  spot
}

pub fn Shelves.remove(edit self, number: Size) {
  proved require number < @texts.size and @texts[number].size > 0
  claim @texts == (old @texts).with_item_at(number, [])
  claim never panics

  gap = @spots[number]
  edit shelf = @shelves[class_of(gap.size)]
  moved = shelf[shelf.size - 1].copy_last()
  shelf[gap.block].write(gap.slot, moved)
  pop_text(edit shelf)
  @spots[moved.owner] = Spot { ..gap, size: @spots[moved.owner].size }
  @spots[number] = Spot {}
  @texts = proof_only(@texts.with_item_at(number, []))
}

inline fn pop_text(edit shelf: List<Block>) {
  proved require shelf.size > 0

  edit last = shelf[shelf.size - 1]
  if last.owners.size > 1 { last.pop() } else { shelf.pop() }
}

// Shelves that can only be freed.
pub type Abandoned { shelves: List<List<Block>>, spots: List<Spot> }
  // So once they've all been counted off, no text is left, and no block.
  claim texts_on(@shelves) <= @spots.size
  claim every shelf in @shelves { has_no_empty_block(shelf) }

pub spec fn Abandoned.stored(self) -> Int { texts_on(@shelves) }

pub fn Shelves.abandon(take self) -> Abandoned {
  Shelves { shelves, spots, .. } = take self
  Abandoned { shelves, spots }
}

// This counts the unused numbers too.
pub fn Abandoned.left_to_free(self) -> Size { @spots.size }

// Takes texts off the shelves' ends, since it no longer matters whose they are.
pub fn Abandoned.free(edit self, count: Size) {
  require count <= @left_to_free()

  claim @left_to_free() == (old self).left_to_free() - count
  claim @stored() == max((old self).stored() - count, 0)

  @spots.truncate(@spots.size - count)
  var left = count
  for at, edit shelf in @shelves {
    invariant texts_on(@shelves) == (old self).stored() - (count - left)
    invariant left == 0 or texts_on(@shelves[..at]) == 0

    spec kept = texts_in(shelf) - left
    while left > 0 and not shelf.is_empty() {
      invariant texts_in(shelf) - left == kept and has_no_empty_block(shelf)

      pop_text(edit shelf)
      left -= 1
    }
  }
}
