// Stores one field's texts, hands out a ticket for each, and counts the tickets. Equal short texts
// usually share a slot, which keeps a field such as a city in the cache.

import ./chunks { Chunks, max_chunks, max_short, span_for }
import ./limits { count_one, out_of_room }
import ./numbering { Numbering }
import ./recent { Recent, are_equal, hash_of }
import ./shelves { Abandoned, Shelves, max_long }

// A ticket has a text's size, or `long_mark`, above the number of its first chunk or its index
// among the long texts. This many bits would number the chunks even if each of 2^32 rows had left
// behind a slot of every size.
const index_limit = 1 << 36
const long_mark = max_short + 1

pub const ticket_size = 6

pub type Ticket = Int where 0 <= it < 1 << (8 * ticket_size)

const empty_ticket = 0

fn ticket_for(size: Int, index: Int) -> Ticket { size * index_limit + index }
fn size_in(ticket: Ticket) -> Size { ticket / index_limit }
fn index_in(ticket: Ticket) -> Size { ticket % index_limit }

// A text that reaches this many holders is no longer counted, and stays as long as its field does.
pub const pinned: u16 = 0xffff

// After this many new texts in a row, a field is taken to have few repeats.
const patience = 1000

pub type Slots {
  chunks: Chunks = Chunks.new(),
  holders: List<u16> = [],  // This is indexed by chunk, and a slot uses its first chunk's.
  sizes: List<u8> = [],     // So is this. An unused slot's size is 0.
  long: Shelves = Shelves.new(),
  long_holders: List<u16> = [],
  free: Free = Free {},
  recent: Recent = Recent.new(),
  added_since_repeat: Size = 0,
}
  claim @holders.size == @chunks.slots.size and @sizes.size == @holders.size
  claim @holders.size <= index_limit and @long_holders.size <= index_limit
  claim @long_holders.size == @long.texts.size
  claim every index, text in @long.texts { (text.size > 0) == (@long_holders[index] > 0) }
  claim every index, size in @sizes {
    slot = @chunks.slots[index]
    (size > 0) == (@holders[index] > 0)
      and (size == 0 or (slot.bytes.size == size and slot.span == span_for(size)))
  }
  claim every class in 0..max_chunks {
    every index in @free.list(class) {
      index < @sizes.size and @sizes[index] == 0 and @chunks.slots[index].span == class + 1
    }
  }
  claim every index in @free.list(max_chunks) {
    index < @long_holders.size and @long_holders[index] == 0
  }

// The unused indexes. Short texts have a class for each size of slot, and long ones come after.
type Free { classes: List<List<Size>> = [] }
  claim every unused in @classes {
    every later in 0..unused.size {
      every at in 0..later { unused[at] != unused[later] }
    }
  }

spec fn Free.list(self, class: Int) -> [Size] { @classes.get(class) else [] }

inline fn Free.pop(edit self, class: Size) -> Size? {
  claim match result {
    some(index) => (old self).list(class).has(index) and not @list(class).has(index)
    none => true
  }

  claim every other in 0..=max_chunks {
    every index in @list(other) { (old self).list(other).has(index) }
  }

  claim never panics

  edit unused = try @classes.get(class)
  unused.pop()
}

inline fn Free.push(edit self, class: Size, index: Size) {
  proved require class <= max_chunks and not @list(class).has(index)
  claim every other in 0..=max_chunks {
    every each in @list(other) {
      (other == class and each == index) or (old self).list(other).has(each)
    }
  }

  claim never panics

  @classes.grow_to(class + 1, [])
  @classes[class].push(index)
}

// The number of times that a ticket has been given out and not released, or `pinned`.
pub spec fn Slots.count(self, ticket: Ticket) -> Int {
  (size, index) = (size_in(ticket), index_in(ticket))
  if ticket == empty_ticket {
    pinned
  } else if size == long_mark and index < @long_holders.size {
    @long_holders[index]
  } else if 0 < size <= max_short and index < @sizes.size and @sizes[index] == size {
    @holders[index]
  } else {
    0
  }
}

// The text that a ticket stands for, or none if nobody holds it.
pub spec fn Slots.content(self, ticket: Ticket) -> List<u8>? {
  if @count(ticket) == 0 { return none }
  if ticket == empty_ticket { return some([]) }
  index = index_in(ticket)
  some(if size_in(ticket) == long_mark { @long.texts[index] } else { @chunks.slots[index].bytes })
}

// One ticket's count changed by this much, and no text changed that's held before and after.
pub spec fn recounts(before: Slots, after: Slots, ticket: Ticket, change: Int) -> Bool {
  was = before.count(ticket)
  after.count(ticket) == (if was == pinned { was } else { was + change })
    and (was == 0 or was + change == 0 or after.content(ticket) == before.content(ticket))
    and every other: Ticket {
      if other != ticket {
        after.count(other) == before.count(other) and after.content(other) == before.content(other)
      }
    }
}

pub fn Slots.new() -> Slots {
  claim every ticket: Ticket { result.count(ticket) == 0 or result.count(ticket) == pinned }

  Slots {}
}

pub inline fn Slots.text(self, ticket: Ticket) -> Str {
  proved require @content(ticket) is not none
  claim @content(ticket) == result.bytes
  claim never panics

  size = size_in(ticket)
  if size > max_short { @long.read(index_in(ticket)) } else { @chunks.read(index_in(ticket), size) }
}

// This is `text` for a ticket that nobody may hold.
pub inline fn Slots.find(self, ticket: Ticket) -> Str? {
  claim if result is some(text) { @content(ticket) == text.bytes } else { @count(ticket) == 0 }
  claim never panics

  (size, index) = (size_in(ticket), index_in(ticket))
  is_held = if size == long_mark {
    @long_holders.get(index) is some(holders) and holders > 0
  } else {
    0 < size <= max_short and @sizes.get(index) == u8(size)
  }

  if is_held or ticket == empty_ticket { @text(ticket) } else { none }
}

pub inline fn Slots.is_shared(self, ticket: Ticket) -> Bool {
  proved require @count(ticket) > 0
  claim result == (@count(ticket) > 1)
  claim never panics

  ticket == empty_ticket or @holders_of(ticket) > 1
}

// Stores a text until its ticket is released.
pub inline fn Slots.add(edit self, text: Str) -> Ticket {
  proved require text.size <= max_long
  claim @content(result) == text.bytes and recounts(old self, self, result, 1)
  claim never panics except [out_of_room]

  if text.is_empty() { return empty_ticket }
  if text.size > max_short { @add_long(text) } else { @add_short(text) }
}

fn Slots.add_short(edit self, text: Str) -> Ticket {
  require 0 < text.size <= max_short

  claim @content(result) == text.bytes and recounts(old self, self, result, 1)
  claim never panics except [out_of_room]

  // Hashing is wasted on a field whose texts never repeat. One in 16 is still tried, in case they
  // start.
  count_one(edit @added_since_repeat)
  if @added_since_repeat > patience and @added_since_repeat % 16 != 0 { return @fill_slot(text) }
  hash = hash_of(text)
  if @recent.find(hash, guess => @has_at(guess, text)) is some(found) {
    if @holders[found] != pinned { @holders[found] += 1 }
    @added_since_repeat = 0
    return ticket_for(text.size, found)
  }

  ticket = @fill_slot(text)
  if u32.of(index_in(ticket)) is some(place) { @recent.add(hash, place) }
  ticket
}

inline fn Slots.has_at(self, index: Size, text: Str) -> Bool {
  claim if result {
    @sizes.get(index) == u8.of(text.size) and @chunks.slots[index].bytes == text.bytes
  }

  claim never panics

  @sizes.get(index) is some(size)
    and 0 < size == text.size
    and are_equal(@chunks.bytes(index, text.size), text)
}

fn Slots.fill_slot(edit self, text: Str) -> Ticket {
  require 0 < text.size <= max_short

  claim @content(result) == text.bytes and recounts(old self, self, result, 1)
  claim never panics except [out_of_room]

  span = span_for(text.size)
  if @free.pop(span - 1) is some(index) {
    @chunks.rewrite(index, text)
    @holders[index] = 1
    @sizes[index] = u8(text.size)
    return ticket_for(text.size, index)
  }

  index = @holders.size
  if index + span > index_limit { out_of_room() }
  @chunks.push(text)
  @holders.push(1)
  @holders.grow_by(span - 1, 0)
  @sizes.push(u8(text.size))
  @sizes.grow_by(span - 1, 0)
  ticket_for(text.size, index)
}

fn Slots.add_long(edit self, text: Str) -> Ticket {
  proved require 0 < text.size <= max_long
  claim @content(result) == text.bytes and recounts(old self, self, result, 1)
  claim never panics except [out_of_room]

  index = @free.pop(max_chunks) else @long_holders.size
  if index == index_limit { out_of_room() }
  @long.put(index, text)
  if index == @long_holders.size { @long_holders.push(1) } else { @long_holders[index] = 1 }
  ticket_for(long_mark, index)
}

inline fn Slots.holders_of(self, ticket: Ticket) -> edit u16 {
  index = index_in(ticket)
  if size_in(ticket) > max_short { @long_holders[index] } else { @holders[index] }
}

// Keeps a text for good, so that copies of its ticket needn't be counted.
pub fn Slots.pin(edit self, ticket: Ticket) {
  proved require @count(ticket) > 0
  claim recounts(old self, self, ticket, pinned - (old self).count(ticket))
  claim never panics

  if ticket != empty_ticket { @holders_of(ticket) = pinned }
}

// Counts a copy of a ticket, which has to be released too.
pub inline fn Slots.share(edit self, ticket: Ticket) {
  proved require @count(ticket) > 0
  claim recounts(old self, self, ticket, 1)
  claim never panics

  if ticket == empty_ticket { return }
  edit holders = @holders_of(ticket)
  if holders != pinned { holders += 1 }
}

pub inline fn Slots.release(edit self, ticket: Ticket) {
  proved require @count(ticket) > 0
  claim recounts(old self, self, ticket, -1)
  claim never panics

  if ticket == empty_ticket { return }
  edit holders = @holders_of(ticket)
  if holders == 1 { @discard(ticket) } else if holders != pinned { holders -= 1 }
}

fn Slots.discard(edit self, ticket: Ticket) {
  proved require @count(ticket) == 1
  claim recounts(old self, self, ticket, -1)
  claim never panics

  index = index_in(ticket)
  @free.push(span_for(size_in(ticket)) - 1, index)
  if size_in(ticket) > max_short {
    @long.remove(index)
    @long_holders[index] = 0
  } else {
    (@sizes[index], @holders[index]) = (0, 0)
  }
}

// The numbers that a save has given to one field's shared texts.
pub type TextNumbers { empty: Int = numbering.no_number, short: Numbering, long: Numbering }

pub fn TextNumbers.of(stored: Slots) -> TextNumbers {
  TextNumbers { short: Numbering.of(stored.holders), long: Numbering.of(stored.long_holders) }
}

// The empty text is always shared, but takes no place among the stored ones.
fn TextNumbers.number_of(self, ticket: Ticket) -> edit Int? {
  if ticket == empty_ticket { return @empty }
  edit numbers = if size_in(ticket) > max_short { @long } else { @short }
  numbers.number_at(index_in(ticket))
}

// Returns a shared text's number. If it has none yet, it gets `next`, and this returns none.
pub inline fn TextNumbers.find_or_give(edit self, ticket: Ticket, next: Size) -> Size? {
  claim never panics

  edit number = try @number_of(ticket)
  earlier = Size.of(number)
  if earlier is none { number = next }
  earlier
}

// The texts of a field that was dropped, which can only be freed. Nothing reads `_held_memory`.
// It's here so that the sweep frees those large blocks, with their layout, and the drop stays
// instant.
pub type Dropped { long: Abandoned, _held_memory: (Chunks, List<u16>, List<u8>, List<u16>, Free) }

pub fn Slots.into_dropped(take self) -> Dropped {
  Slots { chunks: short, holders, sizes, long, long_holders, free, .. } = take self
  Dropped { long: long.abandon(), _held_memory: (short, holders, sizes, long_holders, free) }
}

// This counts the long texts, and their unused places. The rest of the memory is in a few blocks.
pub fn Dropped.left_to_free(self) -> Size { @long.left_to_free() }

pub spec fn Dropped.stored(self) -> Int { @long.stored() }

pub fn Dropped.free_last(edit self, count: Size) {
  require count <= @left_to_free()

  claim @left_to_free() == (old self).left_to_free() - count
  claim @stored() == max((old self).stored() - count, 0)

  @long.free(count)
}
