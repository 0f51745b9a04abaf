// The texts of one field. A row holds only a ticket for its text, so an empty text takes no room
// here, an upgrade moves no text, and a read needn't check again that the bytes are UTF-8. Rows
// with the same short text usually share it, which keeps a field such as a city in the cache.

import ./recent { Recent, are_equal, hash_of }

// A short text lies in a slot of one to four chunks. A long one has an allocation of its own.
const chunk_size = 16
const max_chunks = 4
const max_short = chunk_size * max_chunks
const blanks: Text = " ".repeat(max_short)

// A ticket has a text's size, or `long_mark`, above the number of its first chunk or its index
// among the long texts. This many bits would number the chunks even if each of 2^32 rows had left
// behind a slot of every size.
const index_bits = 36
const long_mark = max_short + 1

pub const ticket_size = 6

pub type Ticket = Int where 0 <= it < 1 << (8 * ticket_size)

const empty_ticket = 0

fn ticket_for(size: Int, index: Int) -> Ticket { (size << index_bits) | index }
fn size_in(ticket: Ticket) -> Int { ticket >> index_bits }
fn index_in(ticket: Ticket) -> Size { ticket & ((1 << index_bits) - 1) }

// A text that reaches this many holders is no longer counted, and stays as long as its field does.
const pinned: u16 = 0xffff

// After this many new texts in a row, a field is taken to have few repeats.
const patience = 1000

data Long { text: Text, holders: u16 }

pub type Texts {
  chunks: Text = "",
  holders: List<u16> = [],  // This is indexed by chunk, and a slot uses its first chunk's.
  sizes: List<u8> = [],     // So is this. An unused slot's size is 0.
  long: List<Long> = [],
  free: List<List<Size>> = [],  // These are the unused indexes, for each `size_class`.
  recent: Recent = Recent.new(),
  added_since_repeat: Size = 0,
  pub readonly first_default: Ticket = empty_ticket,
  pub readonly default: Ticket = empty_ticket,
}

// The first default is pinned, so that upgrades can copy its ticket without counting.
pub fn Texts.new(first_default: Str = "") -> Texts {
  var texts = Texts {}
  ticket = texts.add(first_default)
  if ticket != empty_ticket { texts.holders_of(ticket) = pinned }
  (texts.first_default, texts.default) = (ticket, ticket)
  texts
}

pub fn Texts.set_default(edit self, text: Str) {
  @release(@default)
  @default = @add(text)
}

// Short texts have a class for each size of slot, and long ones come after those.
fn size_class(size: Int) -> Int { (size - 1) / chunk_size }

pub inline fn Texts.text(self, ticket: Ticket) -> Str {
  size = size_in(ticket)
  if size > max_short { return @long[index_in(ticket)].text }
  start = index_in(ticket) * chunk_size
  @chunks[start..start + size]
}

// Stores a text until its ticket is released.
pub inline fn Texts.add(edit self, text: Str) -> Ticket {
  if text.is_empty() { return empty_ticket }
  if text.size > max_short { @add_long(text) } else { ticket_for(text.size, @add_short(text)) }
}

fn Texts.add_short(edit self, text: Str) -> Size {
  require 0 < text.size <= max_short

  // Hashing is wasted on a field whose texts never repeat. One in 16 is still tried, in case they
  // start.
  @added_since_repeat += 1
  if @added_since_repeat > patience and @added_since_repeat % 16 != 0 { return @fill_slot(text) }
  hash = hash_of(text)
  if @recent.find(hash, guess => @has_at(guess, text)) is some(found) {
    if @holders[found] != pinned { @holders[found] += 1 }
    @added_since_repeat = 0
    return found
  }

  index = @fill_slot(text)
  if u32.of(index) is some(place) { @recent.add(hash, place) }
  index
}

inline fn Texts.has_at(self, index: Size, text: Str) -> Bool {
  start = index * chunk_size
  @sizes[index] == text.size and are_equal(@chunks.bytes[start..start + text.size], text)
}

fn Texts.fill_slot(edit self, text: Str) -> Size {
  require 0 < text.size <= max_short

  count = size_class(text.size) + 1
  slot_size = count * chunk_size
  if @reuse(text.size) is some(index) {
    // The old text is blanked first, or the new one might end inside one of its characters.
    start = index * chunk_size
    @chunks.replace_range(start, start + slot_size, blanks[..slot_size])
    @chunks.replace_range(start, start + text.size, text)
    @holders[index] = 1
    @sizes[index] = u8(text.size)
    return index
  }

  index = @holders.size
  @chunks.add(text)
  @chunks.add(blanks[text.size..slot_size])
  for chunk in 0..count {
    @holders.push(if chunk == 0 { 1 } else { 0 })
    @sizes.push(if chunk == 0 { u8(text.size) } else { 0 })
  }

  index
}

fn Texts.add_long(edit self, text: Str) -> Ticket {
  added = Long { text, holders: 1 }
  index = @reuse(long_mark) else @long.size
  if index == @long.size { @long.push(added) } else { @long[index] = added }
  ticket_for(long_mark, index)
}

fn Texts.reuse(edit self, size: Int) -> Size? {
  edit unused = try @free.get(size_class(size))
  unused.pop()
}

inline fn Texts.holders_of(self, ticket: Ticket) -> edit u16 {
  index = index_in(ticket)
  if size_in(ticket) > max_short { @long[index].holders } else { @holders[index] }
}

// Counts a copy of a ticket, which has to be released too.
pub inline fn Texts.share(edit self, ticket: Ticket) {
  if ticket == empty_ticket { return }
  edit holders = @holders_of(ticket)
  if holders != pinned { holders += 1 }
}

pub inline fn Texts.release(edit self, ticket: Ticket) {
  if ticket == empty_ticket { return }
  edit holders = @holders_of(ticket)
  if holders != pinned { holders -= 1 }
  if holders == 0 { @discard(ticket) }
}

fn Texts.discard(edit self, ticket: Ticket) {
  if size_in(ticket) > max_short {
    @long[index_in(ticket)].text = ""
  } else {
    @sizes[index_in(ticket)] = 0
  }

  class = size_class(size_in(ticket))
  @free.grow_to(class + 1, [])
  @free[class].push(index_in(ticket))
}

// Each long text is freed on its own, so this is the work that it takes to free them all. It counts
// their unused places too.
pub fn Texts.left_to_free(self) -> Size { @long.size }

// Frees some of a dropped field's long texts. The rest of its memory is in a few blocks.
pub fn Texts.free_last(edit self, count: Size) {
  require count <= @long.size

  @long.truncate(@long.size - count)
}
