// Short texts, each in a slot of one to four chunks. They're all parts of one Text, so a read
// needn't check again that the bytes are UTF-8.

const chunk_size = 16
pub const max_chunks = 4
pub const max_short = chunk_size * max_chunks
const blanks: Text = " ".repeat(max_short)

// A chunk that isn't the first of its slot has a span of 0.
pub spec data Slot { span: Int, bytes: List<u8> }

pub type Chunks { text: Text = "", pub readonly slots: ProofOnly<List<Slot>> = proof_only([]) }
  claim @text.size == chunk_size * @slots.size
  claim are_apart(@slots)
  claim every index, slot in @slots { slot.lies_at(@text.bytes, chunk_size * index) }

spec fn are_apart(slots: [Slot]) -> Bool {
  every later in 0..slots.size {
    every index in 0..later { slots[later].span == 0 or index + slots[index].span <= later }
  }
}

pub spec fn starts_char(bytes: [u8], at: Int) -> Bool {
  0 <= at <= bytes.size and (at == bytes.size or bytes[at] < 0x80 or bytes[at] >= 0xc0)
}

spec fn Slot.lies_at(self, bytes: [u8], start: Int) -> Bool {
  opaque

  (text_end, end) = (start + @bytes.size, start + chunk_size * @span)
  @span == 0
    or (0 <= start <= text_end <= end <= bytes.size
      and bytes[start..text_end] == @bytes
      and starts_char(bytes, start)
      and starts_char(bytes, text_end)
      and starts_char(bytes, end))
}

pub fn span_for(size: Size) -> Size { (size + chunk_size - 1) / chunk_size }

pub fn Chunks.new() -> Chunks { Chunks {} }

// An empty text is read from the very start, where there needn't be a slot.
pub inline fn Chunks.read(self, index: Size, size: Size) -> Str {
  proved require index + size == 0 or @has(index, size)
  claim result.size == size and (size == 0 or result.bytes == @slots[index].bytes)
  claim never panics

  start = index * chunk_size
  @text[start..start + size]
}

pub inline fn Chunks.bytes(self, index: Size, size: Size) -> [u8] {
  proved require @has(index, size)
  claim result == @slots[index].bytes
  claim never panics

  start = index * chunk_size
  @text.bytes[start..start + size]
}

pub spec fn Chunks.has(self, index: Int, size: Int) -> Bool {
  @slots.get(index) is some(slot) and slot.span > 0 and slot.bytes.size == size
}

// Adds a slot at the end.
pub inline fn Chunks.push(edit self, text: Str) {
  proved require 0 < text.size <= max_short
  claim @slots.size == old @slots.size + span_for(text.size)
  claim every index in 0..old @slots.size { @slots[index] == (old @slots)[index] }
  claim @slots[old @slots.size] == Slot { span: span_for(text.size), bytes: text.bytes }
  claim never panics

  span = span_for(text.size)
  @text.add(text)
  @text.add(blanks[text.size..span * chunk_size])
  spec (added, rest) = (Slot { span, bytes: text.bytes }, Slot { span: 0, bytes: [] })

  @slots = proof_only(@slots + [added, rest, rest, rest][..span])
}

// Puts another text in a slot.
pub inline fn Chunks.rewrite(edit self, index: Size, text: Str) {
  proved require 0 < text.size <= max_short
  proved require index < @slots.size and @slots[index].span == span_for(text.size)
  claim @slots
    == (old @slots).with_item_at(index, Slot { span: span_for(text.size), bytes: text.bytes })
  claim never panics

  (start, size) = (index * chunk_size, span_for(text.size) * chunk_size)

  // The old text is blanked first, or the new one might end inside one of its characters.
  @text.replace_range(start, start + size, blanks[..size])
  @text.replace_range(start, start + text.size, text)
  spec written = Slot { span: span_for(text.size), bytes: text.bytes }

  @slots = proof_only(@slots.with_item_at(index, written))
}
