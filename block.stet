// Texts in slots of one size, packed with no gaps. They're all parts of one Text, so a read needn't
// check again that the bytes are UTF-8.

import ./chunks { starts_char }

pub const max_slot_size = 1 << 16
pub const max_padding = 1 << 10
const blanks: Text = " ".repeat(max_padding)

// With blocks of 1 or 2 MB, the longest sweep after a drop takes about four times as long.
const max_bytes = 1 << 22

pub type SlotSize = Int where 1 <= it <= max_slot_size

pub type Block {
  text: Text = "",
  pub readonly slot_size: SlotSize,
  pub readonly owners: List<Size> = [],  // The caller's own number for each text.
  pub readonly texts: ProofOnly<List<List<u8>>> = proof_only([]),
}
  claim @texts.size == @owners.size and @owners.size <= @text.size <= max_bytes
  claim are_packed(@texts, @slot_size, @text.bytes)

spec fn are_packed(texts: [List<u8>], slot_size: Int, bytes: [u8]) -> Bool {
  opaque

  bytes.size == texts.size * slot_size
    and every slot, text in texts { lies_at(text, slot * slot_size, slot_size, bytes) }
}

spec fn lies_at(text: [u8], start: Int, slot_size: Int, bytes: [u8]) -> Bool {
  (text_end, end) = (start + text.size, start + slot_size)
  0 <= start <= text_end <= end <= bytes.size
    and bytes[start..text_end] == text
    and starts_char(bytes, start)
    and starts_char(bytes, text_end)
    and starts_char(bytes, end)
}

pub fn Block.new(slot_size: SlotSize) -> Block { Block { slot_size } }

pub fn Block.is_full(self) -> Bool { @text.size + @slot_size > max_bytes }

pub fn Block.reserve_all(edit self) { @text.reserve(max_bytes - @text.size) }

pub inline fn Block.read(self, slot: Size, size: Size) -> Str {
  proved require slot < @texts.size and @texts[slot].size == size
  claim result.bytes == @texts[slot]
  claim never panics

  start = slot * @slot_size
  @text[start..start + size]
}

pub fn Block.push(edit self, owner: Size, text: Str) {
  proved require not @is_full() and 0 <= @slot_size - text.size <= max_padding
  claim @texts == old @texts + [text.bytes] and @owners == old @owners + [owner]
  claim never panics

  @text.add(text)
  @text.add(blanks[..@slot_size - text.size])
  @owners.push(owner)
  @texts = proof_only(@texts + [text.bytes])
}

pub fn Block.pop(edit self) {
  proved require @owners.size > 0
  claim @texts == (old @texts)[..old @texts.size - 1]
  claim @owners == (old @owners)[..old @owners.size - 1]
  claim never panics

  @owners.pop()
  @text.truncate(@owners.size * @slot_size)
  @texts = proof_only(@texts[..@owners.size])
}

// A copy of a slot, on its way to another.
pub type Padded { slot: Text, pub readonly owner: Size, pub readonly text: ProofOnly<List<u8>> }
  claim lies_at(@text, 0, @slot.size, @slot.bytes)

pub spec fn Padded.size(self) -> Int { @slot.size }

pub fn Block.copy_last(self) -> Padded {
  proved require @owners.size > 0
  claim result.size() == @slot_size
  claim result.owner == @owners[@owners.size - 1] and result.text == @texts[@owners.size - 1]
  claim never panics

  last = @owners.size - 1
  Padded { slot: @text[last * @slot_size..], owner: @owners[last], text: proof_only(@texts[last]) }
}

pub fn Block.write(edit self, slot: Size, moved: Padded) {
  proved require slot < @owners.size and moved.size() == @slot_size
  claim @texts == (old @texts).with_item_at(slot, moved.text)
  claim @owners == (old @owners).with_item_at(slot, moved.owner)
  claim never panics

  start = slot * @slot_size
  @text.replace_range(start, start + @slot_size, moved.slot)
  @owners[slot] = moved.owner
  @texts = proof_only(@texts.with_item_at(slot, moved.text))
}
