// The kinds of field, their values, and how one value is written in a row's bytes.

import ./slots { Ticket, ticket_size }
import ./texts { Texts }

// A text's number is its capacity, in bytes of UTF-8.
pub type Kind = bool | int8 | int16 | int32 | int64 | text(u16)

// A text is borrowed, so reading one from a row doesn't copy it.
pub type Value = bool(Bool) | int(Int) | text(Str)

Value is Shown {
  fn text(self) -> Text {
    match self {
      :bool(flag) => "{flag}"
      :int(number) => "{number}"
      :text(text) => text
    }
  }
}

// The number of bytes that it takes to write out any value of this kind, with a text's length.
pub fn Kind.width(self) -> Size {
  match self {
    :bool | :int8 => 1
    :int16 => 2
    :int32 => 4
    :int64 => 8
    :text(capacity) => 2 + Int(capacity)
  }
}

pub fn Kind.holds(self, value: Value) -> Bool {
  match value {
    :bool(_) => self is :bool
    :text(text) => self is :text(capacity) and text.size <= capacity
    :int(number) => match self {
      :int8 => -(1 << 7) <= number < 1 << 7
      :int16 => -(1 << 15) <= number < 1 << 15
      :int32 => -(1 << 31) <= number < 1 << 31
      :int64 => true
      :bool | :text(_) => false
    }
  }
}

pub fn Kind.widens_to(self, wider: Kind) -> Bool {
  // Widening never leaves a value without room.
  claim if result {
    every value: Value {
      if @holds(value) { wider.holds(value) }
    }
  }

  match self {
    :bool | :int64 => false
    :int8 => wider is :int16 | :int32 | :int64
    :int16 => wider is :int32 | :int64
    :int32 => wider is :int64
    :text(capacity) => wider is :text(larger) and larger > capacity
  }
}

// A text field of up to this capacity lies in the row, after a byte for its length. That's about as
// small as a ticket and its slot, and saves a cache miss.
const max_in_row = 16

pub type Offset = u32

// Where a column's value lies in a row, and how it's written there.
pub data Cell { offset: Offset, column: u32, kind: Kind }

pub inline fn Cell.has_ticket(self) -> Bool { @kind is :text(capacity) and capacity > max_in_row }

pub fn Cell.size(self) -> Offset {
  :text(capacity) = @kind else return u32(@kind.width())
  if @has_ticket() { ticket_size } else { 1 + u32(capacity) }
}

pub fn Cell.end(self) -> Offset { @offset + @size() }

// Reads any cell. `texts` is indexed by column.
pub inline fn Cell.read(self, row: [u8], texts: [Texts]) -> Value {
  from row, texts

  if @has_ticket() { :text(texts[@column].slots.text(@load_ticket(row))) } else { @load(row) }
}

// Writes over any cell's value.
pub inline fn Cell.write(self, edit row: [u8], edit texts: [Texts], value: Value) {
  if value is :text(text) and @has_ticket() {
    edit stored = texts[@column]
    was = @load_ticket(row)
    @store_ticket(edit row, stored.slots.add(text))
    stored.slots.release(was)
  } else {
    @store(edit row, value)
  }
}

pub inline fn Cell.load_ticket(self, row: [u8]) -> Ticket {
  Int(row.load_le32(@offset)) + (Int(row.load_le16(Int(@offset) + 4)) << 32)
}

pub inline fn Cell.store_ticket(self, edit row: [u8], ticket: Ticket) {
  row.store_le32(@offset, u32.wrap(ticket))
  row.store_le16(Int(@offset) + 4, u16(ticket >> 32))
}

// This and `store` are for a cell that has no ticket.
pub inline fn Cell.load(self, row: [u8]) -> Value {
  from row

  match @kind {
    :bool => :bool(row[@offset] != 0)
    :text(_) => {
      start = Int(@offset) + 1
      bytes = row[start..start + row[@offset]]
      :text(bytes.utf8() else panic("only whole texts are stored"))
    }
    else => :int(@load_int(row))
  }
}

// Says that a text in the row is one that `store` could have written. Other cells always pass.
pub inline fn Cell.has_whole_text(self, row: [u8]) -> Bool {
  if @kind is not :text(_) or @has_ticket() { return true }
  size = row.get(@offset) else return false
  start = Int(@offset) + 1
  row.slice(start, start + size) is some(bytes) and bytes.utf8() is not none
}

// This is for a cell that holds an integer.
pub inline fn Cell.load_int(self, row: [u8]) -> Int {
  match @kind {
    :int8 => i8.wrap(row[@offset])
    :int16 => i16.wrap(row.load_le16(@offset))
    :int32 => i32.wrap(row.load_le32(@offset))
    else => Int.wrap(row.load_le64(@offset))
  }
}

// Negative numbers are stored in two's complement, which is what each `wrap` here is for.
pub inline fn Cell.store(self, edit row: [u8], value: Value) {
  claim if @kind.holds(value) { @load(row) == value }
  claim if @kind.holds(value) and not @has_ticket() {
    every at in 0..row.size {
      @offset <= at < @offset + @size() or row[at] == (old row)[at]
    }
  }

  match value {
    :bool(flag) => row[@offset] = u8(Int(flag))
    :int(number) => match @kind {
      :int8 => row[@offset] = u8.wrap(number)
      :int16 => row.store_le16(@offset, u16.wrap(number))
      :int32 => row.store_le32(@offset, u32.wrap(number))
      else => row.store_le64(@offset, u64.wrap(number))
    }
    :text(text) => {
      start = Int(@offset) + 1
      row[@offset] = u8(text.size)
      row[start..start + text.size].copy_from(text.bytes)
    }
  }
}
