// The kinds of field, their values, and how one value is written in a row's bytes.

import ./limits { out_of_room }
import ./slots { Ticket, ticket_size }
import ./texts { Held, Texts, keeps_others }

// A text's number is its capacity, in bytes of UTF-8.
pub type Kind = bool | int8 | int16 | int32 | int64 | text(u16)

// A text is borrowed, so reading one from a row doesn't copy it.
pub type Value = bool(Bool) | int(Int) | text(Str)

Value is Shown {
  fn text(self) -> Text {
    match self {
      :bool(flag) => "{flag}"
      :int(number) => "{number}"
      :text(text) => text
    }
  }
}

// A Value as claims see it, with a text as its bytes.
pub spec type Datum = bool(Bool) | int(Int) | text(List<u8>)

pub spec fn Value.datum(self) -> Datum {
  match self {
    :bool(flag) => :bool(flag)
    :int(number) => :int(number)
    :text(text) => :text(text.bytes)
  }
}

// Says that a value is of this sort, and within its range or capacity.
pub fn Kind.holds(self, value: Value) -> Bool {
  match value {
    :bool(_) => self is :bool
    :text(text) => self is :text(capacity) and text.size <= capacity
    :int(number) => match self {
      :int8 => -(1 << 7) <= number < 1 << 7
      :int16 => -(1 << 15) <= number < 1 << 15
      :int32 => -(1 << 31) <= number < 1 << 31
      :int64 => true
      :bool | :text(_) => false
    }
  }
}

// Says that a field of this kind may be widened to another.
pub fn Kind.widens_to(self, wider: Kind) -> Bool {
  // Widening never leaves a value without room.
  claim if result {
    every value: Value {
      if @holds(value) { wider.holds(value) }
    }
  }

  match self {
    :bool | :int64 => false
    :int8 => wider is :int16 | :int32 | :int64
    :int16 => wider is :int32 | :int64
    :int32 => wider is :int64
    :text(capacity) => wider is :text(larger) and larger > capacity
  }
}

// A text field of up to this capacity lies in the row, after a byte for its length. That's about as
// small as a ticket and its slot, and saves a cache miss.
const max_in_row = 16

pub type Offset = u32

// Where a column's value lies in a row, and how it's written there.
pub data Cell { offset: Offset, column: u32, kind: Kind }

pub inline fn Cell.has_ticket(self) -> Bool { @kind is :text(capacity) and capacity > max_in_row }

pub fn Cell.size(self) -> Offset {
  match @kind {
    :bool | :int8 => 1
    :int16 => 2
    :int32 => 4
    :int64 => 8
    :text(capacity) => if @has_ticket() { ticket_size } else { 1 + u32(capacity) }
  }
}

pub spec fn Cell.end(self) -> Int { @offset + @size() }

spec fn signed(bytes: [u8], limit: Int) -> Int {
  number = little_endian(bytes)
  if 2 * number < limit { number } else { number - limit }
}

// What a cell's own bytes say, with a ticket as a number. It's none if `store` couldn't have
// written them.
pub spec fn Cell.peek(self, row: [u8]) -> Datum? {
  opaque

  claim result is none or @end() <= row.size

  if @end() > row.size { return none }
  at = Int(@offset)
  match @kind {
    :bool => :bool(row[at] != 0)
    :int8 => :int(signed(row[at..at + 1], 1 << 8))
    :int16 => :int(signed(row[at..at + 2], 1 << 16))
    :int32 => :int(signed(row[at..at + 4], 1 << 32))
    :int64 => :int(signed(row[at..at + 8], 1 << 64))
    :text(_) if @has_ticket() =>
      :int(little_endian(row[at..at + 4]) + (little_endian(row[at + 4..at + 6]) << 32))
    :text(capacity) if row[at] <= capacity and is_utf8(row[at + 1..at + 1 + row[at]]) =>
      :text(row[at + 1..at + 1 + row[at]])
    :text(_) => none
  }
}

// A cell's value, given the text that its field lists for this row, and the field's first default.
// It's none if the bytes don't agree with that list, or the text is too long for the cell.
pub spec fn Cell.value(self, row: [u8], held: Held, first: Held) -> Datum? {
  if @has_ticket() {
    if @peek(row) == :int(held.ticket)
        and @kind is :text(capacity)
        and held.bytes.size <= capacity {
      :text(held.bytes)
    } else {
      none
    }
  } else {
    if held == first { @peek(row) } else { none }
  }
}

// Says that a value can be copied to a cell of the same or a wider kind. An integer's sign would
// have to be extended, and a text that outgrows the row would need a ticket.
pub fn Cell.has_same_bytes(self, to: Cell) -> Bool {
  if @kind is :text(_) { @has_ticket() == to.has_ticket() } else { @kind == to.kind }
}

pub fn Cell.leads_to(self, to: Cell) -> Bool {
  @column == to.column and (@kind == to.kind or @kind.widens_to(to.kind))
}

pub proof fn copy_reads_the_same(from: Cell, to: Cell, old_row: [u8], new_row: [u8]) {
  require from.leads_to(to), from.has_same_bytes(to)
  require from.end() <= old_row.size, to.end() <= new_row.size
  require every at in Int(to.offset)..to.offset + from.size() {
    new_row[at] == old_row[at - to.offset + from.offset]
  }

  claim if from.kind == to.kind or from.peek(old_row) is not none {
    to.peek(new_row) == from.peek(old_row)
  }
}

// Only this cell's bytes differ.
pub spec fn Cell.is_only_change(self, before: [u8], after: [u8]) -> Bool {
  after.size == before.size
    and every at in 0..after.size { @offset <= at < @end() or after[at] == before[at] }
}

pub spec fn Cell.is_apart_from(self, other: Cell) -> Bool {
  @end() <= other.offset or other.end() <= @offset
}

pub proof fn neighbor_stays(written: Cell, other: Cell, before: [u8], after: [u8]) {
  require written.is_only_change(before, after), written.is_apart_from(other)

  claim other.peek(after) == other.peek(before)
}

// Reads any cell of the row with this id. `texts` is indexed by column.
pub inline fn Cell.read(self, id: u32, row: [u8], texts: [Texts]) -> Value {
  from row, texts

  proved require @column < texts.size
  proved require @value(row, texts[@column].held[id], texts[@column].first) is not none
  claim @value(row, texts[@column].held[id], texts[@column].first) == result.datum()
  claim never panics

  if @has_ticket() { :text(texts[@column].text(id, @load_ticket(row))) } else { @load(row) }
}

// Writes over any cell's value.
pub inline fn Cell.write(self, id: u32, edit row: [u8], edit texts: [Texts], value: Value) {
  proved require @column < texts.size and @kind.holds(value)
  proved require @value(row, texts[@column].held[id], texts[@column].first) is not none
  claim @value(row, texts[@column].held[id], texts[@column].first) == value.datum()
  claim @is_only_change(old row, row) and keeps_others(old texts, texts, id)
  claim every column in 0..texts.size {
    column == @column or texts[column].held == (old texts)[column].held
  }

  claim never panics except [out_of_room]

  if value is :text(text) and @has_ticket() {
    @store_ticket(edit row, texts[@column].put(id, @load_ticket(row), text))
  } else {
    @store(edit row, value)
  }
}

pub inline fn Cell.load_ticket(self, row: [u8]) -> Ticket {
  proved require @has_ticket() and @end() <= row.size
  claim @peek(row) == :int(result)
  claim never panics

  Int(row.load_le32(@offset)) + (Int(row.load_le16(Int(@offset) + 4)) << 32)
}

pub inline fn Cell.store_ticket(self, edit row: [u8], ticket: Ticket) {
  proved require @has_ticket() and @end() <= row.size
  claim @peek(row) == :int(ticket) and @is_only_change(old row, row)
  claim never panics

  row.store_le32(@offset, u32.wrap(ticket))
  row.store_le16(Int(@offset) + 4, u16(ticket >> 32))
}

// This and `store` are for a cell that has no ticket.
pub inline fn Cell.load(self, row: [u8]) -> Value {
  from row

  proved require not @has_ticket() and @peek(row) is not none
  claim @peek(row) == result.datum() and @kind.holds(result)
  claim never panics

  match @kind {
    :bool => :bool(row[@offset] != 0)
    :text(_) => {
      start = Int(@offset) + 1
      bytes = row[start..start + row[@offset]]
      :text(bytes.utf8() else panic("only whole texts are stored"))
    }
    else => :int(@load_int(row))
  }
}

// Says that a text in the row is one that `store` could have written. Other cells always pass.
pub inline fn Cell.has_whole_text(self, row: [u8]) -> Bool {
  claim result or @peek(row) is none

  if @kind is not :text(_) or @has_ticket() { return true }
  size = row.get(@offset) else return false
  start = Int(@offset) + 1
  row.slice(start, start + size) is some(bytes) and bytes.utf8() is not none
}

// This is for a cell that holds an integer.
pub inline fn Cell.load_int(self, row: [u8]) -> Int {
  proved require @kind.holds(:int(0)) and @end() <= row.size
  claim @peek(row) == :int(result) and @kind.holds(:int(result))
  claim never panics

  match @kind {
    :int8 => i8.wrap(row[@offset])
    :int16 => i16.wrap(row.load_le16(@offset))
    :int32 => i32.wrap(row.load_le32(@offset))
    else => Int.wrap(row.load_le64(@offset))
  }
}

// Negative numbers are stored in two's complement, which is what each `wrap` here is for.
pub inline fn Cell.store(self, edit row: [u8], value: Value) {
  proved require not @has_ticket() and @kind.holds(value) and @end() <= row.size
  claim @peek(row) == value.datum()
  claim @is_only_change(old row, row)
  claim never panics

  match value {
    :bool(flag) => row[@offset] = u8(Int(flag))
    :int(number) => match @kind {
      :int8 => row[@offset] = u8.wrap(number)
      :int16 => row.store_le16(@offset, u16.wrap(number))
      :int32 => row.store_le32(@offset, u32.wrap(number))
      else => row.store_le64(@offset, u64.wrap(number))
    }
    :text(text) => {
      start = Int(@offset) + 1
      row[@offset] = u8(text.size)
      row[start..start + text.size].copy_from(text.bytes)
    }
  }
}
