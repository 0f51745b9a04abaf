// The kinds of field, their values, and how one value is written in a row's bytes.

// A text's number is its capacity, in bytes of UTF-8.
pub type Kind = bool | int8 | int16 | int32 | int64 | text(u16)

// A text is borrowed, so reading one from a row doesn't copy it.
pub type Value = bool(Bool) | int(Int) | text(Str)

Value is Shown {
  fn text(self) -> Text {
    match self {
      :bool(flag) => "{flag}"
      :int(number) => "{number}"
      :text(text) => text
    }
  }
}

// A text's bytes come after its length.
const length_size = 2

// The number of bytes that a field of this kind takes in a row.
pub fn Kind.width(self) -> Size {
  match self {
    :bool | :int8 => 1
    :int16 => 2
    :int32 => 4
    :int64 => 8
    :text(capacity) => length_size + Int(capacity)
  }
}

pub fn Kind.holds(self, value: Value) -> Bool {
  match value {
    :bool(_) => self is :bool
    :text(text) => self is :text(capacity) and text.size <= capacity
    :int(number) => match self {
      :int8 => -(1 << 7) <= number < 1 << 7
      :int16 => -(1 << 15) <= number < 1 << 15
      :int32 => -(1 << 31) <= number < 1 << 31
      :int64 => true
      :bool | :text(_) => false
    }
  }
}

pub fn Kind.widens_to(self, wider: Kind) -> Bool {
  // Widening never leaves a value without room.
  claim if result {
    every value: Value {
      if @holds(value) { wider.holds(value) }
    }
  }

  match self {
    :bool | :int64 => false
    :int8 => wider is :int16 | :int32 | :int64
    :int16 => wider is :int32 | :int64
    :int32 => wider is :int64
    :text(capacity) => wider is :text(larger) and larger > capacity
  }
}

// Where a value lies in a row, and how it's written there.
pub data Cell { offset: Size, kind: Kind }

pub fn Cell.end(self) -> Int { @offset + @kind.width() }

pub inline fn Cell.load(self, row: [u8]) -> Value {
  from row

  match @kind {
    :bool => :bool(row[@offset] != 0)
    :int8 => :int(i8.wrap(row[@offset]))
    :int16 => :int(i16.wrap(row.load_le16(@offset)))
    :int32 => :int(i32.wrap(row.load_le32(@offset)))
    :int64 => :int(Int.wrap(row.load_le64(@offset)))
    :text(_) => {
      start = @offset + length_size
      bytes = row[start..start + row.load_le16(@offset)]
      :text(bytes.utf8() else panic("only whole texts are stored"))
    }
  }
}

// Negative numbers are stored in two's complement, which is what each `wrap` here is for.
pub inline fn Cell.store(self, edit row: [u8], value: Value) {
  require @kind.holds(value), @end() <= row.size

  claim @load(row) == value
  claim every at in 0..row.size { @offset <= at < @end() or row[at] == (old row)[at] }

  match value {
    :bool(flag) => row[@offset] = u8(Int(flag))
    :int(number) => match @kind {
      :int8 => row[@offset] = u8.wrap(number)
      :int16 => row.store_le16(@offset, u16.wrap(number))
      :int32 => row.store_le32(@offset, u32.wrap(number))
      else => row.store_le64(@offset, u64.wrap(number))
    }
    :text(text) => {
      start = @offset + length_size
      row.store_le16(@offset, u16(text.size))
      row[start..start + text.size].copy_from(text.bytes)
    }
  }
}
