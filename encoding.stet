// How numbers, kinds, values and fields are written in saved bytes. Each reader fails on bytes that
// make no sense, and makes room only for what it has read.

import cursor { Cursor, put_length_prefixed }
import leb128
import ./cell { Kind, Value }
import ./problem { Problem }
import ./schema { Default, Definition, Schema }

pub inline fn put_size(edit out: List<u8>, size: Size) { leb128.put(edit out, u64(size)) }

// A column with no field has no kind.
pub fn put_kind(edit out: List<u8>, kind: Kind?) {
  out.push(match kind {
    none => 0
    some(:bool) => 1
    some(:int8) => 2
    some(:int16) => 3
    some(:int32) => 4
    some(:int64) => 5
    some(:text(_)) => 6
  })

  if kind is some(:text(capacity)) { out.put_le16(capacity) }
}

pub fn read_kind(edit input: Cursor) -> Kind? {
  match input.u8() {
    0 => none
    1 => :bool
    2 => :int8
    3 => :int16
    4 => :int32
    5 => :int64
    6 => :text(input.le16())
    else => fail Problem.damaged
  }
}

// An integer takes as many bytes as it does in a row. A text takes only its own, since the rest of
// its cell may have the end of one that was overwritten.
pub inline fn put_value(edit out: List<u8>, kind: Kind, value: Value) {
  match value {
    :bool(flag) => out.push(u8(Int(flag)))
    :int(number) => match kind {
      :int8 => out.push(u8.wrap(number))
      :int16 => out.put_le16(u16.wrap(number))
      :int32 => out.put_le32(u32.wrap(number))
      else => out.put_le64(u64.wrap(number))
    }
    :text(text) => put_length_prefixed(edit out, text)
  }
}

pub inline fn read_value(edit input: Cursor, kind: Kind) -> Value {
  claim if succeeds { kind.holds(result) }
  claim never panics

  match kind {
    :bool => match input.u8() {
      0 => :bool(false)
      1 => :bool(true)
      else => fail Problem.damaged
    }
    :int8 => :int(i8.wrap(input.u8()))
    :int16 => :int(i16.wrap(input.le16()))
    :int32 => :int(i32.wrap(input.le32()))
    :int64 => :int(Int.wrap(input.le64()))
    :text(capacity) => {
      text = read_text(edit input)
      if text.size > capacity { fail Problem.damaged }
      :text(text)
    }
  }
}

inline fn read_text(edit input: Cursor) -> Str {
  input.length_prefixed().utf8() else fail Problem.damaged
}

// How a row gives a text that's stored apart. Rows that share one copy in memory share one here.
pub type TextForm =
  | first_default
  | default
  | own           // The text follows.
  | shared        // The text follows, and gets the next number.
  | repeat(Size)  // It's the shared text with this number.

pub inline fn put_form(edit out: List<u8>, form: TextForm) {
  leb128.put(edit out, match form {
    :first_default => 0
    :default => 1
    :own => 2
    :shared => 3
    :repeat(number) => 4 + u64(number)
  })
}

pub inline fn read_form(edit input: Cursor) -> TextForm {
  code = input.varint_size()
  match code {
    0 => :first_default
    1 => :default
    2 => :own
    3 => :shared
    else => :repeat(code - 4)
  }
}

// Every column is written, even if it's unused, since a Field names its own.
pub fn put_schema(edit out: List<u8>, fields: Schema) {
  out.put_le32(fields.version)
  put_size(edit out, fields.columns.size)
  for entry in fields.columns {
    put_kind(edit out, entry?.kind)
    found = entry else continue
    put_length_prefixed(edit out, found.name)
    out.put_le32(found.added_in)
    out.put_le64(u64.wrap(found.tag))
    put_value(edit out, found.kind, found.first_default.value())
    put_value(edit out, found.kind, found.default.value())
  }
}

pub fn read_schema(edit input: Cursor) -> Schema {
  claim never panics

  version = input.le32()
  var columns = List<Definition?>()
  for _ in 0..input.varint_size() { columns.push(read_column(edit input)) }
  Schema.of(version, columns) else fail Problem.damaged
}

fn read_column(edit input: Cursor) -> Definition? {
  kind = try read_kind(edit input)
  name: Text = read_text(edit input)
  added_in = input.le32()
  tag = Int.wrap(input.le64())
  first_default = Default.of(read_value(edit input, kind))
  default = Default.of(read_value(edit input, kind))
  Definition { name, kind, added_in, tag, first_default, default }
}
