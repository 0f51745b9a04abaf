// Checks by the clock that `load` takes time in proportion to its bytes, even if they were crafted.

import crc
import cursor { put_length_prefixed }
import leb128
import rows { RowId, Table }

const rows_per_page = 512

// Each field is a text, which was added in a version of its own. Each page is full, and has the
// current layout. Its first ids have rows of version 1, and the rest were removed.
data Shape { fields: Int, older: Int = 0, pages: Int, old_rows: Int = 0 }

fn put_sizes(edit out: List<u8>, sizes: [Int]) {
  for size in sizes { leb128.put(edit out, u64(size)) }
}

fn Shape.put_kind(self, edit out: List<u8>) {
  out.push(6)
  out.put_le16(16)
}

fn Shape.put_fields(self, edit out: List<u8>) {
  out.put_le32(u32(@fields + 1))
  put_sizes(edit out, [@fields])
  for at in 0..@fields {
    @put_kind(edit out)
    put_length_prefixed(edit out, "f{at}")
    out.put_le32(u32(at + 2))
    out.put_le64(u64(at))
    for default in ["", ""] { put_length_prefixed(edit out, default) }
  }
}

fn Shape.put_layouts(self, edit out: List<u8>) {
  put_sizes(edit out, [@older])
  for age in 1..=@older {
    put_sizes(edit out, [@fields - age])
    for _ in 0..@fields - age { @put_kind(edit out) }
  }
}

fn Shape.put_page(self, edit out: List<u8>) {
  put_sizes(edit out, [1])
  if @old_rows > 0 { put_sizes(edit out, [1 + @fields, @old_rows]) }
  put_sizes(edit out, [0, rows_per_page - @old_rows])
}

fn Shape.bytes(self) -> List<u8> {
  var out = List.filled(12, u8(0))
  @put_fields(edit out)
  @put_layouts(edit out)
  put_sizes(edit out, [@pages * rows_per_page])
  for _ in 0..@pages { @put_page(edit out) }
  out.store_le32(0, 1)
  out.store_le64(4, u64(out.size + 4))
  out.put_le32(crc.crc32(0, out))
  out
}

data Wrong { check: Text, shape: Shape }

fn Shape.verify(self, holds: Bool, check: Str) {
  if not holds { fail Wrong { check, shape: self } }
}

// Bytes that aren't refused have to give the right table.
fn Shape.time_load(self, saved: [u8]) -> Duration {
  start = Clock.monotonic()
  var loaded = Table.load(saved) catch :damaged { return Clock.monotonic() - start }
  taken = Clock.monotonic() - start
  @verify(loaded.size == @pages * @old_rows, "the number of rows")
  @verify(@pages * @old_rows == 0 or loaded.version_of(RowId(0)) == 1, "the first row's stamp")
  @verify(Int(loaded.insert([])) == @pages * rows_per_page, "the next row id")
  taken
}

fn Shape.check(self, saved: [u8], limit: Duration) {
  // A busy machine can hold up any one call.
  var taken = @time_load(saved)
  if taken > limit { taken = @time_load(saved) }
  Console.print("{saved.size} bytes took {taken}")
  @verify(taken <= limit, "the time")
}

fn main() {
  empty = Shape { fields: 1000, pages: 100_000 }
  for (shape, size) in [
    (empty, 421_917),
    (Shape { ..empty, older: 1000, old_rows: 1 }, 2_222_290),
  ] {
    saved = shape.bytes()
    shape.verify(saved.size == size, "the size")
    shape.check(saved, 2s)
  }
}
