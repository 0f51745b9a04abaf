// Checks by the clock that `load` takes time in proportion to its bytes, even if they were crafted.

import crc
import cursor { put_length_prefixed }
import leb128
import random
import rows { RowId, Table }
import ./support/checks { verify }

const rows_per_page = 512

// Each field is a text, which was added in a version of its own. Each page is full. It has some
// rows of version 1, then some of the current version, and the rest were removed. Every text is
// empty.
data Shape {
  fields: Int,
  capacity: u16 = 16,
  default: Text = "",
  older: Int = 0,
  pages: Int,
  has_homes: Bool = true,  // The pages have the current layout, or else only addresses.
  old_rows: Int = 0,
  new_rows: Int = 0,
}

fn put_sizes(edit out: List<u8>, sizes: [Int]) {
  for size in sizes { leb128.put(edit out, u64(size)) }
}

fn Shape.put_kind(self, edit out: List<u8>) {
  out.push(6)
  out.put_le16(@capacity)
}

fn Shape.put_fields(self, edit out: List<u8>) {
  out.put_le32(u32(@fields + 1))
  put_sizes(edit out, [@fields])
  for at in 0..@fields {
    @put_kind(edit out)
    put_length_prefixed(edit out, "f{at}")
    out.put_le32(u32(at + 2))
    out.put_le64(u64(at))
    for default in ["", @default] { put_length_prefixed(edit out, default) }
  }
}

fn Shape.put_layouts(self, edit out: List<u8>) {
  put_sizes(edit out, [@older])
  for age in 1..=@older {
    put_sizes(edit out, [@fields - age])
    for _ in 0..@fields - age { @put_kind(edit out) }
  }
}

fn Shape.put_page(self, edit out: List<u8>) {
  put_sizes(edit out, [Int(@has_homes)])
  if @old_rows > 0 { put_sizes(edit out, [1 + @fields, @old_rows]) }
  if @new_rows > 0 { put_sizes(edit out, [1, @new_rows]) }
  out.grow_by(@new_rows * @fields, 0)
  put_sizes(edit out, [0, rows_per_page - @old_rows - @new_rows])
}

fn Shape.bytes(self) -> List<u8> {
  var out = List.filled(12, u8(0))
  @put_fields(edit out)
  @put_layouts(edit out)
  put_sizes(edit out, [@pages * rows_per_page])
  for _ in 0..@pages { @put_page(edit out) }
  out.store_le32(0, 1)
  out.store_le64(4, u64(out.size + 4))
  out.put_le32(crc.crc32(0, out))
  out
}

// Bytes that aren't refused have to give the right table.
fn Shape.time_load(self, saved: [u8]) -> Duration {
  start = Clock.monotonic()
  var loaded = Table.load(saved) catch :damaged { return Clock.monotonic() - start }
  taken = Clock.monotonic() - start
  verify(loaded.size == @pages * (@old_rows + @new_rows), "the number of rows")
  verify(@pages * @old_rows == 0 or loaded.version_of(RowId(0)) == 1, "the first row's stamp")
  for info in loaded.fields().first_items(10) {
    loaded.scan(info.field, (_, value) => verify(value == :text(""), "a row's text"))
  }

  verify(Int(loaded.insert([])) == @pages * rows_per_page, "the next row id")
  taken
}

fn Shape.check(self, saved: [u8], limit: Duration) {
  Console.print("{self}")

  // A busy machine can hold up any one call.
  var taken = @time_load(saved)
  for _ in 0..3 {
    if taken > limit { taken = @time_load(saved) }
  }

  Console.print("{saved.size} bytes took {taken}")
  verify(taken <= limit, "the time")
}

// Each count is either small or large, so any work that grows with the product of two will show.
fn drawn_shape(seed: u64) -> Shape {
  var rng = random.new(seed)
  fields = [1, 1000, 1000, 300_000][rng.below(4)]
  has_rows = fields <= 1000
  new_rows = if has_rows { [0, 1, 127, 128, 256][rng.below(5)] } else { 0 }
  Shape {
    fields,
    capacity: [u16(16), 17][rng.below(2)],
    default: ["", "new"][rng.below(2)],
    older: if has_rows { fields } else { 0 },
    pages: [0, min(20_000, 5_000_000 / (1 + fields * new_rows))][min(rng.below(3), 1)],
    has_homes: rng.below(2) == 0,
    old_rows: if has_rows { [0, 1, 8][rng.below(3)] } else { 0 },
    new_rows,
  }
}

fn main() {
  empty = Shape { fields: 1000, pages: 100_000 }
  for (shape, size) in [
    (empty, 421_917),
    (Shape { ..empty, older: 1000, old_rows: 1 }, 2_222_290),
  ] {
    saved = shape.bytes()
    verify(saved.size == size, "the size")
    shape.check(saved, 2s)
  }

  for seed in u64(0)..60 {
    shape = drawn_shape(seed)
    saved = shape.bytes()
    shape.check(saved, 100ms + 150us * saved.size / 1000 + 30us * shape.pages)
  }
}
