// Rows of one size, side by side in one allocation. Proofs see them as a list of rows.

import ./limits { out_of_room }
import ./texts { Texts }

pub type Packed {
  pub readonly bytes: List<u8>,
  pub readonly row_size: u32,
  pub readonly rows: ProofOnly<List<List<u8>>>,
}
  claim are_packed(@rows, @row_size, @bytes)
  claim every row in @rows { row.size == @row_size }

spec fn lies_at(row: [u8], start: Int, bytes: [u8]) -> Bool {
  0 <= start and start + row.size <= bytes.size and bytes[start..start + row.size] == row
}

spec fn are_packed(rows: [List<u8>], size: Int, bytes: [u8]) -> Bool {
  opaque

  bytes.size == rows.size * size and every at, row in rows { lies_at(row, at * size, bytes) }
}

// A change that's made to a row where it lies. Unlike a closure, it can say what it does.
pub trait RowChange {
  spec suits(self, row: [u8], texts: [Texts]) -> Bool
  spec makes(self, old_row: [u8], old_texts: [Texts], row: [u8], texts: [Texts]) -> Bool
  apply(self, edit row: [u8], edit texts: [Texts])
    proved require @suits(row, texts)
    claim @makes(old row, old texts, row, texts)
}

pub fn Packed.new(row_size: u32, room: u16) -> Packed {
  claim result.row_size == row_size and result.rows.is_empty()
  claim never panics

  var bytes = List<u8>()
  if room > 0 { bytes.reserve_exact(Int(room) * row_size) }
  Packed { bytes, row_size, rows: proof_only([]) }
}

pub inline fn Packed.row(self, at: Size) -> [u8] {
  proved require at < @rows.size
  claim result == @rows[at]
  claim never panics

  start = at * @row_size
  @bytes[start..start + @row_size]
}

pub inline fn Packed.change<C: RowChange>(edit self, at: Size, change: C, edit texts: [Texts]) {
  proved require at < @rows.size and change.suits(@rows[at], texts)
  claim @rows.size == old @rows.size and @rows == (old @rows).with_item_at(at, @rows[at])
  claim change.makes((old @rows)[at], old texts, @rows[at], texts)
  claim never panics except [out_of_room]

  start = at * @row_size
  change.apply(edit @bytes[start..start + @row_size], edit texts)
  spec row = @bytes[start..start + @row_size]
  @rows = proof_only(@rows.with_item_at(at, row))
}

pub inline fn Packed.write(edit self, at: Size, row: [u8]) {
  proved require at < @rows.size and row.size == @row_size
  claim @rows == (old @rows).with_item_at(at, row)
  claim never panics

  @write_part(at * @row_size, row, at, 0)
}

// Writes over part of a row. `start` counts from the first row's first byte.
inline fn Packed.write_part(edit self, start: Int, part: [u8], _at: Size, _offset: u32) {
  proved require _at < @rows.size and _offset + part.size <= @row_size
  proved require start == _at * @row_size + _offset
  claim @rows == (old @rows).with_item_at(_at, spliced((old @rows)[_at], _offset, part))
  claim never panics

  @bytes[start..start + part.size].copy_from(part)
  spec row = spliced(@rows[_at], _offset, part)
  @rows = proof_only(@rows.with_item_at(_at, row))
}

// Copies the same part of each of the source's rows to the row that has its position here.
pub fn Packed.copy_parts(edit self, source: Packed, count: u16, from: u32, to: u32, size: u32) {
  proved require source.rows.size == count and @rows.size == count
  proved require from + size <= source.row_size and to + size <= @row_size
  claim @rows.size == count
  claim every at, row in @rows {
    row == spliced((old @rows)[at], to, source.rows[at][from..from + size])
  }

  claim never panics

  // Adding up the offsets is much faster here than multiplying for each row.
  var read_at: Int = from, write_at: Int = to
  for at in 0..Int(count) {
    invariant read_at == at * source.row_size + from and write_at == at * @row_size + to
    invariant every each, row in @rows {
      was = (old @rows)[each]
      row == if each < at { spliced(was, to, source.rows[each][from..from + size]) } else { was }
    }

    @write_part(write_at, source.bytes[read_at..read_at + size], at, to)
    read_at += source.row_size
    write_at += @row_size
  }
}

// Writes over a row's first 8 bytes, in one store.
pub inline fn Packed.write_word(edit self, at: Size, word: u64) {
  proved require at < @rows.size and @row_size >= 8
  claim @rows.size == old @rows.size and @rows == (old @rows).with_item_at(at, @rows[at])
  claim little_endian(@rows[at][..8]) == word
  claim never panics

  start = at * @row_size
  @bytes.store_le64(start, word)
  spec row = @bytes[start..start + @row_size]
  @rows = proof_only(@rows.with_item_at(at, row))
}

pub spec fn spliced(row: [u8], offset: u32, part: [u8]) -> [u8] {
  if offset + part.size > row.size { row } else { row[..offset] + part + row[offset + part.size..] }
}

pub inline fn Packed.copy_row(edit self, from: Size, to: Size) {
  proved require from < @rows.size and to < @rows.size
  claim @rows == (old @rows).with_item_at(to, (old @rows)[from])
  claim never panics

  @bytes.copy_items(from * @row_size, to * @row_size, @row_size)
  @rows = proof_only(@rows.with_item_at(to, @rows[from]))
}

pub inline fn Packed.push(edit self, row: [u8]) {
  proved require row.size == @row_size
  claim @rows == old @rows + [row]
  claim never panics

  @bytes.extend(row)
  @rows = proof_only(@rows + [row])
}

pub inline fn Packed.truncate(edit self, count: Size) {
  proved require count <= @rows.size
  claim @rows == (old @rows)[..count]
  claim never panics

  @bytes.truncate(count * @row_size)
  @rows = proof_only(@rows[..count])
}

// Adds rows of zeros.
pub fn Packed.grow_by(edit self, count: u16) {
  claim @rows.size == old @rows.size + count and @rows[..old @rows.size] == old @rows
  claim never panics

  @bytes.grow_by(Int(count) * @row_size, 0)
  spec added = range_list(0, count).map(_ => repeated_byte(0, @row_size))

  @rows = proof_only(@rows + added)
}

pub fn Packed.zeros(row_size: u32, count: u16) -> Packed {
  claim result.row_size == row_size and result.rows.size == count
  claim never panics

  var all = Packed.new(row_size, count)
  all.grow_by(count)
  all
}

// Makes copies of a row, in a few large copies in place of many small ones.
pub fn Packed.repeated(row: [u8], count: u16) -> Packed {
  proved require row.size < 1 << 32
  claim result.row_size == row.size and result.rows.size == count
  claim every each in result.rows { each == row }
  claim never panics

  var block = Packed.new(u32(row.size), min(count, 16))
  for done in 0..min(count, 16) {
    invariant block.row_size == row.size
      and block.rows.size == done
      and every each in block.rows { each == row }

    block.push(row)
  }

  var all = Packed.new(block.row_size, count), done = 0
  while done < count {
    more = min(count - done, 16)
    all.push_first(block, more)
    done += more
  }

  all
}

inline fn Packed.push_first(edit self, other: Packed, count: Size) {
  proved require other.row_size == @row_size and count <= other.rows.size
  claim @rows == old @rows + other.rows[..count]
  claim never panics

  added = other.bytes[..count * other.row_size]
  @bytes.extend(added)
  @rows = proof_only(@rows + other.rows[..count])
}
