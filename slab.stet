// Rows of one size, packed with no gaps.
//
// They're kept in segments so that no call has to move or free more than one, and so that a slab
// that's being swept gives its memory back as the next one fills.

import ./limits { out_of_room }
import ./packed { Packed, RowChange }
import ./texts { Texts }

// Strays that go home free their segments, and their new homes are made in that memory. With
// smaller segments, much of it would be left in pieces that are too small for a page of homes.
const rows_per_segment = 4096

pub type Slab {
  pub readonly row_size: u32,
  segments: List<Packed>,
  pub readonly size: Size,
  pub readonly rows: ProofOnly<List<List<u8>>>,
}
  claim @rows.size == @size and @segments.size == (@size + rows_per_segment - 1) / rows_per_segment
  claim every number, segment in @segments {
    segment.row_size == @row_size
      and segment.rows.size == min(@size - number * rows_per_segment, rows_per_segment)
  }
  claim every position, row in @rows {
    row == @segments[position / rows_per_segment].rows[position % rows_per_segment]
  }

pub fn Slab.new(row_size: u32) -> Slab {
  Slab { row_size, segments: [], size: 0, rows: proof_only([]) }
}

pub inline fn Slab.row(self, position: Size) -> [u8] {
  proved require position < @size
  claim result == @rows[position] and result.size == @row_size
  claim never panics

  @segments[position / rows_per_segment].row(position % rows_per_segment)
}

pub inline fn Slab.change<C: RowChange>(edit self, position: Size, change: C, edit texts: [Texts]) {
  proved require position < @size and change.suits(@rows[position], texts)
  claim @size == old @size and @rows == (old @rows).with_item_at(position, @rows[position])
  claim change.makes((old @rows)[position], old texts, @rows[position], texts)
  claim never panics except [out_of_room]

  (number, slot) = (position / rows_per_segment, position % rows_per_segment)
  @segments[number].change(slot, change, edit texts)
  @rows = proof_only(@rows.with_item_at(position, @segments[number].rows[slot]))
}

// Adds a copy of the row at the end, and returns its position.
pub inline fn Slab.push(edit self, row: [u8]) -> Size {
  proved require row.size == @row_size and @size < limits.id_limit
  claim @rows == old @rows + [row] and result == old @size
  claim never panics

  position = @size

  // The first segment grows as it's used, since a version may only ever have a few rows.
  if position % rows_per_segment == 0 {
    @segments.push(Packed.new(@row_size, u16(min(position, rows_per_segment))))
  }

  @segments[position / rows_per_segment].push(row)
  @size += 1
  @rows = proof_only(@rows + [row])
  position
}

// Removes a row, and moves the last one into its place.
pub fn Slab.swap_remove(edit self, position: Size) {
  require position < @size

  claim @rows == (old @rows).with_item_at(position, (old @rows)[old @size - 1])[..old @size - 1]
  claim never panics

  last = @size - 1
  (from_segment, from) = (last / rows_per_segment, last % rows_per_segment)
  (to_segment, to) = (position / rows_per_segment, position % rows_per_segment)
  if to_segment < from_segment {
    @segments.edit_two(
      from_segment,
      to_segment,
      (edit source, edit target) => target.write(to, source.row(from)),
    )
  } else if to < from {
    @segments[to_segment].copy_row(from, to)
  }

  if from == 0 { @segments.pop() } else { @segments[from_segment].truncate(from) }
  @size = last
  @rows = proof_only(@rows.with_item_at(position, @rows[last])[..last])
}
