// Rows of one size, packed with no gaps.
//
// They're kept in pages so that no call has to move or free more than one page, and so that a slab
// that's being swept gives its memory back as the next one fills.

import ./limits { out_of_room }
import ./packed { Packed, RowChange }
import ./texts { Texts }

// Strays that go home free these pages, and their new homes are made in that memory. With smaller
// pages, much of it would be left in pieces that are too small for a page of homes.
const rows_per_page = 4096

pub type Slab {
  pub readonly row_size: u32,
  pages: List<Packed>,
  pub readonly size: Size,
  pub readonly rows: ProofOnly<List<List<u8>>>,
}
  claim @rows.size == @size and @pages.size == (@size + rows_per_page - 1) / rows_per_page
  claim every number, page in @pages {
    page.row_size == @row_size
      and page.rows.size == min(@size - number * rows_per_page, rows_per_page)
  }
  claim every position, row in @rows {
    row == @pages[position / rows_per_page].rows[position % rows_per_page]
  }

pub fn Slab.new(row_size: u32) -> Slab {
  Slab { row_size, pages: [], size: 0, rows: proof_only([]) }
}

pub inline fn Slab.row(self, position: Size) -> [u8] {
  proved require position < @size
  claim result == @rows[position] and result.size == @row_size
  claim never panics

  @pages[position / rows_per_page].row(position % rows_per_page)
}

pub inline fn Slab.change<C: RowChange>(edit self, position: Size, change: C, edit texts: [Texts]) {
  proved require position < @size and change.suits(@rows[position], texts)
  claim @size == old @size and @rows == (old @rows).with_item_at(position, @rows[position])
  claim change.makes((old @rows)[position], old texts, @rows[position], texts)
  claim never panics except [out_of_room]

  (number, slot) = (position / rows_per_page, position % rows_per_page)
  @pages[number].change(slot, change, edit texts)
  @rows = proof_only(@rows.with_item_at(position, @pages[number].rows[slot]))
}

// Adds a copy of the row at the end, and returns its position.
pub inline fn Slab.push(edit self, row: [u8]) -> Size {
  proved require row.size == @row_size and @size < limits.id_limit
  claim @rows == old @rows + [row] and result == old @size
  claim never panics

  position = @size

  // The first page grows as it's used, since a version may only ever have a few rows.
  if position % rows_per_page == 0 {
    @pages.push(Packed.new(@row_size, u16(min(position, rows_per_page))))
  }

  @pages[position / rows_per_page].push(row)
  @size += 1
  @rows = proof_only(@rows + [row])
  position
}

// Removes a row, and moves the last one into its place.
pub fn Slab.swap_remove(edit self, position: Size) {
  require position < @size

  claim @rows == (old @rows).with_item_at(position, (old @rows)[old @size - 1])[..old @size - 1]
  claim never panics

  last = @size - 1
  (from_page, from) = (last / rows_per_page, last % rows_per_page)
  (to_page, to) = (position / rows_per_page, position % rows_per_page)
  if to_page < from_page {
    @pages.edit_two(
      from_page,
      to_page,
      (edit source, edit target) => target.write(to, source.row(from)),
    )
  } else if to < from {
    @pages[to_page].copy_row(from, to)
  }

  if from == 0 { @pages.pop() } else { @pages[from_page].truncate(from) }
  @size = last
  @rows = proof_only(@rows.with_item_at(position, @rows[last])[..last])
}
