// Rows of one size, packed with no gaps.
//
// They're kept in pages so that no call has to move or free more than one page, and so that a slab
// that's being swept gives its memory back as the next one fills.

const page_shift = 10
const rows_per_page = 1 << page_shift

pub type Slab { row_size: u32, pages: List<List<u8>>, pub readonly size: Size }

pub fn Slab.new(row_size: u32) -> Slab { Slab { row_size, pages: [], size: 0 } }

pub inline fn Slab.row(self, position: Size) -> edit [u8] {
  start = (position & (rows_per_page - 1)) * @row_size
  @pages[position >> page_shift][start..start + @row_size]
}

// Adds a copy of the row at the end, and returns its position.
pub inline fn Slab.push(edit self, row: [u8]) -> Size {
  require row.size == @row_size

  position = @size
  if position % rows_per_page == 0 { @add_page() }
  @pages[position >> page_shift].extend(row)
  @size += 1
  position
}

fn Slab.add_page(edit self) {
  var page = List<u8>()

  // The first page grows as it's used, since a version may only ever have a few rows.
  if @size > 0 { page.reserve_exact(rows_per_page * Int(@row_size)) }
  @pages.push(page)
}

// Removes a row, and moves the last one into its place.
pub fn Slab.swap_remove(edit self, position: Size) {
  require position < @size

  last = @size - 1
  if position < last { @copy_row(last, position) }
  @size = last
  if last % rows_per_page == 0 {
    @pages.pop()
  } else {
    @pages[last >> page_shift].truncate((last % rows_per_page) * @row_size)
  }
}

fn Slab.copy_row(edit self, from: Size, to: Size) {
  size = @row_size
  (from_page, from_start) = (from >> page_shift, (from % rows_per_page) * size)
  (to_page, to_start) = (to >> page_shift, (to % rows_per_page) * size)
  if from_page == to_page {
    @pages[to_page].copy_items(from_start, to_start, size)
  } else {
    @pages.edit_two(from_page, to_page, (edit source, edit target) => {
      target[to_start..to_start + size].copy_from(source[from_start..from_start + size])
    })
  }
}
