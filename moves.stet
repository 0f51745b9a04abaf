// How rows move: to the current layout, and between their homes and their layouts' strays.

part of rows

// A full page is rebuilt when it has fewer residents than this. That limits the memory in empty
// homes, and the strays that a sweep has to look at for each row that it upgrades.
const min_residents = rows_per_page / 4

// Moves one row from an older layout to the current one.
fn Table.upgrade(edit self, id: u32, version: u32) {
  claim if (old self).is_valid() { @is_valid() }
  claim @stored_rows() == (old self).stored_rows() and @older.size == old @older.size

  edit own = @older[@older.size - Int(@current.version - version)]
  own.prepare_upgrade(@current.plan, @schema)
  own.size -= 1
  @current.size += 1
  if @pages.is_at_home(id) {
    to = @current.add_stray(id, @templates.upgraded)
    own.upgrade.apply(id, @pages.home(id), edit @current.strays.row(to.position), edit @texts)
    @pages.move_out(id, to)
    @rebuild_if_sparse(page_of(id))
    return
  }

  from = @pages.address(id)
  if @pages.page(page_of(id)).plan.version == @current.version {
    @pages.move_in(id, @templates.upgraded)
    own.upgrade.apply(id, own.strays.row(from.position), edit @pages.home(id), edit @texts)
  } else {
    to = @current.add_stray(id, @templates.upgraded)
    own.upgrade.apply(
      id,
      own.strays.row(from.position),
      edit @current.strays.row(to.position),
      edit @texts,
    )
    @pages.set_address(id, to)
  }

  own.remove_stray(from, edit @pages)
}

// Upgrades all the residents of one of the oldest layout's pages.
fn Table.upgrade_page(edit self, number: u32) {
  claim if (old self).is_valid() { @is_valid() }
  claim @stored_rows() == (old self).stored_rows() and @older.size == old @older.size

  edit own = @older[0]
  own.prepare_upgrade(@current.plan, @schema)
  own.size -= @pages.residents(number)
  @current.size += @pages.residents(number)
  own.remove_page(number, edit @pages)

  count = u16(@pages.used_ids(number))
  var bytes = repeated(@templates.upgraded, count)
  own.upgrade.apply_to_page(
    number * rows_per_page,
    count,
    @pages.page(number).bytes,
    edit bytes,
    edit @texts,
    slot => { @pages.is_at_home(number * rows_per_page + slot) },
  )

  @make_current(number, bytes, @current_strays(number))
}

// Upgrades only some of such a page's residents, which are strays until the rest of the page
// follows.
fn Table.upgrade_residents(edit self, number: u32, count: Size) {
  claim if (old self).is_valid() { @is_valid() }
  claim @stored_rows() == (old self).stored_rows() and @older.size == old @older.size

  edit own = @older[0]
  own.prepare_upgrade(@current.plan, @schema)
  own.size -= count
  @current.size += count
  @pages.move_out_last(number, count, (id, row) => {
    to = @current.add_stray(id, @templates.upgraded)
    own.upgrade.apply(id, row, edit @current.strays.row(to.position), edit @texts)
    to
  })

  @rebuild_if_sparse(number)
}

// Lists a page's strays that have the current layout, and starts loading their bytes.
fn Table.current_strays(self, number: u32) -> List<u32> {
  var ids = List<u32>()
  @pages.each_stray(number, (id, address) => if address.version == @current.version {
    @current.prefetch_removal(address, ids.size, @pages)
    ids.push(id)
  })

  ids
}

// Gives a page the current layout, and brings home its strays that have that layout already.
fn Table.make_current(edit self, number: u32, take bytes: List<u8>, returning: [u32]) {
  @pages.replace_page(number, @current.plan, bytes)
  @current.add_page(number, edit @pages)
  for id in returning {
    from = @pages.address(id)
    @pages.move_in(id, @current.strays.row(from.position))
    @current.remove_stray(from, edit @pages)
  }
}

inline fn Table.rebuild_if_sparse(edit self, number: u32) {
  if @pages.residents(number) < min_residents and @pages.used_ids(number) == rows_per_page {
    @rebuild(number)
  }
}

// Turns a page's residents into strays. The page then takes the current layout if half of its ids
// have that one, and otherwise keeps only addresses, for as long as it has any.
fn Table.rebuild(edit self, number: u32) {
  version = @pages.page(number).plan.version
  age = Int(@current.version - version)

  // No layout has a page of addresses, or the last page of a table that was changed while empty.
  if age > @older.size {
    if version != @address_plan.version or not @pages.has_strays(number) {
      @keep_only_addresses(number)
    }

    return
  }

  edit own = if age == 0 { @current } else { @older[@older.size - age] }
  own.remove_page(number, edit @pages)
  @pages.move_out_last(number, @pages.residents(number), (id, row) => own.add_stray(id, row))
  returning = @current_strays(number)
  if returning.size >= rows_per_page / 2 {
    @make_current(number, List.filled(rows_per_page * Int(@current.plan.row_size), 0), returning)
  } else {
    @keep_only_addresses(number)
  }
}

// This is for a full page that has no residents.
fn Table.keep_only_addresses(edit self, number: u32) {
  size = if @pages.has_strays(number) { rows_per_page * @address_plan.row_size } else { 0 }
  @pages.replace_page(number, @address_plan, List.filled(size, 0))
}

// Adds a row of defaults under the next id.
inline fn Table.add_row(edit self, id: u32) {
  if slot_of(id) == 0 { @add_page(page_of(id)) }
  if @pages.page(page_of(id)).plan.version == @current.version {
    @pages.add_resident(@templates.inserted)
  } else {
    @add_stray_row(id)
  }

  @templates.count_copy(id, edit @texts)
  @current.size += 1
}

fn Table.add_stray_row(edit self, id: u32) {
  @pages.add_stray(@current.add_stray(id, @templates.inserted))
}

fn Table.add_page(edit self, number: u32) {
  if number > 0 { @rebuild_if_sparse(number - 1) }
  @pages.add_page(@current.plan)
  @current.add_page(number, edit @pages)
}

// This is `row.repeat(count)`, in a few large copies in place of many small ones.
fn repeated(row: [u8], count: Size) -> List<u8> {
  block = row.repeat(min(count, 16))
  var rows = List<u8>()
  rows.reserve_exact(count * row.size)
  for done in 0..count by 16 { rows.extend(block.first_items((count - done) * row.size)) }
  rows
}
