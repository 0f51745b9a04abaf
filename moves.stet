// How rows move: to the current layout, and between their homes and their layouts' strays.

part of rows

// A full page is rebuilt when it has fewer residents than this. That limits the memory in empty
// homes, and the strays that a sweep has to look at for each row that it upgrades.
const min_residents = rows_per_page / 4

// Moves one row from an older layout to the current one.
fn Table.upgrade(edit self, id: u32, version: u32) {
  claim if (old self).is_valid() { @is_valid() }
  claim @stored_rows() == (old self).stored_rows() and @older.size == old @older.size

  edit own = @older[@older.size - Int(@current.version - version)]
  own.prepare_upgrade(@current.plan, @schema)
  own.size -= 1
  @current.size += 1
  if @pages.is_at_home(id) {
    to = @current.add_stray(id, @templates.upgraded)
    change = RowUpgrade { upgrade: own.upgrade, id, old_row: @pages.home(id) }
    @current.strays.change(to.position, change, edit @texts)
    @pages.move_out(id, to)
    @rebuild_if_sparse(page_of(id))
    return
  }

  from = @pages.address(id)
  change = RowUpgrade { upgrade: own.upgrade, id, old_row: own.strays.row(from.position) }
  if @pages.plan(page_of(id)).version == @current.version {
    @pages.move_in(id, @templates.upgraded)
    @pages.change(id, change, edit @texts)
  } else {
    to = @current.add_stray(id, @templates.upgraded)
    @current.strays.change(to.position, change, edit @texts)
    @pages.set_address(id, to)
  }

  own.remove_stray(from, edit @pages)
}

// Upgrades all the residents of one of the oldest layout's pages.
fn Table.upgrade_page(edit self, number: u32) {
  claim if (old self).is_valid() { @is_valid() }
  claim @stored_rows() == (old self).stored_rows() and @older.size == old @older.size

  edit own = @older[0]
  own.prepare_upgrade(@current.plan, @schema)
  own.size -= @pages.residents(number)
  @current.size += @pages.residents(number)
  own.remove_page(number, edit @pages)

  bytes = own.upgrade.apply_to_page(@pages, number, @templates.upgraded, edit @texts)
  @make_current(number, bytes, @current_strays(number))
}

// Upgrades only some of such a page's residents, which are strays until the rest of the page
// follows.
fn Table.upgrade_residents(edit self, number: u32, count: Size) {
  claim if (old self).is_valid() { @is_valid() }
  claim @stored_rows() == (old self).stored_rows() and @older.size == old @older.size

  edit own = @older[0]
  own.prepare_upgrade(@current.plan, @schema)
  own.size -= count
  @current.size += count
  for _ in 0..count {
    id = @pages.last_resident(number) else panic("the page has this many residents")
    to = @current.add_stray(id, @templates.upgraded)
    change = RowUpgrade { upgrade: own.upgrade, id, old_row: @pages.home(id) }
    @current.strays.change(to.position, change, edit @texts)
    @pages.move_out(id, to)
  }

  @rebuild_if_sparse(number)
}

// Lists a page's strays that have the current layout, and starts loading their bytes.
fn Table.current_strays(self, number: u32) -> List<u32> {
  var found = List<u32>()
  for id in @pages.strays_in(number) {
    address = @pages.address(id)
    if address.version == @current.version {
      @current.prefetch_removal(address, found.size, @pages)
      found.push(id)
    }
  }

  found
}

// Gives a page the current layout, and brings home its strays that have that layout already.
fn Table.make_current(edit self, number: u32, take bytes: Packed, returning: [u32]) {
  @pages.replace_page(number, @current.plan, bytes)
  @current.add_page(number, edit @pages)
  for id in returning {
    from = @pages.address(id)
    @pages.move_in(id, @current.strays.row(from.position))
    @current.remove_stray(from, edit @pages)
  }
}

inline fn Table.rebuild_if_sparse(edit self, number: u32) {
  if @pages.residents(number) < min_residents and @pages.used_ids(number) == rows_per_page {
    @rebuild(number)
  }
}

// Turns a page's residents into strays. The page then takes the current layout if half of its ids
// have that one, and otherwise keeps only addresses, for as long as it has any.
fn Table.rebuild(edit self, number: u32) {
  version = @pages.plan(number).version
  age = Int(@current.version - version)

  // No layout has a page of addresses, or the last page of a table that was changed while empty.
  if age > @older.size {
    if version != @address_plan.version or not @pages.has_strays(number) {
      @keep_only_addresses(number)
    }

    return
  }

  edit own = if age == 0 { @current } else { @older[@older.size - age] }
  own.remove_page(number, edit @pages)
  while @pages.last_resident(number) is some(id) {
    @pages.move_out(id, own.add_stray(id, @pages.home(id)))
  }

  returning = @current_strays(number)
  if returning.size >= rows_per_page / 2 {
    @make_current(number, Packed.zeros(@current.plan.row_size, rows_per_page), returning)
  } else {
    @keep_only_addresses(number)
  }
}

// This is for a full page that has no residents.
fn Table.keep_only_addresses(edit self, number: u32) {
  count: u16 = if @pages.has_strays(number) { rows_per_page } else { 0 }
  @pages.replace_page(number, @address_plan, Packed.zeros(@address_plan.row_size, count))
}

// Adds a row of defaults under the next id.
inline fn Table.add_row(edit self, id: u32) {
  if slot_of(id) == 0 { @add_page(page_of(id)) }
  if @pages.plan(page_of(id)).version == @current.version {
    @pages.add_resident(@templates.inserted)
  } else {
    @add_stray_row(id)
  }

  @templates.count_copy(id, edit @texts)
  @current.size += 1
}

fn Table.add_stray_row(edit self, id: u32) {
  @pages.add_stray(@current.add_stray(id, @templates.inserted))
}

fn Table.add_page(edit self, number: u32) {
  if number > 0 { @rebuild_if_sparse(number - 1) }
  @pages.add_page(@current.plan)
  @current.add_page(number, edit @pages)
}
