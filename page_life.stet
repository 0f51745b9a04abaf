// How a page starts, and gains and loses its homes.

part of store

// A full page is rebuilt when it has fewer residents than this. That limits the memory in empty
// homes, and the strays that a sweep has to look at for each row that it upgrades. `load` refuses a
// page with fewer, so raising this would lock out tables that have been saved.
const min_residents = rows_per_page / 4

// Rows have at most moved between their homes and the strays.
spec fn View.tidies_to(self, after: View) -> Bool {
  @keeps_rows(after) and after.all.stamps == @all.stamps and @has_same_layouts(after)
}

pub spec fn Store.can_start_page(self, version: u32?) -> Bool {
  @pages.id_count == @pages.plans.size * rows_per_page < id_limit
    and if version is some(own) { @view().has(own) }
}

// Starts the next page, with homes in this version's layout. With none, it has only addresses.
pub fn Store.start_page(edit self, owner: u32?) {
  proved require @can_start_page(owner)
  claim (old self).view().tidies_to(@view()) and @pages.plans.size == old @pages.plans.size + 1
  claim never panics

  version = owner else return @pages.add_page(@address_plan)
  spec before = @view()
  proof layout_is_sound(before, version)
  edit own = @layout_of(version)
  own.add_own_page(edit @pages)
  proof edit_is_sound(before, own, @current, @pages)
}

// Before an insert, finishes the last page and starts another, if it has no ids left.
pub inline fn Store.make_room(edit self) {
  proved require @pages.id_count < id_limit
  claim (old self).view().tidies_to(@view()) and @pages.id_count < @pages.plans.size * rows_per_page
  claim never panics

  number = page_of(u32(@pages.id_count))
  if number < @pages.count() { return }
  if number > 0 { @finish_page(number - 1) }
  @start_page(@current.version)
}

// A page is tidied only once all of its ids have been used, so this is for when they just have.
pub fn Store.finish_page(edit self, number: u32) {
  proved require number < @pages.plans.size
  claim (old self).view().tidies_to(@view()) and @pages.plans.size == old @pages.plans.size
  claim never panics

  @rebuild_if_sparse(number)
  @take_back_if_due(number)
}

// Says that a page has room for all of its rows, though too few are there for it to keep that.
pub fn Store.has_sparse_homes(self, number: u32) -> Bool {
  proved require number < @pages.plans.size
  claim never panics

  not @has_only_addresses(number) and @pages.residents(number) < min_residents
}

// This is for when one of a page's strays has been upgraded.
inline fn Store.tidy_after_stray(edit self, number: u32) {
  proved require number < @pages.plans.size
  claim (old self).view().tidies_to(@view())
  claim never panics

  if @has_only_addresses(number) { @homecoming.count_one(number) }
  if @homecoming.next_page() is some(due) { @take_back_if_due(due) }
}

inline fn Store.rebuild_if_sparse(edit self, number: u32) {
  proved require number < @pages.plans.size
  claim (old self).view().tidies_to(@view())
  claim never panics

  if @pages.residents(number) < min_residents and @pages.used_ids(number) == rows_per_page {
    @rebuild(number)
  }
}

// Turns a page's residents into strays. The page then takes the current layout if half of its ids
// have that one, and otherwise keeps only addresses, for as long as it has any.
fn Store.rebuild(edit self, number: u32) {
  proved require number < @pages.plans.size and @pages.used_ids(number) == rows_per_page
  claim (old self).view().tidies_to(@view())
  claim never panics

  version = @pages.plan(number).version
  age = Int(@current.version - version)

  // No layout has a page of addresses, or the last page of a table that was changed while empty.
  if age > @older.size {
    if version != @address_plan.version or not @pages.has_strays(number) { @shrink_unowned(number) }
    return
  }

  @vacate(number, version)
  proof layout_is_sound(@view(), version)
  returning = @current.strays_in(number, @pages)
  if age > 0 and returning.size >= min_returning {
    @hand_over(number, version)
    @bring_home(returning, number)
  } else {
    @give_up(number, version)
    @homecoming.set_count(number, returning.size)
  }
}

// A full page of addresses takes the current layout too, once half of its ids have that one.
fn Store.take_back_if_due(edit self, number: u32) {
  claim (old self).view().tidies_to(@view())
  claim never panics

  if @pages.used_ids(number) < rows_per_page or not @has_only_addresses(number) { return }
  proof layout_is_sound(@view(), @current.version)
  returning = @current.strays_in(number, @pages)
  if returning.size >= min_returning {
    @take_back(number)
    @bring_home(returning, number)
  } else {
    @homecoming.set_count(number, returning.size)
  }
}

inline fn Store.has_only_addresses(self, number: u32) -> Bool {
  proved require number < @pages.plans.size

  @pages.plan(number).version == @address_plan.version
}

spec fn Store.has_page(self, number: u32, version: u32) -> Bool {
  @pages.plans.get(number)?.version == version and @view().has(version)
}

fn Store.shrink_unowned(edit self, number: u32) {
  proved require number < @pages.plans.size and @pages.used_ids(number) == rows_per_page
  proved require @pages.plans[number].version < @current.version - @older.size
  claim (old self).view().tidies_to(@view())
  claim never panics

  spec (before, version) = (@view(), @pages.plans[number].version)
  proof unowned_page_is_vacant(before, number)
  @pages.keep_only_addresses(number, @address_plan)
  proof stays_sound(before, @view(), version, version)
}

fn Store.vacate(edit self, number: u32, version: u32) {
  proved require @has_page(number, version)
  claim (old self).view().tidies_to(@view()) and residents_of(@pages.places, number) == 0
  claim never panics

  spec before = @view()
  proof layout_is_sound(before, version)
  edit own = @layout_of(version)
  own.vacate(number, edit @pages)
  proof edit_is_sound(before, own, @current, @pages)
}

fn Store.give_up(edit self, number: u32, version: u32) {
  proved require @has_page(number, version) and @pages.is_vacant(number)
  claim (old self).view().tidies_to(@view())
  claim never panics

  spec before = @view()
  proof layout_is_sound(before, version)
  edit own = @layout_of(version)
  own.give_up(number, @address_plan, edit @pages)
  proof edit_is_sound(before, own, @current, @pages)
}

fn Store.hand_over(edit self, number: u32, version: u32) {
  proved require @has_page(number, version)
    and version < @current.version
    and @pages.is_vacant(number)
  claim (old self).view().tidies_to(@view()) and @pages.places == old @pages.places
  claim @pages.plans.get(number) == @current.plan.value
  claim never panics

  spec before = @view()
  proof layout_is_sound(before, version)
  homes = Packed.zeros(@current.plan.row_size, rows_per_page)
  proof pages.vacant_page_has_no_rows(@pages, number, @current.version, homes.rows)
  edit own = @older_layout(version)
  own.hand_over(number, homes, edit @current, edit @pages)
  proof move_is_sound(before, own, @current, @pages)
}

fn Store.take_back(edit self, number: u32) {
  proved require @pages.plans.get(number)?.version == 0 and @pages.used_ids(number) == rows_per_page
  claim (old self).view().tidies_to(@view()) and @pages.places == old @pages.places
  claim @pages.plans.get(number) == @current.plan.value
  claim never panics

  spec before = @view()
  proof {
    layout_is_sound(before, @current.version)
    unowned_page_is_vacant(before, number)
  }

  @current.take_back(number, edit @pages)
  proof stays_sound(before, @view(), @current.version, @current.version)
}

fn Store.bring_home(edit self, returning: [u32], number: u32) {
  proved require @pages.plans.get(number) == @current.plan.value
  proved require @current.are_strays_in(returning, number, @pages)
  claim (old self).view().tidies_to(@view())
  claim never panics

  spec before = @view()
  proof layout_is_sound(before, @current.version)
  @current.bring_home(returning, number, edit @pages)
  proof stays_sound(before, @view(), @current.version, @current.version)
}
