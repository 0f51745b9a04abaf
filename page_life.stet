// The states that a page can be in, and what moves it between them. `PageState` lists the states.
//
// A page starts out owned by the current layout, or as it was saved. It's *full* once all of its
// ids have been used, and *sparse* while under a quarter of its rows are at home.
//
//   From            To              When                                         By
//   owned, older    owned, current  the sweep can upgrade all of its residents   upgrade_page
//   owned, older    owned, current  it's full and sparse, and is due             settle
//   owned           addresses       it's full and sparse, and isn't due          settle
//   owned, current  orphaned        an empty table's change keeps no old layout  start_layout
//   orphaned        addresses       it has been filled                           rebuild
//   addresses       owned, current  it's full and due, and its turn has come     settle
//
// A page is *due* once half of its ids have strays of the current layout, which then come home.
// Of these moves, only the first changes any stamp, and it's in sweep.stet. A change to the fields
// visits no page, so one that the current layout owned simply has an older layout from then on.
//
// This file makes the decisions. moves.stet keeps each layout's lists in step with them, and
// homecoming.stet remembers which pages of addresses are waiting for their turn.

part of store

// A full page is rebuilt when it has fewer residents than this. That limits the memory in empty
// homes, and the strays that a sweep has to look at for each row that it upgrades. `load` refuses a
// page with fewer, so raising this would lock out tables that have been saved.
const min_residents = rows_per_page / 4

pub type PageState =
  | owned(u32)  // It has a home for each id, in the layout of this version.
  | orphaned    // Its homes are for a layout that wasn't kept, so all of its rows are strays.
  | addresses   // It has only its strays' addresses, or nothing at all once it's full and has none.

pub inline fn Store.page_state(self, number: u32) -> PageState {
  proved require number < @pages.plans.size

  own = @pages.plan(number)
  if own.is_for_addresses() { return :addresses }
  if Int(@current.version) - own.version > @older.size { :orphaned } else { :owned(own.version) }
}

spec fn Store.has_page(self, number: u32, version: u32) -> Bool {
  @pages.plans.get(number)?.version == version and @view().has(version)
}

// Rows have at most moved between their homes and the strays.
spec fn View.tidies_to(self, after: View) -> Bool {
  @keeps_rows(after) and after.all.stamps == @all.stamps and @has_same_layouts(after)
}

pub spec fn Store.can_start_page(self, version: u32?) -> Bool {
  @pages.id_count == @pages.plans.size * rows_per_page < id_limit
    and if version is some(own) { @view().has(own) }
}

// Starts the next page, with homes in this version's layout. With none, it has only addresses.
pub fn Store.start_page(edit self, owner: u32?) {
  proved require @can_start_page(owner)
  claim (old self).view().tidies_to(@view()) and @pages.plans.size == old @pages.plans.size + 1
  claim never panics

  version = owner else return @pages.add_page(@address_plan)
  spec before = @view()
  proof layout_is_sound(before, version)
  edit own = @layout_of(version)
  own.add_own_page(edit @pages)
  proof edit_is_sound(before, own, @current, @pages)
}

// Makes room for an insert. If the last page is full, this finishes it and starts another.
pub inline fn Store.make_room(edit self) {
  proved require @pages.id_count < id_limit
  claim (old self).view().tidies_to(@view()) and @pages.id_count < @pages.plans.size * rows_per_page
  claim never panics

  number = page_of(u32(@pages.id_count))
  if number < @pages.count() { return }
  if number > 0 { @finish_page(number - 1) }
  @start_page(@current.version)
}

// Catches up on what was put off while a page had ids left, now that it's been filled. Loading also
// calls this for a last page that isn't full, which it leaves alone.
pub fn Store.finish_page(edit self, number: u32) {
  proved require number < @pages.plans.size
  claim (old self).view().tidies_to(@view()) and @pages.plans.size == old @pages.plans.size
  claim never panics

  @rebuild_if_sparse(number)
  @settle_if_addresses(number)
}

// Says that a page has homes, though too few rows are there for it to keep them.
pub fn Store.has_sparse_homes(self, number: u32) -> Bool {
  proved require number < @pages.plans.size
  claim never panics

  @page_state(number) is not :addresses and @pages.residents(number) < min_residents
}

// This is for when one of a page's strays has been upgraded.
inline fn Store.tidy_after_stray(edit self, number: u32) {
  proved require number < @pages.plans.size
  claim (old self).view().tidies_to(@view())
  claim never panics

  if @page_state(number) is :addresses { @homecoming.count_one(number) }
  if @homecoming.next_page() is some(due) { @settle_if_addresses(due) }
}

inline fn Store.rebuild_if_sparse(edit self, number: u32) {
  proved require number < @pages.plans.size
  claim (old self).view().tidies_to(@view())
  claim never panics

  if @pages.residents(number) < min_residents and @pages.used_ids(number) == rows_per_page {
    @rebuild(number)
  }
}

// Gives back the memory that a full, sparse page doesn't need.
fn Store.rebuild(edit self, number: u32) {
  proved require number < @pages.plans.size and @pages.used_ids(number) == rows_per_page
  claim (old self).view().tidies_to(@view())
  claim never panics

  // Only a page that's owned can have residents to move out.
  proof unowned_page_is_vacant(@view(), number)
  match @page_state(number) {
    :owned(version) => {
      @vacate(number, version)
      @settle(number)
    }
    :orphaned => @shrink_to_addresses(number)
    :addresses => if not @pages.has_strays(number) { @shrink_to_addresses(number) }
  }
}

fn Store.settle_if_addresses(edit self, number: u32) {
  claim (old self).view().tidies_to(@view())
  claim never panics

  if @pages.used_ids(number) < rows_per_page or @page_state(number) is not :addresses { return }
  @settle(number)
}

// Decides what becomes of a full page with no residents. If it's due, it gets the current layout.
// Otherwise it keeps only addresses, until more of its strays have been upgraded.
inline fn Store.settle(edit self, number: u32) {
  proved require @pages.is_vacant(number) and @page_state(number) is not :orphaned
  claim (old self).view().tidies_to(@view())
  claim never panics

  proof layout_is_sound(@view(), @current.version)
  state = @page_state(number)
  returning = @current.strays_in(number, @pages)
  if returning.size >= min_returning and state != :owned(@current.version) {
    @give_current_homes(number)
    @bring_home(returning, number)
  } else {
    if state is not :addresses { @shrink_to_addresses(number) }
    @homecoming.set_count(number, returning.size)
  }
}

// Turns a page's residents into strays.
fn Store.vacate(edit self, number: u32, version: u32) {
  proved require @has_page(number, version)
  claim (old self).view().tidies_to(@view()) and residents_of(@pages.places, number) == 0
  claim never panics

  spec before = @view()
  proof layout_is_sound(before, version)
  edit own = @layout_of(version)
  own.vacate(number, edit @pages)
  proof edit_is_sound(before, own, @current, @pages)
}

// Leaves a page with just its strays' addresses, and takes it from any layout that owned it.
fn Store.shrink_to_addresses(edit self, number: u32) {
  proved require @pages.is_vacant(number)
  claim (old self).view().tidies_to(@view())
  claim never panics

  spec (before, was) = (@view(), @pages.plans[number].version)
  proof layout_is_sound(before, was)
  if @page_state(number) is :owned(version) {
    edit own = @layout_of(version)
    own.shrink_page(number, @address_plan, edit @pages)
    proof edit_is_sound(before, own, @current, @pages)
  } else {
    @pages.keep_only_addresses(number, @address_plan)
    proof stays_sound(before, @view(), was, was)
  }
}

// Gives a page empty homes in the current layout, in place of older ones or of its addresses.
fn Store.give_current_homes(edit self, number: u32) {
  proved require @pages.is_vacant(number) and @page_state(number) is not :orphaned
  proved require @pages.plans[number].version < @current.version
  claim (old self).view().tidies_to(@view()) and @pages.places == old @pages.places
  claim @pages.plans.get(number) == @current.plan.value
  claim never panics

  spec before = @view()
  homes = Packed.zeros(@current.plan.row_size, rows_per_page)
  proof {
    layout_is_sound(before, @pages.plans[number].version)
    pages.vacant_page_has_no_rows(@pages, number, @current.version, homes.rows)
  }

  if @page_state(number) is :owned(version) {
    edit own = @older_layout(version)
    own.pass_page(number, homes, edit @current, edit @pages)
    proof move_is_sound(before, own, @current, @pages)
  } else {
    @current.adopt_page(number, homes, edit @pages)
    proof edit_is_sound(before, @current, @current, @pages)
  }
}

fn Store.bring_home(edit self, returning: [u32], number: u32) {
  proved require @pages.plans.get(number) == @current.plan.value
  proved require @current.are_strays_in(returning, number, @pages)
  claim (old self).view().tidies_to(@view())
  claim never panics

  spec before = @view()
  proof layout_is_sound(before, @current.version)
  @current.bring_home(returning, number, edit @pages)
  proof stays_sound(before, @view(), @current.version, @current.version)
}
