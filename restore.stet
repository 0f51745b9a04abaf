// Filling a new Store with what was saved: first its layouts, and then its ids, a page at a time.

part of store

// Adds the layout before the oldest.
pub fn Store.restore_layout(edit self, take own: Plan) {
  proved require @pages.plans.is_empty() and own.precedes(@current.plan.value)
  proved require 0 < own.version == @current.version - @older.size - 1
  claim @older.size == old @older.size + 1
  claim never panics

  spec before = @view()
  added = Layout.with_plan(own)
  spec after = View { ..before, older: [added] + before.older }
  proof earlier_layout_is_sound(before, after, added)
  @older.push_front(added)
}

pub spec fn Store.can_start_page(self, version: u32?) -> Bool {
  @pages.id_count == @pages.plans.size * rows_per_page < id_limit
    and if version is some(own) { @view().has(own) }
}

// Starts the next page, with homes in this version's layout. With none, it has only addresses.
pub fn Store.start_page(edit self, owner: u32?) {
  proved require @can_start_page(owner)
  claim (old self).view().tidies_to(@view()) and @pages.plans.size == old @pages.plans.size + 1
  claim never panics

  version = owner else return @pages.add_page(@address_plan)
  spec before = @view()
  proof layout_is_sound(before, version)
  edit own = @layout_of(version)
  own.add_own_page(edit @pages)
  proof edit_is_sound(before, own, @current, @pages)
}

// Says that a page has room for all of its rows, though too few are there for it to keep that.
pub fn Store.has_sparse_homes(self, number: u32) -> Bool {
  proved require number < @pages.plans.size
  claim never panics

  not @has_only_addresses(number) and @pages.residents(number) < min_residents
}

// Passes over ids whose rows were removed.
pub fn Store.skip_ids(edit self, count: Size) {
  proved require 0 < count <= @pages.plans.size * rows_per_page - @pages.id_count
  claim (old self).view().tidies_to(@view()) and @pages.id_count == old @pages.id_count + count
  claim never panics

  @pages.skip_ids(count)
}
