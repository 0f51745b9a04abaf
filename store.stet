// All of a table's rows, in the layouts that haven't been retired.

part page_life, sweep, proofs/store

import ./cell { Datum, Value }
import ./homecoming { Homecoming, min_returning }
import ./ids { rows_per_page }
import ./layout { Layout, Scene, touches_only }
import ./limits { id_limit, out_of_room }
import ./packed { Packed }
import ./pages { Pages, page_of, residents_of, slot_of, stamp_count }
import ./plan { Plan, are_whole }
import ./schema { Field, Schema }
import ./slots { Dropped }
import ./texts {
  Texts, has_no_texts, keeps_defaults, keeps_first_defaults, keeps_others, keeps_row,
}
import ./writes { CellWrite, RowWrite, all_fit, with_given }

pub type Store {
  pub readonly current: Layout,
  pub readonly older: Deque<Layout>,  // These are the versions just before it, oldest first.
  pub readonly pages: Pages,
  address_plan: Frozen<Plan>,
  homecoming: Homecoming = Homecoming.new(),
}
  claim @address_plan.is_for_addresses()
  claim View { current: @current, older: @older.items(), all: @pages }.is_sound()

// A Store as proofs see it, which may be partway through a change.
pub spec data View { current: Layout, older: List<Layout>, all: Pages }

pub spec fn Store.view(self) -> View {
  View { current: @current, older: @older.items(), all: @pages }
}

pub spec fn View.has(self, version: u32) -> Bool { 0 <= @current.version - version <= @older.size }

pub spec fn View.at(self, version: u32) -> Layout {
  age = @current.version - version
  if 0 < age <= @older.size { @older[@older.size - age] } else { @current }
}

// The layouts' versions run without a gap, and every row's stamp is among them.
pub spec fn View.is_sound(self) -> Bool {
  opaque

  @older.size < @current.version
    and (every version: u32 {
      if @has(version) { @is_sound_at(version) }
    })
    and (every id: u32 {
      if @all.stamps[id] is some(version) { @has(version) }
    })
    and every each in @all.plans { each.version <= @current.version }
}

pub spec fn View.is_sound_at(self, version: u32) -> Bool {
  own = @at(version)
  own.version == version and own.agrees_with(@all) and own.is_ready_for(@current.plan.value)
}

pub spec data Row { plan: Plan, bytes: List<u8> }

pub spec fn View.row(self, id: u32) -> Row? {
  opaque

  own = @at(try @all.stamps[id])
  Row { plan: own.plan.value, bytes: own.bytes(@all, id) }
}

// What a row shows in each column. An id with no row has no values, and mustn't hold a text.
pub spec fn View.values(self, id: u32, texts: [Texts]) -> List<Datum?> {
  opaque

  row = @row(id) else return if has_no_texts(texts, id) { [] } else { [none] }
  row.plan.values(@current.plan.value, id, row.bytes, texts)
}

pub spec fn View.is_whole(self, texts: [Texts]) -> Bool {
  every id: u32 { are_whole(@values(id, texts)) }
}

pub spec fn View.row_count(self) -> Int { id_limit - stamp_count(@all.stamps, none) }

// Each id that has the stamp that it had, or still has none, is unchanged.
pub spec fn View.keeps_rows(self, after: View) -> Bool {
  after.current.plan.value == @current.plan.value and every id: u32 {
    if after.all.stamps[id] == @all.stamps[id] { after.row(id) == @row(id) }
  }
}

pub spec fn View.keeps_others(self, after: View, id: u32) -> Bool {
  after.current.plan.value == @current.plan.value
    and every other: u32 { other == id or after.row(other) == @row(other) }
}

pub fn Store.new(fields: Schema) -> Store {
  claim result.current.plan.is_for(fields)
    and result.view().row_count() == 0
    and result.pages.id_count == 0
  claim result.pages.plans.is_empty() and result.older.is_empty()
  claim every id: u32 { result.view().row(id) is none }
  claim never panics except [out_of_room]

  Store {
    current: Layout.of(fields),
    older: Deque(),
    pages: Pages.new(),
    address_plan: Frozen.of(Plan.for_addresses()),
  }
}

// Starts a layout for the fields after a change. `dropped` has the texts of a field that it
// dropped.
pub fn Store.start_layout(
  edit self,
  fields: Schema,
  _earlier: ProofOnly<Schema>,
  take dropped: Box<Dropped>?,
) {
  proved require @current.plan.is_for(_earlier) and schema.follows(_earlier, fields)
  proved require fields.version == _earlier.version + 1
  claim @current.plan.is_for(fields) and identical(@pages, old @pages)
  claim every id: u32 { @view().row(id) == (old self).view().row(id) }
  claim never panics except [out_of_room]

  spec before = @view()
  proof layout_is_sound(before, @current.version)
  var previous = replace(edit @current, Layout.of(fields))
  previous.dropped_texts = dropped
  spec kept = previous
  @homecoming.clear()

  // Setting up an empty table's fields leaves no layouts behind.
  if previous.size > 0 or previous.texts_to_free() > 0 or not @older.is_empty() {
    @older.push_back(previous)
  }

  proof new_layout_is_sound(before, @view(), kept, _earlier, fields)
}

// Adds the layout before the oldest, to a store that's being loaded and has no pages yet.
pub fn Store.restore_layout(edit self, take own: Plan) {
  proved require @pages.plans.is_empty() and own.precedes(@current.plan.value)
  proved require 0 < own.version == @current.version - @older.size - 1
  claim @older.size == old @older.size + 1
  claim never panics

  spec before = @view()
  added = Layout.with_plan(own)
  spec after = View { ..before, older: [added] + before.older }
  proof earlier_layout_is_sound(before, after, added)
  @older.push_front(added)
}

// Finds the layout of a version that hasn't been retired. An edit to it has a lemma on each side,
// to show that the store stays sound. A helper that took the edit as a closure couldn't hold those,
// since it would have to prove the closure's requirements for any caller.
fn Store.layout_of(self, version: u32) -> edit Layout {
  if version == @current.version { @current } else { @older_layout(version) }
}

// This one leaves the current layout free, for a change that needs both.
fn Store.older_layout(self, version: u32) -> edit Layout {
  @older[@older.size - Int(@current.version - version)]
}

// This is `layout_of` for readers, with the claims that a function which returns `edit` can't have.
pub inline fn Store.layout(self, version: u32) -> read Layout {
  proved require @view().has(version)
  claim identical(result, @view().at(version)) and @view().is_sound_at(version)
  claim never panics

  proof layout_is_sound(@view(), version)
  @layout_of(version)
}

pub data Found { plan: read Plan, bytes: [u8] }

pub inline fn Store.find(self, id: u32) -> Found? {
  claim match result {
    some(found) => @view().row(id) == Row { plan: found.plan, bytes: found.bytes }
    none => @view().row(id) is none
  }

  claim never panics

  proof stamp_is_sound(@view(), id)
  if @pages.is_at_home(id) {
    proof layout.page_has_its_plan(
      @view().at(@pages.plans[page_of(id)].version),
      @pages,
      page_of(id),
    )
    return Found { plan: @pages.plan(page_of(id)), bytes: @pages.home(id) }
  }

  if not @pages.is_stray(id) { return none }
  address = @pages.address(id)
  own = @layout(address.version)
  Found { plan: own.plan.value, bytes: own.stray(id, address, @pages) }
}

// Writes a cell where it lies.
pub inline fn Store.write(edit self, write: CellWrite, edit texts: [Texts]) {
  proved require @view().allows(write, texts)
  claim (old self).view().writes(@view(), write, old texts, texts)
  claim never panics except [out_of_room]

  if not @pages.is_at_home(write.id) { return @write_stray(write, edit texts) }
  spec before = @view()
  @pages.change(write.id, write, edit texts)
  proof home_was_written(before, @view(), write.id)
}

fn Store.write_stray(edit self, write: CellWrite, edit texts: [Texts]) {
  proved require @view().allows(write, texts) and @pages.places[write.id] is :stray(_)
  claim (old self).view().writes(@view(), write, old texts, texts)
  claim never panics except [out_of_room]

  spec before = @view()
  proof stamp_is_sound(before, write.id)
  edit own = @layout_of(@pages.address(write.id).version)
  own.change_stray(write.id, write, @pages, edit texts)
  proof stray_was_written(before, own, @current, write.id)
}

pub spec fn View.allows(self, write: CellWrite, texts: [Texts]) -> Bool {
  @row(write.id) is some(row) and write.suits(row.bytes, texts)
}

pub spec fn View.writes(
  self,
  after: View,
  write: CellWrite,
  old_texts: [Texts],
  texts: [Texts],
) -> Bool {
  @keeps_others(after, write.id)
    and after.all.stamps == @all.stamps
    and @row(write.id) is some(was)
    and after.row(write.id) is some(now)
    and now.plan == was.plan
    and write.makes(was.bytes, old_texts, now.bytes, texts)
}

// Writes values that fit, to a row of the current layout.
pub inline fn Store.write_all(edit self, id: u32, given: [(Field, Value)], edit texts: [Texts]) {
  spec before = (old self).view()

  proved require @pages.stamps[id] == @current.version and all_fit(@current.plan.value, given)
  proved require are_whole(@view().values(id, texts))
  claim @view().values(id, texts) == with_given(before.values(id, old texts), given, given.size)
  claim before.keeps_others(@view(), id) and keeps_others(old texts, texts, id)
  claim @pages.stamps == old @pages.stamps
  claim never panics except [out_of_room]

  proof stamp_is_sound(before, id)
  prove before.values(id, texts) == @current.values(@pages, id, texts)
  if @pages.is_at_home(id) {
    @pages.change(id, RowWrite { current: @current.plan.value, id, given }, edit texts)
    proof home_was_written(before, @view(), id)
  } else {
    @current.write_stray(id, given, @pages, edit texts)
    proof stray_was_written(before, @current, @current, id)
  }
}

pub spec fn Store.has_row_size(self, version: u32, size: Int) -> Bool {
  @view().has(version) and @view().at(version).plan.row_size == size
}

// Gives the last page's next id to a row of any layout. A new row has the current one.
pub inline fn Store.add_row(edit self, version: u32, row: [u8]) {
  spec before = (old self).view()
  spec next = old @pages.id_count

  proved require next < @pages.plans.size * rows_per_page
  proved require @has_row_size(version, row.size)
  claim @view().row(u32(next)) == Row { plan: before.at(version).plan.value, bytes: row }
  claim before.keeps_others(@view(), u32(next)) and @pages.id_count == next + 1
  claim @pages.stamps == (old @pages.stamps).with_item_at(next, some(version))
  claim @pages.plans.size == old @pages.plans.size and @has_row_size(version, row.size)
  claim never panics

  proof layout_is_sound(before, version)
  edit own = @layout_of(version)
  own.add_row(row, edit @pages)
  proof edit_is_sound(before, own, @current, @pages)
}

// Passes over ids whose rows were removed before the table was saved.
pub fn Store.skip_ids(edit self, count: Size) {
  proved require 0 < count <= @pages.plans.size * rows_per_page - @pages.id_count
  claim (old self).view().tidies_to(@view()) and @pages.id_count == old @pages.id_count + count
  claim never panics

  @pages.skip_ids(count)
}

pub inline fn Store.remove(edit self, id: u32, version: u32) {
  proved require @pages.stamps[id] == version
  claim (old self).view().keeps_others(@view(), id)
  claim @pages.stamps == (old @pages.stamps).with_item_at(id, none)
  claim never panics

  spec before = @view()
  proof stamp_is_sound(before, id)
  edit own = @layout_of(version)
  own.remove_row(id, edit @pages)
  proof edit_is_sound(before, own, @current, @pages)
  @rebuild_if_sparse(page_of(id))
}
