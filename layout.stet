// One version's plan, and where its rows are.

part moves, proofs/layout

import ./cell { Datum, Value }
import ./ids { are_rising, rows_per_page }
import ./limits { id_limit, out_of_room }
import ./packed { Packed, RowChange }
import ./pages {
  Address, Pages, Place, page_of, prefetch_row, residents_of, restamped, restamps, stamp_count,
}
import ./plan { Plan, are_whole }
import ./schema { Field, Schema }
import ./slab { Slab }
import ./slots { Dropped }
import ./texts { Texts, keeps_defaults, keeps_others, keeps_row }
import ./upgrade { RowUpgrade, Upgrade }
import ./writes { RowWrite, all_fit, with_given }

pub type Layout {
  pub readonly version: u32,
  pub readonly plan: Frozen<Plan>,
  pub readonly size: Size = 0,  // This counts its rows, whether they're at home or strays.
  pub readonly page_numbers: List<u32> = [],
  pub readonly strays: Slab,
  pub readonly stray_ids: List<u32> = [],
  most_strays: Size = 0,  // `stray_ids` is known to have room for this many.
  pub readonly upgrade: Upgrade = Upgrade.new(),
  upgrade_target: u32 = 0,  // The version that `upgrade` leads to. No version is 0.

  // The texts of the field that the next version dropped. The sweep frees them before it retires
  // this layout, so that the drop doesn't wait for that.
  pub dropped_texts: Box<Dropped>? = none,
}
  claim @version == @plan.version and @version > 0
  claim @strays.row_size == @plan.row_size and @strays.size == @stray_ids.size
  claim @upgrade_target == @upgrade.current.version
  claim @upgrade_target == 0 or @upgrade.own == @plan.value

// It lists just the strays and the pages that have its version, and counts the rows with that
// stamp.
pub spec fn Layout.agrees_with(self, all: Pages) -> Bool {
  lists_strays(@version, @stray_ids, all.places)
    and lists_pages(@plan.value, @page_numbers, all.plans, all.ranks, none)
    and @size == stamp_count(all.stamps, @version)
}

// The bytes of one of its rows.
pub spec fn Layout.bytes(self, all: Pages, id: u32) -> List<u8> {
  bytes_at(all.places[id], @strays.rows)
}

// A row's values, if this is the current layout.
pub spec fn Layout.values(self, all: Pages, id: u32, texts: [Texts]) -> List<Datum?> {
  @plan.values(@plan.value, id, @bytes(all, id), texts)
}

pub spec fn Layout.keeps_other_rows(self, now: Layout, all: Pages, id: u32) -> Bool {
  every other: u32 {
    if other != id and all.stamps[other] == @version { now.bytes(all, other) == @bytes(all, other) }
  }
}

// It agrees with the pages again, and each row that it had and still has is unchanged.
pub spec fn Layout.becomes(self, before: Pages, now: Layout, after: Pages) -> Bool {
  now.agrees_with(after) and @keeps_rows(before, now, after)
}

// Nothing has changed about a row or a page, unless it has one of these versions.
pub spec fn touches_only(before: Pages, after: Pages, first: u32, second: u32) -> Bool {
  touches_only_rows(before, after, first, second)
    and touches_only_pages(before, after, first, second)
}

pub fn Layout.of(fields: Schema) -> Layout {
  claim result.plan.is_for(fields) and result.is_unused() and result.texts_to_free() == 0
  claim never panics except [out_of_room]

  Layout.with_plan(Plan.of(fields))
}

pub inline fn Layout.with_plan(take own: Plan) -> Layout {
  proved require own.version > 0

  Layout { version: own.version, strays: Slab.new(own.row_size), plan: Frozen.of(own) }
}

pub fn Layout.texts_to_free(self) -> Size {
  if @dropped_texts is some(dropped) { dropped.left_to_free() } else { 0 }
}

// The dropped long texts that still take up memory. `texts_to_free` is the sweep's count of them.
pub spec fn Layout.stored_texts(self) -> Int {
  opaque

  claim 0 <= result <= @texts_to_free()

  if @dropped_texts is some(dropped) { dropped.stored() } else { 0 }
}

pub fn Layout.free_texts(edit self, count: Size) {
  proved require count <= @texts_to_free()
  claim @texts_to_free() == (old self).texts_to_free() - count
  claim @stored_texts() == max((old self).stored_texts() - count, 0)
  claim never panics

  if edit @dropped_texts is some(dropped) { dropped.free_last(count) }
}

// Adds a row under the last page's next id.
pub inline fn Layout.add_row(edit self, row: [u8], edit all: Pages) {
  proved require @agrees_with(all) and row.size == @plan.row_size
  proved require all.id_count < all.plans.size * rows_per_page
  claim (old self).becomes(old all, self, all) and touches_only(old all, all, @version, @version)
  claim all.id_count == old all.id_count + 1 and @bytes(all, u32(old all.id_count)) == row
  claim all.stamps == (old all.stamps).with_item_at(old all.id_count, some(@version))
  claim never panics

  id = u32(all.id_count)
  proof pages.one_is_restamped(all.stamps, id, @version)
  if all.plan(page_of(id)).version == @version {
    all.add_resident(row)
  } else {
    all.add_stray(@add_stray(id, row, all.places))
  }

  @size += 1
}

// Adds a page at the end, and lists it as its own.
pub fn Layout.add_own_page(edit self, edit all: Pages) {
  proved require @agrees_with(all) and all.id_count == all.plans.size * rows_per_page < id_limit
  claim @agrees_with(all) and touches_only_pages(old all, all, @version, @version)
  claim all.plans.size == old all.plans.size + 1
  claim never panics

  number = u32(all.count())
  all.add_page(@plan)
  @list_page(number, edit all)
}

pub inline fn Layout.remove_row(edit self, id: u32, edit all: Pages) {
  proved require @agrees_with(all) and all.stamps[id] == @version
  claim (old self).becomes(old all, self, all) and touches_only(old all, all, @version, @version)
  claim all.stamps == (old all.stamps).with_item_at(id, none)
  claim never panics

  proof pages.one_is_restamped(all.stamps, id, none)
  if all.is_at_home(id) {
    all.remove(id)
  } else {
    address = all.address(id)
    all.remove(id)
    @remove_stray(id, address, edit all, proof_only(old all.places))
  }

  @size -= 1
}

pub inline fn Layout.stray(self, _id: u32, address: Address, _all: Pages) -> [u8] {
  from self

  proved require @agrees_with(_all)
    and _all.places[_id] == :stray(address)
    and address.version == @version
  claim result == @bytes(_all, _id) and result.size == @plan.row_size
  claim never panics

  @strays.row(address.position)
}

pub inline fn Layout.change_stray<C: RowChange>(
  edit self,
  id: u32,
  change: C,
  all: Pages,
  edit texts: [Texts],
) {
  proved require @agrees_with(all) and all.places[id] is :stray(_) and all.stamps[id] == @version
  proved require change.suits(@bytes(all, id), texts)
  claim change.makes((old self).bytes(all, id), old texts, @bytes(all, id), texts)
  claim (old self).keeps_other_rows(self, all, id)
  claim never panics except [out_of_room]

  @strays.change(all.address(id).position, change, edit texts)
}

// This is `change_stray` for a RowWrite, which has to borrow this layout's own plan.
pub inline fn Layout.write_stray(
  edit self,
  id: u32,
  given: [(Field, Value)],
  all: Pages,
  edit texts: [Texts],
) {
  spec before = (old self).values(all, id, old texts)

  proved require @agrees_with(all) and all.places[id] is :stray(_) and all.stamps[id] == @version
  proved require are_whole(before) and all_fit(@plan.value, given)
  claim @values(all, id, texts) == with_given(before, given, given.size)
  claim (old self).keeps_other_rows(self, all, id) and keeps_others(old texts, texts, id)
  claim never panics except [out_of_room]

  @strays.change(all.address(id).position, RowWrite { current: @plan.value, id, given }, edit texts)
}

// The next four functions each keep one of its lists in step with the pages.
fn Layout.list_page(edit self, number: u32, edit all: Pages) {
  proved require all.plans.get(number) == @plan.value
  proved require lists_pages(@plan.value, @page_numbers, all.plans, all.ranks, number)
  claim lists_pages(@plan.value, @page_numbers, all.plans, all.ranks, none)
  claim all.ranks == (old all.ranks).with_item_at(number, all.ranks[number])
  claim never panics

  proof has_room(@page_numbers, number)
  all.set_rank(number, u32(@page_numbers.size))
  @page_numbers.push(number)
}

fn Layout.unlist_page(edit self, number: u32, edit all: Pages) {
  proved require all.plans.get(number)?.version == @version
  proved require lists_pages(@plan.value, @page_numbers, all.plans, all.ranks, none)
  claim lists_pages(@plan.value, @page_numbers, all.plans, all.ranks, number)
  claim @page_numbers.size < old @page_numbers.size
  claim every other, each in all.plans {
    each.version == @version or all.ranks[other] == (old all.ranks)[other]
  }

  claim never panics

  rank = all.rank(number)
  @page_numbers.swap_remove(rank)
  if @page_numbers.get(rank) is some(moved) { all.set_rank(moved, rank) }
}

inline fn Layout.add_stray(
  edit self,
  id: u32,
  row: [u8],
  _places: ProofOnly<List<Place>>,
) -> Address {
  proved require lists_strays(@version, @stray_ids, _places)
    and not is_stray_of(_places[id], @version)
  proved require row.size == @plan.row_size
  claim lists_strays(@version, @stray_ids, _places.with_item_at(id, :stray(result)))
  claim result.version == @version and @strays.rows.get(result.position) == row
  claim every place in _places {
    if is_stray_of(place, @version) {
      place != :stray(result) and bytes_at(place, @strays.rows) == bytes_at(place, old @strays.rows)
    }
  }

  claim never panics

  proof has_room(@stray_ids, id)
  position = @strays.push(row)
  @stray_ids.push(id)
  Address { version: @version, position: u32(position) }
}

// This is for a stray whose home no longer has its address. The last stray fills the gap.
inline fn Layout.remove_stray(
  edit self,
  _id: u32,
  address: Address,
  edit all: Pages,
  _earlier: ProofOnly<List<Place>>,
) {
  proved require lists_strays(@version, @stray_ids, _earlier) and _earlier[_id] == :stray(address)
  proved require all.places == _earlier.with_item_at(_id, all.places[_id])
  proved require address.version == @version and not is_stray_of(all.places[_id], @version)
  claim lists_strays(@version, @stray_ids, all.places) and all.stamps == old all.stamps
  claim (old self).keeps_rows(old all, self, all)
  claim every id: u32 {
    was = (old all.places)[id]
    if is_stray_of(was, @version) {
      is_stray_of(all.places[id], @version)
    } else {
      all.places[id] == was
    }
  }

  claim never panics

  @strays.swap_remove(address.position)
  @stray_ids.swap_remove(address.position)
  if @stray_ids.get(address.position) is some(moved) { all.set_address(moved, address) }
}

// Its rows can be read through this plan, and an upgrade that names that version does lead there.
pub spec fn Layout.is_ready_for(self, current: Plan) -> Bool {
  @plan.precedes(current)
    and (@upgrade.current.version < current.version or @upgrade.current == current)
}

// Makes `upgrade` lead to the current plan. This is done on first use, so that a change to the
// fields needn't visit the old layouts.
inline fn Layout.prepare_upgrade(edit self, current: Plan, fields: Schema) {
  proved require @is_ready_for(current) and current.is_for(fields)
  claim @upgrade.own == @plan.value and @upgrade.current == current
  claim never panics

  if @upgrade_target != current.version {
    @upgrade = Upgrade.between(@plan, current, fields)
    @upgrade_target = current.version
  }
}
