// One version's plan, and where its rows are.

import ./pages { Address, Pages, prefetch_row }
import ./plan { Plan }
import ./schema { Schema }
import ./slab { Slab }
import ./slots { Dropped }
import ./upgrade { Upgrade }

pub type Layout {
  pub readonly version: u32,
  pub readonly plan: Frozen<Plan>,
  pub size: Size = 0,  // This counts its rows, whether they're at home or strays.
  pub readonly page_numbers: List<u32> = [],
  pub strays: Slab,
  pub readonly stray_ids: List<u32> = [],
  pub readonly upgrade: Upgrade = Upgrade.new(),
  upgrade_target: u32 = 0,  // The version that `upgrade` leads to. No version is 0.

  // The texts of the field that the next version dropped. The sweep frees them before it retires
  // this layout, so that the drop doesn't wait for that.
  pub dropped_texts: Box<Dropped>? = none,
}
  claim @version == @plan.version

pub fn Layout.of(schema: Schema) -> Layout {
  plan = Plan.of(schema)
  Layout { version: schema.version, strays: Slab.new(plan.row_size), plan: Frozen.of(plan) }
}

pub fn Layout.texts_to_free(self) -> Size {
  if @dropped_texts is some(dropped) { dropped.left_to_free() } else { 0 }
}

pub fn Layout.free_texts(edit self, count: Size) {
  if edit @dropped_texts is some(dropped) { dropped.free_last(count) }
}

pub fn Layout.add_page(edit self, number: u32, edit all: Pages) {
  all.set_rank(number, u32(@page_numbers.size))
  @page_numbers.push(number)
}

pub fn Layout.remove_page(edit self, number: u32, edit all: Pages) {
  rank = all.rank(number)
  @page_numbers.swap_remove(rank)
  if @page_numbers.get(rank) is some(moved) { all.set_rank(moved, rank) }
}

pub inline fn Layout.add_stray(edit self, id: u32, row: [u8]) -> Address {
  @stray_ids.push(id)
  Address { version: @version, position: u32(@strays.push(row)) }
}

// The last stray fills the gap.
pub inline fn Layout.remove_stray(edit self, address: Address, edit all: Pages) {
  @strays.swap_remove(address.position)
  @stray_ids.swap_remove(address.position)
  if @stray_ids.get(address.position) is some(moved) { all.set_address(moved, address) }
}

// Starts loading what it takes to read and remove a stray, after `earlier` others are removed.
pub inline fn Layout.prefetch_removal(self, address: Address, earlier: Size, all: Pages) {
  prefetch_row(@strays.row(address.position))
  @stray_ids.prefetch(address.position)
  all.home(@stray_ids[@stray_ids.size - 1 - earlier]).prefetch(0)
}

pub inline fn Layout.each_row<E>(self, all: Pages, offset: u32, visit: fn(u32, [u8]) fails E)
    fails E {
  for rank, number in @page_numbers {
    all.each_resident(number, @page_numbers.get(rank + 1) else number, offset, visit)
  }

  for position, id in @stray_ids { visit(id, @strays.row(position)) }
}

// Makes `upgrade` lead to the current plan. This is done on first use, so that a change to the
// fields needn't visit the old layouts.
pub inline fn Layout.prepare_upgrade(edit self, current: Plan, schema: Schema) {
  if @upgrade_target != current.version {
    @upgrade = Upgrade.between(@plan, current, schema)
    @upgrade_target = current.version
  }
}
