// How rows move: to the current layout, and between their homes and their layouts' strays.
// Pages also change hands here, when page_life.stet or the sweep decides that they should.

part of layout

// All that an upgrade works on.
pub spec data Scene { own: Layout, current: Layout, all: Pages, texts: List<Texts> }

pub spec fn Scene.old_values(self, id: u32) -> List<Datum?> {
  @own.plan.values(@current.plan.value, id, @own.bytes(@all, id), @texts)
}

pub spec fn Scene.can_upgrade(self, fields: Schema, blank: [u8]) -> Bool {
  @own.agrees_with(@all)
    and @current.agrees_with(@all)
    and @own.version < @current.version
    and @own.is_ready_for(@current.plan.value)
    and @current.plan.is_for(fields)
    and @current.plan.is_blank(blank, @texts)
    and every id: u32 {
      if @all.stamps[id] == @own.version { are_whole(@old_values(id)) }
    }
}

// This many rows went to the current layout with the values that they had, and no other row
// changed.
pub spec fn Scene.upgrades_to(self, after: Scene, count: Int) -> Bool {
  @own.becomes(@all, after.own, after.all)
    and @current.becomes(@all, after.current, after.all)
    and after.own.is_ready_for(@current.plan.value)
    and after.current.upgrade.current == @current.upgrade.current
    and touches_only(@all, after.all, @own.version, @current.version)
    and restamps(@all.stamps, after.all.stamps, count, @own.version, @current.version)
    and keeps_defaults(@texts, after.texts)
    and every id: u32 {
      if after.all.stamps[id] == @all.stamps[id] {
        keeps_row(@texts, after.texts, id)
      } else {
        @all.stamps[id] == @own.version
          and after.all.stamps[id] == @current.version
          and after.current.values(after.all, id, after.texts) == @old_values(id)
      }
    }
}

// Upgrades a row that's at home, which makes it a stray. `blank` has every field's first default.
pub inline fn Layout.upgrade_resident(
  edit self,
  id: u32,
  fields: Schema,
  blank: [u8],
  edit current: Layout,
  edit all: Pages,
  edit texts: [Texts],
) {
  spec before = Scene { own: old self, current: old current, all: old all, texts: old texts }

  proved require before.can_upgrade(fields, blank)
  proved require all.stamps[id] == @version and all.places[id] is :home(_)
  claim before.upgrades_to(Scene { own: self, current, all, texts }, 1)
  claim all.stamps == (old all.stamps).with_item_at(id, some(current.version))
  claim residents_of(all.places, page_of(id)) == residents_of(old all.places, page_of(id)) - 1
  claim never panics except [out_of_room]

  proof pages.one_is_restamped(all.stamps, id, current.version)
  @prepare_upgrade(current.plan, fields)
  to = current.add_stray(id, blank, all.places)
  current.strays.change(
    to.position,
    RowUpgrade { upgrade: @upgrade, id, old_row: all.home(id) },
    edit texts,
  )
  proof {
    stray_list_stays(@version, @stray_ids, all.places, id, :stray(to))
    pages.one_resident_leaves(
      all.places,
      id,
      to,
      page_of(id) * rows_per_page,
      (page_of(id) + 1) * rows_per_page,
    )
  }

  all.move_out(id, to)
  @size -= 1
  current.size += 1
}

// Upgrades a stray whose page has the current layout, which brings it home.
pub inline fn Layout.upgrade_to_home(
  edit self,
  id: u32,
  fields: Schema,
  blank: [u8],
  edit current: Layout,
  edit all: Pages,
  edit texts: [Texts],
) {
  spec before = Scene { own: old self, current: old current, all: old all, texts: old texts }

  proved require before.can_upgrade(fields, blank)
  proved require is_stray_of(all.places[id], @version)
    and all.plans[page_of(id)].version == current.version
  claim before.upgrades_to(Scene { own: self, current, all, texts }, 1)
  claim all.stamps == (old all.stamps).with_item_at(id, some(current.version))
  claim never panics except [out_of_room]

  proof pages.one_is_restamped(all.stamps, id, current.version)
  @prepare_upgrade(current.plan, fields)
  from = all.address(id)
  change = RowUpgrade { upgrade: @upgrade, id, old_row: @stray(id, from, all) }
  all.move_in(id, blank)
  all.change(id, change, edit texts)
  @remove_stray(id, from, edit all, proof_only(old all.places))
  proof strays_stay_listed(current.version, current.stray_ids, old all.places, all.places)
  @size -= 1
  current.size += 1
}

// Upgrades a stray that stays one.
pub inline fn Layout.upgrade_stray(
  edit self,
  id: u32,
  fields: Schema,
  blank: [u8],
  edit current: Layout,
  edit all: Pages,
  edit texts: [Texts],
) {
  spec before = Scene { own: old self, current: old current, all: old all, texts: old texts }

  proved require before.can_upgrade(fields, blank) and is_stray_of(all.places[id], @version)
  claim before.upgrades_to(Scene { own: self, current, all, texts }, 1)
  claim all.stamps == (old all.stamps).with_item_at(id, some(current.version))
  claim never panics except [out_of_room]

  proof pages.one_is_restamped(all.stamps, id, current.version)
  @prepare_upgrade(current.plan, fields)
  from = all.address(id)
  to = current.add_stray(id, blank, all.places)
  change = RowUpgrade { upgrade: @upgrade, id, old_row: @stray(id, from, all) }
  current.strays.change(to.position, change, edit texts)
  all.set_address(id, to)
  spec moved = all.places
  @remove_stray(id, from, edit all, proof_only(old all.places))
  proof strays_stay_listed(current.version, current.stray_ids, moved, all.places)
  @size -= 1
  current.size += 1
}

// Upgrades all the residents of one of its pages.
pub fn Layout.upgrade_page(
  edit self,
  number: u32,
  fields: Schema,
  blank: [u8],
  edit current: Layout,
  edit all: Pages,
  edit texts: [Texts],
) {
  spec before = Scene { own: old self, current: old current, all: old all, texts: old texts }

  proved require before.can_upgrade(fields, blank) and all.plans.get(number) == @plan.value
  claim before.upgrades_to(
    Scene { own: self, current, all, texts },
    residents_of(old all.places, number),
  )
  claim all.plans.get(number) == current.plan.value and @page_numbers.size < old @page_numbers.size
  claim never panics except [out_of_room]

  @prepare_upgrade(current.plan, fields)
  homes = @upgrade.apply_to_page(all, number, blank, edit texts)
  @pass_page(number, homes, edit current, edit all)
}

// Gives one of its pages to the current layout. `homes` has the page's residents in that one.
pub fn Layout.pass_page(
  edit self,
  number: u32,
  take homes: Packed,
  edit current: Layout,
  edit all: Pages,
) {
  spec count = residents_of(old all.places, number)

  proved require @agrees_with(all) and current.agrees_with(all) and @version < current.version
  proved require all.plans.get(number)?.version == @version
  proved require homes.row_size == current.plan.row_size and homes.rows.size == all.used_ids(number)
  claim (old self).becomes(old all, self, all) and (old current).becomes(old all, current, all)
  claim touches_only(old all, all, @version, current.version)
  claim restamps(old all.stamps, all.stamps, count, @version, current.version)
  claim all.stamps == restamped(old all.stamps, old all.places, number, current.version)
  claim all.places == pages.rehoused(old all.places, number, homes.rows)
  claim all.plans.get(number) == current.plan.value and @page_numbers.size < old @page_numbers.size
  claim never panics

  proof pages.page_is_restamped(all, number, current.version)
  residents = all.residents(number)
  @unlist_page(number, edit all)
  all.replace_page(number, current.plan, homes)
  current.list_page(number, edit all)
  proof {
    strays_stay_listed(@version, @stray_ids, old all.places, all.places)
    strays_stay_listed(current.version, current.stray_ids, old all.places, all.places)
  }

  @size -= residents
  current.size += residents
}

// Its rows have at most moved, and nothing else has changed.
pub spec fn Layout.only_moves(self, before: Pages, now: Layout, after: Pages) -> Bool {
  @becomes(before, now, after)
    and touches_only(before, after, @version, @version)
    and after.stamps == before.stamps
}

// Makes strays of all the residents of one of its pages.
pub fn Layout.vacate(edit self, number: u32, edit all: Pages) {
  proved require @agrees_with(all) and all.plans.get(number)?.version == @version
  claim (old self).only_moves(old all, self, all) and residents_of(all.places, number) == 0
  claim never panics

  count = all.residents(number)
  for done in 0..count {
    invariant (old self).only_moves(old all, self, all)
      and residents_of(all.places, number) == count - done

    @move_out(all.last_resident(number), edit all)
  }
}

inline fn Layout.move_out(edit self, id: u32, edit all: Pages) {
  proved require @agrees_with(all) and all.stamps[id] == @version and all.places[id] is :home(_)
  claim (old self).only_moves(old all, self, all)
  claim residents_of(all.places, page_of(id)) == residents_of(old all.places, page_of(id)) - 1
  claim never panics

  to = @add_stray(id, all.home(id), all.places)
  proof pages.one_resident_leaves(
    all.places,
    id,
    to,
    page_of(id) * rows_per_page,
    (page_of(id) + 1) * rows_per_page,
  )
  all.move_out(id, to)
}

// Leaves one of its pages with only addresses, and so with no layout.
pub fn Layout.shrink_page(edit self, number: u32, address_plan: Frozen<Plan>, edit all: Pages) {
  proved require @agrees_with(all) and all.plans.get(number)?.version == @version
  proved require all.is_vacant(number) and address_plan.is_for_addresses()
  claim (old self).only_moves(old all, self, all)
  claim never panics

  @unlist_page(number, edit all)
  all.keep_only_addresses(number, address_plan)
}

// Makes a page of addresses its own, and gives it these empty homes.
pub fn Layout.adopt_page(edit self, number: u32, take homes: Packed, edit all: Pages) {
  proved require @agrees_with(all)
    and all.is_vacant(number)
    and all.plans[number].is_for_addresses()
  proved require homes.row_size == @plan.row_size and homes.rows.size == rows_per_page
  claim (old self).only_moves(old all, self, all) and all.places == old all.places
  claim all.plans.get(number) == @plan.value
  claim never panics

  proof pages.vacant_page_has_no_rows(all, number, @version, homes.rows)
  all.replace_page(number, @plan, homes)
  @list_page(number, edit all)
  @trim_stray_ids()
}

// Gives back the list's room once most strays have gone home, when there's little left to copy.
fn Layout.trim_stray_ids(edit self) {
  claim identical(self, Layout { ..old self, most_strays: @most_strays })

  @most_strays = max(@most_strays, @stray_ids.size)
  if @stray_ids.size < @most_strays / 16 {
    @stray_ids.shrink_to_fit()
    @most_strays = @stray_ids.size
  }
}

pub spec fn Layout.are_strays_in(self, listed: [u32], number: u32, all: Pages) -> Bool {
  are_rising(listed) and every id in listed {
    page_of(id) == number and is_stray_of(all.places[id], @version)
  }
}

// Lists its strays whose homes are in a page, and starts loading what it takes to bring them home.
pub fn Layout.strays_in(self, number: u32, all: Pages) -> List<u32> {
  proved require @agrees_with(all) and number < all.plans.size
  claim @are_strays_in(result, number, all)
  claim never panics

  var found = List<u32>()
  listed = all.strays_in(number)
  found.reserve_exact(listed.size)
  for at, id in listed {
    invariant every each in found { at > 0 and each <= listed[at - 1] }

    address = all.address(id)
    if address.version == @version {
      @prefetch_removal(id, address, found.size, all)
      found.push(id)
    }
  }

  found
}

// Starts loading what it takes to read and remove a stray, after `earlier` others are removed.
inline fn Layout.prefetch_removal(self, id: u32, address: Address, earlier: Size, all: Pages) {
  proved require @agrees_with(all)
    and all.places[id] == :stray(address)
    and address.version == @version
  claim never panics

  prefetch_row(@stray(id, address, all))
  @stray_ids.prefetch(address.position)
  if @stray_ids.get(@stray_ids.size - 1 - earlier) is some(moved) { all.home(moved).prefetch(0) }
}

// Brings strays home to one of its pages.
pub fn Layout.bring_home(edit self, returning: [u32], _number: u32, edit all: Pages) {
  proved require @agrees_with(all) and all.plans.get(_number) == @plan.value
  proved require @are_strays_in(returning, _number, all)
  claim (old self).only_moves(old all, self, all)
  claim never panics

  for id in returning { @move_in(id, edit all) }
}

inline fn Layout.move_in(edit self, id: u32, edit all: Pages) {
  proved require @agrees_with(all) and is_stray_of(all.places[id], @version)
  proved require all.plans.get(page_of(id)) == @plan.value
  claim (old self).only_moves(old all, self, all)
  claim every other: u32 {
    if other != id and is_stray_of((old all.places)[other], @version) {
      is_stray_of(all.places[other], @version)
    }
  }

  claim never panics

  from = all.address(id)
  all.move_in(id, @stray(id, from, all))
  @remove_stray(id, from, edit all, proof_only(old all.places))
}
