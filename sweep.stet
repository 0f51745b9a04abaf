// Upgrading rows, one at a time or by the sweep. `blank` is a row of the current layout that has
// every field's first default.

part of store

pub spec fn View.can_upgrade(self, fields: Schema, blank: [u8], texts: [Texts]) -> Bool {
  @current.plan.is_for(fields) and @current.plan.is_blank(blank, texts) and @is_whole(texts)
}

// This many rows got the current stamp. No row came or went, and no value changed.
pub spec fn View.upgrades_to(
  self,
  after: View,
  old_texts: [Texts],
  texts: [Texts],
  count: Int,
) -> Bool {
  after.current.plan.value == @current.plan.value
    and keeps_defaults(old_texts, texts)
    and after.row_count() == @row_count()
    and after.old_rows() == @old_rows() - count
    and (every id: u32 { after.values(id, texts) == @values(id, old_texts) })
    and every id: u32 {
      (was, now) = (@all.stamps[id], after.all.stamps[id])
      now == was or (was is not none and now == @current.version)
    }
}

pub spec fn View.old_rows(self) -> Int { @row_count() - stamp_count(@all.stamps, @current.version) }

pub spec fn View.texts_to_free(self) -> Int { left_to_free(@older) }

spec fn left_to_free(older: [Layout]) -> Int {
  opaque

  older.sum(own => own.texts_to_free())
}

pub spec fn View.stored_texts(self) -> Int { left_stored(@older) }

spec fn left_stored(older: [Layout]) -> Int {
  opaque

  claim 0 <= result <= left_to_free(older)

  older.sum(own => own.stored_texts())
}

spec fn View.oldest_pages(self) -> Int {
  if @older.is_empty() { 0 } else { @older[0].page_numbers.size }
}

spec fn View.has_same_layouts(self, after: View) -> Bool {
  after.older.size == @older.size
    and after.texts_to_free() == @texts_to_free()
    and after.stored_texts() == @stored_texts()
}

// Moves one row from an older layout to the current one.
pub fn Store.upgrade(
  edit self,
  id: u32,
  version: u32,
  fields: Schema,
  blank: [u8],
  edit texts: [Texts],
) {
  spec before = (old self).view()

  proved require before.can_upgrade(fields, blank, texts)
  proved require @pages.stamps[id] == version and version < @current.version
  claim before.upgrades_to(@view(), old texts, texts, 1) and before.has_same_layouts(@view())
  claim @pages.stamps == (old @pages.stamps).with_item_at(id, some(@current.version))
  claim never panics except [out_of_room]

  if @pages.is_at_home(id) {
    @upgrade_resident(id, version, fields, blank, edit texts)
    spec upgraded = @view()
    @rebuild_if_sparse(page_of(id))
    proof values_stay(upgraded, @view(), texts, texts)
  } else {
    @upgrade_stray(id, version, fields, blank, edit texts)
    spec upgraded = @view()
    @tidy_after_stray(page_of(id))
    proof values_stay(upgraded, @view(), texts, texts)
  }
}

inline fn Store.upgrade_resident(
  edit self,
  id: u32,
  version: u32,
  fields: Schema,
  blank: [u8],
  edit texts: [Texts],
) {
  spec before = (old self).view()

  proved require before.can_upgrade(fields, blank, texts) and @pages.places[id] is :home(_)
  proved require @pages.stamps[id] == version and version < @current.version
  claim before.upgrades_to(@view(), old texts, texts, 1) and before.has_same_layouts(@view())
  claim @pages.stamps == (old @pages.stamps).with_item_at(id, some(@current.version))
  claim residents_of(@pages.places, page_of(id)) == residents_of(old @pages.places, page_of(id)) - 1
  claim never panics except [out_of_room]

  proof upgrade_can_start(before, version, fields, blank, texts)
  edit own = @older_layout(version)
  own.upgrade_resident(id, fields, blank, edit @current, edit @pages, edit texts)
  proof upgrade_keeps_values(before, own, @current, @pages, old texts, texts, 1)
}

inline fn Store.upgrade_stray(
  edit self,
  id: u32,
  version: u32,
  fields: Schema,
  blank: [u8],
  edit texts: [Texts],
) {
  spec before = (old self).view()

  proved require before.can_upgrade(fields, blank, texts) and @pages.places[id] is :stray(_)
  proved require @pages.stamps[id] == version and version < @current.version
  claim before.upgrades_to(@view(), old texts, texts, 1) and before.has_same_layouts(@view())
  claim @pages.stamps == (old @pages.stamps).with_item_at(id, some(@current.version))
  claim never panics except [out_of_room]

  proof upgrade_can_start(before, version, fields, blank, texts)
  edit own = @older_layout(version)
  if @pages.plan(page_of(id)).version == @current.version {
    own.upgrade_to_home(id, fields, blank, edit @current, edit @pages, edit texts)
  } else {
    own.upgrade_stray(id, fields, blank, edit @current, edit @pages, edit texts)
  }

  proof upgrade_keeps_values(before, own, @current, @pages, old texts, texts, 1)
}

// Upgrades all the residents of one of the oldest layout's pages, and brings home its strays that
// have the current layout already.
fn Store.upgrade_page(
  edit self,
  number: u32,
  _version: u32,
  fields: Schema,
  blank: [u8],
  edit texts: [Texts],
) {
  spec before = (old self).view()
  spec count = residents_of(old @pages.places, number)

  proved require before.can_upgrade(fields, blank, texts) and @has_page(number, _version)
  proved require 0 < @older.size == @current.version - _version
  claim before.upgrades_to(@view(), old texts, texts, count)
  claim before.has_same_layouts(@view()) and @view().oldest_pages() < before.oldest_pages()
  claim never panics except [out_of_room]

  proof upgrade_can_start(before, _version, fields, blank, texts)
  edit own = @older[0]
  own.upgrade_page(number, fields, blank, edit @current, edit @pages, edit texts)
  proof upgrade_keeps_values(before, own, @current, @pages, old texts, texts, count)

  spec upgraded = @view()
  proof layout_is_sound(upgraded, _version)
  @bring_home(@current.strays_in(number, @pages), number)
  proof values_stay(upgraded, @view(), texts, texts)
}

// Upgrades only some of such a page's residents, which are strays until the rest of the page
// follows.
fn Store.upgrade_residents(
  edit self,
  number: u32,
  version: u32,
  count: Size,
  fields: Schema,
  blank: [u8],
  edit texts: [Texts],
) {
  spec before = (old self).view()

  proved require before.can_upgrade(fields, blank, texts) and @has_page(number, version)
  proved require version < @current.version and count <= residents_of(@pages.places, number)
  claim before.upgrades_to(@view(), old texts, texts, count) and before.has_same_layouts(@view())
  claim never panics except [out_of_room]

  for done in 0..count {
    invariant before.upgrades_to(@view(), old texts, texts, done)
      and before.has_same_layouts(@view())
    invariant residents_of(@pages.places, number) == residents_of(old @pages.places, number) - done
    invariant @pages.plans == old @pages.plans

    proof plan.stays_blank(@current.plan.value, blank, old texts, texts)
    @upgrade_resident(@pages.last_resident(number), version, fields, blank, edit texts)
  }

  spec upgraded = @view()
  @rebuild_if_sparse(number)
  proof values_stay(upgraded, @view(), texts, texts)
}

// Upgrades up to `limit` of the oldest layout's rows, and returns how many. If that's none, the
// layout has lost a page instead.
inline fn Store.upgrade_oldest(
  edit self,
  limit: Size,
  fields: Schema,
  blank: [u8],
  edit texts: [Texts],
) -> Size {
  spec before = (old self).view()

  proved require before.can_upgrade(fields, blank, texts)
  proved require limit > 0
    and @older.size > 0
    and (before.older[0].size > 0 or before.oldest_pages() > 0)
  claim result <= limit and (result > 0 or @view().oldest_pages() < before.oldest_pages())
  claim before.upgrades_to(@view(), old texts, texts, result) and before.has_same_layouts(@view())
  claim never panics except [out_of_room]

  proof oldest_is_sound(before)
  oldest = @older[0]
  version = oldest.version
  proof layout.lists_are_right(oldest, @pages)
  number = oldest.page_numbers.last() else {
    // Taking the last stray leaves no gap to fill.
    @upgrade(oldest.stray_ids[oldest.stray_ids.size - 1], version, fields, blank, edit texts)
    return 1
  }

  residents = @pages.residents(number)
  if residents <= limit {
    @upgrade_page(number, version, fields, blank, edit texts)
  } else {
    @upgrade_residents(number, version, limit, fields, blank, edit texts)
  }

  min(residents, limit)
}

fn Store.free_texts(edit self, count: Size) {
  spec before = (old self).view()

  proved require @older.size > 0 and count <= before.older[0].texts_to_free()
  claim before.keeps_rows(@view()) and @older.size == old @older.size
  claim @view().texts_to_free() == before.texts_to_free() - count
  claim 0 <= before.stored_texts() - @view().stored_texts() <= count
  claim never panics

  proof oldest_is_sound(before)
  edit own = @older[0]
  own.free_texts(count)
  proof edit_is_sound(before, own, @current, @pages)
}

// A layout is retired only when no row uses it, and none of its texts would go with it uncounted.
fn Store.retire(edit self) {
  spec before = (old self).view()

  proved require @older.size > 0
    and before.older[0].size == 0
    and before.older[0].texts_to_free() == 0
  claim before.keeps_rows(@view()) and @older.size == old @older.size - 1
  claim @view().texts_to_free() == before.texts_to_free()
  claim @view().stored_texts() == before.stored_texts()
  claim never panics

  @older.pop_front()
  spec after = View { ..before, older: before.older[1..] }
  proof unused_layout_can_go(before, after)
}

pub data Swept { upgraded: Size, retired: Size, freed: Size = 0, is_done: Bool }

pub fn Store.sweep(
  edit self,
  budget: Size,
  fields: Schema,
  blank: [u8],
  edit texts: [Texts],
) -> Swept {
  spec before = (old self).view()

  proved require before.can_upgrade(fields, blank, texts)
  claim result.upgraded + result.retired + result.freed <= budget
  claim result.is_done or result.upgraded + result.retired + result.freed == budget
  claim result.is_done == @older.is_empty()

  // It reports just what it did.
  claim before.upgrades_to(@view(), old texts, texts, result.upgraded)
  claim @older.size == old @older.size - result.retired
  claim @view().texts_to_free() == before.texts_to_free() - result.freed
  claim 0 <= before.stored_texts() - @view().stored_texts() <= result.freed
  claim never panics except [out_of_room]

  var upgraded: Size = 0, retired: Size = 0, freed: Size = 0
  while upgraded + retired + freed < budget and not @older.is_empty() {
    invariant before.upgrades_to(@view(), old texts, texts, upgraded)
    invariant @view().texts_to_free() == before.texts_to_free() - freed
    invariant 0 <= before.stored_texts() - @view().stored_texts() <= freed
    decreases (budget - upgraded - retired - freed, @view().oldest_pages())

    spec start = @view()
    left = budget - upgraded - retired - freed
    if @older[0].size > 0 or not @older[0].page_numbers.is_empty() {
      proof plan.stays_blank(@current.plan.value, blank, old texts, texts)
      upgraded += @upgrade_oldest(left, fields, blank, edit texts)
      continue
    }

    if @older[0].texts_to_free() > 0 {
      count = min(@older[0].texts_to_free(), left)
      @free_texts(count)
      freed += count
    } else {
      @retire()
      retired += 1
    }

    proof values_stay(start, @view(), texts, texts)
  }

  Swept { upgraded, retired, freed, is_done: @older.is_empty() }
}
