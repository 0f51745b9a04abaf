// Why a Store stays sound. Each of its steps changes at most two layouts, and leaves the rows and
// pages of the others alone.

part of store

proof fn layout_is_sound(view: View, version: u32) {
  require view.is_sound()

  claim view.older.size < view.current.version and view.is_sound_at(view.current.version)
  claim if view.has(version) { view.is_sound_at(version) }
}

proof fn stamp_is_sound(view: View, id: u32) {
  require view.is_sound()

  claim view.older.size < view.current.version and view.is_sound_at(view.current.version)
  claim match view.all.stamps[id] {
    some(version) => view.has(version) and view.is_sound_at(version)
    none => true
  }
}

// A row's stamp names a layout that's still there, and its plan can be read as today's fields.
pub proof fn row_is_sound(stored: Store, id: u32) {
  claim match stored.view().row(id) {
    some(row) => stored.pages.stamps[id] == row.plan.version
      and stored.view().has(row.plan.version)
      and row.plan.precedes(stored.current.plan.value)
      and (row.plan.version < stored.current.version or row.plan == stored.current.plan.value)
    none => stored.pages.stamps[id] is none
  }
}

proof fn unowned_page_is_vacant(view: View, number: u32) {
  require view.is_sound(), number < view.all.plans.size

  claim view.has(view.all.plans[number].version) or residents_of(view.all.places, number) == 0

  pages.page_is_vacant(view.all.places, number)

  // A resident would have the page's version as its stamp, and every stamp has a layout.
  prove view.has(view.all.plans[number].version)
    or every id: u32 { page_of(id) != number or view.all.places[id] is not :home(_) }
}

// Only these two layouts differ, and only in where their rows are.
spec fn View.differs_in(self, after: View, first: u32, second: u32) -> Bool {
  after.older.size == @older.size
    and after.current.plan.value == @current.plan.value
    and (@current.version == first
      or @current.version == second
      or identical(after.current, @current))
    and every at, was in @older {
      version = @current.version - @older.size + at
      after.older[at].plan.value == was.plan.value
        and (version == first or version == second or identical(after.older[at], was))
    }
}

proof fn others_stay(before: View, after: View, first: u32, second: u32) {
  require before.is_sound(), before.differs_in(after, first, second)
  require touches_only(before.all, after.all, first, second)
  require first <= second <= before.current.version,
    before.has(first) or after.all.stamps == before.all.stamps
  require if before.has(first) { after.is_sound_at(first) }
  require if before.has(second) { after.is_sound_at(second) }

  claim after.is_sound()

  prove every version: u32 {
    if after.has(version) { after.is_sound_at(version) }
  } by {
    layout_is_sound(before, version)
    if version != first and version != second {
      layout.bystander_stays(before.at(version), before.all, after.all, first, second)
    }
  }
}

spec fn View.leads_to(self, after: View, version: u32) -> Bool {
  not @has(version)
    or (@at(version).becomes(@all, after.at(version), after.all)
      and after.at(version).is_ready_for(@current.plan.value))
}

proof fn stays_sound(before: View, after: View, first: u32, second: u32) {
  require before.is_sound(), before.differs_in(after, first, second)
  require touches_only(before.all, after.all, first, second)
  require first <= second <= before.current.version,
    before.has(first) or after.all.stamps == before.all.stamps
  require before.leads_to(after, first), before.leads_to(after, second)

  claim after.is_sound() and before.keeps_rows(after)

  layout_is_sound(before, first)
  layout_is_sound(before, second)
  others_stay(before, after, first, second)
  prove every id: u32 {
    if after.all.stamps[id] == before.all.stamps[id] { after.row(id) == before.row(id) }
  } by {
    stamp_is_sound(before, id)
  }
}

// The view after an edit to `own`, which may be the current layout.
spec fn View.edited(self, own: Layout, current: Layout, all: Pages) -> View {
  at = @older.size - (@current.version - own.version)
  View {
    current,
    older: if 0 <= at < @older.size { @older.with_item_at(at, own) } else { @older },
    all,
  }
}

// An edit leaves a layout's dropped texts alone.
spec fn keeps_dropped(was: Layout, now: Layout) -> Bool {
  now.texts_to_free() == was.texts_to_free() and now.stored_texts() == was.stored_texts()
}

// One layout was edited, and each row that it still has is unchanged.
proof fn edit_is_sound(before: View, own: Layout, current: Layout, all: Pages) {
  spec (was, after) = (before.at(own.version), before.edited(own, current, all))

  require before.is_sound(), before.has(own.version), own.plan.value == was.plan.value
  require identical(
    current,
    if own.version == before.current.version { own } else { before.current },
  )
  require touches_only(before.all, all, own.version, own.version), was.becomes(before.all, own, all)
  require own.is_ready_for(before.current.plan.value)

  claim after.is_sound() and before.keeps_rows(after) and identical(after.at(own.version), own)
  claim if keeps_dropped(was, own) { before.has_same_layouts(after) }

  stays_sound(before, after, own.version, own.version)
}

// Rows or pages went from an older layout to the current one.
proof fn move_is_sound(before: View, own: Layout, current: Layout, all: Pages) {
  spec (was, after) = (before.at(own.version), before.edited(own, current, all))

  require before.is_sound(), before.has(own.version), own.version < before.current.version
  require own.plan.value == was.plan.value, current.plan.value == before.current.plan.value
  require touches_only(before.all, all, own.version, before.current.version),
    keeps_dropped(was, own)
  require was.becomes(before.all, own, all), before.current.becomes(before.all, current, all)
  require own.is_ready_for(current.plan.value), current.is_ready_for(current.plan.value)

  claim after.is_sound() and before.keeps_rows(after) and identical(after.at(own.version), own)
  claim before.has_same_layouts(after)

  stays_sound(before, after, own.version, before.current.version)
}

// A row's values go by its own bytes and texts.
pub proof fn values_stay(before: View, after: View, old_texts: [Texts], texts: [Texts]) {
  require after.current.plan.value == before.current.plan.value,
    keeps_first_defaults(old_texts, texts)

  claim every id: u32 {
    if after.row(id) == before.row(id) and keeps_row(old_texts, texts, id) {
      after.values(id, texts) == before.values(id, old_texts)
    }
  } by {
    if before.row(id) is some(row) {
      plan.values_stay(row.plan, before.current.plan.value, id, row.bytes, old_texts, texts)
    }
  }
}

spec fn View.scene(self, version: u32, texts: [Texts]) -> Scene {
  Scene { own: @at(version), current: @current, all: @all, texts }
}

proof fn upgrade_can_start(view: View, version: u32, fields: Schema, blank: [u8], texts: [Texts]) {
  require view.is_sound(), view.can_upgrade(fields, blank, texts), version < view.current.version
  require view.has(version) or any id: u32 { view.all.stamps[id] == version }

  claim view.has(version)
    and view.scene(version, texts).can_upgrade(fields, blank)
    and view.at(version).version == version

  layout_is_sound(view, version)
  prove every id: u32 {
    if view.all.stamps[id] == version {
      view.scene(version, texts).old_values(id) == view.values(id, texts)
    }
  }
}

proof fn upgrade_keeps_values(
  before: View,
  own: Layout,
  current: Layout,
  all: Pages,
  old_texts: [Texts],
  texts: [Texts],
  count: Int,
) {
  spec (was, after) = (before.at(own.version), before.edited(own, current, all))

  require before.is_sound(), before.has(own.version), own.version < before.current.version
  require own.plan.value == was.plan.value, current.plan.value == before.current.plan.value
  require keeps_dropped(was, own)
  require before.scene(own.version, old_texts)
    .upgrades_to(Scene { own, current, all, texts }, count)

  claim after.is_sound() and before.upgrades_to(after, old_texts, texts, count)
  claim before.has_same_layouts(after)

  layout_is_sound(before, own.version)
  move_is_sound(before, own, current, all)
  values_stay(before, after, old_texts, texts)
  prove every id: u32 { after.values(id, texts) == before.values(id, old_texts) }
}

pub proof fn work_is_left(view: View) {
  require view.is_sound()

  claim view.old_rows() >= 0 and view.texts_to_free() >= 0
  claim if view.older.is_empty() { view.old_rows() == 0 and view.texts_to_free() == 0 }
}

proof fn oldest_is_sound(view: View) {
  require view.is_sound(), view.older.size > 0

  claim view.older[0].version == view.current.version - view.older.size
    and view.is_sound_at(view.older[0].version)
}

proof fn unused_layout_can_go(before: View, after: View) {
  require before.is_sound(), before.older.size > 0, before.older[0].size == 0
  require identical(after, View { ..before, older: before.older[1..] })

  claim after.is_sound() and before.keeps_rows(after)

  oldest_is_sound(before)
}

proof fn new_layout_is_sound(
  before: View,
  after: View,
  kept: Layout,
  earlier: Schema,
  fields: Schema,
) {
  require before.is_sound(), identical(after.all, before.all)
  require before.current.plan.is_for(earlier), after.current.plan.is_for(fields)
  require schema.follows(earlier, fields), fields.version == earlier.version + 1
  require after.current.is_unused(), kept.has_all_but_texts(before.current)
  require identical(after.older, before.older + [kept])
    or (after.older.is_empty() and before.older.is_empty() and kept.size == 0)

  claim after.is_sound() and every id: u32 { after.row(id) == before.row(id) }

  layout_is_sound(before, before.current.version)
  pages.stamps_are_counted(before.all.stamps)
  prove every version: u32 {
    if after.has(version) { after.is_sound_at(version) }
  } by {
    layout_is_sound(before, version)
    if version < fields.version {
      plan.still_precedes(
        before.at(version).plan.value,
        before.current.plan.value,
        after.current.plan.value,
        earlier,
        fields,
      )
    }
  }
}

proof fn earlier_layout_is_sound(before: View, after: View, added: Layout) {
  require before.is_sound(), before.all.plans.is_empty()
  require identical(after, View { ..before, older: [added] + before.older })
  require added.is_unused(), added.plan.precedes(before.current.plan.value)
  require added.version == before.current.version - before.older.size - 1

  claim after.is_sound()
}

proof fn home_was_written(before: View, after: View, id: u32) {
  require before.is_sound(), identical(after, View { ..before, all: after.all })
  require before.all.places[id] is :home(_), after.all.places[id] is :home(_)
  require after.all.places == before.all.places.with_item_at(id, after.all.places[id])
  require after.all.stamps == before.all.stamps
  require after.all.plans == before.all.plans, after.all.ranks == before.all.ranks

  claim after.is_sound() and before.keeps_others(after, id)
}

proof fn stray_was_written(before: View, own: Layout, current: Layout, id: u32) {
  spec (was, after) = (before.at(own.version), before.edited(own, current, before.all))

  require before.is_sound(), before.all.stamps[id] == own.version, own.plan.value == was.plan.value
  require identical(
    current,
    if own.version == before.current.version { own } else { before.current },
  )
  require own.agrees_with(before.all), own.is_ready_for(before.current.plan.value)
  require was.keeps_other_rows(own, before.all, id)

  claim after.is_sound()
    and before.keeps_others(after, id)
    and identical(after.at(own.version), own)

  stamp_is_sound(before, id)  // The row's stamp names a layout, which is the one that was edited.
  others_stay(before, after, own.version, own.version)  // No page changed, so the rest still agree.
}

pub proof fn layouts_are_counted(view: View) {
  require view.is_sound()

  claim view.older.size < view.current.version
  claim view.current.size == stamp_count(view.all.stamps, view.current.version)
  claim every at, own in view.older {
    own.version == view.current.version - view.older.size + at
      and own.size == stamp_count(view.all.stamps, own.version)
  }

  layout_is_sound(view, view.current.version)
}
