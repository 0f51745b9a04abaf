// All of a table's rows, in the layouts that haven't been retired.

import ./ids { rows_per_page }
import ./layout { Layout }
import ./packed { Packed, RowChange }
import ./pages { Pages, page_of, slot_of }
import ./plan { Plan }
import ./schema { Field, Schema }
import ./cell { Value }
import ./writes { RowWrite }
import ./slots { Dropped }
import ./texts { Texts }

// A full page is rebuilt when it has fewer residents than this. That limits the memory in empty
// homes, and the strays that a sweep has to look at for each row that it upgrades.
const min_residents = rows_per_page / 4

pub type Store {
  pub readonly current: Layout,
  pub readonly older: Deque<Layout>,  // These are the versions just before it, oldest first.
  pub readonly pages: Pages,
  address_plan: Frozen<Plan>,
}

pub fn Store.new(fields: Schema) -> Store {
  Store {
    current: Layout.of(fields),
    older: Deque(),
    pages: Pages.new(),
    address_plan: Frozen.of(Plan.for_addresses()),
  }
}

pub fn Store.start_layout(edit self, fields: Schema, take dropped: Box<Dropped>?) {
  var previous = replace(edit @current, Layout.of(fields))
  previous.dropped_texts = dropped

  // Setting up an empty table's fields leaves no layouts behind.
  if previous.size > 0 or previous.texts_to_free() > 0 or not @older.is_empty() {
    @older.push_back(previous)
  }
}

pub inline fn Store.layout(self, version: u32) -> read Layout {
  age = Int(@current.version - version)
  if age == 0 { @current } else { @older[@older.size - age] }
}

pub data Found { plan: read Plan, bytes: [u8] }

pub inline fn Store.find(self, id: u32) -> Found? {
  if @pages.is_at_home(id) {
    return Found { plan: @pages.plan(page_of(id)), bytes: @pages.home(id) }
  }

  if not @pages.is_stray(id) { return none }
  address = @pages.address(id)
  own = @layout(address.version)
  Found { plan: own.plan.value, bytes: own.stray(id, address, @pages) }
}

pub inline fn Store.change<C: RowChange>(edit self, id: u32, change: C, edit texts: [Texts]) {
  if @pages.is_at_home(id) {
    @pages.change(id, change, edit texts)
  } else {
    @change_stray(id, change, edit texts)
  }
}

fn Store.change_stray<C: RowChange>(edit self, id: u32, change: C, edit texts: [Texts]) {
  age = Int(@current.version - @pages.address(id).version)
  edit own = if age == 0 { @current } else { @older[@older.size - age] }
  own.change_stray(id, change, @pages, edit texts)
}

// Writes values that fit, to a row of the current layout.
pub inline fn Store.write_all(edit self, id: u32, given: [(Field, Value)], edit texts: [Texts]) {
  if @pages.is_at_home(id) {
    @pages.change(id, RowWrite { current: @current.plan.value, id, given }, edit texts)
  } else {
    @current.write_stray(id, given, @pages, edit texts)
  }
}

pub inline fn Store.add_row(edit self, row: [u8]) {
  id = u32(@pages.id_count)
  if slot_of(id) == 0 and id > 0 { @rebuild_if_sparse(page_of(id) - 1) }
  @current.add_row(row, edit @pages)
}

pub inline fn Store.remove(edit self, id: u32, version: u32) {
  age = Int(@current.version - version)
  edit own = if age == 0 { @current } else { @older[@older.size - age] }
  own.remove_row(id, edit @pages)
  @rebuild_if_sparse(page_of(id))
}

pub fn Store.upgrade(
  edit self,
  id: u32,
  version: u32,
  fields: Schema,
  blank: [u8],
  edit texts: [Texts],
) {
  edit own = @older[@older.size - Int(@current.version - version)]
  if @pages.is_at_home(id) {
    own.upgrade_resident(id, fields, blank, edit @current, edit @pages, edit texts)
    @rebuild_if_sparse(page_of(id))
  } else if @pages.plan(page_of(id)).version == @current.version {
    own.upgrade_to_home(id, fields, blank, edit @current, edit @pages, edit texts)
  } else {
    own.upgrade_stray(id, fields, blank, edit @current, edit @pages, edit texts)
  }
}

pub data Swept { upgraded: Size, retired: Size, freed: Size = 0, is_done: Bool }

pub fn Store.sweep(
  edit self,
  budget: Size,
  fields: Schema,
  blank: [u8],
  edit texts: [Texts],
) -> Swept {
  var upgraded: Size = 0, retired: Size = 0, freed: Size = 0
  while upgraded + retired + freed < budget and not @older.is_empty() {
    left = budget - upgraded - retired - freed
    oldest = @older[0]
    if oldest.page_numbers.last() is some(number) {
      residents = @pages.residents(number)
      if residents <= left {
        @older[0].upgrade_page(number, fields, blank, edit @current, edit @pages, edit texts)
        @current.bring_home(@current.strays_in(number, @pages), number, edit @pages)
      } else {
        for _ in 0..left {
          id = @pages.last_resident(number)
          @older[0].upgrade_resident(id, fields, blank, edit @current, edit @pages, edit texts)
        }

        @rebuild_if_sparse(number)
      }

      upgraded += min(residents, left)
    } else if oldest.stray_ids.last() is some(id) {
      // Taking the last stray leaves no gap to fill.
      @upgrade(id, oldest.version, fields, blank, edit texts)
      upgraded += 1
    } else if oldest.texts_to_free() > 0 {
      count = min(oldest.texts_to_free(), left)
      @older[0].free_texts(count)
      freed += count
    } else {
      @older.pop_front()
      retired += 1
    }
  }

  Swept { upgraded, retired, freed, is_done: @older.is_empty() }
}

inline fn Store.rebuild_if_sparse(edit self, number: u32) {
  if @pages.residents(number) < min_residents and @pages.used_ids(number) == rows_per_page {
    @rebuild(number)
  }
}

// Turns a page's residents into strays. The page then takes the current layout if half of its ids
// have that one, and otherwise keeps only addresses, for as long as it has any.
fn Store.rebuild(edit self, number: u32) {
  version = @pages.plan(number).version
  age = Int(@current.version - version)

  // No layout has a page of addresses, or the last page of a table that was changed while empty.
  if age > @older.size {
    if version != @address_plan.version or not @pages.has_strays(number) {
      @pages.keep_only_addresses(number, @address_plan)
    }

    return
  }

  returning = @current.strays_in(number, @pages)
  if age > 0 and returning.size >= rows_per_page / 2 {
    edit own = @older[@older.size - age]
    own.vacate(number, edit @pages)
    own.hand_over(
      number,
      Packed.zeros(@current.plan.row_size, rows_per_page),
      edit @current,
      edit @pages,
    )
    @current.bring_home(returning, number, edit @pages)
  } else {
    edit own = if age == 0 { @current } else { @older[@older.size - age] }
    own.vacate(number, edit @pages)
    own.give_up(number, @address_plan, edit @pages)
  }
}
