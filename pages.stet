// Each row id has a home, which is found by arithmetic alone, so most calls wait for memory once.
//
// A page has the homes of consecutive ids, all in one layout. A row that isn't at home is a stray.
// Its own layout keeps its bytes, and its home has their address. page_life.stet says how a page
// gains and loses its homes.

part proofs/pages

import ./ids { Ids, rows_per_page }
import ./limits { for_each_id, id_limit, out_of_room }
import ./packed { Packed, RowChange }
import ./plan { Plan }
import ./texts { Texts }

pub fn page_of(id: u32) -> u32 { id / rows_per_page }
pub fn slot_of(id: u32) -> Size { id % rows_per_page }

// Starts loading all of a row of ordinary size, so that its cache lines don't arrive one by one.
pub inline fn prefetch_row(row: [u8]) {
  for at in [0, row.size >> 1, row.size - 1] { row.prefetch(at) }
}

// A stray's stamp, and its position among the strays that have that stamp.
pub data Address { version: u32, position: u32 }

spec fn Address.is_in(self, home: [u8]) -> Bool {
  opaque

  home.size >= 8 and little_endian(home[..4]) == @version and little_endian(home[4..8]) == @position
}

inline fn Address.store(self, edit homes: Packed, slot: Size) {
  proved require slot < homes.rows.size and homes.row_size >= 8
  claim homes.rows.size == old homes.rows.size
    and homes.rows == (old homes.rows).with_item_at(slot, homes.rows[slot])
    and @is_in(homes.rows[slot])
  claim never panics

  homes.write_word(slot, u64(@version) + (u64(@position) << 32))
}

pub spec type Place = nowhere | home(List<u8>) | stray(Address)

type Page {
  plan: Frozen<Plan>,
  homes: Packed,
  rank: u32 = 0,  // This is the page's position in its layout's list of them.
}

// The bits are kept apart from the pages, so that the pages of millions of rows fit in the cache.
pub type Pages {
  pages: List<Page> = [],
  at_home: Ids = Ids.new(),
  strays: Ids = Ids.new(),
  pub readonly id_count: Size = 0,

  // Proofs see the place and the stamp of each id, and the plan and the rank of each page.
  pub readonly places: ProofOnly<List<Place>>,
  pub readonly stamps: ProofOnly<List<u32?>>,
  pub readonly plans: ProofOnly<List<Plan>> = proof_only([]),
  pub readonly ranks: ProofOnly<List<u32>> = proof_only([]),
}
  claim @places.size == id_limit and @plans.size == @pages.size and @ranks.size == @pages.size
  claim (@pages.size - 1) * rows_per_page <= @id_count <= @pages.size * rows_per_page <= id_limit
  claim have_heads(@pages, @id_count, @plans, @ranks)
  claim keep_places(@pages, @at_home, @strays, @places)
  claim every id: u32 { id < @id_count or @places[id] is :nowhere }
  claim @stamps.size == id_limit and every id: u32 {
    @stamps[id] == match @places[id] {
      :nowhere => no_stamp()
      :home(_) => @plans.get(page_of(id))?.version
      :stray(address) => some(address.version)
    }
  }

spec fn have_heads(all: [Page], id_count: Int, plans: [Plan], ranks: [u32]) -> Bool {
  opaque

  every number, page in all {
    used = min(id_count - number * rows_per_page, rows_per_page)
    plans.get(number) == page.plan.value
      and ranks.get(number) == page.rank
      and page.homes.row_size == page.plan.row_size
      and (page.homes.rows.size == used or (page.plan.is_for_addresses() and used == rows_per_page))
  }
}

spec fn keep_places(all: [Page], at_home: Ids, strays: Ids, places: [Place]) -> Bool {
  opaque

  at_home.page_count() == all.size
    and strays.page_count() == all.size
    and places.size == id_limit
    and every id: u32 {
      place = places[id]
      at_home.members[id] == (place is :home(_))
        and strays.members[id] == (place is :stray(_))
        and (place is :nowhere
          or (page_of(id) < all.size
            and place.is_kept_in(all[page_of(id)].homes.rows, slot_of(id))))
    }
}

spec fn no_stamp() -> u32? { none }

// Counts the ids that have a stamp, or that have none.
pub spec fn stamp_count(stamps: [u32?], stamp: u32?) -> Int {
  opaque

  claim 0 <= result <= stamps.size

  stamps.count(each => each == stamp)
}

// This many ids went from one stamp to another.
pub spec fn restamps(before: [u32?], after: [u32?], count: Int, from: u32?, to: u32?) -> Bool {
  every stamp: u32? {
    stamp_count(after, stamp)
      == stamp_count(before, stamp)
        + (if stamp == to { count } else { 0 })
        - (if stamp == from { count } else { 0 })
  }
}

spec fn Place.is_kept_in(self, homes: [List<u8>], slot: Int) -> Bool {
  match self {
    :nowhere => true
    :home(row) => homes.get(slot) == row
    :stray(address) => homes.get(slot) is some(home) and address.is_in(home)
  }
}

// A row's bytes, if it's at home in this page.
pub spec fn Pages.resident(self, number: u32, id: u32) -> List<u8>? {
  if page_of(id) == number and @places[id] is :home(row) { row } else { none }
}

pub fn Pages.new() -> Pages {
  claim result.id_count == 0 and result.plans.is_empty()
  claim every stamp: u32? {
    stamp_count(result.stamps, stamp) == if stamp is none { id_limit } else { 0 }
  }

  Pages {
    places: proof_only(for_each_id(Place.nowhere)),
    stamps: proof_only(for_each_id(no_stamp())),
  }
}

pub inline fn Pages.count(self) -> Size { @pages.size }

pub inline fn Pages.plan(self, number: u32) -> read Plan {
  proved require number < @plans.size
  claim result == @plans[number]
  claim never panics

  @pages[number].plan.value
}

pub inline fn Pages.rank(self, number: u32) -> u32 {
  proved require number < @plans.size
  claim result == @ranks[number]
  claim never panics

  @pages[number].rank
}

pub inline fn Pages.set_rank(edit self, number: u32, rank: u32) {
  proved require number < @plans.size
  claim @ranks == (old @ranks).with_item_at(number, rank)
  claim never panics

  @pages[number].rank = rank
  @ranks = proof_only(@ranks.with_item_at(number, rank))
}

pub inline fn Pages.is_at_home(self, id: u32) -> Bool {
  claim result == (@places[id] is :home(_))

  @at_home.has(id)
}

pub inline fn Pages.is_stray(self, id: u32) -> Bool {
  claim result == (@places[id] is :stray(_))

  @strays.has(id)
}

pub inline fn Pages.home(self, id: u32) -> [u8] {
  proved require @places[id] is not :nowhere
  claim if @places[id] is :home(row) { result == row }
  claim result.size == @plans[page_of(id)].row_size
  claim never panics

  @pages[page_of(id)].homes.row(slot_of(id))
}

// Returns all of a page's homes, whether or not their rows are there.
pub fn Pages.homes(self, number: u32) -> read Packed {
  proved require number < @plans.size and not @plans[number].is_for_addresses()
  claim result.row_size == @plans[number].row_size and result.rows.size == @used_ids(number)
  claim every id: u32 {
    if page_of(id) == number and @places[id] is :home(row) { result.rows.get(slot_of(id)) == row }
  }

  claim never panics

  @pages[number].homes
}

pub inline fn Pages.change<C: RowChange>(edit self, id: u32, change: C, edit texts: [Texts]) {
  proved require @places[id] is :home(row) and change.suits(row, texts)
  claim @places == (old @places).with_item_at(id, @places[id])
  claim (old @places)[id] is :home(was)
    and @places[id] is :home(now)
    and change.makes(was, old texts, now, texts)
  claim never panics except [out_of_room]

  @pages[page_of(id)].homes.change(slot_of(id), change, edit texts)
  @places = proof_only(@places.with_item_at(id, :home(@pages[page_of(id)].homes.rows[slot_of(id)])))
}

pub inline fn Pages.address(self, id: u32) -> Address {
  proved require @places[id] is :stray(_)
  claim @places[id] == :stray(result)
  claim never panics

  home = @pages[page_of(id)].homes.row(slot_of(id))
  Address { version: home.load_le32(0), position: home.load_le32(4) }
}

pub inline fn Pages.set_address(edit self, id: u32, address: Address) {
  proved require @places[id] is :stray(_)
  claim @places == (old @places).with_item_at(id, :stray(address))
  claim @stamps == (old @stamps).with_item_at(id, some(address.version))
  claim never panics

  address.store(edit @pages[page_of(id)].homes, slot_of(id))
  @places = proof_only(@places.with_item_at(id, :stray(address)))
  @stamps = proof_only(@stamps.with_item_at(id, some(address.version)))
}

pub fn Pages.stamp(self, id: u32) -> u32? {
  claim result == @stamps[id]
  claim never panics

  if @is_at_home(id) { return @plan(page_of(id)).version }
  if @is_stray(id) { @address(id).version } else { none }
}

pub fn Pages.add_page(edit self, take plan: Frozen<Plan>) {
  proved require @id_count == @plans.size * rows_per_page < id_limit
  claim @plans == old @plans + [plan.value] and @ranks == old @ranks + [0]
  claim never panics

  // The first page grows as it's used, since a table may only ever have a few rows.
  homes = Packed.new(plan.row_size, u16(min(@id_count, rows_per_page)))
  (@plans, @ranks) = (proof_only(@plans + [plan.value]), proof_only(@ranks + [0]))
  @pages.push(Page { plan, homes })
  @at_home.add_page()
  @strays.add_page()
}

// Gives the next id to a row of the last page's layout.
pub inline fn Pages.add_resident(edit self, row: [u8]) {
  proved require @id_count < @plans.size * rows_per_page
    and row.size == @plans[@plans.size - 1].row_size
  claim @id_count == old @id_count + 1
  claim @places == (old @places).with_item_at(old @id_count, :home(row))
  claim @stamps == (old @stamps).with_item_at(old @id_count, some(@plans[@plans.size - 1].version))
  claim never panics

  id = u32(@id_count)
  @pages[page_of(id)].homes.push(row)
  @at_home.put(id, true)
  @id_count += 1
  @places = proof_only(@places.with_item_at(id, :home(row)))
  @stamps = proof_only(@stamps.with_item_at(id, some(@plans[@plans.size - 1].version)))
}

// Gives the next id to a row of another layout.
pub fn Pages.add_stray(edit self, address: Address) {
  proved require @id_count < @plans.size * rows_per_page
  claim @id_count == old @id_count + 1
  claim @places == (old @places).with_item_at(old @id_count, :stray(address))
  claim @stamps == (old @stamps).with_item_at(old @id_count, some(address.version))
  claim never panics

  id = u32(@id_count)
  edit homes = @pages[page_of(id)].homes
  homes.grow_by(1)
  address.store(edit homes, slot_of(id))
  @strays.put(id, true)
  @id_count += 1
  @places = proof_only(@places.with_item_at(id, :stray(address)))
  @stamps = proof_only(@stamps.with_item_at(id, some(address.version)))
}

// Uses up some of the last page's ids, as if their rows had been removed.
pub fn Pages.skip_ids(edit self, count: Size) {
  proved require 0 < count <= @plans.size * rows_per_page - @id_count
  claim @id_count == old @id_count + count
  claim never panics

  @pages[@pages.size - 1].homes.grow_by(u16(count))
  @id_count += count
}

// Forgets a row, whether it's at home or a stray.
pub inline fn Pages.remove(edit self, id: u32) {
  proved require @places[id] is not :nowhere
  claim @places == (old @places).with_item_at(id, :nowhere)
  claim @stamps == (old @stamps).with_item_at(id, none)
  claim never panics

  if @is_at_home(id) { @at_home.put(id, false) } else { @strays.put(id, false) }
  @places = proof_only(@places.with_item_at(id, :nowhere))
  @stamps = proof_only(@stamps.with_item_at(id, none))
}

// Records that a resident's bytes have been copied to this address.
pub inline fn Pages.move_out(edit self, id: u32, address: Address) {
  proved require @places[id] is :home(_)
  claim @places == (old @places).with_item_at(id, :stray(address))
  claim @stamps == (old @stamps).with_item_at(id, some(address.version))
  claim never panics

  @at_home.put(id, false)
  @strays.put(id, true)
  address.store(edit @pages[page_of(id)].homes, slot_of(id))
  @places = proof_only(@places.with_item_at(id, :stray(address)))
  @stamps = proof_only(@stamps.with_item_at(id, some(address.version)))
}

// Puts a stray's bytes in its home.
pub inline fn Pages.move_in(edit self, id: u32, row: [u8]) {
  proved require @places[id] is :stray(_)
  proved require not @plans[page_of(id)].is_for_addresses()
    and row.size == @plans[page_of(id)].row_size
  claim @places == (old @places).with_item_at(id, :home(row))
  claim @stamps == (old @stamps).with_item_at(id, some(@plans[page_of(id)].version))
  claim never panics

  @strays.put(id, false)
  @at_home.put(id, true)
  @pages[page_of(id)].homes.write(slot_of(id), row)
  @places = proof_only(@places.with_item_at(id, :home(row)))
  @stamps = proof_only(@stamps.with_item_at(id, some(@plans[page_of(id)].version)))
}

// The number of a page's ids that have been used. Only the last page has any left.
pub fn Pages.used_ids(self, number: u32) -> Int {
  min(@id_count - Int(number) * rows_per_page, rows_per_page)
}

// Counts the rows that are at home, among some ids.
pub spec fn resident_count(places: [Place], from: Int, to: Int) -> Int {
  decreases max(to - from, 0)
  claim 0 <= result <= max(to - from, 0)

  if to <= from {
    0
  } else {
    resident_count(places, from, to - 1) + Int(places.get(to - 1) is some(:home(_)))
  }
}

pub spec fn residents_of(places: [Place], number: u32) -> Int {
  resident_count(places, number * rows_per_page, (number + 1) * rows_per_page)
}

pub fn Pages.residents(self, number: u32) -> Size {
  proved require number < @plans.size
  claim result == residents_of(@places, number)
  claim never panics

  @at_home.count(number)
}

// It also starts loading a row that's further down, since a caller takes them in turn.
pub inline fn Pages.last_resident(self, number: u32) -> u32 {
  proved require number < @plans.size and residents_of(@places, number) > 0
  claim page_of(result) == number and @places[result] is :home(_)
  claim never panics

  proof page_is_vacant(@places, number)
  id = @at_home.last(number) else panic("the page has a resident")
  if slot_of(id) >= 16 { prefetch_row(@pages[number].homes.row(slot_of(id) - 16)) }
  id
}

// Returns a page's residents, 64 ids at a time.
pub inline fn Pages.resident_batch(self, number: u32, at: Size) -> ids.Batch {
  proved require number < @plans.size and at < ids.words_per_page
  claim every id: u32 {
    result.has(id) == (id / 64 == number * ids.words_per_page + at and @places[id] is :home(_))
  }

  claim never panics

  @at_home.batch(number, at)
}

pub fn Pages.has_strays(self, number: u32) -> Bool {
  proved require number < @plans.size
  claim result or every id: u32 { page_of(id) != number or @places[id] is not :stray(_) }
  claim never panics

  @strays.last(number) is not none
}

pub fn Pages.strays_in(self, number: u32) -> List<u32> {
  proved require number < @plans.size
  claim ids.are_rising(result)
  claim every id in result { page_of(id) == number and @places[id] is :stray(_) }
  claim never panics

  @strays.list(number)
}

// Gives a page another layout. `homes` has its residents in that one, and gets its addresses here.
pub fn Pages.replace_page(edit self, number: u32, take plan: Frozen<Plan>, take homes: Packed) {
  proved require number < @plans.size and homes.row_size == plan.row_size
  proved require homes.rows.size == @used_ids(number)
    or (plan.is_for_addresses()
      and @used_ids(number) == rows_per_page
      and every id: u32 { page_of(id) != number or @places[id] is :nowhere })
  claim @plans == (old @plans).with_item_at(number, plan.value)
  claim @places == rehoused(old @places, number, homes.rows)
  claim @stamps == restamped(old @stamps, old @places, number, plan.version)
  claim never panics

  spec given = homes.rows
  strays = @strays.list(number)
  for at, id in strays {
    invariant homes.rows.size == given.size and homes.row_size == plan.row_size
    invariant every done in 0..at {
      @places[strays[done]].is_kept_in(homes.rows, slot_of(strays[done]))
    }

    invariant every other: u32 {
      if page_of(other) == number and @places[other] is :home(_) {
        homes.rows.get(slot_of(other)) == given.get(slot_of(other))
      }
    }

    @address(id).store(edit homes, slot_of(id))
  }

  @stamps = proof_only(restamped(@stamps, @places, number, plan.version))
  @places = proof_only(rehoused(@places, number, given))
  @plans = proof_only(@plans.with_item_at(number, plan.value))
  @pages[number].plan = plan
  @pages[number].homes = homes
}

pub spec fn Pages.is_vacant(self, number: u32) -> Bool {
  number < @plans.size and @used_ids(number) == rows_per_page and residents_of(@places, number) == 0
}

// Shrinks a page to its addresses, or to nothing if it has none.
pub fn Pages.keep_only_addresses(edit self, number: u32, address_plan: Frozen<Plan>) {
  proved require @is_vacant(number) and address_plan.is_for_addresses()

  prove every id in 0..id_limit {
    page_of(u32(id)) != number or @places[u32(id)] is not :home(_)
  }

  count: u16 = if @has_strays(number) { rows_per_page } else { 0 }
  homes = Packed.zeros(address_plan.row_size, count)
  proof vacant_page_has_no_rows(self, number, 0, homes.rows)
  @replace_page(number, address_plan, homes)
}

spec fn Place.rehoused(self, id: Int, number: u32, homes: [List<u8>]) -> Place {
  if id / rows_per_page == number
      and self is :home(_)
      and homes.get(id % rows_per_page) is some(row) {
    :home(row)
  } else {
    self
  }
}

// One page's residents have new bytes, and no other id's place changes.
pub spec fn rehoused(places: [Place], number: u32, homes: [List<u8>]) -> List<Place> {
  opaque

  claim result.size == places.size
  claim every id, place in result { place == places[id].rehoused(id, number, homes) }

  range_list(0, places.size).map(id => places[id].rehoused(id, number, homes))
}

spec fn is_resident(places: [Place], number: u32, id: Int) -> Bool {
  id / rows_per_page == number and places.get(id) is some(:home(_))
}

// They have a new stamp too.
pub spec fn restamped(stamps: [u32?], places: [Place], number: u32, to: u32) -> List<u32?> {
  opaque

  claim result.size == stamps.size
  claim every id, stamp in result {
    stamp == if is_resident(places, number, id) { some(to) } else { stamps[id] }
  }

  range_list(0, stamps.size)
    .map(id => if is_resident(places, number, id) { some(to) } else { stamps[id] })
}
