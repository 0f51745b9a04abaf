// Each row id has a home, which is found by arithmetic alone, so most calls wait for memory once.
//
// A page has the homes of consecutive ids, all in one layout. A row that isn't at home is a stray.
// Its own layout keeps its bytes, and its home has their address.

import ./plan { Plan }

pub const rows_per_page = 512
const words_per_page = rows_per_page / 64

pub fn page_of(id: u32) -> u32 { id / rows_per_page }
pub fn slot_of(id: u32) -> Int { id % rows_per_page }

// A bit for each id. Unlike a BitSet, it has all the words of every page, whichever bits are set.
type Ids { words: List<u64> = [] }

fn bit_of(id: u32) -> u64 { u64(1) << (id % 64) }

inline fn Ids.has(self, id: u32) -> Bool {
  @words.get(id / 64) is some(word) and (word >> (id % 64)) & 1 != 0
}

inline fn Ids.add(edit self, id: u32) { @words[id / 64] |= bit_of(id) }
inline fn Ids.remove(edit self, id: u32) { @words[id / 64] &= ~bit_of(id) }

inline fn Ids.in_page(self, number: u32) -> [u64] { @words.chunk(number, words_per_page) }

inline fn Ids.each<E>(self, number: u32, visit: fn(u32) fails E) fails E {
  for at, word in @in_page(number) {
    first = number * rows_per_page + u32(64 * at)
    var left = word
    while left != 0 {
      visit(first | u32(left.trailing_zeros()))
      left &= left - 1
    }
  }
}

// Starts loading all of a row of ordinary size, so that its cache lines don't arrive one by one.
pub inline fn prefetch_row(row: [u8]) {
  for at in [0, row.size >> 1, row.size - 1] { row.prefetch(at) }
}

// A stray's stamp, and its position among the strays that have that stamp.
pub data Address { version: u32, position: u32 }

pub type Page {
  pub readonly plan: Frozen<Plan>,
  pub readonly bytes: List<u8>,
  row_size: u32,      // This is the plan's, which would be one more load away.
  pub rank: u32 = 0,  // This is the page's position in its layout's list of them.
}

// The bits are kept apart from the pages, so that the pages of millions of rows fit in the cache.
pub type Pages {
  pages: List<Page> = [],
  at_home: Ids = Ids {},
  strays: Ids = Ids {},
  pub readonly id_count: Size = 0,
}

pub fn Pages.new() -> Pages { Pages {} }

pub inline fn Pages.page(self, number: u32) -> edit Page { @pages[number] }

pub inline fn Pages.is_at_home(self, id: u32) -> Bool { @at_home.has(id) }
pub inline fn Pages.is_stray(self, id: u32) -> Bool { @strays.has(id) }

pub inline fn Pages.home(self, id: u32) -> edit [u8] {
  size = @pages[page_of(id)].row_size
  start = slot_of(id) * size
  @pages[page_of(id)].bytes[start..start + size]
}

pub inline fn Pages.address(self, id: u32) -> Address {
  home = @home(id)
  Address { version: home.load_le32(0), position: home.load_le32(4) }
}

pub inline fn Pages.set_address(edit self, id: u32, address: Address) {
  @home(id).store_le64(0, u64(address.version) | (u64(address.position) << 32))
}

pub fn Pages.stamp(self, id: u32) -> u32? {
  if @is_at_home(id) { return @pages[page_of(id)].plan.version }
  if @is_stray(id) { @address(id).version } else { none }
}

pub fn Pages.add_page(edit self, take plan: Frozen<Plan>) {
  require @id_count == @pages.size * rows_per_page

  var bytes = List<u8>()

  // The first page grows as it's used, since a table may only ever have a few rows.
  if @id_count > 0 { bytes.reserve_exact(rows_per_page * Int(plan.row_size)) }
  @pages.push(Page { row_size: plan.row_size, plan, bytes })
  @at_home.words.grow_by(words_per_page, 0)
  @strays.words.grow_by(words_per_page, 0)
}

// Gives the next id to a row of the last page's layout.
pub inline fn Pages.add_resident(edit self, row: [u8]) {
  id = u32(@id_count)
  @pages[page_of(id)].bytes.extend(row)
  @at_home.add(id)
  @id_count += 1
}

// Gives the next id to a row of another layout.
pub fn Pages.add_stray(edit self, address: Address) {
  id = u32(@id_count)
  edit page = @pages[page_of(id)]
  page.bytes.grow_by(page.row_size, 0)
  @set_address(id, address)
  @strays.add(id)
  @id_count += 1
}

// Forgets a row, whether it's at home or a stray.
pub inline fn Pages.remove(edit self, id: u32) {
  if @is_at_home(id) { @at_home.remove(id) } else { @strays.remove(id) }
}

// Records that a resident's bytes have been copied to this address.
pub inline fn Pages.move_out(edit self, id: u32, address: Address) {
  @at_home.remove(id)
  @strays.add(id)
  @set_address(id, address)
}

// Puts a stray's bytes in its home.
pub inline fn Pages.move_in(edit self, id: u32, row: [u8]) {
  @strays.remove(id)
  @at_home.add(id)
  @home(id).copy_from(row)
}

// The number of a page's ids that have been used. Only the last page has any left.
pub fn Pages.used_ids(self, number: u32) -> Size {
  min(@id_count - Int(number) * rows_per_page, rows_per_page)
}

// Counts a page's rows that are at home.
pub fn Pages.residents(self, number: u32) -> Size {
  @at_home.in_page(number).sum(word => word.count_ones())
}

// Makes strays of a page's last residents. `place` copies each one, and returns its address.
pub inline fn Pages.move_out_last(
  edit self,
  number: u32,
  count: Size,
  place: fn(u32, [u8]) -> Address,
) {
  var at = (number + 1) * words_per_page - 1
  for _ in 0..count {
    while @at_home.words[at] == 0 { at -= 1 }
    id = 64 * at + u32(@at_home.words[at].bit_width() - 1)
    if slot_of(id) >= 16 { prefetch_row(@home(id - 16)) }
    @move_out(id, place(id, @home(id)))
  }
}

// As it goes, this starts loading the byte at `offset` in each row of the page that's to be read
// next.
pub inline fn Pages.each_resident<E>(
  self,
  number: u32,
  next: u32,
  offset: u32,
  visit: fn(u32, [u8]) fails E,
) fails E {
  (bytes, size) = (@pages[number].bytes[..], @pages[number].row_size)
  ahead = @pages[next].bytes[..]
  @at_home.each(number, id => {
    start = slot_of(id) * size
    ahead.prefetch(start + offset)
    visit(id, bytes[start..start + size])
  })
}

pub fn Pages.has_strays(self, number: u32) -> Bool {
  @strays.in_page(number).any(word => word != 0)
}

pub inline fn Pages.each_stray(self, number: u32, visit: fn(u32, Address)) {
  @strays.each(number, id => visit(id, @address(id)))
}

// Gives a page another layout. `bytes` has its residents in that one, and gets its addresses here.
pub fn Pages.replace_page(edit self, number: u32, take plan: Frozen<Plan>, take bytes: List<u8>) {
  @strays.each(number, id => bytes.store_le64(slot_of(id) * plan.row_size, @home(id).load_le64(0)))
  @pages[number].row_size = plan.row_size
  @pages[number].plan = plan
  @pages[number].bytes = bytes
}
