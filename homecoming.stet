// Says when a page that has only addresses may be due for the current layout. It doesn't hear of
// removals, so its counts may be too high, and page_life.stet checks each page that it names.

import ./ids { rows_per_page }

// A page takes the current layout once this many of its strays have that one.
pub const min_returning = rows_per_page / 2

// Many pages may become due together, so they take turns, which keeps a sweep's work in step with
// its budget. A page that's three quarters full still has this many rows to upgrade when it becomes
// due, so it pays for its own turn.
const upgrades_per_turn = rows_per_page / 4

pub type Homecoming {
  counts: List<u16> = [],  // Each page's strays of the current layout, up to `min_returning`.
  due: List<u32> = [],
  wait: u16 = 0,  // The upgrades until the next turn.
}

pub fn Homecoming.new() -> Homecoming { Homecoming {} }

// Starts over for a new layout, which has no strays.
pub fn Homecoming.clear(edit self) {
  @counts.clear()
  @due.clear()
}

pub fn Homecoming.set_count(edit self, number: u32, count: Size) {
  claim never panics

  @counts.grow_to(Int(number) + 1, 0)
  @counts[number] = u16(min(count, min_returning))
  if count >= min_returning { @due.push(number) }
}

// Counts a stray of this page that was upgraded.
pub fn Homecoming.count_one(edit self, number: u32) {
  claim never panics

  count = @counts.get(number) else 0
  if count < min_returning { @set_count(number, Int(count) + 1) }
}

// This is for after each upgrade of a stray. It returns a page if that one's turn has come.
pub inline fn Homecoming.next_page(edit self) -> u32? {
  if @wait > 1 {
    @wait -= 1
    return none
  }

  number = try @due.pop()
  @wait = upgrades_per_turn
  number
}
