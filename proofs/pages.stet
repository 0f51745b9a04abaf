// How the counts of stamps and of residents follow a change to one row or one page.

part of pages

pub proof fn stamps_are_counted(stamps: [u32?]) {
  claim every stamp in stamps { stamp_count(stamps, stamp) > 0 }
}

pub proof fn count_stays(before: [u32?], after: [u32?], stamp: u32?) {
  require before.size == id_limit, after.size == id_limit
  require every id: u32 { (before[id] == stamp) == (after[id] == stamp) }

  claim stamp_count(after, stamp) == stamp_count(before, stamp)
}

pub proof fn one_is_restamped(stamps: [u32?], id: u32, to: u32?) {
  require id < stamps.size

  claim restamps(stamps, stamps.with_item_at(id, to), 1, stamps[id], to)
}

proof fn first_ids_are_restamped(all: Pages, number: u32, to: u32, end: Int) {
  spec after = restamped(all.stamps, all.places, number, to)
  spec count =
    resident_count(all.places, number * rows_per_page, min(end, (number + 1) * rows_per_page))

  require number < all.plans.size, 0 <= end <= id_limit

  claim restamps(all.stamps[..end], after[..end], count, all.plans[number].version, to)

  if end > 0 {
    first_ids_are_restamped(all, number, to, end - 1)
    last_stamp_is_counted(all.stamps, end)
  }
}

proof fn last_stamp_is_counted(stamps: [u32?], end: Int) {
  require 0 < end <= stamps.size

  claim every stamp: u32? {
    stamp_count(stamps[..end], stamp)
      == stamp_count(stamps[..end - 1], stamp) + Int(stamps[end - 1] == stamp)
  }
}

pub proof fn page_is_restamped(all: Pages, number: u32, to: u32) {
  spec after = restamped(all.stamps, all.places, number, to)

  require number < all.plans.size

  claim restamps(all.stamps, after, residents_of(all.places, number), all.plans[number].version, to)

  first_ids_are_restamped(all, number, to, id_limit)
}

pub proof fn one_resident_leaves(places: [Place], id: u32, to: Address, from: Int, end: Int) {
  require places.get(id) is some(:home(_))
  decreases max(end - from, 0)

  claim resident_count(places.with_item_at(id, :stray(to)), from, end)
    == resident_count(places, from, end) - Int(from <= id < end)

  if from < end { one_resident_leaves(places, id, to, from, end - 1) }
}

pub proof fn page_is_vacant(places: [Place], number: u32) {
  require number < id_limit / rows_per_page, places.size == id_limit

  claim (residents_of(places, number) == 0)
    == every id: u32 { page_of(id) != number or places[id] is not :home(_) }
}

pub proof fn vacant_page_has_no_rows(all: Pages, number: u32, to: u32, homes: [List<u8>]) {
  require all.is_vacant(number)

  claim every id in 0..id_limit {
    page_of(u32(id)) != number or all.places[u32(id)] is not :home(_)
  }

  claim restamped(all.stamps, all.places, number, to) == all.stamps
  claim rehoused(all.places, number, homes) == all.places
}
