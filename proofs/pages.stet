// How the counts of stamps and of residents follow a change to one row or one page.

part of pages

pub proof fn stamps_are_counted(stamps: [u32?]) {
  claim every stamp in stamps { stamp_count(stamps, stamp) > 0 }
}

pub proof fn unused_stamp(stamps: [u32?], stamp: u32?) {
  require stamps.size == id_limit, every id: u32 { stamps[id] != stamp }

  claim stamp_count(stamps, stamp) == 0

  prove every id in 0..id_limit { stamps[u32(id)] != stamp }
}

pub proof fn counts_are_apart(stamps: [u32?], first: u32?, second: u32?) {
  claim first == second or stamp_count(stamps, first) + stamp_count(stamps, second) <= stamps.size

  counts_overlap(stamps, each => each == first, each => each == second)
}

pub proof fn counts_add_up(stamps: [u32?], only: u32) {
  require stamps.size == id_limit, every id: u32 { stamps[id] is none or stamps[id] == only }

  claim stamp_count(stamps, none) + stamp_count(stamps, only) == id_limit

  prove every id in 0..id_limit { stamps[u32(id)] is none or stamps[u32(id)] == only }
}

pub proof fn count_stays(before: [u32?], after: [u32?], stamp: u32?) {
  require before.size == id_limit, after.size == id_limit
  require every id: u32 { (before[id] == stamp) == (after[id] == stamp) }

  claim stamp_count(after, stamp) == stamp_count(before, stamp)

  prove every id in 0..id_limit { (before[u32(id)] == stamp) == (after[u32(id)] == stamp) }
}

pub proof fn one_is_restamped(stamps: [u32?], id: u32, to: u32?) {
  require id < stamps.size

  claim restamps(stamps, stamps.with_item_at(id, to), 1, stamps[id], to)
}

proof fn bits_count_residents(all: Pages, from: Int, to: Int) {
  require 0 <= from, to <= id_limit

  claim ids.member_count(all.at_home.members, from, to) == resident_count(all.places, from, to)

  if from < to {
    bits_count_residents(all, from, to - 1)
    prove all.at_home.members[u32(to - 1)] == (all.places[u32(to - 1)] is :home(_))
  }
}

proof fn first_ids_are_restamped(all: Pages, number: u32, to: u32, end: Int) {
  spec after = restamped(all.stamps, all.places, number, to)
  spec count =
    resident_count(all.places, number * rows_per_page, min(end, (number + 1) * rows_per_page))

  require number < all.plans.size, 0 <= end <= id_limit

  claim restamps(all.stamps[..end], after[..end], count, all.plans[number].version, to)

  if end > 0 {
    first_ids_are_restamped(all, number, to, end - 1)
    last_stamp_is_counted(all.stamps, end)
    last_stamp_is_counted(after, end)
    prove if is_resident(all.places, number, end - 1) {
      all.stamps[u32(end - 1)] == all.plans[number].version
    }
  }
}

proof fn last_stamp_is_counted(stamps: [u32?], end: Int) {
  require 0 < end <= stamps.size

  claim every stamp: u32? {
    stamp_count(stamps[..end], stamp)
      == stamp_count(stamps[..end - 1], stamp) + Int(stamps[end - 1] == stamp)
  }
}

pub proof fn page_is_restamped(all: Pages, number: u32, to: u32) {
  spec after = restamped(all.stamps, all.places, number, to)

  require number < all.plans.size

  claim restamps(all.stamps, after, residents_of(all.places, number), all.plans[number].version, to)

  first_ids_are_restamped(all, number, to, id_limit)
  prove all.stamps[..id_limit] == all.stamps and after[..id_limit] == after
}

pub proof fn one_resident_leaves(places: [Place], id: u32, to: Address, from: Int, end: Int) {
  require places.get(id) is some(:home(_))
  decreases max(end - from, 0)

  claim resident_count(places.with_item_at(id, :stray(to)), from, end)
    == resident_count(places, from, end) - Int(from <= id < end)

  if from < end { one_resident_leaves(places, id, to, from, end - 1) }
}

proof fn none_are_resident(places: [Place], from: Int, end: Int) {
  require 0 <= from, end <= id_limit, places.size == id_limit
  decreases max(end - from, 0)

  claim (resident_count(places, from, end) == 0)
    == every id: u32 { not (from <= id < end) or places[id] is not :home(_) }

  if from < end {
    none_are_resident(places, from, end - 1)
    prove places.get(end - 1) == places[u32(end - 1)]
  }
}

pub proof fn page_is_vacant(places: [Place], number: u32) {
  require number < id_limit / rows_per_page, places.size == id_limit

  claim (residents_of(places, number) == 0)
    == every id: u32 { page_of(id) != number or places[id] is not :home(_) }

  none_are_resident(places, number * rows_per_page, (number + 1) * rows_per_page)
}

pub proof fn vacant_page_has_no_rows(all: Pages, number: u32, to: u32, homes: [List<u8>]) {
  require all.is_vacant(number)

  claim every id in 0..id_limit {
    page_of(u32(id)) != number or all.places[u32(id)] is not :home(_)
  }

  claim restamped(all.stamps, all.places, number, to) == all.stamps
  claim rehoused(all.places, number, homes) == all.places

  page_is_vacant(all.places, number)
}
