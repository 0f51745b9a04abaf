// What it means for a layout's lists to agree with the pages, and which changes leave that true.

part of layout

spec fn is_stray_of(place: Place, version: u32) -> Bool {
  place is :stray(address) and address.version == version
}

spec fn lists_strays(version: u32, stray_ids: [u32], places: [Place]) -> Bool {
  opaque

  claim if result { places.size == id_limit }

  places.size == id_limit
    and (every position, id in stray_ids {
      places[id] is :stray(address) and address.version == version and address.position == position
    })
    and every id, place in places {
      if place is :stray(address) and address.version == version {
        address.position < stray_ids.size and stray_ids[address.position] == id
      }
    }
}

// A page that's changing hands is `left_out`.
spec fn lists_pages(
  own: Plan,
  numbers: [u32],
  plans: [Plan],
  ranks: [u32],
  left_out: u32?,
) -> Bool {
  opaque

  ranks.size == plans.size
    and (every rank, number in numbers {
      number != left_out and plans.get(number) == own and ranks[number] == rank
    })
    and every number, each in plans {
      if each.version == own.version and not (left_out is some(other) and other == number) {
        ranks[number] < numbers.size and numbers[ranks[number]] == number
      }
    }
}

spec fn bytes_at(place: Place, strays: [List<u8>]) -> List<u8> {
  match place {
    :nowhere => []
    :home(row) => row
    :stray(address) => strays.get(address.position) else []
  }
}

spec fn Layout.keeps_rows(self, before: Pages, now: Layout, after: Pages) -> Bool {
  every id: u32 {
    if before.stamps[id] == @version and after.stamps[id] == @version {
      now.bytes(after, id) == @bytes(before, id)
    }
  }
}

spec fn is_among(stamp: u32?, first: u32, second: u32) -> Bool {
  stamp is none or stamp == first or stamp == second
}

spec fn touches_only_rows(before: Pages, after: Pages, first: u32, second: u32) -> Bool {
  every id: u32 {
    (after.places[id] == before.places[id] and after.stamps[id] == before.stamps[id])
      or (is_among(before.stamps[id], first, second) and is_among(after.stamps[id], first, second))
  }
}

// A page of addresses belongs to no layout.
spec fn owner(plans: [Plan], number: Int) -> u32? {
  if 0 <= number < plans.size and not plans[number].is_for_addresses() {
    plans[number].version
  } else {
    none
  }
}

spec fn touches_only_pages(before: Pages, after: Pages, first: u32, second: u32) -> Bool {
  before.plans.size <= after.plans.size and every number in 0..after.plans.size {
    (number < before.plans.size
        and after.plans[number] == before.plans[number]
        and after.ranks[number] == before.ranks[number])
      or (is_among(owner(before.plans, number), first, second)
        and is_among(owner(after.plans, number), first, second))
  }
}

// A list of different u32s that lacks one has room for it, at a position that fits in a u32.
proof fn has_room(list: [u32], missing: u32) {
  require list.all_distinct(each => Int(each)), not list.has(missing)

  claim list.size < id_limit

  pigeonhole_in_range(list + [missing], each => Int(each), 0, id_limit)
}

proof fn stray_list_stays(version: u32, stray_ids: [u32], places: [Place], id: u32, now: Place) {
  require lists_strays(version, stray_ids, places)
  require not is_stray_of(places[id], version), not is_stray_of(now, version)

  claim lists_strays(version, stray_ids, places.with_item_at(id, now))
}

proof fn strays_stay_listed(version: u32, stray_ids: [u32], before: [Place], after: [Place]) {
  require lists_strays(version, stray_ids, before), after.size == id_limit
  require every id: u32 {
    after[id] == before[id]
      or not (is_stray_of(before[id], version) or is_stray_of(after[id], version))
  }

  claim lists_strays(version, stray_ids, after)
}

pub proof fn page_has_its_plan(own: Layout, all: Pages, number: u32) {
  require own.agrees_with(all)

  claim if all.plans.get(number)?.version == own.version { all.plans[number] == own.plan.value }
}

pub proof fn lists_are_right(own: Layout, all: Pages) {
  require own.agrees_with(all)

  claim every number in own.page_numbers { all.plans.get(number) == own.plan.value }
  claim every position, id in own.stray_ids {
    all.stamps[id] == own.version and own.bytes(all, id) == own.strays.rows[position]
  }

  claim if own.page_numbers.is_empty() and own.stray_ids.is_empty() { own.size == 0 }
}

// Its lists have each of its rows, in just one place.
pub proof fn lists_are_exact(own: Layout, all: Pages) {
  require own.agrees_with(all)

  claim every rank, number in own.page_numbers { all.ranks.get(number) is some(at) and at == rank }
  claim every position, id in own.stray_ids {
    all.places[id] is :stray(address) and address.position == position
  }

  claim every id: u32 {
    if all.stamps[id] == own.version {
      if all.places[id] is :stray(address) {
        own.stray_ids.get(address.position) == id
      } else {
        all.ranks.get(page_of(id)) is some(rank) and own.page_numbers.get(rank) == page_of(id)
      }
    }
  }
}

pub proof fn bystander_stays(own: Layout, before: Pages, after: Pages, first: u32, second: u32) {
  require own.agrees_with(before), touches_only(before, after, first, second)
  require own.version != first, own.version != second

  claim own.agrees_with(after)

  pages.count_stays(before.stamps, after.stamps, own.version)
}

pub spec fn Layout.is_unused(self) -> Bool {
  @size == 0 and @stray_ids.is_empty() and @page_numbers.is_empty() and @upgrade_target == 0
}

pub spec fn Layout.has_all_but_texts(self, other: Layout) -> Bool {
  identical(self, Layout { ..other, dropped_texts: @dropped_texts })
}
