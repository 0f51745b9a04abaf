// Reading one field of every row.

part of rows

// Visits one field of every row, in no particular order. This is faster than a `get` for each row,
// since it consults each layout's plan once. It stops at the first visit that fails.
pub fn Table.scan<E>(self, field: Field, visit: fn(RowId, Value) fails E) fails Problem | E {
  definition = @schema.definition(field) else fail Problem.no_such_field
  var seen = Seen.new()
  for age in reverse 0..@store.older.size + 1 {
    invariant every id: u32 {
      seen.ids[id]
        == (@store.pages.stamps[id] is some(stamp) and stamp <= @store.current.version - age)
    }

    own = @store.layout(u32(@store.current.version - age))
    proof cell_is_sound(self, own.plan.value, field)

    // Each source has its own call, so that it gets its own loop.
    match own.plan.cell(field) {
      some(cell) if cell.has_ticket() =>
        @scan_layout(own, field, :stored(cell, @texts[field.column]), edit seen, visit)
      some(cell) => @scan_layout(own, field, :in_row(cell), edit seen, visit)
      none => @scan_layout(own, field, :default(definition.first_default.value()), edit seen, visit)
    }
  }

  seen.finish(self)
}

// The rows that a scan has visited, which only proofs keep track of.
type Seen { ids: ProofOnly<List<Bool>> }
  claim @ids.size == id_limit

fn Seen.new() -> Seen {
  claim every is_seen in result.ids { not is_seen }

  Seen { ids: proof_only(limits.for_each_id(false)) }
}

// A scan that isn't stopped visits every row.
fn Seen.finish(self, _table: Table) {
  proved require every id: u32 { @ids[id] == _table.has(RowId(id)) }
}

// The row is at home in a page of this version, and the scan comes to it before this slot of the
// page that has this rank.
spec fn comes_before(all: Pages, id: u32, version: u32, rank: Int, slot: Int) -> Bool {
  all.stamps[id] == version
    and all.places[id] is :home(_)
    and all.ranks.get(page_of(id)) is some(at)
    and (at < rank or (at == rank and slot_of(id) < slot))
}

// Where one layout's rows have a field's values.
type Source = stored(Cell, read Texts) | in_row(Cell) | default(Value)

spec fn Source.value(self, id: u32, row: [u8]) -> Datum? {
  match self {
    :stored(cell, texts) => if cell.has_ticket() {
      cell.value(row, texts.held[id], texts.first)
    } else {
      none
    }
    :in_row(cell) => if cell.has_ticket() { none } else { cell.peek(row) }
    :default(value) => value.datum()
  }
}

inline fn Source.read(self, id: u32, row: [u8]) -> Value {
  from self, row

  proved require @value(id, row) is not none
  claim @value(id, row) == result.datum()
  claim never panics

  match self {
    :stored(cell, texts) => :text(texts.text(id, cell.load_ticket(row)))
    :in_row(cell) => cell.load(row)
    :default(value) => value
  }
}

spec fn Table.can_scan(self, own: Layout, field: Field, source: Source) -> Bool {
  opaque

  found = @schema.definition(field) else return false
  carried = own.plan.carried(@store.current.plan.value, field.column)
  identical(own, @store.view().at(own.version)) and match source {
    :stored(cell, texts) => carried == cell
      and cell.has_ticket()
      and field.column < @texts.size
      and identical(texts, @texts[field.column])
    :in_row(cell) => carried == cell and not cell.has_ticket()
    :default(value) => carried is none and value == found.first_default.value()
  }
}

inline fn Table.scan_layout<E>(
  self,
  own: Layout,
  field: Field,
  source: Source,
  edit seen: Seen,
  visit: fn(RowId, Value) fails E,
) fails E {
  proved require own.agrees_with(@store.pages) and @can_scan(own, field, source)
  proved require every id: u32 {
    not (seen.ids[id] and @store.pages.stamps[id] == own.version)
  }

  claim if succeeds {
    every id: u32 {
      seen.ids[id] == ((old seen.ids)[id] or @store.pages.stamps[id] == own.version)
    }
  }

  proof layout.lists_are_right(own, @store.pages)
  proof layout.lists_are_exact(own, @store.pages)
  offset = match source {
    :stored(cell, _) | :in_row(cell) => cell.offset
    :default(_) => 0
  }

  for rank, number in own.page_numbers {
    invariant every each: u32 {
      seen.ids[each]
        == ((old seen.ids)[each] or comes_before(@store.pages, each, own.version, rank, 0))
    }

    homes = @store.pages.homes(number)

    // As it goes, it starts loading the same rows of the next page.
    ahead = @store.pages.homes(own.page_numbers.get(rank + 1) else number).bytes[..]
    for at in 0..words_per_page {
      invariant every each: u32 {
        seen.ids[each]
          == ((old seen.ids)[each] or comes_before(@store.pages, each, own.version, rank, 64 * at))
      }

      var batch = @store.pages.resident_batch(number, at)
      spec (whole, earlier) = (batch, seen.ids)
      loop {
        invariant every each: u32 {
          if batch.has(each) { whole.has(each) }
        }

        invariant every each: u32 {
          seen.ids[each] == (earlier[each] or (whole.has(each) and not batch.has(each)))
        }

        id = batch.pop() else break
        ahead.prefetch(slot_of(id) * homes.row_size + offset)
        proof scanned_row_is_stored(self, own, id, field, source)
        @show(id, field, source.read(id, homes.row(slot_of(id))), edit seen, visit)
      }
    }
  }

  for position, id in own.stray_ids {
    invariant every each: u32 {
      is_ahead = @store.pages.places[each] is :stray(address) and address.position >= position
      seen.ids[each]
        == ((old seen.ids)[each] or (@store.pages.stamps[each] == own.version and not is_ahead))
    }

    proof scanned_row_is_stored(self, own, id, field, source)
    @show(id, field, source.read(id, own.strays.row(position)), edit seen, visit)
  }
}

// A scan shows only the values that `get` would return, and no row twice.
inline fn Table.show<E>(
  self,
  id: u32,
  _field: Field,
  value: Value,
  edit seen: Seen,
  visit: fn(RowId, Value) fails E,
) fails E {
  proved require @value(RowId(id), _field) == value.datum() and not seen.ids[id]
  claim seen.ids == (old seen.ids).with_item_at(id, true)

  seen.ids = proof_only(seen.ids.with_item_at(id, true))
  visit(RowId(id), value)
}
