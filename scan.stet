// Reading one field of every row.

part of rows

// Visits one field of every row, in no particular order. This is faster than a `get` for each row,
// since it consults each layout's plan once. It stops at the first visit that fails.
pub fn Table.scan<E>(self, field: Field, visit: fn(RowId, Value) fails E) fails Problem | E {
  definition = @schema.definition(field) else fail Problem.no_such_field
  for age in reverse 0..=@store.older.size {
    own = @store.layout(u32(@store.current.version - age))
    proof cell_is_sound(self, own.plan.value, field)

    // Each source has its own call, so that it gets its own loop.
    match own.plan.cell(field) {
      some(cell) if cell.has_ticket() =>
        @scan_layout(own, field, :stored(cell, @texts[field.column]), visit)
      some(cell) => @scan_layout(own, field, :in_row(cell), visit)
      none => @scan_layout(own, field, :default(definition.first_default.value()), visit)
    }
  }
}

// Where one layout's rows have a field's values.
type Source = stored(Cell, read Texts) | in_row(Cell) | default(Value)

spec fn Source.value(self, id: u32, row: [u8]) -> Datum? {
  match self {
    :stored(cell, texts) => if cell.has_ticket() {
      cell.value(row, texts.held[id], texts.first)
    } else {
      none
    }
    :in_row(cell) => if cell.has_ticket() { none } else { cell.peek(row) }
    :default(value) => value.datum()
  }
}

inline fn Source.read(self, id: u32, row: [u8]) -> Value {
  from self, row

  proved require @value(id, row) is not none
  claim @value(id, row) == result.datum()
  claim never panics

  match self {
    :stored(cell, texts) => :text(texts.text(id, cell.load_ticket(row)))
    :in_row(cell) => cell.load(row)
    :default(value) => value
  }
}

spec fn Table.can_scan(self, own: Layout, field: Field, source: Source) -> Bool {
  opaque

  found = @schema.definition(field) else return false
  carried = own.plan.carried(@store.current.plan.value, field.column)
  identical(own, @store.view().at(own.version)) and match source {
    :stored(cell, texts) => carried == cell
      and cell.has_ticket()
      and field.column < @texts.size
      and identical(texts, @texts[field.column])
    :in_row(cell) => carried == cell and not cell.has_ticket()
    :default(value) => carried is none and value == found.first_default.value()
  }
}

inline fn Table.scan_layout<E>(
  self,
  own: Layout,
  field: Field,
  source: Source,
  visit: fn(RowId, Value) fails E,
) fails E {
  proved require own.agrees_with(@store.pages) and @can_scan(own, field, source)

  proof layout.lists_are_right(own, @store.pages)
  offset = match source {
    :stored(cell, _) | :in_row(cell) => cell.offset
    :default(_) => 0
  }

  for rank, number in own.page_numbers {
    homes = @store.pages.homes(number)

    // As it goes, it starts loading the same rows of the next page.
    ahead = @store.pages.homes(own.page_numbers.get(rank + 1) else number).bytes[..]
    for at in 0..words_per_page {
      var batch = @store.pages.resident_batch(number, at)
      spec whole = batch
      loop {
        invariant every each: u32 {
          if batch.has(each) { whole.has(each) }
        }

        id = batch.pop() else break
        ahead.prefetch(slot_of(id) * homes.row_size + offset)
        proof scanned_row_is_stored(self, own, id, field, source)
        @show(id, field, source.read(id, homes.row(slot_of(id))), visit)
      }
    }
  }

  for position, id in own.stray_ids {
    proof scanned_row_is_stored(self, own, id, field, source)
    @show(id, field, source.read(id, own.strays.row(position)), visit)
  }
}

// A scan shows only the values that `get` would return.
inline fn Table.show<E>(self, id: u32, _field: Field, value: Value, visit: fn(RowId, Value) fails E)
    fails E {
  proved require @value(RowId(id), _field) == value.datum()

  visit(RowId(id), value)
}
