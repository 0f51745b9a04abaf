// Why an upgrade keeps a row's values. Its runs copy each field whose bytes mean the same in both
// layouts, and touch no other field. Its widenings then write the rest of the carried fields.

part of upgrade

spec fn no_cell() -> Cell? { none }

spec fn are_one_field(from: Cell, to: Cell, own: Plan, current: Plan) -> Bool {
  own.carried(current, to.column) == from
    and current.carried(current, to.column) == to
    and from.leads_to(to)
}

spec fn Widening.ends_in(self, current: Plan) -> Bool {
  current.carried(current, @to.column) == @to
    and @from.leads_to(@to)
    and not @from.has_same_bytes(@to)
}

// No step goes outside the rows, and each widening is of a carried field.
spec fn Steps.fit(self, own: Plan, current: Plan) -> Bool {
  (every run in @runs {
    run.from + run.size <= own.row_size and run.to + run.size <= current.row_size
  })
    and every each in @widenings {
      each.ends_in(current) and own.carried(current, each.to.column) == each.from
    }
}

// The old row's byte that the runs copy to this byte of the new row.
spec fn source(runs: [Run], at: Int) -> Int? {
  run = runs.last() else return none
  if run.to <= at < run.to + run.size {
    at - run.to + run.from
  } else {
    source(runs[..runs.size - 1], at)
  }
}

// The steps fill a cell of the new row from this old cell. If there's none, no run touches it.
spec fn Steps.handle(self, was: Cell?, to: Cell) -> Bool {
  opaque

  if was is some(from) and from.has_same_bytes(to) {
    from.leads_to(to) and every at in Int(to.offset)..to.offset + from.size() {
      source(@runs, at) == at - to.offset + from.offset
    }
  } else {
    (every at in Int(to.offset)..to.end() { source(@runs, at) is none })
      and (was is none or any each in @widenings { each.to == to })
  }
}

spec fn Steps.handle_all(self, carried: [Cell?], current: Plan) -> Bool {
  carried.size == current.cells.size and every column, entry in current.cells {
    if entry is some(to) { @handle(carried[column], to) }
  }
}

spec fn Steps.are_complete(self, own: Plan, current: Plan) -> Bool {
  opaque

  own.precedes(current) and every column, entry in current.cells {
    if entry is some(to) { @handle(own.carried(current, column), to) }
  }
}

// `after` does what these steps do, and carries one more field.
spec fn Steps.gain(self, after: Steps, from: Cell, to: Cell) -> Bool {
  if not from.has_same_bytes(to) {
    return after.runs == @runs and after.widenings == @widenings + [Widening { from, to }]
  }

  after.widenings == @widenings and every at in 0..1 << 33 {
    source(after.runs, at)
      == if to.offset <= at < to.offset + from.size() {
        some(at - to.offset + from.offset)
      } else {
        source(@runs, at)
      }
  }
}

proof fn one_more_is_handled(
  before: Steps,
  after: Steps,
  carried: [Cell?],
  current: Plan,
  from: Cell,
) {
  require before.handle_all(carried, current)
  require current.cells.get(from.column) is some(some(to))
    and carried[from.column] is none
    and from.leads_to(to)
    and before.gain(after, from, to)

  claim after.handle_all(carried.with_item_at(from.column, some(from)), current)
}

spec fn Run.applied(self, old_row: [u8], new_row: [u8]) -> [u8] {
  opaque

  claim result.size == new_row.size

  if @from + @size > old_row.size or @to + @size > new_row.size { return new_row }
  new_row[..@to] + old_row[@from..@from + @size] + new_row[@to + @size..]
}

// The new row's bytes after the first `count` runs.
spec fn copied(runs: [Run], count: Int, old_row: [u8], blank: [u8]) -> [u8] {
  claim result.size == blank.size

  if count <= 0 or count > runs.size { return blank }
  runs[count - 1].applied(old_row, copied(runs, count - 1, old_row, blank))
}

proof fn bytes_come_from_sources(runs: [Run], count: Int, old_row: [u8], blank: [u8]) {
  require 0 <= count <= runs.size
  require every run in runs {
    run.from + run.size <= old_row.size and run.to + run.size <= blank.size
  }

  claim every at, byte in copied(runs, count, old_row, blank) {
    if source(runs[..count], at) is some(from) {
      old_row.get(from) == byte
    } else {
      blank[at] == byte
    }
  }

  if count > 0 { bytes_come_from_sources(runs, count - 1, old_row, blank) }
}

// The new row's values after the first `count` widenings.
spec fn widened(widenings: [Widening], count: Int, old_row: [u8], start: [Datum?]) -> [Datum?] {
  claim result.size == start.size

  if count <= 0 or count > widenings.size { return start }
  (last, earlier) = (widenings[count - 1], widened(widenings, count - 1, old_row, start))
  if last.to.column < start.size {
    earlier.with_item_at(last.to.column, last.from.peek(old_row))
  } else {
    earlier
  }
}

proof fn widenings_give(
  widenings: [Widening],
  count: Int,
  old_row: [u8],
  start: [Datum?],
  wanted: [Datum?],
) {
  spec reached = widened(widenings, count, old_row, start)

  require 0 <= count <= widenings.size, start.size == wanted.size
  require every each in widenings {
    each.to.column < wanted.size and wanted[each.to.column] == each.from.peek(old_row)
  }

  claim every column in 0..start.size {
    reached[column] == start[column] or reached[column] == wanted[column]
  }

  claim every at in 0..count {
    reached[widenings[at].to.column] == wanted[widenings[at].to.column]
  }

  if count > 0 { widenings_give(widenings, count - 1, old_row, start, wanted) }
}

// After the runs, a cell has its old value if they copy it, and otherwise the blank row's.
proof fn cell_after_runs(steps: Steps, was: Cell?, to: Cell, old_row: [u8], blank: [u8]) {
  spec new_row = copied(steps.runs, steps.runs.size, old_row, blank)

  require steps.handle(was, to), to.end() <= blank.size
  require every run in steps.runs {
    run.from + run.size <= old_row.size and run.to + run.size <= blank.size
  }

  require if was is some(from) { from.leads_to(to) and from.peek(old_row) is not none }

  claim if was is some(from) and from.has_same_bytes(to) {
    to.peek(new_row) == from.peek(old_row)
  } else {
    to.peek(new_row) == to.peek(blank)
      and (was is none or any each in steps.widenings { each.to == to })
  }

  bytes_come_from_sources(steps.runs, steps.runs.size, old_row, blank)

  // A text's cell may have grown, but its length still counts only the bytes that were copied.
  if was is some(from) and from.has_same_bytes(to) {
    copy_reads_the_same(from, to, old_row, new_row)
  }
}

proof fn column_after_runs(
  whole: Upgrade,
  id: u32,
  old_row: [u8],
  blank: [u8],
  texts: [Texts],
  column: Int,
) {
  spec (own, current, steps) = (whole.own, whole.current, whole.steps)
  spec wanted = own.value(current, id, old_row, texts, column)
  spec start =
    current.value(current, id, copied(steps.runs, steps.runs.size, old_row, blank), texts, column)

  require old_row.size == own.row_size, wanted is not none, current.is_blank(blank, texts)

  claim start is not none
  claim start == wanted or any each in steps.widenings { each.to.column == column }

  if current.cells[column] is some(to) {
    cell_after_runs(steps, own.carried(current, column), to, old_row, blank)
  }
}

// The widenings can run on a row with these values, and leave it with the wanted ones.
spec fn Steps.finish(self, old_row: [u8], start: [Datum?], wanted: [Datum?]) -> Bool {
  are_whole(start)
    and (every each in @widenings { each.from.peek(old_row) is not none })
    and widened(@widenings, @widenings.size, old_row, start) == wanted
}

proof fn widening_finishes(whole: Upgrade, id: u32, old_row: [u8], blank: [u8], texts: [Texts]) {
  spec (own, current, steps) = (whole.own, whole.current, whole.steps)
  spec wanted = own.values(current, id, old_row, texts)
  spec start =
    current.values(current, id, copied(steps.runs, steps.runs.size, old_row, blank), texts)

  require old_row.size == own.row_size, are_whole(wanted), current.is_blank(blank, texts)

  claim steps.finish(old_row, start, wanted)

  prove every column in 0..start.size {
    start[column] is not none
      and (start[column] == wanted[column]
        or any each in steps.widenings { each.to.column == column })
  } by {
    column_after_runs(whole, id, old_row, blank, texts, column)
  }

  widenings_give(steps.widenings, steps.widenings.size, old_row, start, wanted)
}
