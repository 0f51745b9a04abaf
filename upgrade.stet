// All of the changes between an old layout and the current one, composed into one rewrite. A row
// goes straight to the current layout, however many versions lie between.

import ./cell { Cell, Offset }
import ./texts { Texts }

// Bytes that mean the same in both layouts.
data Run { from: Offset, to: Offset, size: Offset }

data Widening { from: Cell, to: Cell }

pub type Upgrade {
  runs: List<Run> = [],
  widenings: List<Widening> = [],
  old_size: Offset = 0,  // This much of an old row is read.
}

pub fn Upgrade.new() -> Upgrade { Upgrade {} }

// Adds a field that both layouts have. Neighbors that are added in order share one copy.
pub fn Upgrade.carry(edit self, from: Cell, to: Cell) {
  require from.kind == to.kind or from.kind.widens_to(to.kind)

  @old_size = max(@old_size, from.offset + from.size())
  if not from.has_same_bytes(to) {
    @widenings.push(Widening { from, to })
  } else if edit @runs.last() is some(run)
      and run.from + run.size == from.offset
      and run.to + run.size == to.offset {
    run.size += from.size()
  } else {
    @runs.push(Run { from: from.offset, to: to.offset, size: from.size() })
  }
}

// Writes the carried fields into the new row, and leaves its other bytes as they are.
pub inline fn Upgrade.apply(self, id: u32, old_row: [u8], edit new_row: [u8], edit texts: [Texts]) {
  require old_row.size >= @old_size
  require @widenings.all(widening => widening.from.has_whole_text(old_row))

  for run in @runs {
    new_row[run.to..run.to + run.size].copy_from(old_row[run.from..run.from + run.size])
  }

  for widening in @widenings {
    widening.to.write(id, edit new_row, edit texts, widening.from.load(old_row))
  }
}

// This is `apply` for a page of rows, a step at a time, which makes each loop short and regular. It
// saves a test for each row by rewriting the unused ones too, except where that would store a text.
pub fn Upgrade.apply_to_page(
  self,
  first_id: u32,
  count: u16,
  old_rows: [u8],
  edit new_rows: [u8],
  edit texts: [Texts],
  is_used: fn(u16) -> Bool,
) {
  require count > 0

  (old_size, new_size) = (Offset(old_rows.size / count), Offset(new_rows.size / count))
  for run in @runs {
    var from: Int = run.from, to: Int = run.to
    for _ in 0..count {
      new_rows[to..to + run.size].copy_from(old_rows[from..from + run.size])
      from += old_size
      to += new_size
    }
  }

  for widening in @widenings {
    if widening.to.has_ticket() {
      for at in 0..count {
        if not is_used(at) { continue }
        text = widening.from.load(old_rows.chunk(at, old_size))
        widening.to.write(first_id + at, edit new_rows.chunk(at, new_size), edit texts, text)
      }
    } else {
      for at in 0..count {
        number = widening.from.load_int(old_rows.chunk(at, old_size))
        widening.to.store(edit new_rows.chunk(at, new_size), :int(number))
      }
    }
  }
}
