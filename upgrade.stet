// All of the changes between an old layout and the current one, composed into one rewrite. A row
// goes straight to the current layout, however many versions lie between.

part proofs/upgrade

import ./cell { Cell, Datum, Offset, copy_reads_the_same }
import ./limits { out_of_room }
import ./plan { Plan, are_whole, write_cell }
import ./schema { Schema }
import ./texts { Texts, keeps_others }

// Bytes that mean the same in both layouts.
data Run { from: Offset, to: Offset, size: Offset }

data Widening { from: Cell, to: Cell }

data Steps { runs: List<Run> = [], widenings: List<Widening> = [] }

pub type Upgrade {
  steps: Steps,
  pub readonly own: ProofOnly<Plan>,
  pub readonly current: ProofOnly<Plan>,
}
  claim @steps.fit(@own, @current) and @steps.are_complete(@own, @current)

// This stands in for an upgrade until one is needed.
pub fn Upgrade.new() -> Upgrade {
  claim result.current.version == 0

  spec empty = Plan.for_addresses()
  Upgrade { steps: Steps {}, own: proof_only(empty), current: proof_only(empty) }
}

pub fn Upgrade.between(own: Plan, current: Plan, schema: Schema) -> Upgrade {
  proved require current.is_for(schema) and own.precedes(current)
  claim result.own == own and result.current == current
  claim never panics

  var steps = Steps {}
  fields = schema.fields()
  spec var carried = current.cells.map(_ => no_cell())
  for at, field in fields {
    invariant steps.fit(own, current) and steps.handle_all(carried, current)
    invariant every each in 0..fields.size {
      column = fields[each].column
      carried[column] == if each < at { own.carried(current, column) } else { none }
    }

    if own.cell(field) is some(from) {
      spec before = steps
      steps.carry(from, current.cell_at(field.column), proof_only(own), proof_only(current))
      proof one_more_is_handled(before, steps, carried, current, from)
      spec carried = carried.with_item_at(field.column, some(from))
    }
  }

  Upgrade { steps, own: proof_only(own), current: proof_only(current) }
}

// Adds a field that both layouts have. Neighbors that are added in order share one copy.
fn Steps.carry(edit self, from: Cell, to: Cell, _own: ProofOnly<Plan>, _current: ProofOnly<Plan>) {
  proved require @fit(_own, _current) and are_one_field(from, to, _own, _current)
  claim @fit(_own, _current) and (old self).gain(self, from, to)
  claim never panics

  if not from.has_same_bytes(to) {
    @widenings.push(Widening { from, to })
  } else if edit @runs.last() is some(run)
      and run.from + run.size == from.offset
      and run.to + run.size == to.offset {
    run.size += from.size()
    prove @runs[..@runs.size - 1] == (old @runs)[..@runs.size - 1]
  } else {
    @runs.push(Run { from: from.offset, to: to.offset, size: from.size() })
    prove @runs[..@runs.size - 1] == old @runs
  }
}

// Writes the carried fields into the new row, which starts with every field's first default.
pub inline fn Upgrade.apply(self, id: u32, old_row: [u8], edit new_row: [u8], edit texts: [Texts]) {
  spec before = @own.values(@current, id, old_row, old texts)

  proved require old_row.size == @own.row_size and are_whole(before)
  proved require @current.is_blank(new_row, texts)

  // No value changes.
  claim @current.values(@current, id, new_row, texts) == before
  claim keeps_others(old texts, texts, id)
  claim never panics except [out_of_room]

  for at, run in @steps.runs {
    invariant new_row == copied(@steps.runs, at, old_row, old new_row)

    run.apply(old_row, edit new_row)
  }

  spec start = @current.values(@current, id, new_row, texts)
  proof widening_finishes(self, id, old_row, old new_row, texts)
  for at, widening in @steps.widenings {
    invariant @current.values(@current, id, new_row, texts)
      == widened(@steps.widenings, at, old_row, start)
    invariant are_whole(@current.values(@current, id, new_row, texts))
    invariant keeps_others(old texts, texts, id)

    widening.apply(@current, id, old_row, edit new_row, edit texts)
  }
}

inline fn Run.apply(self, old_row: [u8], edit new_row: [u8]) {
  proved require @from + @size <= old_row.size and @to + @size <= new_row.size
  claim new_row == @applied(old_row, old new_row)
  claim never panics

  (from, to) = (Int(@from), Int(@to))
  new_row[to..to + @size].copy_from(old_row[from..from + @size])
}

inline fn Widening.apply(
  self,
  current: ProofOnly<Plan>,
  id: u32,
  old_row: [u8],
  edit new_row: [u8],
  edit texts: [Texts],
) {
  spec before = current.values(current, id, old new_row, old texts)

  proved require @ends_in(current) and are_whole(before) and @from.peek(old_row) is not none
  claim current.values(current, id, new_row, texts)
    == before.with_item_at(@to.column, @from.peek(old_row))
  claim keeps_others(old texts, texts, id)
  claim never panics except [out_of_room]

  write_cell(current, current, id, edit new_row, edit texts, @to, @from.load(old_row))
}

// This is `apply` for a page of rows, a step at a time, which makes each loop short and regular. It
// saves a test for each row by rewriting the unused ones too, except where that would store a text.
pub fn Upgrade.apply_to_page(
  self,
  first_id: u32,
  count: u16,
  old_rows: [u8],
  edit new_rows: [u8],
  edit texts: [Texts],
  is_used: fn(u16) -> Bool,
) {
  require count > 0

  (old_size, new_size) = (Offset(old_rows.size / count), Offset(new_rows.size / count))
  for run in @steps.runs {
    var from: Int = run.from, to: Int = run.to
    for _ in 0..count {
      new_rows[to..to + run.size].copy_from(old_rows[from..from + run.size])
      from += old_size
      to += new_size
    }
  }

  for widening in @steps.widenings {
    if widening.to.has_ticket() {
      for at in 0..count {
        if not is_used(at) { continue }
        text = widening.from.load(old_rows.chunk(at, old_size))
        widening.to.write(first_id + at, edit new_rows.chunk(at, new_size), edit texts, text)
      }
    } else {
      for at in 0..count {
        number = widening.from.load_int(old_rows.chunk(at, old_size))
        widening.to.store(edit new_rows.chunk(at, new_size), :int(number))
      }
    }
  }
}
