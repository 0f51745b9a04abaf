// All of the changes between an old layout and the current one, composed into one rewrite. A row
// goes straight to the current layout, however many versions lie between.

part proofs/upgrade

import ./cell { Cell, Datum, Offset, Value, copy_reads_the_same }
import ./ids { rows_per_page }
import ./limits { out_of_room }
import ./packed { Packed, RowChange }
import ./pages { Pages, page_of, slot_of }
import ./plan { Plan, are_whole, values_stay }
import ./schema { Schema }
import ./texts { Texts, keeps_defaults, keeps_others, keeps_row }
import ./writes { CellWrite }

// Bytes that mean the same in both layouts.
data Run { from: Offset, to: Offset, size: Offset }

data Widening { from: Cell, to: Cell }

data Steps { runs: List<Run> = [], widenings: List<Widening> = [] }

pub type Upgrade {
  steps: Steps,
  old_size: Offset,
  pub readonly own: ProofOnly<Plan>,
  pub readonly current: ProofOnly<Plan>,
}
  claim @old_size <= @own.row_size
  claim @steps.fit(@own, @current) and @steps.are_complete(@own, @current)

// This stands in for an upgrade until one is needed.
pub fn Upgrade.new() -> Upgrade {
  claim result.current.version == 0

  spec empty = Plan.for_addresses()
  Upgrade { steps: Steps {}, old_size: 0, own: proof_only(empty), current: proof_only(empty) }
}

pub fn Upgrade.between(own: Plan, current: Plan, schema: Schema) -> Upgrade {
  proved require current.is_for(schema) and own.precedes(current)
  claim result.own == own and result.current == current
  claim never panics

  var steps = Steps {}
  fields = schema.fields()
  spec var carried = current.cells.map(_ => no_cell())
  for at, field in fields {
    invariant steps.fit(own, current) and steps.handle_all(carried, current)
    invariant every each in 0..fields.size {
      column = fields[each].column
      carried[column] == if each < at { own.carried(current, column) } else { none }
    }

    if own.cell(field) is some(from) {
      spec before = steps
      steps.carry(from, current.cell_at(field.column), proof_only(own), proof_only(current))
      proof one_more_is_handled(before, steps, carried, current, from)
      spec carried = carried.with_item_at(field.column, some(from))
    }
  }

  Upgrade { steps, old_size: own.row_size, own: proof_only(own), current: proof_only(current) }
}

// Adds a field that both layouts have. Neighbors that are added in order share one copy.
fn Steps.carry(edit self, from: Cell, to: Cell, _own: ProofOnly<Plan>, _current: ProofOnly<Plan>) {
  proved require @fit(_own, _current) and are_one_field(from, to, _own, _current)
  claim @fit(_own, _current) and (old self).gain(self, from, to)
  claim never panics

  if not from.has_same_bytes(to) {
    @widenings.push(Widening { from, to })
  } else if edit @runs.last() is some(run)
      and run.from + run.size == from.offset
      and run.to + run.size == to.offset {
    run.size += from.size()
  } else {
    @runs.push(Run { from: from.offset, to: to.offset, size: from.size() })
  }
}

// Writes the carried fields into the new row, which starts with every field's first default.
pub inline fn Upgrade.apply(self, id: u32, old_row: [u8], edit new_row: [u8], edit texts: [Texts]) {
  // The thorough tests call this with damaged bytes, and only a plain `require` tells them that no
  // caller passes those. These two follow from the proved ones, which can't be run. So they need
  // `old_size` and `Cell.has_whole_text`, which nothing else does.
  require old_row.size >= @old_size
  require @steps.widenings.all(widening => widening.from.has_whole_text(old_row))

  spec before = @own.values(@current, id, old_row, old texts)

  proved require old_row.size == @own.row_size and are_whole(before)
  proved require @current.is_blank(new_row, texts)

  // No value changes.
  claim @current.values(@current, id, new_row, texts) == before
  claim keeps_others(old texts, texts, id)
  claim never panics except [out_of_room]

  for at, run in @steps.runs {
    invariant new_row == copied(@steps.runs, at, old_row, old new_row)

    run.apply(old_row, edit new_row)
  }

  spec start = @current.values(@current, id, new_row, texts)
  proof widening_finishes(self, id, old_row, old new_row, texts)
  for at, widening in @steps.widenings {
    invariant @current.values(@current, id, new_row, texts)
      == widened(@steps.widenings, at, old_row, start)

    widening.write(@current, id, old_row, widening.to.has_ticket()).apply(edit new_row, edit texts)
  }
}

inline fn Run.apply(self, old_row: [u8], edit new_row: [u8]) {
  proved require @from + @size <= old_row.size and @to + @size <= new_row.size
  claim new_row == @applied(old_row, old new_row)
  claim never panics

  (from, to) = (Int(@from), Int(@to))
  new_row[to..to + @size].copy_from(old_row[from..from + @size])
}

inline fn Widening.write(
  self,
  current: ProofOnly<Plan>,
  id: u32,
  old_row: [u8],
  is_text: Bool,
) -> CellWrite {
  from old_row

  proved require @ends_in(current)
    and is_text == @to.has_ticket()
    and @from.peek(old_row) is not none
  claim result.own == current
    and result.current == current
    and result.id == id
    and result.target == @to
  claim @from.peek(old_row) == result.value.datum() and @to.kind.holds(result.value)
  claim never panics

  value: Value = if is_text { @from.load(old_row) } else { :int(@from.load_int(old_row)) }
  CellWrite { own: current, current, id, target: @to, value }
}

// Fills a blank row from the same row in its old layout.
pub data RowUpgrade { upgrade: read Upgrade, id: u32, old_row: [u8] }

pub RowUpgrade is RowChange {
  spec fn suits(self, row: [u8], texts: [Texts]) -> Bool {
    @old_row.size == @upgrade.own.row_size
      and are_whole(@upgrade.own.values(@upgrade.current, @id, @old_row, texts))
      and @upgrade.current.is_blank(row, texts)
  }

  spec fn makes(self, _old_row: [u8], old_texts: [Texts], row: [u8], texts: [Texts]) -> Bool {
    (own, current) = (@upgrade.own, @upgrade.current)
    current.values(current, @id, row, texts) == own.values(current, @id, @old_row, old_texts)
      and keeps_others(old_texts, texts, @id)
  }

  inline fn apply(self, edit row: [u8], edit texts: [Texts]) {
    claim @makes(old row, old texts, row, texts)
    claim never panics except [out_of_room]

    @upgrade.apply(@id, @old_row, edit row, edit texts)
  }
}

// This is `apply` for a page's residents, a step at a time, which makes each loop short and
// regular.
pub fn Upgrade.apply_to_page(
  self,
  all: Pages,
  number: u32,
  blank: [u8],
  edit texts: [Texts],
) -> Packed {
  proved require all.plans.get(number) == @own
    and @own.version > 0
    and @current.is_blank(blank, texts)
  proved require every id: u32 {
    if all.resident(number, id) is some(row) { are_whole(@own.values(@current, id, row, texts)) }
  }

  // No value changes.
  claim every id: u32 {
    match all.resident(number, id) {
      some(row) =>
        values_in(result.rows, @current, id, texts) == @own.values(@current, id, row, old texts)
      none => keeps_row(old texts, texts, id)
    }
  }

  claim result.row_size == @current.row_size and result.rows.size == all.used_ids(number)
  claim keeps_defaults(old texts, texts)
  claim never panics except [out_of_room]

  var new_rows = @copy_page(all, number, blank)
  spec copies = new_rows.rows
  prove every id: u32 {
    if all.resident(number, id) is some(row) {
      @steps.finish(
        row,
        values_in(copies, @current, id, texts),
        @own.values(@current, id, row, texts),
      )
    }
  } by {
    if all.resident(number, id) is some(row) { widening_finishes(self, id, row, blank, texts) }
  }

  for at, widening in @steps.widenings {
    invariant new_rows.rows.size == copies.size and new_rows.row_size == @current.row_size
    invariant keeps_defaults(old texts, texts)
    invariant every id: u32 {
      now = values_in(new_rows.rows, @current, id, texts)
      match all.resident(number, id) {
        some(row) => are_whole(now)
          and now == widened(@steps.widenings, at, row, values_in(copies, @current, id, old texts))
        none => keeps_row(old texts, texts, id)
      }
    }

    // Integers get a loop of their own, which is much shorter.
    if widening.to.has_ticket() {
      widening.apply_to_page(true, @current, all, number, edit new_rows, edit texts)
    } else {
      widening.apply_to_page(false, @current, all, number, edit new_rows, edit texts)
    }
  }

  new_rows
}

// The values of a row that's in a page of the current layout.
pub spec fn values_in(homes: [List<u8>], current: Plan, id: u32, texts: [Texts]) -> List<Datum?> {
  current.values(current, id, homes.get(slot_of(id)) else [], texts)
}

// This saves a test for each row by copying the unused homes too.
fn Upgrade.copy_page(self, all: Pages, number: u32, blank: [u8]) -> Packed {
  proved require all.plans.get(number) == @own
    and @own.version > 0
    and blank.size == @current.row_size
  claim result.row_size == blank.size and result.rows.size == all.used_ids(number)
  claim every id: u32 {
    if all.resident(number, id) is some(row) {
      row.size == @own.row_size
        and result.rows.get(slot_of(id)) == copied(@steps.runs, @steps.runs.size, row, blank)
    }
  }

  claim never panics

  old_rows = all.homes(number)
  count = u16(all.used_ids(number))
  var new_rows = Packed.repeated(blank, count)
  for at, run in @steps.runs {
    invariant every slot, row in new_rows.rows {
      row == copied(@steps.runs, at, old_rows.rows[slot], blank)
    }

    new_rows.copy_parts(old_rows, count, run.from, run.to, run.size)
  }

  new_rows
}

inline fn Widening.apply_to_page(
  self,
  is_text: Bool,
  current: ProofOnly<Plan>,
  all: Pages,
  number: u32,
  edit new_rows: Packed,
  edit texts: [Texts],
) {
  spec rows_before = old new_rows.rows
  spec texts_before = old texts

  proved require number < all.plans.size and not all.plans[number].is_for_addresses()
  proved require @ends_in(current) and is_text == @to.has_ticket()
  proved require new_rows.rows.size == all.used_ids(number)
  proved require every id: u32 {
    if all.resident(number, id) is some(row) {
      @from.peek(row) is not none and are_whole(values_in(new_rows.rows, current, id, texts))
    }
  }

  claim new_rows.rows.size == rows_before.size and keeps_defaults(texts_before, texts)
  claim every id: u32 {
    match all.resident(number, id) {
      some(row) => values_in(new_rows.rows, current, id, texts)
        == values_in(rows_before, current, id, texts_before)
          .with_item_at(@to.column, @from.peek(row))
      none => keeps_row(texts_before, texts, id)
    }
  }

  claim never panics except [out_of_room]

  old_rows = all.homes(number)
  for slot in 0..all.used_ids(number) {
    invariant new_rows.rows.size == rows_before.size and keeps_defaults(texts_before, texts)
    invariant every each: u32 {
      was = values_in(rows_before, current, each, texts_before)
      match all.resident(number, each) {
        some(row) => values_in(new_rows.rows, current, each, texts)
          == if slot_of(each) < slot { was.with_item_at(@to.column, @from.peek(row)) } else { was }
        none => keeps_row(texts_before, texts, each)
      }
    }

    id = u32(number * rows_per_page + slot)
    if all.is_at_home(id) {
      write_in_page(@write(current, id, old_rows.row(slot), is_text), edit new_rows, edit texts)
    }
  }
}

inline fn write_in_page(write: CellWrite, edit homes: Packed, edit texts: [Texts]) {
  proved require slot_of(write.id) < homes.rows.size and write.own == write.current
  proved require write.suits(homes.rows[slot_of(write.id)], texts)
  claim homes.rows.size == old homes.rows.size and keeps_others(old texts, texts, write.id)
  claim every id: u32 {
    was = values_in(old homes.rows, write.current, id, old texts)
    if page_of(id) == page_of(write.id) {
      values_in(homes.rows, write.current, id, texts)
        == if id == write.id {
          was.with_item_at(write.target.column, write.value.datum())
        } else {
          was
        }
    }
  }

  claim never panics except [out_of_room]

  homes.change(slot_of(write.id), write, edit texts)
}
