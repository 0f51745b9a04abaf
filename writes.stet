// Writing values to a row where it lies. No other value of that row changes, and no other row's
// text.

import ./cell { Cell, Datum, Value, neighbor_stays }
import ./limits { out_of_room }
import ./packed { RowChange }
import ./plan { Plan, are_whole }
import ./schema { Field }
import ./texts { Texts, keeps_others }

// Writes one cell. The plans are the row's and the table's.
pub data CellWrite {
  own: ProofOnly<Plan>,
  current: ProofOnly<Plan>,
  id: u32,
  target: Cell,
  value: Value,
}

pub CellWrite is RowChange {
  spec fn suits(self, row: [u8], texts: [Texts]) -> Bool {
    are_whole(@own.values(@current, @id, row, texts))
      and @own.carried(@current, @target.column) == @target
      and @target.kind.holds(@value)
  }

  spec fn makes(self, old_row: [u8], old_texts: [Texts], row: [u8], texts: [Texts]) -> Bool {
    before = @own.values(@current, @id, old_row, old_texts)
    @target.column < before.size
      and @own.values(@current, @id, row, texts)
        == before.with_item_at(@target.column, @value.datum())
      and keeps_others(old_texts, texts, @id)
  }

  inline fn apply(self, edit row: [u8], edit texts: [Texts]) {
    claim @makes(old row, old texts, row, texts)
    claim never panics except [out_of_room]

    @target.write(@id, edit row, edit texts, @value)
    prove every column, entry in @own.cells {
      if column != @target.column and entry is some(other) {
        other.peek(row) == other.peek(old row)
      }
    } by {
      if entry is some(other) { neighbor_stays(@target, other, old row, row) }
    }
  }
}

// Writes several values to a row of the current plan.
pub data RowWrite { current: read Plan, id: u32, given: [(Field, Value)] }

pub RowWrite is RowChange {
  spec fn suits(self, row: [u8], texts: [Texts]) -> Bool {
    are_whole(@current.values(@current, @id, row, texts)) and all_fit(@current, @given)
  }

  spec fn makes(self, old_row: [u8], old_texts: [Texts], row: [u8], texts: [Texts]) -> Bool {
    before = @current.values(@current, @id, old_row, old_texts)
    @current.values(@current, @id, row, texts) == with_given(before, @given, @given.size)
      and keeps_others(old_texts, texts, @id)
  }

  inline fn apply(self, edit row: [u8], edit texts: [Texts]) {
    claim @makes(old row, old texts, row, texts)
    claim never panics except [out_of_room]

    spec before = @current.values(@current, @id, row, texts)
    for at, (field, value) in @given {
      invariant @current.values(@current, @id, row, texts) == with_given(before, @given, at)
      invariant keeps_others(old texts, texts, @id)

      target = @current.cell_at(field.column)
      write = CellWrite {
        own: proof_only(@current),
        current: proof_only(@current),
        id: @id,
        target,
        value,
      }

      write.apply(edit row, edit texts)
    }
  }
}

pub spec fn all_fit(current: Plan, given: [(Field, Value)]) -> Bool {
  every pair in given {
    current.has(pair.0)
      and current.carried(current, pair.0.column) is some(cell)
      and cell.kind.holds(pair.1)
  }
}

// The last value for a column, among the first `count` of those that were given.
pub spec fn last_given(given: [(Field, Value)], count: Int, column: Int) -> Datum? {
  if count <= 0 or count > given.size { return none }
  (field, value) = given[count - 1]
  if field.column == column { value.datum() } else { last_given(given, count - 1, column) }
}

pub spec fn with_given(values: [Datum?], given: [(Field, Value)], count: Int) -> List<Datum?> {
  opaque

  claim result.size == values.size
  claim every column, each in result {
    each == (last_given(given, count, column) else values[column])
  }

  range_list(0, values.size).map(column => last_given(given, count, column) else values[column])
}
