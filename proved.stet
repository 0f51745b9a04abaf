// What a caller must never see, stated with the public calls alone.

import ./envelope
import ./limits { out_of_room }
import ./rows { Field, Kind, Problem, RowId, Table, Value }

// A field that takes a dropped one's name shows none of its values, and shows the default that it
// was added with and not a later one, however far the sweep has got.
pub fn replace_field(
  edit orders: Table,
  dropped: Field,
  name: Str,
  kind: Kind,
  first: Value,
  later: Value,
  budget: Size,
) -> Field fails Problem {
  claim if succeeds { orders.field(name) == result }
  claim if succeeds {
    every row: RowId {
      if (old orders).has(row) {
        orders.get(row, result) == first and orders.get(row, dropped) fails _
      }
    }
  }

  orders.drop_field(dropped)
  added = orders.add_field(name, kind, first)
  orders.set_default(added, later)
  _ = orders.sweep(budget)
  added
}

// Whatever a later release declares, and whether or not that's refused, past orders read as they
// did, however far the sweep has got.
pub fn start_later_release(
  edit orders: Table,
  name: Str,
  kind: Kind,
  default: Value,
  budget: Size,
) {
  claim every row: RowId {
    every field: Field {
      if (old orders).get(row, field) returns value { orders.get(row, field) == value }
    }
  }

  _ = orders.declare_field(name, kind, default) catch _ {}
  _ = orders.sweep(budget)
}

// A table's own `Field`s are just those that it gives for its names, however alike another may be.
spec fn is_own(orders: Table, field: Field) -> Bool {
  any name: Text { orders.field(name) == field }
}

pub proof fn only_own_fields_are_read(orders: Table, field: Field, row: RowId) {
  claim (orders.get(row, field) returns _) == (is_own(orders, field) and orders.has(row))
  claim is_own(orders, field) or last_scanned(orders, field) fails _

  rows.accepted_field_has_a_name(orders, field)
}

// No call changes anything through a field that isn't the table's own.
pub fn try_every_change(edit orders: Table, field: Field, row: RowId, value: Value, wider: Kind) {
  claim is_own(old orders, field) or identical(orders, old orders)

  proof rows.accepted_field_has_a_name(orders, field)
  _ = orders.insert([(field, value)]) catch _ {}
  orders.set(row, field, value) catch _ {}
  orders.set_default(field, value) catch _ {}
  orders.widen_field(field, wider) catch _ {}
  orders.drop_field(field) catch _ {}
}

// A value that's written is still there after its field is widened, another row is removed, and the
// sweep has run.
pub fn write_and_move_on(
  edit orders: Table,
  row: RowId,
  field: Field,
  value: Value,
  wider: Kind,
  other: RowId,
  budget: Size,
) fails Problem {
  claim if succeeds and other != row { orders.get(row, field) == value }

  orders.set(row, field, value)
  orders.widen_field(field, wider)
  orders.remove(other)
  _ = orders.sweep(budget)
}

// Saving a value that a row shows already is never refused, and never upgrades the row.
pub fn write_back(edit orders: Table, row: RowId, field: Field, value: Value) fails Problem {
  claim if (old orders).get(row, field) returns shown and shown == value {
    succeeds and orders.version_of(row) == (old orders).version_of(row)
  }

  proof rows.row_can_show_its_value(orders, row, field, value)
  orders.set(row, field, value)
}

// Sweeping on always finishes the job, and every read then gives what it did before.
pub fn sweep_to_the_end(edit orders: Table, budget: Size) {
  require budget > 0

  claim terminates
  claim never panics except [out_of_room]
  claim orders.layouts().size == 1
  claim every row: RowId {
    every field: Field {
      if (old orders).get(row, field) returns value { orders.get(row, field) == value }
    }
  }

  _ = orders.sweep(0)
  loop {
    invariant rows.keeps_values(old orders, orders, none, none) and orders.work_left() >= 0
    decreases orders.work_left()

    if orders.sweep(budget).is_done { return }
  }
}

// A scan is refused only for a field that the table lacks, and doesn't panic unless its visitor
// does.
pub fn last_scanned(orders: Table, field: Field) -> RowId? fails Problem {
  claim succeeds == orders.has_field(field)
  claim never panics

  var last: RowId? = none
  orders.scan(field, (row, _) => { last = row })
  last
}

// Saved bytes are refused once they're cut short, followed by more, or changed in any one byte.
// None of that rests on chance.
pub fn load_cut_short(orders: Table, lost: Size) fails Problem {
  require lost > 0

  claim fails :damaged

  saved = orders.save()
  _ = Table.load(saved[..max(saved.size - lost, 0)])
}

pub fn load_with_more(orders: Table, more: [u8]) fails Problem {
  require more.size > 0

  claim fails :damaged

  var saved = orders.save()
  saved.extend(more)
  _ = Table.load(saved)
}

pub fn load_changed(orders: Table, pick: Size, difference: u8) fails Problem {
  require difference > 0

  claim fails :damaged

  var saved = orders.save()
  at = pick % saved.size
  proof envelope.changed_byte_breaks_seal(saved, at, saved[at] +% difference)
  saved[at] = saved[at] +% difference
  _ = Table.load(saved)
}
