// A field belongs to the table that it was added to, and to the copies that are made after that.

import rows { Field, FieldInfo, Problem, RowId, Table }

const first = RowId(0)

type Shop { orders: Table, cents: Field, refunds: Table, reason: Field, refund: RowId }

// A table whose one row has this many cents.
fn with_cents(amount: Int) -> (Table, Field) {
  var made = Table.new()
  cents = made.add_field("cents", :int32, :int(0))
  _ = made.insert([(cents, :int(amount))])
  (made, cents)
}

fn shop() -> Shop {
  (orders, cents) = with_cents(1250)
  var refunds = Table.new()
  reason = refunds.add_field("reason", :int8, :int(0))
  refund = refunds.insert([(reason, :int(3))])
  Shop { orders, cents, refunds, reason, refund }
}

test "another table's field is refused, and changes nothing" {
  var s = shop(), visits = 0
  expect s.orders.get(first, s.reason) fails :no_such_field
  expect s.orders.get_int(first, s.reason) fails :no_such_field
  expect s.orders.set(first, s.reason, :int(4)) fails :no_such_field
  expect s.orders.set_default(s.reason, :int(4)) fails :no_such_field
  expect s.orders.widen_field(s.reason, :int64) fails :no_such_field
  expect s.orders.drop_field(s.reason) fails :no_such_field
  expect s.orders.scan(s.reason, (_, _) => { visits += 1 }) fails Problem.no_such_field
  expect visits == 0 and s.orders.version() == 2
  expect s.orders.fields()
    == [FieldInfo { field: s.cents, name: "cents", kind: :int32, default: :int(0) }]
  expect s.orders.get_int(first, s.cents) == 1250 and s.refunds.get_int(first, s.reason) == 3
}

test "an insert that gives another table's field adds nothing" {
  var s = shop()
  expect s.orders.insert([(s.cents, :int(900)), (s.reason, :int(1))]) fails :no_such_field
  expect s.orders.size == 1 and s.orders.insert([(s.cents, :int(900))]) == RowId(1)
}

test "tables that were given the same fields refuse each other's" {
  s = shop()
  (archive, archived) = with_cents(70)
  expect archived != s.cents
  expect s.orders.get(first, archived) fails :no_such_field
  expect archive.get(first, s.cents) fails :no_such_field
  found = try archive.field("cents")
  expect found == archived and archive.get_int(first, found) == 70
}

test "a row id is a plain number, which any table takes" {
  s = shop()
  expect Int(s.refund) == 0 and s.orders.get_int(s.refund, s.cents) == 1250
}

test "a copy has the fields that the original had, and the two then change apart" {
  (original, cents) = with_cents(1250)
  var live = original
  var trial = copy live
  tax = trial.add_field("tax", :int8, :int(19))
  points = live.add_field("points", :int32, :int(500))
  expect live.get_int(first, cents) == 1250 and trial.get_int(first, cents) == 1250
  expect trial.get_int(first, tax) == 19 and live.get_int(first, points) == 500
  expect live.get(first, tax) fails :no_such_field
  expect trial.get(first, points) fails :no_such_field

  live.widen_field(cents, :int64)
  trial.drop_field(cents)
  expect live.sweep(9).is_done and trial.sweep(9).is_done
  expect live.get_int(first, cents) == 1250
  expect trial.get(first, cents) fails :no_such_field
  again = trial.add_field("cents", :int32, :int(7))
  expect trial.get_int(first, again) == 7
  expect live.get(first, again) fails :no_such_field
}

// The worst luck there is.
type SameEveryTime {}

SameEveryTime is Random {
  fn below(self, _n: Int) -> Int { 0 }
  fn bytes(self, n: Int) -> List<u8> { List.filled(n, u8(0)) }
}

test "refusing a dropped field doesn't rest on chance" with Random = SameEveryTime {} {
  (original, cents) = with_cents(1250)
  var orders = original
  orders.drop_field(cents)
  again = orders.add_field("cents", :int32, :int(7))
  expect again != cents and orders.get_int(first, again) == 7
  expect orders.get(first, cents) fails :no_such_field
  expect orders.drop_field(cents) fails :no_such_field
}
