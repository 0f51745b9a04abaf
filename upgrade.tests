import ./cell { Kind }

// Makes fields of the first kinds, and then widens each to the second, or drops it if that's none.
fn carried(changes: [(Kind, Kind?)]) -> Upgrade {
  var fields = Schema.new()
  for at, (was, _) in changes {
    default: cell.Value = match was {
      :bool => :bool(false)
      :text(_) => :text("")
      else => :int(0)
    }

    _ = fields.add("{at}", was, default)
  }

  own = Plan.of(fields)
  for at, field in fields.fields() {
    match changes[at].1 {
      some(now) => if now != changes[at].0 { fields.widen(field, now) }
      none => fields.drop(field)
    }
  }

  Upgrade.between(own, Plan.of(fields), fields)
}

test "fields that stay side by side are copied together" {
  upgrade = carried([(:int32, Kind.int32), (:bool, Kind.bool), (:int32, none), (:int8, Kind.int8)])
  expect upgrade.steps.runs == [Run { from: 0, to: 0, size: 5 }, Run { from: 9, to: 5, size: 1 }]
}

test "a widened integer keeps its sign, and a widened text moves its neighbor along" {
  upgrade = carried([(:int8, Kind.int16), (:text(1), Kind.text(2)), (:bool, Kind.bool)])
  var new_row = [u8(9); 8], stored = List.filled(3, Texts.new())
  upgrade.apply(0, [0xfe, 1, 'a', 1, 0, 0, 0, 0], edit new_row, edit stored)
  expect new_row == [0xfe, 0xff, 1, 'a', 9, 1, 9, 9]
}

test "a text that outgrows the row gets a ticket" {
  var new_row = [u8(0); 8], stored = [Texts.new()]
  carried([(:text(2), Kind.text(17))])
    .apply(0, [2, 'o', 'k', 0, 0, 0, 0, 0], edit new_row, edit stored)
  expect Cell { offset: 0, column: 0, kind: :text(17) }.read(0, new_row, stored) == :text("ok")
}
