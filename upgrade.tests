import ./cell { Kind }

fn carried(pairs: [(Offset, Kind, Offset, Kind)]) -> Upgrade {
  var upgrade = Upgrade.new()
  for (from, was, to, now) in pairs {
    upgrade.carry(
      Cell { offset: from, column: 0, kind: was },
      Cell { offset: to, column: 0, kind: now },
    )
  }

  upgrade
}

test "fields that stay side by side are copied together" {
  upgrade = carried([(0, :int32, 0, :int32), (4, :bool, 4, :bool), (9, :int8, 5, :int8)])
  expect upgrade.runs == [Run { from: 0, to: 0, size: 5 }, Run { from: 9, to: 5, size: 1 }]
}

test "a widened integer keeps its sign, and a widened text moves its neighbor along" {
  upgrade = carried([(0, :int8, 0, :int16), (1, :text(1), 2, :text(2)), (3, :bool, 5, :bool)])
  var new_row = [u8(9); 7], stored = [Texts.new()]
  upgrade.apply(0, [0xfe, 1, 'a', 1], edit new_row, edit stored)
  expect new_row == [0xfe, 0xff, 1, 'a', 9, 1, 9]
}

test "a text that outgrows the row gets a ticket" {
  var new_row = [u8(0); 6], stored = [Texts.new()]
  carried([(0, :text(2), 0, :text(17))]).apply(0, [2, 'o', 'k'], edit new_row, edit stored)
  expect Cell { offset: 0, column: 0, kind: :text(17) }.read(0, new_row, stored) == :text("ok")
}
