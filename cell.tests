test Kind.holds {
  :int8, :int(-128)            => true
  :int8, :int(127)             => true
  :int8, :int(-129)            => false
  :int8, :int(128)             => false
  :int16, :int(-32_768)        => true
  :int16, :int(32_767)         => true
  :int16, :int(-32_769)        => false
  :int16, :int(32_768)         => false
  :int32, :int(-2_147_483_648) => true
  :int32, :int(2_147_483_647)  => true
  :int32, :int(-2_147_483_649) => false
  :int32, :int(2_147_483_648)  => false
  :text(2), :text("é")         => true
  :text(1), :text("é")         => false
  :text(0), :text("")          => true
  :text(9), :int(0)            => false
  :bool, :int(1)               => false
  :int8, :bool(true)           => false
}

test Kind.widens_to {
  :int8, :int64      => true
  :int16, :int32     => true
  :int32, :int32     => false
  :int32, :int16     => false
  :text(3), :text(4) => true
  :text(3), :text(3) => false
  :int8, :text(20)   => false
  :bool, :int8       => false
}

test "the extremes of each kind read back, and leave the bytes around them alone" {
  longest = "x".repeat(65_535)
  (kind, value) = each(
    (Kind.bool, Value.bool(false)),
    (Kind.bool, Value.bool(true)),
    (Kind.int8, Value.int(-128)),
    (Kind.int16, Value.int(-32_768)),
    (Kind.int32, Value.int(-2_147_483_648)),
    (Kind.int64, Value.int(Int.min_value())),
    (Kind.int64, Value.int(Int.max_value())),
    (Kind.text(0), Value.text("")),
    (Kind.text(9), Value.text("crème")),
    (Kind.text(16), Value.text(longest[..16])),
    (Kind.text(17), Value.text(longest[..17])),
    (Kind.text(65_535), Value.text(longest)),
  )

  cell = Cell { offset: 1, column: 0, kind }
  var row = List.filled(cell.size() + 2, u8(0xaa)), stored = [Texts.new()]
  if cell.has_ticket() { cell.store_ticket(edit row, stored[0].default) }
  cell.write(0, edit row, edit stored, value)
  expect cell.read(0, row, stored) == value
  expect row.first() == 0xaa and row.last() == 0xaa
}

expect "{Value.bool(true)} {Value.int(-5)} {Value.text("tea")}" == "true -5 tea"
