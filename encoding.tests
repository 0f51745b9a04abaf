test "a kind reads back" (kind: Kind?) {
  var out = List<u8>()
  put_kind(edit out, kind)
  var input = cursor.new(out)
  expect read_kind(edit input) == kind and input.is_at_end()
}

test "the integers at each end of a kind read back" {
  (kind, bits) = each((Kind.int8, 8), (:int16, 16), (:int32, 32), (:int64, 64))
  largest = Int.max_value() >> (64 - bits)
  value: Value = :int(each(-largest - 1, -1, 0, largest))
  var out = List<u8>()
  put_value(edit out, kind, value)
  var input = cursor.new(out)
  expect read_value(edit input, kind) == value and out.size == bits / 8
}

test "a value that its kind can't hold is refused" {
  cases: List<(Kind, List<u8>)> = [(:bool, [2]), (:text(1), [2, 'o', 'k']), (:text(9), [1, 0xc3])]
  for (kind, bytes) in cases {
    var input = cursor.new(bytes)
    expect read_value(edit input, kind) fails Problem.damaged
  }
}

test "fields read back in their own columns" {
  var fields = Schema.new(), out = List<u8>()
  dropped = fields.add("gift", :bool, :bool(true))
  city = fields.add("città", :text(8), :text("Köln"))
  fields.drop(dropped)
  fields.widen(city, :text(300))
  fields.set_default(city, :text("é".repeat(150)))
  put_schema(edit out, fields)
  var input = cursor.new(out)
  loaded = read_schema(edit input)
  expect loaded.version == 5 and loaded.columns == fields.columns and input.is_at_end()
}
