test "a dropped field's name and column go to a different field" {
  var schema = Schema.new()
  first = schema.add("coupon", :text(8), :text("none"))
  total = schema.add("total", :int32, :int(0))
  schema.drop(first)
  expect schema.find("coupon") is none

  second = schema.add("coupon", :int8, :int(1))
  expect second.column == first.column and second != first
  expect schema.find("coupon") == second and schema.definition(first) is none
  expect schema.fields() == [total, second]
}

test "a new default leaves the first one as it was" {
  var schema = Schema.new()
  tax = schema.add("tax", :int8, :int(5))
  expect schema.set_default(tax, :int(500)) fails :does_not_fit
  schema.widen(tax, :int16)
  schema.set_default(tax, :int(500))
  now = try schema.definition(tax)
  expect now.first_default == :int(5) and now.default == :int(500) and schema.version == 3
}

test "a change that's refused says why" {
  var schema = Schema.new()
  gone = schema.add("gone", :bool, :bool(false))
  total = schema.add("total", :int32, :int(0))
  schema.drop(gone)
  expect schema.add("total", :int8, :int(0)) fails :name_in_use
  expect schema.add("note", :text(1), :text("no")) fails :does_not_fit
  expect schema.widen(total, :int16) fails :not_wider
  expect schema.drop(gone) fails :no_such_field
  expect schema.widen(gone, :int64) fails :no_such_field
  expect schema.set_default(gone, :bool(true)) fails :no_such_field
}

// No generated test would get this far, so it starts just short of the limit.
test "versions run out before they wrap around" {
  var schema = Schema { version: 0xffff_fffe, columns: [] }
  last = schema.add("last", :int8, :int(0))
  expect schema.add("next", :int8, :int(0)) fails :out_of_versions
  expect schema.widen(last, :int16) fails :out_of_versions
  expect schema.drop(last) fails :out_of_versions
}

test "saved fields that no table could have had are refused" {
  tax = Definition {
    name: "tax",
    kind: :int8,
    added_in: 2,
    tag: 7,
    first_default: :int(19),
    default: :int(21),
  }

  tip = Definition { ..tax, name: "tip", added_in: 4 }
  expect Schema.of(4, [tax, none, tip]) is not none
  expect Schema.of(4, [tax, none, tip, none]) is none and Schema.of(0, []) is none
  wrong = each(
    Definition { ..tip, name: "tax" },
    Definition { ..tip, added_in: 1 },
    Definition { ..tip, added_in: 2 },
    Definition { ..tip, added_in: 5 },
    Definition { ..tip, tag: -1 },
    Definition { ..tip, first_default: :int(128) },
    Definition { ..tip, default: :bool(true) },
  )
  expect Schema.of(4, [tax, none, wrong]) is none
}
