import ./cell { Kind }

// These are at version 6, and column 0's field was dropped.
fn changed_fields() -> Schema {
  var fields = Schema.new()
  card = fields.add("card", :text(16), :text(""))
  cents = fields.add("cents", :int16, :int(0))
  _ = fields.add("placed_at", :int64, :int(0))
  fields.widen(cents, :int32)
  fields.drop(card)
  fields
}

fn earlier(version: u32, kinds: [Kind?]) -> Plan? {
  fields = changed_fields()
  Plan.of(fields).earlier(version, kinds, fields.fields())
}

test "an earlier plan has just the live fields that are old enough, in kinds that are no wider" {
  expect earlier(4, [none, :int16, :int64])?.row_size == 10
  expect earlier(3, [none, :int16]) is not none
  expect earlier(4, [none, :int16]) is none
  expect earlier(4, [none, none, :int64]) is none
  expect earlier(3, [none, :int16, :int64]) is none
  expect earlier(3, [:text(16), :int16]) is none
  expect earlier(3, [none, each(Kind.int64, :bool, :text(2))]) is none
}

test "restored rows keep their stamps, and a page keeps its layout only if it has enough of them" {
  var stored = Store.new(changed_fields())
  stored.restore_layout(try earlier(5, [none, :int32, :int64]))
  (old_row, new_row) = ([u8(5); 12], [u8(6); 12])
  residents = each(min_residents - 1, min_residents)
  stored.start_page(5)
  stored.add_row(6, new_row)
  for _ in 0..residents { stored.add_row(5, old_row) }
  stored.skip_ids(rows_per_page - 1 - residents)
  stored.finish_page(0)
  stored.start_page(none)
  stored.add_row(5, old_row)

  expect stored.pages.plan(0).version == if residents == min_residents { 5 } else { 0 }
  expect stored.older[0].size == residents + 1 and stored.current.size == 1
  expect stored.pages.stamp(0) == 6 and stored.find(0)?.bytes == new_row[..]
  id: u32 = each(1, rows_per_page)
  expect stored.pages.stamp(id) == 5 and stored.find(id)?.bytes == old_row[..]
  expect stored.find(rows_per_page - 1) is none
}
