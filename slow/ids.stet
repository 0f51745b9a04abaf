// Uses up all 2^32 row ids, which takes over a minute and 1.5 GB:
// `stet build slow/ids.stet -o tmp/ids && tmp/ids`.

import rows { RowId, Table }
import ../test/support/checks { verify }

const id_count = 1 << 32
const kept = 1000

fn is_refused(edit orders: Table) -> Bool {
  _ = orders.insert([]) catch problem { return problem == :out_of_ids }
  false
}

fn main() {
  var orders = Table.new()
  number = orders.add_field("number", :int64, :int(0))
  for id in 0..id_count {
    row = orders.insert([(number, :int(id))])
    verify(Int(row) == id, "ids count up")
    if id < id_count - kept { orders.remove(row) }
  }

  verify(is_refused(edit orders) and orders.size == kept, "one more insert is refused")
  verify(not orders.has(RowId(0)), "the ids don't start over")

  // Every other call still works, on the last page too.
  last = RowId(u32(id_count - 1))
  note = orders.add_field("note", :text(80), :text("none"))
  orders.set(last, note, :text("last"))
  while not orders.sweep(7).is_done {}
  for id in id_count - kept..id_count {
    row = RowId(u32(id))
    verify(orders.get_int(row, number) == id, "a row keeps its number")
    verify(orders.get_text(row, note) == if row == last { "last" } else { "none" }, "and its note")
  }

  orders.remove(last)
  verify(is_refused(edit orders), "a removed row's id isn't used again")

  var loaded = Table.load(orders.save())
  verify(is_refused(edit loaded) and loaded.size == kept - 1, "nor is it after loading")
  verify(loaded.get_int(RowId(u32(id_count - 2)), number) == id_count - 2, "the last page loads")
  Console.print("All 2^32 ids were used, and the next insert was refused.")
}
