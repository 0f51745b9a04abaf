// A shop changes its orders' fields while it goes on taking orders.

import rows { RowId, Table }

fn show(orders: Table, heading: Str, shown: [RowId]) {
  layouts = orders.layouts().map(used => "v{used.version}:{used.rows}")
  Console.print("{heading} (rows in each layout: {layouts.join(" ")})")
  for row in shown {
    cells = orders.fields().map(info => "{info.name}={orders.get(row, info.field)}")
    stamp = orders.version_of(row) else panic("the demo removes no order")
    Console.print("  order {Int(row)}, v{stamp}: {cells.join(" ")}")
  }
}

fn main() {
  var orders = Table.new()
  cents = orders.add_field("cents", :int16, :int(0))
  coupon = orders.add_field("coupon", :text(8), :text(""))
  tea = orders.insert([(cents, :int(1250)), (coupon, :text("SPRING"))])
  sofa = orders.insert([(cents, :int(29_900))])
  show(orders, "Two orders", [tea, sofa])

  // None of these touches an order.
  tax = orders.add_field("tax", :int8, :int(19))
  orders.set_default(tax, :int(21))
  orders.widen_field(cents, :int64)
  orders.drop_field(coupon)
  _ = orders.add_field("coupon", :text(16), :text("none"))
  lamp = orders.insert([(cents, :int(4500))])
  show(orders, "After the changes", [tea, sofa, lamp])

  // The first fits in the old 16 bits, so only the second upgrades its order.
  orders.set(tea, cents, :int(1300))
  orders.set(sofa, cents, :int(129_900))
  show(orders, "After two writes", [tea, sofa, lamp])

  // A real shop would serve its customers between these calls.
  while not orders.sweep(2).is_done {}
  show(orders, "After the sweep", [tea, sofa, lamp])
}
