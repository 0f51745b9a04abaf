#!/bin/sh
# Releases callers' programs, which takes a minute or two for each: `slow/release.sh`.
#
# A caller's release proves the package's claims again, for just the code that it runs, and without
# proofs/found/. So it can fail though every proof passes here. Run this after any change to them.
set -eu
. test/support/shop.sh

# A new caller has no earlier proofs to go by.
export STET_CACHE="$scratch/cache"
release() {
  rm -rf "$STET_CACHE" proofs
  stet release </dev/null
}

new_shop first
example 1 >src/main.stet
release
expect_same "$(out/main)" "$(printf '19\n1300')"

new_shop saving
example 2 >src/main.stet
allow_files
release
expect_same "$(out/main)" "Saved order 0"
expect_same "$(out/main)" "Saved order 1"

# What's proved depends on the calls that a program makes, so these are tried alone and together.
calls='_ = orders.field("note")
orders.widen_field(note, :text(400))
orders.set_default(note, :text("none"))
_ = orders.declare_field("tax", :int8, :int(19))
_ = orders.insert([(note, :text("fragile"))])
_ = orders.get_text(rows.RowId(0), note)
orders.set(rows.RowId(0), note, :text("gift"))
orders.scan(note, (_, value) => Console.print("{value}"))
orders.remove(rows.RowId(0))
_ = orders.sweep(1000)
_ = orders.save()
orders = Table.load(orders.save())
orders.drop_field(note)'

release_calls() {
  echo "Releasing: $1"
  cat >src/main.stet <<END
import shop/rows { Table }

fn main() {
  var orders = Table.new()
  note = orders.add_field("note", :text(300), :text(""))
$(echo "$1" | sed 's/^/  /')
  Console.print("{orders.field("note") == note} {orders.fields().size} {orders.layouts().size}")
}
END
  release
}

new_shop calls
echo "$calls" | while read -r call; do release_calls "$call"; done
release_calls "$calls"

echo "Every caller was released."
