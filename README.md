# rows
An in-memory table whose fields can be added, dropped and widened at once, however many rows it has. Each row is stamped with the version of its layout, and is read where it lies through that version's plan. A write upgrades a row only if it must, and a sweep upgrades the rest a little at a time.

Add it to your project with `stet add PATH_TO_THIS_FOLDER shop/rows`, and then:

```stet
import shop/rows { Table }

fn main() {
  var orders = Table.new()
  cents = orders.add_field("cents", :int16, :int(0))
  order = orders.insert([(cents, :int(1250))])

  // These touch no row.
  tax = orders.add_field("tax", :int8, :int(19))
  orders.set_default(tax, :int(21))
  orders.widen_field(cents, :int64)
  Console.print("{orders.get_int(order, tax)}")  // 19, the default that tax was added with

  orders.set(order, cents, :int(1300))  // This fits the old layout, so it's written in place.

  while not orders.sweep(1000).is_done {
    // Serve customers here. Any call may come between two sweeps.
  }

  Console.print("{orders.get_int(order, cents)}")  // 1300
}
```

demo/main.stet is a longer tour: `stet build demo/main.stet -o tmp/demo && tmp/demo`.

## Calls
A field's kind is `:bool`, `:int8`, `:int16`, `:int32`, `:int64` or `:text(capacity)`. A text's capacity may be up to 65,535 bytes of UTF-8. Up to 16, it takes its whole capacity in every row. Above that, a row takes 6 bytes, and the text is stored apart. A value is `:bool(b)`, `:int(n)` or `:text(s)`.

| Call | What it does |
|-|-|
| `add_field(name, kind, default)` | Returns the new `Field`. Existing rows show this default. |
| `drop_field(field)` | That `Field` never finds anything again, even if its name is reused. |
| `widen_field(field, kind)` | Makes an integer larger, or gives a text more capacity. |
| `set_default(field, default)` | Changes the default for rows that are inserted from now on. |
| `insert(values)` | Takes `(field, value)` pairs, and returns a `RowId`. Other fields get their defaults. |
| `get(row, field)` | Reads a value. `get_int`, `get_bool` and `get_text` unwrap it too. A text is borrowed from the table. |
| `set(row, field, value)` | Writes a value. It upgrades the row only if the row's own layout can't show that value. |
| `remove(row)`, `has(row)`, `size` | Removes a row, looks for one, and counts them. |
| `scan(field, visit)` | Visits one field of every row, in no particular order. |
| `sweep(budget)` | Upgrades rows, retires layouts and frees dropped fields' long texts, at most `budget` of them in all. Returns `upgraded`, `retired`, `freed` and `is_done`. |
| `field(name)`, `fields()` | Finds a field by name, or lists them all. |
| `version()`, `version_of(row)`, `layouts()` | Shows the current version, a row's stamp, and how many rows each layout has. |

To write a text that you read from the same table, copy it first, as in `orders.set(to, note, :text(copy orders.get_text(from, note)))`.

A call that's refused fails with a `Problem`, and changes nothing. Use a `Field` or a `RowId` only with the table that it came from, since another table may take it for one of its own.

## How it works
Every change to the fields starts a new layout, with a plan that gives each field's offset and kind. A field remembers the version that added it. So one comparison with a row's stamp tells a read whether to follow the plan or return the field's first default, and no change has to visit an old row or an old plan. The first time that one of a layout's rows is upgraded, all of the changes since are composed into a few copies and widenings that lead straight to the current layout.

A row's id gives its *home*, in a page of 512 rows of one layout, so most calls wait for memory only once. A row that a write upgrades, or that's inserted in a page of an older layout, is a *stray*: its own layout keeps it, and its home holds the address. The sweep upgrades a page at a time where its budget allows, and brings that page's strays home. A page with under a quarter of its rows at home is rebuilt, which gives the memory back (pages.stet, moves.stet).

A text that's stored apart is found by a *ticket* in its row. It's read without checking its UTF-8 again, it takes no room if it's empty, and rows with the same short text usually share one copy (texts.stet).

## Speed
bench/retail.stet has ten million orders of 20 fields, in 100 layouts: `stet build bench/retail.stet -o tmp/retail && tmp/retail`. One core gave these times, which include making up the values, on a machine where a cache miss takes about 200 ns.

| Job | Before tuning | Now |
|-|-:|-:|
| Insert six values | 49 ns | 54 ns |
| Read a whole order at random | 520 ns | 305 ns |
| `set` at random, in place | 116 ns | 89 ns |
| `set` at random, with an upgrade | 424 ns | 151 ns |
| `remove` at random | 165 ns | 124 ns |
| A row in a `scan` of a number | 5.3 ns | 2.7 ns |
| A row in a `scan` of the city | 22 ns | 3.1 ns |
| A row in a `sweep` | 25 ns | 22 ns |
| The whole run | 3.9 s | 2.1 s |
| Peak memory | 1,670 MB | 909 MB |

bench/main.stet times single calls on narrower rows. There, adding or dropping a field takes under 0.5 µs, and a `get` takes 3 or 4 ns in order of id and 35 ns at random.

bench/unusual.stet has other loads, and the tuning made some of them slower, by up to a half: tiny tables, a version for every row (which also takes 40% more memory), texts of up to 64 bytes that are stored apart and never repeat, removing most rows soon after they're inserted, and sweeps with a budget of 1.

## What's proved
These hold for every call that returns. It isn't proved that no call panics.
- A row whose stamp is older than a field reads as the default that the field was added with. A new field is newer than every earlier version of the table, and nothing changes its first default.
- A dropped `Field` is refused by `get` for good. A later field of the same name is a different field, so the rows with older stamps show its default for as long as they keep those stamps.
- Adding, dropping or widening a field leaves every row's stamp and position alone.
- A field's kind only ever changes to one that holds all the values that it held.
- A Bool, an integer or a text of capacity up to 16 that's stored in a cell of a row reads back from that cell, and no byte outside the cell changes.
- A sweep reports at most its budget of work, and all of it unless no old layout is left. The row counts of the layouts that remain add up to what they did before.

## What's only tested
- Upgrading changes no visible value, so first defaults and dropped values stay right after an upgrade too.
- A write upgrades a row exactly when it must, and changes no other value.
- Every row is found in the layout that it's stamped with, which counts it. So no row is stamped with a retired layout, or with a version later than the table's.
- A text that's stored apart reads back, and its room is reused once nothing holds it.
- A sweep's report matches the rows that it upgraded, and a refused call changes nothing.

tests/model.tests checks what a caller can see of these, by running generated histories against a plain table that rewrites every row at each change. test/large.stet tries 5 million rows, 100,000 live layouts, 1,000 fields and the widest texts. test/retail.sh checks that the retailer's full load gives the answer that it did before tuning.
