# rows
An in-memory table whose fields can be added, dropped and widened at once, however many rows it has. Each row is stamped with the version of its layout, and is read where it lies through that version's plan. A write upgrades a row only if it must, and a sweep upgrades the rest a little at a time.

Add it to your project with `stet add PATH_TO_THIS_FOLDER shop/rows`, and write `may use Random` below its entry in your package.stet. Then:

```stet
import shop/rows { Table }

fn main() {
  var orders = Table.new()
  cents = orders.add_field("cents", :int16, :int(0))
  order = orders.insert([(cents, :int(1250))])

  // These touch no row.
  tax = orders.add_field("tax", :int8, :int(19))
  orders.set_default(tax, :int(21))
  orders.widen_field(cents, :int64)
  Console.print("{orders.get_int(order, tax)}")  // 19, the default that tax was added with

  orders.set(order, cents, :int(1300))  // This fits the old layout, so it's written in place.

  while not orders.sweep(1000).is_done {
    // Serve customers here. Any call may come between two sweeps.
  }

  Console.print("{orders.get_int(order, cents)}")  // 1300
}
```

demo/main.stet is a longer tour: `stet build demo/main.stet -o tmp/demo && tmp/demo`.

## Calls
A field's kind is `:bool`, `:int8`, `:int16`, `:int32`, `:int64` or `:text(capacity)`. A text's capacity may be up to 65,535 bytes of UTF-8. Up to 16, it takes its whole capacity in every row. Above that, a row takes 6 bytes, and the text is stored apart. A value is `:bool(b)`, `:int(n)` or `:text(s)`.

| Call | What it does |
|-|-|
| `add_field(name, kind, default)` | Returns the new `Field`. Existing rows show this default. |
| `drop_field(field)` | That `Field` never finds anything again, even if its name is reused. |
| `widen_field(field, kind)` | Makes an integer larger, or gives a text more capacity. |
| `set_default(field, default)` | Changes the default for rows that are inserted from now on. |
| `declare_field(name, kind, default)` | Returns the `Field` of that name, after adding it, widening it or setting its default, as needed. |
| `insert(values)` | Takes `(field, value)` pairs, and returns a `RowId`. Other fields get their defaults. |
| `get(row, field)` | Reads a value. `get_int`, `get_bool` and `get_text` unwrap it too. A text is borrowed from the table. |
| `set(row, field, value)` | Writes a value. It upgrades the row only if the row's own layout can't show that value. |
| `remove(row)`, `has(row)`, `size` | Removes a row, looks for one, and counts them. |
| `scan(field, visit)` | Visits one field of every row, in no particular order. |
| `sweep(budget)` | Upgrades rows, retires layouts and frees dropped fields' long texts, at most `budget` of them in all, from 0 to 2^56. Returns `upgraded`, `retired`, `freed` and `is_done`. |
| `field(name)`, `fields()` | Finds a field by name, or lists them all. |
| `version()`, `version_of(row)`, `layouts()` | Shows the current version, a row's stamp, and how many rows each layout has. |
| `save()`, `Table.load(bytes)` | Returns the table as bytes, and makes a table from them, in this run or a later one. |

To write a text that you read from the same table, copy it first, as in `orders.set(to, note, :text(copy orders.get_text(from, note)))`.

A call that's refused fails with a `Problem`, and changes nothing.

Every call refuses another table's `Field` with `no_such_field`, even if both tables were given the same fields, and the two `Field`s aren't equal. A copy of a table accepts each `Field` that the original had then. After that they change apart, and each refuses a field that's added to the other. This rests on a random tag that `add_field` draws, so the odds of confusing two fields are at most 1 in 2^62, unless you provide a `Random` that repeats itself. Refusing a table's own dropped field doesn't rest on chance.

A `RowId` is a plain number that counts up from 0, and a table can't tell where one came from. Use it only with its own table, since another will take it for its own row of that number. Ids aren't reused. A table has at most 2^32 row ids and 2^32 - 1 versions, and after that it refuses inserts or changes.

## Saving and loading
The package uses no files, so storing the bytes is your job, and so is keeping two writers apart. If two runs load the same file and each saves it, the second wipes out the first one's orders. So hold a lock from before the load until after the save. This example also needs `may edit orders.lock, orders.rows` below `limits` in your package.stet:

```stet
import io
import shop/rows { Table }

// Only a missing file starts a new table. Doing that for a damaged one would lose every order.
fn open_orders(path: Path) -> Table {
  saved = io.read(path) catch io.Error { reason: :missing, .. } { return Table.new() }
  Table.load(saved)
}

fn main() {
  // Other runs wait here until this one ends or is killed. The lock needs a file of its own, since
  // a save replaces the table's.
  _lock = io.lock("orders.lock")
  var orders = open_orders("orders.rows")
  cents = orders.declare_field("cents", :int64, :int(0))
  order = orders.insert([(cents, :int(1250))])

  // After a crash, the file has all of the old table or all of the new. Only its owner can read it.
  io.save_private("orders.rows", orders.save())
  Console.print("Saved order {Int(order)}")
}
```

Declare each of your fields at every start. A missing one is added, just as by `add_field`. One that's there keeps its `Field` and its place, and gets the kind and default that you give, even if `set_default` had changed its default. The version goes up by 1 if the field was added or widened. Fields that you don't declare are left alone.
- The default has to fit the kind that's given with it, or the call is refused with `does_not_fit`, whatever else is wrong with it.
- No row's value changes. A new default is for rows that are inserted from then on, and a row that's older than the field still shows the default that it was added with.
- A narrower kind, or one of another sort, is refused with `not_wider`, even if the table has no rows. So once a release has widened a field and saved the table, an earlier release's declaration of it is refused.

A table may be saved between any two calls, even partway through a sweep. The loaded one is a copy made at that moment, with the same fields, defaults, rows, stamps, layouts and next row id. So it accepts the `Field`s that the original had then. Loading upgrades no row.

`save` needs memory for the table and its bytes together, and at most a quarter more. Nearly all of that extra is 8 bytes for each text that rows share, and `load` needs that too. So if pairs of rows share 15 million texts, a table of 485 MB that saves as 298 MB peaks at about 910 MB.

The bytes hold no part of a removed row's values, an overwritten value or a dropped field, whether or not the sweep has run. They do hold each live field's tag, and the default that it was added with, even if `set_default` has replaced it and no row shows it. They aren't encrypted or signed.

`load` fails with `damaged` if the bytes are empty, cut short, followed by more, changed in any one byte, or in a format that it doesn't know. Other accidental damage gets past their CRC-32 about once in 2^32. It may also refuse bytes that `save` could never have written, and even crafted ones take time in proportion to their size. Later releases will load what's saved today.

## How it works
Every change to the fields starts a new layout, with a plan that gives each field's offset and kind. A field remembers the version that added it. So one comparison with a row's stamp tells a read whether to follow the plan or return the field's first default, and no change has to visit an old row or an old plan. The first time that one of a layout's rows is upgraded, all of the changes since are composed into a few copies and widenings that lead straight to the current layout.

A row's id gives its *home*, in a page of 512 rows of one layout, so most calls wait for memory only once. A row that a write upgrades, or that's inserted in a page of an older layout, is a *stray*: its own layout keeps it, and its home holds the address. The sweep upgrades a page at a time where its budget allows, and brings that page's strays home. A page with under a quarter of its rows at home is rebuilt, and keeps only addresses, which gives the memory back. It gets its homes again once half of its ids have rows of the current layout, so the sweep brings those strays home too. The rows of a mostly removed page stay strays, and so may some others in a table that has lost many rows (pages.stet, moves.stet, store.stet, homecoming.stet).

A text that's stored apart is found by a *ticket* in its row. It's read without checking its UTF-8 again, it takes no room if it's empty, and rows with the same short text usually share one copy (texts.stet, slots.stet). Texts of over 64 bytes are packed by size in blocks of 4 MB, where the last one fills any gap (shelves.stet, block.stet).

Saving writes each row's live values one by one, and a text that rows share only once. Loading checks all that it reads, rebuilds each layout without its dropped fields, and puts each row back under its id (save.stet, numbering.stet, load.stet, restore.stet, encoding.stet, envelope.stet).

## Speed
bench/retail.stet has ten million orders of 20 fields, in 100 layouts: `stet build bench/retail.stet -o tmp/retail && tmp/retail`. One core gave these times, which include making up the values, on a machine where a cache miss takes about 200 ns.

| Job | Before tuning | Now |
|-|-:|-:|
| Insert six values | 49 ns | 54 ns |
| Read a whole order at random | 520 ns | 305 ns |
| `set` at random, in place | 116 ns | 89 ns |
| `set` at random, with an upgrade | 424 ns | 151 ns |
| `remove` at random | 165 ns | 124 ns |
| A row in a `scan` of a number | 5.3 ns | 2.7 ns |
| A row in a `scan` of the city | 22 ns | 3.1 ns |
| A row in a `sweep` | 25 ns | 22 ns |
| The whole run | 3.9 s | 2.1 s |
| Peak memory | 1,670 MB | 909 MB |

bench/main.stet times single calls on narrower rows. There, dropping a field takes under 0.5 µs, adding one takes about 0.5 µs more to draw its tag, and a `get` takes 3 or 4 ns in order of id and 35 ns at random. `declare_field` takes under 1 µs to widen a field and change its default, and about 15 ns if there's nothing to change, with a thousand rows or a hundred million.

bench/unusual.stet has other loads, and the tuning made some of them slower, by up to a half: tiny tables, a version for every row (which also takes 40% more memory), texts of up to 64 bytes that are stored apart and never repeat, removing most rows soon after they're inserted, and sweeps with a budget of 1.

After a field with five million texts of 80 to 480 bytes is dropped, the longest sweep takes 2 to 5 ms, in whatever order they were written. That's one that hands large blocks of memory back to the system, which a budget can't split. Widening a text to over 16 bytes makes the sweep fill that field's store, which pauses whenever it doubles. With five million different texts that's 1 to 5 ms, and ten such fields together took 13 to 43 ms. bench/pauses.stet times these.

Ten million narrow rows that were written under three versions read as quickly, once they're swept, as if they hadn't been written. The process then has 186 MB against 144, since the allocator keeps some of the strays' memory for reuse.

`tmp/retail --reload` saves the retailer's ten million orders and goes on with the loaded table, at about the same speed. The table takes 834 MB in memory, and 710 MB once it's loaded. bench/saving.stet times the other shapes here. These times are from a slightly slower machine.

| Table | `save` | `load` | Bytes |
|-|-:|-:|-:|
| The ten million orders | 0.6 to 1.0 s | 0.7 s | 596 MB |
| Ten million rows of 20 texts that are stored apart and repeat | 3.0 s | 2.7 s | 601 MB |
| Five million different texts of 200 bytes | 0.3 s | 0.8 s | 1,015 MB |
| 100,000 live layouts of 20 fields, with a row in each | 0.03 s | 0.04 s | 10 MB |
| 100,000 rows in 1,000 layouts, of up to 1,000 fields | 0.3 s | 0.3 s | 201 MB |

## What's proved
These hold for any table, new or loaded, and any arguments. But none of them follows a table through a save and a load: that you get back the table that you saved is only tested. The claims are on the calls in rows.stet, and proved.stet has some about several calls in a row.
- **Changing the fields.** Adding, dropping or widening a field, or setting a default, leaves every row's stamp, place and bytes alone, and changes no other value. A widened field keeps its values, name and defaults.
- **Declaring a field.** Unless that's refused, the field then has the name, kind and default that were given, and is the same `Field` if it was there already. No row is rewritten, and no value or other field changes. The version goes up by 1 if the field was added or widened, and otherwise stays. Declaring a field as it is always succeeds, and changes nothing at all.
- **Defaults.** The rows that were there before a field was added show the default that it was added with, until you write another value.
- **Dropped fields.** A dropped `Field` is refused for good, and a later field of the same name shows none of its values, before or after an upgrade.
- **Names.** `field(name)` finds the one field that has that name now, if there is one.
- **Other tables' fields.** A table accepts just the `Field`s that `field(name)` gives, and no call reads or changes anything through any other. Each new `Field` draws one of 2^62 tags at random. That the draws differ is up to `Random`.
- **Upgrades.** Upgrading rows changes no value.
- **Writes.** After `insert` or `set`, `get` returns the values that were given, and today's defaults for the rest of a new row. They and `remove` change no other value, and no other row's stamp. That includes texts that are stored apart or shared.
- **When a write upgrades.** `set` upgrades its row exactly when the row's own layout can't show the value, so never for the value that it shows already. A read can't change the table.
- **Refusals.** Apart from `load`, a call is refused only for a missing row or field, a name in use, a kind that isn't wider, a value that doesn't fit, a read of the wrong kind, or having no versions or ids left. It then changes nothing.
- **Layouts.** Every row's stamp names a layout that hasn't been retired, so none is later than the table's version. `layouts()` counts the rows that have each stamp, and `size` counts them all.
- **The sweep.** It reports just the rows that it upgraded and the layouts that it retired. With `freed`, those add up to its budget, or less if it's done. It always returns, and sweeping on with a budget above 0 finishes the job.
- **Dropped long texts.** When a drop leaves texts of over 64 bytes to the sweep, no sweep frees more of them than it reports in `freed`. They're all gone before their layout is retired.
- **Stored texts.** A text that's stored apart stays while any row or default has it. After that it's either given up at once or kept until its field is dropped. Which of those happens is only tested.
- **Scans.** A `scan` that runs to its end visits every row once, and shows the value that `get` would return. That nothing but a failing visitor ends it early is only tested.
- **Loading.** For any bytes at all, `load` ends, and either fails with `damaged` or gives a table that keeps these rules. Saved bytes are always refused once they're cut short, followed by more, or changed in one byte.
- **Saving.** `save` always returns, and can't change the table. The only values that it reads from a row are ones that `get` would return. Turning them into the right bytes is only tested.
- **Panics.** The package's only panic is for a table that outgrows a limit, which is checked at run time. The limits are a row of 4 GB, or in one field a terabyte of short texts, 2^36 long ones or 2^56 writes, but those figures aren't proved. Running out of memory isn't covered, and nor is a panic in a scan's visitor or in your own `Random`.

The proofs of `scan` cover visitors that have no effects, and the ones in this project. "Fits" and "wider" mean what the code's own `Kind.holds` and `Kind.widens_to` say. Of those it's only proved that a wider kind holds all that the narrower one did, and that a value which fits reads back.

## What's only tested
- The exact range of each kind, which `Problem` a refusal gives, and what `fields()` lists.
- That saved bytes load at all, and give back the same fields, rows, values, stamps, layouts and next row id. That they hold nothing that was removed, overwritten or dropped.
- Time and memory. That covers the tidying of pages that a sweep's budget doesn't count, strays coming home, what `save` and `load` need, a drop leaving its texts to the sweep, equal texts sharing their room, and unused room being reused or given back.

tests/model.tests checks what a caller can see, by running generated histories against a plain table that rewrites every row at each change, and tries every field on every table in drawn families of tables and copies. It does both again with saves and loads along the way. tests/deleted.tests searches saved bytes for all that drawn histories deleted. tests/format.tests loads a kept sample, and thousands of crafted versions of it that pass the checksum. test/large.stet tries 5 million rows, 100,000 live layouts, 1,000 fields and the widest texts, and saves and loads each. test/budget.stet times each sweep after a field with five million texts is dropped, and test/histories.stet does so after drawn histories of writes and removals. test/retail.sh checks that the retailer's full load gives the answer that it did before tuning, whether or not it's saved and loaded. test/overlap.sh runs the saving example many times at once, and kills some of the runs. test/memory.sh measures the peaks of saves, test/swept.sh compares swept tables with and without writes, and test/crafted.stet times the loading of crafted bytes. slow/ids.stet uses up all 2^32 row ids, and is run by hand, since it takes over a minute.

## Changing the proofs
Each type keeps its own rules as claims, and shows the next one up a simpler picture, in `ProofOnly` fields and spec functions. `Packed` and `Slab` are lists of rows, `Block` and `Shelves` are lists of texts, `Pages` is a place and a stamp for each id, and `Texts` is a text for each id. `Store` gives each id a plan and bytes, and `Table.value` is what `get` returns. A parameter whose name starts with `_` is only there for the proofs. The longer lemmas are in proofs/.

A caller's release proves again the claims that its program relies on, which takes about a minute the first time. It doesn't get proofs/found/, and may miss a proof that only just passes here. So after any change to the package, run slow/release.sh by hand. It takes about a quarter of an hour to release both examples above, and callers of the main calls, alone and together.
