# rows
This package is an in-memory table whose fields can be added, dropped and widened at once, however many rows it has. It's for a program, such as a shop's order system, that can't stop to rewrite every row when its fields change.

Each change to the fields starts a new *layout*, and each row is *stamped* with the version of the layout that it's stored in. Old rows are read where they lie. A write *upgrades* a row to the current layout only if it must, and a *sweep* upgrades the rest a little at a time.

## Getting started
Add the package to your project with `stet add PATH_TO_THIS_FOLDER shop/rows`, and write `may use Random` below its entry in your package.stet. This program prints 19 and then 1300.

```stet
import shop/rows { Table }

fn main() {
  var orders = Table.new()
  cents = orders.add_field("cents", :int16, :int(0))
  order = orders.insert([(cents, :int(1250))])

  // These touch no row.
  tax = orders.add_field("tax", :int8, :int(19))
  orders.set_default(tax, :int(21))
  orders.widen_field(cents, :int64)
  Console.print("{orders.get_int(order, tax)}")  // 19, the default that tax was added with

  orders.set(order, cents, :int(1300))  // This fits the old layout, so it's written in place.

  while not orders.sweep(1000).is_done {
    // Serve customers here. Any call may come between two sweeps.
  }

  Console.print("{orders.get_int(order, cents)}")  // 1300
}
```

For a longer tour, run `stet build demo/main.stet -o tmp/demo && tmp/demo` in this folder.

## Calls
A field's kind is `:bool`, `:int8`, `:int16`, `:int32`, `:int64` or `:text(capacity)`, and a value is `:bool(b)`, `:int(n)` or `:text(s)`. A text's capacity may be up to 65,535 bytes of UTF-8. Up to 16, it takes its whole capacity in every row. Above that, it takes 6 bytes there, and the text is stored apart.

| Call | What it does |
|-|-|
| `add_field(name, kind, default)` | Returns the new `Field`. Existing rows show this default. |
| `drop_field(field)` | Drops a field for good, even if its name is reused. |
| `widen_field(field, kind)` | Makes an integer larger, or gives a text more capacity. |
| `set_default(field, default)` | Changes the default for rows that are inserted from now on. |
| `declare_field(name, kind, default)` | Returns the `Field` of that name, after adding it, widening it or setting its default, as needed. |
| `field(name)`, `fields()` | Finds a field by name, or lists them all. |
| `insert(values)` | Takes `(field, value)` pairs, and returns a `RowId`. Other fields get their defaults. |
| `get(row, field)` | Reads a value. `get_int`, `get_bool` and `get_text` unwrap it too. |
| `set(row, field, value)` | Writes a value. |
| `remove(row)`, `has(row)`, `size` | Removes a row, looks for one, or counts them. |
| `scan(field, visit)` | Visits one field of every row, in no particular order. |
| `sweep(budget)` | Upgrades rows, retires layouts and frees dropped fields' long texts, at most `budget` (0 to 2^56) of them in all. Returns `upgraded`, `retired`, `freed` and `is_done`. |
| `version()`, `version_of(row)`, `layouts()` | Shows the current version, a row's stamp, or how many rows each layout has. |
| `save()`, `Table.load(bytes)` | Returns the table as bytes, or makes a table from them. |

A call that's refused fails with a `Problem`, and changes nothing.

## Warnings and limits
- **Use a `RowId` only with its own table.** It's a plain number that counts up from 0 and isn't reused, so another table will take it for its own row of that number.
- **A `Field` belongs to one table.** Any other refuses it with `no_such_field`, even if it was given the same fields. A copy of a table accepts each `Field` that the original had then, and after that the two change apart. This rests on a random tag, so the odds of confusing two fields are at most 1 in 2^62, unless your `Random` repeats itself. Refusing a table's own dropped field doesn't rest on chance.
- **A text that you read is borrowed from the table.** Copy it before you write it to the same table, as in `orders.set(to, note, :text(copy orders.get_text(from, note)))`.
- **A sweep's budget counts work and not time.** The longest pauses are given under Speed.
- **A table has at most 2^32 row ids and 2^32 - 1 versions.** After that, it refuses inserts or changes.

## Saving and loading
The package uses no files, so storing the bytes is your job, and so is keeping two writers apart. If two runs load the same file and each saves it, the second wipes out the first one's orders. So hold a lock from before the load until after the save. This example also needs `may edit orders.lock, orders.rows` below `limits` in your package.stet.

```stet
import io
import shop/rows { Table }

// Only a missing file starts a new table. Doing that for a damaged one would lose every order.
fn open_orders(path: Path) -> Table {
  saved = io.read(path) catch io.Error { reason: :missing, .. } { return Table.new() }
  Table.load(saved)
}

fn main() {
  // Other runs wait here until this one ends or is killed. The lock needs a file of its own, since
  // a save replaces the table's.
  _lock = io.lock("orders.lock")
  var orders = open_orders("orders.rows")
  cents = orders.declare_field("cents", :int64, :int(0))
  order = orders.insert([(cents, :int(1250))])

  // After a crash, the file has all of the old table or all of the new. Only its owner can read it.
  io.save_private("orders.rows", orders.save())
  Console.print("Saved order {Int(order)}")
}
```

Declare each of your fields at every start. A missing one is added. One that's there keeps its `Field`, its place and its values, and fields that you don't declare are left alone.
- The field gets the default that you give, even if `set_default` had changed it. That's only for rows that are inserted from then on.
- A default that doesn't fit the kind that's given with it is refused with `does_not_fit`, whatever else is wrong.
- A narrower kind, or one of another sort, is refused with `not_wider`, even if the table has no rows. So once a release has widened a field and saved the table, an earlier release's declaration of it is refused.

You may save between any two calls, even partway through a sweep. The loaded table is a copy made at that moment, with the same `Field`s, defaults, rows, stamps, layouts and next row id. Later releases will load what's saved today.
- The bytes aren't encrypted or signed. They hold no part of a removed row's values, an overwritten value or a dropped field, whether or not the sweep has run. They do hold each live field's tag, and the default that it was added with, even if that's been replaced and no row shows it.
- `save` needs memory for the table and its bytes together, and at most a quarter more. Nearly all of that extra is 8 bytes for each text that rows share, which `load` needs too.
- `load` fails with `damaged` if the bytes are empty, cut short, followed by more, changed in any one byte, or in a format that it doesn't know. Other accidental damage gets past their CRC-32 about once in 2^32. It may also refuse bytes that `save` could never have written, and even crafted ones take time in proportion to their size.

## What's proved
These hold for any table, new or loaded, and any arguments. None of them follows a table through a save and a load.
- **Changing the fields** or setting a default rewrites no row, and changes no other value. A widened field keeps its values, name and defaults.
- **Declaring a field**, unless it's refused, gives it that name, kind and default, and keeps its `Field` if it had one. No row is rewritten, and no value or other field changes. The version goes up by 1 just when the field was added or widened. Declaring a field as it is always succeeds, and changes nothing.
- **Rows that are older than a field** show the default that it was added with, until you write another value.
- **A dropped field** is refused for good, and a later field of the same name shows none of its values.
- **`field(name)`** finds the one field that has that name now, if there is one. A table accepts just the `Field`s that it finds that way, and no call reads or changes anything through any other. Each new `Field` draws one of 2^62 tags, but that the draws differ is up to `Random`.
- **After `insert` or `set`,** `get` returns the values that were given, and today's defaults for the rest of a new row. They and `remove` change no other value, and no other row's stamp.
- **Upgrading** changes no value. `set` upgrades its row exactly when the row's own layout can't show the value, and a read can't change the table.
- **Every row's stamp** names a layout that hasn't been retired. `layouts()` counts the rows that have each stamp, and `size` counts them all.
- **A sweep** reports just the rows that it upgraded and the layouts that it retired. With `freed`, those add up to its budget, or less if it's done. It always returns, and sweeping on with a budget above 0 finishes the job.
- **A text that's stored apart** stays while any row or default has it. After that, it's either given up at once or kept until its field is dropped. When a drop leaves texts of over 64 bytes to the sweep, no sweep frees more of them than it reports, and they're all gone before their layout is retired.
- **A scan** that runs to its end visits every row once, and shows the value that `get` would return. This covers visitors that have no effects, and the ones in this project.
- **`save`** always returns, and the only values that it reads from a row are ones that `get` would return.
- **`load`** ends for any bytes, and either fails with `damaged` or gives a table that keeps these rules. It always refuses saved bytes that were cut short, followed by more, or changed in one byte.
- **Any other call is refused** only for a missing row or field, a name in use, a kind that isn't wider, a value that doesn't fit, a read of the wrong kind, or having no versions or ids left. It then changes nothing.
- **The only panic** is for a table that outgrows a limit, which is checked at run time. The limits are a row of 4 GB, or in one field a terabyte of short texts, 2^36 long ones or 2^56 writes, but those figures aren't proved. This doesn't cover running out of memory, or a panic in your own visitor or `Random`.

"Fits" and "wider" mean what `Kind.holds` and `Kind.widens_to` say. Of those it's only proved that a wider kind holds all that the narrower one did, and that a value which fits reads back.

## What's only tested
- Saved bytes load at all, give back the table that was saved, and hold nothing that was removed, overwritten or dropped.
- Each kind has the right range, each refusal gives the right `Problem`, and `fields()` lists the right fields.
- Only a visitor that fails ends a scan early.
- Time and memory are as this page and NOTES.md say. That includes a drop leaving its texts to the sweep, equal texts sharing their room, the tidying that a budget doesn't count, and unused room being reused or given back.

## Speed
These times are for one core and ten million orders of 20 fields, in 100 layouts, and include making up the values. The table takes 834 MB, or 710 MB once it's loaded, and saves as 596 MB. A slower machine took up to four times as long, so try yours with `stet build bench/retail.stet -o tmp/retail && tmp/retail --reload`.

| Job | Time |
|-|-:|
| Insert six values | 54 ns |
| Read a whole order at random | 305 ns |
| `set` at random, in place | 89 ns |
| `set` at random, with an upgrade | 151 ns |
| `remove` at random | 124 ns |
| Scan a row | 3 ns |
| Sweep a row | 22 ns |
| Save the table | 0.6 to 1.0 s |
| Load it | 0.7 s |

With a few fields, adding, dropping or widening one takes about 1 µs or less, however many rows there are. Saving and loading are slowest for texts that are stored apart: ten million rows of 20 such texts take about 3 s each way.

The table is tuned for loads like that one. It does less well with tiny tables, a version for every row, short texts that are stored apart and never repeat, rows that are mostly removed soon after they're inserted, and sweeps with a budget of 1. Rows that writes have upgraded read at full speed once they're swept, but the allocator may keep some of the memory that they used, as in 186 MB against 144.

A budget can't split the freeing or growing of one large block of memory. After a field with five million texts of 80 to 480 bytes is dropped, the longest sweep takes 2 to 5 ms. Widening a field with five million different texts to over 16 bytes gives pauses of 1 to 5 ms, and ten such fields together gave 13 to 43 ms.

## For maintainers
NOTES.md has the rules that must always hold, and the smaller ones that this page leaves out.

### How it works
Each layout has a *plan*, which gives each field's offset and kind. A field remembers the version that added it, so one comparison with a row's stamp tells a read whether to follow the plan or return the field's first default. An upgrade composes all of the changes since a row's layout into a few copies and widenings.

A row's id gives its *home*, in a *page* of 512 rows of one layout. A row of another layout is a *stray*: its own layout keeps it, and its home holds the address. The sweep brings strays home, and a page that most rows have left gives its homes up.

| To follow | Start with |
|-|-|
| The public calls | rows.stet |
| Fields, plans and upgrades | schema.stet, plan.stet and upgrade.stet |
| Where rows are kept | store.stet, page_life.stet and sweep.stet |
| Texts that are stored apart | texts.stet |
| The saved format | save.stet and load.stet |

### Tests
`stet test` runs the first two rows here, and `stet test --scripts` adds the third.

| Where | What's there |
|-|-|
| tests/ | These tests see only what a caller does. model.tests compares generated histories with the plain table in plain.tests. |
| The .tests files beside the code | These look inside a module, or at a table's pages and stored texts. |
| test/ | These scripts run built programs, to check time, memory, large tables and the saving example. Their helpers are in test/support/. |
| slow/ | These checks take minutes, and are run by hand. |
| bench/ | These programs print times, for ordinary loads and unusual ones. |

### Proofs
The calls' claims are in rows.stet, in terms that terms.stet defines, and proved.stet has some about several calls in a row. Each type below `Table` keeps its own rules as claims, and shows the next one up a simpler picture, in `ProofOnly` fields and spec functions. A parameter whose name starts with `_` is only there for the proofs, and the longer lemmas are in proofs/.

A caller's release proves again the claims that it relies on, which takes about a minute the first time. It doesn't get proofs/found/, and may miss a proof that only just passes here. So run slow/release.sh after any change. It takes about a quarter of an hour to release both examples above, and callers of the main calls.
