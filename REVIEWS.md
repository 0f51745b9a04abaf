# Reviews

## 2027-01-08, at 6920e88
No bug was found. These were tried from a separate project that imports the package:
- 239 drawn histories, of 17.6 million calls in all, against a new plain model. They mixed declarations, drops, defaults, inserts, writes, removals, sweeps and loads, and restarted the process from a saved file. They had each kind's limits, runs that end at a page's edges, and empty, accented and NUL names and texts. Every value, row id and refusal agreed, and each load within a run kept every stamp and layout.
- A table that saves as 4.6 GB; 4,000 declared fields, each then widened; a text declared at every capacity from 16 to 65,535 over ten million rows; full-size defaults that about 65,535 rows share; and a million rows of 1,000 fields passing through a queue. Each loaded with the same values, and no step took more than about 3 s.
- Both of README.md's examples. The saving one refuses a file that's empty, cut short or doubled, saves through a link, and fails on a link that leads nowhere.

### For the owner to decide
Each of these was seen, and could hurt a user. Most look deliberate.
1. **Two runs of README.md's saving example at once lose orders.** Twenty runs on one new file each printed "Saved order 0" or "Saved order 1", and the file was left with one order. Storing the bytes is the caller's job, but should the example take a lock, or warn of this?
2. **A rolled-back release can't declare a field that a later one widened.** With `cents` saved as an int64, declaring it as an int16 is refused with `not_wider`, even with no rows. It's an open question in NOTES.md.
3. **A restart undoes `set_default`.** Declare `tax` with 19, set its default to 21, save, load and declare it again. New orders get 19, with no warning. The ticket asks for this, and README.md says so.
4. **`save` can need much more memory than "the table and its bytes together".** Take ten million rows with three texts of capacity 40, where each pair of rows has the same 14-byte text. The table took 483 MB and its bytes 298 MB, but saving peaked at 1,408 MB. With no text repeated, the peak was just the sum. Should README.md allow for that, or `save` take less?
5. **Crafted bytes can hold `load` up.** 421 KB with a good checksum took 42 s, and loaded as a table with no rows. They list 1,000 texts of capacity 16, and 100,000 pages in that layout whose rows were all removed. NOTES.md bounds the memory that `load` takes, but nothing bounds its time. That matters only if strangers supply the bytes.
6. **Another table's `RowId` removes this table's row of that number.** The owner has accepted this before.
7. **A replaced first default stays in saved bytes.** Add a field with the default "4111111111111111", and set the default to empty. With no rows at all, the bytes still have that number. README.md and NOTES.md say so.

### What's called proved
`stet prove` still passed with all five of these slips in a scratch copy. `stet test` caught each one.
- `save` writes a row's current default text as the field's first default.
- `save` keeps only the low 16 bits of an int32.
- `scan` returns at once, with no visit, if the table has over 1,000 rows.
- Removing a row keeps its stored text for as long as the field lasts.
- A field panics at 16 KB of short texts, and not at a terabyte.

Also, README.md's proved list of all the reasons for a refusal leaves out `load`, whose claims allow it to refuse any bytes.

## 2027-01-08, again, at d49b07d
One bug was found. No call gave a wrong answer or lost data.

### Bug: a program that uses the package can't be released
**Input.**
1. Run `stet new shop tool`, and in that folder delete the starter's src/rules.stet, src/main.tests and test/.
2. As README.md says, run `stet add PATH_TO_THIS_FOLDER shop/rows`, and write `may use Random` below its entry in package.stet.
3. Make README.md's first example src/main.stet, and run `stet release`.

**Right answer.** It builds out/main. SPEC.md asks for "a package that other programs import", and `stet release` is how a program ships. This one is the package's own example, and has no claims of its own.

**What it did.** It exits with 1, and builds nothing:

```
deps/shop.rows/shelves.stet:64: not proved: `Shelves.put` couldn't be proved to preserve it. The search reached its limit …
  It couldn't prove `texts_on(@shelves) == @spots.count(spot => spot.size > 0)`.
…
release: FAILED: the claim at deps/shop.rows/shelves.stet:64 isn't proved.
```

- It fails in the same way with `--fresh --thorough`, with an empty cache, and with the tar that `stet publish` writes. So does a program that only adds one int16 field, and so does README.md's saving example, where `stet prove` fails too.
- `stet build` and `stet prove deps` pass in the caller's project, and `stet release` passes in the package's own folder. So none of those shows the bug.
- The first example is released with the package as it was at a4cb488, and isn't at 944fb42 or 50b10d0.

### What else was tried
All of this was from separate projects that import the package, and nothing went wrong.
- 60 drawn histories, built natively, as JavaScript and as WebAssembly, with int64's extremes, and byte order marks and emoji in texts. All three gave the same values, stamps and layouts, and the last two loaded what the first had saved.
- A separate decoder, in Python, on those 180 saved tables. It read each to its last byte, and found the same live values.
- 200 copies of one table, changed, swept, saved and loaded on four cores at once. Each matched a run on one core, and the original didn't change. 20,000 copies that each added a field got 20,000 different `Field`s. Two tables' `Field`s also differ in a caller's generated and simulated tests.
- Changing a table during its own `scan`, or while holding one of its texts or its `fields()`. The compiler refuses each.
- 80 million different short texts in one field, which is 4.8 GB of them. All read back.
- 40 million orders through a queue of 100,000, with writes, new defaults, drops and small sweeps. It kept its speed, and ended at 55 MB.
- README.md's saving example on a file of 203 MB, killed at 40 different moments. The file still loaded, with the same next row id.

### For the owner to decide
These follow the seven points above, which still stand.

8. **`stet publish` passes, but prints `malformed-claim` errors** for layout.stet, moves.stet and upgrade.stet. It says that programs which trust the package "will have to prove the claims that they rely on". Should users be spared that?
9. **A finished sweep can leave a table larger and slower than it need be.** Take ten million rows of one int64. Three times, add an int8 and write it in a different third of the rows, taking every third id. Once swept, the process has 265 MB, and a `has` and a read at random take 120 ns. Without those writes, that's 146 MB and 50 ns. Reads stay as slow after another change and sweep, and after a save and a load. README.md says that the sweep brings a page's strays home. Should it here?
10. **A short text's room is reused only by texts of about its size.** Five million rows each had a different text of 10 bytes, then 30, 45 and 60. That took 1,125 MB, where writing only the last takes 430 MB. NOTES.md says just that the room "is reused by its field". A save and a load give it back.
11. **The sweep gives removed rows room for new fields too.** Insert four million rows of one int64, keep every fourth, add 50 int64 fields and sweep. The million rows have 408 MB of values, and take 1,492 MB. NOTES.md says that a removed row keeps its room, but not that the room grows.
