# Reviews

## 2027-01-08, at 6920e88
No bug was found. These were tried from a separate project that imports the package:
- 239 drawn histories, of 17.6 million calls in all, against a new plain model. They mixed declarations, drops, defaults, inserts, writes, removals, sweeps and loads, and restarted the process from a saved file. They had each kind's limits, runs that end at a page's edges, and empty, accented and NUL names and texts. Every value, row id and refusal agreed, and each load within a run kept every stamp and layout.
- A table that saves as 4.6 GB; 4,000 declared fields, each then widened; a text declared at every capacity from 16 to 65,535 over ten million rows; full-size defaults that about 65,535 rows share; and a million rows of 1,000 fields passing through a queue. Each loaded with the same values, and no step took more than about 3 s.
- Both of README.md's examples. The saving one refuses a file that's empty, cut short or doubled, saves through a link, and fails on a link that leads nowhere.

### For the owner to decide
Each of these was seen, and could hurt a user. Most look deliberate.
1. **Two runs of README.md's saving example at once lose orders.** Twenty runs on one new file each printed "Saved order 0" or "Saved order 1", and the file was left with one order. Storing the bytes is the caller's job, but should the example take a lock, or warn of this?
2. **A rolled-back release can't declare a field that a later one widened.** With `cents` saved as an int64, declaring it as an int16 is refused with `not_wider`, even with no rows. It's an open question in NOTES.md.
3. **A restart undoes `set_default`.** Declare `tax` with 19, set its default to 21, save, load and declare it again. New orders get 19, with no warning. The ticket asks for this, and README.md says so.
4. **`save` can need much more memory than "the table and its bytes together".** Take ten million rows with three texts of capacity 40, where each pair of rows has the same 14-byte text. The table took 483 MB and its bytes 298 MB, but saving peaked at 1,408 MB. With no text repeated, the peak was just the sum. Should README.md allow for that, or `save` take less?
5. **Crafted bytes can hold `load` up.** 421 KB with a good checksum took 42 s, and loaded as a table with no rows. They list 1,000 texts of capacity 16, and 100,000 pages in that layout whose rows were all removed. NOTES.md bounds the memory that `load` takes, but nothing bounds its time. That matters only if strangers supply the bytes.
6. **Another table's `RowId` removes this table's row of that number.** The owner has accepted this before.
7. **A replaced first default stays in saved bytes.** Add a field with the default "4111111111111111", and set the default to empty. With no rows at all, the bytes still have that number. README.md and NOTES.md say so.

### What's called proved
`stet prove` still passed with all five of these slips in a scratch copy. `stet test` caught each one.
- `save` writes a row's current default text as the field's first default.
- `save` keeps only the low 16 bits of an int32.
- `scan` returns at once, with no visit, if the table has over 1,000 rows.
- Removing a row keeps its stored text for as long as the field lasts.
- A field panics at 16 KB of short texts, and not at a terabyte.

Also, README.md's proved list of all the reasons for a refusal leaves out `load`, whose claims allow it to refuse any bytes.
