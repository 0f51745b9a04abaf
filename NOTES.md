# Notes

## What must always hold
1. Adding, dropping or widening a field rewrites no order, and changes no other value.
2. An order that's older than a field shows the default that the field was added with, until that
   value is written. So a declared default never reaches it.
3. A dropped field's values never come back, even under a new field with the same name.
4. Upgrading an order never changes a value that anyone can see.
5. A read never upgrades an order, and a write does so only if the order's own layout can't show
   the new value.
6. A layout is retired only when no order uses it.
7. A sweep never does more work than its budget, and sweeping on always finishes the job.
8. A field of one table never reads, writes, changes or drops a field of another. README.md gives
   the odds that this rests on.
9. A table never refuses a field that it has, and never accepts one that it has dropped. That
   doesn't rest on chance.
10. A dropped field's long texts are given up as the sweep counts them, and aren't left to its last
    call.
11. Whatever was saved loads, with the same fields, rows, values, stamps, layouts and next row id.
    That goes for later releases too.
12. Saved bytes hold nothing that was removed, overwritten or dropped.
13. Loading any bytes either is refused, or gives a table that keeps every rule.
14. Declaring a field with the kind and default that it has already changes nothing, not even the
    saved bytes.
15. A declaration that's refused changes nothing.
16. A program that uses the package as README.md shows can be released.

## Other rules
### Fields and rows
- Names are compared byte for byte, and any text is a name.
- A new table is at version 1. Each add, drop or widen adds 1, and `set_default` adds nothing.
- Widening a field to the kind that it has is refused, as narrowing is. Bools don't widen.
- An insert that gives a field twice checks both values, and stores the last.

### The sweep
- The sweep takes the oldest layout first, and its rows in no particular order. A layout with no
  rows keeps its plan until its turn, so adding 4,000 fields to a table that has a row takes 95 MB
  until it's swept.
- Only the sweep retires layouts, except that a change to a table with no rows and no old layouts
  keeps no layout behind, unless it drops a field that has had texts of over 64 bytes.
- A dropped field's texts are freed when the sweep comes to the last layout with that field. Each
  text of over 64 bytes takes a unit of the budget, and so does the unused room of one. The shorter
  ones lie in a few blocks of memory, which go with the layout.
- The budget doesn't count tidying a page's 512 rows. So a sweep may also move a few rows for each
  that it upgrades, and one insert, write, removal or small sweep may move a page's worth. That
  changes no stamp.

### Memory
- Removed and dropped values aren't wiped from memory.
- A removed row keeps its room, which grows when the sweep upgrades its page, until under a quarter
  of that page's rows are at home. It then takes 8 bytes, and under half a byte once the page is
  empty. The page takes its room again once half of its ids have rows of the current layout. Such
  pages take turns, one for every 128 strays that are upgraded, so a finished sweep may leave strays
  in a table that has lost many rows. In a loaded table, no page is left waiting.
- A text's room is reused only by its field's texts of about its size. Over 64 bytes, it's given
  back 4 MB at a time. Up to 64, it isn't given back until the field is dropped, or the table is
  saved and loaded. A text that 65,535 rows have shared at once stays until then too.

### Saving and loading
- Saved bytes show which ids have no row, how many versions there were, and the most fields that the
  table had at once.
- A loaded table's old layouts have no room for dropped fields, and its texts have no unused room.
  So it may be smaller than the original, and a later drop may leave its sweep less to free.
- `load` takes memory in proportion to its bytes, as it does time, whatever counts they claim. For
  that, it refuses a page that has a layout and under a quarter of its rows at home, unless it's the
  last. `save` never writes one. The memory can still be a few thousand times the bytes, since 512
  rows with no fields save in 4.
