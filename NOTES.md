# Notes

## Open questions
- SPEC.md doesn't say whether the table is saved. It's taken to be in memory, with no file format.
- SPEC.md doesn't list the kinds of field. There are Bools, signed integers of 8 to 64 bits, and
  text of a capacity that the caller chooses. There are no nulls or floats.
- "The default that applied when the field was added" suggests that a default can change later, so
  it can. A new default reaches only the rows that are inserted after it.

## What must always hold
1. Adding, dropping or widening a field rewrites no order, and changes no other value.
2. An order that's older than a field shows the default that the field was added with, until that
   value is written.
3. A dropped field's values never come back, even under a new field with the same name.
4. Upgrading an order never changes a value that anyone can see.
5. A read never upgrades an order, and a write does so only if the order's own layout can't show
   the new value.
6. A layout is retired only when no order uses it.
7. A sweep never does more work than its budget, and sweeping on always finishes the job.
