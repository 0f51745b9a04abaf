// Helpers that several files of tests share.

import rows { Table }

// Lists each layout's version, with its number of rows.
pub fn row_counts(orders: Table) -> List<(Int, Int)> {
  orders.layouts().map(used => (used.version, Int(used.rows)))
}
