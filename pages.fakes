// Pretends that every id has been used. slow/ids.stet really uses them, which takes minutes.
pub fn use_up_ids(edit pages: Pages) { pages.id_count = 1 << 32 }
