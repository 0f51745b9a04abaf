pub fn use_up_ids(edit stored: Store) { pages.use_up_ids(edit stored.pages) }
