// Which entries the caller's pages hold, and whether each is where its hash says. This module is
// only for claims and proofs.

part proofs/filing

import ./catalog { Catalog, items_at }
import ./chain { are_inseparable }
import ./directory { Directory, bucket_is_whole }
import ./linking { are_apart, chain_for }
import ./page { Item, PageId, Store, bytes_at, total_footprint }
import ./prefix { Depth, Prefix }

// The entries in the page that a hash selects, and in its overflow pages.
pub spec fn items_for(directory: Directory, catalog: Catalog, store: Store, hash: u32) -> [Item] {
  items_at(store, chain_for(directory, catalog, hash))
}

// How many times an entry is in the chain that its own hash selects.
pub spec fn filed_count(directory: Directory, catalog: Catalog, store: Store, item: Item) -> Int {
  items_for(directory, catalog, store, item.hash).count_of(item)
}

// No entry is in the chain of another bucket than its own.
pub spec fn is_filed(directory: Directory, catalog: Catalog, store: Store) -> Bool {
  every hash: u32 {
    are_within(items_for(directory, catalog, store, hash), directory.bucket_of(hash))
  }
}

// The store has the current page for each id in use, and each entry there is in its own chain.
pub spec fn is_backed_by(
  directory: Directory,
  catalog: Catalog,
  store: Store,
  page_size: Int,
) -> Bool {
  catalog.matches(store, page_size) and is_filed(directory, catalog, store)
}

pub spec fn are_within(items: [Item], bucket: Prefix) -> Bool {
  every item: Item { items.count_of(item) == 0 or bucket.covers(item.hash) }
}

// `part` has just those of the entries that the prefix covers.
pub spec fn is_share(part: [Item], items: [Item], bucket: Prefix) -> Bool {
  every item: Item {
    part.count_of(item) == if bucket.covers(item.hash) { items.count_of(item) } else { 0 }
  }
}
