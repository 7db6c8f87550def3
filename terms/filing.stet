// The claims about which entries the caller's pages hold, and whether each is where its hash says,
// are written in terms of these definitions.

part of linking

// The entries in the page that a hash selects, and in its overflow pages.
pub spec fn items_for(directory: Directory, catalog: Catalog, store: Store, hash: u32) -> [Item] {
  items_at(store, chain_for(directory, catalog, hash))
}

// How many times an entry is in the chain that its own hash selects.
pub spec fn filed_count(directory: Directory, catalog: Catalog, store: Store, item: Item) -> Int {
  items_for(directory, catalog, store, item.hash).count_of(item)
}

// No entry is in the chain of another bucket than its own.
pub spec fn is_filed(directory: Directory, catalog: Catalog, store: Store) -> Bool {
  every hash: u32 {
    are_within(items_for(directory, catalog, store, hash), directory.bucket_of(hash))
  }
}

// The store has the current page for each id in use, and each entry there is in its own chain.
pub spec fn is_backed_by(
  directory: Directory,
  catalog: Catalog,
  store: Store,
  page_size: Int,
  secret: Secret,
) -> Bool {
  catalog.matches(store, page_size, secret) and is_filed(directory, catalog, store)
}

pub spec fn are_within(items: [Item], bucket: Prefix) -> Bool {
  every item: Item { items.count_of(item) == 0 or bucket.covers(item.hash) }
}

// `part` has just those of the entries that the prefix covers.
pub spec fn is_share(part: [Item], items: [Item], bucket: Prefix) -> Bool {
  every item: Item {
    part.count_of(item) == if bucket.covers(item.hash) { items.count_of(item) } else { 0 }
  }
}

// These entries have one page, unless they wouldn't fit in it and their hashes agree in `depth`
// bits.
pub spec fn are_fitted(page_count: Int, items: [Item], page_size: Int, depth: Depth) -> Bool {
  page_count <= 1
    or total_footprint(items) > page_size - header_size and are_inseparable(items, depth)
}

pub spec fn is_fitted(
  directory: Directory,
  catalog: Catalog,
  store: Store,
  hash: u32,
  page_size: Int,
  depth: Depth,
) -> Bool {
  are_fitted(
    chain_for(directory, catalog, hash).size,
    items_for(directory, catalog, store, hash),
    page_size,
    depth,
  )
}

// Each chain is either one that was there before, or has been fitted at this depth.
pub spec fn has_refitted(
  directory: Directory,
  catalog: Catalog,
  after: Store,
  was: Directory,
  earlier: Catalog,
  before: Store,
  page_size: Int,
  depth: Depth,
) -> Bool {
  opaque
  every hash: u32 {
    is_fitted(directory, catalog, after, hash, page_size, depth) or any other: u32 {
      chain_for(directory, catalog, hash) == chain_for(was, earlier, other)
        and items_for(directory, catalog, after, hash) == items_for(was, earlier, before, other)
    }
  }
}

pub spec data Items { list: List<Item> }

// Some of these entries are under the prefix, and wouldn't fit in one page.
pub spec fn overflow(items: [Item], bucket: Prefix, page_size: Int) -> Bool {
  any part: Items {
    total_footprint(part.list) > page_size - header_size and every item: Item {
      part.list.count_of(item) <= if bucket.covers(item.hash) { items.count_of(item) } else { 0 }
    }
  }
}

// The same, of all the entries in the store's pages.
pub spec fn is_too_full(
  directory: Directory,
  catalog: Catalog,
  store: Store,
  bucket: Prefix,
  page_size: Int,
) -> Bool {
  any part: Items {
    total_footprint(part.list) > page_size - header_size and every item: Item {
      part.list.count_of(item)
        <= if bucket.covers(item.hash) { filed_count(directory, catalog, store, item) } else { 0 }
    }
  }
}

// A hash's bucket has only become smaller if it's a half of one that's too full for a page. The
// directory has only grown if such a half uses its last bit.
pub spec fn has_split_only_full(
  directory: Directory,
  catalog: Catalog,
  store: Store,
  was: Directory,
  page_size: Int,
) -> Bool {
  opaque
  (every hash: u32 {
    directory.bucket_of(hash).depth <= was.bucket_of(hash).depth
      or is_too_full(directory, catalog, store, directory.bucket_of(hash).parent(), page_size)
  })
    and (directory.depth <= was.depth
      or any hash: u32 { directory.bucket_of(hash).depth == directory.depth })
}
