// The claims about a map are written in terms of these definitions.

part of loosepages

// Whether these bytes are older than any page that the map will accept under the id.
pub spec fn PagedMap.is_outdated(self, id: PageId, bytes: [u8]) -> Bool {
  page.version_of(bytes) is some(version) and version < @catalog.oldest_accepted(id)
}

// Every page that was outdated for the earlier map is still outdated.
pub spec fn PagedMap.follows(self, earlier: PagedMap) -> Bool { @catalog.follows(earlier.catalog) }

// The earlier map's pages are outdated wherever these changes write or discard one.
spec fn PagedMap.has_applied(self, changes: Changes, earlier: PagedMap) -> Bool {
  (every write in changes.writes { @catalog.has_replaced(write.id, earlier.catalog) })
    and every id in changes.discards { @catalog.has_replaced(id, earlier.catalog) }
}

// Whether a save that may still be restored refers to the page that has this id.
pub spec fn PagedMap.is_saved(self, id: PageId) -> Bool { @catalog.is_saved(id) }

// How many times these changes write or discard the page.
pub spec fn Changes.count_of(self, id: PageId) -> Int {
  write_count(@writes, id) + @discards.count_of(id)
}

// These changes leave each saved page alone, and it's still saved. They name no other page twice.
spec fn PagedMap.spares_saved_pages(self, changes: Changes, earlier: PagedMap) -> Bool {
  every id: PageId {
    @is_saved(id) == earlier.is_saved(id) and changes.count_of(id) <= one_if(not @is_saved(id))
  }
}

// These changes discard just the pages that have gone out of use, and aren't kept for a save.
spec fn PagedMap.discards_unused_pages(self, changes: Changes, earlier: PagedMap) -> Bool {
  every id: PageId {
    changes.discards.has(id)
      == (earlier.catalog.has(id) and not @catalog.has(id) and not @is_saved(id))
  }
}

// It's the same map, and differs at most in which pages it keeps for a save.
pub spec fn PagedMap.is_like(self, other: PagedMap) -> Bool {
  (@options, @size, @secret, @directory)
      == (other.options, other.size, other.secret, other.directory)
    and @catalog.is_like(other.catalog)
}

pub spec fn PagedMap.is_saved_as(self, saved: [u8]) -> Bool {
  saved.size >= checksum_size and bytes.spells(saved[..saved.size - checksum_size], @saved())
}

// Applying these changes to one store gives the other. A page that's discarded may hold anything.
pub spec fn Changes.lead(self, before: Store, after: Store) -> Bool {
  catalog.lead(@writes, @discards, before, after)
}

spec fn PagedMap.is_backed_by(self, store: Store) -> Bool {
  linking.is_backed_by(@directory, @catalog, store, @options.page_size, @secret)
}

spec fn PagedMap.count_of(self, store: Store, item: Item) -> Int {
  filed_count(@directory, @catalog, store, item)
}

// The keys and values that a map ought to have.
pub type Entries = steps.Entries

// The store has the map's current pages, and those have just these entries. Each is there once, in
// the page that its hash selects or in that page's overflow chain.
pub spec fn PagedMap.holds(self, store: Store, entries: Entries) -> Bool {
  @is_backed_by(store)
    and @size == entries.size()
    and are_just(@directory, @catalog, @secret, store, entries)
}

spec fn are_just(
  directory: Directory,
  catalog: Catalog,
  secret: Secret,
  store: Store,
  entries: Entries,
) -> Bool {
  opaque
  every item: Item {
    filed_count(directory, catalog, store, item) == one_if(is_entry(item, secret, entries))
  }
}

spec fn is_entry(item: Item, secret: Secret, entries: Entries) -> Bool {
  item.hash == keyed_hash(secret, item.key) and entries.get(item.key) == item.value
}

spec fn keyed_hash(secret: Secret, key: [u8]) -> u32 {
  opaque
  u32(siphash.siphash_with_prefix_spec(secret[..], 0, key, 1, 3) >> 32)
}

// Each call of `fetch` either fails or returns the page that's in the store.
pub spec fn serves<E>(fetch: fn(PageId) -> List<u8> fails E, store: Store) -> Bool {
  every id: PageId {
    if fetch(id) returns bytes { bytes == bytes_at(store, id) }
  }
}

// The page that a key's hash selects, and then its overflow pages.
pub spec fn PagedMap.chain_of(self, key: [u8]) -> [PageId] {
  chain_for(@directory, @catalog, keyed_hash(@secret, key))
}

spec fn PagedMap.accepts(self, id: PageId, bytes: [u8]) -> Bool {
  @catalog.accepts(id, bytes, @options.page_size, @secret)
    and items_in(bytes).get(0) is some(first)
    and first.hash == keyed_hash(@secret, first.key)
}

spec fn PagedMap.accepts_each(self, store: Store, ids: [PageId]) -> Bool {
  every id in ids { @accepts(id, bytes_at(store, id)) }
}

spec fn PagedMap.accepts_all(self, store: Store) -> Bool {
  every id: PageId {
    if @catalog.has(id) { @accepts(id, bytes_at(store, id)) }
  }
}

// Each of the store's pages that the earlier map would refuse is needed by just the same keys.
spec fn PagedMap.confines_damage(self, store: Store, earlier: PagedMap) -> Bool {
  opaque
  every id: PageId, hash: u32 {
    if earlier.catalog.has(id) and not earlier.accepts(id, bytes_at(store, id)) {
      chain_for(@directory, @catalog, hash).has(id)
        == chain_for(earlier.directory, earlier.catalog, hash).has(id)
    }
  }
}

// Only pages that were too full have been split. A chain that has changed has overflow pages only
// if it's too full for one, and no split that the directory could afford would separate its keys.
pub spec fn PagedMap.has_rearranged(self, after: Store, earlier: PagedMap, before: Store) -> Bool {
  @has_split_only_full(after, earlier)
    and @has_refitted(earlier.affordable_depth(), after, earlier, before)
}

spec fn PagedMap.has_split_only_full(self, after: Store, earlier: PagedMap) -> Bool {
  linking.has_split_only_full(@directory, @catalog, after, earlier.directory, @options.page_size)
}

spec fn PagedMap.has_refitted(
  self,
  depth: Depth,
  after: Store,
  earlier: PagedMap,
  before: Store,
) -> Bool {
  linking.has_refitted(
    @directory, @catalog, after, earlier.directory, earlier.catalog, before, @options.page_size,
    depth,
  )
}

// A chain has overflow pages only if its entries wouldn't fit in one page, and their hashes agree
// in this many bits.
pub spec fn PagedMap.spills_only_at(self, store: Store, depth: Depth) -> Bool {
  every hash: u32 {
    is_fitted(@directory, @catalog, store, hash, @options.page_size, depth)
  }
}

// Whether even a map of one page can afford a directory of this depth.
pub spec fn Options.always_afford(self, depth: Depth) -> Bool {
  depth <= @max_depth and 1 << depth <= @max_slots_per_page
}

internal spec fn PagedMap.reads_alike(self, before: Store, after: Store) -> Bool {
  every id: PageId {
    if @catalog.has(id) { bytes_at(after, id) == bytes_at(before, id) }
  }
}
