// The claims about a search for many keys are written in terms of these definitions.

part of loosepages

spec fn PagedMap.bucket_for(self, key: [u8]) -> Prefix {
  @directory.bucket_of(keyed_hash(@secret, key))
}

spec fn PagedMap.has_checked(self, opened: Opened) -> Bool {
  every id, checked in opened {
    checked.size() == @options.page_size and checked.stored_as == id
  }
}

spec fn PagedMap.has_accepted(self, opened: Opened, store: Store) -> Bool {
  opaque
  every id, _ in opened { @accepts(id, bytes_at(store, id)) }
}

spec fn is_unopened(id: PageId) -> Bool { not PagedMap.open(_, id, _) called }

// No page has been refused, and none that was opened has been dropped.
spec fn has_kept(opened: Opened, earlier: Opened) -> Bool {
  PagedMap.open never failed
    and (every PagedMap.open(_, id, _) returned _ { opened.has(id) })
    and every id, _ in earlier { opened.has(id) }
}

// The store has these pages' entries.
spec fn are_in(opened: Opened, store: Store) -> Bool {
  every id, checked in opened { checked.items() == items_in(bytes_at(store, id)) }
}

spec fn are_among(found: Found, entries: Entries) -> Bool {
  every key, value in found { entries.get(key) == value }
}

spec fn has_searched(
  items: [Item],
  missing: Set<[u8]>,
  found: Found,
  was_missing: Set<[u8]>,
  was_found: Found,
) -> Bool {
  (every item in items { not missing.has(item.key) })
    and (every key in missing { was_missing.has(key) })
    and (every key in was_missing { missing.has(key) or found.has(key) })
    and (every key, _ in was_found { found.has(key) })
    and every key, value in found {
      was_found.get(key) == value or any item in items { item.key == key and item.value == value }
    }
}

spec fn PagedMap.chain_in(self, bucket: Prefix) -> [PageId] {
  chain_for(@directory, @catalog, u32(bucket.start()))
}

spec fn has_found_groups(found: Found, groups: [Group], entries: Entries) -> Bool {
  are_among(found, entries) and every group in groups {
    every key in group.1 { found.has(key) or not entries.has(key) }
  }
}
