// Lemmas about the entries that a map holds.

part of loosepages

// An entry in a page that's in use is one of the map's, and the page is in its key's chain.
internal proof fn page_has_own_entries(
  map: PagedMap,
  store: Store,
  entries: Entries,
  id: PageId,
  item: Item,
) {
  require map.holds(store, entries), map.catalog.has(id), items_in(bytes_at(store, id)).has(item)
  claim is_entry(item, map.secret, entries) and map.chain_of(item.key).has(id)

  prove every hash: u32 {
    if chain_for(map.directory, map.catalog, hash).has(id) {
      is_entry(item, map.secret, entries) and map.chain_of(item.key).has(id)
    }
  } by {
    prove items_for(map.directory, map.catalog, store, hash).count_of(item) > 0
    directory.bucket_is_whole(map.directory, hash)
    prove map.count_of(store, item) > 0
  }
}

internal proof fn held_pages_are_accepted(map: PagedMap) {
  claim every store: Store, entries: Entries {
    if map.holds(store, entries) { map.accepts_all(store) }
  } by {
    prove every id: PageId {
      if map.catalog.has(id) { map.accepts(id, bytes_at(store, id)) }
    } by {
      page_has_own_entries(map, store, entries, id, items_in(bytes_at(store, id))[0])
    }
  }
}

// A key's chain has its value, and no other.
proof fn chain_has_held_value(map: PagedMap, key: [u8]) {
  spec hash = keyed_hash(map.secret, key)
  claim every store: Store, entries: Entries {
    if map.holds(store, entries) {
      every value: List<u8>? {
        is_value_in(items_at(store, map.chain_of(key)), hash, key, value)
          == (value == entries.get(key))
      }
    }
  } by {
    prove every value: List<u8>? {
      is_value_in(items_at(store, map.chain_of(key)), hash, key, value)
        == (value == entries.get(key))
    } by {
      chain_has_value(map, store, entries, key, value)
    }
  }
}

proof fn chain_has_value(
  map: PagedMap,
  store: Store,
  entries: Entries,
  key: [u8],
  value: List<u8>?,
) {
  require map.holds(store, entries)

  spec hash = keyed_hash(map.secret, key)
  spec items = items_at(store, map.chain_of(key))
  claim is_value_in(items, hash, key, value) == (value == entries.get(key))

  prove every item: Item {
    if item.has_key(hash, key) { items.has(item) == (entries.get(key) == item.value) }
  } by {
    prove map.count_of(store, item) == items.count_of(item)
  }

  prove if entries.get(key) is some(held) { items.has(Item { hash, key, value: held }) }
}

// A map only depends on the pages that are in use.
internal proof fn pages_are_enough(map: PagedMap) {
  claim every before: Store, after: Store, entries: Entries {
    if map.holds(before, entries) and map.reads_alike(before, after) { map.holds(after, entries) }
  } by {
    chains_read_alike(map, before, after)
  }

  claim every before: Store, after: Store, depth: Depth {
    if map.spills_only_at(before, depth) and map.reads_alike(before, after) {
      map.spills_only_at(after, depth)
    }
  } by {
    chains_read_alike(map, before, after)
  }
}

proof fn chains_read_alike(map: PagedMap, before: Store, after: Store) {
  require map.reads_alike(before, after)
  claim every hash: u32 {
    items_for(map.directory, map.catalog, after, hash)
      == items_for(map.directory, map.catalog, before, hash)
  } by {
    linking.same_pages_have_same_items(before, after, chain_for(map.directory, map.catalog, hash))
  }
}

// Replacing a key's entry in the draft of its chain replaces it among all the map's entries.
proof fn edit_is_drafted(
  map: PagedMap,
  loaded: Draft,
  draft: Draft,
  key: [u8],
  previous: List<u8>?,
  value: List<u8>?,
) {
  spec hash = keyed_hash(map.secret, key)

  require key.size <= Size.max_items(), (value?.size else 0) <= Size.max_items()
  require loaded.bucket == map.directory.bucket_of(hash), draft.bucket == loaded.bucket
  require is_value_in(loaded.chain.items(), hash, key, previous)
  require chain.keeps_only(draft.chain.pages, loaded.chain.pages)
  require every item: Item {
    draft.chain.items().count_of(item) + one_if(item.has_key(hash, key) and previous == item.value)
      == loaded.chain.items().count_of(item)
        + one_if(item.has_key(hash, key) and value == item.value)
  }

  claim every store: Store, entries: Entries {
    if map.holds(store, entries) and map.has_loaded(loaded, store, hash) {
      previous == entries.get(key) and map.would_hold([draft], store, changed(entries, key, value))
    }
  } by {
    chain_has_held_value(map, key)
    linking.chain_has_its_bucket(map.directory, map.catalog, store, hash)
    prove previous == entries.get(key)
  }
}

proof fn siblings_join(map: PagedMap, bucket: Prefix, ids: [PageId]) {
  require map.are_all_under(bucket, ids), bucket.depth > 0
  require map.directory.is_bucket(bucket.sibling()), map.directory.is_aligned(bucket.parent())

  spec added = chain_for(map.directory, map.catalog, u32(bucket.sibling().start()))
  claim map.are_all_under(bucket.parent(), ids + added)

  linking.stay_inside(map.directory, map.catalog, bucket)
  prove every id: PageId {
    added.has(id) == is_under(map.directory, map.catalog, bucket.sibling(), id)
  }

  prove every id: PageId {
    is_under(map.directory, map.catalog, bucket.parent(), id)
      == (is_under(map.directory, map.catalog, bucket, id) or added.has(id))
  }
}

proof fn sibling_widens(map: PagedMap, inner: Prefix, bucket: Prefix, ids: [PageId]) {
  require map.widens(inner, bucket, ids),
    bucket.depth > 0,
    map.directory.is_bucket(bucket.sibling())

  spec hash = u32(bucket.sibling().start())
  spec added = chain_for(map.directory, map.catalog, hash)
  claim map.widens(inner, bucket.parent(), ids + added)

  prove map.directory.bucket_of(hash) == bucket.sibling()
  prove every store: Store, item: Item {
    if map.is_backed_by(store) {
      items_at(store, added).count_of(item)
        == if bucket.sibling().covers(item.hash) { map.count_of(store, item) } else { 0 }
    }
  } by {
    linking.chain_has_its_bucket(map.directory, map.catalog, store, hash)
  }
}

internal proof fn alike_maps_hold_alike(map: PagedMap, other: PagedMap) {
  require map.is_like(other)
  claim every store: Store, depth: Depth {
    map.spills_only_at(store, depth) == other.spills_only_at(store, depth)
  }

  claim every store: Store, entries: Entries {
    map.holds(store, entries) == other.holds(store, entries)
  }

  prove every hash: u32 {
    chain_for(map.directory, map.catalog, hash) == chain_for(other.directory, other.catalog, hash)
  } by {
    catalog.chain_survives(other.catalog, map.catalog, map.directory.page_for(hash))
  }
}

proof fn missing_key_changes_nothing(map: PagedMap, key: [u8]) {
  claim every store: Store, entries: Entries {
    if map.holds(store, entries) and entries.get(key) is none {
      map.holds(store, entries.without(key))
    }
  }

  claim every before: Store, after: Store {
    if map.reads_alike(before, after) { map.has_rearranged(after, map, before) }
  } by {
    chains_read_alike(map, before, after)
  }
}

// If no keys had spilled that some bits would separate, none have once the changed chains have
// been fitted at that depth or more.
proof fn refitting_keeps_spills_rare(
  earlier: PagedMap,
  before: Store,
  map: PagedMap,
  after: Store,
  fitted: Depth,
  depth: Depth,
) {
  require map.options == earlier.options, depth <= fitted
  require map.has_refitted(fitted, after, earlier, before), earlier.spills_only_at(before, depth)
  claim map.spills_only_at(after, depth)

  prove every hash: u32 {
    is_fitted(map.directory, map.catalog, after, hash, map.options.page_size, depth)
  } by {
    linking.inseparable_in_fewer(items_for(map.directory, map.catalog, after, hash), fitted, depth)
  }
}

internal proof fn spills_stay_rare(earlier: PagedMap, before: Store, map: PagedMap, after: Store) {
  require map.options == earlier.options
  claim every depth: Depth {
    if map.has_rearranged(after, earlier, before)
        and earlier.spills_only_at(before, depth)
        and map.options.always_afford(depth) {
      map.spills_only_at(after, depth)
    }
  } by {
    refitting_keeps_spills_rare(earlier, before, map, after, earlier.affordable_depth(), depth)
  }
}
