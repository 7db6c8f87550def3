// Lemmas about a commit.

part of loosepages

proof fn commit_rearranges(
  earlier: PagedMap,
  placed: Directory,
  map: PagedMap,
  drafts: [Draft],
  before: Store,
  after: Store,
  entries: Entries,
  depth_limit: Depth,
) {
  spec size = map.options.page_size

  require map.options == earlier.options, map.secret == earlier.secret
  require earlier.would_hold(drafts, before, entries)
  require every draft in drafts {
    draft.chain.page_size == size and earlier.directory.is_aligned(draft.bucket)
  }

  require linking.is_backed_by(placed, map.catalog, after, size, map.secret)
  require placing.holds_drafts(
    placed, map.catalog, after, earlier.directory, earlier.catalog, before, drafts, depth_limit,
  )
  require placing.is_same_outside(placed, earlier.directory, drafts)
  require placing.has_grown_for_a_bucket(placed, earlier.directory, depth_limit)
  require map.directory.has_merged_empty(placed), map.depth() <= placed.depth
  require every hash: u32 {
    placed.bucket_of(hash).depth <= earlier.depth() or map.directory.is_same_at(hash, placed)
  }

  claim map.is_backed_by(after) and are_just(map.directory, map.catalog, map.secret, after, entries)
  claim map.has_rearranged_up_to(depth_limit, after, earlier, before)

  linking.merging_keeps_entries(placed, map.directory, map.catalog)
  prove every item: Item {
    filed_count(placed, map.catalog, after, item) == one_if(is_entry(item, map.secret, entries))
  }

  prove every draft in drafts {
    every item: Item {
      draft.chain.items().count_of(item) <= map.count_of(after, item)
    }
  }

  prove every hash: u32, depth: Depth {
    if earlier.directory.bucket_of(hash).depth < depth <= placed.bucket_of(hash).depth {
      linking.is_too_full(map.directory, map.catalog, after, Prefix.of_hash(hash, depth - 1), size)
    }
  } by {
    placing.drafts_split_only_full(
      map.directory, placed, map.catalog, after, earlier.directory, earlier.catalog, before, drafts,
      size, depth_limit, hash, depth,
    )
  }

  prove map.has_split_only_full(after, earlier) by {
    prove every hash: u32 {
      if map.directory.bucket_of(hash).depth > earlier.directory.bucket_of(hash).depth {
        linking.is_too_full(
          map.directory,
          map.catalog,
          after,
          map.directory.bucket_of(hash).parent(),
          size,
        )
      }
    } by {
      spec bucket = map.directory.bucket_of(hash)
      prove bucket.parent() == Prefix.of_hash(hash, bucket.depth - 1)
    }
  }

  prove every depth: Depth {
    if depth <= depth_limit { map.has_refitted(depth, after, earlier, before) }
  } by {
    placing.drafts_are_refitted(
      map.directory, placed, map.catalog, after, earlier.directory, earlier.catalog, before, drafts,
      size, depth_limit, depth,
    )
  }
}

proof fn damage_is_confined(earlier: PagedMap, map: PagedMap, drafts: [Draft]) {
  spec fetched = drafts.flat_map(draft => draft.fetched)

  require linking.keeps_ranges(
    map.directory, map.catalog, earlier.directory, earlier.catalog, fetched,
  )

  claim every store: Store {
    if every draft in drafts { earlier.accepts_each(store, draft.fetched) } {
      map.confines_damage(store, earlier)
    }
  } by {
    prove earlier.accepts_each(store, fetched)
  }
}
