// Lemmas about batches.

part of loosepages

proof fn page_has_held_values(map: PagedMap, id: PageId) {
  require map.catalog.has(id)
  claim every store: Store, entries: Entries {
    if map.holds(store, entries) {
      every item in items_in(bytes_at(store, id)) { entries.get(item.key) == item.value }
    }
  } by {
    prove every item in items_in(bytes_at(store, id)) { entries.get(item.key) == item.value } by {
      page_has_own_entries(map, store, entries, id, item)
    }
  }
}

proof fn chain_has_held_keys(map: PagedMap, bucket: Prefix) {
  spec ids = chain_for(map.directory, map.catalog, u32(bucket.start()))
  claim every store: Store, entries: Entries, key: List<u8> {
    if map.holds(store, entries) and map.bucket_for(key) == bucket and entries.has(key) {
      any item in items_at(store, ids) { item.key == key }
    }
  } by {
    directory.bucket_is_whole(map.directory, keyed_hash(map.secret, key))
    prove ids == map.chain_of(key)
    chain_has_value(map, store, entries, key, none)
  }
}

proof fn groups_have_chains(map: PagedMap, groups: [Group]) {
  require every group in groups {
    every key in group.1 { map.bucket_for(key) == group.0 }
  }

  claim every group in groups {
    every key in group.1 { map.chain_of(key) == map.chain_in(group.0) }
  } by {
    directory.bucket_is_whole(map.directory, keyed_hash(map.secret, key))
  }
}

proof fn chains_differ(map: PagedMap, groups: [Group], at: Int) {
  require 0 <= at < groups.size, groups.all_distinct(group => group.0)
  require every group in groups { group.1.size > 0 and map.bucket_for(group.1[0]) == group.0 }
  claim every done in groups[..at] {
    every id in map.chain_in(groups[at].0) { not map.chain_in(done.0).has(id) }
  }

  prove every group in groups { map.directory.bucket_of(u32(group.0.start())) == group.0 } by {
    directory.bucket_is_whole(map.directory, keyed_hash(map.secret, group.1[0]))
    prove group.0.start() < group.0.end()
  }
}

proof fn ancestors_are_shared(hash: u32) {
  claim every other: u32, more: Depth, fewer: Depth {
    if fewer <= more and Prefix.of_hash(hash, more).covers(other) {
      Prefix.of_hash(other, fewer) == Prefix.of_hash(hash, fewer)
    }
  } by {
    prefix.agree_in_fewer(hash, other, more, fewer)
  }
}

proof fn widest_are_apart(map: PagedMap, merges: Set<Prefix>) {
  require every merge in merges { map.directory.is_aligned(merge) }
  claim every a: Prefix, b: Prefix, hash: u32 {
    if map.is_widest(a, merges) and map.is_widest(b, merges) and a.covers(hash) and b.covers(hash) {
      a == b
    }
  }
}

proof fn groups_are_apart(map: PagedMap, merges: Set<Prefix>, groups: [(Prefix, List<Edit>)]) {
  require every merge in merges { map.directory.is_aligned(merge) }
  require groups.all_distinct(group => group.0),
    every group in groups { map.is_widest(group.0, merges) }
  claim every hash: u32 { groups.count(group => group.0.covers(hash)) <= 1 }

  widest_are_apart(map, merges)
}

proof fn one_more_chain(map: PagedMap, start: u32, region: Prefix, ids: [PageId]) {
  require region.start() <= start < region.end()

  spec bucket = map.directory.bucket_of(start)
  claim start < bucket.end()
  claim if map.directory.is_aligned(region) and map.has_pages_up_to(start, region, ids) {
    map.has_pages_up_to(bucket.end(), region, ids + map.chain_in(bucket))
  } by {
    directory.bucket_is_whole(map.directory, start)
    prove bucket.start() <= start < bucket.end() and region.covers(start)
    prefix.nest(region, bucket, start)
    prove region.covers(u32(bucket.start())) and region.covers(u32(bucket.end() - 1))
    prove bucket.start() == start and bucket.end() <= region.end()
    prove every hash: u32 {
      if start <= hash < bucket.end() {
        map.directory.bucket_of(hash) == bucket
          and chain_for(map.directory, map.catalog, hash) == map.chain_in(bucket)
      }
    }

    prove every id in map.chain_in(bucket) { not ids.has(id) }
    prove every store: Store, item: Item {
      if map.is_backed_by(store) {
        items_at(store, map.chain_in(bucket)).count_of(item)
          == if bucket.covers(item.hash) { map.count_of(store, item) } else { 0 }
      }
    }
  }
}

proof fn edits_follow_steps(
  map: PagedMap,
  steps: [BatchStep],
  found: Found,
  values: Map<[u8], [u8]?>,
  edits: [Edit],
) {
  require every key, value in values {
    any step in steps { step.key == key and step.value == value }
  }

  require every step in steps { step.fits(map.max_entry_size()) }
  require every one in edits { map.is_edit_in(one, values) }
  require every key: List<u8> {
    edit_count(edits, key) == one_if(values.get(key) is some(value) and value != found.get(key))
  }

  claim every one in edits { map.has_room_for(one) }
  claim every entries: Entries, later: Entries {
    if has_found(found, steps, entries) and overlay(values, entries, later) {
      are_edits(edits, entries, later)
    }
  }
}

proof fn planned_pages_are_in_use(map: PagedMap, edits: [Edit], regions: [Region]) {
  require every region in regions { map.is_planned(region, edits) }
  claim every id in regions.flat_map(region => region.ids) { map.catalog.has(id) }

  prove every region in regions {
    every id in region.ids { map.catalog.has(id) }
  } by {
    prove is_under(map.directory, map.catalog, region.prefix, id)
  }
}

proof fn edits_are_drafted(
  map: PagedMap,
  edits: [Edit],
  regions: [Region],
  drafts: [Draft],
  opened: Opened,
) {
  require every one in edits { one.hash == keyed_hash(map.secret, one.key) }
  require map.are_planned(regions, edits), map.are_drafts_of(drafts, regions, opened)

  claim placing.can_replace(map.directory, map.catalog, drafts, map.options.page_size)
  claim every store: Store, entries: Entries, later: Entries {
    if map.holds(store, entries) and are_in(opened, store) and are_edits(edits, entries, later) {
      map.would_hold(drafts, store, later)
    }
  } by {
    prove every at, draft in drafts { map.has_share(draft, store, later) } by {
      draft_has_share(map, edits, regions[at], draft, opened, store, entries, later)
    }

    prove every item: Item {
      if placing.drafted(drafts, item.hash) == 0 {
        map.count_of(store, item) == one_if(is_entry(item, map.secret, later))
      }
    } by {
      prove every one in edits { one.hash != item.hash }
      prove map.count_of(store, item) == one_if(is_entry(item, map.secret, entries))
    }
  }

  prove every hash: u32 {
    placing.drafted(drafts, hash) == regions.count(region => region.prefix.covers(hash))
  }
}

proof fn draft_has_share(
  map: PagedMap,
  edits: [Edit],
  region: Region,
  draft: Draft,
  opened: Opened,
  store: Store,
  entries: Entries,
  later: Entries,
) {
  require every one in edits { one.hash == keyed_hash(map.secret, one.key) }
  require map.is_planned(region, edits), map.is_draft_of(draft, region, opened)
  require map.holds(store, entries), are_in(opened, store), are_edits(edits, entries, later)
  claim map.has_share(draft, store, later)

  prove every item: Item {
    draft.chain.items().count_of(item)
      == one_if(draft.bucket.covers(item.hash) and is_entry(item, map.secret, later))
  } by {
    prove region.edits.count(one => one.puts(item))
      == if is_entry(item, map.secret, later) { edit_count(region.edits, item.key) } else { 0 }
  }
}

proof fn drafted_pages_are_accepted(
  map: PagedMap,
  regions: [Region],
  drafts: [Draft],
  opened: Opened,
) {
  require map.are_drafts_of(drafts, regions, opened)
  require every region in regions {
    every id in region.ids { opened.has(id) }
  }

  claim every store: Store {
    if map.has_accepted(opened, store) {
      every draft in drafts { map.accepts_each(store, draft.fetched) }
    }
  }
}

proof fn batch_regroups(earlier: PagedMap, map: PagedMap, depth_limit: Depth) {
  require map.options == earlier.options
  require every depth: Depth { depth <= depth_limit or not map.options.always_afford(depth) }
  claim every before: Store, after: Store {
    if map.has_rearranged_up_to(depth_limit, after, earlier, before) {
      map.has_regrouped(after, earlier, before)
    }
  } by {
    prove every depth: Depth {
      if map.options.always_afford(depth) and earlier.spills_only_at(before, depth) {
        map.spills_only_at(after, depth)
      }
    } by {
      // The batch's limit is at least any depth that's always affordable.
      refitting_keeps_spills_rare(earlier, before, map, after, depth_limit, depth)
    }
  }
}
