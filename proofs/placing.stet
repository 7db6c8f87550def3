// Lemmas about the steps of a commit.

part of placing

proof fn shares_nest(placements: [Placement], bucket: Prefix, part: [Item], items: [Item]) {
  require every hash: u32 { covering(placements, hash) == one_if(bucket.covers(hash)) }
  claim if is_share(part, items, bucket) and are_shares(placements, part) {
    are_shares(placements, items)
  }
}

proof fn kept_pages_stay(placements: [Placement], before: Store, after: Store) {
  require all_from(placements, before)
  require every id: PageId {
    kept_in(placements, id) == 0 or bytes_at(after, id) == bytes_at(before, id)
  }

  claim all_from(placements, after)
}

// Dividing entries among a prefix's placements puts each in its own chain, and moves no other.
proof fn placing_files_entries(
  was: Directory,
  earlier: Catalog,
  directory: Directory,
  catalog: Catalog,
  bucket: Prefix,
  placements: [Placement],
  writes: [Write],
  items: [Item],
  before: Store,
  after: Store,
) {
  require filing.is_filed(was, earlier, before)
  require has_filled(directory, catalog, placements, writes), has_writes(after, writes)
  require all_from(placements, after), are_shares(placements, items)
  require every hash: u32 { covering(placements, hash) == one_if(bucket.covers(hash)) }
  require every placement in placements {
    every hash: u32 {
      not placement.bucket.covers(hash) or directory.bucket_of(hash) == placement.bucket
    }
  }

  require every hash: u32 {
    bucket.covers(hash)
      or directory.bucket_of(hash) == was.bucket_of(hash)
        and chain_for(directory, catalog, hash) == chain_for(was, earlier, hash)
        and every id in chain_for(was, earlier, hash) {
          bytes_at(after, id) == bytes_at(before, id)
        }
  }

  claim filing.is_filed(directory, catalog, after)
  claim every hash: u32 {
    if bucket.covers(hash) {
      is_share(items_for(directory, catalog, after, hash), items, directory.bucket_of(hash))
    } else {
      items_for(directory, catalog, after, hash) == items_for(was, earlier, before, hash)
    }
  }

  prove every hash: u32 {
    if not bucket.covers(hash) {
      items_for(directory, catalog, after, hash) == items_for(was, earlier, before, hash)
    }
  } by {
    filing.same_pages_have_same_items(before, after, chain_for(was, earlier, hash))
  }

  prove every hash: u32 {
    if bucket.covers(hash) {
      is_share(items_for(directory, catalog, after, hash), items, directory.bucket_of(hash))
    }
  } by {
    prove any placement in placements { placement.bucket.covers(hash) }
  }
}

// Once its pages are released, a bucket has left the directory, and its placements can be made.
proof fn bucket_is_vacated(
  was: Directory,
  earlier: Catalog,
  directory: Directory,
  catalog: Catalog,
  draft: Draft,
  placements: [Placement],
  freed: [PageId],
) {
  require is_sound(was, earlier), are_all_under(was, earlier, draft.bucket, draft.fetched)
  require directory.is_same_outside(draft.bucket, was),
    divide(directory, draft.bucket, placements, draft.chain.page_size)
  require every id: PageId { kept_in(placements, id) <= draft.fetched.count_of(id) }
  require has_released(catalog, earlier, draft.fetched, placements, freed)
  claim can_place(directory, catalog, placements, draft.chain.page_size)
  claim every hash: u32 {
    draft.bucket.covers(hash)
      or chain_for(directory, catalog, hash) == chain_for(was, earlier, hash)
  }

  prove every hash: u32 {
    if draft.bucket.covers(hash) { directory.page_for(hash) is none }
  } by {
    prove any placement in placements { placement.bucket.covers(hash) }
  }

  linking.stay_inside(was, earlier, draft.bucket)
  linking.chains_survive(was, earlier, directory, catalog)
  linking.bucket_is_loose(was, earlier, directory, catalog, draft.bucket)
}

proof fn changes_add_up(
  earlier: Catalog,
  released: Catalog,
  catalog: Catalog,
  fetched: [PageId],
  placements: [Placement],
  freed: [PageId],
  writes: [Write],
  discards: [PageId],
  size: Int,
) {
  require has_released(released, earlier, fetched, placements, freed),
    catalog.has_added(released, writes, [], size)
  require discards == freed.filter(id => not catalog.has(id))
  require every id in fetched { earlier.has(id) }
  claim catalog.has_changed(earlier, writes, discards, size)
  claim every id: PageId {
    not released.has(id) or write_count(writes, id) + discards.count_of(id) == 0
  }
}

proof fn replacing_refiles(
  was: Directory,
  earlier: Catalog,
  released: Catalog,
  directory: Directory,
  catalog: Catalog,
  draft: Draft,
  placements: [Placement],
  writes: [Write],
  discards: [PageId],
  depth_limit: Depth,
) {
  spec size = draft.chain.page_size

  require catalog.has_added(released, writes, [], size),
    has_filled(directory, catalog, placements, writes)
  require are_made_from(placements, draft.bucket, draft.chain)
  require not are_within(draft.chain.items(), draft.bucket)
    or are_cut_to_fit(placements, draft.bucket, draft.chain.items(), depth_limit)
  require every placement in placements { placement.chain.page_size == size }
  require every hash: u32 {
    covering(placements, hash) == one_if(draft.bucket.covers(hash))
  }

  require every placement in placements {
    every hash: u32 {
      not placement.bucket.covers(hash) or directory.bucket_of(hash) == placement.bucket
    }
  }

  require every id: PageId {
    if released.has(id) {
      released.is_same_at(id, earlier) and write_count(writes, id) + discards.count_of(id) == 0
    } else {
      kept_in(placements, id) == 0
    }
  }

  require every hash: u32 {
    draft.bucket.covers(hash)
      or directory.bucket_of(hash) == was.bucket_of(hash)
        and chain_for(directory, catalog, hash) == chain_for(was, earlier, hash)
        and chain_for(was, earlier, hash) == released.chain_at(was.page_for(hash))
  }

  claim has_refiled(directory, catalog, was, earlier, draft, writes, discards, depth_limit)

  prove every before: Store, after: Store {
    if is_backed_by(was, earlier, before, size)
        and draft.is_from(before)
        and lead(writes, discards, before, after) {
      is_backed_by(directory, catalog, after, size)
        and holds_draft(directory, catalog, after, was, earlier, before, draft, depth_limit)
    }
  } by {
    prove every id: PageId {
      not released.has(id) or bytes_at(after, id) == bytes_at(before, id)
    }

    prove released.matches(after, size)
    kept_pages_stay(placements, before, after)
    prove every hash: u32 {
      if draft.bucket.covers(hash) {
        is_fitted(directory, catalog, after, hash, size, depth_limit)
          and is_needed(directory.bucket_of(hash), draft.bucket, draft.chain.items(), size)
      }
    } by {
      prove any placement in placements { placement.bucket.covers(hash) }
    }

    placing_files_entries(
      was,
      earlier,
      directory,
      catalog,
      draft.bucket,
      placements,
      writes,
      draft.chain.items(),
      before,
      after,
    )
  }
}

pub proof fn draft_is_refitted(
  directory: Directory,
  placed: Directory,
  catalog: Catalog,
  after: Store,
  was: Directory,
  earlier: Catalog,
  before: Store,
  draft: Draft,
  depth_limit: Depth,
  depth: Depth,
) {
  require holds_draft(placed, catalog, after, was, earlier, before, draft, depth_limit)
  require directory.has_merged_empty(placed), depth <= depth_limit
  claim filing.has_refitted(
    directory, catalog, after, was, earlier, before, draft.chain.page_size, depth,
  )

  prove every hash: u32 {
    if draft.bucket.covers(hash) {
      is_fitted(placed, catalog, after, hash, draft.chain.page_size, depth)
    }
  } by {
    filing.inseparable_in_fewer(items_for(placed, catalog, after, hash), depth_limit, depth)
  }

  prove every hash: u32 {
    is_fitted(directory, catalog, after, hash, draft.chain.page_size, depth) or any other: u32 {
      chain_for(directory, catalog, hash) == chain_for(was, earlier, other)
        and items_for(directory, catalog, after, hash) == items_for(was, earlier, before, other)
    }
  } by {
    linking.chain_is_inherited(placed, directory, hash)
  }
}

pub proof fn draft_split_only_full(
  directory: Directory,
  placed: Directory,
  catalog: Catalog,
  after: Store,
  was: Directory,
  earlier: Catalog,
  before: Store,
  draft: Draft,
  depth_limit: Depth,
) {
  spec size = draft.chain.page_size

  require holds_draft(placed, catalog, after, was, earlier, before, draft, depth_limit),
    draft.is_from(before)
  require was.is_aligned(draft.bucket), placed.is_same_outside(draft.bucket, was)
  require has_grown_for_a_bucket(placed, was, depth_limit)
  require directory.has_merged_empty(placed), directory.depth <= placed.depth
  require directory.is_like(placed) or placed.is_bucket(draft.bucket)

  claim filing.has_split_only_full(directory, catalog, after, was, size)

  if placed.is_bucket(draft.bucket) {
    prove every hash: u32 { placed.bucket_of(hash).depth <= was.bucket_of(hash).depth }
  } else {
    prove every item: Item {
      draft.chain.items().count_of(item) <= filing.filed_count(directory, catalog, after, item)
    }

    prove every hash: u32 {
      if directory.bucket_of(hash).depth > was.bucket_of(hash).depth {
        filing.is_too_full(directory, catalog, after, directory.bucket_of(hash).parent(), size)
      }
    } by {
      prove overflow(draft.chain.items(), directory.bucket_of(hash).parent(), size)
    }
  }
}

// What holds of a half's placements also holds of them as parts of the whole bucket.
proof fn half_nests(
  placements: [Placement],
  half: Prefix,
  part: Chain,
  bucket: Prefix,
  chain: Chain,
  depth_limit: Depth,
) {
  require bucket.depth < prefix.hash_bits,
    chain.pages.size > 1,
    half.depth > 0,
    half.parent() == bucket
  require part.items() == chain.items().filter(item => bucket.halves().0.covers(item.hash))
      and half == bucket.halves().0
    or part.items() == chain.items().filter(item => not bucket.halves().0.covers(item.hash))
      and half == bucket.halves().1
  require every hash: u32 { covering(placements, hash) == one_if(half.covers(hash)) }
  require every placement in placements { placement.chain.page_size == chain.page_size }
  require not are_within(part.items(), half)
    or are_shares(placements, part.items())
      and are_cut_to_fit(placements, half, part.items(), depth_limit)
  claim if are_within(chain.items(), bucket) {
    are_shares(placements, chain.items())
      and are_cut_to_fit(placements, bucket, chain.items(), depth_limit)
  } by {
    spills_only_if_full(chain)
    shares_nest(placements, half, part.items(), chain.items())

    // The split was needed, since the whole chain is too full for a page.
    filing.bucket_overflows(filing.Items { list: chain.items() }, bucket, chain.page_size)
  }
}

proof fn deepest_is_a_bucket(directory: Directory, placements: [Placement]) {
  require every placement in placements { directory.is_empty_bucket(placement.bucket) }
  claim if any placement in placements { placement.bucket.depth == directory.depth } {
    any hash: u32 { directory.bucket_of(hash).depth == directory.depth }
  }

  if placements.first_where(placement => placement.bucket.depth == directory.depth) is some(found) {
    prove found.bucket.start() < found.bucket.end()
    prove directory.bucket_of(u32(found.bucket.start())) == found.bucket
  }
}
