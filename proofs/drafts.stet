// Lemmas about the drafts of a commit.

part of placing

proof fn drafts_have_their_pages(
  directory: Directory,
  catalog: Catalog,
  drafts: [Draft],
  page_size: Int,
) {
  require is_sound(directory, catalog), can_replace(directory, catalog, drafts, page_size)
  decreases drafts.size

  spec ids = drafts.flat_map(draft => draft.fetched)
  claim are_their_pages(directory, catalog, drafts, ids)

  if drafts.last() is some(last) {
    spec rest = drafts[..drafts.size - 1]
    prove drafts == rest + [last]
    drafts_have_their_pages(directory, catalog, rest, page_size)
    linking.stay_inside(directory, catalog, last.bucket)
    prove ids == rest.flat_map(draft => draft.fetched) + last.fetched
    prove every hash: u32, id: PageId {
      if chain_for(directory, catalog, hash).has(id) { ids.count_of(id) == drafted(drafts, hash) }
    }

    prove every id: PageId { ids.count_of(id) <= one_if(catalog.has(id)) } by {
      prove not is_loose(directory, catalog, id)
    }
  }
}

proof fn one_more_cut(
  placements: [Placement],
  drafts: [Draft],
  parts: [Placement],
  draft: Draft,
  depth_limit: Depth,
) {
  require are_cut_from(placements, drafts, depth_limit)
  require every hash: u32 { covering(parts, hash) == one_if(draft.bucket.covers(hash)) }
  require every piece in parts { piece.chain.page_size == draft.chain.page_size }
  require are_made_from(parts, draft.bucket, draft.chain)
  require not are_within(draft.chain.items(), draft.bucket)
    or are_cut_to_fit(parts, draft.bucket, draft.chain.items(), depth_limit)
  claim are_cut_from(placements + parts, drafts + [draft], depth_limit)

  prove every piece in parts { piece.is_cut_from(draft, depth_limit) }
}

proof fn one_more_split(
  was: Directory,
  earlier: Directory,
  directory: Directory,
  placements: [Placement],
  drafts: [Draft],
  parts: [Placement],
  draft: Draft,
  depth_limit: Depth,
) {
  require has_split_for(earlier, was, drafts, placements, depth_limit)
  require every hash: u32 {
    covering(placements, hash) == 0 or not draft.bucket.covers(hash)
  }

  require directory.is_same_outside(draft.bucket, earlier)
  require every piece in parts { directory.is_empty_bucket(piece.bucket) }
  require earlier.depth <= directory.depth <= max(earlier.depth, depth_limit)
  require directory.depth == earlier.depth
    or any piece in parts { piece.bucket.depth == directory.depth }
  claim has_split_for(directory, was, drafts + [draft], placements + parts, depth_limit)

  prove every placement in placements { directory.is_empty_bucket(placement.bucket) }
}

// Once their pages are released, the drafts' buckets have left the directory, and their placements
// can be made.
proof fn buckets_are_vacated(
  was: Directory,
  earlier: Catalog,
  directory: Directory,
  catalog: Catalog,
  drafts: [Draft],
  placements: [Placement],
  fetched: [PageId],
  freed: [PageId],
  size: Int,
  depth_limit: Depth,
) {
  require is_sound(was, earlier), are_their_pages(was, earlier, drafts, fetched)
  require every hash: u32 { drafted(drafts, hash) <= 1 }
  require every draft in drafts { draft.chain.page_size == size }
  require has_split_for(directory, was, drafts, placements, depth_limit)
  require are_cut_from(placements, drafts, depth_limit)
  require has_released(catalog, earlier, fetched, placements, freed)
  claim can_place(directory, catalog, placements, size)
  claim every hash: u32 {
    drafted(drafts, hash) > 0
      or chain_for(directory, catalog, hash) == chain_for(was, earlier, hash)
  }

  prove every hash: u32 {
    if drafted(drafts, hash) > 0 { directory.page_for(hash) is none }
  } by {
    prove any placement in placements { placement.bucket.covers(hash) }
  }

  linking.chains_survive(was, earlier, directory, catalog)
  prove every hash: u32 {
    chain_for(directory, catalog, hash)
      == if drafted(drafts, hash) > 0 { [] } else { chain_for(was, earlier, hash) }
  }

  prove every id: PageId {
    is_loose(directory, catalog, id) == (catalog.has(id) and fetched.has(id))
  } by {
    prove not is_loose(was, earlier, id)
    prove every hash: u32 {
      chain_for(directory, catalog, hash).has(id)
        == (drafted(drafts, hash) == 0 and chain_for(was, earlier, hash).has(id))
    }
  }
}

proof fn replacing_refiles(
  was: Directory,
  earlier: Catalog,
  released: Catalog,
  directory: Directory,
  catalog: Catalog,
  drafts: [Draft],
  placements: [Placement],
  writes: [Write],
  discards: [PageId],
  size: Int,
  secret: Secret,
  depth_limit: Depth,
) {
  require catalog.has_added(released, writes, [], size, secret),
    has_filled(directory, catalog, placements, writes)
  require are_cut_from(placements, drafts, depth_limit)
  require every placement in placements {
    every hash: u32 {
      not placement.bucket.covers(hash) or directory.bucket_of(hash) == placement.bucket
    }
  }

  require every id: PageId {
    if released.has(id) {
      released.is_same_at(id, earlier) and write_count(writes, id) + discards.count_of(id) == 0
    } else {
      kept_in(placements, id) == 0
    }
  }

  require every hash: u32 {
    drafted(drafts, hash) > 0
      or directory.bucket_of(hash) == was.bucket_of(hash)
        and chain_for(directory, catalog, hash) == chain_for(was, earlier, hash)
        and chain_for(was, earlier, hash) == released.chain_at(was.page_for(hash))
  }

  claim every before: Store, after: Store {
    if is_backed_by(was, earlier, before, size, secret)
        and (every draft in drafts { draft.is_from(before) })
        and lead(writes, discards, before, after) {
      is_backed_by(directory, catalog, after, size, secret)
        and holds_drafts(directory, catalog, after, was, earlier, before, drafts, depth_limit)
    }
  } by {
    prove every id: PageId {
      not released.has(id) or bytes_at(after, id) == bytes_at(before, id)
    }

    kept_pages_stay(placements, before, after)
    prove every hash: u32 {
      if drafted(drafts, hash) == 0 {
        items_for(directory, catalog, after, hash) == items_for(was, earlier, before, hash)
      }
    } by {
      prove every id in chain_for(was, earlier, hash) { released.has(id) }

      linking.same_pages_have_same_items(before, after, chain_for(was, earlier, hash))
    }

    placing_files_parts(directory, catalog, drafts, placements, writes, before, after, depth_limit)
    prove linking.is_filed(directory, catalog, after)
  }
}

// Each chain that a draft covers is a part of it, and has only the entries of its own bucket.
proof fn placing_files_parts(
  directory: Directory,
  catalog: Catalog,
  drafts: [Draft],
  placements: [Placement],
  writes: [Write],
  before: Store,
  after: Store,
  depth_limit: Depth,
) {
  require has_filled(directory, catalog, placements, writes), has_writes(after, writes)
  require are_cut_from(placements, drafts, depth_limit), all_from(placements, after)
  require every draft in drafts { draft.is_from(before) }
  require every placement in placements {
    every hash: u32 {
      not placement.bucket.covers(hash) or directory.bucket_of(hash) == placement.bucket
    }
  }

  claim every hash: u32 {
    if drafted(drafts, hash) > 0 {
      are_within(items_for(directory, catalog, after, hash), directory.bucket_of(hash))
        and any draft in drafts {
          draft.bucket.covers(hash)
            and is_part_of(
              directory.bucket_of(hash),
              chain_for(directory, catalog, hash).size,
              items_for(directory, catalog, after, hash),
              draft,
              depth_limit,
            )
        }
    }
  } by {
    if placements.first_where(placement => placement.bucket.covers(hash)) is some(found) {
      prove any draft in drafts { found.is_cut_from(draft, depth_limit) }
    }
  }
}

// A hash only has more bits in its bucket than it had if the prefix before the last is too full.
pub proof fn drafts_split_only_full(
  directory: Directory,
  placed: Directory,
  catalog: Catalog,
  after: Store,
  was: Directory,
  earlier: Catalog,
  before: Store,
  drafts: [Draft],
  size: Int,
  depth_limit: Depth,
  hash: u32,
  depth: Depth,
) {
  require holds_drafts(placed, catalog, after, was, earlier, before, drafts, depth_limit)
  require is_same_outside(placed, was, drafts)
  require every draft in drafts {
    draft.chain.page_size == size and was.is_aligned(draft.bucket) and every item: Item {
      draft.chain.items().count_of(item) <= linking.filed_count(directory, catalog, after, item)
    }
  }

  require was.bucket_of(hash).depth < depth <= placed.bucket_of(hash).depth
  claim linking.is_too_full(directory, catalog, after, Prefix.of_hash(hash, depth - 1), size)

  spec split = placed.bucket_of(hash).parent()
  prove any draft in drafts { overflow(draft.chain.items(), split, size) }
  prove split.covers(hash) and split.depth >= depth - 1
  prefix.nest(Prefix.of_hash(hash, depth - 1), split, hash)
}

// Each chain that a draft covers has been fitted, at the limit and so at any lesser depth.
pub proof fn drafts_are_refitted(
  directory: Directory,
  placed: Directory,
  catalog: Catalog,
  after: Store,
  was: Directory,
  earlier: Catalog,
  before: Store,
  drafts: [Draft],
  size: Int,
  depth_limit: Depth,
  depth: Depth,
) {
  require holds_drafts(placed, catalog, after, was, earlier, before, drafts, depth_limit)
  require every draft in drafts { draft.chain.page_size == size }
  require directory.has_merged_empty(placed), depth <= depth_limit
  claim linking.has_refitted(directory, catalog, after, was, earlier, before, size, depth)

  prove every hash: u32 {
    if drafted(drafts, hash) > 0 { is_fitted(placed, catalog, after, hash, size, depth) }
  } by {
    linking.inseparable_in_fewer(items_for(placed, catalog, after, hash), depth_limit, depth)
  }

  prove every hash: u32 {
    is_fitted(directory, catalog, after, hash, size, depth) or any other: u32 {
      chain_for(directory, catalog, hash) == chain_for(was, earlier, other)
        and items_for(directory, catalog, after, hash) == items_for(was, earlier, before, other)
    }
  } by {
    linking.chain_is_inherited(placed, directory, hash)
  }
}
