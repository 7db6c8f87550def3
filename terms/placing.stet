// The claims about a commit's steps are written in terms of these definitions.

part of placing

// If the directory has grown, it's within the limit, and some bucket uses its last bit.
pub spec fn has_grown_for_a_bucket(
  directory: Directory,
  was: Directory,
  depth_limit: Depth,
) -> Bool {
  directory.depth <= was.depth
    or directory.depth <= depth_limit
      and any hash: u32 { directory.bucket_of(hash).depth == directory.depth }
}

// A part is either the whole bucket, or a half of a prefix whose entries don't fit in a page.
pub spec fn is_needed(part: Prefix, bucket: Prefix, items: [Item], page_size: Int) -> Bool {
  part == bucket or part.depth > bucket.depth and overflow(items, part.parent(), page_size)
}

// The bucket has been split as far as it had to be, and no further.
spec fn are_cut_to_fit(
  placements: [Placement],
  bucket: Prefix,
  items: [Item],
  depth_limit: Depth,
) -> Bool {
  every placement in placements {
    are_fitted(
      placement.chain.pages.size,
      placement.chain.items(),
      placement.chain.page_size,
      depth_limit,
    ) and is_needed(placement.bucket, bucket, items, placement.chain.page_size)
  }
}

// The placements have empty buckets, which make up this prefix between them.
spec fn divide(
  directory: Directory,
  bucket: Prefix,
  placements: [Placement],
  page_size: Int,
) -> Bool {
  (every placement in placements {
    directory.is_empty_bucket(placement.bucket) and placement.chain.page_size == page_size
  }) and every hash: u32 { covering(placements, hash) == one_if(bucket.covers(hash)) }
}

// The placements have the chain's entries, and keep no page that it didn't.
spec fn are_made_from(placements: [Placement], bucket: Prefix, chain: Chain) -> Bool {
  (not are_within(chain.items(), bucket) or are_shares(placements, chain.items()))
    and (every id: PageId { kept_in(placements, id) <= kept_count(chain.pages, id) })
    and every store: Store {
      if are_from(chain.pages, store) { all_from(placements, store) }
    }
}

spec fn covering(placements: [Placement], hash: u32) -> Int {
  placements.count(placement => placement.bucket.covers(hash))
}

spec fn kept_in(placements: [Placement], id: PageId) -> Int {
  claim result >= 0

  placements.sum(placement => kept_count(placement.chain.pages, id))
}

spec fn has_released(
  catalog: Catalog,
  earlier: Catalog,
  fetched: [PageId],
  placements: [Placement],
  freed: [PageId],
) -> Bool {
  catalog.follows(earlier) and catalog.saves_as(earlier) and every id: PageId {
    if fetched.has(id) and kept_in(placements, id) == 0 {
      not catalog.has(id) and freed.count_of(id) == one_if(not earlier.is_saved(id))
    } else {
      catalog.is_same_at(id, earlier) and freed.count_of(id) == 0
    }
  }
}

// The placements have separate, empty buckets, and keep just the pages that are in no chain.
spec fn can_place(
  directory: Directory,
  catalog: Catalog,
  placements: [Placement],
  page_size: Int,
) -> Bool {
  are_apart(directory, catalog)
    and (every placement in placements {
      directory.is_empty_bucket(placement.bucket) and placement.chain.page_size == page_size
    })
    and (every hash: u32 { covering(placements, hash) <= 1 })
    and every id: PageId {
      kept_in(placements, id) == one_if(is_loose(directory, catalog, id))
    }
}

// The buckets are the same, and only those of the placements have other chains.
spec fn has_placed(
  directory: Directory,
  catalog: Catalog,
  was: Directory,
  earlier: Catalog,
  placements: [Placement],
) -> Bool {
  directory.depth == was.depth and every hash: u32 {
    directory.bucket_of(hash) == was.bucket_of(hash)
      and if covering(placements, hash) == 0 {
        directory.page_for(hash) == was.page_for(hash)
          and chain_for(directory, catalog, hash) == chain_for(was, earlier, hash)
      } else {
        true
      }
  }
}

spec fn are_shares(placements: [Placement], items: [Item]) -> Bool {
  every placement in placements { is_share(placement.chain.items(), items, placement.bucket) }
}

spec fn all_from(placements: [Placement], store: Store) -> Bool {
  every placement in placements { are_from(placement.chain.pages, store) }
}

// Once these writes are made, each placement's bucket has its pages and its entries.
spec fn has_filled(
  directory: Directory,
  catalog: Catalog,
  placements: [Placement],
  writes: [Write],
) -> Bool {
  every placement in placements {
    every hash: u32 {
      if placement.bucket.covers(hash) {
        chain_for(directory, catalog, hash).size == placement.chain.pages.size
          and every store: Store {
            if has_writes(store, writes) and are_from(placement.chain.pages, store) {
              items_for(directory, catalog, store, hash) == placement.chain.items()
            }
          }
      }
    }
  }
}
