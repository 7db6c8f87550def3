// The claims about the drafts of a commit are written in terms of these definitions.

part of placing

// Each page that needn't be written is one of those that were fetched.
pub spec fn Draft.keeps_only_fetched(self) -> Bool {
  every id: PageId { kept_count(@chain.pages, id) <= @fetched.count_of(id) }
}

// The draft's entries are inside its bucket, and the store has the pages that needn't be written.
pub spec fn Draft.is_from(self, store: Store) -> Bool {
  are_within(@chain.items(), @bucket) and are_from(@chain.pages, store)
}

// How many of the drafts cover a hash.
pub spec fn drafted(drafts: [Draft], hash: u32) -> Int {
  drafts.count(draft => draft.bucket.covers(hash))
}

// The drafts are apart, and each was made from just the pages under its prefix.
pub spec fn can_replace(
  directory: Directory,
  catalog: Catalog,
  drafts: [Draft],
  page_size: Int,
) -> Bool {
  (every hash: u32 { drafted(drafts, hash) <= 1 }) and every draft in drafts {
    draft.chain.page_size == page_size
      and draft.keeps_only_fetched()
      and are_all_under(directory, catalog, draft.bucket, draft.fetched)
  }
}

pub spec fn is_same_outside(directory: Directory, was: Directory, drafts: [Draft]) -> Bool {
  every hash: u32 { drafted(drafts, hash) > 0 or directory.is_same_at(hash, was) }
}

// A chain of these pages and entries has its share of the draft, and was only split off from one
// that was too full.
pub spec fn is_part_of(
  bucket: Prefix,
  page_count: Int,
  items: [Item],
  draft: Draft,
  depth_limit: Depth,
) -> Bool {
  is_share(items, draft.chain.items(), bucket)
    and are_fitted(page_count, items, draft.chain.page_size, depth_limit)
    and is_needed(bucket, draft.bucket, draft.chain.items(), draft.chain.page_size)
}

// Each chain under a draft's prefix is a part of that draft. The other chains are as they were.
pub spec fn holds_drafts(
  directory: Directory,
  catalog: Catalog,
  after: Store,
  was: Directory,
  earlier: Catalog,
  before: Store,
  drafts: [Draft],
  depth_limit: Depth,
) -> Bool {
  every hash: u32 {
    if drafted(drafts, hash) > 0 {
      any draft in drafts {
        draft.bucket.covers(hash)
          and is_part_of(
            directory.bucket_of(hash),
            chain_for(directory, catalog, hash).size,
            items_for(directory, catalog, after, hash),
            draft,
            depth_limit,
          )
      }
    } else {
      items_for(directory, catalog, after, hash) == items_for(was, earlier, before, hash)
        and chain_for(directory, catalog, hash) == chain_for(was, earlier, hash)
    }
  }
}

// The placements have empty buckets, and the directory has only changed to make those.
spec fn has_split_for(
  directory: Directory,
  was: Directory,
  drafts: [Draft],
  placements: [Placement],
  depth_limit: Depth,
) -> Bool {
  was.depth <= directory.depth <= max(was.depth, depth_limit)
    and is_same_outside(directory, was, drafts)
    and (every placement in placements { directory.is_empty_bucket(placement.bucket) })
    and (directory.depth == was.depth
      or any placement in placements { placement.bucket.depth == directory.depth })
}

spec fn Placement.is_cut_from(self, draft: Draft, depth_limit: Depth) -> Bool {
  @chain.page_size == draft.chain.page_size
    and (every hash: u32 { draft.bucket.covers(hash) or not @bucket.covers(hash) })
    and every store: Store {
      if draft.is_from(store) {
        are_from(@chain.pages, store)
          and is_part_of(@bucket, @chain.pages.size, @chain.items(), draft, depth_limit)
      }
    }
}

// The placements make up the drafts' prefixes between them, and keep no page that those didn't.
spec fn are_cut_from(placements: [Placement], drafts: [Draft], depth_limit: Depth) -> Bool {
  (every hash: u32 { covering(placements, hash) == drafted(drafts, hash) })
    and (every id: PageId {
      kept_in(placements, id) <= drafts.sum(draft => kept_count(draft.chain.pages, id))
    })
    and every placement in placements {
      any draft in drafts { placement.is_cut_from(draft, depth_limit) }
    }
}

// These are the pages of the chains that the drafts cover, once each.
spec fn are_their_pages(
  directory: Directory,
  catalog: Catalog,
  drafts: [Draft],
  ids: [PageId],
) -> Bool {
  (every id: PageId {
    drafts.sum(draft => kept_count(draft.chain.pages, id))
      <= ids.count_of(id)
      <= one_if(catalog.has(id))
  })
    and every hash: u32, id: PageId {
      if chain_for(directory, catalog, hash).has(id) { ids.count_of(id) == drafted(drafts, hash) }
    }
}
