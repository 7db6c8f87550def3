// The claims about links between pages are written in terms of these definitions.

part of linking

// The page that a hash selects, and then its overflow pages.
pub spec fn chain_for(directory: Directory, catalog: Catalog, hash: u32) -> [PageId] {
  catalog.chain_at(directory.page_for(hash))
}

// Every chain ends, and no page is in those of two buckets.
pub spec fn are_apart(directory: Directory, catalog: Catalog) -> Bool {
  (every hash: u32 { catalog.starts_chain(directory.page_for(hash)) })
    and every a: u32, b: u32, id: PageId {
      if chain_for(directory, catalog, a).has(id) and chain_for(directory, catalog, b).has(id) {
        directory.bucket_of(a) == directory.bucket_of(b)
      }
    }
}

// The page is in use, but is in no bucket's chain. That's only so in the middle of a change.
pub spec fn is_loose(directory: Directory, catalog: Catalog, id: PageId) -> Bool {
  catalog.has(id) and every hash: u32 { not chain_for(directory, catalog, hash).has(id) }
}

pub spec fn is_sound(directory: Directory, catalog: Catalog) -> Bool {
  are_apart(directory, catalog) and every id: PageId { not is_loose(directory, catalog, id) }
}

// Each page that was in use, apart from these, is in the chain of just the same hashes.
pub spec fn keeps_ranges(
  directory: Directory,
  catalog: Catalog,
  was: Directory,
  earlier: Catalog,
  fetched: [PageId],
) -> Bool {
  opaque
  every id: PageId, hash: u32 {
    if earlier.has(id) and not fetched.has(id) {
      chain_for(directory, catalog, hash).has(id) == chain_for(was, earlier, hash).has(id)
    }
  }
}

// Whether the page is in the chain of a bucket inside this prefix.
pub spec fn is_under(directory: Directory, catalog: Catalog, bucket: Prefix, id: PageId) -> Bool {
  any hash: u32 {
    bucket.covers(hash) and chain_for(directory, catalog, hash).has(id)
  }
}

// The prefix is made of whole buckets, and these are all their pages, once each.
pub spec fn are_all_under(
  directory: Directory,
  catalog: Catalog,
  bucket: Prefix,
  ids: [PageId],
) -> Bool {
  directory.is_aligned(bucket) and every id: PageId {
    ids.count_of(id) == one_if(is_under(directory, catalog, bucket, id))
  }
}

spec fn is_marked(marks: [Bool], id: PageId) -> Bool { id < marks.size and marks[id] }

spec fn has_marked(marks: [Bool], earlier: [Bool], ids: [PageId]) -> Bool {
  every id: PageId {
    is_marked(marks, id) == (is_marked(earlier, id) or ids.has(id))
  }
}

spec fn is_unmarked_chain(catalog: Catalog, first: PageId?, marks: [Bool]) -> Bool {
  catalog.starts_chain(first) and every id in catalog.chain_at(first) { not is_marked(marks, id) }
}

// The buckets below `start` are whole, their chains are apart, and just their pages are marked.
spec fn is_checked_below(
  directory: Directory,
  catalog: Catalog,
  start: Int,
  marks: [Bool],
) -> Bool {
  (every hash: u32 {
    if hash < start {
      catalog.starts_chain(directory.page_for(hash)) and directory.bucket_of(hash).end() <= start
    }
  })
    and (every a: u32, b: u32, id: PageId {
      if a < start
          and b < start
          and chain_for(directory, catalog, a).has(id)
          and chain_for(directory, catalog, b).has(id) {
        directory.bucket_of(a) == directory.bucket_of(b)
      }
    })
    and every id: PageId {
      is_marked(marks, id)
        == any hash: u32 { hash < start and chain_for(directory, catalog, hash).has(id) }
    }
}
