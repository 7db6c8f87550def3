// How a directory and a catalog fit together: each page in use is in the chain of just one bucket.

must only panic explicitly

part proofs/linking

import ./catalog { Catalog, chain_is_found, chain_survives }
import ./chain { one_if }
import ./directory { Directory, bucket_is_whole }
import ./page { PageId }
import ./prefix { Prefix }

// Whether the buckets' chains come to an end, and have each page in use just once between them.
pub fn are_linked(directory: Directory, catalog: Catalog) -> Bool {
  claim result == is_sound(directory, catalog)

  var is_reached = List.filled(catalog.id_limit(), false), start = 0
  while start < prefix.hash_count {
    invariant is_checked_below(directory, catalog, start, is_reached)
    decreases prefix.hash_count - start

    spec marks = is_reached
    is_new_chain = reach(catalog, directory.page_for(u32(start)), edit is_reached)
    proof one_more_bucket(directory, catalog, u32(start), marks, is_reached)
    if not is_new_chain { return false }
    start = directory.bucket_of(u32(start)).end()
  }

  catalog.ids().all(id => is_reached[id])
}

// Marks a chain's pages. Returns false at one that isn't in use, or is already marked.
fn reach(catalog: Catalog, first: PageId?, edit is_reached: [Bool]) -> Bool {
  require is_reached.size == catalog.id_limit()
  claim result == is_unmarked_chain(catalog, first, old is_reached)
  claim if result {
    has_marked(is_reached, old is_reached, catalog.chain_at(first))
  }

  spec var ids = List<PageId>()
  var next = first
  while next is some(id) {
    invariant catalog.leads(first, ids, next) and has_marked(is_reached, old is_reached, ids)
    invariant every done in ids { not is_marked(old is_reached, done) }
    invariant if catalog.starts_chain(first) {
      ids.is_prefix_of(catalog.chain_at(first)) and next == catalog.chain_at(first).get(ids.size)
    }

    decreases is_reached.count(flag => not flag)

    spec chain = catalog.chain_at(first)
    prove if catalog.starts_chain(first) { chain.has(id) and not ids.has(id) } by {
      prove chain == ids + [id] + chain[ids.size + 1..]
    }

    if not catalog.has(id) or is_reached[id] { return false }
    is_reached[id] = true
    spec ids = ids + [id]
    next = catalog.next(id)
  }

  proof chain_is_found(catalog, first, ids)
  true
}

// The claims about the whole map are written in terms of these definitions.

// The page that a hash selects, and then its overflow pages.
pub spec fn chain_for(directory: Directory, catalog: Catalog, hash: u32) -> [PageId] {
  catalog.chain_at(directory.page_for(hash))
}

// Every chain ends, and no page is in those of two buckets.
pub spec fn are_apart(directory: Directory, catalog: Catalog) -> Bool {
  (every hash: u32 { catalog.starts_chain(directory.page_for(hash)) })
    and every a: u32, b: u32, id: PageId {
      if chain_for(directory, catalog, a).has(id) and chain_for(directory, catalog, b).has(id) {
        directory.bucket_of(a) == directory.bucket_of(b)
      }
    }
}

// The page is in use, but is in no bucket's chain. That's only so in the middle of a change.
pub spec fn is_loose(directory: Directory, catalog: Catalog, id: PageId) -> Bool {
  catalog.has(id) and every hash: u32 { not chain_for(directory, catalog, hash).has(id) }
}

pub spec fn is_sound(directory: Directory, catalog: Catalog) -> Bool {
  are_apart(directory, catalog) and every id: PageId { not is_loose(directory, catalog, id) }
}

// Each page that was in use, apart from these, is in the chain of just the same hashes.
pub spec fn keeps_ranges(
  directory: Directory,
  catalog: Catalog,
  was: Directory,
  earlier: Catalog,
  fetched: [PageId],
) -> Bool {
  opaque
  every id: PageId, hash: u32 {
    if earlier.has(id) and not fetched.has(id) {
      chain_for(directory, catalog, hash).has(id) == chain_for(was, earlier, hash).has(id)
    }
  }
}

// Whether the page is in the chain of a bucket inside this prefix.
pub spec fn is_under(directory: Directory, catalog: Catalog, bucket: Prefix, id: PageId) -> Bool {
  any hash: u32 {
    bucket.covers(hash) and chain_for(directory, catalog, hash).has(id)
  }
}

// The prefix is made of whole buckets, and these are all their pages, once each.
pub spec fn are_all_under(
  directory: Directory,
  catalog: Catalog,
  bucket: Prefix,
  ids: [PageId],
) -> Bool {
  directory.is_aligned(bucket) and every id: PageId {
    ids.count_of(id) == one_if(is_under(directory, catalog, bucket, id))
  }
}
