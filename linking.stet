// How a directory and a catalog fit together: each page in use is in the chain of just one bucket.
// Its terms and lemmas also say which entries are filed in those chains.

must only panic explicitly

part terms/linking, terms/filing, proofs/linking, proofs/filing

import ./catalog { Catalog, chain_is_found, chain_survives, items_at }
import ./chain { are_inseparable, one_if }
import ./directory { Directory, bucket_is_whole }
import ./page { Item, PageId, Secret, Store, bytes_at, header_size, total_footprint }
import ./prefix { Depth, Prefix }

// Whether the buckets' chains come to an end, and have each page in use just once between them.
pub fn are_linked(directory: Directory, catalog: Catalog) -> Bool {
  claim result == is_sound(directory, catalog)

  var is_reached = List.filled(catalog.id_limit(), false), start = 0
  while start < prefix.hash_count {
    invariant is_checked_below(directory, catalog, start, is_reached)
    decreases prefix.hash_count - start

    spec marks = is_reached
    is_new_chain = reach(catalog, directory.page_for(u32(start)), edit is_reached)
    proof one_more_bucket(directory, catalog, u32(start), marks, is_reached)
    if not is_new_chain { return false }
    start = directory.bucket_of(u32(start)).end()
  }

  catalog.ids().all(id => is_reached[id])
}

// Marks a chain's pages. Returns false at one that isn't in use, or is already marked.
fn reach(catalog: Catalog, first: PageId?, edit is_reached: [Bool]) -> Bool {
  require is_reached.size == catalog.id_limit()
  claim result == is_unmarked_chain(catalog, first, old is_reached)
  claim if result {
    has_marked(is_reached, old is_reached, catalog.chain_at(first))
  }

  spec var ids = List<PageId>()
  var next = first
  while next is some(id) {
    invariant catalog.leads(first, ids, next) and has_marked(is_reached, old is_reached, ids)
    invariant every done in ids { not is_marked(old is_reached, done) }
    invariant if catalog.starts_chain(first) {
      ids.is_prefix_of(catalog.chain_at(first)) and next == catalog.chain_at(first).get(ids.size)
    }

    decreases is_reached.count(flag => not flag)

    spec chain = catalog.chain_at(first)
    prove if catalog.starts_chain(first) { chain.has(id) and not ids.has(id) } by {
      prove chain == ids + [id] + chain[ids.size + 1..]
    }

    if not catalog.has(id) or is_reached[id] { return false }
    is_reached[id] = true
    spec ids = ids + [id]
    next = catalog.next(id)
  }

  proof chain_is_found(catalog, first, ids)
  true
}
