// How a directory and a catalog fit together: each page in use is in the chain of just one bucket.

import ./catalog { Catalog }
import ./directory { Directory }
import ./page { PageId }
import ./prefix

// Whether the buckets' chains come to an end, and have each page in use just once between them.
pub fn are_linked(directory: Directory, catalog: Catalog) -> Bool {
  var is_reached = List.filled(catalog.id_limit(), false), start = 0
  while start < prefix.hash_count {
    if not reach(catalog, directory.page_for(u32(start)), edit is_reached) { return false }
    start = directory.bucket_of(u32(start)).end()
  }

  catalog.ids().all(id => is_reached[id])
}

// Marks a chain's pages. Returns false at one that isn't in use, or is already marked.
fn reach(catalog: Catalog, first: PageId?, edit is_reached: [Bool]) -> Bool {
  require is_reached.size == catalog.id_limit()

  var next = first
  while next is some(id) {
    decreases is_reached.count(flag => not flag)

    if not catalog.has(id) or is_reached[id] { return false }
    is_reached[id] = true
    next = catalog.next(id)
  }

  true
}
