// The claims about a chain are written in terms of these definitions.

part of chain

// No chain's footprint is larger, since a list has at most 2^56 pages, each of under 2^32 bytes.
// It's no limit on a map, and only shows that sums of footprints fit in an i128.
pub const max_chain_load = i128(1) << (56 + 32)

pub spec fn Chain.items(self) -> [Item] { items_of(@pages) }

pub spec fn items_of(pages: [Page]) -> [Item] { pages.flat_map(page => page.items()) }

pub spec fn one_if(condition: Bool) -> Int {
  if condition { 1 } else { 0 }
}

pub spec fn are_inseparable(items: [Item], depth: Depth) -> Bool {
  every item in items {
    leading_bits(item.hash, depth) == leading_bits(items[0].hash, depth)
  }
}

// How many of the pages are to stay under this id, without being written.
pub spec fn kept_count(pages: [Page], id: PageId) -> Int {
  pages.count(page => page.stored_as == id)
}

pub spec fn are_from(pages: [Page], store: Store) -> Bool {
  every page in pages { page.is_from(store) }
}

// Each page that doesn't need writing is one of the earlier pages, and none has been duplicated.
pub spec fn keeps_only(pages: [Page], earlier: [Page]) -> Bool {
  (every id: PageId { kept_count(pages, id) <= kept_count(earlier, id) }) and every store: Store {
    if are_from(earlier, store) { are_from(pages, store) }
  }
}
