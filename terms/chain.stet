// The claims about a chain are written in terms of these definitions.

part of chain

pub spec fn Chain.items(self) -> [Item] { items_of(@pages) }

pub spec fn items_of(pages: [Page]) -> [Item] { pages.flat_map(page => page.items()) }

pub spec fn one_if(condition: Bool) -> Int {
  if condition { 1 } else { 0 }
}

pub spec fn are_inseparable(items: [Item], depth: Depth) -> Bool {
  every item in items {
    leading_bits(item.hash, depth) == leading_bits(items[0].hash, depth)
  }
}

// How many of the pages are to stay under this id, without being written.
pub spec fn kept_count(pages: [Page], id: PageId) -> Int {
  pages.count(page => page.stored_as == id)
}

pub spec fn are_from(pages: [Page], store: Store) -> Bool {
  every page in pages { page.is_from(store) }
}

// Each page that doesn't need writing is one of the earlier pages, and none has been duplicated.
pub spec fn keeps_only(pages: [Page], earlier: [Page]) -> Bool {
  (every id: PageId { kept_count(pages, id) <= kept_count(earlier, id) }) and every store: Store {
    if are_from(earlier, store) { are_from(pages, store) }
  }
}
