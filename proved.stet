// Laws about several calls, each as a function that makes them. This file is only here for its
// proofs, and the package's users can't import it.

import ./loosepages { Changes, PageId, PagedMap }

// The caller's pages. The laws hold whatever bytes these have, and whichever are missing.
pub type Pages = Map<PageId, List<u8>>

pub type Step = put(List<u8>, List<u8>, Pages) | remove(List<u8>, Pages) | save(Bool)

pub data StoreFailed {}

fn fetch(pages: Pages, id: PageId) -> List<u8> { pages.get(id) else fail StoreFailed {} }

fn take_step(edit map: PagedMap, step: Step) -> Changes {
  match step {
    :put(key, value, pages) => map.put(key, value, id => fetch(pages, id))
    :remove(key, pages) => map.remove(key, id => fetch(pages, id))
    :save(is_stored) => {
      _ = map.save(_ => if not is_stored { fail StoreFailed {} })
      Changes {}
    }
  }
}

// Once a put or a removal has overwritten or discarded a page, that page is never accepted again,
// whatever is done afterward.
pub fn accepts_replaced_page(
  edit map: PagedMap,
  id: PageId,
  bytes: List<u8>,
  step: Step,
  later_steps: [Step],
) -> Bool {
  claim if succeeds { not result }

  _ = map.entries_in(id, bytes)
  changes = take_step(edit map, step)
  if not changes.writes.any(write => write.id == id) and not changes.discards.has(id) {
    return false
  }

  for later in later_steps {
    invariant map.is_outdated(id, bytes)

    _ = take_step(edit map, later) catch _ { continue }
  }

  _ = map.entries_in(id, bytes) catch _ { return false }
  true
}
