// Laws about several calls, each as a function that makes them. This file is only here for its
// proofs, and the package's users can't import it.

import ./loosepages { Changes, PageId, PagedMap }

// The caller's pages. The laws hold whatever bytes these have, and whichever are missing.
pub type Pages = Map<PageId, List<u8>>

// A save either succeeds or fails. A restart saves the map, and goes on with the restored one.
pub type Step = put(List<u8>, List<u8>, Pages) | remove(List<u8>, Pages) | save(Bool) | restart

pub data StoreFailed {}

fn fetch(pages: Pages, id: PageId) -> List<u8> { pages.get(id) else fail StoreFailed {} }

fn take_step(edit map: PagedMap, step: Step) -> Changes {
  claim every id: PageId, bytes: List<u8> {
    if (old map).is_outdated(id, bytes) { map.is_outdated(id, bytes) }
  }

  match step {
    :put(key, value, pages) => map.put(key, value, id => fetch(pages, id))
    :remove(key, pages) => map.remove(key, id => fetch(pages, id))
    :save(is_stored) => {
      _ = map.save(_ => if not is_stored { fail StoreFailed {} })
      Changes {}
    }
    :restart => {
      var saved = List<u8>()
      _ = map.save(bytes => saved = bytes)
      map = PagedMap.restore(saved)
      Changes {}
    }
  }
}

// Once a put or a removal has overwritten or discarded a page, that page is never accepted again,
// whatever is done afterward.
pub fn accepts_replaced_page(
  edit map: PagedMap,
  id: PageId,
  bytes: List<u8>,
  step: Step,
  later_steps: [Step],
) -> Bool {
  claim if succeeds { not result }

  _ = map.entries_in(id, bytes)
  changes = take_step(edit map, step)
  if not changes.writes.any(write => write.id == id) and not changes.discards.has(id) {
    return false
  }

  for later in later_steps {
    invariant map.is_outdated(id, bytes)

    _ = take_step(edit map, later) catch _ { continue }
  }

  _ = map.entries_in(id, bytes) catch _ { return false }
  true
}

// No put or removal writes or discards a page of the last save, until another save succeeds.
pub fn touches_saved_page(edit map: PagedMap, id: PageId, later_steps: [Step]) -> Bool {
  claim not result

  if not map.page_ids().has(id) { return false }
  _ = map.save(_ => {})
  for step in later_steps {
    invariant map.is_saved(id)

    if step is :save(true) | :restart { return false }
    changes = take_step(edit map, step) catch _ { continue }
    if changes.writes.any(write => write.id == id) or changes.discards.has(id) { return true }
  }

  false
}
