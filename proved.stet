// Laws about several calls, each as a function that makes them. This file is only here for its
// proofs, and the package's users can't import it.

part terms/proved

import ./loosepages {
  BatchStep, Changes, ConditionUnmet, Depth, Entries, Options, PageId, PagedMap, StepTooLarge,
  TooLarge,
}
import ./page
import ./steps as batches

// The caller's pages. The laws hold whatever bytes these have, and whichever are missing.
pub type Pages = Map<PageId, List<u8>>

// A save either succeeds or fails. A restart saves the map, and goes on with the restored one.
pub type Step =
  | put(List<u8>, List<u8>, Pages)
  | remove(List<u8>, Pages)
  | batch(List<BatchStep>, Pages)
  | clear
  | save(Bool)
  | restart

pub data StoreFailed {}

fn fetch(pages: Pages, id: PageId) -> List<u8> { pages.get(id) else fail StoreFailed {} }

fn take_step(edit map: PagedMap, step: Step) -> Changes {
  claim every id: PageId, bytes: List<u8> {
    if (old map).is_outdated(id, bytes) { map.is_outdated(id, bytes) }
  }

  claim map.follows(old map)

  match step {
    :put(key, value, pages) => map.put(key, value, id => fetch(pages, id))
    :remove(key, pages) => map.remove(key, id => fetch(pages, id))
    :batch(steps, pages) => {
      changes = map.batch(steps, id => fetch(pages, id))
      Changes { writes: changes.writes, discards: changes.discards }
    }
    :clear => Changes { discards: map.clear().discards }
    :save(is_stored) => {
      _ = map.save(_ => if not is_stored { fail StoreFailed {} })
      Changes {}
    }
    :restart => {
      var saved = List<u8>()
      _ = map.save(bytes => saved = bytes)
      map = PagedMap.restore(saved)
      Changes {}
    }
  }
}

// Every call ends, whatever bytes it's given as a save or as a page.
pub fn use_any_save(
  saved: [u8],
  steps: [Step],
  key: [u8],
  keys: [List<u8>],
  batch: [BatchStep],
  pages: Pages,
) -> List<u8>? {
  claim terminates

  var map = PagedMap.restore(saved)
  for step in steps {
    _ = take_step(edit map, step) catch _ { continue }
  }

  for id in map.pages_for(key) + map.page_ids() { _ = map.entries_in(id, fetch(pages, id)) }
  _ = map.pages_for_many(keys)
  _ = map.pages_for_batch(batch, id => fetch(pages, id))
  _ = map.get_many(keys, id => fetch(pages, id))
  map.get(key, id => fetch(pages, id))
}

// Once a put, a removal, a batch or emptying has overwritten a page, discarded it or stopped using
// it, that page is never accepted again, whatever is done afterward.
pub fn accepts_replaced_page(
  edit map: PagedMap,
  id: PageId,
  bytes: List<u8>,
  step: Step,
  later_steps: [Step],
) -> Bool {
  claim if succeeds { not result }

  _ = map.entries_in(id, bytes)
  changes = take_step(edit map, step)
  is_named = changes.writes.any(write => write.id == id) or changes.discards.has(id)
  if not is_named and map.page_ids().has(id) { return false }

  for later in later_steps {
    invariant map.is_outdated(id, bytes)

    _ = take_step(edit map, later) catch _ { continue }
  }

  _ = map.entries_in(id, bytes) catch _ { return false }
  true
}

// No put, removal, batch or emptying writes or discards a page of the last save, or lets the file
// be cut short of it, until another save succeeds.
pub fn touches_saved_page(edit map: PagedMap, id: PageId, later_steps: [Step]) -> Bool {
  claim not result

  if not map.page_ids().has(id) { return false }
  _ = map.save(_ => {})
  for step in later_steps {
    invariant map.is_saved(id)

    if step is :save(true) | :restart { return false }
    changes = take_step(edit map, step) catch _ { continue }
    if changes.writes.any(write => write.id == id) or changes.discards.has(id) { return true }
    if id >= map.id_limit() { return true }
  }

  false
}

// Emptying any map, saving it and emptying it again gets all of the file's room back.
pub fn room_after_emptying(edit map: PagedMap) -> Size {
  claim result == 0

  _ = map.clear()
  _ = map.save(_ => {})
  _ = map.clear()
  map.id_limit()
}

// The laws below are about a caller who keeps its pages, and applies each change to them.

pub type Edit = put(List<u8>, List<u8>) | remove(List<u8>) | batch(List<BatchStep>) | clear | save

fn kept_page(pages: Pages, id: PageId) -> List<u8> { pages.get(id) else [] }

fn apply(edit pages: Pages, changes: Changes) {
  proved require every id: PageId { changes.count_of(id) <= 1 }
  claim changes.lead(old pages, pages)
  claim every id: PageId {
    changes.count_of(id) > 0 or pages.get(id) == (old pages).get(id)
  }

  for at, write in changes.writes {
    invariant Changes { writes: changes.writes[..at] }.lead(old pages, pages)

    prove changes.writes == changes.writes[..at] + [write] + changes.writes[at + 1..]
    prove every done in changes.writes[..at] { done.id != write.id } by {
      prove changes.count_of(write.id) <= 1
    }

    pages[write.id] = write.bytes
  }

  for at, id in changes.discards {
    invariant Changes { writes: changes.writes, discards: changes.discards[..at] }.lead(
      old pages,
      pages,
    )

    prove every write in changes.writes { write.id != id } by { prove changes.count_of(id) <= 1 }
    _ = pages.swap_remove(id)
  }
}

// Makes an edit, and applies its changes. No page is refused.
fn make_edit(edit map: PagedMap, edit pages: Pages, step: Edit) {
  claim map.options == old map.options
  claim every entries: Entries, depth: Depth {
    if (old map).holds(old pages, entries)
        and (old map).spills_only_at(old pages, depth)
        and map.options.always_afford(depth) {
      map.spills_only_at(pages, depth)
    }
  }

  claim every id: PageId {
    if step is not :save and (old map).is_saved(id) {
      map.is_saved(id) and pages.get(id) == (old pages).get(id)
    }
  }

  claim every entries: Entries {
    if (old map).holds(old pages, entries) {
      succeeds and map.holds(pages, edited(entries, step, map.options.page_size - 32))
    }
  }

  match step {
    :put(key, value) => {
      changes = map.put(key, value, id => kept_page(pages, id)) catch TooLarge { .. } { return }
      apply(edit pages, changes)
      proof loosepages.spills_stay_rare(old map, old pages, map, pages)
    }
    :remove(key) => {
      changes = map.remove(key, id => kept_page(pages, id))
      apply(edit pages, changes)
      proof loosepages.spills_stay_rare(old map, old pages, map, pages)
    }
    :batch(steps) => {
      changes = map.batch(steps, id => kept_page(pages, id)) catch StepTooLarge { .. }
          | ConditionUnmet { .. } {
        return
      }

      apply(edit pages, Changes { writes: changes.writes, discards: changes.discards })
    }
    :clear => {
      apply(edit pages, Changes { discards: map.clear().discards })

      // The caller also cuts its file back.
      limit = map.id_limit()
      pages.retain((id, _) => id < limit)
    }
    :save => {
      apply(edit pages, Changes { discards: map.save(_ => {}) })
      prove map.reads_alike(old pages, pages)
      proof loosepages.pages_are_enough(map)
    }
  }
}

// After any edits to a new map, none of which is refused a page, a lookup gives the last value that
// was put under the key, and none if it has been removed or the map has been emptied since.
pub fn look_up_after(secret: [u8; 16], options: Options, steps: [Edit], key: [u8]) -> List<u8>? {
  claim succeeds and result == entries_after(steps, options.page_size - 32).get(key)

  var map = PagedMap.new(secret, options), pages = Pages()
  for at, step in steps {
    invariant map.holds(pages, entries_after(steps[..at], options.page_size - 32))

    make_edit(edit map, edit pages, step)
  }

  map.get(key, id => kept_page(pages, id))
}

// Whatever puts, removals, batches and emptyings follow a save, restoring it gives a map that has
// the entries that were saved, in the pages as they then are.
pub fn crash_after(edit map: PagedMap, edit pages: Pages, steps: [Edit]) -> PagedMap? {
  claim every entries: Entries {
    if succeeds and result is some(restored) and (old map).holds(old pages, entries) {
      restored.holds(pages, entries)
    }
  }

  var saved = List<u8>()
  _ = map.save(bytes => saved = bytes)
  spec at_save = map
  for step in steps {
    invariant every id: PageId {
      if at_save.is_saved(id) { map.is_saved(id) and pages.get(id) == (old pages).get(id) }
    }

    if step is :save { return none }
    make_edit(edit map, edit pages, step) catch _ { continue }
  }

  restored = PagedMap.restore(saved)
  proof loosepages.alike_maps_hold_alike(restored, old map)
  proof loosepages.pages_are_enough(restored)
  restored
}

// Each entry in a page is one of the map's, and that page is the one that its hash selects or is in
// that page's overflow chain.
pub fn sits_in_own_chain(map: PagedMap, pages: Pages, id: PageId, index: Size) -> Bool {
  claim every entries: Entries {
    if map.holds(pages, entries) { succeeds and result }
  }

  if not map.page_ids().has(id) { return true }
  proof loosepages.held_pages_are_accepted(map)
  found = map.entries_in(id, kept_page(pages, id))
  (key, value) = found.get(index) else return true
  prove every entries: Entries {
    if map.holds(pages, entries) { entries.get(key) == value and map.chain_of(key).has(id) }
  } by {
    loosepages.page_has_own_entries(
      map,
      pages,
      entries,
      id,
      page.items_in(kept_page(pages, id))[index],
    )
  }

  map.pages_for(key).has(id) and map.get(key, other => kept_page(pages, other)) == value
}

// After any edits to a new map, a key has just one page to fetch, unless the entries in its chain
// wouldn't fit in one, and their hashes agree in all the bits that any directory can afford.
pub fn needs_one_page(
  secret: [u8; 16],
  options: Options,
  steps: [Edit],
  depth: Depth,
) -> ProofOnly<Bool> {
  proved require options.always_afford(depth)
  claim succeeds and result

  var map = PagedMap.new(secret, options), pages = Pages()
  for at, step in steps {
    invariant map.options == options and map.spills_only_at(pages, depth)
    invariant map.holds(pages, entries_after(steps[..at], options.page_size - 32))

    make_edit(edit map, edit pages, step)
  }

  proof_only(map.spills_only_at(pages, depth))
}
