// A caller for the other tests, which keeps its pages in memory.

import loosepages { Changes, Options, PageId, PagedMap }

pub const secret = [u8(7); 16]

pub data Shelf {
  map: PagedMap,
  pages: Map<PageId, List<u8>> = Map(),
  // The pages that the last operation asked for.
  fetched: List<PageId> = [],
}

pub fn Shelf.new(options: Options) -> Shelf { Shelf { map: PagedMap.new(secret, options) } }

fn fetch(pages: Map<PageId, List<u8>>, edit fetched: List<PageId>, id: PageId) -> List<u8> {
  expect not fetched.has(id)
  fetched.push(id)
  pages[id]
}

pub fn Shelf.get(edit self, key: [u8]) -> List<u8>? {
  @fetched.clear()
  @map.get(key, id => fetch(@pages, edit @fetched, id))
}

pub fn Shelf.put(edit self, key: [u8], value: [u8]) -> ignorable Changes {
  @fetched.clear()
  changes = @map.put(key, value, id => fetch(@pages, edit @fetched, id))
  @apply(changes)
  changes
}

pub fn Shelf.remove(edit self, key: [u8]) -> ignorable Changes {
  @fetched.clear()
  changes = @map.remove(key, id => fetch(@pages, edit @fetched, id))
  @apply(changes)
  changes
}

pub fn Shelf.apply(edit self, changes: Changes) {
  ids = changes.writes.map(write => write.id) + changes.discards
  expect Set.of(ids).size == ids.size
  for write in changes.writes {
    expect write.bytes.size == @map.options.page_size
    @pages[write.id] = write.bytes
  }

  for id in changes.discards { expect @pages.swap_remove(id) is not none }
}
