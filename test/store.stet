// What the scripts share: a caller that keeps its pages in memory, and a way to time it.

import loosepages { BatchStep, PageId, PagedMap, Write }

pub data Store { map: PagedMap, pages: List<List<u8>> = [], fetched: List<PageId> = [] }

fn fetch(pages: [List<u8>], edit fetched: List<PageId>, id: PageId) -> List<u8> {
  fetched.push(id)
  pages[id]
}

// Returns the ids that were written or discarded.
pub fn Store.apply(
  edit self,
  take writes: List<Write>,
  discards: [PageId],
) -> ignorable List<PageId> {
  ids = writes.map(write => write.id) + discards
  @pages.grow_to(@map.id_limit(), [])
  for id in discards { @pages[id] = [] }
  for write in take writes { @pages[write.id] = write.bytes }
  ids
}

pub fn Store.batch(edit self, steps: [BatchStep]) -> ignorable List<PageId> {
  @fetched.clear()
  changes = @map.batch(steps, id => fetch(@pages, edit @fetched, id))
  @apply(changes.writes, changes.discards)
}

pub fn Store.put(edit self, key: [u8], value: [u8]) {
  @fetched.clear()
  changes = @map.put(key, value, id => fetch(@pages, edit @fetched, id))
  @apply(changes.writes, changes.discards)
}

pub fn Store.get_many(edit self, keys: [List<u8>]) -> List<List<u8>?> {
  @fetched.clear()
  @map.get_many(keys, id => fetch(@pages, edit @fetched, id))
}

pub fn check(holds: Bool, rule: Str) {
  if not holds { panic("it's not so that {rule}") }
}

pub fn timed<E>(name: Str, work: fn() fails E) -> Duration {
  start = Clock.monotonic()
  work()
  time = Clock.monotonic() - start
  Console.print("{name}: {time.ms()} ms")
  time
}
