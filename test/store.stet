// What the scripts and the benchmark share: a caller that keeps its pages in memory, and a way to
// time it.

import loosepages { BatchStep, PageId, PagedMap, Write }

pub data Store {
  map: PagedMap,
  pages: List<List<u8>> = [],
  // The pages that the last call fetched, wrote and discarded.
  fetched: List<PageId> = [],
  written: List<PageId> = [],
  discarded: List<PageId> = [],
}

fn fetch(pages: [List<u8>], edit fetched: List<PageId>, id: PageId) -> List<u8> {
  fetched.push(id)
  pages[id]
}

fn Store.begin_call(edit self) {
  @fetched.clear()
  @written.clear()
  @discarded.clear()
}

fn Store.apply(edit self, take writes: List<Write>, discards: [PageId]) {
  @pages.grow_to(@map.id_limit(), [])
  @discarded.extend(discards)
  for id in discards { @pages[id] = [] }
  for write in take writes {
    @written.push(write.id)
    @pages[write.id] = write.bytes
  }
}

// No program makes all of these calls. They're inline so that those which it doesn't make aren't
// part of it, since `stet prove` would otherwise report that it can't try their claims there.

pub inline fn Store.get(edit self, key: [u8]) -> List<u8>? {
  @begin_call()
  @map.get(key, id => fetch(@pages, edit @fetched, id))
}

pub inline fn Store.get_many(edit self, keys: [List<u8>]) -> List<List<u8>?> {
  @begin_call()
  @map.get_many(keys, id => fetch(@pages, edit @fetched, id))
}

pub inline fn Store.put(edit self, key: [u8], value: [u8]) {
  @begin_call()
  changes = @map.put(key, value, id => fetch(@pages, edit @fetched, id))
  @apply(changes.writes, changes.discards)
}

pub inline fn Store.remove(edit self, key: [u8]) {
  @begin_call()
  changes = @map.remove(key, id => fetch(@pages, edit @fetched, id))
  @apply(changes.writes, changes.discards)
}

pub inline fn Store.batch(edit self, steps: [BatchStep]) {
  @begin_call()
  changes = @map.batch(steps, id => fetch(@pages, edit @fetched, id))
  @apply(changes.writes, changes.discards)
}

pub fn check(holds: Bool, rule: Str) {
  if not holds { panic("it's not so that {rule}") }
}

pub fn timed<E>(name: Str, work: fn() fails E) -> Duration {
  start = Clock.monotonic()
  work()
  time = Clock.monotonic() - start
  Console.print("{name}: {time.ms()} ms")
  time
}
