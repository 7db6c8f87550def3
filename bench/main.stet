// Times each operation with the pages in memory, and counts the pages that it fetches and writes.
//
// Its arguments are the number of entries, the page size, and the largest size of a value.

import loosepages { Changes, Options, PageId, PageSize, PagedMap }

type Store { pages: List<List<u8>> = [], fetches: Int = 0, writes: Int = 0 }

fn Store.fetch(edit self, id: PageId) -> List<u8> {
  @fetches += 1
  @pages[id]
}

fn Store.apply(edit self, take changes: Changes) {
  for id in changes.discards { @pages[id] = [] }
  for write in take changes.writes {
    @writes += 1
    @pages.grow_to(Int(write.id) + 1, [])
    @pages[write.id] = write.bytes
  }
}

fn measure<E>(
  name: Str,
  count: Size,
  edit store: Store,
  operation: fn([u8], Size, edit Store) fails E,
) {
  (store.fetches, store.writes) = (0, 0)
  start = Clock.monotonic()
  for number in 0..count { operation(u64(number).le_bytes(), number, edit store) }
  micros = (Clock.monotonic() - start).micros()
  means = [micros, store.fetches, store.writes].map(total => (F64(total) / F64(count)).to_fixed(3))
  Console.print("{name}: {means[0]} us, {means[1]} fetches, {means[2]} writes")
}

fn run(count: Size, page_size: PageSize, largest: Size) {
  var map = PagedMap.new(Random.bytes(16), Options { page_size }), memory = Store {}
  filler = List.filled(largest, u8('x'))
  measure("put", count, edit memory, (key, number, edit store) => {
    changes = map.put(key, filler[number % (largest + 1)..], id => store.fetch(id))
    store.apply(changes)
  })

  measure("get", count, edit memory, (key, number, edit store) => {
    if map.get(key, id => store.fetch(id)) != filler[number % (largest + 1)..] {
      panic("wrong value")
    }
  })

  Console.print("{map.page_count()} pages, {1 << map.depth()} slots")
  measure("remove", count, edit memory, (key, _, edit store) => {
    changes = map.remove(key, id => store.fetch(id))
    store.apply(changes)
  })
}

fn parse_arguments() -> (Size, PageSize, Size)? {
  [count, page_size, largest] = Env.args().map(argument => argument.to_int()) else return none
  (try Size.of(try count), try PageSize.of(try page_size), try Size.of(try largest))
}

fn main() -> u8 {
  (count, page_size, largest) = parse_arguments() else {
    Log.line("usage: bench ENTRIES PAGE_SIZE LARGEST_VALUE")
    return 2
  }

  run(count, page_size, largest)
  0
}
