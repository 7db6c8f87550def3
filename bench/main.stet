// Times each operation with the pages in memory, and counts the pages that it fetches and writes.
//
// Its arguments are the number of entries, the page size, and the largest size of a value.

import loosepages { Options, PageSize, PagedMap }

import ../test/store { Store }

fn measure<E>(
  name: Str,
  count: Size,
  edit store: Store,
  operation: fn([u8], Size, edit Store) fails E,
) {
  var fetches = 0, writes = 0
  start = Clock.monotonic()
  for number in 0..count {
    operation(u64(number).le_bytes(), number, edit store)
    fetches += store.fetched.size
    writes += store.written.size
  }

  micros = (Clock.monotonic() - start).micros()
  means = [micros, fetches, writes].map(total => (F64(total) / F64(count)).to_fixed(3))
  Console.print("{name}: {means[0]} us, {means[1]} fetches, {means[2]} writes")
}

fn run(count: Size, page_size: PageSize, largest: Size) {
  var memory = Store { map: PagedMap.new(Random.bytes(16), Options { page_size }) }
  filler = List.filled(largest, u8('x'))
  measure("put", count, edit memory, (key, number, edit store) => {
    store.put(key, filler[number % (largest + 1)..])
  })

  measure("get", count, edit memory, (key, number, edit store) => {
    if store.get(key) != filler[number % (largest + 1)..] { panic("wrong value") }
  })

  Console.print("{memory.map.page_count()} pages, {1 << memory.map.depth()} slots")
  measure("remove", count, edit memory, (key, _, edit store) => store.remove(key))
}

fn parse_arguments() -> (Size, PageSize, Size)? {
  [count, page_size, largest] = Env.args().map(argument => argument.to_int()) else return none
  (try Size.of(try count), try PageSize.of(try page_size), try Size.of(try largest))
}

fn main() -> u8 {
  (count, page_size, largest) = parse_arguments() else {
    Log.line("usage: bench ENTRIES PAGE_SIZE LARGEST_VALUE")
    return 2
  }

  run(count, page_size, largest)
  0
}
