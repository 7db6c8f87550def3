// Removes 99% of a large map's pages, which leaves a directory of millions of slots, and checks
// that calls are then about as fast as in a new map with the same entries.

import loosepages { BatchStep, PageId, PagedMap }

import ./store { Store, check }

// Other work on the machine can slow any one round, so the best of these counts.
const rounds = 5

fn store_of(keys: [List<u8>]) -> Store {
  var store = Store { map: PagedMap.new(Random.bytes(16)) }
  store.batch(keys.map(key => BatchStep.put(key, List.filled(3000, u8('x')))))
  store
}

fn keys_in(store: Store, ids: [PageId]) -> List<List<u8>> {
  ids.flat_map(id => store.map.entries_in(id, store.pages[id]).map(entry => entry.0))
}

// Gives up once it's past the limit.
fn time_counting(edit store: Store, is_batched: Bool, limit: Duration) -> Duration {
  store.put("count", "")
  start = Clock.monotonic()
  for number in 0..30_000 {
    value = number.zero_pad(5)
    if is_batched {
      store.batch([BatchStep.put("count", value.bytes)])
    } else {
      store.put("count", value)
    }

    if Clock.monotonic() - start > limit { break }
  }

  Clock.monotonic() - start
}

fn compare_counting(edit sparse: Store, edit fresh: Store, is_batched: Bool) {
  var usual = 1h, time = 1h
  for _ in 0..rounds {
    usual = min(usual, time_counting(edit fresh, is_batched, 1h))
  }

  for _ in 0..rounds {
    time = min(time, time_counting(edit sparse, is_batched, usual * 5))
  }

  name = if is_batched { "batches" } else { "puts" }
  Console.print("30,000 {name}: {time.ms()} ms, against {usual.ms()} ms")
  check(time <= usual * 5, "putting one key takes at most five times as long as in a new map")
}

fn main() {
  var sparse = store_of(List.filled_by(300_000, n => copy "user:{n}".bytes))
  removed = keys_in(sparse, sparse.map.page_ids()[..297_000])
  sparse.batch(removed.map(key => BatchStep.remove(key)))
  check(sparse.map.size == 3000, "3,000 entries are left")

  var fresh = store_of(keys_in(sparse, sparse.map.page_ids()))
  for is_batched in [false, true] { compare_counting(edit sparse, edit fresh, is_batched) }
}
