// Removes 99% of a large map's pages, which leaves a directory of millions of slots, and checks
// that calls are then about as fast as in a new map with the same entries.

import loosepages { BatchStep, PageId, PagedMap }
import random

import ./store { Store, check }

// Other work on the machine can slow any one round, so the best of these counts.
const rounds = 5

fn store_of(keys: [List<u8>]) -> Store {
  var store = Store { map: PagedMap.new(Random.bytes(16)) }
  store.batch(keys.map(key => BatchStep.put(key, List.filled(3000, u8('x')))))
  store
}

fn keys_in(store: Store, ids: [PageId]) -> List<List<u8>> {
  ids.flat_map(id => store.map.entries_in(id, store.pages[id]).map(entry => entry.0))
}

// Gives up once it's past the limit.
fn time_counting(edit store: Store, is_batched: Bool, limit: Duration) -> Duration {
  store.put("count", "")
  start = Clock.monotonic()
  for number in 0..30_000 {
    value = number.zero_pad(5)
    if is_batched {
      store.batch([BatchStep.put("count", value.bytes)])
    } else {
      store.put("count", value)
    }

    if Clock.monotonic() - start > limit { break }
  }

  Clock.monotonic() - start
}

fn compare_counting(edit sparse: Store, edit fresh: Store, is_batched: Bool) {
  var usual = 1h, time = 1h
  for _ in 0..rounds {
    usual = min(usual, time_counting(edit fresh, is_batched, 1h))
  }

  for _ in 0..rounds {
    time = min(time, time_counting(edit sparse, is_batched, usual * 5))
  }

  name = if is_batched { "batches" } else { "puts" }
  Console.print("30,000 {name}: {time.ms()} ms, against {usual.ms()} ms")
  check(time <= usual * 5, "putting one key takes at most five times as long as in a new map")
}

// A batch, or else a put or a removal of its one step.
data Call { steps: List<BatchStep>, is_batched: Bool }

fn random_call(edit rng: random.Rng, keys: [List<u8>]) -> Call {
  steps = List.filled_by(rng.choice([1, 1, 2, 3]) else never, _ => {
    key = rng.choice(keys) else never
    size = rng.choice([0, 10, 100, 3000]) else never
    if rng.chance(0.3) { BatchStep.remove(key) } else { BatchStep.put(key, rng.bytes(size)) }
  })

  Call { is_batched: steps.size > 1 or rng.chance(0.5), steps }
}

// The time of the slowest call that leaves as many pages as it found. The map is saved first, so
// that pages also move to other ids.
fn slowest_of(calls: [Call], start: Store) -> Duration {
  var best = List.filled(calls.size, 1h)
  for _ in 0..rounds {
    var store = copy start
    _ = store.map.save(_ => {})
    for at, Call { steps, is_batched } in calls {
      (page_count, began) = (store.map.page_count(), Clock.monotonic())
      if is_batched {
        store.batch(steps)
      } else if steps[0].value is some(value) {
        store.put(steps[0].key, value)
      } else {
        store.remove(steps[0].key)
      }

      time = Clock.monotonic() - began
      best[at] = if store.map.page_count() == page_count { min(best[at], time) } else { 0s }
    }
  }

  best.max() else never
}

// A single call's time varies more than a total does, so this allows more.
fn compare_random_calls(sparse: Store, fresh: Store, old_keys: [List<u8>]) {
  var rng = random.new(Random.below(1 << 32))
  keys = rng.sample(old_keys, 100) + List.filled_by(100, n => copy "new:{n}".bytes)
  calls = List.filled_by(2000, _ => random_call(edit rng, keys))
  (time, usual) = (slowest_of(calls, sparse), slowest_of(calls, fresh))
  Console.print("the slowest call: {time.micros()} us, against {usual.micros()} us")
  check(time <= usual * 10, "no call that keeps the number of pages takes time by the directory")
}

fn main() {
  var sparse = store_of(List.filled_by(300_000, n => copy "user:{n}".bytes))
  removed = keys_in(sparse, sparse.map.page_ids()[..297_000])
  sparse.batch(removed.map(key => BatchStep.remove(key)))
  check(sparse.map.size == 3000, "3,000 entries are left")
  check(sparse.get_many(removed).all(value => value is none), "the others are gone")

  left = keys_in(sparse, sparse.map.page_ids())
  var fresh = store_of(left)
  compare_random_calls(sparse, fresh, left)
  for is_batched in [false, true] { compare_counting(edit sparse, edit fresh, is_batched) }
}
