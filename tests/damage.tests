// A damaged page blocks its own keys, and doesn't take over others.

import loosepages { BatchStep, Options, PageId, PagedMap, Refused, parent_range }
import random

import ./model { play_on }
import ./shelf { Shelf, hash_of, keys_under, nearly_sparse_pair }

// Returns the shelf's keys that are in this page's chain, and the others.
fn divide(shelf: Shelf, keys: [Text], id: PageId) -> (List<Text>, List<Text>) {
  (
    keys.filter(key => shelf.map.pages_for(key).has(id)),
    keys.filter(key => not shelf.map.pages_for(key).has(id)),
  )
}

test "a batch that removes the keys of all the other pages doesn't hand them to a damaged one" {
  set_time_limit(120s)
  var shelf = Shelf.new(Options {})
  (keys, value) = (keys_under("", 10_000), "x".repeat(100))
  for key in keys { shelf.put(key, value) }
  bad = shelf.map.pages_for(keys[0])[0]
  (blocked, others) = divide(shelf, keys, bad)
  shelf.pages[bad][2000] ^= 1

  shelf.batch(others.map(key => BatchStep.remove(key.bytes)))
  expect not shelf.fetched.has(bad)
  for key in others { expect shelf.get(key) is none }
  for key in others { shelf.put(key, value) }
  for key in blocked { expect shelf.get(key) fails Refused { reason: :damaged, .. } }

  shelf.pages[bad][2000] ^= 1
  expect shelf.map.size == 10_000 and keys.all(key => shelf.get(key) == value.bytes)
}

test "nor do single removals, which only fetch from their own chains" {
  var shelf = Shelf.new(Options { page_size: 64 })
  (keys, value) = (keys_under("", 100), "x".repeat(26))
  for key in keys { shelf.put(key, value) }
  lone = try keys.first_where(key => shelf.map.pages_for(key).size == 1)
  bad = shelf.map.pages_for(lone)[0]
  others = divide(shelf, keys, bad).1
  shelf.pages[bad][40] ^= 1

  for key in others {
    chain = shelf.map.pages_for(key)
    expect shelf.remove(key).previous == value.bytes and shelf.fetched == chain
  }

  for key in others { shelf.put(key, value) }
  expect others.size == 99 and shelf.map.size == 100
}

test "a change that's due to merge with a damaged page is refused, though asking about it isn't" {
  var shelf = nearly_sparse_pair()
  (bad, own) = (shelf.map.pages_for("a")[0], shelf.map.pages_for("e")[0])
  steps = [BatchStep.put("e", "")]
  shelf.pages[bad][50] ^= 1
  expect shelf.pages_for_batch(steps) == [0, 1] and shelf.fetched == [own]

  damaged = Refused { id: bad, reason: :damaged }
  expect shelf.batch(steps) fails Refused(batched) and batched == damaged
  expect shelf.put("e", "") fails Refused(single) and single == damaged

  shelf.pages[bad][50] ^= 1
  shelf.batch(steps)
  expect shelf.fetched == [own, bad] and shelf.map.page_count() == 1
}

test "a damaged overflow page only blocks the calls that reach it, or that change its chain" {
  var shelf = Shelf.new(Options { page_size: 34, max_depth: 0 })
  for key in ["a", "b", "c"] { shelf.put(key, "1") }
  [first, _, last] = shelf.map.pages_for("a") else panic("the chain should have three pages")
  shelf.pages[last][33] ^= 1
  expect shelf.get("a") == "1".bytes and shelf.fetched == [first]
  expect shelf.batch([BatchStep.put("a", "1")]).writes == [] and shelf.fetched == [first]

  damaged = Refused { id: last, reason: :damaged }
  expect shelf.put("a", "1") fails Refused(single) and single == damaged
  expect shelf.batch([BatchStep.put("a", "2")]) fails Refused(batched) and batched == damaged
}

fn Shelf.set_all(edit self, steps: [BatchStep], is_batched: Bool) {
  if is_batched {
    @batch(steps)
  } else {
    for step in steps {
      if step.value is some(value) { @put(step.key, value) } else { @remove(step.key) }
    }
  }
}

test "a damaged page blocks the same keys, whatever is done to the others" (seed: u64) {
  set_time_limit(120s)
  var rng = random.new(seed)
  largest = try rng.choice([10, 30, 95])
  var shelf = Shelf.new(Options { page_size: 128, max_depth: try rng.choice([2, 4, 32, 32]) })
  keys: List<List<u8>> = List.filled_by(48, key => [u8(key)])
  var model = Map.of(keys, key => (key, rng.bytes(rng.below(largest + 1))))
  for key, value in model { shelf.put(key, value) }

  bad = try rng.choice(shelf.map.page_ids())
  blocked = keys.filter(key => shelf.map.pages_for(key).has(bad))
  family = parent_range(shelf.map, blocked[0])
  shelf.pages[bad][64] ^= 1

  for percent_puts in [10, 70, 0, 50] {
    for _ in 0..40 {
      steps = rng.sample(keys, try rng.choice([1, 1, 1, 4])).map(key => BatchStep {
        key,
        value: if rng.below(100) < percent_puts { rng.bytes(rng.below(largest + 1)) } else { none },
      })

      shelf.set_all(steps, is_batched: steps.size > 1 or rng.chance(0.5)) catch Refused(refused) {
        // Another key is only refused if it shrinks a sibling, which may then be due to merge.
        expect refused.id == bad
          and steps.any(
            step => blocked.has(step.key)
              or family.covers(hash_of(step.key))
                and (step.value?.size else -1) < (model.get(step.key)?.size else -1)
          )

        continue
      }

      _ = play_on(edit model, steps)
      expect keys.filter(key => shelf.map.pages_for(key).has(bad)) == blocked
    }

    shelf.map = PagedMap.restore(shelf.save())
  }

  shelf.pages[bad][64] ^= 1
  expect shelf.get_many(keys) == keys.map(key => copy model.get(key))
}
