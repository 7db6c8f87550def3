// Random runs of puts, removals, batches and emptying, beside the plain Map of tests/model.tests.
//
// After each step, a Trial checks the entries, the pages that hold them, and how those have split,
// spilled and merged. It also checks that a bad page would have left the map as it was, and that a
// save of it can be restored. Crashes, damage and forgery have their own files in tests/.

import random

import ./tests/model { bits_of, footprint, play_on, read_page }
import ./tests/shelf { Shelf, Unavailable, hash_of }

type Trial {
  shelf: Shelf,
  model: Map<List<u8>, List<u8>> = Map(),
  // The latest page under each id that has been replaced or discarded.
  outdated: Map<PageId, List<u8>> = Map(),
}

// Puts the value, or removes the key if there's none.
fn PagedMap.set<E>(
  edit self,
  key: [u8],
  value: List<u8>?,
  fetch: fn(PageId) -> List<u8> fails E,
) -> Changes {
  if value is some(bytes) { @put(key, bytes, fetch) } else { @remove(key, fetch) }
}

fn Trial.step(edit self, key: [u8], value: List<u8>?) {
  (before, earlier) = (copy @shelf, copy @model)
  changes = if value is some(bytes) { @shelf.put(key, bytes) } else { @shelf.remove(key) }
  previous = if value is some(bytes) { @model.put(key, bytes) } else { @model.swap_remove(key) }
  expect changes.previous == previous

  // A put writes its key's page, even if the value is the same.
  if value is not none {
    expect changes.writes.any(write => read_page(write.bytes).any(entry => entry.0 == key))
  }

  // The same step would have changed nothing if any page that it needed had been bad.
  for bad in @shelf.fetched {
    var map = copy before.map
    expect map.set(key, value, id => if id == bad {
      fail Unavailable {}
    } else {
      before.pages[id]
    }) fails Unavailable {}

    if @outdated.get(bad) is some(bytes) {
      expect map.set(key, value, id => if id == bad {
        bytes
      } else {
        before.pages[id]
      }) fails Refused { reason: :outdated, .. }
    }

    expect map == before.map
  }

  for id in changes.writes.map(write => write.id) + changes.discards {
    if before.pages.get(id) is some(bytes) { @outdated[id] = bytes }
  }

  if @shelf.map.depth() > before.map.depth() { @check_doubling(before.pages.size) }
  @check_halving(before.map)
  @check_pages()
  @check_buckets()
  if value is not none or previous is not none { @check_merging([key], before.map, earlier) }
  @check_restoring()
  expect @shelf.get(key) == value and @shelf.map.pages_for(key).starts_with(@shelf.fetched)
}

fn Trial.batch(edit self, steps: [BatchStep]) {
  before = copy @shelf
  var model = copy @model
  previous = play_on(edit model, steps) catch unmet {
    expect @shelf.batch(steps) fails ConditionUnmet(failure) and failure == unmet
    expect @shelf.pages_for_batch(steps) fails ConditionUnmet(asked) and asked == unmet
    expect @shelf.map == before.map
    return
  }

  // Asking only needs the keys' chains, and names just the pages that the batch then fetches.
  keys = steps.map(step => step.key)
  own = before.map.pages_for_many(keys)
  needed = @shelf.pages_for_batch(steps)
  expect @shelf.fetched.all(id => own.has(id))
  changes = @shelf.batch(steps)
  expect changes.previous == previous and needed == @shelf.fetched.sorted()
  edited = keys.filter(key => model.get(key) != @model.get(key))
  earlier = replace(edit @model, model)

  // The same batch would have changed nothing if any page that it needed had been bad.
  for bad in @shelf.fetched {
    var map = copy before.map
    stale = @outdated.get(bad) else []
    expect map.batch(steps, id => if id == bad { stale } else { before.pages[id] }) fails Refused(
      refused
    ) and refused.id == bad
    expect map == before.map
  }

  named = changes.writes.map(write => write.id) + changes.discards
  for id in named {
    if before.pages.get(id) is some(bytes) { @outdated[id] = bytes }
  }

  // Other pages are only fetched or given up if they've merged with those of an edited key.
  changed = before.map.pages_for_many(edited)
  for id, bytes in before.pages {
    if named.has(id) and not changed.has(id) or @shelf.fetched.has(id) and not own.has(id) {
      bucket = @shelf.map.directory.bucket_of(hash_of(read_page(bytes)[0].0))
      expect edited.any(key => bucket.covers(hash_of(key)))
      expect @model.any(
        (key, _) => bucket.covers(hash_of(key)) and not before.map.pages_for(key).has(id)
      )
    }
  }

  if @shelf.map.depth() > before.map.depth() { @check_doubling(@shelf.pages.size) }
  for key in edited { @check_spilling(key) }
  @check_halving(before.map)
  @check_pages()
  @check_buckets()
  @check_merging(edited, before.map, earlier)
  @check_restoring()
  expect @shelf.get_many(keys) == keys.map(key => copy @model.get(key))
}

fn Trial.clear(edit self) {
  for id, bytes in @shelf.pages { @outdated[id] = bytes }
  expect @shelf.clear().removed == @model.size
  @model.clear()
  expect @shelf.map.depth() == 0 and @shelf.map.id_limit() == 0
  @check_pages()
  @check_restoring()
}

// If a batch has changed the key's chain and left it spilled, its keys agree in all the bits that
// the pages afford. Separating keys can pack them in fewer pages, so the last bit is let off.
fn Trial.check_spilling(self, key: [u8]) {
  (chain, options) = (@shelf.map.pages_for(key), @shelf.map.options)
  spilled = @model.keys().filter(other => @shelf.map.pages_for(other) == chain)
  if chain.size <= 1 or not @model.has(key) { return }
  slots = u64(@shelf.pages.size * options.max_slots_per_page)
  depth = min(max(slots.bit_width() - 2, 0), options.max_depth)
  expect spilled.all(other => bits_of(other, depth) == bits_of(key, depth))
}

// The directory needed its last bit, and could afford it.
fn Trial.check_doubling(self, page_count: Size) {
  (depth, options) = (@shelf.map.depth(), @shelf.map.options)
  expect depth <= options.max_depth and 1 << depth <= page_count * options.max_slots_per_page
  expect @model.keys().group_by(key => bits_of(key, depth - 1)).any((_, keys) => {
    keys.sum(key => footprint(key, @model[key])) > options.page_size - 20
      and keys.any(key => bits_of(key, depth) != bits_of(keys[0], depth))
  })
}

// Once the number of pages has changed, the directory needs its last bit, or has at most twice the
// slots that it could double to. Until then it doesn't halve.
fn Trial.check_halving(self, before: PagedMap) {
  map = @shelf.map
  if map.page_count() == before.page_count() {
    expect map.depth() >= before.depth()
    return
  }

  expect 1 << map.depth() <= 2 * @shelf.pages.size * map.options.max_slots_per_page
    or map.depth() == 0
    or @model.any((key, _) => map.directory.bucket_of(hash_of(key)).depth == map.depth())
}

// The pages hold just the model's entries, each once and in the chain that its hash selects.
fn Trial.check_pages(self) {
  map = @shelf.map
  var found = Map<List<u8>, List<u8>>()
  for id, bytes in @shelf.pages {
    entries = read_page(bytes)
    expect not entries.is_empty()
    for (key, value) in entries {
      slot = Prefix { bits: bits_of(key, map.depth()), depth: map.depth() }
      expect map.pages_of(slot).has(id) and found.put(key, value) is none
    }
  }

  expect found == @model and map.size == @model.size
  expect map.page_ids() == @shelf.pages.keys().sorted() and map.page_count() == @shelf.pages.size
}

fn loads_in(map: PagedMap, model: Map<List<u8>, List<u8>>) -> Map<Prefix, Int> {
  var loads = Map<Prefix, Int>()
  for key, value in model {
    loads.get_or_insert(map.directory.bucket_of(hash_of(key)), 0) += footprint(key, value)
  }

  loads
}

// No bucket spills unless it's too full for a page, and no two siblings are both empty.
fn Trial.check_buckets(self) {
  map = @shelf.map
  loads = loads_in(map, @model)
  var start = 0
  while start < 1 << 32 {
    bucket = map.directory.bucket_of(u32(start))
    load = loads.get(bucket) else 0
    expect (map.pages_of(bucket).size > 1) == (load > map.options.page_size - 20)
    if map.directory.sibling_of(bucket) is some(sibling) { expect load > 0 or loads.has(sibling) }
    start = bucket.end()
  }
}

// No edited key's bucket is left with an empty sibling. Nor are the two left sparse, unless one has
// had an edit that didn't shrink it, which is no cause to fetch the other.
fn Trial.check_merging(
  self,
  edited: [List<u8>],
  before: PagedMap,
  earlier: Map<List<u8>, List<u8>>,
) {
  map = @shelf.map
  (loads, was, now) = (loads_in(map, @model), loads_in(before, earlier), loads_in(before, @model))
  unshrunk = edited.map(key => hash_of(key)).filter(hash => {
    bucket = before.directory.bucket_of(hash)
    (now.get(bucket) else 0) >= (was.get(bucket) else 0)
  })

  for key in edited {
    bucket = map.directory.bucket_of(hash_of(key))
    sibling = map.directory.sibling_of(bucket) else continue
    expect loads.has(sibling)
    load = loads.get(bucket) else continue
    expect 4 * (load + loads[sibling]) > 3 * (map.options.page_size - 20)
      or unshrunk.any(hash => bucket.parent().covers(hash))
  }
}

// None of the tests that `restore` makes refuses a real map.
fn Trial.check_restoring(self) {
  var shelf = Shelf { map: @shelf.map }
  saved = shelf.save()
  expect PagedMap.restore(saved) == shelf.map
}

type Step = put(u8, u8) | remove(u8)

test "generated steps keep every rule" (
  extra_bytes: u8,
  max_depth: Depth,
  slot_bits: u8,
  steps: List<Step>,
) {
  options = Options {
    page_size: 33 + Int(extra_bytes),
    max_depth,
    max_slots_per_page: u32(1) << (slot_bits % 8),
  }

  var trial = Trial { shelf: Shelf.new(options) }
  for step in steps {
    match step {
      :put(key, byte) =>
        trial.step([key % 24], List.filled(Int(byte) % (Int(extra_bytes) + 1), byte))
      :remove(key) => trial.step([key % 24], none)
    }
  }
}

test "a map keeps every rule as it grows, shrinks and empties" (seed: u64) {
  set_time_limit(120s)
  var rng = random.new(seed)
  max_depth = try rng.choice([0, 2, 4, 32, 32, 32])
  largest = try rng.choice([4, 30, 95])
  var trial = Trial { shelf: Shelf.new(Options { page_size: 128, max_depth }) }
  for percent_puts in [90, 30, 70] {
    for _ in 0..60 {
      value = List.filled(rng.below(largest + 1), u8(rng.below(256)))
      key = u8(rng.below(48))
      trial.step([key], if rng.below(100) < percent_puts { value } else { none })
    }
  }

  for key in 0..48 { trial.step([u8(key)], none) }
  expect trial.shelf.map.depth() == 0
}

// A step's condition is nearly always one that's met, or few batches would succeed.
fn random_batch(
  edit rng: random.Rng,
  model: Map<List<u8>, List<u8>>,
  largest: Int,
) -> List<BatchStep> {
  var steps = List<BatchStep>(), current = copy model
  percent_puts = rng.choice([0, 10, 50, 90, 100]) else never
  for _ in 0..(rng.choice([1, 3, 10, 100]) else never) {
    key: List<u8> = [u8(rng.below(48))]
    value = List.filled(rng.below(largest + 1), u8(rng.below(2)))
    condition: Condition = match rng.below(300) {
      0 => :if_absent
      1 => :if_value(value)
      2..=99 => if current.get(key) is some(held) { :if_value(held) } else { :if_absent }
      else => :always
    }

    if rng.below(100) < percent_puts {
      steps.push(BatchStep.put(key, value, condition))
      current[key] = value
    } else {
      steps.push(BatchStep.remove(key, condition))
      current.swap_remove(key)
    }
  }

  steps
}

test "batches keep every rule, among single calls" (seed: u64) {
  set_time_limit(120s)
  var rng = random.new(seed)
  max_depth = try rng.choice([0, 2, 4, 32, 32, 32])
  max_slots_per_page = try rng.choice([u32(1), 2, 16])
  largest = try rng.choice([1, 30, 95])
  var trial = Trial { shelf: Shelf.new(Options { page_size: 128, max_depth, max_slots_per_page }) }
  for _ in 0..20 {
    trial.batch(random_batch(edit rng, trial.model, largest))
    trial.step([u8(rng.below(48))], if rng.below(2) == 0 { [] } else { none })
  }

  trial.batch(trial.model.keys().map(key => BatchStep.remove(key)))
  expect trial.shelf.pages.is_empty() and trial.shelf.map.depth() == 0
}

test "a map that's emptied keeps every rule, and then uses the pages that a new one would" (
  seed: u64,
) {
  set_time_limit(120s)
  var rng = random.new(seed)
  options = Options { page_size: 128, max_depth: try rng.choice([0, 2, 32]) }
  var trial = Trial { shelf: Shelf.new(options) }
  for _ in 0..3 {
    var fresh = Shelf.new(options)
    for _ in 0..rng.below(5) {
      (steps, key) = (random_batch(edit rng, trial.model, 30), u8(rng.below(48)))
      trial.batch(steps)
      trial.step([key], "x")
      _ = fresh.batch(steps) catch ConditionUnmet { .. } {}
      fresh.put([key], "x")
      expect trial.shelf.map.directory == fresh.map.directory
      expect trial.shelf.map.id_limit() == fresh.map.id_limit()
    }

    trial.clear()
  }
}

// Only this file sees inside a map, so the tests in tests/ use these two helpers for that.

// The range of the key's bucket together with its sibling.
pub fn parent_range(map: PagedMap, key: [u8]) -> Prefix {
  map.directory.bucket_of(hash_of(key)).parent()
}

// What `restore` makes of the map's last save, if its size and options were forged.
pub fn restored_with(map: PagedMap, size: Size, options: Options) -> PagedMap? {
  PagedMap.of_saved(SavedMap { ..map.saved(), size, options })
}
