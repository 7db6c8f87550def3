// Loads a million entries in one batch, and checks that a batch's time follows its own size, that
// two rounds of fetching are enough for one, and that emptying the map takes far less.

import loosepages { BatchStep, Cleared, Options, PagedMap }

import ./store { Store, check, timed }

fn users(first: Int, count: Size) -> List<BatchStep> {
  List.filled_by(
    count,
    n => BatchStep.put("user:{first + n}".bytes, List.filled(20 + n % 181, u8(n % 256))),
  )
}

fn load(edit store: Store, steps: [BatchStep]) {
  keys = steps.map(step => step.key)
  var values = List<List<u8>?>()
  _ = timed("load", () => store.batch(steps))
  in_use = store.map.page_ids()
  check(store.fetched == [] and store.discarded == [], "a load fetches and discards nothing")
  check(store.written.sorted() == in_use, "a load writes just the pages in use")

  _ = timed("look up", () => values = store.get_many(keys))
  check(values == steps.map(step => step.value), "each key has its value")
  check(store.fetched.sorted() == in_use, "a lookup fetches each page once")

  _ = timed("load again", () => store.batch(steps))
  check(store.fetched.sorted() == in_use, "a second load fetches each page once")
  check(store.written == [] and store.discarded == [], "a second load changes no page")
}

// The best of several rounds is compared, since other work on the machine can slow any one of them.
fn compare_with_single_puts(edit store: Store) {
  var singly = 1h, in_pairs = 1h
  for round in 0..5 {
    steps = users(1_000_000 + round * 40_000, 40_000)
    singly = min(singly, timed("20,000 puts", () => {
      for step in steps[..20_000] { store.put(step.key, step.value else []) }
    }))

    in_pairs = min(in_pairs, timed("10,000 batches of two", () => {
      for pair in steps[20_000..].chunks(2) { store.batch(pair) }
    }))
  }

  check(in_pairs < singly * 3, "small batches take about as long as single puts")
}

fn empty_and_reload(steps: [BatchStep]) {
  var store = Store { map: PagedMap.new(Random.bytes(16)) }
  loading = timed("load", () => store.batch(steps))
  in_use = store.map.page_ids()

  var cleared = Cleared { removed: 0, discards: [] }
  emptying = timed("empty", () => cleared = store.map.clear())
  check(emptying < loading / 10, "emptying takes less than a tenth of the load's time")
  check(cleared == Cleared { removed: steps.size, discards: in_use }, "emptying removes everything")
  store.pages.truncate(store.map.id_limit())

  _ = timed("reload", () => store.batch(steps))
  check(store.fetched == [], "a reload fetches nothing")
  check(store.map.page_count() == in_use.size, "a reload uses as many pages as the load did")
  check(store.map.id_limit() == in_use.size, "the file needs room for just those pages")
}

data Missing {}

// Does a batch as README.md says to, with only the pages that the map names.
fn batch_in_two_rounds(edit map: PagedMap, far_pages: [List<u8>], steps: [BatchStep]) {
  first_round = map.pages_for_many(steps.map(step => step.key))
  var pages = Map.of(first_round, id => (id, far_pages[id]))
  needed = map.pages_for_batch(steps, id => pages.get(id) else fail Missing {})
  second_round = needed.filter(id => not pages.has(id))
  check(not second_round.is_empty(), "the batch merges with pages that have none of its keys")
  for id in second_round { pages[id] = far_pages[id] }
  _ = map.batch(steps, id => pages.get(id) else fail Missing {})
}

fn fetch_ahead(steps: [BatchStep]) {
  var store = Store { map: PagedMap.new(Random.bytes(16)) }
  store.batch(steps)
  removals = steps[..500_000].map(step => BatchStep.remove(step.key))
  store.batch(removals[..400_000])

  var alone = 1h, with_asking = 1h
  for _ in 0..3 {
    var map = copy store.map
    alone = min(alone, timed("remove 100,000", () => {
      _ = map.batch(removals[400_000..], id => store.pages[id])
    }))

    map = copy store.map
    with_asking = min(with_asking, timed("fetch ahead and remove 100,000", () => {
      batch_in_two_rounds(edit map, store.pages, removals[400_000..])
    }))

    check(map.size == 500_000, "half the entries are left")
  }

  check(with_asking <= alone * 5, "asking and the batch take at most five times as long as it does")
}

fn main() {
  steps = users(0, 1_000_000)
  empty_and_reload(steps)
  fetch_ahead(steps)

  var store = Store { map: PagedMap.new(Random.bytes(16)) }
  load(edit store, steps)
  check(steps.all(step => store.map.pages_for(step.key).size == 1), "each key's chain has one page")
  compare_with_single_puts(edit store)

  removals = users(10, 1_200_000).map(step => BatchStep.remove(step.key))
  _ = timed("remove all but 10", () => store.batch(removals))
  check(store.map.size == 10 and store.map.page_count() == 1, "the last entries share a page")

  // Searching for each key in turn would take hours with one long chain, or one large page.
  for options in [Options { max_depth: 0 }, Options { page_size: 1 << 27 }] {
    store = Store { map: PagedMap.new(Random.bytes(16), options) }
    load(edit store, steps[..500_000])
    _ = timed("remove half", () => store.batch(removals[..250_000]))
    check(store.map.size == 250_000, "half the entries are left")
  }
}
