# loosepages
This package is a hash map for a table that's too big to keep in memory. The entries live in pages of a fixed size, which you keep in a file, a database or anywhere else. The package keeps only a small directory that says which page each key is in, so a lookup normally needs just one page.

It does no input or output itself. When a call needs a page, it asks you for it. When a call changes the table, it gives you the pages to write. It checks each page that you hand in, and refuses one that's damaged or outdated.

Add it to a project with `stet add PATH_TO_THIS_FOLDER local/loosepages`.

## Keeping a table in a file
A table needs two files. One has the pages, each at its id times the page size. The other has the saved map, which is everything but the pages. This program puts some entries, saves them, and opens the table again.

```stet
import io
import local/loosepages { PageId, PagedMap }

const pages_path: Path = "birds.pages"
const map_path: Path = "birds.map"

type Table { map: PagedMap, file: io.File }

// Opens the table as it was last saved, or starts an empty one.
fn Table.open() -> Table {
  map = PagedMap.restore(io.read(map_path)) catch io.Error { reason: :missing, .. } {
    PagedMap.new(Random.bytes(16))
  }

  // The last run may have crashed. So make its save durable, and cut off the room that it added.
  io.sync_parent(map_path)
  file = io.open_to_write(pages_path)
  file.resize(map.id_limit() * map.options.page_size)
  Table { map, file }
}

// If the file ends too soon, this returns no bytes, which the map refuses.
fn read_page(file: io.File, page_size: Size, id: PageId) -> List<u8> {
  file.read_exact(Int(id) * page_size, page_size) else []
}

fn Table.get(self, key: [u8]) -> List<u8>? {
  @map.get(key, id => read_page(@file, @map.options.page_size, id))
}

// A discarded page can stay in the file, since the map will use its id again.
fn Table.put(edit self, key: [u8], value: [u8]) {
  page_size = @map.options.page_size
  changes = @map.put(key, value, id => read_page(@file, page_size, id))
  for write in changes.writes { @file.write_at(Int(write.id) * page_size, write.bytes) }
}

// The pages have to be durable before the map that refers to them.
fn Table.save(edit self) {
  _ = @map.save(saved => {
    @file.sync()
    io.save_private(map_path, saved)
  })
}

fn add_birds() {
  var birds = Table.open()
  birds.put("gull", "gray")
  birds.put("tern", "white")
  birds.save()
  birds.put("auk", "black")  // This is never saved, as if the program had crashed.
}

fn main() {
  _lock = io.lock("birds.lock")  // Only one program at a time may use the files.
  add_birds()

  birds = Table.open()
  Console.print("{birds.map.size} entries")
  for name in ["gull", "tern", "auk"] {
    color = birds.get(name) else "not there"
    Console.print("{name}: {color.utf8_lossy()}")
  }
}
```

Put it in src/main.stet, and run `stet needs --fix` to let it use its files. Then `stet run src/main.stet` prints this:

```text
2 entries
gull: gray
tern: white
auk: not there
```

A change only lasts once you've saved. Until then the last save's pages are left alone, so a crash takes you back to that save. If a write or a sync fails, stop using that `Table` and open it again. The section on saving says why.

## Calls
Keys and values are bytes. A call that needs a page calls your function `fetch` with the page's id. The page that a key's hash selects, followed by any overflow pages, is called the key's *chain*.

| Call | What it does |
|-|-|
| `PagedMap.new(secret, options)` | Makes an empty map, which has no pages. The secret is 16 random bytes that key the hash and the check of each page. |
| `get(key, fetch)` | Returns the value, or none. |
| `put(key, value, fetch)`, `remove(key, fetch)` | Return `Changes`: the key's `previous` value, and the `writes` and `discards` to apply before the next operation. |
| `pages_for(key)` | Names the key's page and its overflow pages, so that you can fetch ahead. |
| `batch(steps, fetch)` | Does many puts and removals, or none of them. See Batches. |
| `get_many(keys, fetch)` | Returns a value or none for each key, in order. It fetches no page twice. |
| `pages_for_many(keys)` | Names the pages of all those keys' chains, in ascending order without repeats. |
| `pages_for_batch(steps, fetch)` | Names all the pages that the batch will fetch, in the same way, and changes nothing. See Fetching ahead. |
| `clear()` | Empties the map, without needing any page. Returns `Cleared`: how many entries it `removed`, and the `discards`. See Emptying. |
| `page_ids()`, `entries_in(id, bytes)` | List the pages in use, and the entries in one of them. |
| `id_limit()` | Says how many pages a file needs room for, since each page that's in use or kept for a save has a lower id. Only `clear` brings it down. |
| `save(store)`, `PagedMap.restore(saved)` | Save and restore everything but the pages. |
| `size`, `page_count()`, `depth()`, `max_entry_size()` | The number of entries, of pages and of the directory's bits, and the most bytes in an entry. |

A call fails with `Refused { id, reason }` if it's handed a page that's outdated, damaged, or from another id or another map. A put fails with `TooLarge` if the entry can't fit in a page, and `restore` with `Unreadable` if the bytes are damaged or contradict each other. A failure of `fetch` passes through, and you can repeat the call once you have the page. Each page and save has a CRC-32C, which catches accidents. The map also remembers a 64-bit SipHash-2-4 digest of each page, keyed by the secret, so nobody who lacks that can choose values that get another page accepted. A save can be forged, and an earlier release's pages have a weaker check. See Saving.

A damaged page only blocks the keys of its own range, and that range doesn't grow as you remove other keys. A removal, a shorter value or a batch also fails if it's due to merge with that page's entries. That can only happen to a call that shrinks a page in the sibling range.

| Field of `Options` | Default | Meaning |
|-|-|-|
| `page_size` | 4096 | From 32 bytes to just under 4 GiB. A page has a 20-byte header, and each entry takes 12 bytes more than its key and value. |
| `max_slots_per_page` | 16 | The directory doesn't double past this many slots for each page in use. |
| `max_depth` | 32 | Nor past this many bits. |

Keys that no split can separate within those two limits spill into overflow pages. A put or a removal fetches its whole chain, and any sibling page that it merges with.

The examples below keep their pages in a Map, to stay short. This is how to apply a change to one:

```stet
import local/loosepages { Changes, PageId }

fn apply(edit pages: Map<PageId, List<u8>>, changes: Changes) {
  for write in changes.writes { pages[write.id] = write.bytes }
  for id in changes.discards { _ = pages.swap_remove(id) }
}
```

## Batches
A batch leaves the entries as if its steps had been done in order, but fetches and writes each page at most once. It returns `BatchChanges`: each step's `previous` value, and one set of `writes` and `discards`.

```stet
import local/loosepages { BatchStep, ConditionUnmet, PageId, PagedMap }

// Moves a value to a new key. If either key isn't as expected, neither changes.
fn rename(edit map: PagedMap, edit pages: Map<PageId, List<u8>>, value: [u8]) {
  steps = [BatchStep.remove("gull", :if_value(value)), BatchStep.put("tern", value, :if_absent)]
  changes = map.batch(steps, id => pages[id]) catch ConditionUnmet(unmet) {
    Console.print("step {unmet.position} found another value")
    return
  }

  for write in changes.writes { pages[write.id] = write.bytes }
  for id in changes.discards { _ = pages.swap_remove(id) }
}
```

A step's condition is `:always`, which is the default, `:if_absent` or `:if_value(bytes)`. It's judged after the batch's earlier steps, and an empty value isn't absent. A batch that fails changes nothing. Besides `Refused` and a failure of `fetch`, it can fail with these, whose positions count from 0:
- `StepTooLarge { position, size, limit }`, before any fetch, for the first entry that can't fit in a page.
- `ConditionUnmet { position, found }`, for the first condition that isn't met.

A batch fetches only from its keys' chains and the siblings that it merges with. It leaves alone a chain whose entries end as they began, unless a sibling merges with it, so importing the same data again writes nothing. The directory may double as far as the pages that the batch leaves can afford.

Until it returns, a batch holds all the pages that it fetches and writes, and it can need about twice their memory. One that wrote 1.2 GB needed 2.5 GB on top of its steps. So divide a large import into several batches.

## Fetching ahead
`pages_for` and `pages_for_many` name all that a lookup can need. A batch may also need siblings to merge with, and which ones depends on its keys' values. So if your pages are far away, fetch them in two rounds: first the keys' chains, and then whatever else `pages_for_batch` names.

```stet
import local/loosepages { BatchChanges, BatchStep, PageId, PagedMap }

// `download` is your own, and adds the pages that have these ids.
fn batch_from_afar<E>(
  edit map: PagedMap,
  steps: [BatchStep],
  download: fn([PageId], edit Map<PageId, List<u8>>) fails E,
) -> BatchChanges {
  var pages = Map<PageId, List<u8>>()
  download(map.pages_for_many(steps.map(step => step.key)), edit pages)
  needed = map.pages_for_batch(steps, id => pages[id])
  download(needed.filter(id => not pages.has(id)), edit pages)
  map.batch(steps, id => pages[id])
}
```

The batch then lacks no page, so long as the map hasn't changed in between. Asking only fetches from the keys' chains. It fails as the batch would for a step that's too large, a condition that isn't met, or a page that it fetches and refuses. To fetch ahead for a single put or removal, make it a batch of one step.

## Saving
Until your next `save` succeeds, no operation overwrites or discards a page that the last one refers to. So if `store` syncs the pages and then atomically replaces the saved bytes, a crash takes you back to your last save. The saved bytes include the secret.

- Discard the pages that `save` returns before your next put, removal or batch, or not at all, since that may use their ids again.
- If you can't apply some `Changes`, try them again or restore the last save. If you can't sync the pages, restore it, since a second sync may succeed without saving them.
- A restored map only protects its own save's pages. After a failed `save`, your store may have that save or an earlier one. Restore the one that it has, and make sure that it's durable before you change the map.
- Each failed save keeps its pages until one succeeds, so the file grows for as long as saves fail. In a table of 10,000 entries, fifty failed saves, each after 1,000 puts, took the room from 482 pages to 22,488.

The first example cuts its file back to `id_limit()` pages when it opens it, in case an earlier run couldn't sync the space beyond them. demo/main.stet counts words in the same way, and is tested against crashes. Run it twice to see the counts go up:

    stet build demo/main.stet -o tmp/demo
    (cd tmp && ./demo gull tern gull)

Earlier releases' saves are restored as usual, but **their pages keep a weaker check until they're rewritten,** and reading or saving doesn't rewrite them. The section on repairs says how to rewrite them. The first release's pages have only the CRC-32C, which misses a change to a value that ends in its own CRC-32C. Later ones also have an XXH64 digest, but someone who chooses your values can defeat both. No earlier release can restore a save that has a page which this one wrote.

## Repairs
A `put` writes its key's page even if the key already has that value. A batch doesn't, so use single puts for these two repairs:
- **To give an earlier release's pages the newest check,** put one entry of each page again, and save. List those entries first, since pages move as they're written. The file needs room for both copies of each page until you save.
- **To separate spilled keys that the directory can now afford,** put a key's value again if `pages_for` names more than one page. Many keys spill if you reload a table singly in the order that it was listed, since that's mostly the order of their hashes.

```stet
import local/loosepages { PageId, PagedMap }

// `apply` is from the section on calls.
fn renew_checks(edit map: PagedMap, edit pages: Map<PageId, List<u8>>) {
  entries = map.page_ids().map(id => map.entries_in(id, pages[id])[0])
  for (key, value) in entries {
    changes = map.put(key, value, id => pages[id])
    apply(edit pages, changes)
  }
}

fn separate(edit map: PagedMap, edit pages: Map<PageId, List<u8>>, keys: [List<u8>]) {
  for key in keys {
    if map.pages_for(key).size <= 1 { continue }
    value = map.get(key, id => pages[id]) else continue
    changes = map.put(key, value, id => pages[id])
    apply(edit pages, changes)
  }
}
```

## Emptying
`clear` fetches nothing, writes nothing and can't fail, so it works even if pages are lost or damaged. Its `discards` are in ascending order, without repeats. The map keeps its options and its secret, and new pages count up from the lowest id that no save needs.

To get the file's space back, cut it to `id_limit()` pages after `clear`. If the map has never been saved, that's 0. Otherwise the last save's pages are kept, as they are after any change, so that a crash still takes you back to that save. `clear` doesn't discard them, `id_limit()` still covers them, and your next `save` returns them. To get their room back too, save the emptied map and clear it again:

```stet
import io
import local/loosepages { PagedMap }

// Discarded pages need no work here, since they're cut off.
fn empty(edit map: PagedMap, pages: io.File, map_path: Path) {
  _ = map.clear()
  _ = map.save(saved => io.save_private(map_path, saved))  // From here, a crash finds no entries.
  _ = map.clear()
  pages.resize(map.id_limit() * map.options.page_size)
}
```

A save records `id_limit()`, so a map that's restored from that one asks for the old room until you clear it. Your next save records the new room. If a crash during a reload should leave you the old table, just clear, reload and then save. The file then needs room for both tables.

## Speed and room
These timings are from bench/main.stet, with 4 KiB pages in memory and 8-byte keys. About half of the time goes on the pages' digests.

| Entries | Values | Pages | Directory slots | Fetches for each get | Get | Put |
|-:|-|-:|-:|-:|-:|-:|
| 10,000,000 | 0 to 64 bytes | 184,000 | 262,144 | 1.000 | 2.3 µs | 3.7 µs |
| 300,000 | up to a whole page | 236,000 | 2,097,152 | 1.044 | 2.4 µs | 6.2 µs |

    stet build bench/main.stet -o tmp/bench
    tmp/bench 300000 4096 4056

In test/large_batches.stet, one batch loads a million entries of 20 to 200 bytes in 1.5 s, with no fetch and one write for each page. Looking them all up takes 0.7 s, and the same batch again 1.1 s. Emptying that map takes about a millisecond. On that table, a batch of two puts takes about 1.3 times as long as two single puts. Fetching ahead for a batch of 100,000 removals takes less time than the batch does.

The time and memory of a put, a removal or a batch follow its steps and the pages that it touches. The directory may stay large after many removals, but that doesn't slow them, or a lookup. test/sparse_map.stet times them with 3,000 entries under 4 million slots. Only these take time by the directory's size:
- `save` and `restore`, which also go through every page id. So save after many changes, and not after each.
- A change that doubles it, to split a page or to separate spilled keys.
- A change that halves it, which only happens when the number of pages changes.

Sibling pages merge as their entries are removed, but pages beside emptied ranges may stay unmerged. Removing nine tenths of 200,000 entries, with values of 1,500 to 3,000 bytes, left 17,851 pages, where the release before left 12,731. That's the price of never handing a range to a page that may be damaged.

## What's proved and what's only tested
It's proved that the map gives the right answers. So long as you apply its changes and hand back the pages that you have, you get the last value that you put under a key. A batch does all of its steps or none, and a change that fails leaves the map as it was. No page exceeds its capacity, and a page that has been replaced is never accepted again. The last save's pages are left alone, so a map that's restored from it has the entries that you saved.

It's only tested that damaged and partly written pages are refused, that every real save can be restored, and that sparse pages merge. So is speed, and so is everything to do with real files and crashes. A forged save is checked as it's restored, but can get through.

The rest of this section gives each rule exactly, with its limits. The claims are on the calls in loosepages.stet, batching.stet, searching.stet and saving.stet, and proved.stet puts them together for any run of calls. Below, a *change* is a put, a removal, a batch or `clear`.

The proofs share three limits:
- They're about calls that don't panic.
- They assume that `fetch` has no effects, and answers the same each time it's given an id during a call. One that reads a file is only tested, and pages that change during a call aren't covered.
- They count the pages that a call checks, and not those that it fetches. That it checks each page that it fetches is only tested.

### Proved, if you keep the pages correctly
These hold if you apply each `Changes`, and `fetch` either fails or returns the page that you have.
- You get back the last value that you put under a key, and none once you've removed it or emptied the map. `previous`, `removed` and `size` are right, and no current page is refused. `get_many` answers as `get` would.
- A batch that succeeds has met every condition, and leaves the entries, the size and the `previous` values that its steps would one at a time. `ConditionUnmet` names the first step whose condition isn't met, and the value that it found.
- Every entry is in the pages just once, in its key's chain.
- A page only splits if its entries don't fit in it. The directory only grows for such a split, and not past the limits in `Options`. That a batch keeps within `max_slots_per_page` is only tested.
- A lookup checks no more pages than the key's chain has. A chain has overflow pages only if its entries don't fit in one page, and the directory couldn't afford to separate them when the chain last changed. For a batch, the second part is only proved up to a directory of `max_slots_per_page` slots in all. So it's only tested that a lookup normally needs one page after a large batch.
- If `restore` accepts your last save, you get the entries that you saved, whatever changes followed it. That holds even if you emptied the map and cut the file back to `id_limit()`. A save is no longer protected once a later one succeeds.

### Proved, whatever bytes are handed in as a page or as a save
- No page exceeds its capacity, and every page that you're given to write has exactly the page size.
- A put fails with `TooLarge` just when its entry has more than `max_entry_size()` bytes. A batch fails with `StepTooLarge` just when one of its entries has, and names the first. A put, a removal or a batch that fails leaves the map as it was.
- A batch or a `get_many` checks no page twice, and `get_many` only checks those of its keys' chains. `pages_for_many` names just those, in order and once each. `pages_for_batch` also checks only those, and none twice.
- `clear` never panics. Whatever has become of the pages, it leaves a map with no entries, no pages in use and a directory of no bits, with the same options and secret. Its `discards` are in ascending order. `id_limit()` then ends just past the last page that's kept for a save, and it's 0 if there's none, as after a save and a second `clear`.
- Once a change has overwritten a page, discarded it or stopped using it, that old page is always refused, even by a map that's restored from a later save. A put, a removal, a batch or a `get_many` fails if it refuses a page. `get` never takes a value from such a page, but that it fails instead of answering none is only tested.
- No put, removal or batch changes which keys have a page in their chain, if it would refuse that page. That only keys of the sibling range can be due to merge with it is only tested.
- Until another save succeeds, no change writes or discards a page of the last save, or leaves it outside `id_limit()`.
- A change discards just the pages that it takes out of use and that no save needs, and it names no page twice. `restore` discards nothing, so it's up to you to discard any page that isn't in the restored map's `page_ids()`.
- The directory doubles just when a page that splits already uses all its bits, and grows in no other way.
- Each page in use is in just one chain, and every call ends if your `fetch` and `store` do.
- No index, conversion or `require` inside the package can fail. It can still panic if the secret isn't 16 bytes, if it runs out of memory or of its 2^32 page ids, or if a count of entries, pages or versions overflows. `stet add` reports the ids and those counts as three calls of `panic` and three guards. It also reports four loops, since it doesn't use the claim that shows that they end.

### Checked as it runs
`restore` refuses a save whose directory, links, free ids, versions or sizes contradict each other. It can't compare them with the pages, so keep saves where nobody can forge them:
- With a forged secret each page is refused as foreign, but a lookup in a range that has no page answers none.
- If two chains are swapped, a lookup answers none for their keys, and nothing is refused.
- A forged size stays wrong. A removal or a batch is refused if it would take it below 0, and `restore` may refuse a later save.
- Forged `options` are believed, and can make a put ask for gigabytes of memory.

### Only tested
Most of these are checked against a plain Map, after each of many generated steps.
- `restore` accepts every real save.
- Sparse siblings merge when one of them shrinks, and the directory shrinks.
- A call fetches each page at most once, and a call for one key fetches no more than it has to. It only writes the pages whose entries change, and the page of a key that's put, even with the value that it had. A batch leaves unchanged chains alone, and `get_many` stops at the page where it finds a chain's last key.
- `pages_for_batch` names just the pages that the batch then fetches.
- A batch doubles the directory as far as its pages can afford, and no further.
- The time of a put, a removal or a batch follows its steps and pages, and not the size of the table or the directory, apart from the calls that are listed under Speed and room.
- After `clear`, new pages count up from the bottom.
- Damaged, partly written and foreign pages are refused. So is a page that was written after the save that you restored. That goes for chosen values too, since the check of a page depends on the secret. It rests on SipHash, and doesn't cover a page that an earlier release wrote.
- Pages have the bytes that they had in the first release, and each earlier release's saves can be restored.
- The demo's counts survive a crash, a power cut, a full disk or a failed call at any point in a run.

An importer's build doesn't prove the claims again, though its first `stet add` takes a minute or two. slow/importer.sh tests that, and runs the first example as it's shown here. The gate doesn't run that script.
