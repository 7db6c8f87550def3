// A caller for the other tests, which keeps its pages in memory.

import crc
import loosepages { BatchChanges, BatchStep, Changes, Cleared, Options, PageId, PagedMap }
import siphash

pub const secret = [u8(7); 16]

pub fn hash_of(key: [u8]) -> u32 { u32(siphash.siphash13(secret, 0, key) >> 32) }

// Returns keys of six bytes whose hashes begin with these binary digits.
pub fn keys_under(bits: Str, count: Size) -> List<Text> {
  require bits.size <= 8 and bits.bytes.all(digit => digit is '0' | '1')

  var keys = List<Text>(), number = 0
  while keys.size < count {
    key = number.zero_pad(6)
    if hash_of(key).to_radix(2, 32).starts_with(bits) { keys.push(key) }
    number += 1
  }

  keys
}

pub fn key_under(bits: Str) -> Text { keys_under(bits, 1)[0] }

// The size of a page that's filled by this many such keys, with values of two bytes.
pub fn page_for(entries: Size) -> Size { 20 + entries * 20 }

// Changes a save, and puts its checksum right.
pub fn forged(saved: [u8], change: fn(edit List<u8>)) -> List<u8> {
  var body = copy saved[..saved.size - 4]
  change(edit body)
  body.put_le32(crc.crc32c(0, body))
  body
}

// What a caller's `fetch` or `store` fails with.
pub data Unavailable {}

pub data Shelf {
  map: PagedMap,
  pages: Map<PageId, List<u8>> = Map(),
  // The pages that the last operation asked for.
  fetched: List<PageId> = [],
}

pub fn Shelf.new(options: Options) -> Shelf { Shelf { map: PagedMap.new(secret, options) } }

fn fetch(pages: Map<PageId, List<u8>>, edit fetched: List<PageId>, id: PageId) -> List<u8> {
  expect not fetched.has(id)
  fetched.push(id)
  pages[id]
}

pub fn Shelf.get(edit self, key: [u8]) -> List<u8>? {
  @fetched.clear()
  @map.get(key, id => fetch(@pages, edit @fetched, id))
}

pub fn Shelf.get_many(edit self, keys: [List<u8>]) -> List<List<u8>?> {
  @fetched.clear()
  @map.get_many(keys, id => fetch(@pages, edit @fetched, id))
}

pub fn Shelf.pages_for_batch(edit self, steps: [BatchStep]) -> List<PageId> {
  @fetched.clear()
  @map.pages_for_batch(steps, id => fetch(@pages, edit @fetched, id))
}

pub fn Shelf.put(edit self, key: [u8], value: [u8]) -> ignorable Changes {
  @fetched.clear()
  changes = @map.put(key, value, id => fetch(@pages, edit @fetched, id))
  @apply(changes)
  changes
}

pub fn Shelf.remove(edit self, key: [u8]) -> ignorable Changes {
  @fetched.clear()
  changes = @map.remove(key, id => fetch(@pages, edit @fetched, id))
  @apply(changes)
  changes
}

pub fn Shelf.batch(edit self, steps: [BatchStep]) -> ignorable BatchChanges {
  @fetched.clear()
  changes = @map.batch(steps, id => fetch(@pages, edit @fetched, id))
  @apply(Changes { writes: changes.writes, discards: changes.discards })
  changes
}

// Afterward, the map has to ask for just enough room for the pages that are left.
pub fn Shelf.clear(edit self) -> ignorable Cleared {
  cleared = @map.clear()
  expect cleared.discards.is_sorted()
  @apply(Changes { discards: cleared.discards })
  expect @map.id_limit() == (@pages.keys().max().map(id => Int(id) + 1) else 0)
  cleared
}

// Returns the saved bytes, and discards the pages that only earlier saves needed.
pub fn Shelf.save(edit self) -> ignorable List<u8> {
  var saved = List<u8>()
  discards = @map.save(bytes => saved = bytes)
  @apply(Changes { discards })
  saved
}

pub fn Shelf.apply(edit self, changes: Changes) {
  ids = changes.writes.map(write => write.id) + changes.discards
  expect Set.of(ids).size == ids.size
  for write in changes.writes {
    expect write.bytes.size == @map.options.page_size
    @pages[write.id] = write.bytes
  }

  for id in changes.discards { expect @pages.swap_remove(id) is not none }
}

// Two sibling pages, which hold four entries and two, and have room for four each.
pub fn siblings() -> Shelf {
  var shelf = Shelf.new(Options { page_size: page_for(4) })
  for key in keys_under("0", 4) + keys_under("1", 2) { shelf.put(key, "ok") }
  shelf
}

// Two sibling pages, of which `a`'s is nearly empty. The two would merge if `e`'s value shrank.
pub fn nearly_sparse_pair() -> Shelf {
  var shelf = Shelf.new(Options { page_size: 100 })
  for key in ["a", "e"] { shelf.put(key, "x".repeat(40)) }
  shelf.put("a", "")
  shelf
}
