// An extendible hash map whose fixed-size pages are kept by the caller.
//
// Each operation takes a function, `fetch`, which it calls with the id of each page that it needs.
// One that changes the map returns the pages to write and to discard.

pub module

must only panic explicitly

part batching
part committing
part merging
part saving
part searching
part updating
part terms/batching
part terms/committing
part terms/map
part terms/merging
part terms/searching
part terms/updating
part proofs/batching
part proofs/committing
part proofs/map

import siphash

import ./catalog { Catalog, all_have_size, write_count }
import ./directory { Directory }
import ./page { Entry, Page, Secret }
import ./prefix { Prefix }
import ./steps {
  Found, Outcome, are_previous, check_sizes, entries_after, has_found, is_first_too_large,
  is_first_unmet, overlay, play,
}

pub type Depth = prefix.Depth
pub type PageSize = page.PageSize

// Ids count up from 0, and those of discarded pages are used again. So a file can keep each page at
// its id times the page size.
pub type PageId = page.PageId

// The pages that you keep, as the claims see them.
pub type Store = page.Store

// A page to keep: its `id` and its `bytes`.
pub type Write = catalog.Write

// The page with this `id` wasn't the one that the map last wrote there, for this `reason`.
pub type Refused = page.Refused
pub type Reason = page.Reason

// A key and its value had `size` bytes between them, and a page only has room for `limit`.
pub data TooLarge { size: Int, limit: Int }

TooLarge is Shown {
  fn text(self) -> Text {
    "the entry has {@size} bytes, but page_size only allows {@limit}"
  }
}

pub data Options {
  // In bytes. A page has a header of 20, and an entry takes 12 more than its key and its value.
  page_size: PageSize = 4096,
  // The directory never uses more of a hash's bits than this.
  max_depth: Depth = 32,
  // Nor does it double if that would give it more slots than this for each page in use. Keys that
  // can't be separated within these two limits spill into overflow pages.
  max_slots_per_page: u32 = 16,
} where max_slots_per_page > 0

// What a put or a removal did. Apply it to your pages before the next operation. No id is here
// twice, so the order doesn't matter.
pub data Changes {
  // The value that the key had before.
  previous: List<u8>? = none,
  writes: List<Write> = [],
  discards: List<PageId> = [],
}

// What emptying a map did. Discard these pages before the next operation.
pub data Cleared {
  // The number of entries that the map had.
  removed: Size,
  // In ascending order, without repeats.
  discards: List<PageId>,
}

pub type PagedMap {
  pub readonly options: Options,
  // The number of entries.
  pub readonly size: Size,
  // Keys both the hash of each key and the digest of each page.
  secret: Secret,
  directory: Directory,
  catalog: Catalog,
}
  // Every chain ends, and each page in use is in the chain of just one bucket.
  claim linking.is_sound(@directory, @catalog)
  claim every pub method { @secret == old @secret }

// Makes an empty map, which has no pages. The secret keys the hash, so that nobody can choose keys
// that all land in one chain. It also keys the pages' digests, so that nobody can choose values
// that get an outdated page accepted. Get it from `Random.bytes(16)`.
pub fn PagedMap.new(secret: [u8], options: Options = Options {}) -> PagedMap {
  require secret.size == 16
  claim every store: Store { result.holds(store, Entries()) }
  claim result.options == options and result.secret[..] == secret

  var array = [u8(0); 16]
  array.copy_from(secret)
  PagedMap { options, size: 0, secret: array, directory: Directory.new(), catalog: Catalog.new() }
}

// The most bytes that a key and its value can have between them.
pub fn PagedMap.max_entry_size(self) -> Int { @capacity() - page.slot_size }

// The number of pages in use, including overflow pages.
pub fn PagedMap.page_count(self) -> Size { @catalog.page_count }

// Every page that's in use or kept for a save has an id less than this, so a file needs no more
// pages. Only `clear` brings it down.
pub fn PagedMap.id_limit(self) -> Size {
  claim every id: PageId {
    if @catalog.has(id) or @is_saved(id) { id < result }
  }

  @catalog.id_limit()
}

// How many of a hash's bits the directory uses. It has a slot for each of their values.
pub fn PagedMap.depth(self) -> Depth { @directory.depth }

// Names the page that the key's hash selects, followed by its overflow pages. A lookup asks for
// these in order, until it finds the key.
pub fn PagedMap.pages_for(self, key: [u8]) -> List<PageId> {
  claim result == @chain_of(key)

  proof directory.bucket_is_whole(@directory, @hash_of(key))
  @pages_of(@directory.bucket_of(@hash_of(key)))
}

// Returns the key's value, if it has one.
pub fn PagedMap.get<E>(self, key: [u8], fetch: fn(PageId) -> List<u8> fails E) -> List<u8>?
    fails E | Refused {
  // Given the current pages, it refuses none, and answers as a plain map would.
  claim every store: Store, entries: Entries {
    if @holds(store, entries) and serves(fetch, store) {
      not (fails Refused) and (fails or result == entries.get(key))
    }
  }

  // It opens each page that it fetches, and those are at most the key's chain.
  claim PagedMap.open.calls.size <= @chain_of(key).size

  // It only searches a page that it has just checked, and that isn't outdated.
  claim before Page.find(searched, _, _) {
    last PagedMap.open(_, id, given) returned opened
      and opened == searched
      and not @is_outdated(id, given)
  }

  hash = @hash_of(key)
  spec ids = chain_for(@directory, @catalog, hash)
  proof catalog.chain_is_linked(@catalog, @directory.page_for(hash))
  proof held_pages_are_accepted(self)
  proof chain_has_held_value(self, key)
  spec var at = 0
  var next = @directory.page_for(hash)
  while next is some(id) {
    invariant 0 <= at <= ids.size and next == ids.get(at)
    invariant PagedMap.open.calls.size == at
    invariant every store: Store {
      if serves(fetch, store) { is_value_in(items_at(store, ids[..at]), hash, key, none) }
    }

    decreases ids.size - at

    prove ids == ids[..at] + [id] + ids[at + 1..]
    if @open(id, fetch(id)).get(hash, key) is some(value) {
      prove every store: Store {
        if serves(fetch, store) { is_value_in(items_at(store, ids), hash, key, value) }
      }

      return value
    }

    next = @catalog.next(id)
    spec at += 1
  }

  none
}

// Adds an entry, or replaces the key's value. If it fails, the map is unchanged.
//
// It writes the key's page even if the value is the same. Users rely on that to give an old page
// the newest check, and to separate keys that have spilled.
pub fn PagedMap.put<E>(
  edit self,
  key: [u8],
  value: [u8],
  fetch: fn(PageId) -> List<u8> fails E,
) -> Changes fails E | Refused | TooLarge {
  // Given the current pages, it refuses none, and its changes do what a plain map would.
  claim every before: Store, entries: Entries {
    if (old self).holds(before, entries) and serves(fetch, before) {
      not (fails Refused)
        and (fails
          or result.previous == entries.get(key) and every after: Store {
            if result.lead(before, after) {
              @holds(after, entries.with_entry(key, value))
                and @has_rearranged(after, old self, before)
            }
          })
    }
  }

  claim every store: Store {
    if serves(fetch, store) { @confines_damage(store, old self) }
  }

  claim @options == old @options
  claim (fails TooLarge) == (key.size + value.size > old @max_entry_size())
  claim if fails { identical(self, old self) }
  claim if succeeds { @follows(old self) and @has_applied(result, old self) }
  claim if succeeds { PagedMap.open never failed }
  claim if succeeds { all_have_size(result.writes, @options.page_size) }
  claim if succeeds { @spares_saved_pages(result, old self) }
  claim if succeeds { @discards_unused_pages(result, old self) }
  claim @depth() <= max(old @depth(), old @affordable_depth())

  (entry_size, limit) = (key.size + value.size, @max_entry_size())
  if entry_size > limit { fail TooLarge { size: entry_size, limit } }
  hash = @hash_of(key)
  proof held_pages_are_accepted(self)
  var draft = @load(hash, fetch)
  spec loaded = draft
  previous = draft.chain.put(Entry { hash, key, value })
  proof edit_is_drafted(self, loaded, draft, key, previous, value)
  size = @size_after(Int(previous is none), draft.fetched)
  if previous is some(replaced) and value.size < replaced.size {
    @merge_if_sparse(edit draft, fetch)
  }

  changes = @commit([draft], size, @single_depth_limit())
  Changes { ..changes, previous }
}

// Removes the key's entry, if it has one. If it fails, the map is unchanged.
pub fn PagedMap.remove<E>(edit self, key: [u8], fetch: fn(PageId) -> List<u8> fails E) -> Changes
    fails E | Refused {
  // Given the current pages, it refuses none, and its changes do what a plain map would.
  claim every before: Store, entries: Entries {
    if (old self).holds(before, entries) and serves(fetch, before) {
      not (fails Refused)
        and (fails
          or result.previous == entries.get(key) and every after: Store {
            if result.lead(before, after) {
              @holds(after, entries.without(key)) and @has_rearranged(after, old self, before)
            }
          })
    }
  }

  claim every store: Store {
    if serves(fetch, store) { @confines_damage(store, old self) }
  }

  claim if fails { identical(self, old self) }
  claim if succeeds { @follows(old self) and @has_applied(result, old self) }
  claim if succeeds { PagedMap.open never failed }
  claim if succeeds { all_have_size(result.writes, @options.page_size) }
  claim if succeeds { @spares_saved_pages(result, old self) }
  claim if succeeds { @discards_unused_pages(result, old self) }
  claim @depth() <= max(old @depth(), old @affordable_depth())

  hash = @hash_of(key)
  proof held_pages_are_accepted(self)
  proof chain_has_held_value(self, key)
  var draft = @load(hash, fetch)
  spec loaded = draft
  previous = draft.chain.remove(hash, key) else {
    proof pages_are_enough(self)
    proof missing_key_changes_nothing(self, key)
    return Changes {}
  }

  proof edit_is_drafted(self, loaded, draft, key, previous, none)
  size = @size_after(-1, draft.fetched)
  @merge_if_sparse(edit draft, fetch)

  changes = @commit([draft], size, @single_depth_limit())
  Changes { ..changes, previous }
}

// Removes every entry, without needing any page, and gives up the pages and their ids.
//
// The last save's pages are kept until the next save succeeds, as they are by any other change. So
// they aren't discarded here, and `id_limit` still covers them. To get their room back, save the
// emptied map and clear it again.
pub fn PagedMap.clear(edit self) -> Cleared {
  claim never panics

  // Whatever has become of the pages, the map is left with no entries.
  claim every store: Store { @holds(store, Entries()) }
  claim result.removed == old @size and @page_count() == 0 and @depth() == 0
  claim @options == old @options

  spec changes = Changes { discards: result.discards }
  claim @follows(old self) and @has_applied(changes, old self)
  claim @spares_saved_pages(changes, old self) and @discards_unused_pages(changes, old self)
  claim result.discards.is_sorted()

  // The file needs no room past the last page that's kept for a save.
  claim @id_limit() == 0 or @is_saved(PageId(@id_limit() - 1))

  removed = @size
  discards = @catalog.clear()
  @directory = Directory.new()
  @size = 0
  Cleared { removed, discards }
}

// Names all the pages in use, in ascending order.
pub fn PagedMap.page_ids(self) -> List<PageId> {
  claim every id: PageId { result.count_of(id) == one_if(@catalog.has(id)) }

  @catalog.ids()
}

// Checks a page, and returns its keys and values. To visit every entry once, call this for each of
// `page_ids`, and don't change the map meanwhile.
pub fn PagedMap.entries_in(self, id: PageId, take bytes: List<u8>) -> List<(List<u8>, List<u8>)>
    fails Refused {
  claim succeeds == @accepts(id, old bytes)
  claim if succeeds {
    result.size == items_in(old bytes).size and every at, item in items_in(old bytes) {
      result[at].0 == item.key and result[at].1 == item.value
    }
  }

  opened = @open(id, bytes)
  List.filled_by(opened.count, index => {
    entry = opened.entry_at(index)
    (copy entry.key, copy entry.value)
  })
}

fn PagedMap.capacity(self) -> Size { @options.page_size - page.header_size }

fn PagedMap.hash_of(self, key: [u8]) -> u32 {
  claim result == keyed_hash(@secret, key)

  u32(siphash.siphash13(@secret, 0, key) >> 32)
}

fn PagedMap.pages_of(self, bucket: Prefix) -> List<PageId> {
  @catalog.chain_from(@directory.first_page(bucket))
}

fn PagedMap.open(self, id: PageId, take bytes: List<u8>) -> Page fails Refused {
  claim if @is_outdated(id, old bytes) { fails }
  claim succeeds == @accepts(id, old bytes)
  claim if succeeds { @catalog.has(id) }
  claim if succeeds { result.items() == items_in(old bytes) }
  claim if succeeds {
    result.size() == @options.page_size and result.stored_as == id
  }

  opened = @catalog.open(id, bytes, @options.page_size, @secret)

  // `restore` can't tell whether a save has the secret that its pages were hashed with.
  if opened.count == 0 or opened.hash_at(0) != @hash_of(opened.entry_at(0).key) {
    fail Refused { id, reason: :foreign }
  }

  opened
}
