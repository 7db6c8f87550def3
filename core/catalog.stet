// What the map remembers of each page that the caller keeps, and which ids are free.

import bytes { Bytes }

import ./chain { Chain }
import ./page { Page, PageId, PageSize, Refused, Stamp }

// A page for the caller to keep, in place of any that has the same id.
pub data Write { id: PageId, bytes: List<u8> }

// The links of a chain are here and not in its pages, so that one page can come or go without its
// neighbor being written. `used` lets the map decide on a merge before it asks for the page.
data Record { stamp: Stamp, used: u32, next: PageId? }

pub type Catalog {
  // Indexed by id. It's none for an id that isn't in use.
  records: List<Record?>,
  free: List<PageId>,
  pub readonly page_count: Size,
  // All ids share this counter, so an id that's used again never repeats a version.
  last_version: u64,
  // Pages up to this version may belong to a saved map.
  saved_version: u64 = 0,
  // The ids of such pages that are no longer in use. They mustn't be written until the next save.
  held: List<PageId> = [],
}
  claim every record in @records {
    if record is some(found) { found.stamp.version <= @last_version }
  }

// A catalog's fields as they're saved. Nothing is known about those that are read back.
pub type SavedCatalog {
  records: List<Record?>,
  free: List<PageId>,
  page_count: Size,
  last_version: u64,
  saved_version: u64 = 0,
  held: List<PageId> = [],
}

pub SavedCatalog is Bytes

const id_count = 1 << 32

// Writing a page every nanosecond, a map would take 292 years to get here. A save that claimed to
// be much further on could make the counter overflow.
const max_saved_version = u64(1) << 63

pub fn Catalog.new() -> Catalog {
  Catalog { records: [], free: [], page_count: 0, last_version: 0 }
}

pub fn Catalog.saved(self) -> SavedCatalog {
  SavedCatalog {
    records: @records,
    free: @free,
    page_count: @page_count,
    last_version: @last_version,
    saved_version: @saved_version,
    held: @held,
  }
}

// Returns none if no catalog could have had these fields just after `begin_save`.
pub fn Catalog.restore(take saved: SavedCatalog) -> Catalog? {
  SavedCatalog { records, free, page_count, last_version, saved_version, held } = take saved
  if saved_version != last_version or last_version > max_saved_version { return none }
  if records.any(record => record is some(found) and found.stamp.version > last_version) {
    return none
  }

  if records.size > id_count or page_count != records.count(record => record is not none) {
    return none
  }

  if not are_the_unused_ids(free + held, records) { return none }
  Catalog { records, free, page_count, last_version, saved_version, held }
}

// Whether these are all the ids that have no record, once each.
fn are_the_unused_ids(ids: [PageId], records: [Record?]) -> Bool {
  var is_missing = records.map(record => record is none)
  for id in ids {
    if id >= is_missing.size or not is_missing[id] { return false }
    is_missing[id] = false
  }

  not is_missing.has(true)
}

// Every id that has ever been used is less than this.
pub fn Catalog.id_limit(self) -> Size { @records.size }

pub fn Catalog.has(self, id: PageId) -> Bool { id < @records.size and @records[id] is not none }

pub fn Catalog.ids(self) -> List<PageId> {
  var ids = List<PageId>()
  for id, record in @records {
    if record is not none { ids.push(PageId(id)) }
  }

  ids
}

fn Catalog.record(self, id: PageId) -> edit Record {
  @records[id] else panic("a chain only has pages that are in use")
}

pub fn Catalog.next(self, id: PageId) -> PageId? { @record(id).next }

// The total footprint of the page's entries.
pub fn Catalog.used(self, id: PageId) -> Int { @record(id).used }

pub fn Catalog.chain_from(self, first: PageId?) -> List<PageId> {
  var ids = List<PageId>(), next = first
  while next is some(id) {
    ids.push(id)
    next = @next(id)
  }

  ids
}

// Checks that these bytes are the page that was last written under the id.
pub fn Catalog.open(self, id: PageId, take bytes: List<u8>, size: PageSize) -> Page fails Refused {
  claim if succeeds {
    page.version_of(old bytes) == @oldest_accepted(id) and @oldest_accepted(id) < @next_version()
  }

  if not @has(id) { fail Refused { id, reason: :outdated } }
  Page.open(bytes, size, id, @record(id).stamp)
}

// Links the pages in order, and returns the first one's id. Each that has changed gets a write.
pub fn Catalog.add_chain(edit self, take chain: Chain, edit writes: List<Write>) -> PageId? {
  claim @follows(old self) and (old writes).is_prefix_of(writes)
  claim every at in old writes.size..writes.size { @has_replaced(writes[at].id, old self) }
  claim all_have_size(writes[old writes.size..], old chain.page_size)

  var pages = chain.into_pages(), first: PageId? = none
  while pages.pop() is some(page) {
    id = page.stored_as else {
      writes.push(@add(page))
      writes[writes.size - 1].id
    }

    @record(id).next = first
    first = id
  }

  first
}

// Gives a page a new version, and the id that was freed last.
fn Catalog.add(edit self, take page: Page) -> Write {
  claim @follows(old self) and @has_replaced(result.id, old self)
  claim result.bytes.size == old page.size()

  id = @free.pop() else @new_id()
  used = u32(page.used())
  @last_version += 1
  (bytes, stamp) = page.seal(id, @last_version)
  @records[id] = Record { stamp, used, next: none }
  @page_count += 1
  Write { id, bytes }
}

fn Catalog.new_id(edit self) -> PageId {
  id = PageId.of(@records.size) else panic("the map has used all 2^32 page ids")
  @records.push(none)
  id
}

// Takes a page out of use. Returns whether its id is now free, and not held for a saved map.
pub fn Catalog.release(edit self, id: PageId) -> Bool {
  claim @follows(old self)

  is_free = @record(id).stamp.version > @saved_version
  if is_free { @free.push(id) } else { @held.push(id) }
  @records[id] = none
  @page_count -= 1
  is_free
}

// Protects the pages that are now in use, along with those of any earlier save.
pub fn Catalog.begin_save(edit self) { @saved_version = @last_version }

// Frees the pages that only earlier saves needed, and returns their ids.
pub fn Catalog.finish_save(edit self) -> List<PageId> {
  @free.extend(@held)
  @held.take()
}

// The claims above are written in terms of these definitions.

// The oldest version that can be accepted under an id, now or later.
pub spec fn Catalog.oldest_accepted(self, id: PageId) -> Int {
  if id < @records.size and @records[id] is some(record) {
    record.stamp.version
  } else {
    @next_version()
  }
}

pub spec fn Catalog.next_version(self) -> Int { @last_version + 1 }

// No page that was outdated for the earlier catalog has become acceptable again.
pub spec fn Catalog.follows(self, earlier: Catalog) -> Bool {
  @next_version() >= earlier.next_version()
    and every id: PageId { @oldest_accepted(id) >= earlier.oldest_accepted(id) }
}

// Every page that the earlier catalog had written under this id is outdated.
pub spec fn Catalog.has_replaced(self, id: PageId, earlier: Catalog) -> Bool {
  @oldest_accepted(id) >= earlier.next_version()
}

pub spec fn all_have_size(writes: [Write], size: Int) -> Bool {
  every write in writes { write.bytes.size == size }
}
