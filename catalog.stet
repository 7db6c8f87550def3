// What the map remembers of each page that the caller keeps, and which ids are free.

must only panic explicitly

part terms/catalog, proofs/catalog

import bytes { Bytes }

import ./chain { Chain, are_from, items_of, kept_count, max_chain_load, one_if }
import ./page { Item, Page, PageId, PageSize, Refused, Secret, Stamp, Store, bytes_at, items_in }

// A page for the caller to keep, in place of any that has the same id.
pub data Write { id: PageId, bytes: List<u8> }

// The links of a chain are here and not in its pages, so that one page can come or go without its
// neighbor being written. `used` lets the map decide on a merge before it asks for the page.
data Record { stamp: Stamp, used: u32, next: PageId? }

pub type Catalog {
  // Indexed by id. It's none for an id that isn't in use.
  records: List<Record?>,
  free: List<PageId>,
  pub readonly page_count: Size,
  // All ids share this counter, so an id that's used again never repeats a version.
  last_version: u64,
  // Pages up to this version may belong to a saved map.
  saved_version: u64 = 0,
  // The ids of such pages that are no longer in use. They mustn't be written until the next save.
  held: List<PageId> = [],
}
  claim every record in @records {
    if record is some(found) { found.stamp.version <= @last_version }
  }
  claim @saved_version <= @last_version
  claim @records.size <= id_count and @page_count == @records.count(record => record is not none)
  // An id that isn't in use is either free or held, so none is lost or given out twice.
  claim every id: PageId {
    @free.count_of(id) + @held.count_of(id) == one_if(is_unused(@records, id))
  }

// A catalog's fields as they're saved. Nothing is known about those that are read back.
pub type SavedCatalog {
  records: List<Record?>,
  free: List<PageId>,
  page_count: Size,
  last_version: u64,
  saved_version: u64 = 0,
  held: List<PageId> = [],
}

pub SavedCatalog is Bytes

const id_count = 1 << 32

// Writing a page every nanosecond, a map would take 292 years to get here. A save that claimed to
// be much further on could make the counter overflow.
const max_saved_version = u64(1) << 63

pub fn Catalog.new() -> Catalog {
  claim every id: PageId { not result.has(id) }

  Catalog { records: [], free: [], page_count: 0, last_version: 0 }
}

pub fn Catalog.saved(self) -> SavedCatalog {
  SavedCatalog {
    records: @records,
    free: @free,
    page_count: @page_count,
    last_version: @last_version,
    saved_version: @saved_version,
    held: @held,
  }
}

// Returns none if no catalog could have had these fields just after `begin_save`.
pub fn Catalog.restore(take saved: SavedCatalog) -> Catalog? {
  claim every catalog: Catalog {
    (result == catalog) == (catalog.saved() == old saved and catalog.can_be_restored())
  }

  SavedCatalog { records, free, page_count, last_version, saved_version, held } = take saved
  if saved_version != last_version or last_version > max_saved_version { return none }
  if records.any(record => record is some(found) and found.stamp.version > last_version) {
    return none
  }

  if records.size > id_count or page_count != records.count(record => record is not none) {
    return none
  }

  if not are_the_unused_ids(free + held, records) { return none }
  Catalog { records, free, page_count, last_version, saved_version, held }
}

// Whether these are all the ids that have no record, once each.
fn are_the_unused_ids(ids: [PageId], records: [Record?]) -> Bool {
  proved require records.size <= id_count
  claim result == every id: PageId { ids.count_of(id) == one_if(is_unused(records, id)) }

  var is_missing = records.map(record => record is none)
  for at, id in ids {
    invariant every other: PageId {
      ids[..at].count_of(other) + one_if(is_missing.get(other) == true)
        == one_if(is_unused(records, other))
    }

    if id >= is_missing.size or not is_missing[id] { return false }
    is_missing[id] = false
  }

  not is_missing.has(true)
}

// Every id that's in use, free or held is less than this.
pub fn Catalog.id_limit(self) -> Size { @records.size }

pub fn Catalog.has(self, id: PageId) -> Bool { id < @records.size and @records[id] is not none }

pub fn Catalog.ids(self) -> List<PageId> {
  claim every id: PageId { result.count_of(id) == one_if(@has(id)) }

  var ids = List<PageId>()
  for id, record in @records {
    if record is not none { ids.push(PageId(id)) }
  }

  ids
}

fn Catalog.record(self, id: PageId) -> Record {
  require @has(id)

  @records[id] else never
}

internal fn Catalog.next(self, id: PageId) -> PageId? {
  proved require @has(id)

  @record(id).next
}

// The total footprint of the page's entries.
pub fn Catalog.used(self, id: PageId) -> u32 {
  require @has(id)

  @record(id).used
}

// The total footprint of a chain's entries.
internal fn Catalog.used_from(self, first: PageId?) -> i128 {
  proved require @starts_chain(first)
  claim 0 <= result <= max_chain_load

  var total: i128 = 0, next = first
  for at in 0..@page_count {
    invariant next == @chain_at(first).get(at) and 0 <= total <= at * 0xffff_ffff

    id = next else break
    total += @used(id)
    next = @next(id)
  }

  total
}

internal fn Catalog.chain_from(self, first: PageId?) -> List<PageId> {
  proved require @starts_chain(first)
  claim result == @chain_at(first)

  var ids = List<PageId>(), next = first
  while next is some(id) {
    invariant ids.is_prefix_of(@chain_at(first)) and next == @chain_at(first).get(ids.size)
    decreases @chain_at(first).size - ids.size

    ids.push(id)
    next = @next(id)
  }

  ids
}

// Checks that these bytes are the page that was last written under the id.
pub fn Catalog.open(self, id: PageId, take bytes: List<u8>, size: PageSize, secret: Secret) -> Page
    fails Refused {
  claim succeeds == @accepts(id, old bytes, size, secret)
  claim if succeeds {
    page.version_of(old bytes) == @oldest_accepted(id) and @oldest_accepted(id) < @next_version()
  }

  claim if succeeds {
    result.items() == items_in(old bytes) and result.size() == size and result.stored_as == id
  }

  if not @has(id) { fail Refused { id, reason: :outdated } }
  Page.open(bytes, size, id, @record(id).stamp, secret)
}

// Links the pages in order, and returns the first one's id. Each that has changed gets a write.
internal fn Catalog.add_chain(
  edit self,
  take chain: Chain,
  secret: Secret,
  edit writes: List<Write>,
) -> PageId? {
  proved require every id: PageId { kept_count(chain.pages, id) <= one_if(@has(id)) }
  claim @has_added(old self, writes, old writes, old chain.page_size, secret)
  claim @starts_chain(result) and @chain_at(result).size == old chain.pages.size
  claim @has_linked(@chain_at(result), old chain.pages, old self)
  claim every store: Store {
    if has_writes(store, writes) and are_from(old chain.pages, store) {
      items_at(store, @chain_at(result)) == old chain.items()
    }
  }

  spec (all, page_size) = (chain.pages, chain.page_size)
  spec var ids = List<PageId>()
  var pages = chain.into_pages(), first: PageId? = none
  while pages.pop() is some(page) {
    invariant @has_added(old self, writes, old writes, page_size, secret)
    invariant @leads(first, ids, none) and @has_linked(ids, all[pages.size..], old self)
    invariant every store: Store {
      if has_writes(store, writes) and are_from(all, store) {
        items_at(store, ids) == items_of(all[pages.size..])
      }
    }

    prove all[pages.size..] == [page] + all[pages.size + 1..]
    prove all == pages + [page] + all[pages.size + 1..]
    id = @put_before(first, page, secret, edit writes)
    spec ids = [id] + ids
    first = id
  }

  proof chain_is_found(self, first, ids)
  first
}

// Links a page to the next one, and returns its id.
fn Catalog.put_before(
  edit self,
  next: PageId?,
  take page: Page,
  secret: Secret,
  edit writes: List<Write>,
) -> PageId {
  proved require page.count > 0 and if page.stored_as is some(id) { @has(id) }
  claim @has_added(old self, writes, old writes, old page.size(), secret)
  claim if old page.stored_as is some(id) { result == id } else { not (old self).has(result) }
  claim @has(result) and @next(result) == next
  claim every id: PageId { id == result or @is_same_at(id, old self) }
  claim every store: Store {
    if has_writes(store, writes) and old page.is_from(store) {
      items_in(bytes_at(store, result)) == old page.items()
    }
  }

  id = page.stored_as else {
    writes.push(@add(page, secret))
    writes[writes.size - 1].id
  }

  @records[id] = Record { ..@record(id), next }
  id
}

// Gives a page a new version, and the id that was freed last.
fn Catalog.add(edit self, take page: Page, secret: Secret) -> Write {
  claim @follows(old self) and @has_replaced(result.id, old self) and @saves_as(old self)
  claim not (old self).has(result.id)
    and every id: PageId { id == result.id or @is_same_at(id, old self) }
  claim @accepts(result.id, result.bytes, old page.size(), secret)
  claim items_in(result.bytes) == old page.items()

  id = @free.pop() else new_id(edit @records)
  used = u32(page.used())
  @last_version += 1
  (bytes, stamp) = page.seal(id, @last_version, secret)
  @records[id] = Record { stamp, used, next: none }
  @page_count += 1
  Write { id, bytes }
}

fn new_id(edit records: List<Record?>) -> PageId {
  id = PageId.of(records.size) else panic("the map has used all 2^32 page ids")
  records.push(none)
  id
}

// Takes a page out of use. Returns whether its id is now free, and not held for a saved map.
pub fn Catalog.release(edit self, id: PageId) -> Bool {
  require @has(id)
  claim @follows(old self) and @saves_as(old self) and result == not @is_saved(id)
  claim not @has(id) and every other: PageId { other == id or @is_same_at(other, old self) }

  is_free = @record(id).stamp.version > @saved_version
  if is_free { @free.push(id) } else { @held.push(id) }
  @records[id] = none
  @page_count -= 1
  is_free
}

// Takes every page out of use, and gives up the ids above the highest that's held for a saved map.
// Returns the pages that aren't held. The version counter goes on, so all the pages stay outdated.
pub fn Catalog.clear(edit self) -> List<PageId> {
  claim @follows(old self) and @saves_as(old self) and @page_count == 0
  claim every id: PageId {
    not @has(id) and result.count_of(id) == one_if((old self).has(id) and not @is_saved(id))
  }

  claim result.is_sorted() and @has_least_room()

  var discards = List<PageId>()
  for at in 0..@id_limit() {
    invariant old @id_limit() <= id_count
    invariant discards.is_sorted() and every done in discards { done < at }
    invariant every id: PageId {
      @has(id) == (id >= at and (old self).has(id))
        and discards.count_of(id) == one_if(id < at and (old self).has(id) and not @is_saved(id))
    }

    if @has(PageId(at)) and @release(PageId(at)) { discards.push(PageId(at)) }
  }

  limit = if @held.max() is some(highest) { Int(highest) + 1 } else { 0 }
  @records = List.filled(limit, none)
  @free.retain(id => id < limit)

  // Each id that's left was already free or held, and no held id has been given up.
  prove limit <= old @id_limit()
  prove every id: PageId { id < limit or @held.count_of(id) == 0 }

  // Ids are given out from the end, so this has new pages count up from the bottom.
  @free.sort_by_int(id => -Int(id))
  @held.sort_by_int(id => -Int(id))
  discards
}

// Protects the pages that are now in use, along with those of any earlier save.
pub fn Catalog.begin_save(edit self) {
  claim @is_like(old self)
  claim every id: PageId { @is_saved(id) == (@has(id) or (old self).is_saved(id)) }

  @saved_version = @last_version
}

// Frees the pages that only earlier saves needed, and returns their ids.
pub fn Catalog.finish_save(edit self) -> List<PageId> {
  claim @is_like(old self)
  claim every id: PageId { @is_saved(id) == (@has(id) and (old self).is_saved(id)) }
  claim every id: PageId {
    result.count_of(id) == one_if((old self).is_saved(id) and not @has(id))
  }

  @free.extend(@held)
  @held.take()
}
