// The claims about a catalog are written in terms of these definitions.

part of catalog

// The oldest version that can be accepted under an id, now or later.
pub spec fn Catalog.oldest_accepted(self, id: PageId) -> Int {
  if id < @records.size and @records[id] is some(record) {
    record.stamp.version
  } else {
    @next_version()
  }
}

pub spec fn Catalog.next_version(self) -> Int { @last_version + 1 }

// No page that was outdated for the earlier catalog has become acceptable again.
pub spec fn Catalog.follows(self, earlier: Catalog) -> Bool {
  @next_version() >= earlier.next_version()
    and every id: PageId { @oldest_accepted(id) >= earlier.oldest_accepted(id) }
}

// Every page that the earlier catalog had written under this id is outdated.
pub spec fn Catalog.has_replaced(self, id: PageId, earlier: Catalog) -> Bool {
  @oldest_accepted(id) >= earlier.next_version()
}

pub spec fn all_have_size(writes: [Write], size: Int) -> Bool {
  every write in writes { write.bytes.size == size }
}

spec fn record_in(records: [Record?], id: PageId) -> Record? {
  if id < records.size { records[id] } else { none }
}

spec fn is_unused(records: [Record?], id: PageId) -> Bool {
  id < records.size and records[id] is none
}

pub spec fn Catalog.is_same_at(self, id: PageId, earlier: Catalog) -> Bool {
  record_in(@records, id) == record_in(earlier.records, id)
}

// It has the same pages, and differs at most in what it keeps for a save.
pub spec fn Catalog.is_like(self, other: Catalog) -> Bool {
  @records == other.records and @last_version == other.last_version
}

pub spec fn Catalog.can_be_restored(self) -> Bool {
  @saved_version == @last_version <= max_saved_version
}

// Whether a saved map may refer to the page that has this id.
pub spec fn Catalog.is_saved(self, id: PageId) -> Bool {
  @held.count_of(id) > 0
    or record_in(@records, id) is some(record) and record.stamp.version <= @saved_version
}

// The same ids are kept for a saved map, and none of them has been given out again.
pub spec fn Catalog.saves_as(self, earlier: Catalog) -> Bool {
  every id: PageId {
    @is_saved(id) == earlier.is_saved(id) and (not @is_saved(id) or not @has(id) or earlier.has(id))
  }
}

// The highest id that it has room for, if there's any, is kept for a saved map.
pub spec fn Catalog.has_least_room(self) -> Bool {
  @id_limit() == 0 or @is_saved(PageId(@id_limit() - 1))
}

// The pages that are reached by following the links, up to any that's repeated or not in use.
pub spec fn Catalog.chain_at(self, first: PageId?) -> [PageId] {
  opaque

  claim every id: PageId { result.count_of(id) <= one_if(@has(id)) }
  claim if first is none { result == [] }

  follow(@records, first)
}

spec fn follow(records: [Record?], first: PageId?) -> [PageId] {
  decreases records.count(record => record is not none)
  claim every id: PageId {
    result.count_of(id) <= one_if(record_in(records, id) is not none)
  }

  id = first else return []
  record = record_in(records, id) else return []
  [id] + follow(records.with_item_at(id, none), record.next)
}

// Whether the links go through these pages, once each, and then on to `next`.
pub spec fn Catalog.leads(self, first: PageId?, ids: [PageId], next: PageId?) -> Bool {
  are_links(@records, first, ids, next)
}

spec fn are_links(records: [Record?], first: PageId?, ids: [PageId], next: PageId?) -> Bool {
  first == (ids.get(0) else next)
    and (every id: PageId { ids.count_of(id) <= 1 })
    and every at, id in ids {
      record_in(records, id) is some(record) and record.next == (ids.get(at + 1) else next)
    }
}

pub spec fn Catalog.starts_chain(self, first: PageId?) -> Bool {
  opaque

  claim if first is none { result }
  claim if result { first == @chain_at(first).get(0) }

  @leads(first, @chain_at(first), none)
}

pub spec fn Catalog.accepts(self, id: PageId, bytes: [u8], size: Int, secret: Secret) -> Bool {
  record_in(@records, id) is some(record)
    and bytes.size == size
    and page.is_sealed(bytes, id, record.stamp, secret)
}

// Whether the store has a page for each id in use, which will be accepted and isn't empty.
pub spec fn Catalog.matches(self, store: Store, size: Int, secret: Secret) -> Bool {
  every id: PageId {
    if @has(id) {
      @accepts(id, bytes_at(store, id), size, secret) and items_in(bytes_at(store, id)).size > 0
    }
  }
}

// The entries that a store has in these pages.
pub spec fn items_at(store: Store, ids: [PageId]) -> [Item] {
  ids.flat_map(id => items_in(bytes_at(store, id)))
}

pub spec fn has_writes(store: Store, writes: [Write]) -> Bool {
  every write in writes { bytes_at(store, write.id) == write.bytes }
}

pub spec fn write_count(writes: [Write], id: PageId) -> Int {
  writes.count(write => write.id == id)
}

// Pages have only been added since the earlier catalog, and each of those has one more write.
pub spec fn Catalog.has_added(
  self,
  earlier: Catalog,
  writes: [Write],
  earlier_writes: [Write],
  size: Int,
  secret: Secret,
) -> Bool {
  @follows(earlier)
    and @saves_as(earlier)
    and earlier_writes.is_prefix_of(writes)
    and (every at in earlier_writes.size..writes.size {
      @has_replaced(writes[at].id, earlier) and writes[at].bytes.size == size
    })
    and (every id: PageId {
      write_count(writes, id) - write_count(earlier_writes, id)
        == one_if(@has(id)) - one_if(earlier.has(id))
        >= 0
    })
    and every store: Store {
      if has_writes(store, writes) and earlier.matches(store, size, secret) {
        @matches(store, size, secret)
      }
    }
}

// The ids are those of the pages that were kept and of the new ones, and no other has changed.
pub spec fn Catalog.has_linked(self, ids: [PageId], pages: [Page], earlier: Catalog) -> Bool {
  every id: PageId {
    ids.has(id) == (kept_count(pages, id) > 0 or @has(id) and not earlier.has(id))
      and (ids.has(id) or @is_same_at(id, earlier))
  }
}

// What holds of the catalog across a put, a removal or a batch, which made these writes and
// discards.
pub spec fn Catalog.has_changed(
  self,
  earlier: Catalog,
  writes: [Write],
  discards: [PageId],
  size: Int,
) -> Bool {
  @follows(earlier)
    and (every write in writes {
      @has_replaced(write.id, earlier) and write.bytes.size == size
    })
    and (every id in discards { @has_replaced(id, earlier) })
    and every id: PageId {
      @is_saved(id) == earlier.is_saved(id)
        and write_count(writes, id) + discards.count_of(id) <= one_if(not @is_saved(id))
        and discards.has(id) == (earlier.has(id) and not @has(id) and not @is_saved(id))
    }
}

// Making these writes and discards in one store gives the other. What's discarded may be anything.
pub spec fn lead(writes: [Write], discards: [PageId], before: Store, after: Store) -> Bool {
  has_writes(after, writes) and every id: PageId {
    write_count(writes, id) + discards.count_of(id) > 0
      or bytes_at(after, id) == bytes_at(before, id)
  }
}
