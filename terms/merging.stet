// The claims about regions and merges are written in terms of these definitions.

part of loosepages

// The regions are apart, and each edit is in one of them.
spec fn PagedMap.are_planned(self, regions: [Region], edits: [Edit]) -> Bool {
  (every region in regions { @is_planned(region, edits) })
    and (every hash: u32 { regions.count(region => region.prefix.covers(hash)) <= 1 })
    and every one in edits {
      any region in regions { region.prefix.covers(one.hash) }
    }
}

spec fn PagedMap.is_planned(self, region: Region, edits: [Edit]) -> Bool {
  @has_pages_under(region.prefix, region.ids)
    and identical(region.edits, edits.filter(one => region.prefix.covers(one.hash)))
}

// A load is a chain's footprint plus the growth of at most 2^56 edits, each of which is an Int. So
// it's within twice 2^(56 + 63) of 0, and the sum of two fits in an i128. It's no limit on a map.
const max_load = i128(2) << (56 + 63)

// The prefix is made of whole buckets, and its load is within bounds.
spec fn PagedMap.is_whole(self, loaded: Prefix, load: i128) -> Bool {
  @directory.is_aligned(loaded) and -max_load <= load <= max_load
}

spec fn PagedMap.are_whole(self, loads: Loads) -> Bool {
  every loaded, load in loads { @is_whole(loaded, load) }
}

// It's a merge or a bucket, and no merge is wider.
spec fn PagedMap.is_widest(self, region: Prefix, merges: Set<Prefix>) -> Bool {
  (merges.has(region) or @directory.is_bucket(region)) and every hash: u32, depth: Depth {
    if region.covers(hash) and depth < region.depth { not merges.has(Prefix.of_hash(hash, depth)) }
  }
}

// These are all the pages under the prefix, and so they have just its entries.
spec fn PagedMap.has_pages_under(self, region: Prefix, ids: [PageId]) -> Bool {
  @are_all_under(region, ids) and every store: Store, item: Item {
    if @is_backed_by(store) {
      items_at(store, ids).count_of(item)
        == if region.covers(item.hash) { @count_of(store, item) } else { 0 }
    }
  }
}

// The same, of the whole buckets from the prefix's start up to `end`.
spec fn PagedMap.has_pages_up_to(self, end: Int, region: Prefix, ids: [PageId]) -> Bool {
  end <= region.end()
    and (every hash: u32 {
      if region.start() <= hash < end { @directory.bucket_of(hash).end() <= end }
    })
    and (every id: PageId {
      ids.count_of(id) == one_if(any hash: u32 {
        region.start() <= hash < end and chain_for(@directory, @catalog, hash).has(id)
      })
    })
    and every store: Store, item: Item {
      if @is_backed_by(store) {
        items_at(store, ids).count_of(item)
          == if region.start() <= item.hash < end { @count_of(store, item) } else { 0 }
      }
    }
}
