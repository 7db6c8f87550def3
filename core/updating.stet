// How a put or a removal changes the map. It fetches and edits a draft, which can fail but leaves
// the map alone, and then commits that draft, which can't fail.

part of loosepages

import ./chain { Chain }

// What a bucket is going to hold, and the ids of the pages that it was made from.
type Draft { bucket: Prefix, chain: Chain, fetched: List<PageId> }

// One of the buckets that a draft ends up in.
type Placement { bucket: Prefix, chain: Chain }

fn PagedMap.load<E>(self, bucket: Prefix, fetch: fn(PageId) -> List<u8> fails E) -> Draft
    fails E | Refused {
  fetched = @pages_of(bucket)
  var chain = Chain.new()
  for id in fetched { chain.push(@open(id, fetch(id))) }
  Draft { bucket, chain, fetched }
}

fn PagedMap.commit(edit self, take draft: Draft) -> Changes {
  Draft { bucket, chain, fetched } = take draft
  depth_limit = max(@depth(), @affordable_depth())
  placements = split_to_fit(edit @directory, bucket, chain, depth_limit)

  // Ids are released first, so that a changed page gets its old one back.
  unchanged = unchanged_ids(placements)
  for id in fetched {
    if not unchanged.has(id) { @catalog.release(id) }
  }

  var writes = List<Write>()
  for placement in take placements {
    first_page = @catalog.add_chain((take placement.chain).into_pages(), edit writes)
    @directory.set_first_page(placement.bucket, first_page)
  }

  Changes { writes, discards: fetched.filter(id => not @catalog.has(id)) }
}

// How far the directory may double, given the pages that are in use.
fn PagedMap.affordable_depth(self) -> Depth {
  slots = u64(max(@page_count(), 1)) * @options.max_slots_per_page
  min(slots.bit_width() - 1, @options.max_depth)
}

// Splits a bucket until each part fits in a page, or has only keys that can't be separated.
fn split_to_fit(
  edit directory: Directory,
  bucket: Prefix,
  take chain: Chain,
  depth_limit: Depth,
) -> List<Placement> {
  decreases prefix.hash_bits - bucket.depth

  if chain.pages.size <= 1 or bucket.depth >= depth_limit or not chain.is_separable(depth_limit) {
    return [Placement { bucket, chain }]
  }

  directory.split(bucket)
  (low, high) = bucket.halves()
  (low_chain, high_chain) = chain.split(low)
  var placements = split_to_fit(edit directory, low, low_chain, depth_limit)
  placements.append(split_to_fit(edit directory, high, high_chain, depth_limit))
  placements
}

fn unchanged_ids(placements: [Placement]) -> Set<PageId> {
  var ids = Set<PageId>()
  for placement in placements {
    ids.extend(placement.chain.pages.filter_map(page => page.stored_as))
  }

  ids
}
