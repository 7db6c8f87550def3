// Lemmas about the steps of a commit.

part of placing

proof fn shares_nest(placements: [Placement], bucket: Prefix, part: [Item], items: [Item]) {
  require every hash: u32 { covering(placements, hash) == one_if(bucket.covers(hash)) }
  claim if is_share(part, items, bucket) and are_shares(placements, part) {
    are_shares(placements, items)
  }
}

proof fn kept_pages_stay(placements: [Placement], before: Store, after: Store) {
  require all_from(placements, before)
  require every id: PageId {
    kept_in(placements, id) == 0 or bytes_at(after, id) == bytes_at(before, id)
  }

  claim all_from(placements, after)
}

proof fn changes_add_up(
  earlier: Catalog,
  released: Catalog,
  catalog: Catalog,
  fetched: [PageId],
  placements: [Placement],
  freed: [PageId],
  writes: [Write],
  discards: [PageId],
  size: Int,
  secret: Secret,
) {
  require has_released(released, earlier, fetched, placements, freed),
    catalog.has_added(released, writes, [], size, secret)
  require discards == freed.filter(id => not catalog.has(id))
  require every id in fetched { earlier.has(id) }
  claim catalog.has_changed(earlier, writes, discards, size)
  claim every id: PageId {
    not released.has(id) or write_count(writes, id) + discards.count_of(id) == 0
  }
}

// What holds of a half's placements also holds of them as parts of the whole bucket.
proof fn half_nests(
  placements: [Placement],
  half: Prefix,
  part: Chain,
  bucket: Prefix,
  chain: Chain,
  depth_limit: Depth,
) {
  require bucket.depth < prefix.hash_bits,
    chain.pages.size > 1,
    half.depth > 0,
    half.parent() == bucket
  require part.items() == chain.items().filter(item => bucket.halves().0.covers(item.hash))
      and half == bucket.halves().0
    or part.items() == chain.items().filter(item => not bucket.halves().0.covers(item.hash))
      and half == bucket.halves().1
  require every hash: u32 { covering(placements, hash) == one_if(half.covers(hash)) }
  require every placement in placements { placement.chain.page_size == chain.page_size }
  require not are_within(part.items(), half)
    or are_shares(placements, part.items())
      and are_cut_to_fit(placements, half, part.items(), depth_limit)
  claim if are_within(chain.items(), bucket) {
    are_shares(placements, chain.items())
      and are_cut_to_fit(placements, bucket, chain.items(), depth_limit)
  } by {
    spills_only_if_full(chain)
    shares_nest(placements, half, part.items(), chain.items())

    // The split was needed, since the whole chain is too full for a page.
    linking.bucket_overflows(linking.Items { list: chain.items() }, bucket, chain.page_size)
  }
}

proof fn deepest_is_a_bucket(directory: Directory, placements: [Placement]) {
  require every placement in placements { directory.is_empty_bucket(placement.bucket) }
  claim if any placement in placements { placement.bucket.depth == directory.depth } {
    any hash: u32 { directory.bucket_of(hash).depth == directory.depth }
  }

  if placements.first_where(placement => placement.bucket.depth == directory.depth) is some(found) {
    prove found.bucket.start() < found.bucket.end()
    prove directory.bucket_of(u32(found.bucket.start())) == found.bucket
  }
}
