// How a put or a removal changes the map. It fetches and edits a draft, which can fail but leaves
// the map alone, and then commits that draft, which can't fail.

part of loosepages

import ./chain { Chain, one_if }

// What a bucket is going to hold, and the ids of the pages that it was made from.
type Draft { bucket: Prefix, chain: Chain, fetched: List<PageId> }

// One of the buckets that a draft ends up in.
type Placement { bucket: Prefix, chain: Chain }

fn PagedMap.load<E>(self, hash: u32, fetch: fn(PageId) -> List<u8> fails E) -> Draft
    fails E | Refused {
  claim if succeeds { @directory.is_aligned(result.bucket) }

  bucket = @directory.bucket_of(hash)
  proof directory.bucket_is_whole(@directory, hash)
  var draft = Draft { bucket, chain: Chain.new(@options.page_size), fetched: [] }
  @fetch_into(edit draft, @pages_of(bucket), fetch)
  draft
}

fn PagedMap.fetch_into<E>(
  self,
  edit draft: Draft,
  take ids: List<PageId>,
  fetch: fn(PageId) -> List<u8> fails E,
) fails E | Refused {
  claim if succeeds { PagedMap.open never failed }

  for id in ids { draft.chain.push(@open(id, fetch(id))) }
  draft.fetched.append(ids)
}

// Takes the sibling's entries into a draft that has shrunk, for as long as the two are sparse.
// A merge with an empty bucket needs no page, so it's left to `commit` unless another follows it.
fn PagedMap.merge_while_sparse<E>(self, edit draft: Draft, fetch: fn(PageId) -> List<u8> fails E)
    fails E | Refused {
  proved require @directory.is_aligned(draft.bucket)
  claim if succeeds { PagedMap.open never failed }
  claim @directory.is_aligned(draft.bucket)

  var bucket = draft.bucket, used = draft.chain.used(), unfetched = List<PageId>()
  while @directory.sibling_of(bucket) is some(sibling) {
    invariant @directory.is_aligned(bucket) and @directory.is_aligned(draft.bucket)
    decreases bucket.depth

    sibling_pages = @pages_of(sibling)
    sibling_used = sibling_pages.sum(id => i128(@catalog.used(id)))
    both_have_entries = used > 0 and sibling_used > 0
    used += sibling_used
    if both_have_entries and not is_sparse(used, @capacity()) { return }

    bucket = bucket.parent()
    unfetched.append(sibling_pages)
    if both_have_entries {
      @fetch_into(edit draft, unfetched.take(), fetch)
      draft.bucket = bucket
    }
  }
}

// A merged page keeps a quarter of its room, so that it doesn't split again at the next put.
fn is_sparse(used: i128, capacity: Int) -> Bool { used <= capacity * 3 / 4 }

fn PagedMap.commit(edit self, take draft: Draft) -> Changes {
  proved require @directory.is_aligned(draft.bucket)
  claim @follows(old self) and @has_applied(result, old self)
  claim if old draft.chain.page_size == @options.page_size {
    all_have_size(result.writes, @options.page_size)
  }

  Draft { bucket, chain, fetched } = take draft
  depth_limit = max(@depth(), @affordable_depth())
  @directory.assign(bucket, none)
  placements = split_to_fit(edit @directory, bucket, chain, depth_limit)
  was_split = placements.size > 1

  // Ids are released first, so that a changed page gets its old one back.
  unchanged = unchanged_ids(placements)
  var freed = List<PageId>()
  for id in fetched {
    invariant @follows(old self)

    if unchanged.has(id) { continue }
    if @catalog.release(id) { freed.push(id) }
  }

  var writes = List<Write>()
  spec divided = @directory
  for placement in take placements {
    invariant @directory.depth == divided.depth
    invariant every hash: u32 { @directory.bucket_of(hash) == divided.bucket_of(hash) }

    first_page = @catalog.add_chain(take placement.chain, edit writes)
    @directory.assign(placement.bucket, first_page)
  }

  proof directory.bucket_is_whole(@directory, u32(bucket.start()))
  if not was_split { @directory.merge_empty(bucket) }
  @directory.shrink_toward(@tolerated_depth())
  Changes { writes, discards: freed.filter(id => not @catalog.has(id)) }
}

// How far the directory may double, given the pages that are in use.
fn PagedMap.affordable_depth(self) -> Depth {
  slots = u64(max(@page_count(), 1)) * @options.max_slots_per_page
  min(slots.bit_width() - 1, @options.max_depth)
}

// The directory may keep one bit more than it could now afford. Otherwise putting and removing one
// key could double and halve all of it each time.
fn PagedMap.tolerated_depth(self) -> Size {
  if @page_count() == 0 { 0 } else { @affordable_depth() + 1 }
}

// Splits a bucket until each part fits in a page, or has only keys that can't be separated.
fn split_to_fit(
  edit directory: Directory,
  bucket: Prefix,
  take chain: Chain,
  depth_limit: Depth,
) -> List<Placement> {
  proved require directory.is_empty_bucket(bucket)
  decreases prefix.hash_bits - bucket.depth
  claim directory.is_same_outside(bucket, old directory) and directory.depth >= old directory.depth
  claim every placement in result { directory.is_empty_bucket(placement.bucket) }
  claim every hash: u32 { covering(result, hash) == one_if(bucket.covers(hash)) }
  claim result.size > 1 or (result.size == 1 and result[0].bucket == bucket)
  claim directory.depth <= max(old directory.depth, depth_limit)
  claim every placement in result { placement.chain.page_size == old chain.page_size }

  if chain.pages.size <= 1 or bucket.depth >= depth_limit or not chain.is_separable(depth_limit) {
    return [Placement { bucket, chain }]
  }

  directory.split(bucket)
  (low, high) = bucket.halves()
  (low_chain, high_chain) = chain.split(low)
  var placements = split_to_fit(edit directory, low, low_chain, depth_limit)
  placements.append(split_to_fit(edit directory, high, high_chain, depth_limit))
  placements
}

fn unchanged_ids(placements: [Placement]) -> Set<PageId> {
  var ids = Set<PageId>()
  for placement in placements {
    ids.extend(placement.chain.pages.filter_map(page => page.stored_as))
  }

  ids
}

spec fn covering(placements: [Placement], hash: u32) -> Int {
  placements.count(placement => placement.bucket.covers(hash))
}
