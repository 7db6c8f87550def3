// Which siblings a change merges. `merge_upward` decides that for every kind of change, from the
// catalog and before any sibling is fetched. The rest gives it the loads, and lists the pages.

part of loosepages

// The total footprint that the entries under each prefix will have, if a change has altered it.
type Loads = Map<Prefix, i128>

// How far a bucket gets by joining its siblings. It ends at `top`, which has this `load`. Only the
// pages up to `merged` are needed, since above that it joins with empty buckets, which `commit`
// deals with. If it takes in no entries, `merged` is the bucket itself.
data Ascent { top: Prefix, load: i128, merged: Prefix }

// Joins a bucket with its sibling for as long as the two are sparse, or either is empty, and takes
// those that it joins out of `loads`. It stops at a sibling that's split further.
fn PagedMap.merge_upward(self, start: Prefix, load: i128, edit loads: Loads) -> Ascent {
  proved require @is_whole(start, load) and @are_whole(loads)
  claim @is_whole(result.top, result.load) and @are_whole(loads)
  claim @directory.is_aligned(result.merged)

  var bucket = start, own = load, merged = start
  while bucket.depth > 0 {
    invariant @is_whole(bucket, own) and @are_whole(loads) and @directory.is_aligned(merged)
    decreases bucket.depth

    sibling = bucket.sibling()
    other = loads.get(sibling) else @load_of(@directory.sibling_of(bucket) else break)
    both_have_entries = own > 0 and other > 0
    if both_have_entries and not is_sparse(own + other, @capacity()) { break }

    loads.swap_remove(sibling)
    bucket = bucket.parent()

    // If either is empty, a sum would give the same as `max`. But a forged save can make a load
    // negative, and `max` also keeps it within `max_load` however many buckets are joined.
    own = if both_have_entries { own + other } else { max(own, other) }
    if both_have_entries { merged = bucket }
  }

  Ascent { top: bucket, load: own, merged }
}

// A merged page keeps a quarter of its room, so that it doesn't split again at the next put.
fn is_sparse(used: i128, capacity: Size) -> Bool { used <= capacity * 3 / 4 }

fn PagedMap.load_of(self, bucket: Prefix) -> i128 {
  claim 0 <= result <= chain.max_chain_load

  @catalog.used_from(@directory.first_page(bucket))
}

// Returns the prefix that a put's or a removal's draft merges into, and the pages that it gains,
// from the nearest sibling outward.
fn PagedMap.siblings_to_join(self, draft: Draft) -> (Prefix, List<PageId>) {
  proved require @can_commit(draft)
  claim @are_all_under(result.0, draft.fetched + result.1)
  claim @widens(draft.bucket, result.0, result.1)

  var loads = Loads()  // No other bucket has been edited.
  merged = @merge_upward(draft.bucket, draft.chain.used(), edit loads).merged
  var bucket = draft.bucket, ids = List<PageId>()
  while bucket != merged and @directory.sibling_of(bucket) is some(sibling) {
    invariant @are_all_under(bucket, draft.fetched + ids) and @widens(draft.bucket, bucket, ids)
    decreases bucket.depth

    proof siblings_join(self, bucket, draft.fetched + ids)
    proof sibling_widens(self, draft.bucket, bucket, ids)
    ids.append(@pages_of(sibling))
    bucket = bucket.parent()
  }

  (bucket, ids)
}

// A bucket, or several that merge, with the pages that they have and the edits to their entries.
data Region { prefix: Prefix, ids: List<PageId>, edits: List<Edit> }

// Divides a batch's edits among regions that are apart.
fn PagedMap.plan_regions(self, edits: [Edit]) -> List<Region> {
  from edits
  claim @are_planned(result, edits)

  merges = @plan_merges(edits)
  groups = edits.group_by(one => @region_of(one.hash, merges)).into_list()
  proof widest_are_apart(self, merges)
  prove every group in groups { @is_widest(group.0, merges) }
  prove every group in groups {
    identical(group.1, edits.filter(one => group.0.covers(one.hash)))
  }

  proof groups_are_apart(self, merges, groups)
  groups.map(((prefix, group)) => Region { prefix, ids: @pages_under(prefix), edits: group })
}

// Returns the prefixes that the buckets which shrink merge into.
fn PagedMap.plan_merges(self, edits: [Edit]) -> Set<Prefix> {
  claim every merge in result { @directory.is_aligned(merge) }

  prove every hash: u32 { @directory.is_aligned(@directory.bucket_of(hash)) }

  var loads = Loads(), shrunk = List<Prefix>()
  for bucket, group in edits.group_by(one => @directory.bucket_of(one.hash)) {
    prove @directory.bucket_of(group[0].hash) == bucket
    growth = group.sum(one => i128(one.growth))
    prove -(group.size << 63) <= growth <= group.size << 63
    loads[bucket] = @load_of(bucket) + growth
    if growth < 0 { shrunk.push(bucket) }
  }

  var merges = Set<Prefix>()
  for bucket in shrunk {
    invariant @are_whole(loads) and every merge in merges { @directory.is_aligned(merge) }

    own = loads.get(bucket) else continue  // A sibling has already joined it.
    Ascent { top, load, merged } = @merge_upward(bucket, own, edit loads)
    if top == bucket { continue }

    // If it stopped at a sibling that merges later, that will find this load and go on.
    loads.swap_remove(bucket)
    loads[top] = load
    if merged != bucket { merges.add(merged) }
  }

  merges
}

// The widest merge that covers the hash, or else its bucket.
fn PagedMap.region_of(self, hash: u32, merges: Set<Prefix>) -> Prefix {
  claim result.covers(hash) and @is_widest(result, merges)

  bucket = @directory.bucket_of(hash)
  proof directory.bucket_is_whole(@directory, hash)
  proof ancestors_are_shared(hash)
  for depth in 0..bucket.depth {
    invariant every fewer in 0..depth { not merges.has(Prefix.of_hash(hash, fewer)) }

    if merges.has(Prefix.of_hash(hash, depth)) { return Prefix.of_hash(hash, depth) }
  }

  bucket
}

// The pages of all the buckets that make up a region.
fn PagedMap.pages_under(self, region: Prefix) -> List<PageId> {
  claim if @directory.is_aligned(region) { @has_pages_under(region, result) }

  var ids = List<PageId>(), start = region.start()
  while start < region.end() {
    invariant if @directory.is_aligned(region) { @has_pages_up_to(start, region, ids) }
    decreases region.end() - start

    bucket = @directory.bucket_of(u32(start))
    proof one_more_chain(self, u32(start), region, ids)
    ids.append(@pages_of(bucket))
    start = bucket.end()
  }

  ids
}
