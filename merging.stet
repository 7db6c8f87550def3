// Which siblings a batch merges. That's decided from the catalog and the edits, before any sibling
// is fetched.

part of loosepages

// A bucket, or several that merge, with the pages that they have and the edits to their entries.
data Region { prefix: Prefix, ids: List<PageId>, edits: List<Edit> }

// Divides the edits among regions that are apart.
fn PagedMap.plan_regions(self, edits: [Edit]) -> List<Region> {
  from edits

  merges = @plan_merges(edits)
  edits
    .group_by(one => @region_of(one.hash, merges))
    .map((prefix, group) => Region { prefix, ids: @pages_under(prefix), edits: group })
}

// The total footprint that the entries under each prefix will have.
type Loads = Map<Prefix, i128>

// Returns each prefix whose halves both have entries, and are sparse enough to merge. A merge with
// an empty bucket needs no page, so it's left to `commit_all` unless another follows it.
fn PagedMap.plan_merges(self, edits: [Edit]) -> Set<Prefix> {
  var loads = Loads(), shrunk = List<Prefix>()
  for bucket, group in edits.group_by(one => @directory.bucket_of(one.hash)) {
    growth = group.sum(one => i128(one.growth))
    loads[bucket] = @load_of(bucket) + growth
    if growth < 0 { shrunk.push(bucket) }
  }

  var merges = Set<Prefix>()
  for bucket in shrunk { @merge_upward(bucket, edit loads, edit merges) }
  merges
}

// Joins a bucket with its sibling for as long as the two are sparse, or either is empty. It stops
// at a sibling that's split further. If that merges later, it will find this load and go on.
fn PagedMap.merge_upward(self, start: Prefix, edit loads: Loads, edit merges: Set<Prefix>) {
  var bucket = start
  while bucket.depth > 0 and loads.get(bucket) is some(own) {
    sibling = bucket.sibling()
    other = loads.get(sibling) else @load_of(@directory.sibling_of(bucket) else return)
    both_have_entries = own > 0 and other > 0
    if both_have_entries and not is_sparse(own + other, @capacity()) { return }

    loads.swap_remove(bucket)
    loads.swap_remove(sibling)
    bucket = bucket.parent()
    loads[bucket] = if both_have_entries { own + other } else { max(own, other) }
    if both_have_entries { merges.add(bucket) }
  }
}

fn PagedMap.load_of(self, bucket: Prefix) -> i128 { @catalog.used_by(@pages_of(bucket)) }

// The widest merge that covers the hash, or else its bucket.
fn PagedMap.region_of(self, hash: u32, merges: Set<Prefix>) -> Prefix {
  bucket = @directory.bucket_of(hash)
  for depth in 0..bucket.depth {
    if merges.has(Prefix.of_hash(hash, depth)) { return Prefix.of_hash(hash, depth) }
  }

  bucket
}

// The pages of all the buckets that make up a region.
fn PagedMap.pages_under(self, region: Prefix) -> List<PageId> {
  var ids = List<PageId>(), start = region.start()
  while start < region.end() {
    bucket = @directory.bucket_of(u32(start))
    ids.append(@pages_of(bucket))
    start = bucket.end()
  }

  ids
}
