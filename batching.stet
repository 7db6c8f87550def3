// How a batch changes the map. It looks up its keys, and works out which of them end up with
// another value. Then it drafts their buckets, with any siblings that those merge with, and commits
// all the drafts at once. Only that last part touches the map, and it can't fail.

part of loosepages

pub type BatchStep = steps.BatchStep
pub type Condition = steps.Condition
pub type ConditionUnmet = steps.ConditionUnmet
pub type StepTooLarge = steps.StepTooLarge

// What a batch did. Apply it to your pages before the next operation. No id is here twice, so the
// order doesn't matter.
pub data BatchChanges {
  // For each step, the value that its key had just before it.
  previous: List<List<u8>?> = [],
  writes: List<Write> = [],
  discards: List<PageId> = [],
}

// A key that a batch leaves with another value than it had, or with none. Its entry's footprint
// changes by `growth`.
data Edit { hash: u32, key: [u8], value: [u8]?, growth: Int }

// Leaves the entries as if the steps had been done in order. If it fails, the map is unchanged.
pub fn PagedMap.batch<E>(
  edit self,
  steps: [BatchStep],
  fetch: fn(PageId) -> List<u8> fails E,
) -> BatchChanges fails E | Refused | StepTooLarge | ConditionUnmet {
  check_sizes(steps, @max_entry_size())
  var found = Found(), opened = Opened()
  for bucket, keys in @by_bucket(steps.map(step => step.key[..])) {
    @search_chain(bucket, keys, edit found, edit opened, fetch)
  }

  Outcome { previous, values, gain } = take play(steps, found)
  size = @size_after(gain, opened)

  regions = @plan_regions(@edits_for(values, found))
  @open_all(regions.flat_map(region => region.ids), edit opened, fetch)
  drafts = regions.map(region => @draft_region(region, opened))

  (writes, discards) = @commit_all(drafts)
  @size = size
  BatchChanges { previous, writes, discards }
}

// `restore` can't count the entries, so a forged save may leave some out of the size.
fn PagedMap.size_after(self, gain: Int, opened: Opened) -> Size fails Refused {
  if @size + gain < 0 { fail Refused { id: opened.key_at(0), reason: :foreign } }
  @size + gain
}

// Leaves out the keys that end as they began. The rest are in the order of their hashes, so that
// most pages of a long draft can go to one side of a split as they are.
fn PagedMap.edits_for(self, values: Map<[u8], [u8]?>, found: Found) -> List<Edit> {
  from values

  var edits = List<Edit>()
  for key, value in values {
    if value == found.get(key) { continue }
    growth = footprint_of(key, value) - footprint_of(key, found.get(key))
    edits.push(Edit { hash: @hash_of(key), key, value, growth })
  }

  edits.sort_by_int(one => one.hash)
  edits
}

fn footprint_of(key: [u8], value: [u8]?) -> Int {
  if value is some(bytes) { page.slot_size + key.size + bytes.size } else { 0 }
}

// Fetches those of the pages that the search didn't reach.
fn PagedMap.open_all<E>(
  self,
  ids: [PageId],
  edit opened: Opened,
  fetch: fn(PageId) -> List<u8> fails E,
) fails E | Refused {
  for id in ids { @open_once(id, edit opened, fetch) }
}

fn PagedMap.draft_region(self, region: Region, opened: Opened) -> Draft {
  keys = Set.of(region.edits.map(one => one.key))
  var chain = Chain.new(@options.page_size)
  for id in region.ids { chain.push(opened[id].without(keys)) }
  for Edit { hash, key, value, growth: _ } in region.edits {
    if value is some(bytes) { chain.add(Entry { hash, key, value: bytes }) }
  }

  Draft { bucket: region.prefix, chain, fetched: region.ids }
}

fn PagedMap.commit_all(edit self, take drafts: List<Draft>) -> (List<Write>, List<PageId>) {
  buckets = drafts.map(draft => draft.bucket)
  depth_limit = @depth_limit_for(drafts)
  changes =
    placing.replace_buckets(edit @directory, edit @catalog, drafts, @options.page_size, depth_limit)

  for bucket in buckets {
    if @directory.bucket_of(u32(bucket.start())) == bucket { @directory.merge_empty(bucket) }
  }

  @directory.shrink_toward(@tolerated_depth())
  changes
}

// How far the directory may double, given the pages that will be in use once the drafts are split.
// Those depend on how far it doubles, so this starts at the most, and comes down until they agree.
fn PagedMap.depth_limit_for(self, drafts: [Draft]) -> Depth {
  untouched = @page_count() - drafts.sum(draft => draft.fetched.size)
  var limit = @options.max_depth
  while limit > @depth() {
    page_count = untouched + drafts.sum(draft => draft.pages_once_split(limit))
    affordable = @options.depth_afforded_by(page_count)
    if affordable >= limit { return limit }
    limit = affordable
  }

  @depth()
}
