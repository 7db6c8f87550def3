// How a batch changes the map. It looks up its keys, and works out which of them end up with
// another value. Then it drafts their buckets, with any siblings that those merge with, and commits
// all the drafts at once. Only that last part touches the map, and it can't fail.

part of loosepages

pub type BatchStep = steps.BatchStep
pub type Condition = steps.Condition
pub type ConditionUnmet = steps.ConditionUnmet
pub type StepTooLarge = steps.StepTooLarge

// What a batch did. Apply it to your pages before the next operation. No id is here twice, so the
// order doesn't matter.
pub data BatchChanges {
  // For each step, the value that its key had just before it.
  previous: List<List<u8>?> = [],
  writes: List<Write> = [],
  discards: List<PageId> = [],
}

// A key that a batch leaves with another value than it had, or with none. Its entry's footprint
// changes by `growth`.
data Edit { hash: u32, key: [u8], value: [u8]?, growth: Int }

// What a batch is going to do: each step's previous value, the number of entries that it leaves,
// its edits, and the regions that those are in.
data Plan { previous: List<List<u8>?>, size: Size, edits: List<Edit>, regions: List<Region> }

// Leaves the entries as if the steps had been done in order. If it fails, the map is unchanged.
pub fn PagedMap.batch<E>(
  edit self,
  steps: [BatchStep],
  fetch: fn(PageId) -> List<u8> fails E,
) -> BatchChanges fails E | Refused | StepTooLarge | ConditionUnmet {
  // Given the current pages, it refuses none, and its changes do what a plain map would.
  claim every before: Store, entries: Entries {
    if (old self).holds(before, entries) and serves(fetch, before) {
      not (fails Refused)
        and (if fails ConditionUnmet(error) { is_first_unmet(error, steps, entries) })
        and (fails
          or are_previous(result.previous, steps, entries) and every after: Store {
            if result.pages().lead(before, after) {
              @holds(after, entries_after(entries, steps))
                and @has_regrouped(after, old self, before)
            }
          })
    }
  }

  claim every store: Store {
    if serves(fetch, store) { @confines_damage(store, old self) }
  }

  // It opens each page that it fetches, and none twice.
  claim before PagedMap.open(_, id, _) { is_unopened(id) }

  claim @options == old @options
  claim (fails StepTooLarge) == any step in steps { not step.fits(old @max_entry_size()) }
  claim if fails StepTooLarge(error) {
    is_first_too_large(error, steps, old @max_entry_size()) and PagedMap.open never called
  }

  claim if fails { identical(self, old self) }
  claim if succeeds {
    @follows(old self) and @has_applied(result.pages(), old self)
  }

  claim if succeeds { PagedMap.open never failed }
  claim if succeeds { all_have_size(result.writes, @options.page_size) }
  claim if succeeds { @spares_saved_pages(result.pages(), old self) }
  claim if succeeds { @discards_unused_pages(result.pages(), old self) }
  claim @depth() <= max(old @depth(), @options.max_depth)

  var opened = Opened()
  Plan { previous, size, edits, regions } = take @plan_batch(steps, edit opened, fetch)
  drafts = @draft_edits(edits, regions, edit opened, fetch)
  prove every store: Store, entries: Entries {
    if @holds(store, entries) and serves(fetch, store) {
      @would_hold(drafts, store, entries_after(entries, steps))
        and size == entries_after(entries, steps).size()
    }
  } by {
    prove are_edits(edits, entries, entries_after(entries, steps))
  }

  depth_limit = @batch_depth_limit(drafts)
  changes = @commit(drafts, size, depth_limit)
  proof batch_regroups(old self, self, depth_limit)
  BatchChanges { previous, writes: changes.writes, discards: changes.discards }
}

// Names just the pages that `batch` would fetch for these steps, in ascending order and once each.
// Which siblings it merges with depends on the keys' values, so this fetches from their chains,
// which `pages_for_many` names. If the batch would fail before it needs a sibling, so does this.
pub fn PagedMap.pages_for_batch<E>(
  self,
  steps: [BatchStep],
  fetch: fn(PageId) -> List<u8> fails E,
) -> List<PageId> fails E | Refused | StepTooLarge | ConditionUnmet {
  // It opens each page that it fetches, and none twice. Each is in the chain of one of the keys.
  claim before PagedMap.open(_, id, _) {
    is_unopened(id) and any step in steps { @chain_of(step.key).has(id) }
  }

  var opened = Opened()
  regions = @plan_batch(steps, edit opened, fetch).regions
  unopened = regions.flat_map(region => region.ids).filter(id => not opened.has(id))
  (opened.keys() + unopened).sorted()
}

// Does all of a batch that needs only its keys' chains, and keeps the pages that it fetches. What's
// left is to fetch the rest of the regions' pages, and to draft and commit them.
fn PagedMap.plan_batch<E>(
  self,
  steps: [BatchStep],
  edit opened: Opened,
  fetch: fn(PageId) -> List<u8> fails E,
) -> Plan fails E | Refused | StepTooLarge | ConditionUnmet {
  from steps
  proved require opened.is_empty()

  check_sizes(steps, @max_entry_size())
  found = @search_for(steps, edit opened, fetch)
  Outcome { previous, values, gain } = take play(steps, found)
  size = @size_after(gain, opened.keys())
  edits = @edits_for(values, found)
  proof edits_follow_steps(self, steps, found, values, edits)
  Plan { previous, size, regions: @plan_regions(edits), edits }
}

// Looks up the steps' keys, and keeps the pages for their drafts.
fn PagedMap.search_for<E>(
  self,
  steps: [BatchStep],
  edit opened: Opened,
  fetch: fn(PageId) -> List<u8> fails E,
) -> Found fails E | Refused {
  from steps
  proved require opened.is_empty()
  claim @has_checked(opened)
  claim before PagedMap.open(_, next, _) { not (old opened).has(next) and is_unopened(next) }
  claim if succeeds { has_kept(opened, old opened) }
  claim before PagedMap.open(_, next, _) {
    any step in steps { @chain_of(step.key).has(next) }
  }

  claim if succeeds and opened.is_empty() { result.is_empty() }
  claim every store: Store, entries: Entries {
    if @holds(store, entries) and serves(fetch, store) {
      not (fails Refused) and (fails or are_in(opened, store) and has_found(result, steps, entries))
    }
  }

  claim every store: Store {
    if serves(fetch, store) { @has_accepted(opened, store) }
  }

  var found = Found()
  groups = @by_bucket(steps.map(step => step.key[..]))
  proof groups_have_chains(self, groups)
  for at, (bucket, keys) in groups {
    invariant has_kept(opened, old opened)
    invariant @has_checked(opened) and (found.is_empty() or not opened.is_empty())
    invariant every store: Store, entries: Entries {
      if @holds(store, entries) and serves(fetch, store) {
        are_in(opened, store) and has_found_groups(found, groups[..at], entries)
      }
    }

    invariant every store: Store {
      if serves(fetch, store) { @has_accepted(opened, store) }
    }

    prove any step in steps { step.key == keys[0] }
    @search_chain(bucket, keys, edit found, edit opened, fetch)
  }

  found
}

// Leaves out the keys that end as they began. The rest are in the order of their hashes, so that
// most pages of a long draft can go to one side of a split as they are.
fn PagedMap.edits_for(self, values: Map<[u8], [u8]?>, found: Found) -> List<Edit> {
  from values
  claim every one in result { @is_edit_in(one, values) }
  claim every key: List<u8> {
    edit_count(result, key) == one_if(values.get(key) is some(value) and value != found.get(key))
  }

  var edits = List<Edit>()
  for key, value in values {
    invariant every one in edits { @is_edit_in(one, values) }
    invariant every other: List<u8> {
      edit_count(edits, other) == one_if(
        not _rest.has(other) and values.get(other) is some(last) and last != found.get(other)
      )
    }

    if value == found.get(key) { continue }
    growth = footprint_of(key, value) - footprint_of(key, found.get(key))
    edits.push(Edit { hash: @hash_of(key), key, value, growth })
  }

  edits.sort_by_int(one => one.hash)
  edits
}

fn footprint_of(key: [u8], value: [u8]?) -> Int {
  if value is some(bytes) { page.slot_size + key.size + bytes.size } else { 0 }
}

// Makes a draft for each region that has edits. It only fetches what the search didn't reach.
fn PagedMap.draft_edits<E>(
  self,
  edits: [Edit],
  regions: [Region],
  edit opened: Opened,
  fetch: fn(PageId) -> List<u8> fails E,
) -> List<Draft> fails E | Refused {
  proved require @has_checked(opened) and @are_planned(regions, edits)
  proved require every one in edits {
    one.hash == keyed_hash(@secret, one.key) and @has_room_for(one)
  }

  claim before PagedMap.open(_, next, _) { not (old opened).has(next) and is_unopened(next) }
  claim if succeeds { has_kept(opened, old opened) }
  claim if succeeds {
    placing.can_replace(@directory, @catalog, result, @options.page_size)
  }

  claim every store: Store, entries: Entries {
    if @holds(store, entries) and serves(fetch, store) and are_in(old opened, store) {
      not (fails Refused)
        and (fails or every later: Entries {
          if are_edits(edits, entries, later) { @would_hold(result, store, later) }
        })
    }
  }

  claim every store: Store {
    if succeeds and serves(fetch, store) and @has_accepted(old opened, store) {
      every draft in result { @accepts_each(store, draft.fetched) }
    }
  }

  ids = regions.flat_map(region => region.ids)
  proof planned_pages_are_in_use(self, edits, regions)
  proof held_pages_are_accepted(self)
  for at, id in ids {
    invariant has_kept(opened, old opened)
    invariant @has_checked(opened) and every done in ids[..at] { opened.has(done) }
    invariant every store: Store {
      if @accepts_all(store) and serves(fetch, store) and are_in(old opened, store) {
        are_in(opened, store)
      }
    }

    invariant every store: Store {
      if serves(fetch, store) and @has_accepted(old opened, store) { @has_accepted(opened, store) }
    }

    @open_once(id, edit opened, fetch)
  }

  drafts = @draft_all(regions, opened)
  proof edits_are_drafted(self, edits, regions, drafts, opened)
  proof drafted_pages_are_accepted(self, regions, drafts, opened)
  drafts
}

fn PagedMap.draft_all(self, regions: [Region], opened: Opened) -> List<Draft> {
  proved require every region in regions { @can_draft(region, opened) }
  claim @are_drafts_of(result, regions, opened)

  var drafts = List<Draft>()
  for region in regions { drafts.push(@draft_region(region, opened)) }

  drafts
}

fn PagedMap.draft_region(self, region: Region, opened: Opened) -> Draft {
  proved require @can_draft(region, opened)
  claim @is_draft_of(result, region, opened)

  keys = Set.of(region.edits.map(one => one.key))
  prove every key: List<u8> { keys.has(key) == (edit_count(region.edits, key) > 0) }
  var chain = Chain.new(@options.page_size)
  for at, id in region.ids {
    invariant chain.page_size == @options.page_size
    invariant has_redone(chain, region.ids[..at], region.edits, [], opened)

    chain.push(opened[id].without(keys))
  }

  for at, Edit { hash, key, value, growth: _ } in region.edits {
    invariant chain.page_size == @options.page_size
    invariant has_redone(chain, region.ids, region.edits, region.edits[..at], opened)

    if value is some(bytes) { chain.add(Entry { hash, key, value: bytes }) }
  }

  Draft { bucket: region.prefix, chain, fetched: region.ids }
}
