// How drafts become part of the map. A put or a removal commits one draft, and a batch commits
// many. The only other difference is how far they may double the directory, which is
// `single_depth_limit` for the first two and `batch_depth_limit` for the last.

part of loosepages

// Splits each draft to fit, using at most `depth_limit` bits, and puts it in place of the pages
// that it was made from. Then the drafts' buckets take over any empty siblings, and the directory
// may halve. The map is left with `size` entries. This needs no page, so it can't fail.
fn PagedMap.commit(edit self, take drafts: List<Draft>, size: Size, depth_limit: Depth) -> Changes {
  proved require placing.can_replace(@directory, @catalog, drafts, @options.page_size)
  claim @options == old @options and @secret == old @secret and @size == size
  claim @catalog.has_changed(old @catalog, result.writes, result.discards, @options.page_size)
  claim @depth() <= max(old @depth(), depth_limit)
  claim every store: Store {
    if every draft in old drafts { (old self).accepts_each(store, draft.fetched) } {
      @confines_damage(store, old self)
    }
  }

  claim every before: Store, after: Store, entries: Entries {
    if (old self).would_hold(old drafts, before, entries) and result.lead(before, after) {
      @is_backed_by(after)
        and are_just(@directory, @catalog, @secret, after, entries)
        and @has_rearranged_up_to(depth_limit, after, old self, before)
    }
  }

  @size = size
  (buckets, page_count) = (drafts.map(draft => draft.bucket), @page_count())
  (writes, discards) = placing.replace_buckets(
    edit @directory,
    edit @catalog,
    drafts,
    @options.page_size,
    @secret,
    depth_limit,
  )

  spec placed = @directory
  @directory.merge_all_empty(buckets)
  spec merged = @directory
  proof linking.merging_is_sound(placed, merged, @catalog)
  @directory.shrink_toward(@tolerated_depth(page_count))
  prove @directory.has_merged_empty(placed)

  // No bucket that needed a new bit has merged again, so some bucket still uses the last one.
  prove every hash: u32 {
    placed.bucket_of(hash).depth <= old @depth() or @directory.is_same_at(hash, placed)
  } by {
    prove every draft in old drafts { draft.bucket.depth <= old @depth() }
  }

  prove every before: Store, after: Store, entries: Entries {
    if (old self).would_hold(old drafts, before, entries)
        and catalog.lead(writes, discards, before, after) {
      @is_backed_by(after)
        and are_just(@directory, @catalog, @secret, after, entries)
        and @has_rearranged_up_to(depth_limit, after, old self, before)
    }
  } by {
    commit_rearranges(old self, placed, self, old drafts, before, after, entries, depth_limit)
  }

  spec fetched = (old drafts).flat_map(draft => draft.fetched)
  prove every id: PageId, hash: u32 {
    if chain_for(old @directory, old @catalog, hash).has(id) and not fetched.has(id) {
      @directory.is_same_at(hash, old @directory) and chain_for(@directory, @catalog, hash).has(id)
    }
  } by {
    prove every draft in old drafts { not draft.bucket.covers(hash) }
    prove placing.drafted(old drafts, hash) == 0 and placed.page_for(hash) is not none
  }

  proof linking.ranges_are_kept(old @directory, old @catalog, @directory, @catalog, fetched)
  proof damage_is_confined(old self, self, old drafts)
  Changes { writes, discards }
}

// The number of entries once a change has gained this many, or lost some from the pages that it
// fetched. `restore` can't count the entries, so a forged save may leave some out of the size. If
// that would go below 0, those pages can't be this map's, and the first is refused.
fn PagedMap.size_after(self, gain: Int, fetched: [PageId]) -> Size fails Refused {
  proved require gain >= 0 or fetched.size > 0
  claim fails == (@size + gain < 0) and (fails or result == @size + gain)

  size = i128(@size) + gain
  if size < 0 { fail Refused { id: fetched[0], reason: :foreign } }
  Size.of(size) else panic("the count of entries has overflowed")
}

// How far a put or a removal may split, which goes by the pages that are in use before it.
fn PagedMap.single_depth_limit(self) -> Depth { max(@depth(), @affordable_depth()) }

// How far a batch may split, which goes by the pages that will be in use once its drafts are split.
// Those depend on how far it doubles, so this starts at the most, and comes down until they agree.
fn PagedMap.batch_depth_limit(self, drafts: [Draft]) -> Depth {
  claim @depth() <= result <= max(@depth(), @options.max_depth)
  claim every depth: Depth { depth <= result or not @options.always_afford(depth) }

  untouched = @page_count() - drafts.sum(draft => i128(draft.fetched.size))
  var limit = @options.max_depth
  while limit > @depth() {
    decreases limit

    page_count = untouched + drafts.sum(draft => i128(draft.pages_once_split(limit)))
    affordable = @options.depth_afforded_by(page_count)
    if affordable >= limit { return limit }
    limit = affordable
  }

  @depth()
}

// The deepest directory that the pages in use can afford.
fn PagedMap.affordable_depth(self) -> Depth {
  spec affordable = max(@page_count(), 1) * @options.max_slots_per_page
  claim result <= @options.max_depth and 1 << result <= affordable
  claim result == @options.max_depth or 1 << (result + 1) > affordable

  @options.depth_afforded_by(@page_count())
}

fn Options.depth_afforded_by(self, page_count: i128) -> Depth {
  spec affordable = max(page_count, 1) * @max_slots_per_page
  claim result <= @max_depth and 1 << result <= affordable
  claim result == @max_depth or 1 << (result + 1) > affordable

  // A page for each hash affords any depth.
  slots = u64(page_count.clamp(1, prefix.hash_count)) * @max_slots_per_page
  min(slots.bit_width() - 1, @max_depth)
}

// The directory may keep one bit more than it could now afford. Otherwise putting and removing one
// key could double and halve all of it each time. Halving takes time by the directory's size, so it
// also waits for a change that adds or gives up a page.
fn PagedMap.tolerated_depth(self, earlier_page_count: Size) -> Size {
  if @page_count() == earlier_page_count { return @depth() }
  if @page_count() == 0 { 0 } else { @affordable_depth() + 1 }
}
