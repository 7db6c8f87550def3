// How a put or a removal changes the map. It fetches and edits a draft, which can fail but leaves
// the map alone, and then commits that draft, which can't fail.

part of loosepages

import ./catalog { items_at }
import ./chain { Chain, are_from, kept_count, one_if }
import ./filing { filed_count, is_fitted, items_for }
import ./linking { chain_for, is_under }
import ./page { Item, bytes_at, is_value_in, items_in }
import ./placing { Draft }

fn PagedMap.load<E>(self, hash: u32, fetch: fn(PageId) -> List<u8> fails E) -> Draft
    fails E | Refused {
  claim if succeeds {
    @can_commit(result) and result.bucket == @directory.bucket_of(hash)
  }

  claim every store: Store {
    if @accepts_all(store) and serves(fetch, store) {
      not (fails Refused) and (fails or @has_loaded(result, store, hash))
    }
  }

  claim every store: Store {
    if succeeds and serves(fetch, store) { @accepts_each(store, result.fetched) }
  }

  claim if succeeds { result.chain.items() == [] or result.fetched.size > 0 }
  claim if succeeds { PagedMap.open never failed }

  bucket = @directory.bucket_of(hash)
  proof directory.bucket_is_whole(@directory, hash)
  var draft = Draft { bucket, chain: Chain.new(@options.page_size), fetched: [] }
  @fetch_into(edit draft, @pages_of(bucket), fetch)
  draft
}

fn PagedMap.fetch_into<E>(
  self,
  edit draft: Draft,
  ids: [PageId],
  fetch: fn(PageId) -> List<u8> fails E,
) fails E | Refused {
  proved require @fits(draft)
  claim if succeeds { PagedMap.open never failed }
  claim if succeeds {
    @fits(draft) and draft.bucket == old draft.bucket and draft.fetched == old draft.fetched + ids
  }

  claim every store: Store {
    if @accepts_all(store) and serves(fetch, store) and every id in ids { @catalog.has(id) } {
      not (fails Refused) and (fails or has_taken_in(draft, old draft, store, ids))
    }
  }

  claim every store: Store {
    if succeeds and serves(fetch, store) { @accepts_each(store, ids) }
  }

  claim ids.size > 0 or draft.chain == old draft.chain

  for id in ids { @add_page(edit draft, id, fetch(id)) }
}

fn PagedMap.add_page(self, edit draft: Draft, id: PageId, take bytes: List<u8>) fails Refused {
  proved require @fits(draft)
  claim @fits(draft) and draft.bucket == old draft.bucket
  claim if succeeds { draft.fetched == old draft.fetched + [id] }
  claim succeeds == @accepts(id, old bytes)
  claim every store: Store {
    if succeeds and bytes_at(store, id) == old bytes { has_taken_in(draft, old draft, store, [id]) }
  }

  draft.chain.push(@open(id, bytes))
  draft.fetched.push(id)
}

// Takes the entries of sparse siblings into a draft that has shrunk.
fn PagedMap.merge_if_sparse<E>(self, edit draft: Draft, fetch: fn(PageId) -> List<u8> fails E)
    fails E | Refused {
  proved require @can_commit(draft)
  claim if succeeds { PagedMap.open never failed }
  claim if succeeds { @can_commit(draft) }
  claim every store: Store {
    if @is_backed_by(store) and @accepts_all(store) and serves(fetch, store) {
      not (fails Refused)
        and (fails or every entries: Entries {
          if @would_hold(old draft, store, entries) { @would_hold(draft, store, entries) }
        })
    }
  }

  claim every store: Store {
    if succeeds and serves(fetch, store) and @accepts_each(store, old draft.fetched) {
      @accepts_each(store, draft.fetched)
    }
  }

  (bucket, ids) = @plan_merge(draft)
  @fetch_into(edit draft, ids, fetch)
  draft.bucket = bucket
}

// Joins the draft's bucket with its sibling for as long as the two are sparse, and returns the
// result with the pages that it adds. An empty bucket is only passed over, unless a merge follows
// it. Otherwise `commit` deals with it, which needs no page.
fn PagedMap.plan_merge(self, draft: Draft) -> (Prefix, List<PageId>) {
  proved require @can_commit(draft)
  claim @are_all_under(result.0, draft.fetched + result.1)
  claim @widens(draft.bucket, result.0, result.1)

  var bucket = draft.bucket, used = draft.chain.used(), ids = List<PageId>()
  var merged = bucket, needed: Size = 0
  while @directory.sibling_of(bucket) is some(sibling) {
    invariant @are_all_under(bucket, draft.fetched + ids)
    invariant needed <= ids.size and @are_all_under(merged, draft.fetched + ids[..needed])
    invariant @widens(draft.bucket, bucket, ids) and @widens(draft.bucket, merged, ids[..needed])
    invariant 0 <= used <= (prefix.hash_bits + 1 - bucket.depth) * (1 << 90)
    decreases bucket.depth

    sibling_pages = @pages_of(sibling)
    sibling_used = @catalog.used_by(sibling_pages)
    both_have_entries = used > 0 and sibling_used > 0
    used += sibling_used
    if both_have_entries and not is_sparse(used, @capacity()) { break }

    proof siblings_join(self, bucket, draft.fetched + ids)
    proof sibling_widens(self, draft.bucket, bucket, ids)
    bucket = bucket.parent()
    ids.append(sibling_pages)
    if both_have_entries { (merged, needed) = (bucket, ids.size) }
  }

  ids.truncate(needed)
  (merged, ids)
}

// A merged page keeps a quarter of its room, so that it doesn't split again at the next put.
fn is_sparse(used: i128, capacity: Size) -> Bool { used <= capacity * 3 / 4 }

fn PagedMap.commit(edit self, take draft: Draft) -> Changes {
  proved require @can_commit(draft)
  claim @options == old @options and @hash_key == old @hash_key and @size == old @size
  claim @catalog.has_changed(old @catalog, result.writes, result.discards, @options.page_size)
  claim @depth() <= max(old @depth(), old @affordable_depth())
  claim @keeps_ranges(old self, old draft.fetched)
  claim every before: Store, after: Store, entries: Entries {
    if (old self).would_hold(old draft, before, entries) and result.lead(before, after) {
      @is_backed_by(after)
        and are_just(@directory, @catalog, @hash_key, after, entries)
        and @has_rearranged(after, old self, before)
    }
  }

  (bucket, page_count) = (draft.bucket, @page_count())
  depth_limit = max(@depth(), @affordable_depth())
  (writes, discards) = placing.replace_bucket(edit @directory, edit @catalog, draft, depth_limit)

  spec placed = @directory
  if @directory.bucket_of(u32(bucket.start())) == bucket {
    proof directory.bucket_is_whole(@directory, u32(bucket.start()))
    @directory.merge_empty(bucket)
  }

  spec merged = @directory
  proof linking.merging_is_sound(placed, merged, @catalog)
  @directory.shrink_toward(@tolerated_depth(page_count))
  prove @directory.has_merged_empty(placed)
  proof commit_rearranges(old self, placed, self, old draft, writes, discards)
  prove every id: PageId, hash: u32 {
    if chain_for(old @directory, old @catalog, hash).has(id) and not (old draft.fetched).has(id) {
      @directory.is_same_at(hash, old @directory) and chain_for(@directory, @catalog, hash).has(id)
    }
  } by {
    prove not bucket.covers(hash) and placed.page_for(hash) is not none
    prove merged.is_same_at(hash, placed)
  }

  proof linking.ranges_are_kept(
    old @directory,
    old @catalog,
    @directory,
    @catalog,
    old draft.fetched,
  )
  Changes { writes, discards }
}

// How far the directory may double, given the pages that are in use.
fn PagedMap.affordable_depth(self) -> Depth {
  spec affordable = max(@page_count(), 1) * @options.max_slots_per_page
  claim result <= @options.max_depth and 1 << result <= affordable
  claim result == @options.max_depth or 1 << (result + 1) > affordable

  @options.depth_afforded_by(@page_count())
}

fn Options.depth_afforded_by(self, page_count: i128) -> Depth {
  spec affordable = max(page_count, 1) * @max_slots_per_page
  claim result <= @max_depth and 1 << result <= affordable
  claim result == @max_depth or 1 << (result + 1) > affordable

  // A page for each hash affords any depth.
  slots = u64(page_count.clamp(1, prefix.hash_count)) * @max_slots_per_page
  min(slots.bit_width() - 1, @max_depth)
}

// The directory may keep one bit more than it could now afford. Otherwise putting and removing one
// key could double and halve all of it each time. Halving takes time by the directory's size, so it
// also waits for a change that adds or gives up a page.
fn PagedMap.tolerated_depth(self, earlier_page_count: Size) -> Size {
  if @page_count() == earlier_page_count { return @depth() }
  if @page_count() == 0 { 0 } else { @affordable_depth() + 1 }
}

spec fn PagedMap.fits(self, draft: Draft) -> Bool {
  draft.chain.page_size == @options.page_size and draft.keeps_only_fetched()
}

spec fn PagedMap.are_all_under(self, bucket: Prefix, ids: [PageId]) -> Bool {
  linking.are_all_under(@directory, @catalog, bucket, ids)
}

spec fn PagedMap.can_commit(self, draft: Draft) -> Bool {
  @fits(draft) and @are_all_under(draft.bucket, draft.fetched)
}

// How many times the map will have an entry, once the draft is committed.
spec fn PagedMap.count_with(self, draft: Draft, store: Store, item: Item) -> Int {
  if draft.bucket.covers(item.hash) {
    draft.chain.items().count_of(item)
  } else {
    @count_of(store, item)
  }
}

spec fn PagedMap.would_hold(self, draft: Draft, store: Store, entries: Entries) -> Bool {
  opaque
  @is_backed_by(store) and draft.is_from(store) and every item: Item {
    @count_with(draft, store, item) == one_if(is_entry(item, @hash_key, entries))
  }
}

spec fn PagedMap.has_loaded(self, draft: Draft, store: Store, hash: u32) -> Bool {
  are_from(draft.chain.pages, store)
    and draft.chain.items() == items_for(@directory, @catalog, store, hash)
}

// The draft has gained the entries that the store has in these pages.
spec fn has_taken_in(draft: Draft, earlier: Draft, store: Store, ids: [PageId]) -> Bool {
  draft.chain.items() == earlier.chain.items() + items_at(store, ids)
    and (are_from(draft.chain.pages, store) or not are_from(earlier.chain.pages, store))
}

// The outer prefix covers the inner one, and these pages have the rest of its entries.
spec fn PagedMap.widens(self, inner: Prefix, outer: Prefix, ids: [PageId]) -> Bool {
  (every id in ids { @catalog.has(id) })
    and (every hash: u32 { outer.covers(hash) or not inner.covers(hash) })
    and every store: Store, item: Item {
      if @is_backed_by(store) {
        items_at(store, ids).count_of(item)
          == if outer.covers(item.hash) and not inner.covers(item.hash) {
            @count_of(store, item)
          } else {
            0
          }
      }
    }
}
