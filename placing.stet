// The steps of a commit: dividing a bucket's entries among pages, and linking those in.

must only panic explicitly

part terms/placing, terms/drafts, proofs/placing, proofs/drafts

import ./catalog { Catalog, Write, has_writes, lead, write_count }
import ./chain { Chain, are_from, kept_count, one_if, spills_only_if_full }
import ./directory { Directory }
import ./linking {
  are_all_under, are_apart, are_fitted, are_within, chain_for, is_backed_by, is_fitted, is_loose,
  is_share, is_sound, items_for, overflow,
}
import ./page { Item, PageId, PageSize, Secret, Store, bytes_at }
import ./prefix { Depth, Prefix }

// What a bucket is going to hold, and the ids of the pages that it was made from.
pub data Draft { bucket: Prefix, chain: Chain, fetched: List<PageId> }

// One of the buckets that a draft ends up in.
data Placement { bucket: Prefix, chain: Chain }

// Puts the drafts in place of the pages that they were made from. Returns the writes and the
// discards.
internal fn replace_buckets(
  edit directory: Directory,
  edit catalog: Catalog,
  take drafts: List<Draft>,
  page_size: PageSize,
  secret: Secret,
  depth_limit: Depth,
) -> (List<Write>, List<PageId>) {
  proved require is_sound(directory, catalog) and can_replace(directory, catalog, drafts, page_size)
  claim is_sound(directory, catalog)
  claim catalog.has_changed(old catalog, result.0, result.1, page_size)
  claim every before: Store, after: Store {
    if is_backed_by(old directory, old catalog, before, page_size, secret)
        and (every draft in old drafts { draft.is_from(before) })
        and lead(result.0, result.1, before, after) {
      is_backed_by(directory, catalog, after, page_size, secret)
        and holds_drafts(
          directory,
          catalog,
          after,
          old directory,
          old catalog,
          before,
          old drafts,
          depth_limit,
        )
    }
  }

  claim is_same_outside(directory, old directory, old drafts)
  claim every hash: u32 {
    drafted(old drafts, hash) > 0
      or chain_for(directory, catalog, hash) == chain_for(old directory, old catalog, hash)
  }

  claim has_grown_for_a_bucket(directory, old directory, depth_limit)

  proof drafts_have_their_pages(directory, catalog, drafts, page_size)
  (placements, fetched) = split_all(edit directory, drafts, depth_limit)
  prove has_grown_for_a_bucket(directory, old directory, depth_limit) by {
    deepest_is_a_bucket(directory, placements)
  }

  spec ids = fetched
  freed = release_changed(edit catalog, fetched, placements)
  proof buckets_are_vacated(
    old directory,
    old catalog,
    directory,
    catalog,
    old drafts,
    placements,
    ids,
    freed,
    page_size,
    depth_limit,
  )
  spec (released, plan) = (catalog, placements)
  writes = place_all(edit directory, edit catalog, placements, page_size, secret)
  discards = freed.filter(id => not catalog.has(id))
  proof changes_add_up(
    old catalog,
    released,
    catalog,
    ids,
    plan,
    freed,
    writes,
    discards,
    page_size,
    secret,
  )
  proof replacing_refiles(
    old directory,
    old catalog,
    released,
    directory,
    catalog,
    old drafts,
    plan,
    writes,
    discards,
    page_size,
    secret,
    depth_limit,
  )
  (writes, discards)
}

// Empties each draft's bucket, and splits it to fit. Also returns the pages that they were made
// from.
fn split_all(
  edit directory: Directory,
  take drafts: List<Draft>,
  depth_limit: Depth,
) -> (List<Placement>, List<PageId>) {
  proved require every hash: u32 { drafted(drafts, hash) <= 1 }
  proved require every draft in drafts { directory.is_aligned(draft.bucket) }
  claim has_split_for(directory, old directory, old drafts, result.0, depth_limit)
  claim are_cut_from(result.0, old drafts, depth_limit)
  claim result.1 == (old drafts).flat_map(draft => draft.fetched)

  var placements = List<Placement>(), fetched = List<PageId>()
  for at, draft in take drafts {
    spec done = (old drafts)[..at]

    invariant has_split_for(directory, old directory, done, placements, depth_limit)

    // No later draft overlaps these placements, so its splits leave them alone.
    invariant are_cut_from(placements, done, depth_limit)

    spec (earlier, whole) = (directory, draft)
    prove every hash: u32 { not draft.bucket.covers(hash) or drafted(done, hash) == 0 }

    directory.assign(draft.bucket, none)
    parts = split_to_fit(edit directory, draft.bucket, take draft.chain, depth_limit)
    proof one_more_cut(placements, done, parts, whole, depth_limit)
    proof one_more_split(
      old directory,
      earlier,
      directory,
      placements,
      done,
      parts,
      whole,
      depth_limit,
    )
    gather(edit placements, parts)
    gather(edit fetched, take draft.fetched)
  }

  (placements, fetched)
}

// Appends `more`, but keeps its memory if it's the first. That spares a put or a removal, which has
// just one draft, from making new lists.
inline fn gather<T>(edit all: List<T>, take more: List<T>) {
  if all.is_empty() { all = more } else { all.append(more) }
}

// Splits a bucket until each part fits in a page, or has only keys that can't be separated.
fn split_to_fit(
  edit directory: Directory,
  bucket: Prefix,
  take chain: Chain,
  depth_limit: Depth,
) -> List<Placement> {
  proved require directory.is_empty_bucket(bucket)
  decreases prefix.hash_bits - bucket.depth
  claim old directory.depth <= directory.depth <= max(old directory.depth, depth_limit)
  claim directory.is_same_outside(bucket, old directory)
  claim divide(directory, bucket, result, old chain.page_size)
  claim are_made_from(result, bucket, old chain)
  claim result.size > 0 and result[0].bucket.depth >= bucket.depth
  claim if are_within(old chain.items(), bucket) {
    are_cut_to_fit(result, bucket, old chain.items(), depth_limit)
  }

  claim directory.depth == old directory.depth
    or any placement in result { placement.bucket.depth == directory.depth }

  proof spills_only_if_full(chain)
  if not should_split(bucket, chain, depth_limit) {
    proof linking.bucket_is_inseparable(chain.items(), bucket, depth_limit)
    return [Placement { bucket, chain }]
  }

  directory.split(bucket)
  (low, high) = bucket.halves()
  (low_chain, high_chain) = chain.split(low)
  spec (low_part, high_part) = (low_chain, high_chain)
  var placements = split_to_fit(edit directory, low, low_chain, depth_limit)
  high_placements = split_to_fit(edit directory, high, high_chain, depth_limit)
  proof half_nests(placements, low, low_part, bucket, old chain, depth_limit)
  proof half_nests(high_placements, high, high_part, bucket, old chain, depth_limit)
  prove every placement in placements { directory.is_empty_bucket(placement.bucket) } by {
    prove every hash: u32 { low.covers(hash) or not placement.bucket.covers(hash) }
  }

  prove directory.depth == old directory.depth
    or placements[0].bucket.depth == directory.depth
    or (any placement in placements { placement.bucket.depth == directory.depth })
    or any placement in high_placements { placement.bucket.depth == directory.depth }
  placements.append(high_placements)
  placements
}

fn should_split(bucket: Prefix, chain: Chain, depth_limit: Depth) -> Bool {
  chain.pages.size > 1 and bucket.depth < depth_limit and chain.is_separable(depth_limit)
}

// How many pages `split_to_fit` would leave of this draft.
pub fn Draft.pages_once_split(self, depth_limit: Depth) -> Int {
  if @chain.pages.size <= 1 { return @chain.pages.size }  // This spares most drafts a copy.
  count_split(@bucket, @chain, depth_limit)
}

fn count_split(bucket: Prefix, take chain: Chain, depth_limit: Depth) -> Int {
  decreases prefix.hash_bits - bucket.depth

  if not should_split(bucket, chain, depth_limit) { return chain.pages.size }
  (low, high) = bucket.halves()
  (low_chain, high_chain) = chain.split(low)
  count_split(low, low_chain, depth_limit).checked_add(count_split(high, high_chain, depth_limit))
    else panic("the count of pages has overflowed")
}

// Releases each fetched page that no placement keeps as it is. Returns the ids that are now free.
fn release_changed(
  edit catalog: Catalog,
  take fetched: List<PageId>,
  placements: [Placement],
) -> List<PageId> {
  proved require every id: PageId { fetched.count_of(id) <= one_if(catalog.has(id)) }
  claim has_released(catalog, old catalog, old fetched, placements, result)

  var unchanged = Set<PageId>()
  for at, placement in placements {
    invariant every id: PageId { unchanged.has(id) == (kept_in(placements[..at], id) > 0) }

    unchanged.extend(placement.chain.pages.filter_map(page => page.stored_as))
  }

  // The freed ids move to the front of the same list, which spares each change a new one.
  var freed: Size = 0
  for at in 0..fetched.size {
    invariant freed <= at
      and fetched.size == old fetched.size
      and fetched[at..] == (old fetched)[at..]
    invariant has_released(catalog, old catalog, (old fetched)[..at], placements, fetched[..freed])

    id = fetched[at]
    prove old fetched == (old fetched)[..at] + [id] + (old fetched)[at + 1..]
    prove (old catalog).has(id) and not (old fetched)[..at].has(id) by {
      prove (old fetched).count_of(id) <= one_if((old catalog).has(id))
    }

    if unchanged.has(id) or not catalog.release(id) { continue }
    spec earlier = fetched[..freed]
    fetched[freed] = id
    freed += 1
    prove fetched[..freed] == earlier + [id]
  }

  fetched.truncate(freed)
  fetched
}

// Gives each bucket its chain, and returns the pages to write.
fn place_all(
  edit directory: Directory,
  edit catalog: Catalog,
  take placements: List<Placement>,
  _page_size: PageSize,
  secret: Secret,
) -> List<Write> {
  proved require can_place(directory, catalog, placements, _page_size)
  claim is_sound(directory, catalog)
    and catalog.has_added(old catalog, result, [], _page_size, secret)
  claim has_placed(directory, catalog, old directory, old catalog, old placements)
  claim has_filled(directory, catalog, old placements, result)

  var writes = List<Write>()
  for at, placement in take placements {
    spec left = (old placements)[at..]

    invariant can_place(directory, catalog, left, _page_size)
    invariant catalog.has_added(old catalog, writes, [], _page_size, secret)
    invariant has_placed(directory, catalog, old directory, old catalog, (old placements)[..at])
    invariant has_filled(directory, catalog, (old placements)[..at], writes)

    prove left == [placement] + left[1..]
    prove old placements == (old placements)[..at] + [placement] + left[1..]
    prove every done in (old placements)[..at] {
      every hash: u32 {
        not (done.bucket.covers(hash) and placement.bucket.covers(hash))
      }
    }

    place(edit directory, edit catalog, placement, secret, edit writes)
  }

  writes
}

fn place(
  edit directory: Directory,
  edit catalog: Catalog,
  take placement: Placement,
  secret: Secret,
  edit writes: List<Write>,
) {
  proved require are_apart(directory, catalog) and directory.is_empty_bucket(placement.bucket)
  proved require every id: PageId {
    kept_count(placement.chain.pages, id) <= one_if(is_loose(directory, catalog, id))
  }

  claim are_apart(directory, catalog)
  claim catalog.has_added(old catalog, writes, old writes, old placement.chain.page_size, secret)
  claim has_placed(directory, catalog, old directory, old catalog, [old placement])
  claim has_filled(directory, catalog, [old placement], writes)
  claim every id: PageId {
    is_loose(directory, catalog, id)
      == (is_loose(old directory, old catalog, id)
        and kept_count(old placement.chain.pages, id) == 0)
  }

  Placement { bucket, chain } = take placement
  first_page = catalog.add_chain(chain, secret, edit writes)
  proof linking.chains_survive(directory, old catalog, directory, catalog)
  directory.assign(bucket, first_page)
  prove chain_for(directory, catalog, u32(bucket.start())) == catalog.chain_at(first_page)
}
