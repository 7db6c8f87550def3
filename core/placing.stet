// The steps of a commit: dividing a bucket's entries among pages, and linking those in.

must only panic explicitly

import ./catalog { Catalog, Write }
import ./chain { Chain, kept_count, one_if }
import ./directory { Directory }
import ./linking { are_apart, chain_for, is_loose, is_sound }
import ./page { PageId, PageSize }
import ./prefix { Depth, Prefix }

// One of the buckets that a draft ends up in.
pub data Placement { bucket: Prefix, chain: Chain }

// Splits a bucket until each part fits in a page, or has only keys that can't be separated.
pub fn split_to_fit(
  edit directory: Directory,
  bucket: Prefix,
  take chain: Chain,
  depth_limit: Depth,
) -> List<Placement> {
  proved require directory.is_empty_bucket(bucket)
  decreases prefix.hash_bits - bucket.depth
  claim old directory.depth <= directory.depth <= max(old directory.depth, depth_limit)
  claim directory.is_same_outside(bucket, old directory)
  claim every placement in result {
    directory.is_empty_bucket(placement.bucket) and placement.chain.page_size == old chain.page_size
  }

  claim every hash: u32 { covering(result, hash) == one_if(bucket.covers(hash)) }
  claim every id: PageId { kept_in(result, id) <= kept_count(old chain.pages, id) }
  claim result.size > 1 or (result.size == 1 and result[0].bucket == bucket)

  if chain.pages.size <= 1 or bucket.depth >= depth_limit or not chain.is_separable(depth_limit) {
    return [Placement { bucket, chain }]
  }

  directory.split(bucket)
  (low, high) = bucket.halves()
  (low_chain, high_chain) = chain.split(low)
  var placements = split_to_fit(edit directory, low, low_chain, depth_limit)
  placements.append(split_to_fit(edit directory, high, high_chain, depth_limit))
  placements
}

// Releases each fetched page that no placement keeps as it is. Returns the ids that are now free.
pub fn release_changed(
  edit catalog: Catalog,
  fetched: [PageId],
  placements: [Placement],
) -> List<PageId> {
  proved require every id: PageId { fetched.count_of(id) <= one_if(catalog.has(id)) }
  claim has_released(catalog, old catalog, fetched, placements, result)

  var unchanged = Set<PageId>()
  for at, placement in placements {
    invariant every id: PageId { unchanged.has(id) == (kept_in(placements[..at], id) > 0) }

    unchanged.extend(placement.chain.pages.filter_map(page => page.stored_as))
  }

  var freed = List<PageId>()
  for at, id in fetched {
    invariant has_released(catalog, old catalog, fetched[..at], placements, freed)

    if unchanged.has(id) { continue }
    if catalog.release(id) { freed.push(id) }
  }

  freed
}

// Gives each bucket its chain, and returns the pages to write.
pub fn place_all(
  edit directory: Directory,
  edit catalog: Catalog,
  take placements: List<Placement>,
  _page_size: PageSize,
) -> List<Write> {
  proved require can_place(directory, catalog, placements, _page_size)
  claim is_sound(directory, catalog) and catalog.has_added(old catalog, result, [], _page_size)
  claim has_placed(directory, catalog, old directory, old catalog, old placements)

  var writes = List<Write>()
  for at, placement in take placements {
    spec left = (old placements)[at..]

    invariant can_place(directory, catalog, left, _page_size)
    invariant catalog.has_added(old catalog, writes, [], _page_size)
    invariant has_placed(directory, catalog, old directory, old catalog, (old placements)[..at])

    prove left == [placement] + left[1..]
    place(edit directory, edit catalog, placement, edit writes)
  }

  writes
}

fn place(
  edit directory: Directory,
  edit catalog: Catalog,
  take placement: Placement,
  edit writes: List<Write>,
) {
  proved require are_apart(directory, catalog) and directory.is_empty_bucket(placement.bucket)
  proved require every id: PageId {
    kept_count(placement.chain.pages, id) <= one_if(is_loose(directory, catalog, id))
  }

  claim are_apart(directory, catalog)
  claim catalog.has_added(old catalog, writes, old writes, old placement.chain.page_size)
  claim has_placed(directory, catalog, old directory, old catalog, [old placement])
  claim every id: PageId {
    is_loose(directory, catalog, id)
      == (is_loose(old directory, old catalog, id)
        and kept_count(old placement.chain.pages, id) == 0)
  }

  Placement { bucket, chain } = take placement
  first_page = catalog.add_chain(chain, edit writes)
  proof linking.chains_survive(directory, old catalog, directory, catalog)
  directory.assign(bucket, first_page)
  prove chain_for(directory, catalog, u32(bucket.start())) == catalog.chain_at(first_page)
}

// The claims above are written in terms of these definitions.

pub spec fn covering(placements: [Placement], hash: u32) -> Int {
  placements.count(placement => placement.bucket.covers(hash))
}

pub spec fn kept_in(placements: [Placement], id: PageId) -> Int {
  claim result >= 0

  placements.sum(placement => kept_count(placement.chain.pages, id))
}

pub spec fn has_released(
  catalog: Catalog,
  earlier: Catalog,
  fetched: [PageId],
  placements: [Placement],
  freed: [PageId],
) -> Bool {
  catalog.follows(earlier) and catalog.saves_as(earlier) and every id: PageId {
    if fetched.has(id) and kept_in(placements, id) == 0 {
      not catalog.has(id) and freed.count_of(id) == one_if(not earlier.is_saved(id))
    } else {
      catalog.is_same_at(id, earlier) and freed.count_of(id) == 0
    }
  }
}

// The placements have separate, empty buckets, and keep just the pages that are in no chain.
pub spec fn can_place(
  directory: Directory,
  catalog: Catalog,
  placements: [Placement],
  page_size: Int,
) -> Bool {
  are_apart(directory, catalog)
    and (every placement in placements {
      directory.is_empty_bucket(placement.bucket) and placement.chain.page_size == page_size
    })
    and (every hash: u32 { covering(placements, hash) <= 1 })
    and every id: PageId {
      kept_in(placements, id) == one_if(is_loose(directory, catalog, id))
    }
}

// The buckets are the same, and only those of the placements have other chains.
pub spec fn has_placed(
  directory: Directory,
  catalog: Catalog,
  was: Directory,
  earlier: Catalog,
  placements: [Placement],
) -> Bool {
  directory.depth == was.depth and every hash: u32 {
    directory.bucket_of(hash) == was.bucket_of(hash)
      and if covering(placements, hash) == 0 {
        directory.page_for(hash) == was.page_for(hash)
          and chain_for(directory, catalog, hash) == chain_for(was, earlier, hash)
      } else {
        true
      }
  }
}
