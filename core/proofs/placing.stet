// Lemmas about the steps of a commit.

part of placing

proof fn shares_nest(placements: [Placement], bucket: Prefix, part: [Item], items: [Item]) {
  require every hash: u32 { covering(placements, hash) == one_if(bucket.covers(hash)) }
  claim if is_share(part, items, bucket) and are_shares(placements, part) {
    are_shares(placements, items)
  }

  prove every placement in placements {
    every hash: u32 { bucket.covers(hash) or not placement.bucket.covers(hash) }
  }
}

proof fn kept_pages_stay(placements: [Placement], before: Store, after: Store) {
  require all_from(placements, before)
  require every id: PageId {
    kept_in(placements, id) == 0 or bytes_at(after, id) == bytes_at(before, id)
  }

  claim all_from(placements, after)

  prove every at, placement in placements {
    every id: PageId {
      kept_count(placement.chain.pages, id) <= kept_in(placements, id)
    }
  } by {
    prove placements == placements[..at] + [placement] + placements[at + 1..]
  }
}

// Dividing entries among a prefix's placements puts each in its own chain, and moves no other.
proof fn placing_files_entries(
  was: Directory,
  earlier: Catalog,
  directory: Directory,
  catalog: Catalog,
  bucket: Prefix,
  placements: [Placement],
  writes: [Write],
  items: [Item],
  before: Store,
  after: Store,
) {
  require filing.is_filed(was, earlier, before)
  require has_filled(directory, catalog, placements, writes), has_writes(after, writes)
  require all_from(placements, after), are_shares(placements, items)
  require every hash: u32 { covering(placements, hash) == one_if(bucket.covers(hash)) }
  require every placement in placements {
    every hash: u32 {
      not placement.bucket.covers(hash) or directory.bucket_of(hash) == placement.bucket
    }
  }

  require every hash: u32 {
    bucket.covers(hash)
      or directory.bucket_of(hash) == was.bucket_of(hash)
        and chain_for(directory, catalog, hash) == chain_for(was, earlier, hash)
        and every id in chain_for(was, earlier, hash) {
          bytes_at(after, id) == bytes_at(before, id)
        }
  }

  claim filing.is_filed(directory, catalog, after)
  claim every hash: u32 {
    if bucket.covers(hash) {
      is_share(items_for(directory, catalog, after, hash), items, directory.bucket_of(hash))
    } else {
      items_for(directory, catalog, after, hash) == items_for(was, earlier, before, hash)
    }
  }

  prove every hash: u32 {
    if not bucket.covers(hash) {
      items_for(directory, catalog, after, hash) == items_for(was, earlier, before, hash)
    }
  } by {
    filing.same_pages_have_same_items(before, after, chain_for(was, earlier, hash))
  }

  prove every hash: u32 {
    if bucket.covers(hash) {
      is_share(items_for(directory, catalog, after, hash), items, directory.bucket_of(hash))
    }
  } by {
    prove any placement in placements { placement.bucket.covers(hash) }
  }
}

// Once its pages are released, a bucket has left the directory, and its placements can be made.
proof fn bucket_is_vacated(
  was: Directory,
  earlier: Catalog,
  directory: Directory,
  catalog: Catalog,
  draft: Draft,
  placements: [Placement],
  freed: [PageId],
) {
  require is_sound(was, earlier), are_all_under(was, earlier, draft.bucket, draft.fetched)
  require directory.is_same_outside(draft.bucket, was),
    divide(directory, draft.bucket, placements, draft.chain.page_size)
  require every id: PageId { kept_in(placements, id) <= draft.fetched.count_of(id) }
  require has_released(catalog, earlier, draft.fetched, placements, freed)
  claim can_place(directory, catalog, placements, draft.chain.page_size)
  claim every hash: u32 {
    draft.bucket.covers(hash)
      or chain_for(directory, catalog, hash) == chain_for(was, earlier, hash)
  }

  prove every hash: u32 {
    if draft.bucket.covers(hash) { directory.page_for(hash) is none }
  } by {
    prove any placement in placements { placement.bucket.covers(hash) }
  }

  linking.stay_inside(was, earlier, draft.bucket)
  linking.chains_survive(was, earlier, directory, catalog)
  linking.bucket_is_loose(was, earlier, directory, catalog, draft.bucket)
}

proof fn changes_add_up(
  earlier: Catalog,
  released: Catalog,
  catalog: Catalog,
  fetched: [PageId],
  placements: [Placement],
  freed: [PageId],
  writes: [Write],
  discards: [PageId],
  size: Int,
) {
  require has_released(released, earlier, fetched, placements, freed),
    catalog.has_added(released, writes, [], size)
  require discards == freed.filter(id => not catalog.has(id))
  claim catalog.has_changed(earlier, writes, discards, size)
  claim every id: PageId {
    not released.has(id) or write_count(writes, id) + discards.count_of(id) == 0
  }

  prove every id: PageId {
    discards.count_of(id) == if catalog.has(id) { 0 } else { freed.count_of(id) }
  }
}

proof fn replacing_refiles(
  was: Directory,
  earlier: Catalog,
  released: Catalog,
  directory: Directory,
  catalog: Catalog,
  draft: Draft,
  placements: [Placement],
  writes: [Write],
  discards: [PageId],
) {
  spec size = draft.chain.page_size

  require catalog.has_added(released, writes, [], size),
    has_filled(directory, catalog, placements, writes)
  require are_made_from(placements, draft.bucket, draft.chain)
  require every hash: u32 {
    covering(placements, hash) == one_if(draft.bucket.covers(hash))
  }

  require every placement in placements {
    every hash: u32 {
      not placement.bucket.covers(hash) or directory.bucket_of(hash) == placement.bucket
    }
  }

  require every id: PageId {
    if released.has(id) {
      released.is_same_at(id, earlier) and write_count(writes, id) + discards.count_of(id) == 0
    } else {
      kept_in(placements, id) == 0
    }
  }

  require every hash: u32 {
    draft.bucket.covers(hash)
      or directory.bucket_of(hash) == was.bucket_of(hash)
        and chain_for(directory, catalog, hash) == chain_for(was, earlier, hash)
        and chain_for(was, earlier, hash) == released.chain_at(was.page_for(hash))
  }

  claim has_refiled(directory, catalog, was, earlier, draft, writes, discards)

  prove every before: Store, after: Store {
    if is_backed_by(was, earlier, before, size)
        and draft.is_from(before)
        and lead(writes, discards, before, after) {
      is_backed_by(directory, catalog, after, size)
        and holds_draft(directory, catalog, after, was, earlier, before, draft)
    }
  } by {
    prove every id: PageId {
      not released.has(id) or bytes_at(after, id) == bytes_at(before, id)
    }

    prove released.matches(after, size)
    kept_pages_stay(placements, before, after)
    placing_files_entries(
      was,
      earlier,
      directory,
      catalog,
      draft.bucket,
      placements,
      writes,
      draft.chain.items(),
      before,
      after,
    )
  }
}
