// Lemmas about where the entries are.

part of linking

pub proof fn same_pages_have_same_items(before: Store, after: Store, ids: [PageId]) {
  require every id in ids { bytes_at(after, id) == bytes_at(before, id) }
  claim items_at(after, ids) == items_at(before, ids)
}

// A chain has all the entries of its bucket.
pub proof fn chain_has_its_bucket(directory: Directory, catalog: Catalog, store: Store, hash: u32) {
  require is_filed(directory, catalog, store)
  claim every item: Item {
    items_for(directory, catalog, store, hash).count_of(item)
      == if directory.bucket_of(hash).covers(item.hash) {
        filed_count(directory, catalog, store, item)
      } else {
        0
      }
  }

  bucket_is_whole(directory, hash)
}

pub proof fn merging_keeps_entries(was: Directory, directory: Directory, catalog: Catalog) {
  require directory.has_merged_empty(was)
  claim every store: Store {
    if is_filed(was, catalog, store) {
      is_filed(directory, catalog, store) and every item: Item {
        filed_count(directory, catalog, store, item) == filed_count(was, catalog, store, item)
      }
    }
  } by {
    merging_keeps_a_store(was, directory, catalog, store)
  }
}

proof fn merging_keeps_a_store(
  was: Directory,
  directory: Directory,
  catalog: Catalog,
  store: Store,
) {
  require is_filed(was, catalog, store), directory.has_merged_empty(was)
  claim is_filed(directory, catalog, store)
  claim every item: Item {
    filed_count(directory, catalog, store, item) == filed_count(was, catalog, store, item)
  }

  prove every hash: u32, item: Item {
    if items_for(directory, catalog, store, hash).count_of(item) > 0 {
      directory.bucket_of(hash).covers(item.hash) and was.page_for(item.hash) is not none
    }
  } by {
    chain_is_inherited(was, directory, hash)
    prove every other: u32 {
      if directory.bucket_of(other) == directory.bucket_of(hash)
          and was.page_for(other) == directory.page_for(hash) {
        directory.bucket_of(hash).covers(item.hash) and was.page_for(item.hash) is not none
      }
    } by {
      bucket_is_whole(was, other)
      prefix.nest(directory.bucket_of(other), was.bucket_of(other), other)
    }
  }
}

pub proof fn inseparable_in_fewer(items: [Item], more: Depth, fewer: Depth) {
  claim if fewer <= more and are_inseparable(items, more) { are_inseparable(items, fewer) }
}

pub proof fn bucket_is_inseparable(items: [Item], bucket: Prefix, depth: Depth) {
  claim if depth <= bucket.depth and are_within(items, bucket) {
    are_inseparable(items, depth)
  } by {
    inseparable_in_fewer(items, bucket.depth, depth)
  }
}

pub proof fn bucket_overflows(part: Items, bucket: Prefix, page_size: Int) {
  require are_within(part.list, bucket), total_footprint(part.list) > page_size - header_size
  claim overflow(part.list, bucket, page_size)
}
