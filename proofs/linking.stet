// Lemmas about how each kind of change affects the chains.

part of linking

proof fn one_more_bucket(
  directory: Directory,
  catalog: Catalog,
  start: u32,
  before: [Bool],
  after: [Bool],
) {
  require is_checked_below(directory, catalog, start, before)

  spec (bucket, first) = (directory.bucket_of(start), directory.page_for(start))
  claim if are_apart(directory, catalog) { is_unmarked_chain(catalog, first, before) }
  claim if is_unmarked_chain(catalog, first, before)
      and has_marked(after, before, catalog.chain_at(first)) {
    is_checked_below(directory, catalog, bucket.end(), after)
  }

  bucket_is_whole(directory, start)
  prove every hash: u32 {
    if start <= hash < bucket.end() {
      directory.bucket_of(hash) == bucket and directory.page_for(hash) == first
    }
  }

  prove every hash: u32 {
    if hash < start { directory.bucket_of(hash) != bucket }
  }
}

// Emptying buckets, and changing pages that are in no chain, leaves the other chains as they were.
pub proof fn chains_survive(
  was: Directory,
  earlier: Catalog,
  directory: Directory,
  catalog: Catalog,
) {
  require are_apart(was, earlier)
  require every hash: u32 {
    directory.page_for(hash) is none
      or directory.is_same_at(hash, was)
        and every id in chain_for(was, earlier, hash) { catalog.is_same_at(id, earlier) }
  }

  claim are_apart(directory, catalog)
  claim every hash: u32 {
    directory.page_for(hash) is none
      or chain_for(directory, catalog, hash) == chain_for(was, earlier, hash)
  }

  prove every hash: u32 {
    if directory.page_for(hash) is not none {
      catalog.starts_chain(directory.page_for(hash))
        and chain_for(directory, catalog, hash) == chain_for(was, earlier, hash)
    }
  } by {
    chain_survives(earlier, catalog, was.page_for(hash))
  }
}

// The pages under a prefix that's made of whole buckets are in no chain outside it.
pub proof fn stay_inside(directory: Directory, catalog: Catalog, bucket: Prefix) {
  require are_apart(directory, catalog), directory.is_aligned(bucket)
  claim every hash: u32, id: PageId {
    if chain_for(directory, catalog, hash).has(id) {
      is_under(directory, catalog, bucket, id) == bucket.covers(hash)
    }
  }

  aligned_is_closed(directory, bucket)
}

pub proof fn aligned_is_closed(directory: Directory, bucket: Prefix) {
  require directory.is_aligned(bucket)
  claim every a: u32, b: u32 {
    if directory.bucket_of(a) == directory.bucket_of(b) and bucket.covers(a) { bucket.covers(b) }
  } by {
    prefix.nest(bucket, directory.bucket_of(a), a)
  }
}

// After empty buckets have merged, each chain is that of a bucket which is now inside its own.
pub proof fn chain_is_inherited(was: Directory, directory: Directory, hash: u32) {
  require directory.has_merged_empty(was)
  claim directory.page_for(hash) is none or any other: u32 {
    directory.bucket_of(other) == directory.bucket_of(hash)
      and was.page_for(other) == directory.page_for(hash)
  }
}

pub proof fn buckets_only_grow(was: Directory, directory: Directory) {
  require directory.has_merged_empty(was)
  claim every a: u32, b: u32 {
    if was.bucket_of(a) == was.bucket_of(b) { directory.bucket_of(a) == directory.bucket_of(b) }
  } by {
    prefix.nest(directory.bucket_of(a), was.bucket_of(a), a)
  }
}

pub proof fn merging_is_sound(was: Directory, directory: Directory, catalog: Catalog) {
  require is_sound(was, catalog), directory.has_merged_empty(was)
  claim is_sound(directory, catalog)

  prove every hash: u32 { catalog.starts_chain(directory.page_for(hash)) }

  prove every a: u32, b: u32, id: PageId {
    if chain_for(directory, catalog, a).has(id) and chain_for(directory, catalog, b).has(id) {
      directory.bucket_of(a) == directory.bucket_of(b)
    }
  } by {
    chain_is_inherited(was, directory, a)
    chain_is_inherited(was, directory, b)
    buckets_only_grow(was, directory)
  }

  prove every hash: u32, id: PageId {
    if chain_for(was, catalog, hash).has(id) { chain_for(directory, catalog, hash).has(id) }
  }
}

// A page is only in one bucket's chain, so if that bucket stays, no other hash can come to need it.
pub proof fn ranges_are_kept(
  was: Directory,
  earlier: Catalog,
  directory: Directory,
  catalog: Catalog,
  fetched: [PageId],
) {
  require is_sound(was, earlier), are_apart(directory, catalog)
  require every id: PageId, hash: u32 {
    if chain_for(was, earlier, hash).has(id) and not fetched.has(id) {
      directory.is_same_at(hash, was) and chain_for(directory, catalog, hash).has(id)
    }
  }

  claim keeps_ranges(directory, catalog, was, earlier, fetched)

  prove every id: PageId, own: u32, hash: u32 {
    if chain_for(was, earlier, own).has(id)
        and not fetched.has(id)
        and chain_for(directory, catalog, hash).has(id) {
      chain_for(was, earlier, hash).has(id)
    }
  } by {
    prove directory.bucket_of(hash) == was.bucket_of(own)
    bucket_is_whole(was, own)
  }
}
