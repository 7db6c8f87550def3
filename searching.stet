// Looking up many keys at once, so that those which share a page share its fetch.

part of loosepages

// The pages that a call has fetched and checked so far.
type Opened = Map<PageId, Page>

// A bucket, and the keys that are in it.
type Group = (Prefix, List<[u8]>)

// Names the pages of all these keys' chains, in ascending order and once each.
pub fn PagedMap.pages_for_many(self, keys: [List<u8>]) -> List<PageId> {
  claim result.is_sorted()
  claim every id: PageId {
    result.count_of(id) == one_if(any key in keys { @chain_of(key).has(id) })
  }

  groups = @by_bucket(keys.map(key => key[..]))
  var ids = List<PageId>()
  for at, (bucket, _) in groups {
    invariant every id: PageId {
      ids.count_of(id) == one_if(any done in groups[..at] { @chain_in(done.0).has(id) })
    }

    proof chains_differ(self, groups, at)
    ids.append(@pages_of(bucket))
  }

  proof groups_have_chains(self, groups)

  prove every group in groups {
    any key in keys { @chain_of(key) == @chain_in(group.0) }
  } by {
    prove any key in keys { key == group.1[0] }
  }

  ids.sorted()
}

// Returns each key's value, if it has one. It fetches the pages that `get` would, but none twice.
pub fn PagedMap.get_many<E>(
  self,
  keys: [List<u8>],
  fetch: fn(PageId) -> List<u8> fails E,
) -> List<List<u8>?> fails E | Refused {
  // Given the current pages, it refuses none, and answers as a plain map would.
  claim every store: Store, entries: Entries {
    if @holds(store, entries) and serves(fetch, store) {
      not (fails Refused)
        and (fails
          or result.size == keys.size and every at, key in keys { result[at] == entries.get(key) })
    }
  }

  // It opens each page that it fetches, and none twice. Each is in the chain of one of the keys.
  claim before PagedMap.open(_, id, _) {
    is_unopened(id) and any key in keys { @chain_of(key).has(id) }
  }

  claim if succeeds { PagedMap.open never failed }

  var found = Found()
  groups = @by_bucket(keys.map(key => key[..]))
  proof groups_have_chains(self, groups)
  for at, (bucket, group) in groups {
    invariant PagedMap.open never failed
      and every PagedMap.open(_, id, _) returned _ {
        any done in groups[..at] { @chain_in(done.0).has(id) }
      }

    invariant every store: Store, entries: Entries {
      if @holds(store, entries) and serves(fetch, store) {
        has_found_groups(found, groups[..at], entries)
      }
    }

    proof chains_differ(self, groups, at)
    prove any key in keys { key == group[0] }

    // No page is needed again, so only one chain's are held at a time.
    var opened = Opened()
    @search_chain(bucket, group, edit found, edit opened, fetch)
  }

  keys.map(key => copy found.get(key))
}

fn PagedMap.by_bucket(self, keys: [[u8]]) -> List<Group> {
  from keys
  claim every key in keys {
    any group in result { group.1.has(key) }
  }

  claim every group in result {
    group.1.size > 0 and every key in group.1 { keys.has(key) and @bucket_for(key) == group.0 }
  }

  claim result.all_distinct(group => group.0)

  keys.group_by(key => @directory.bucket_of(@hash_of(key))).into_list()
}

// Goes along a bucket's chain until it has found all the keys. It reads each entry once, and
// doesn't search for each key, since a batch may have very many in one chain.
fn PagedMap.search_chain<E>(
  self,
  bucket: Prefix,
  keys: [[u8]],
  edit found: Found,
  edit opened: Opened,
  fetch: fn(PageId) -> List<u8> fails E,
) fails E | Refused {
  from keys
  proved require @has_checked(opened) and every key in keys { @bucket_for(key) == bucket }
  claim @has_checked(opened)
  claim before PagedMap.open(_, next, _) { not (old opened).has(next) and is_unopened(next) }
  claim if succeeds { has_kept(opened, old opened) }
  claim before PagedMap.open(_, next, _) { @chain_in(bucket).has(next) }
  claim every PagedMap.open(_, id, _) returned _ { @chain_in(bucket).has(id) }
  claim if opened.is_empty() { (old opened).is_empty() and found.size == old found.size }
  claim every key, _ in old found { found.has(key) }
  claim every store: Store, entries: Entries {
    if @holds(store, entries)
        and serves(fetch, store)
        and are_in(old opened, store)
        and are_among(old found, entries) {
      not (fails Refused)
        and are_in(opened, store)
        and are_among(found, entries)
        and (fails or every key in keys { found.has(key) == entries.has(key) })
    }
  }

  claim every store: Store {
    if serves(fetch, store) and @has_accepted(old opened, store) { @has_accepted(opened, store) }
  }

  proof held_pages_are_accepted(self)
  var missing = Set.of(keys)
  ids = @pages_of(bucket)
  for at, id in ids {
    invariant has_kept(opened, old opened)
    invariant every PagedMap.open(_, done, _) returned _ { ids.has(done) }
    invariant @has_checked(opened)
    invariant if opened.is_empty() { (old opened).is_empty() and found.size == old found.size }
    invariant every key, _ in old found { found.has(key) }
    invariant every key in keys { missing.has(key) or found.has(key) }
    invariant every store: Store, entries: Entries {
      if @holds(store, entries)
          and serves(fetch, store)
          and are_in(old opened, store)
          and are_among(old found, entries) {
        are_in(opened, store)
          and are_among(found, entries)
          and every item in items_at(store, ids[..at]) { not missing.has(item.key) }
      }
    }

    invariant every store: Store {
      if serves(fetch, store) and @has_accepted(old opened, store) { @has_accepted(opened, store) }
    }

    if missing.is_empty() { return }
    @open_once(id, edit opened, fetch)
    proof page_has_held_values(self, id)
    search_page(opened, id, edit missing, edit found)
  }

  proof chain_has_held_keys(self, bucket)
}

fn PagedMap.open_once<E>(
  self,
  id: PageId,
  edit opened: Opened,
  fetch: fn(PageId) -> List<u8> fails E,
) fails E | Refused {
  proved require @has_checked(opened)
  claim @has_checked(opened)
  claim before PagedMap.open(_, next, _) { not (old opened).has(next) and is_unopened(next) }
  claim if succeeds { has_kept(opened, old opened) }
  claim if succeeds { opened.has(id) }
  claim every store: Store {
    if @accepts_all(store)
        and serves(fetch, store)
        and are_in(old opened, store)
        and @catalog.has(id) {
      not (fails Refused) and are_in(opened, store)
    }
  }

  claim every store: Store {
    if serves(fetch, store) and @has_accepted(old opened, store) { @has_accepted(opened, store) }
  }

  if not opened.has(id) { opened[id] = @open(id, fetch(id)) }
}

// Moves each of the page's keys that was missing to those that are found.
fn search_page(opened: Opened, id: PageId, edit missing: Set<[u8]>, edit found: Found) {
  proved require opened.has(id)
  claim has_searched(opened[id].items(), missing, found, old missing, old found)

  searched = opened[id]
  for index in 0..searched.count {
    invariant has_searched(searched.items()[..index], missing, found, old missing, old found)

    entry = searched.entry_at(index)
    at = missing.position(entry.key) else continue
    key = missing.key_at(at)
    found[key] = entry.value
    missing.swap_remove(key)
  }
}
