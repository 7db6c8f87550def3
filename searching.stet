// Looking up many keys at once, so that those which share a page share its fetch.

part of loosepages

// The pages that a call has fetched and checked so far.
type Opened = Map<PageId, Page>

// Names the pages of all these keys' chains, in ascending order and once each.
pub fn PagedMap.pages_for_many(self, keys: [List<u8>]) -> List<PageId> {
  var ids = List<PageId>()
  for bucket, _ in @by_bucket(keys.map(key => key[..])) { ids.append(@pages_of(bucket)) }
  ids.sorted()
}

// Returns each key's value, if it has one. It fetches the pages that `get` would, but none twice.
pub fn PagedMap.get_many<E>(
  self,
  keys: [List<u8>],
  fetch: fn(PageId) -> List<u8> fails E,
) -> List<List<u8>?> fails E | Refused {
  var found = Found()
  for bucket, group in @by_bucket(keys.map(key => key[..])) {
    // No page is needed again, so only one chain's are held at a time.
    var opened = Opened()
    @search_chain(bucket, group, edit found, edit opened, fetch)
  }

  keys.map(key => copy found.get(key))
}

fn PagedMap.by_bucket(self, keys: [[u8]]) -> Map<Prefix, List<[u8]>> {
  from keys

  keys.group_by(key => @directory.bucket_of(@hash_of(key)))
}

// Goes along a bucket's chain until it has found all the keys. It reads each entry once, and
// doesn't search for each key, since a batch may have very many in one chain.
fn PagedMap.search_chain<E>(
  self,
  bucket: Prefix,
  keys: [[u8]],
  edit found: Found,
  edit opened: Opened,
  fetch: fn(PageId) -> List<u8> fails E,
) fails E | Refused {
  from keys

  var missing = Set.of(keys)
  for id in @pages_of(bucket) {
    if missing.is_empty() { break }
    @open_once(id, edit opened, fetch)
    search_page(opened[id], edit missing, edit found)
  }
}

fn PagedMap.open_once<E>(
  self,
  id: PageId,
  edit opened: Opened,
  fetch: fn(PageId) -> List<u8> fails E,
) fails E | Refused {
  if not opened.has(id) { opened[id] = @open(id, fetch(id)) }
}

fn search_page(searched: Page, edit missing: Set<[u8]>, edit found: Found) {
  for index in 0..searched.count {
    entry = searched.entry_at(index)
    at = missing.position(entry.key) else continue
    key = missing.key_at(at)
    found[key] = entry.value
    missing.swap_remove(key)
  }
}
