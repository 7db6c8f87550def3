// How a put or a removal changes the map. It fetches and edits a draft, which can fail but leaves
// the map alone, and then commits that draft, which can't fail.

part of loosepages

import ./chain { Chain }

// What a bucket is going to hold, and the ids of the pages that it was made from.
type Draft { bucket: Prefix, chain: Chain, fetched: List<PageId> }

fn PagedMap.load<E>(self, bucket: Prefix, fetch: fn(PageId) -> List<u8> fails E) -> Draft
    fails E | Refused {
  fetched = @pages_of(bucket)
  var chain = Chain.new()
  for id in fetched { chain.push(@open(id, fetch(id))) }
  Draft { bucket, chain, fetched }
}

fn PagedMap.commit(edit self, take draft: Draft) -> Changes {
  Draft { bucket, chain, fetched } = take draft

  // Ids are released first, so that a changed page gets its old one back.
  unchanged = Set.of(chain.pages.filter_map(page => page.stored_as))
  for id in fetched {
    if not unchanged.has(id) { @catalog.release(id) }
  }

  var writes = List<Write>()
  @directory.set_first_page(bucket, @catalog.add_chain(chain.into_pages(), edit writes))
  Changes { writes, discards: fetched.filter(id => not @catalog.has(id)) }
}
