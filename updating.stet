// How a put or a removal changes the map. It fetches and edits a draft, which can fail but leaves
// the map alone, and then commits that draft, which can't fail.

part of loosepages

import ./catalog { items_at }
import ./chain { Chain, are_from, kept_count, one_if }
import ./linking { chain_for, filed_count, is_fitted, is_under, items_for }
import ./page { Item, bytes_at, is_value_in, items_in }
import ./placing { Draft }

fn PagedMap.load<E>(self, hash: u32, fetch: fn(PageId) -> List<u8> fails E) -> Draft
    fails E | Refused {
  claim if succeeds {
    @can_commit(result) and result.bucket == @directory.bucket_of(hash)
  }

  claim every store: Store {
    if @accepts_all(store) and serves(fetch, store) {
      not (fails Refused) and (fails or @has_loaded(result, store, hash))
    }
  }

  claim every store: Store {
    if succeeds and serves(fetch, store) { @accepts_each(store, result.fetched) }
  }

  claim if succeeds { result.chain.items() == [] or result.fetched.size > 0 }
  claim if succeeds { PagedMap.open never failed }

  bucket = @directory.bucket_of(hash)
  proof directory.bucket_is_whole(@directory, hash)
  fetched = @pages_of(bucket)
  var chain = Chain.new(@options.page_size)
  @fetch_into(edit chain, fetched, fetch)
  Draft { bucket, chain, fetched }
}

fn PagedMap.fetch_into<E>(
  self,
  edit chain: Chain,
  ids: [PageId],
  fetch: fn(PageId) -> List<u8> fails E,
) fails E | Refused {
  proved require chain.page_size == @options.page_size
  claim if succeeds { PagedMap.open never failed }
  claim if succeeds { keeps_at_most(chain, old chain, ids) }
  claim every store: Store {
    if @accepts_all(store) and serves(fetch, store) and every id in ids { @catalog.has(id) } {
      not (fails Refused) and (fails or has_taken_in(chain, old chain, store, ids))
    }
  }

  claim every store: Store {
    if succeeds and serves(fetch, store) { @accepts_each(store, ids) }
  }

  claim ids.size > 0 or chain == old chain

  for id in ids { @add_page(edit chain, id, fetch(id)) }
}

fn PagedMap.add_page(self, edit chain: Chain, id: PageId, take bytes: List<u8>) fails Refused {
  proved require chain.page_size == @options.page_size
  claim keeps_at_most(chain, old chain, [id])
  claim succeeds == @accepts(id, old bytes)
  claim every store: Store {
    if succeeds and bytes_at(store, id) == old bytes { has_taken_in(chain, old chain, store, [id]) }
  }

  chain.push(@open(id, bytes))
}

// Takes the entries of sparse siblings into a draft that has shrunk.
fn PagedMap.merge_if_sparse<E>(self, edit draft: Draft, fetch: fn(PageId) -> List<u8> fails E)
    fails E | Refused {
  proved require @can_commit(draft)
  claim if succeeds { PagedMap.open never failed }
  claim if succeeds { @can_commit(draft) }
  claim every store: Store {
    if @is_backed_by(store) and @accepts_all(store) and serves(fetch, store) {
      not (fails Refused)
        and (fails or every entries: Entries {
          if @would_hold([old draft], store, entries) { @would_hold([draft], store, entries) }
        })
    }
  }

  claim every store: Store {
    if succeeds and serves(fetch, store) and @accepts_each(store, old draft.fetched) {
      @accepts_each(store, draft.fetched)
    }
  }

  (bucket, ids) = @siblings_to_join(draft)
  @fetch_into(edit draft.chain, ids, fetch)
  draft.fetched.append(ids)
  draft.bucket = bucket
}
