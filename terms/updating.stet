// The claims about a put's or a removal's draft are written in terms of these definitions.

part of loosepages

spec fn PagedMap.are_all_under(self, bucket: Prefix, ids: [PageId]) -> Bool {
  linking.are_all_under(@directory, @catalog, bucket, ids)
}

spec fn PagedMap.can_commit(self, draft: Draft) -> Bool {
  draft.chain.page_size == @options.page_size
    and draft.keeps_only_fetched()
    and @are_all_under(draft.bucket, draft.fetched)
}

spec fn PagedMap.has_loaded(self, draft: Draft, store: Store, hash: u32) -> Bool {
  are_from(draft.chain.pages, store)
    and draft.chain.items() == items_for(@directory, @catalog, store, hash)
}

// The chain has gained no page that needn't be written, apart from these.
spec fn keeps_at_most(chain: Chain, earlier: Chain, ids: [PageId]) -> Bool {
  chain.page_size == earlier.page_size and every id: PageId {
    kept_count(chain.pages, id) <= kept_count(earlier.pages, id) + ids.count_of(id)
  }
}

// The chain has gained the entries that the store has in these pages.
spec fn has_taken_in(chain: Chain, earlier: Chain, store: Store, ids: [PageId]) -> Bool {
  chain.items() == earlier.items() + items_at(store, ids)
    and (are_from(chain.pages, store) or not are_from(earlier.pages, store))
}

// The outer prefix covers the inner one, and these pages have the rest of its entries.
spec fn PagedMap.widens(self, inner: Prefix, outer: Prefix, ids: [PageId]) -> Bool {
  (every id in ids { @catalog.has(id) })
    and (every hash: u32 { outer.covers(hash) or not inner.covers(hash) })
    and every store: Store, item: Item {
      if @is_backed_by(store) {
        items_at(store, ids).count_of(item)
          == if outer.covers(item.hash) and not inner.covers(item.hash) {
            @count_of(store, item)
          } else {
            0
          }
      }
    }
}

spec fn changed(entries: Entries, key: [u8], value: List<u8>?) -> Entries {
  if value is some(bytes) { entries.with_entry(key, bytes) } else { entries.without(key) }
}
