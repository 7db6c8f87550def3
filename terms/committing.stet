// The claims about a commit are written in terms of these definitions.

part of loosepages

// Each draft has its share of the entries, and the map already has the rest.
spec fn PagedMap.would_hold(self, drafts: [Draft], store: Store, entries: Entries) -> Bool {
  opaque
  @is_backed_by(store)
    and (every draft in drafts { @has_share(draft, store, entries) })
    and every item: Item {
      placing.drafted(drafts, item.hash) > 0
        or @count_of(store, item) == one_if(is_entry(item, @secret, entries))
    }
}

spec fn PagedMap.has_share(self, draft: Draft, store: Store, entries: Entries) -> Bool {
  draft.is_from(store) and every item: Item {
    draft.chain.items().count_of(item)
      == one_if(draft.bucket.covers(item.hash) and is_entry(item, @secret, entries))
  }
}

// Only pages that were too full have been split, and no keys have spilled that this many bits, or
// any fewer, would separate.
spec fn PagedMap.has_rearranged_up_to(
  self,
  depth_limit: Depth,
  after: Store,
  earlier: PagedMap,
  before: Store,
) -> Bool {
  @has_split_only_full(after, earlier) and every depth: Depth {
    if depth <= depth_limit { @has_refitted(depth, after, earlier, before) }
  }
}
