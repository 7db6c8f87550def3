// The claims about batches are written in terms of these definitions.

part of loosepages

pub spec fn BatchChanges.pages(self) -> Changes { Changes { writes: @writes, discards: @discards } }

// Only pages that were too full have been split, and the directory has only grown for such a split.
// No keys have spilled that even a map of one page could afford to separate.
pub spec fn PagedMap.has_regrouped(self, after: Store, earlier: PagedMap, before: Store) -> Bool {
  opaque
  @has_split_only_full(after, earlier) and every depth: Depth {
    if @options.always_afford(depth) and earlier.spills_only_at(before, depth) {
      @spills_only_at(after, depth)
    }
  }
}

spec fn edit_count(edits: [Edit], key: [u8]) -> Int { edits.count(one => one.key == key) }

spec fn Edit.puts(self, item: Item) -> Bool { item.has_key(@hash, @key) and @value == item.value }

spec fn PagedMap.is_edit_in(self, one: Edit, values: Map<[u8], [u8]?>) -> Bool {
  one.hash == keyed_hash(@secret, one.key)
    and values.get(one.key) is some(value)
    and value == one.value
}

// These edits turn the entries into the later ones, and no two have the same key.
spec fn are_edits(edits: [Edit], entries: Entries, later: Entries) -> Bool {
  (every one in edits { later.get(one.key) == one.value }) and every key: List<u8> {
    edit_count(edits, key) == 1
      or edit_count(edits, key) == 0 and later.get(key) == entries.get(key)
  }
}

spec fn PagedMap.has_room_for(self, one: Edit) -> Bool {
  if one.value is some(value) { one.key.size + value.size <= @max_entry_size() } else { true }
}

spec fn PagedMap.can_draft(self, region: Region, opened: Opened) -> Bool {
  @has_checked(opened)
    and (every id in region.ids { opened.has(id) })
    and every one in region.edits { @has_room_for(one) }
}

// The chain has the entries of these pages whose keys no edit has, and those that `done` put.
spec fn has_redone(
  chain: Chain,
  ids: [PageId],
  edits: [Edit],
  done: [Edit],
  opened: Opened,
) -> Bool {
  (every id: PageId { kept_count(chain.pages, id) <= ids.count_of(id) }) and every store: Store {
    if are_in(opened, store) {
      are_from(chain.pages, store) and every item: Item {
        chain.items().count_of(item)
          == done.count(one => one.puts(item))
            + if edit_count(edits, item.key) > 0 { 0 } else { items_at(store, ids).count_of(item) }
      }
    }
  }
}

spec fn PagedMap.is_draft_of(self, draft: Draft, region: Region, opened: Opened) -> Bool {
  draft.bucket == region.prefix
    and draft.fetched == region.ids
    and draft.chain.page_size == @options.page_size
    and has_redone(draft.chain, region.ids, region.edits, region.edits, opened)
}

spec fn PagedMap.are_drafts_of(self, drafts: [Draft], regions: [Region], opened: Opened) -> Bool {
  drafts.size == regions.size
    and every at, draft in drafts { @is_draft_of(draft, regions[at], opened) }
}
