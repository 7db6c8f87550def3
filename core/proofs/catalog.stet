// Lemmas about the catalog's links.

part of catalog

pub proof fn chain_is_found(catalog: Catalog, first: PageId?, ids: [PageId]) {
  require catalog.is_chain(first, ids)
  claim catalog.chain_at(first) == ids

  links_are_followed(catalog.records, first, ids)
}

proof fn links_are_followed(records: [Record?], first: PageId?, ids: [PageId]) {
  require are_links(records, first, ids)
  decreases ids.size
  claim follow(records, first) == ids

  if ids.size > 0 {
    prove ids == [ids[0]] + ids[1..] and not ids[1..].has(ids[0])
    links_are_followed(records.with_item_at(ids[0], none), ids.get(1), ids[1..])
  }
}
