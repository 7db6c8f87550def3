// Lemmas about the catalog's links.

part of catalog

pub proof fn chain_is_found(catalog: Catalog, first: PageId?, ids: [PageId]) {
  require catalog.leads(first, ids, none)
  claim catalog.starts_chain(first) and catalog.chain_at(first) == ids

  links_are_followed(catalog.records, first, ids)
}

proof fn links_are_followed(records: [Record?], first: PageId?, ids: [PageId]) {
  require are_links(records, first, ids, none)
  decreases ids.size
  claim follow(records, first) == ids

  if ids.size > 0 {
    prove ids == [ids[0]] + ids[1..] and not ids[1..].has(ids[0])
    links_are_followed(records.with_item_at(ids[0], none), ids.get(1), ids[1..])
  }
}

// A chain is unaffected by changes to other pages.
pub proof fn chain_survives(earlier: Catalog, catalog: Catalog, first: PageId?) {
  require earlier.starts_chain(first)
  require every id in earlier.chain_at(first) { catalog.is_same_at(id, earlier) }
  claim catalog.starts_chain(first) and catalog.chain_at(first) == earlier.chain_at(first)

  chain_is_found(catalog, first, earlier.chain_at(first))
}

pub proof fn chain_is_linked(catalog: Catalog, first: PageId?) {
  require catalog.starts_chain(first)
  claim every at, id in catalog.chain_at(first) {
    catalog.has(id) and catalog.next(id) == catalog.chain_at(first).get(at + 1)
  }
}
