import ./tests/shelf { secret }

fn full_page() -> Page {
  var full = Page.new(32)
  full.add(page.Entry { hash: 0, key: "", value: "" })
  full
}

test "a page is outdated once it's released, and stays so when its id is used again" {
  var catalog = Catalog.new()
  first = catalog.add(full_page(), secret)
  expect catalog.open(first.id, first.bytes, 32, secret) succeeds

  expect catalog.release(first.id)
  expect catalog.open(first.id, first.bytes, 32, secret) fails Refused { id: 0, reason: :outdated }

  second = catalog.add(full_page(), secret)
  expect second.id == first.id and catalog.page_count == 1
  expect catalog.open(first.id, first.bytes, 32, secret) fails Refused { id: 0, reason: :outdated }
  expect catalog.open(second.id, second.bytes, 32, secret) succeeds
}

test "a chain is linked in order, and only its changed pages are written" {
  var catalog = Catalog.new(), writes = List<Write>()
  stored = catalog.add(full_page(), secret)
  unchanged = catalog.open(stored.id, stored.bytes, 32, secret)
  var pages = Chain.new(32)
  for each in [full_page(), unchanged, full_page()] { pages.push(each) }
  first = catalog.add_chain(pages, secret, edit writes)
  expect catalog.chain_from(first) == [2, 0, 1] and writes.map(write => write.id) == [1, 2]
  expect catalog.add_chain(Chain.new(32), secret, edit writes) is none
}

test "a saved catalog whose fields contradict each other isn't restored" {
  var catalog = Catalog.new()
  for _ in 0..3 { _ = catalog.add(full_page(), secret) }
  _ = catalog.release(1)
  catalog.begin_save()
  saved = catalog.saved()
  expect Catalog.restore(saved) == catalog

  for wrong in [
    SavedCatalog { ..saved, free: [] },
    SavedCatalog { ..saved, free: [1, 1] },
    SavedCatalog { ..saved, free: [1, 0] },
    SavedCatalog { ..saved, free: [1, 3] },
    SavedCatalog { ..saved, held: [1] },
    SavedCatalog { ..saved, page_count: 3 },
    SavedCatalog { ..saved, saved_version: 2 },
    SavedCatalog { ..saved, saved_version: 2, last_version: 2 },
    SavedCatalog { ..saved, saved_version: u64.max_value(), last_version: u64.max_value() },
  ] {
    expect Catalog.restore(wrong) is none
  }
}

test "a catalog is restored after as many writes as any map could make" {
  last_version = each(u64(1) << 32, u64(1) << 63)
  saved = SavedCatalog { ..Catalog.new().saved(), last_version, saved_version: last_version }
  expect Catalog.restore(saved)?.last_version == last_version
}
