fn Catalog.add_blank(edit self) -> Write { @add(Page.new(32)) }

test "a page is outdated once it's released, and stays so when its id is used again" {
  var catalog = Catalog.new()
  first = catalog.add_blank()
  expect catalog.open(first.id, first.bytes, 32) succeeds

  catalog.release(first.id)
  expect catalog.open(first.id, first.bytes, 32) fails Refused { id: 0, reason: :outdated }

  second = catalog.add_blank()
  expect second.id == first.id and catalog.page_count == 1
  expect catalog.open(first.id, first.bytes, 32) fails Refused { id: 0, reason: :outdated }
  expect catalog.open(second.id, second.bytes, 32) succeeds
}

test "a chain follows its links" {
  var catalog = Catalog.new()
  for _ in 0..3 { _ = catalog.add_blank() }
  catalog.set_next(2, 0)
  expect catalog.chain_from(2) == [2, 0] and catalog.chain_from(1) == [1]
  expect catalog.chain_from(none) == []
}
