// The pages of one bucket, while an operation has them in hand: its first page, and then any
// overflow pages.

must only panic explicitly

part terms/chain, proofs/chain

import ./page { Entry, Item, Page, PageId, PageSize, Store, is_value_in, total_footprint }
import ./prefix { Depth, Prefix, leading_bits }

pub type Chain { pub readonly page_size: PageSize, pub readonly pages: List<Page> }
  claim every page in @pages { page.size() == @page_size and page.count > 0 }
  // No two neighbors would fit in one page.
  claim every at in 1..@pages.size { @pages[at].used() > @pages[at - 1].room() }

pub fn Chain.new(page_size: PageSize) -> Chain { Chain { page_size, pages: [] } }

pub fn Chain.into_pages(take self) -> List<Page> { @pages }

// The total footprint of the entries.
pub fn Chain.used(self) -> i128 {
  claim 0 <= result <= max_chain_load

  var total: i128 = 0
  for at, page in @pages {
    invariant 0 <= total <= at * 0xffff_ffff

    total += page.used()
  }

  total
}

// Adds a page at the end, or just its entries if the last page has room for them all.
pub fn Chain.push(edit self, take page: Page) {
  require page.size() == @page_size
  claim @items() == old @items() + old page.items()
  claim keeps_only(@pages, old @pages + [old page])

  if page.count == 0 { return }
  if edit @pages.last() is some(last) and page.used() <= last.room() {
    last.add_all(page)
  } else {
    @pages.push(page)
  }
}

// Adds an entry after all the others. The chain mustn't have its key already.
internal fn Chain.add(edit self, entry: Entry) {
  proved require entry.footprint() <= @page_size - page.header_size
  claim @items() == old @items() + [entry.item()]
  claim keeps_only(@pages, old @pages)

  if edit @pages.last() is some(last) and entry.footprint() <= last.room() {
    last.add(entry)
  } else {
    var page = Page.new(@page_size)
    page.add(entry)
    @pages.push(page)
  }
}

// Adds or replaces an entry, and returns the value that its key had.
internal fn Chain.put(edit self, entry: Entry) -> List<u8>? {
  proved require entry.footprint() <= @page_size - page.header_size
  claim is_value_in(old @items(), entry.hash, entry.key, result)
  claim every item: Item {
    @items().count_of(item) + one_if(item.has_key(entry.hash, entry.key) and result == item.value)
      == (old @items()).count_of(item) + one_if(item == entry.item())
  }

  claim keeps_only(@pages, old @pages)

  var pages = @pages.take()
  previous = take_out(edit pages, entry.hash, entry.key)
  add_to(edit pages, entry, @page_size)
  @push_all(pages)
  previous
}

// Removes an entry, and returns its value.
pub fn Chain.remove(edit self, hash: u32, key: [u8]) -> List<u8>? {
  claim is_value_in(old @items(), hash, key, result)
  claim every item: Item {
    @items().count_of(item) + one_if(item.has_key(hash, key) and result == item.value)
      == (old @items()).count_of(item)
  }

  claim keeps_only(@pages, old @pages)

  var pages = @pages.take()
  previous = take_out(edit pages, hash, key)
  @push_all(pages)
  previous
}

fn take_out(edit pages: [Page], hash: u32, key: [u8]) -> List<u8>? {
  claim is_value_in(items_of(old pages), hash, key, result)
  claim every item: Item {
    items_of(pages).count_of(item) + one_if(item.has_key(hash, key) and result == item.value)
      == items_of(old pages).count_of(item)
  }

  claim keeps_only(pages, old pages)
  claim every at, page in pages { page.size() == (old pages)[at].size() }

  for at in 0..pages.size {
    invariant pages == old pages and is_value_in(items_of(pages[..at]), hash, key, none)

    index = pages[at].find(hash, key) else continue
    value = copy pages[at].entry_at(index).value
    pages[at].remove_at(index)
    proof one_page_changed(old pages, pages, at)
    return value
  }

  none
}

fn add_to(edit pages: List<Page>, entry: Entry, page_size: PageSize) {
  require entry.footprint() <= page_size - page.header_size
  proved require every page in pages { page.size() == page_size }
  claim every page in pages { page.size() == page_size }
  claim every item: Item {
    items_of(pages).count_of(item)
      == items_of(old pages).count_of(item) + one_if(item == entry.item())
  }

  claim keeps_only(pages, old pages)

  if page_with_room(pages, entry.footprint()) is some(at) {
    pages[at].add(entry)
    proof one_page_changed(old pages, pages, at)
  } else {
    var page = Page.new(page_size)
    page.add(entry)
    pages.push(page)
  }
}

// Prefers a page that has to be written anyway.
fn page_with_room(pages: [Page], needed: Int) -> Int? {
  claim if result is some(at) { 0 <= at < pages.size and pages[at].room() >= needed }

  pages.find_where(page => page.room() >= needed and page.stored_as is none)
    else pages.find_where(page => page.room() >= needed)
}

// Drops the pages that are empty, and joins neighbors that fit in one.
fn Chain.push_all(edit self, take pages: List<Page>) {
  proved require @pages == [] and every page in pages { page.size() == @page_size }
  claim @items() == items_of(old pages) and keeps_only(@pages, old pages)

  // Nearly every chain has one page, and this spares it a new list.
  if pages.size == 1 and pages[0].count > 0 {
    @pages = pages
    return
  }

  for at, page in take pages {
    invariant @items() == items_of((old pages)[..at]) and keeps_only(@pages, (old pages)[..at])

    @push(page)
  }
}

// Whether any two of the hashes differ in their first `depth` bits.
pub fn Chain.is_separable(self, depth: Depth) -> Bool {
  claim result == not are_inseparable(@items(), depth)

  first = @pages.first() else return false
  shared = Prefix.of_hash(first.hash_at(0), depth)
  prove @items()[0] == first.items()[0] by { prove @pages == [first] + @pages[1..] }
  for at, page in @pages {
    invariant every item in items_of(@pages[..at]) { shared.covers(item.hash) }

    prove @items() == items_of(@pages[..at]) + page.items() + items_of(@pages[at + 1..]) by {
      prove @pages == @pages[..at] + [page] + @pages[at + 1..]
    }

    if not page.is_within(shared) { return true }
  }

  false
}

// Returns a chain of the entries that the prefix covers, and a chain of the rest.
pub fn Chain.split(take self, prefix: Prefix) -> (Chain, Chain) {
  claim result.0.page_size == old @page_size and result.1.page_size == old @page_size
  claim result.0.items() == (old @items()).filter(item => prefix.covers(item.hash))
  claim result.1.items() == (old @items()).filter(item => not prefix.covers(item.hash))
  claim keeps_only(result.0.pages + result.1.pages, old @pages)

  var inside = Chain.new(@page_size), outside = Chain.new(@page_size)
  for at, page in take @pages {
    spec done = (old @pages)[..at]

    invariant inside.page_size == old @page_size and outside.page_size == old @page_size
    invariant inside.items() == items_of(done).filter(item => prefix.covers(item.hash))
    invariant outside.items() == items_of(done).filter(item => not prefix.covers(item.hash))
    invariant keeps_only(inside.pages + outside.pages, done)

    (covered, rest) = page.split(prefix)
    inside.push(covered)
    outside.push(rest)
  }

  (inside, outside)
}
