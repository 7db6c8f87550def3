// The pages of one bucket, while an operation has them in hand: its first page, and then any
// overflow pages.
//
// No page is empty, and no two neighbors would fit in one. So a chain has overflow pages only if
// its entries don't fit in a page.

import ./page { Entry, Page, PageSize }
import ./prefix { Depth, Prefix }

pub type Chain { pub readonly page_size: PageSize, pub readonly pages: List<Page> }
  claim every page in @pages { page.size() == @page_size }

pub fn Chain.new(page_size: PageSize) -> Chain { Chain { page_size, pages: [] } }

pub fn Chain.into_pages(take self) -> List<Page> { @pages }

// The total footprint of the entries.
pub fn Chain.used(self) -> Int { @pages.sum(page => page.used()) }

// Adds a page at the end, or just its entries if the last page has room for them all.
pub fn Chain.push(edit self, take page: Page) {
  require page.size() == @page_size

  if page.count == 0 { return }
  if edit @pages.last() is some(last) and page.used() <= last.room() {
    last.add_all(page)
  } else {
    @pages.push(page)
  }
}

// Adds or replaces an entry, and returns the value that its key had.
pub fn Chain.put(edit self, entry: Entry) -> List<u8>? {
  previous = take_out(edit @pages, entry.hash, entry.key)
  if page_with_room(@pages, entry.footprint()) is some(at) {
    @pages[at].add(entry)
  } else {
    var page = Page.new(@page_size)
    page.add(entry)
    @pages.push(page)
  }

  @compact()
  previous
}

// Removes an entry, and returns its value.
pub fn Chain.remove(edit self, hash: u32, key: [u8]) -> List<u8>? {
  previous = take_out(edit @pages, hash, key)
  @compact()
  previous
}

fn take_out(edit pages: [Page], hash: u32, key: [u8]) -> List<u8>? {
  for edit page in pages {
    index = page.find(hash, key) else continue
    value = copy page.entry_at(index).value
    page.remove_at(index)
    return value
  }

  none
}

// Prefers a page that has to be written anyway.
fn page_with_room(pages: [Page], needed: Int) -> Int? {
  pages.find_where(page => page.room() >= needed and page.stored_as is none)
    else pages.find_where(page => page.room() >= needed)
}

fn Chain.compact(edit self) {
  for page in @pages.take() { @push(page) }
}

// Whether any two of the hashes differ in their first `depth` bits.
pub fn Chain.is_separable(self, depth: Depth) -> Bool {
  first = @pages.first() else return false
  shared = Prefix.of_hash(first.hash_at(0), depth)
  @pages.any(page => {
    any index in 0..page.count { not shared.covers(page.hash_at(index)) }
  })
}

// Returns a chain of the entries that the prefix covers, and a chain of the rest.
pub fn Chain.split(take self, prefix: Prefix) -> (Chain, Chain) {
  var inside = Chain.new(@page_size), outside = Chain.new(@page_size)
  for page in take @pages {
    (covered, rest) = page.split(prefix)
    inside.push(covered)
    outside.push(rest)
  }

  (inside, outside)
}
