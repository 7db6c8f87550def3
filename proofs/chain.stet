// Lemmas about a chain's pages.

part of chain

proof fn one_page_changed(before: [Page], after: [Page], at: Int) {
  require 0 <= at < before.size, after.size == before.size
  require after == before.with_item_at(at, after[at]), after[at].stored_as is none

  spec (first, last) = (items_of(before[..at]), items_of(before[at + 1..]))
  claim items_of(before) == first + before[at].items() + last
  claim items_of(after) == first + after[at].items() + last
  claim keeps_only(after, before)

  prove before == before[..at] + [before[at]] + before[at + 1..]
  prove after == before[..at] + [after[at]] + before[at + 1..]
}

// A chain has overflow pages only if its entries don't fit in one page.
pub proof fn spills_only_if_full(chain: Chain) {
  claim chain.pages.size <= 1 or total_footprint(chain.items()) > chain.page_size - page.header_size

  if chain.pages.size > 1 {
    spec (first, second) = (chain.pages[0], chain.pages[1])
    prove chain.pages == [first] + [second] + chain.pages[2..]
    prove total_footprint(chain.items()) >= first.used() + second.used()
  }
}
