# Notes

## Rules that must always hold
1. I get back the last value that I put under a key, and nothing once I've removed it.
2. Every entry sits in the page that its hash selects, or in that page's overflow chain.
3. No page exceeds its capacity, and every page that I'm given has exactly the size that I chose.
4. The directory doubles only when a splitting page already uses all its bits.
5. If I hand in an outdated page, or one that's partly outdated, it's detected and refused, whoever chose my values, unless they know my secret. A page that an earlier release wrote keeps that release's weaker check until it's rewritten.
6. A put or a removal that fails changes nothing, so I can try it again.
7. A lookup needs at most one page, unless inseparable keys have spilled from that page.
8. No page of my last save is overwritten or discarded until my next save succeeds.
9. No bytes that I hand in, as a page or as a save, make a call hang or panic, unless memory runs out.
10. A batch either leaves just the entries that its steps would leave one at a time, or fails and leaves the map exactly as it was.
11. No batch fetches a page twice, or writes one twice.
12. Every rule above for puts, removals and lookups holds for batches too.
13. Emptying a map needs none of my pages. It then has no value for any key until I put one, and then it has just what I've put since.
14. A damaged page never comes to block a key that it didn't block when it was damaged. Only a call that's due to merge with its entries fails for another key.
15. Once I've fetched what the map names for a batch, that batch needs no other page.

## Other rules
- **Splitting.** One put may split its page several times, until the entries that didn't fit are apart.
- **Spilled keys** are separated at the next change to their chain, if the directory can afford it by then. A put or a removal goes by the pages that were in use before it. A batch goes by those that it leaves, so keys stay spilled if separating them would pack them into too few pages to afford that.
- **Merging.** Sibling pages merge when a change shrinks one of them, and their entries would then fill at most three quarters of one page. The merged page may go on to merge with its own sibling. A change that doesn't shrink its chain merges no pages, even if it leaves two siblings sparse.
- **Empty ranges.** No page is ever empty, so a range of hashes that has no entries has no page, and a lookup there fetches nothing. It stays so unless a change checks its sibling's chain, which then takes it over, or a put there starts a page of its own. Two empty siblings join. A page beside an empty range only merges with other pages through a change on its own side.
- **Halving.** The directory halves only in a change that alters the number of pages, when no range uses its last bit, and it has more than twice the slots that it could now double to.
- **A batch** splits and merges by the entries that it ends with, so its pages may differ from those that single calls would leave. It never names a page that it both made and gave up.
- **Page ids** count up from 0 and are used again, but pages aren't moved just to make a file shorter.
- **Emptying** takes time by the number of page ids, and not by the number of entries. Ids that are freed afterward, by a save or a change, are used before the rest, and those that emptying kept for a save come lowest first.
- **Restoring** gives each page the keys that it had when it was saved, even if it has been damaged since. A save whose version counter is past 2^63 is refused, since no map could have got there.
