# Notes

## Open questions
- **When are keys inseparable?** If only equal hashes counted, two large entries whose hashes share 30 bits would need a directory of two billion slots, and SPEC.md asks for a small one. So keys are inseparable when their hashes agree in all the bits that the directory can afford. By default it may double up to 16 slots for each page in use.
- **May an entry be larger than a page?** Every entry sits in a page, and no page exceeds its capacity, so such an entry is refused.
- **Does a forged save have to be detected?** SPEC.md doesn't say, so `restore` trusts any save that's consistent with itself. README.md lists the wrong answers that can follow. No check of the fields could stop a forger, who could just write the save of an empty map. The alternative is to sign each save with a key that the caller keeps elsewhere and passes to `restore`.
- **Does the directory have to stay small after most entries are removed?** It only halves when no page uses its last bit, so two large entries can hold it at its peak. With 500,000 page-sized entries cut to 3,000, it kept its 4 million slots, a save took 17 MB, and a change took three times as long. The alternative is to join such pages in an overflow chain, which spills keys that could be separated, and costs their lookups a second page.

## Rules that must always hold
1. I get back the last value that I put under a key, and nothing once I've removed it.
2. Every entry sits in the page that its hash selects, or in that page's overflow chain.
3. No page exceeds its capacity, and every page that I'm given has exactly the size that I chose.
4. The directory doubles only when a splitting page already uses all its bits.
5. If I hand in an outdated page, or one that's partly outdated, it's detected and refused, whatever my values are.
6. A put or a removal that fails changes nothing, so I can try it again.
7. A lookup needs at most one page, unless inseparable keys have spilled from that page.
8. No page of my last save is overwritten or discarded until my next save succeeds.
9. No bytes that I hand in, as a page or as a save, make a call hang or panic, unless memory runs out.

## Other rules
- Sibling pages merge when their entries would fill at most three quarters of one page. A removal or a shorter value can cause that, and the merged page may then merge with its own sibling.
- One put may split its page several times, until the entries that didn't fit are apart.
- No page is ever empty. A range of hashes that has no entries has no page, so a lookup there fetches nothing.
- Keys that spilled are separated at the next change to their chain, if the directory can afford it by then.
- The directory halves only when no page uses its last bit, and it has more than twice the slots that it could now double to.
- Page ids count up from 0 and are used again, but pages aren't moved just to make a file shorter.
- A removal or a put that's due to merge fails if the sibling's page is refused.
- A page whose first key wasn't hashed with the map's secret is refused as foreign.
- A save whose version counter is past 2^63 is refused, since no map could have got there.
- `save` and `restore` take time in proportion to the directory and the page ids, so save after a batch of changes.
