# Notes

## Rules that must always hold
1. I get back the last value that I put under a key, and nothing once I've removed it.
2. Every entry sits in the page that its hash selects, or in that page's overflow chain.
3. No page exceeds its capacity, and every page that I'm given has exactly the size that I chose.
4. The directory doubles only when a splitting page already uses all its bits.
5. If I hand in an outdated page, or one that's partly outdated, it's detected and refused, whoever chose my values, unless they know my secret. A page that an earlier release wrote keeps that release's weaker check until it's rewritten.
6. A put or a removal that fails changes nothing, so I can try it again.
7. A lookup needs at most one page, unless inseparable keys have spilled from that page.
8. No page of my last save is overwritten or discarded until my next save succeeds.
9. No bytes that I hand in, as a page or as a save, make a call hang or panic, unless memory runs out.
10. A batch either leaves just the entries that its steps would leave one at a time, or fails and leaves the map exactly as it was.
11. No batch fetches a page twice, or writes one twice.
12. Every rule above for puts, removals and lookups holds for batches too.
13. Once I've emptied a map, it has no value for any key until I put one, and then it has just what I've put since.
14. Emptying needs none of my pages.
15. A damaged page never comes to block a key that it didn't block when it was damaged. Only a call that's due to merge with its entries fails for another key.
16. Once I've fetched what the map names for a batch, that batch needs no other page.

## Other rules
- Keys are inseparable when their hashes agree in all the bits that the directory can afford.
- An entry that's larger than a page is refused.
- A forged save needn't be detected.
- The directory may stay large after removals, since one page for a lookup matters more.
- Sibling pages merge when their entries would fill at most three quarters of one page. A removal or a shorter value can cause that, and the merged page may then merge with its own sibling.
- A range that's emptied stays empty, unless its sibling is empty too, or a change checks the sibling's chain, which then takes it over. Until then, a put there starts a page of its own, and the sibling only merges with other pages through a change on its own side.
- A put that doesn't shrink its chain merges no pages, even if it leaves two siblings sparse.
- Restoring a save gives each page the keys that it had then, whether or not it has been damaged since.
- One put may split its page several times, until the entries that didn't fit are apart.
- No page is ever empty. A range of hashes that has no entries has no page, so a lookup there fetches nothing.
- Keys that spilled are separated at the next change to their chain, if the directory can afford it by then.
- Putting the value that a key already has writes its page again, with the newest check, and counts as a change to its chain. A batch doesn't do that.
- The directory halves only in a change that alters the number of pages, when no range uses its last bit, and it has more than twice the slots that it could now double to.
- Page ids count up from 0 and are used again, but pages aren't moved just to make a file shorter. Only emptying brings down the room that the file needs.
- A removal or a put that's due to merge fails if the sibling's page is refused.
- A page whose first key wasn't hashed with the map's secret is refused as foreign.
- A save whose version counter is past 2^63 is refused, since no map could have got there.
- `save` and `restore` take time in proportion to the directory and the page ids, so save after many changes and not after each.
- A batch fetches only its keys' chains and the siblings that it merges with. It never names a page that it both made and gave up.
- A batch leaves a chain alone if its entries end as they began, unless a sibling merges with it. That goes even for spilled keys that could now be separated.
- A batch splits and merges by the entries that it ends with, so its pages may differ from those that single calls would leave.
- What the directory can afford in a batch goes by the pages that the batch leaves in use, and not by those that it began with. If separating some keys would pack them into too few pages to afford that, they stay spilled.
- Asking which pages a batch needs changes nothing, and only needs pages of its keys' chains. It names just the pages that the batch will fetch, or fails as the batch would.
- A lookup of many keys fetches each page at most once, and none that looking them up singly wouldn't.
- The time and memory of a put, a removal or a batch follow its steps and the pages that it touches, however large the directory is, except when that doubles or halves. One that adds no page and gives up none only doubles it to separate spilled keys.
- Emptying keeps the last save's pages, and their room, until the next save succeeds.
- After emptying, new pages take the lowest ids that no save needs. Ids that are freed later, by a save or a change, are used before the rest, and those that emptying kept for a save come lowest first.
- A page from before the map was emptied is outdated, even once its id is in use again.
- Emptying takes time by the number of page ids, and not by the number of entries.
