# Reviews

## 2027-01-09, of commit 5b53b3a
I found two bugs, and no lost entry or panic.

**Tried:**
- 19,000 runs of 400 random calls against a plain Map, with pages of 32 to 4,096 bytes and tight directory limits. They mixed single calls, batches, emptying and cutting the file back, failed saves, and restoring any save that might have been stored.
- Tables of up to 2 million entries, a chain of 16,599 pages, the largest page filled by one entry, a million steps on one key, six nightly reloads, and removing and reloading entries in the order of `page_ids()`.
- 3 million saves with up to three bytes changed and the checksum put right.
- From an importing project: README.md's examples, and one map that keeps its pages in another.
- The demo with eight runs at once, and with files that were cut short, replaced, missing or linked.

### Bug 1: after many removals, a put or a small batch can take 2,000 times as long
**Input:** with the default options and a random secret,
1. In one batch, put `user:0` to `user:299999`, each with a value of 3,000 bytes.
2. For each of the first 297,000 of `page_ids()`, remove the keys that `entries_in` lists. That leaves 3,000 entries.
3. Put the key `count` 30,000 times, with the values `0`, `1` and so on.

**Right answer:** step 3 takes about 40 ms. Such a put takes 1 µs before step 2, and also in a new map that has the same 3,000 entries. NOTES.md lets the directory stay large, but says that a batch's time follows its steps and the pages that it touches, except when the directory doubles or halves.

**What it did:** step 3 took 97 s, or 3 ms for each put, and `depth()` was 22 throughout. A batch of that one put takes 3 ms too. With a million entries of 20 to 200 bytes, removing 99% in the same order takes a put from 1 µs to 37 µs. Removing keys in the order that they were put does little harm.

### Bug 2: with chosen values, a partly outdated page is accepted, and gives the old value
**Input:** with the default options and a random secret, put `gull` with the first of these 48-byte values, and then with the second. They're in hex.

    00000000b089ca1c00000000ae3c7a440000000000000000000000000000000000000000000000000000000000000000
    000000005fd55733000000005d88075b0000000000000000000000000000000000000000000000800000000000000080

Then get `gull`, and hand in the second page's first 512 bytes followed by the rest of the first page, as a torn write would leave it.

**Right answer:** `Refused`. Rule 5 in NOTES.md says that a partly outdated page is refused, "whatever my values are".

**What it did:** it returned the first value for 479 of 1,000 secrets. A whole page from before a crash is accepted too, for 519 of 1,000: save a new map, put the first value, restore, put the second, and hand in the first page.

These values wouldn't arise by chance, and README.md says that the checks don't catch forgery. But no page was forged here, and finding the values took a few seconds and no secret. So either the map or rule 5 has to change.

### For the owner to decide
README.md or NOTES.md names each of these gaps, and each could hurt a user.
- **A page from the first release has no digest until it's rewritten.** I had that release put `gray` and then `blue`, each followed by its own CRC-32C, and save. Today's map restored the save, accepted a torn mix of the two pages and answered `gray`. Such values are ordinary, and a page that's only read never gains a digest.
- **Emptying a saved map discards nothing and frees no room,** though the ticket asks for both. That's the open question in NOTES.md. The room only comes back after a save succeeds, so emptying can't rescue a disk that's too full to save.
- **A restart undoes README.md's recipe for getting the room back.** After clear, save and clear, `id_limit()` was 0. The map restored from that save asked for 9,072 pages, and its first put went to page 4,536.
- **Keys that spilled stay spilled until their chain changes.** I listed a million entries by `page_ids()` and `entries_in`, emptied the map and put them back in that order. Then 77,000 keys were in chains of up to 33 pages, and a lookup averaged 1.14 fetches where it had needed 1. Batches of 1,000 did the same.
- **A forged save can hide entries.** With bytes swapped or changed and the checksum put right, `restore` accepted saves that answered none for keys that are there, and others with a wrong size or other options.

## 2027-01-09, of commit a1bde45
This looks where the review above didn't. I found one small bug, and no lost entry, wrong value or panic.

**Tried:**
- 20,000 runs of 200 random calls, reading the buckets out of a save after each. I checked what's only tested: that sparse and empty siblings merge, that the directory doubles and halves when it should, and that no page is fetched for nothing.
- Saving and restoring up to 32 million entries, with a directory of 28 bits and a save of 2.6 GB, and again after emptying.
- Replacing all of a table's 100,000 entries 20 times over, singly and in batches, among saves and restores. The pages, the file and the fetches all leveled off.
- Batches of 200,000 keys that are nearly alike, and one-step batches beside puts, with pages of up to 1 MiB and with long chains.
- The tests as JavaScript and as Wasm. From an importing project, a release, and eight tasks that count in one shared map by conditional batches.
- The demo with odd words, and 450 runs that raced a kill, an interrupt or a limit on the file's size. Each counted all its words or none.

### Bug 3: putting the value that a key already has writes its page again
**Input:** in a new map, put `gull` with the value `gray`, and then do the same again.

**Right answer:** the second put writes nothing. README.md says that a call for one key "writes no more than it has to", and a batch of that one put writes nothing.

**What it did:** it wrote page 0. In a saved map of 10,000 entries, putting them all again unchanged made 10,000 writes, and took `id_limit()` from 490 to 980. The entries are right, so the owner may prefer to change that sentence.

### For the owner to decide
Each of these follows from a rule in README.md or NOTES.md, and could hurt a user. The options are the defaults, and values have 20 to 200 bytes unless it says otherwise.
- **A caller that fetches ahead can spend minutes on one batch.** `pages_for_many` doesn't name the siblings that a batch merges with. So if `fetch` fails for a page that isn't at hand, and you repeat the call as README.md suggests, you learn of one sibling for each try. I loaded `user:0` to `user:999999`, and removed the first 400,000. Removing the next 100,000 then took 679 tries and 103 s, where it takes 0.24 s with every page at hand.
- **One damaged page can come to block every key.** I changed a bit in one of 488 pages, and removed all 9,978 keys of the other pages in one batch, which succeeded. Then putting any of them back was refused, since the damaged page had taken over their ranges. Removing them singly was refused for up to three, which were due to merge with it. No call gives up just one page, so the way out is to copy the good pages' entries and `clear`.
- **Each failed save keeps its pages until one succeeds, so the file grows without limit.** In a saved map of 10,000 entries, I did 50 rounds of 1,000 puts and a failed save. `id_limit()` went from 494 to 22,128, with 515 pages in use, and a good save didn't bring it down. README.md speaks only of two saves, and a full disk is a likely reason for saves to fail.
- **A batch can need twice the memory that README.md suggests.** Loading 300,000 values of 3,000 bytes wrote 1.2 GB of pages, and needed 2.4 GB on top of its steps.
- **Two slips that README.md warns of each destroy most of a table.** One is to discard a save's pages after 1,000 more puts. The other is to restore the bytes of a failed save, put 1,000 keys, and then crash back to the earlier save. Each left about 8,800 of 10,000 keys refused, though none with a wrong answer.
