// Pages that are outdated, wholly or in part, or that were written before a crash. Each is refused.

import codec
import crc
import loosepages { BatchStep, Options, PageId, PagedMap, Refused }
import random
import siphash
import xxh

import ./shelf { Shelf, forged, key_under, keys_under, siblings }

test "each operation refuses an outdated page, and then works with the current one" {
  var shelf = Shelf.new(Options {})
  shelf.put("gull", "gray")
  outdated = shelf.pages[0]

  // Even the same entries make a new page.
  shelf.put("gull", each("white", "gray"))
  expect shelf.map.get("gull", _ => outdated) fails Refused { id: 0, reason: :outdated }
  expect shelf.map.put("tern", "", _ => outdated) fails Refused { id: 0, reason: :outdated }
  expect shelf.map.remove("gull", _ => outdated) fails Refused { id: 0, reason: :outdated }
  expect shelf.map.entries_in(0, outdated) fails Refused { id: 0, reason: :outdated }
  expect shelf.map.size == 1 and shelf.get("gull") is not none and shelf.get("tern") is none
}

test "a lookup of many keys refuses an outdated page" {
  var shelf = Shelf.new(Options {})
  outdated = shelf.put("gull", "gray").writes[0].bytes
  shelf.put("gull", "white")
  expect shelf.map.get_many(["gull"], _ => outdated) fails Refused { id: 0, reason: :outdated }
}

test "a merge refuses an outdated sibling, and the removal doesn't happen" {
  var shelf = siblings()
  sibling = shelf.map.pages_for(key_under("1"))[0]
  outdated = copy shelf.pages[sibling]
  shelf.put(key_under("1"), "no")
  shelf.pages[sibling] = outdated

  keys = keys_under("0", 3)
  for key in keys[..2] { shelf.remove(key) }
  expect shelf.remove(keys[2]) fails Refused { reason: :outdated, .. }
  expect shelf.get(keys[2]) == "ok".bytes and shelf.map.size == 4
}

test "a batch that's due to merge with an outdated sibling fails" {
  var shelf = siblings()
  sibling = shelf.map.pages_for(key_under("1"))[0]
  outdated = copy shelf.pages[sibling]
  shelf.put(key_under("1"), "no")
  shelf.pages[sibling] = outdated
  before = copy shelf.map
  expect shelf.batch(keys_under("0", 3).map(key => BatchStep.remove(key.bytes))) fails Refused {
    reason: :outdated,
    ..,
  }

  expect shelf.map == before
}

test "a page from before the map was emptied is refused, even if the same entry is put again" {
  var shelf = Shelf.new(Options {})
  outdated = shelf.put("gull", "gray").writes[0].bytes
  shelf.clear()
  expect shelf.map.entries_in(0, outdated) fails Refused { id: 0, reason: :outdated }
  shelf.put("gull", "gray")
  expect shelf.map.get("gull", _ => outdated) fails Refused { id: 0, reason: :outdated }
}

test "a page that a copy of the map wrote is refused, though its id and version match" {
  var ours = Shelf.new(Options {})
  ours.put("gull", "gray")
  var theirs = copy ours
  ours.put("gull", "white")
  theirs.put("gull", "black")
  expect ours.map.get("gull", id => theirs.pages[id]) fails Refused { id: 0, reason: :foreign }
}

test "a page from before a crash is refused, though its version has been used again" {
  var shelf = Shelf.new(Options {})
  saved = shelf.save()
  lost = shelf.put("gull", "gray").writes[0].bytes
  shelf.map = PagedMap.restore(saved)
  shelf.put("gull", "blue")
  expect shelf.map.get("gull", _ => lost) fails Refused { id: 0, reason: :foreign }
}

// A value that ends in its own CRC-32C, as the records of many formats do.
fn checksummed(text: Str) -> List<u8> { concat([text, crc.crc32c(0, text).le_bytes()]) }

// A page of which only the first sector was written.
fn torn(current: [u8], outdated: [u8]) -> List<u8> { current[..512] + outdated[512..] }

test "a page from before a crash is refused, even if its value has its own CRC" {
  var shelf = Shelf.new(Options {})
  saved = shelf.save()
  lost = shelf.put("gull", checksummed("gray")).writes[0].bytes
  shelf.map = PagedMap.restore(saved)
  shelf.put("gull", checksummed("blue"))
  expect shelf.map.get("gull", _ => lost) fails Refused { id: 0, reason: :foreign }
}

test "a page that was only partly overwritten is refused, even if its value has its own CRC" {
  var shelf = Shelf.new(Options {})
  outdated = shelf.put("gull", checksummed("gray")).writes[0].bytes
  current = shelf.put("gull", checksummed("blue")).writes[0].bytes
  expect shelf.map.get("gull", _ => torn(current, outdated)) fails Refused {
    id: 0,
    reason: :foreign,
  }
}

// A store that loses writes, or parts of them, can hand back any mixture of the pages that it was
// given under an id. The map may only accept the last of those pages, whatever the values are.

// A value may have a checksum of its own, which mustn't cancel out the page's.
type Trailer = nothing | xor | negated_sum | crc32 | crc32c | crc64 | xxh64

fn value_of(byte: u8, trailer: Trailer) -> List<u8> {
  match trailer {
    :nothing => [byte]
    :xor => [byte, byte]
    :negated_sum => [byte, 0 -% byte]
    :crc32 => concat([[byte], crc.crc32(0, [byte]).le_bytes()])
    :crc32c => concat([[byte], crc.crc32c(0, [byte]).le_bytes()])
    :crc64 => concat([[byte], crc.crc64(0, [byte]).le_bytes()])
    :xxh64 => concat([[byte], xxh.xxh64([byte]).le_bytes()])
  }
}

fn check_mixtures(map: PagedMap, id: PageId, current: [u8], earlier: [u8]) {
  for cut in 0..current.size {
    for mixture in [current[..cut] + earlier[cut..], earlier[..cut] + current[cut..]] {
      if mixture == current {
        expect map.entries_in(id, mixture) succeeds
      } else {
        expect map.entries_in(id, mixture) fails Refused { .. }
      }
    }
  }
}

type Step = put(u8, u8) | remove(u8) | save | crash

// The test takes time in proportion to the square of this.
type Steps = List<Step> where it.size <= 32

test "only the page that was last written under an id is accepted" (steps: Steps) {
  trailer = each(Trailer.all)
  var shelf = Shelf.new(Options { page_size: 64 })
  var written = Map<PageId, List<List<u8>>>()
  var saved = shelf.save()
  for step in steps {
    match step {
      :put(key, byte) => for write in shelf.put([key % 4], value_of(byte, trailer)).writes {
        written.get_or_insert(write.id, []).push(write.bytes)
      }
      :remove(key) => for write in shelf.remove([key % 4]).writes {
        written.get_or_insert(write.id, []).push(write.bytes)
      }
      :save => saved = shelf.save()
      :crash => shelf.map = PagedMap.restore(saved)
    }

    for id in shelf.map.page_ids() {
      for earlier in written[id] { check_mixtures(shelf.map, id, shelf.pages[id], earlier) }
    }
  }
}

// The rest use values that were chosen to get an outdated page accepted, by someone who lacks only
// the secret.

// For half of all secrets, pages that differ only in these have the same CRC-32C and XXH64.
const first = codec.from_hex(
  "00000000b089ca1c00000000ae3c7a440000000000000000000000000000000000000000000000000000000000000000"
) else never

const second = codec.from_hex(
  "000000005fd55733000000005d88075b0000000000000000000000000000000000000000000000800000000000000080"
) else never

test "a torn mix of two chosen values' pages is refused, for each of 1,000 secrets" {
  var rng = random.new(1)
  for _ in 0..1000 {
    var shelf = Shelf { map: PagedMap.new(rng.bytes(16)) }
    outdated = shelf.put("gull", first).writes[0].bytes
    current = shelf.put("gull", second).writes[0].bytes
    expect shelf.map.get("gull", _ => torn(current, outdated)) fails Refused { id: 0, .. }
    expect shelf.get("gull") == second
  }
}

test "a chosen value's page from before a crash is refused, for each of 1,000 secrets" {
  var rng = random.new(2)
  for _ in 0..1000 {
    var shelf = Shelf { map: PagedMap.new(rng.bytes(16)) }
    saved = shelf.save()
    lost = shelf.put("gull", first).writes[0].bytes
    shelf.map = PagedMap.restore(saved)
    shelf.put("gull", second)
    expect shelf.map.get("gull", _ => lost) fails Refused { id: 0, .. }
    expect shelf.get("gull") == second
  }
}

test "a page that has only an XXH64 is read, and is safe once its value has been put again" {
  // A page's bytes are the same in every release, so only the save is written out.
  var shelf = Shelf.new(Options {})
  shelf.put("gull", first)
  shelf.map = PagedMap.restore(
    try codec.from_hex(
      "8519248d832f96eef8fcfa839f602ea5d8f40001a1029f601a6c0000839730c04265e91820101900105007070707"
        + "07070707070707070707070786a302674a6877b6925e990fa00101406183c804c60d5ed118408387abf9ace6e8"
        + "1b310f54251f7296de41a32c6bbd01e00140013c5b3172"
    )
  )

  expect shelf.get("gull") == first
  [again] = shelf.put("gull", first).writes else panic("it should write one page")
  current = shelf.put("gull", second).writes[0].bytes
  expect shelf.map.get("gull", _ => torn(current, again.bytes)) fails Refused { id: 1, .. }
}

// Two secrets that give `gull` the same hash, so that their maps write the very same pages for it.
const twins = find_twins("gull")

fn find_twins(key: [u8]) -> ([u8; 16], [u8; 16]) {
  var tried = Map<u64, [u8; 16]>(), secret = [u8(0); 16]
  loop {
    secret.store_le32(0, u32(tried.size))
    if tried.put(siphash.siphash13(secret, 0, key) >> 32, secret) is some(twin) {
      return (twin, secret)
    }
  }
}

// If everything but the secret were enough to tell whether a page will be accepted, then someone
// could search for values that pass, however the check works.
test "no page that's written can be checked without the secret" (
  spare_bytes: u8,
  value: List<u8>,
  is_batched: Bool,
) {
  options = Options { page_size: 36 + value.size + Int(spare_bytes) }
  var ours = Shelf { map: PagedMap.new(twins.0, options) }
  var theirs = Shelf { map: PagedMap.new(twins.1, options) }
  if is_batched { ours.batch([BatchStep.put("gull", value)]) } else { ours.put("gull", value) }
  theirs.put("gull", value)
  expect ours.pages == theirs.pages

  saved = ours.save()
  expect PagedMap.restore(saved).entries_in(0, ours.pages[0]) succeeds
  with_twin_secret = forged(saved, (edit body) => body = body.replace(twins.0, twins.1))
  expect PagedMap.restore(with_twin_secret).entries_in(0, ours.pages[0]) fails Refused {
    id: 0,
    reason: :foreign,
  }
}
