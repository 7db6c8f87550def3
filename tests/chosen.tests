// Values that were chosen to get an outdated page accepted, by someone who lacks only the secret.

import codec
import loosepages { BatchStep, Options, PagedMap, Refused }
import random
import siphash

import ./shelf { Shelf, forged }

// For half of all secrets, pages that differ only in these have the same CRC-32C and XXH64.
const first = codec.from_hex(
  "00000000b089ca1c00000000ae3c7a440000000000000000000000000000000000000000000000000000000000000000"
) else never

const second = codec.from_hex(
  "000000005fd55733000000005d88075b0000000000000000000000000000000000000000000000800000000000000080"
) else never

fn torn(current: [u8], outdated: [u8]) -> List<u8> { current[..512] + outdated[512..] }

test "a torn mix of two chosen values' pages is refused, for each of 1,000 secrets" {
  var rng = random.new(1)
  for _ in 0..1000 {
    var shelf = Shelf { map: PagedMap.new(rng.bytes(16)) }
    outdated = shelf.put("gull", first).writes[0].bytes
    current = shelf.put("gull", second).writes[0].bytes
    expect shelf.map.get("gull", _ => torn(current, outdated)) fails Refused { id: 0, .. }
    expect shelf.get("gull") == second
  }
}

test "a chosen value's page from before a crash is refused, for each of 1,000 secrets" {
  var rng = random.new(2)
  for _ in 0..1000 {
    var shelf = Shelf { map: PagedMap.new(rng.bytes(16)) }
    saved = shelf.save()
    lost = shelf.put("gull", first).writes[0].bytes
    shelf.map = PagedMap.restore(saved)
    shelf.put("gull", second)
    expect shelf.map.get("gull", _ => lost) fails Refused { id: 0, .. }
    expect shelf.get("gull") == second
  }
}

test "a page that has only an XXH64 is read, and is safe once its value has been put again" {
  // A page's bytes are the same in every release, so only the save is written out.
  var shelf = Shelf.new(Options {})
  shelf.put("gull", first)
  shelf.map = PagedMap.restore(
    try codec.from_hex(
      "8519248d832f96eef8fcfa839f602ea5d8f40001a1029f601a6c0000839730c04265e91820101900105007070707"
        + "07070707070707070707070786a302674a6877b6925e990fa00101406183c804c60d5ed118408387abf9ace6e8"
        + "1b310f54251f7296de41a32c6bbd01e00140013c5b3172"
    )
  )

  expect shelf.get("gull") == first
  [again] = shelf.put("gull", first).writes else panic("it should write one page")
  current = shelf.put("gull", second).writes[0].bytes
  expect shelf.map.get("gull", _ => torn(current, again.bytes)) fails Refused { id: 1, .. }
}

// Two secrets that give `gull` the same hash, so that their maps write the very same pages for it.
const twins = find_twins("gull")

fn find_twins(key: [u8]) -> ([u8; 16], [u8; 16]) {
  var tried = Map<u64, [u8; 16]>(), secret = [u8(0); 16]
  loop {
    secret.store_le32(0, u32(tried.size))
    if tried.put(siphash.siphash13(secret, 0, key) >> 32, secret) is some(twin) {
      return (twin, secret)
    }
  }
}

// If everything but the secret were enough to tell whether a page will be accepted, then someone
// could search for values that pass, however the check works.
test "no page that's written can be checked without the secret" (
  spare_bytes: u8,
  value: List<u8>,
  is_batched: Bool,
) {
  options = Options { page_size: 36 + value.size + Int(spare_bytes) }
  var ours = Shelf { map: PagedMap.new(twins.0, options) }
  var theirs = Shelf { map: PagedMap.new(twins.1, options) }
  if is_batched { ours.batch([BatchStep.put("gull", value)]) } else { ours.put("gull", value) }
  theirs.put("gull", value)
  expect ours.pages == theirs.pages

  saved = ours.save()
  expect PagedMap.restore(saved).entries_in(0, ours.pages[0]) succeeds
  with_twin_secret = forged(saved, (edit body) => body = body.replace(twins.0, twins.1))
  expect PagedMap.restore(with_twin_secret).entries_in(0, ours.pages[0]) fails Refused {
    id: 0,
    reason: :foreign,
  }
}
