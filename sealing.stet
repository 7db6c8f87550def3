// How a page leaves for the caller's store, and how it's checked when it comes back.
//
// The header has a CRC-32C of all that follows it, the page's id, its version and its number of
// entries. All are little-endian.

part of page

import bytes { Bytes }
import crc
import siphash
import xxh

const id_offset = 4
const version_offset = 8
const count_offset = 16

pub type PageId = u32
pub type Secret = [u8; 16]

// What the map remembers of the page that it last wrote under an id. The version tells that page
// from each earlier one for certain, but other bytes can have the same version: a page of another
// map, one from before a crash, or one that was only partly written.
pub data Stamp {
  version: u64,
  checksum: u32,
  // The XXH64 of the whole page, which an earlier release kept in place of `keyed_digest`. A page
  // from the first release has neither.
  unkeyed_digest: u64? = none,
  // The SipHash-2-4 of the whole page, under the map's secret. Whoever chooses the values can make
  // two pages agree in any check that has no secret.
  keyed_digest: u64? = none,
}

// A save has each field under the name that it first had.
pub Stamp is Bytes { unkeyed_digest as "digest" }

pub table Reason | explanation: Str {
  wrong_size     | "it doesn't have the map's page size"
  damaged        | "its bytes are damaged"
  other_page     | "it was written under another id"
  outdated       | "it's outdated"
  foreign        | "it isn't the page that this map wrote"
}

// A page that was handed in isn't the one that the map last wrote under that id.
pub data Refused { id: PageId, reason: Reason }

Refused is Shown {
  fn text(self) -> Text { "page {@id} was refused, since {@reason.explanation}" }
}

// Returns the bytes for the caller to keep, and the stamp that `open` will know them by.
pub fn Page.seal(take self, id: PageId, version: u64, secret: Secret) -> (List<u8>, Stamp) {
  claim result.1.version == version and version_of(result.0) == Int(version)
  claim result.0.size == old @size() and result.1.keyed_digest is not none
  claim is_sealed(result.0, id, result.1, secret) and items_in(result.0) == old @items()

  Page { bytes: unsealed, count, .. } = take self
  spec before = unsealed
  var bytes = unsealed
  bytes.store_le32(id_offset, id)
  bytes.store_le64(version_offset, version)
  bytes.store_le32(count_offset, u32(count))
  checksum = checksum_of(bytes)
  bytes.store_le32(0, checksum)
  proof header_is_ignored(before, bytes, count)
  stamp = Stamp { version, checksum, keyed_digest: siphash.siphash(secret, bytes) }
  (bytes, stamp)
}

pub fn Page.open(
  take bytes: List<u8>,
  size: PageSize,
  id: PageId,
  expected: Stamp,
  secret: Secret,
) -> Page fails Refused {
  claim if succeeds { version_of(old bytes) == Int(expected.version) }
  claim succeeds == (old bytes.size == size and is_sealed(old bytes, id, expected, secret))
  claim if succeeds {
    result.items() == items_in(old bytes) and result.size() == size and result.stored_as == id
  }

  if refusal(bytes, size, id, expected, secret) is some(reason) { fail Refused { id, reason } }
  count: Size = bytes.load_le32(count_offset)
  data_start = checked_data_start(bytes, count) else fail Refused { id, reason: :damaged }
  Page { bytes, count, data_start, stored_as: id }
}

fn refusal(bytes: [u8], size: PageSize, id: PageId, expected: Stamp, secret: Secret) -> Reason? {
  if bytes.size != size { return :wrong_size }
  (checksum, version) = (bytes.load_le32(0), bytes.load_le64(version_offset))
  if checksum != checksum_of(bytes) { return :damaged }
  if bytes.load_le32(id_offset) != id { return :other_page }
  if version < expected.version { return :outdated }
  if version != expected.version or checksum != expected.checksum { return :foreign }
  if expected.unkeyed_digest is some(digest) and digest != xxh.xxh64(bytes) { return :foreign }
  if expected.keyed_digest is some(digest) and digest != siphash.siphash(secret, bytes) {
    return :foreign
  }

  none
}

fn checksum_of(bytes: [u8]) -> u32 {
  require bytes.size >= header_size

  crc.crc32c(0, bytes[id_offset..])
}

// Returns where the last entry starts, or none if any entries or slots overlap.
fn checked_data_start(bytes: [u8], count: Size) -> Size? {
  claim result == if is_laid_out(bytes, count) { end_of(bytes, count) } else { none }

  if slot_offset(count) > bytes.size { return none }
  var end = bytes.size
  for index in 0..count {
    key_start: Int = bytes.load_le32(slot_offset(index) + 4)
    value_start: Int = bytes.load_le32(slot_offset(index) + 8)
    if not (slot_offset(count) <= key_start <= value_start <= end) { return none }
    end = key_start
  }

  end
}
