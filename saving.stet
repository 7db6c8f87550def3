// Saving the directory, so that the pages can be used by a later run.
//
// A saved map refuses any page that's newer than it, so a crash would lose each page that had been
// overwritten since. That's why a saved page moves to another id when it first changes.

part of loosepages

import bytes { Bytes }
import crc

import ./catalog { SavedCatalog }
import ./directory { SavedDirectory }

type SavedMap {
  options: Options,
  size: Size,
  secret: Secret,
  directory: SavedDirectory,
  catalog: SavedCatalog,
}

// A save has each field under the name that it first had.
SavedMap is Bytes { secret as "hash_key" }

const checksum_size = 4

// The bytes didn't come from `save`, or have been damaged since.
pub data Unreadable {}

Unreadable is Shown {
  fn text(self) -> Text { "these bytes are damaged, or aren't a saved map" }
}

// Calls `store` with all of the map except its pages, including the secret. That should make the
// pages durable, and then atomically replace the last saved bytes with these.
//
// Until the next save succeeds, no operation overwrites or discards a page that these bytes refer
// to. The result is the pages that were being kept for the last save. Discard them before the next
// put, removal or batch, or not at all, since that may use their ids again. If `store` fails, both
// saves stay usable, since either may be the one that you have.
pub fn PagedMap.save<E>(edit self, store: fn([u8]) fails E) -> List<PageId> fails E {
  claim @is_like(old self)
  claim every pages: Store, entries: Entries {
    @holds(pages, entries) == (old self).holds(pages, entries)
  }

  claim every id: PageId {
    @is_saved(id) == (@catalog.has(id) or fails and (old self).is_saved(id))
  }

  claim if succeeds {
    every id: PageId {
      result.count_of(id) == one_if((old self).is_saved(id) and not @is_saved(id))
    }
  }

  @catalog.begin_save()
  proof alike_maps_hold_alike(self, old self)
  store(@encode())
  discards = @catalog.finish_save()
  proof alike_maps_hold_alike(self, old self)
  discards
}

// Returns the map as it was when it was saved. Any page that isn't in its `page_ids` is left over
// from other work, and you can discard it or leave it to be overwritten.
//
// The map only protects this save's pages. So before you change it, make sure that these are the
// bytes that you'd find after a crash.
pub fn PagedMap.restore(saved: [u8]) -> PagedMap fails Unreadable {
  claim every map: PagedMap {
    if succeeds and map.is_saved_as(saved) { result.is_like(map) }
  }

  claim if succeeds {
    every id: PageId { result.is_saved(id) == result.catalog.has(id) }
  }

  body = saved.slice(0, saved.size - checksum_size) else fail Unreadable {}
  if saved.le32(body.size) != crc.crc32c(0, body) { fail Unreadable {} }
  fields = bytes.try_decode<SavedMap>(body) else fail Unreadable {}
  var map = PagedMap.of_saved(fields) else fail Unreadable {}
  _ = map.catalog.finish_save()
  map
}

fn PagedMap.encode(self) -> List<u8> {
  claim @is_saved_as(result)

  var saved = bytes.encode(@saved())
  saved.put_le32(crc.crc32c(0, saved))
  saved
}

fn PagedMap.saved(self) -> SavedMap {
  SavedMap {
    options: @options,
    size: @size,
    secret: @secret,
    directory: @directory.saved(),
    catalog: @catalog.saved(),
  }
}

// A checksum can be put right, so this refuses any fields that contradict each other.
fn PagedMap.of_saved(take saved: SavedMap) -> PagedMap? {
  claim every map: PagedMap {
    if result is some(restored) and map.saved() == old saved { restored == map }
  }

  claim if result is some(restored) { restored.catalog.can_be_restored() }

  SavedMap { options, size, secret, .. } = saved
  directory = try Directory.restore(take saved.directory)
  catalog = try Catalog.restore(take saved.catalog)
  if directory.depth > options.max_depth or not linking.are_linked(directory, catalog) {
    return none
  }

  map = PagedMap { options, size, secret, directory, catalog }
  if map.has_possible_sizes() { map } else { none }
}

// Each page has at least one entry and is within its capacity, and each entry takes a slot.
fn PagedMap.has_possible_sizes(self) -> Bool {
  loads = @page_ids().map(id => @catalog.used(id))
  loads.all(used => page.slot_size <= used <= @capacity())
    and @page_count() <= @size <= loads.sum(used => i128(used) / page.slot_size)
}
