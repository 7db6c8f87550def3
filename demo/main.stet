// Counts the words on its command line, and remembers the counts from one run to the next.
//
// It keeps two files in the folder word-counts. One has the pages, each at its id times the page
// size, and the other has the saved map. After a crash, a run has counted all its words or none.

import io
import loosepages { Changes, PageId, PagedMap }

const folder: Path = "word-counts"
const pages_path: Path = "word-counts/pages"
const map_path: Path = "word-counts/map"

type PageFile { file: io.File, page_size: Size }

fn PageFile.read(self, id: PageId) -> List<u8> {
  var bytes = List.filled(@page_size, u8(0))
  size = @file.read_at(Int(id) * @page_size, edit bytes)
  bytes.truncate(size)  // The map refuses a page that's cut short.
  bytes
}

// A discarded page can stay in the file, since the map will use its id again.
fn PageFile.apply(self, changes: Changes) {
  for write in changes.writes { @file.write_at(Int(write.id) * @page_size, write.bytes) }
}

fn load_map() -> PagedMap {
  saved = io.read(map_path) catch io.Error { reason: :missing, .. } {
    return PagedMap.new(Random.bytes(16))
  }

  // The last run may have died before its save was durable, and we're about to build on it.
  io.sync_parent(map_path)
  PagedMap.restore(saved)
}

// Returns each word's new count.
fn count_words(words: [List<u8>]) -> List<u64> {
  io.make_folders(folder)
  _lock = io.lock("{folder}/")
  var map = load_map(), counts = List<u64>()
  pages = PageFile { file: io.open_to_write(pages_path), page_size: map.options.page_size }

  // If a run couldn't sync the space that it added to the file, the disk may lose whatever is
  // written there, even after a later sync, until that space is cut off.
  pages.file.resize(map.id_limit() * pages.page_size)
  for word in words {
    count = (map.get(word, id => pages.read(id))?.load_le64(0) else 0) + 1
    pages.apply(map.put(word, count.le_bytes(), id => pages.read(id)))
    counts.push(count)
  }

  _ = map.save(saved => {
    pages.file.sync()
    io.save_private(map_path, saved)
  })

  counts
}

fn main() {
  words = Env.args().map(word => copy word.bytes)
  for at, count in count_words(words) { Console.print("{words[at].utf8_lossy()} {count}") }
}
