// A step's number is the first byte of a hash, which picks a bucket.
type Step = split(u8) | merge(u8) | shrink

data ModelBucket { start: Int, size: Int, page: PageId? }

fn made_up_hash(byte: Int) -> u32 { u32(byte << 24) }

// The model is a list of the ranges of first bytes, in order.
test "a directory behaves like a list of ranges" (steps: List<Step>) {
  var directory = Directory.new()
  var model: List<ModelBucket> = [ModelBucket { start: 0, size: 256, page: none }]
  for number, step in steps {
    page = PageId(number)
    var slot_count = directory.heads.size
    match step {
      :split(byte) => {
        at = try model.find_last_where(range => range.start <= byte)
        (start, half) = (model[at].start, model[at].size / 2)
        if half == 0 { continue }
        directory.split(directory.bucket_of(made_up_hash(byte)))
        directory.assign(directory.bucket_of(made_up_hash(start)), page)
        model[at] = ModelBucket { start, size: half, page }
        model.insert(at + 1, ModelBucket { start: start + half, size: half, page: none })
        slot_count = max(slot_count, 256 / half)
      }
      :merge(byte) => {
        size = (try model.last_where(range => range.start <= byte)).size * 2
        start = Int(byte) / size * size
        can_merge = model.count(range => start <= range.start < start + size) == 2
        bucket = directory.bucket_of(made_up_hash(byte))
        expect (directory.sibling_of(bucket) is not none) == can_merge
        if not can_merge { continue }
        directory.assign(bucket.parent(), page)
        at = try model.find_where(range => range.start == start)
        model.replace_range(at, at + 2, [ModelBucket { start, size, page }])
      }
      :shrink => {
        directory.shrink_toward(0)
        slot_count = 256 / (try model.min_by(range => range.size)).size
      }
    }

    expect directory.heads.size == slot_count
    for range in model {
      for hash in [made_up_hash(range.start), u32(((range.start + range.size) << 24) - 1)] {
        bucket = directory.bucket_of(hash)
        expect 256 >> bucket.depth == range.size and directory.first_page(bucket) == range.page
      }
    }
  }
}

test "a bucket merges with empty siblings, until it meets one that has a page" {
  var directory = Directory.new()
  for _ in 0..4 { directory.split(directory.bucket_of(0)) }
  directory.assign(directory.bucket_of(0x1000_0000), 1)
  directory.assign(directory.bucket_of(0x8000_0000), 2)
  directory.merge_empty(directory.bucket_of(0))
  expect directory.bucket_of(0).depth == 4 and directory.page_for(0) is none

  directory.merge_empty(directory.bucket_of(0x1000_0000))
  expect directory.bucket_of(0).depth == 1 and directory.first_page(directory.bucket_of(0)) == 1

  directory.shrink_toward(3)
  expect directory.depth == 3
  directory.shrink_toward(0)
  expect directory.depth == 1
}

// Each digit is the depth of a slot that has no page.
fn is_restored(depths: Str, deepest_count: Size) -> Bool {
  slots = depths.bytes.map(digit => Slot { first_page: none, depth: digit - '0' })
  Directory.restore(SavedDirectory { depth: 2, slots, deepest_count }) is not none
}

test is_restored {
  "0000", 0 => true
  "1122", 2 => true
  "1122", 0 => false
  "112", 1  => false
  "1123", 1 => false
  "2112", 2 => false
  "1222", 3 => false
  "0011", 0 => false
  "1100", 0 => false
}
