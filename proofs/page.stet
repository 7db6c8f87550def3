// Lemmas about a page's bytes.

part of page

proof fn footprints_add_up(bytes: [u8], count: Int, done: Int) {
  require is_laid_out(bytes, count), 0 <= done <= count
  decreases done
  claim total_footprint(first_items(bytes, done))
    == done * slot_size + bytes.size - end_of(bytes, done)

  if done > 0 { footprints_add_up(bytes, count, done - 1) }
}

proof fn later_entries_are_lower(bytes: [u8], count: Int, index: Int) {
  require is_laid_out(bytes, count), 0 <= index <= count
  decreases count - index
  claim every later in index..count { end_of(bytes, later) <= end_of(bytes, index) }

  if index < count { later_entries_are_lower(bytes, count, index + 1) }
}

// Moving the later entries up over one, and their slots down, removes just that entry.
proof fn gap_is_closed(before: [u8], after: [u8], count: Int, index: Int) {
  require is_laid_out(before, count), 0 <= index < count, after.size == before.size

  spec (low, start, end) = (end_of(before, count), key_of(before, index), end_of(before, index))

  require every at in 0..index { has_slot(after, at, before, at, 0) }
  require every at in index..count - 1 { has_slot(after, at, before, at + 1, end - start) }
  require after[end..] == before[end..], after[low + end - start..end] == before[low..start]

  claim is_laid_out(after, count - 1) and end_of(after, count - 1) == low + end - start
  claim first_items(after, count - 1) == first_items(before, count).without(index)

  later_entries_are_lower(before, count, index + 1)
  prove every at in 0..index { end <= key_of(before, at) } by {
    later_entries_are_lower(before, count, at + 1)
  }

  prove every at in 0..index { item_at(after, at) == item_at(before, at) }
  prove every at in index..count - 1 { item_at(after, at) == item_at(before, at + 1) }
}

proof fn header_is_ignored(before: [u8], after: [u8], count: Size) {
  require is_laid_out(before, count), after.size == before.size
  require after[header_size..] == before[header_size..]
  claim is_laid_out(after, count) and first_items(after, count) == first_items(before, count)

  prove every at in 0..count { has_slot(after, at, before, at, 0) }
}

// A new slot, with its entry just below the others, leaves those as they were.
proof fn entry_is_added(before: [u8], after: [u8], count: Size) {
  spec end = end_of(before, count)

  require is_laid_out(before, count), after.size == before.size, after[end..] == before[end..]
  require every at in 0..count { has_slot(after, at, before, at, 0) }
  require header_size + (count + 1) * slot_size
    <= key_of(after, count)
    <= value_of(after, count)
    <= end

  claim is_laid_out(after, count + 1) and end_of(after, count) == end
  claim first_items(after, count + 1) == first_items(before, count) + [item_at(after, count)]

  prove every at in 0..count { item_at(after, at) == item_at(before, at) }
}
