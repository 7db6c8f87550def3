// What the tests expect, worked out without the package's code: a plain Map for the entries, and a
// reader for the pages.

import loosepages { BatchStep, ConditionUnmet }

import ./shelf { hash_of }

// Reads a page's keys and values without the package's own reader.
pub fn read_page(bytes: [u8]) -> List<([u8], [u8])> {
  count = Int(bytes.load_le32(16))
  var entries = List<([u8], [u8])>(), end = bytes.size
  for index in 0..count {
    key_start = Int(bytes.load_le32(24 + 12 * index))
    value_start = Int(bytes.load_le32(28 + 12 * index))
    entries.push((bytes[key_start..value_start], bytes[value_start..end]))
    end = key_start
  }

  expect 20 + 12 * count <= end
  entries
}

pub fn footprint(key: [u8], value: [u8]) -> Int { 12 + key.size + value.size }

pub fn bits_of(key: [u8], depth: Int) -> Int { Int(hash_of(key)) / (1 << (32 - depth)) }

// Does the steps one at a time on a plain Map, and returns each key's previous value.
pub fn play_on(edit model: Map<List<u8>, List<u8>>, steps: [BatchStep]) -> List<List<u8>?> {
  var previous = List<List<u8>?>()
  for position, step in steps {
    found = copy model.get(step.key)
    if step.condition is :if_absent and found is not none
        or step.condition is :if_value(wanted) and found != wanted {
      fail ConditionUnmet { position, found }
    }

    if step.value is some(value) {
      model[step.key] = value
    } else {
      _ = model.swap_remove(step.key)
    }

    previous.push(found)
  }

  previous
}
