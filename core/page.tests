data Sample { hash: u32, key: List<u8>, value: List<u8> }
type Step = add(Sample) | remove(u8)

fn Sample.entry(self) -> Entry { Entry { hash: @hash, key: @key, value: @value } }

test "a page behaves like a list of entries" (steps: List<Step>) {
  var page = Page.new(200), model = List<Sample>()
  for step in steps {
    match step {
      :add(sample) => if sample.entry().footprint() <= page.room() {
        page.add(sample.entry())
        model.push(sample)
      }
      :remove(pick) => if not model.is_empty() {
        page.remove_at(Int(pick) % model.size)
        model.remove(Int(pick) % model.size)
      }
    }

    expect page.count == model.size and page.bytes.size == 200
    expect page.used() == model.sum(sample => 12 + sample.key.size + sample.value.size)
    expect page.bytes[slot_offset(page.count)..page.data_start].all(byte => byte == 0)
    for index, sample in model { expect page.entry_at(index) == sample.entry() }
  }
}

test "keys with the same hash are told apart" {
  var page = Page.new(100)
  page.add(Entry { hash: 7, key: "ab", value: "c" })
  page.add(Entry { hash: 7, key: "a", value: "bc" })
  expect page.find(7, "ab") == 0 and page.find(7, "a") == 1
  expect page.find(7, "abc") is none
}

test "an entry can fill a page to its last byte" {
  var page = Page.new(36)
  page.add(Entry { hash: 1, key: "k", value: "val" })
  expect page.room() == 0 and page.entry_at(0).value == "val".bytes
}
