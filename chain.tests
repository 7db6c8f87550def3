const page_size = 80
const capacity = 60

type Key = u8 where it < 8
type Step = put(Key, u8) | remove(Key)

fn made_up_hash(key: Key) -> u32 { u32(key) << 29 }

// Also checks the shape of the chain.
fn Chain.contents(self) -> Map<u8, List<u8>> {
  var contents = Map<u8, List<u8>>()
  for at, page in @pages {
    expect page.count > 0
    expect at == 0 or @pages[at - 1].used() + page.used() > capacity
    for index in 0..page.count {
      entry = page.entry_at(index)
      expect contents.put(entry.key[0], entry.value) is none
    }
  }

  contents
}

test "a chain behaves like a Map, and can be split and joined again" (steps: List<Step>) {
  var chain = Chain.new(page_size), model = Map<u8, List<u8>>()
  for step in steps {
    match step {
      :put(key, byte) => {
        value = List.filled(byte % 48, byte)
        entry = Entry { hash: made_up_hash(key), key: [key], value }
        expect chain.put(entry) == model.put(key, value)
      }
      :remove(key) => expect chain.remove(made_up_hash(key), [key]) == model.swap_remove(key)
    }

    expect chain.contents() == model
  }

  expect chain.is_separable(1)
    == (model.any((key, _) => key < 4) and model.any((key, _) => key >= 4))
  (low, high) = chain.split(Prefix { bits: 0, depth: 1 })
  expect low.contents().all((key, _) => key < 4) and high.contents().all((key, _) => key >= 4)

  var joined = low
  for page in high.pages { joined.push(page) }
  expect joined.contents() == model
}
