// The laws about several calls are written in terms of these definitions.

part of proved

// What a plain map would have after an edit, if it refused entries of over `limit` bytes.
spec fn edited(entries: Entries, step: Edit, limit: Int) -> Entries {
  match step {
    :put(key, value) if key.size + value.size <= limit => entries.with_entry(key, value)
    :remove(key) => entries.without(key)
    :batch(steps) if can_do(entries, steps, limit) => batches.entries_after(entries, steps)
    :clear => Entries()
    else => entries
  }
}

// Each step's entry fits, and its condition is met once the steps before it are done.
spec fn can_do(entries: Entries, steps: [BatchStep], limit: Int) -> Bool {
  every at, step in steps {
    step.fits(limit) and step.allows(batches.value_before(entries, steps, at))
  }
}

spec fn entries_after(steps: [Edit], limit: Int) -> Entries {
  last = steps.last() else return Entries()
  edited(entries_after(steps[..steps.size - 1], limit), last, limit)
}
