// The claims about a batch's steps are written in terms of these definitions.

part of steps

// The keys and values that a map ought to have.
pub type Entries = SpecMap<List<u8>, List<u8>>

// What a plain map would have, once it had done these steps one at a time.
pub spec fn entries_after(entries: Entries, steps: [BatchStep]) -> Entries {
  last = steps.last() else return entries
  earlier = entries_after(entries, steps[..steps.size - 1])
  if last.value is some(value) {
    earlier.with_entry(last.key, value)
  } else {
    earlier.without(last.key)
  }
}

// The value that a step's key would have just before it.
pub spec fn value_before(entries: Entries, steps: [BatchStep], position: Int) -> List<u8>? {
  entries_after(entries, steps[..position]).get(steps[position].key)
}

pub spec fn BatchStep.fits(self, limit: Int) -> Bool {
  if @value is some(value) { @key.size + value.size <= limit } else { true }
}

pub spec fn BatchStep.allows(self, value: List<u8>?) -> Bool {
  not (@condition is :if_absent and value is not none)
    and not (@condition is :if_value(wanted) and value != wanted)
}

pub spec fn is_first_too_large(error: StepTooLarge, steps: [BatchStep], limit: Int) -> Bool {
  steps.get(error.position) is some(step)
    and step.value is some(value)
    and error.size == step.key.size + value.size > error.limit == limit
    and every at in 0..error.position { steps[at].fits(limit) }
}

pub spec fn is_first_unmet(error: ConditionUnmet, steps: [BatchStep], entries: Entries) -> Bool {
  0 <= error.position < steps.size
    and error.found == value_before(entries, steps, error.position)
    and not steps[error.position].allows(error.found)
    and every at in 0..error.position { steps[at].allows(value_before(entries, steps, at)) }
}

// Every step's condition is met, and these are the values that their keys had.
pub spec fn are_previous(previous: [List<u8>?], steps: [BatchStep], entries: Entries) -> Bool {
  previous.size == steps.size and every at, step in steps {
    previous[at] == value_before(entries, steps, at) and step.allows(previous[at])
  }
}

pub spec fn has_found(found: Found, steps: [BatchStep], entries: Entries) -> Bool {
  every step in steps { found.get(step.key) == entries.get(step.key) }
}

// These values have taken the place of the earlier ones, and other keys are as they were.
pub spec fn overlay(values: Map<[u8], [u8]?>, entries: Entries, later: Entries) -> Bool {
  every key: List<u8> {
    if values.get(key) is some(value) {
      later.get(key) == value
    } else {
      later.get(key) == entries.get(key)
    }
  }
}

pub spec fn Outcome.comes_of(self, steps: [BatchStep], entries: Entries) -> Bool {
  are_previous(@previous, steps, entries)
    and overlay(@values, entries, entries_after(entries, steps))
    and entries_after(entries, steps).size() == entries.size() + @gain
}

// Each key and value is that of a step.
pub spec fn Outcome.is_drawn_from(self, steps: [BatchStep]) -> Bool {
  every key, value in @values {
    any step in steps { step.key == key and step.value == value }
  }
}
