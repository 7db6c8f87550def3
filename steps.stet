// The steps of a batch, and what they do to their keys' values. Nothing here knows about pages.

must only panic explicitly

part terms/steps

// What a step requires of its key, once the batch's earlier steps are done. A key that has an empty
// value isn't absent.
pub type Condition = always | if_absent | if_value(List<u8>)

fn Condition.is_met_by(self, value: List<u8>?) -> Bool {
  match self {
    :always => true
    :if_absent => value is none
    :if_value(wanted) => value == wanted
  }
}

// Puts the value under the key, or removes the key if the value is none.
pub data BatchStep { key: List<u8>, value: List<u8>?, condition: Condition = :always }

pub fn BatchStep.put(
  take key: List<u8>,
  take value: List<u8>,
  take condition: Condition = :always,
) -> BatchStep {
  BatchStep { key, value, condition }
}

pub fn BatchStep.remove(take key: List<u8>, take condition: Condition = :always) -> BatchStep {
  BatchStep { key, value: none, condition }
}

// The step at this `position` had a condition that the value which it `found` didn't meet.
pub data ConditionUnmet { position: Int, found: List<u8>? }

ConditionUnmet is Shown {
  fn text(self) -> Text { "the condition of step {@position} isn't met" }
}

// The step at this `position` puts an entry of `size` bytes, and a page only has room for `limit`.
pub data StepTooLarge { position: Int, size: Int, limit: Int }

StepTooLarge is Shown {
  fn text(self) -> Text {
    "the entry of step {@position} has {@size} bytes, but page_size only allows {@limit}"
  }
}

pub fn check_sizes(steps: [BatchStep], limit: Int) fails StepTooLarge {
  claim fails == any step in steps { not step.fits(limit) }
  claim if fails StepTooLarge(error) { is_first_too_large(error, steps, limit) }

  for position, step in steps {
    value = step.value else continue
    size = step.key.size + value.size
    if size > limit { fail StepTooLarge { position, size, limit } }
  }
}

// The values of the keys that were looked for, and have one.
pub type Found = Map<[u8], List<u8>>

pub data Outcome {
  // For each step, the value that its key had just before it.
  previous: List<List<u8>?> = [],
  // What each of the steps' keys ends up with.
  values: Map<[u8], [u8]?> = Map(),
  // How many more entries there are than before.
  gain: Int = 0,
}

// Does the steps in order, starting from the values that their keys were found to have.
pub fn play(steps: [BatchStep], found: Found) -> Outcome fails ConditionUnmet {
  from steps
  claim every entries: Entries {
    if has_found(found, steps, entries) {
      (if fails ConditionUnmet(error) { is_first_unmet(error, steps, entries) })
        and (fails or result.comes_of(steps, entries))
    }
  }

  claim if succeeds { result.is_drawn_from(steps) }
  claim if succeeds and found.is_empty() { result.gain >= 0 }

  var outcome = Outcome {}
  for position, step in steps {
    invariant every entries: Entries {
      if has_found(found, steps, entries) { outcome.comes_of(steps[..position], entries) }
    }

    invariant outcome.is_drawn_from(steps[..position])
    invariant -position <= outcome.gain <= position
    invariant if found.is_empty() {
      outcome.gain == outcome.values.values().count(value => value is not none)
    }

    previous: List<u8>? = if outcome.values.put(step.key, step.value) is some(latest) {
      latest
    } else {
      found.get(step.key)
    }

    if not step.condition.is_met_by(previous) { fail ConditionUnmet { position, found: previous } }
    outcome.gain += Int(step.value is not none) - Int(previous is not none)
    outcome.previous.push(previous)
  }

  outcome
}
