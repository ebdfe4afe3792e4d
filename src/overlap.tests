import random
import ./field { Field }
import ./model

fn writing(offset: Int, digits: Int) -> Step {
  Step { formula: [], destination: Field { offset, digits, scale: 0 }, rounding: :down }
}

test "every layout of four steps in five bytes agrees with the model" {
  var choices = List<Step>()
  for offset in 0..5 {
    for size in 1..=5 - offset { choices.push(writing(offset, 2 * size - 1)) }
  }

  count = choices.size
  for layout in 0..count.pow(4) {
    steps = List.filled_by(4, at => choices[layout / count.pow(at) % count])
    expect find_partly_overwritten(steps) == model.first_partly_overwritten(steps, 5)
  }
}

// A step is tried in front of those so far, and only kept if it's sound, so the layouts grow long.
test "a long layout agrees with the model" (seed: Int) {
  var rng = random.new(seed), steps = List<Step>()
  size = 1 + rng.below(100)
  for _ in 0..60 {
    offset = rng.below(size)
    longest = 1 + rng.below(2 * (size - offset) - 1)
    steps.insert(0, writing(offset, 1 + rng.below(1 + rng.below(longest))))
    expected = model.first_partly_overwritten(steps, size)
    expect find_partly_overwritten(steps) == expected
    if expected is not none { _ = steps.remove(0) }
  }
}
