// The cheapest cost of each length, for one slot, two slots and so on, found by trying every place
// for the first snapshot.
fn cheapest_by_search(longest: Int, most_slots: Int) -> List<List<Int>> {
  var rows: List<List<Int>> = [List.filled_by(longest + 1, length => length * (length - 1) / 2)]
  for slots in 2..=most_slots {
    var row: List<Int> = [0, 0]
    for length in 2..=longest {
      var best = Int.max_value()
      for first in 1..length {
        best = min(best, first + rows[slots - 2][length - first] + row[first])
      }

      row.push(best)
    }

    rows.push(row)
  }

  rows
}

test "the formula gives the least cost that a search finds, and the stride achieves it" {
  cheapest = cheapest_by_search(150, 9)
  for slots in 1..=9 {
    for length in 0..=150 {
      expect forward_steps(length, slots) == cheapest[slots - 1][length]
    }
  }

  for slots in 2..=9 {
    for length in 2..=150 {
      first = stride(length, slots)
      cost = first + cheapest[slots - 2][length - first] + cheapest[slots - 1][first]
      expect cost == cheapest[slots - 1][length]
    }
  }
}

test "at any size, a stride splits a stretch at no extra cost" (
  length: StepCount,
  slots: SlotCount,
) {
  if length < 2 or slots < 2 { return }
  first = stride(length, slots)
  expect forward_steps(length, slots)
    == first + forward_steps(length - first, slots - 1) + forward_steps(first, slots)
}

test "at any size, no other split is cheaper" (length: StepCount, slots: SlotCount, other: Step) {
  if length < 2 or slots < 2 { return }
  best = stride(length, slots)
  for first in [best - 1, best + 1, other % length].filter(first => 0 < first < length) {
    expect forward_steps(length, slots)
      <= first + forward_steps(length - first, slots - 1) + forward_steps(first, slots)
  }
}

test "at any size, a stride splits a stretch that stops early at no extra cost" (
  ends: (StepCount, StepCount),
  slots: SlotCount,
) {
  (first, length) = (min(ends.0, ends.1), max(ends.0, ends.1))
  if first == length or slots < 2 { return }
  split = stride_down_to(first, length, slots)
  expect forward_steps_down_to(first, length, slots)
    == split + forward_steps(length - split, slots - 1) + forward_steps_down_to(first, split, slots)
}

// This is the case of `first == 0` that `forward_steps_down_to` leaves out of its claim.
test "at any size, one slot fewer is never cheaper" (length: Step, slots: SlotCount) {
  if slots >= 2 {
    expect forward_steps(length, slots) <= forward_steps(length, slots - 1)
  }
}

test forward_steps_down_to {
  7, 10, 1                    => 24
  9, 10, 3                    => 9
  10, 10, 3                   => 0
  1, max_steps, 2             => 29_813_239_704_560
  max_steps - 1, max_steps, 1 => 999_999_999
}

test forward_steps {
  10, 3                      => 15  // This is the example in Griewank and Walther's paper.
  1000, 1000                 => 999
  max_steps, 1               => 499_999_999_500_000_000
  max_steps, Int.max_value() => 999_999_999
}
