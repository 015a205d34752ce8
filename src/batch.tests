import ./chart { Point }
import ./samples { states_before }

const most_steps = 9
const drifters = 30
const seed: u64 = 5

// Runs a job of STEP steps afresh for each age, and counts where all those drifters end.
fn plain_tally(states: [Ocean], find: Find) -> Tally {
  var places = List<Point>()
  for age in find.youngest..=find.oldest {
    var traced = Trace(find.found, drifters, find.step, seed)
    for state in reverse states[find.step - age..find.step] { traced.consume(state) }
    places.extend(traced.drifters)
  }

  Tally.of(places)
}

type SmallCount = Int where 1 <= it <= most_steps

// They're all at a corner of four tiles, so that any wrong move is likely to change the counts.
fn finds_with(numbers: [[SmallCount; 3]]) -> Finds {
  var finds = List<Find>()
  for index, three in numbers {
    steps = three.sorted()
    found = Point { x: 700.0 + 20.0 * F64(index % 2), y: 480.0 }
    finds.push(Find {
      name: "f{index}",
      found,
      step: steps[2],
      youngest: steps[0],
      oldest: steps[1],
    })
  }

  finds
}

test "each find counts its own job's drifters once at each age, whatever the others are" (
  numbers: [[SmallCount; 3]; 3],
) {
  states = states_before(most_steps, seed)
  finds = finds_with(numbers)
  var batch = Batch(finds, drifters, seed)
  for state in reverse states[first_step(finds)..end_step(finds)] { batch.consume(state) }

  expect batch.tracks.map(track => track.find) == finds
  for track in batch.tracks {
    expect track.tally == plain_tally(states, track.find)
    expect track.tally.counts.sum() == drifters * (track.find.oldest - track.find.youngest + 1)
  }
}

test "the pass runs from the latest find back to the earliest that any may have drifted" {
  finds = finds_with([[1, 2, 6], [1, 1, 9], [1, 5, 7]])
  expect (first_step(finds), end_step(finds)) == (2, 9)
}
