import xxh
import ./ocean
import ./samples { states_before }

fn trace_back(states: [Ocean], found: Point, count: DrifterCount) -> Trace {
  var trace = Trace(found, count, states.size, 1)
  for state in reverse states { trace.consume(state) }
  trace
}

fn distance(a: Point, b: Point) -> F64 { ((a.x - b.x).powi(2) + (a.y - b.y).powi(2)).sqrt() }

test "debris that drifts forward is traced back to where it was dropped" {
  states = states_before(40, start_seed: 1)
  dropped = each(Point { x: 300.0, y: 480.0 }, Point { x: 150.0, y: 400.0 })

  // It floats for ten days, in plain moves of five minutes.
  var debris = dropped
  for state in states {
    for _ in 0..72 {
      current = state.current_at(debris)
      debris = Point { x: debris.x + current.east * 0.3, y: debris.y + current.north * 0.3 }
    }
  }

  trace = trace_back(states, debris, 200)
  middle = Point {
    x: trace.drifters.sum(drifter => drifter.x) / 200.0,
    y: trace.drifters.sum(drifter => drifter.y) / 200.0,
  }

  expect trace.remaining == 0
  expect distance(debris, dropped) > 80.0
  expect distance(middle, dropped) < 5.0
}

test "drifters that start beside the shore spread out, and stay at sea" {
  found =
    each(Point { x: 0.1, y: 480.0 }, Point { x: 720.0, y: 959.9 }, Point { x: 560.0, y: 639.9 })
  trace = trace_back(states_before(10, start_seed: 1), found, 100)
  expect trace.drifters.size == 100
  expect trace.drifters.all(drifter => chart.is_sea(drifter) and drifter != found)
}

// If this fails, earlier builds' folders can't be resumed. Raise the version in src/sealed.stet.
test "the arithmetic is the same at the latest step that a job can have" {
  var trace = Trace(Point { x: 300.0, y: 480.0 }, 10, binomial.max_steps, 0xfedc_ba98_7654_3210)
  trace.consume(ocean.start_moved_to(ocean.Model(:coarse), binomial.max_steps - 1))
  expect xxh.xxh64(bytes.encode(trace)) == 8042470199508888650
}
