import sim
import tasks
import xxh
import ./samples { state_at }

type FewSteps = Int where 0 <= it <= 6

test "stopping on the way changes no bit of the state" (
  seed: u64,
  first: FewSteps,
  more: FewSteps,
) {
  var ocean = state_at(first, seed)
  ocean.advance_to(Model(:coarse), first + more)
  expect ocean == state_at(first + more, seed)
}

test "each step and each seed has its own currents" {
  expect state_at(3, start_seed: 1).water != state_at(4, start_seed: 1).water
  expect state_at(3, start_seed: 1).water != state_at(3, start_seed: 2).water
}

test "no water is lost, none flows onto land, and the speeds stay plausible" {
  model = Model(each(Grid.all))
  before = model.start(1)
  after = state_at(if model.grid is :coarse { 400 } else { 2 }, start_seed: 1, grid: model.grid)
  expect (after.water.height.sum() - before.water.height.sum()).abs() < 1.0e-6
  for cell in 0..model.grid.cells() {
    expect after.water.east[cell].abs() < 1.0 and after.water.north[cell].abs() < 1.0
    if not chart.is_sea(model.grid.place(cell, 0.5, 0.5)) {
      expect after.water.east[cell] == 0.0 and after.water.north[cell] == 0.0
      expect after.water.height[cell] == before.water.height[cell]
    }
  }
}

// Takes a step from a start with one cell's eastward speed replaced, or returns none at a panic.
fn step_after_gust(speed: F64) -> Ocean? {
  tasks.isolated(() => {
    model = Model(:coarse)
    var ocean = model.start(1)
    ocean.water.east[9 * 26 + 13] = speed
    ocean.advance_to(model, 1)
    ocean
  }) catch _ {
    none
  }
}

test "a model that blows up stops the run" {
  sim.allow_panics(1)
  expect step_after_gust(0.5) is not none
  expect step_after_gust(each(1.0e100, F64.infinity(), 0.0 / 0.0)) is none
}

// From about 60 to 25,000 m/s, a gust leaves finite heights, with speeds that are absurd or NaN.
test "a state isn't handed on while it's blowing up" {
  sim.allow_panics(40)
  for power in 0..40 {
    ocean = step_after_gust(1.5.powi(power)) else continue
    expect (ocean.water.east + ocean.water.north).all(speed => speed.abs() < 25.0)
  }
}

test "one bad value in any field makes a state unstable" {
  var ocean = Model(each(Grid.all)).start(1)
  expect ocean.is_stable()
  match each("east", "north", "height") {
    "east" => ocean.water.east[400] = each(-25.0, 25.0, 0.0 / 0.0)
    "north" => ocean.water.north[400] = each(-25.0, 25.0, 0.0 / 0.0)
    else => ocean.water.height[400] = each(F64.infinity(), 0.0 / 0.0)
  }

  expect not ocean.is_stable()
}

test "a current is read from the right place, up to the corners of the chart" {
  grid = each(Grid.all)

  // These speeds say where they're stored.
  water = Water {
    east: List.filled_by(grid.cells(), cell => grid.place(cell, 0.0, 0.5).y),
    north: List.filled_by(grid.cells(), cell => grid.place(cell, 0.5, 0.0).x),
    height: List.filled(grid.cells(), 0.0),
  }

  point = Point {
    x: each(0.001, 333.0, 1439.9999999999998),
    y: each(0.001, 512.5, 959.9999999999999),
  }

  current = Ocean { grid, step: 0, water }.current_at(point)
  expect (current.east - point.y).abs() < 1.0e-9 and (current.north - point.x).abs() < 1.0e-9
}

// Stands in for a state that would take too long to reach.
pub fn start_moved_to(model: Model, step: Step) -> Ocean {
  Ocean { ..model.start(0xfedc_ba98_7654_3210), step }
}

// A hash of every bit of the state, two steps on from this one.
fn fingerprint(grid: Grid, step: Step) -> u64 {
  model = Model(grid)
  var ocean = start_moved_to(model, step)
  ocean.advance_to(model, step + 2)
  xxh.xxh64(bytes.encode(ocean))
}

// If this fails, earlier builds' folders can't be resumed. Raise the version in src/sealed.stet.
test fingerprint {
  :coarse, 0           => 9853534084086316527
  :coarse, 359         => 13046777099516050706
  :coarse, 999_999_998 => 9541018029310211160
  :medium, 0           => 16831213180709018468
  :fine, 0             => 15955112730545739762
}
