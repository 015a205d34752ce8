fn run_to(model: Model, seed: u64, step: Step) -> Ocean {
  var ocean = model.start(seed)
  ocean.advance_to(model, step)
  ocean
}

type FewSteps = Int where 0 <= it <= 6

test "stopping on the way changes no bit of the state" (
  seed: u64,
  first: FewSteps,
  more: FewSteps,
) {
  model = Model(:coarse)
  var ocean = run_to(model, seed, first)
  ocean.advance_to(model, first + more)
  expect ocean == run_to(model, seed, first + more)
}

test "each step and each seed has its own currents" {
  model = Model(:coarse)
  expect run_to(model, 1, 3).water != run_to(model, 1, 4).water
  expect run_to(model, 1, 3).water != run_to(model, 2, 3).water
}

test "no water is lost, none flows onto land, and the speeds stay plausible" {
  model = Model(each(Grid.all))
  before = model.start(1)
  after = run_to(model, 1, if model.grid is :coarse { 400 } else { 2 })
  expect (after.water.height.sum() - before.water.height.sum()).abs() < 1.0e-6
  for cell in 0..model.grid.cells() {
    expect after.water.east[cell].abs() < 1.0 and after.water.north[cell].abs() < 1.0
    if not chart.is_sea(model.grid.place(cell, 0.5, 0.5)) {
      expect after.water.east[cell] == 0.0 and after.water.north[cell] == 0.0
      expect after.water.height[cell] == before.water.height[cell]
    }
  }
}

test "a current is read from the right place, up to the corners of the chart" {
  grid = each(Grid.all)

  // These speeds say where they're stored.
  water = Water {
    east: List.filled_by(grid.cells(), cell => grid.place(cell, 0.0, 0.5).y),
    north: List.filled_by(grid.cells(), cell => grid.place(cell, 0.5, 0.0).x),
    height: List.filled(grid.cells(), 0.0),
  }

  point = Point {
    x: each(0.001, 333.0, 1439.9999999999998),
    y: each(0.001, 512.5, 959.9999999999999),
  }

  current = Ocean { grid, step: 0, water }.current_at(point)
  expect (current.east - point.y).abs() < 1.0e-9 and (current.north - point.x).abs() < 1.0e-9
}
