// The current model: a wind-driven layer of shallow water on a rotating planet.
//
// Friction makes it unstable in reverse, which is why earlier states have to be recomputed. A step
// depends on nothing but the state before it, so a recomputed state is the same, bit for bit.
//
// The grid is staggered (Arakawa's C grid). A cell has its height at its center, its eastward
// speed on its west side, its northward speed on its south side, and its spin at its southwest
// corner. A ring of land cells surrounds the chart, so every sea cell has neighbors.
import bytes { Bytes }
import math { tau }
import random
import ./binomial { Step }
import ./chart { Point }

pub const step_seconds = 6 * 3600

// To stay stable, smaller cells need shorter substeps, and the viscosity (m²/s) has to exceed half
// the substep's seconds times the square of the top speed. The wind drives up to 0.8 m/s.
pub table Grid | cell_km: Int | substeps: Int | viscosity: F64 {
  coarse       | 60           | 6             | 3000.0
  medium       | 15           | 24            | 400.0
  fine         | 10           | 48            | 300.0
}

const depth = 500.0             // of the moving layer, in m
const reduced_gravity = 0.02    // m/s²
const middle_coriolis = 7.0e-5  // 1/s
const coriolis_per_km = 2.0e-8
const drag = 2.0e-8            // 1/s
const peak_wind_push = 8.0e-8  // m/s²
const steps_per_wind_cycle = 360

fn Grid.columns(self) -> Int { chart.width_km / @cell_km + 2 }
fn Grid.rows(self) -> Int { chart.height_km / @cell_km + 2 }
fn Grid.cells(self) -> Int { @columns() * @rows() }

// Returns the place that's these fractions of a cell east and north of a cell's southwest corner.
fn Grid.place(self, cell: Int, east: F64, north: F64) -> Point {
  Point {
    x: (F64(cell % @columns() - 1) + east) * F64(@cell_km),
    y: (F64(cell / @columns() - 1) + north) * F64(@cell_km),
  }
}

// The state of the sea at the start of a time step.
pub type Ocean { pub readonly grid: Grid, pub readonly step: Step, water: Water }
  where water.height.size == grid.cells()

pub Ocean is Bytes

// Speeds are in m/s. The height is the layer's extra thickness, in m.
data Water { east: List<F64>, north: List<F64>, height: List<F64> }
  where east.size == height.size and north.size == height.size

// What a grid's calculation needs of the chart. Each list has a 1 where water can flow, or else
// a 0.
pub type Model { pub readonly grid: Grid, west_sides: List<F64>, south_sides: List<F64> }
  where west_sides.size == grid.cells() and south_sides.size == grid.cells()

pub fn Model.new(grid: Grid) -> Model {
  Model {
    grid,
    west_sides: List.filled_by(grid.cells(), cell => opening(grid, cell, -0.5, 0.5)),
    south_sides: List.filled_by(grid.cells(), cell => opening(grid, cell, 0.5, -0.5)),
  }
}

// Returns 1 if there's sea at both the center of the cell and that of a neighbor.
fn opening(grid: Grid, cell: Int, east: F64, north: F64) -> F64 {
  is_open = chart.is_sea(grid.place(cell, 0.5, 0.5)) and chart.is_sea(grid.place(cell, east, north))
  if is_open { 1.0 } else { 0.0 }
}

// A round current, which turns clockwise if its strength (m²/s) is positive.
data Eddy { center: Point, radius_km: F64, strength: F64 }

fn random_eddy(edit rng: random.Rng) -> Eddy {
  center = Point { x: rng.float() * F64(chart.width_km), y: rng.float() * F64(chart.height_km) }
  Eddy { center, radius_km: 70.0 + 60.0 * rng.float(), strength: 60_000.0 * (rng.float() - 0.5) }
}

// The starting currents follow the contours of this function: two great gyres and some eddies,
// which all fade toward the shore.
fn stream_function(eddies: [Eddy], point: Point) -> F64 {
  westness = 1.0 - point.x / F64(chart.width_km)
  var total = 40_000.0 * westness * (tau * point.y / F64(chart.height_km)).sin()
  for eddy in eddies {
    x = (point.x - eddy.center.x) / eddy.radius_km
    y = (point.y - eddy.center.y) / eddy.radius_km
    total += eddy.strength * (-x * x - y * y).exp()
  }

  offshore = max(chart.distance_offshore(point), 0.0) / 90.0
  total * (1.0 - (-offshore * offshore).exp())
}

// Makes the state at step 0. The seed places its eddies.
pub fn Model.start(self, seed: u64) -> Ocean {
  claim result.step == 0 and result.grid == @grid

  var rng = random.new(seed)
  eddies = List.filled_by(36, _ => random_eddy(edit rng))
  meters = 1000.0 * F64(@grid.cell_km)
  var east = List<F64>(), north = List<F64>(), height = List<F64>()
  for cell in 0..@grid.cells() {
    southwest = stream_function(eddies, @grid.place(cell, 0.0, 0.0))
    northwest = stream_function(eddies, @grid.place(cell, 0.0, 1.0))
    southeast = stream_function(eddies, @grid.place(cell, 1.0, 0.0))
    center = @grid.place(cell, 0.5, 0.5)
    east.push(@west_sides[cell] * (southwest - northwest) / meters)
    north.push(@south_sides[cell] * (southeast - southwest) / meters)
    height.push(coriolis(center.y) * stream_function(eddies, center) / reduced_gravity)
  }

  Ocean { grid: @grid, step: 0, water: Water { east, north, height } }
}

fn coriolis(y: F64) -> F64 {
  middle_coriolis + coriolis_per_km * (y - F64(chart.height_km / 2))
}

// Westerlies blow across the middle of the chart and easterlies along its edges. The belts swing
// north and south over time.
fn wind_push(step: Step, y: F64) -> F64 {
  swing = 0.1 * (tau * F64(step % steps_per_wind_cycle) / F64(steps_per_wind_cycle)).sin()
  -peak_wind_push * (tau * (y / F64(chart.height_km) - swing)).cos()
}

// The state that one unbroken run from the start has at this step, or none if that run would panic.
pub spec fn Model.state_at(self, seed: u64, step: Step) -> Ocean? {
  if step == 0 { @try_start(seed) } else { @try_step(try @state_at(seed, step - 1)) }
}

// A recursive spec can only call code that may panic through a function with an optional result.
fn Model.try_start(self, seed: u64) -> Ocean? { @start(seed) }
fn Model.try_step(self, state: Ocean) -> Ocean? { @state_after(state) }

// Runs the model forward until it's at the start of the target step.
pub fn Ocean.advance_to(edit self, model: Model, target: Step) {
  require model.grid == @grid and @step <= target
  claim @step == target and @grid == old @grid
  claim @is_stable()
  claim Model.state_after.calls.size == target - old @step

  // Where a stretch begins and ends changes no bit of the water.
  claim every seed: u64 {
    if identical(some(old self), model.state_at(seed, old @step)) {
      identical(some(self), model.state_at(seed, target))
    }
  }

  while @step < target { self = model.state_after(self) }

  // Drifters would just stand still in such a sea, and give a wrong map.
  if not @is_stable() { panic("the model has become unstable") }
}

// The scheme can't follow a current that crosses a whole cell in one substep. That's some twenty
// times as fast as the wind drives the sea.
pub fn Ocean.is_stable(self) -> Bool {
  limit = 1000.0 * F64(@grid.cell_km) / @grid.substep_seconds()
  @water.height.sum().is_finite()
    and @water.east.all(speed => speed.abs() < limit)
    and @water.north.all(speed => speed.abs() < limit)
}

// Calculates one time step. Even its scratch space is new, so that nothing carries over from the
// earlier steps of a stretch.
fn Model.state_after(self, take state: Ocean) -> Ocean {
  claim result.step == state.step + 1 and result.grid == @grid

  step = state.step
  winds =
    List.filled_by(@grid.rows(), row => wind_push(step, (F64(row) - 0.5) * F64(@grid.cell_km)))
  var water = take state.water
  var spin = List.filled(@grid.cells(), 0.0), head = List.filled(@grid.cells(), 0.0)
  for _ in 0..@grid.substeps {
    settle_heights(@grid, edit water, edit spin, edit head)
    push_currents(self, winds, spin, head, edit water)
  }

  Ocean { grid: @grid, step: step + 1, water }
}

fn Grid.substep_seconds(self) -> F64 { F64(step_seconds) / F64(@substeps) }

// Moves water between cells, and works out what drives the currents: the spin (vorticity), and the
// head, which is the pressure plus the energy of motion, less the viscous stress.
fn settle_heights(grid: Grid, edit water: Water, edit spin: [F64], edit head: [F64]) {
  up = grid.columns()
  per_meter = 0.001 / F64(grid.cell_km)
  rise = depth * grid.substep_seconds()
  for cell in up..grid.cells() - up {
    (west, east) = (water.east[cell], water.east[cell + 1])
    (south, north) = (water.north[cell], water.north[cell + up])
    outflow = (east - west + north - south) * per_meter
    energy = 0.25 * (west * west + east * east + south * south + north * north)
    water.height[cell] -= rise * outflow
    head[cell] = reduced_gravity * water.height[cell] + energy - grid.viscosity * outflow
  }

  for cell in up..grid.cells() {
    shear = water.north[cell] - water.north[cell - 1] - water.east[cell] + water.east[cell - up]
    spin[cell] = shear * per_meter
  }
}

// The northward speeds are updated from the new eastward ones, which keeps the rotation stable.
fn push_currents(model: Model, winds: [F64], spin: [F64], head: [F64], edit water: Water) {
  grid = model.grid
  up = grid.columns()
  per_meter = 0.001 / F64(grid.cell_km)
  seconds = grid.substep_seconds()
  for row in 1..grid.rows() - 1 {
    turn_south = coriolis(F64((row - 1) * grid.cell_km))
    turn_north = coriolis(F64(row * grid.cell_km))
    for cell in row * up + 1..(row + 1) * up - 1 {
      turning = (turn_south + spin[cell]) * (water.north[cell - 1] + water.north[cell])
        + (turn_north + spin[cell + up]) * (water.north[cell + up - 1] + water.north[cell + up])
      slope = head[cell] - head[cell - 1] + grid.viscosity * (spin[cell + up] - spin[cell])
      push = 0.25 * turning - slope * per_meter + winds[row] - drag * water.east[cell]
      water.east[cell] += model.west_sides[cell] * seconds * push
    }
  }

  for row in 1..grid.rows() - 1 {
    turn = coriolis(F64((row - 1) * grid.cell_km))
    for cell in row * up + 1..(row + 1) * up - 1 {
      turning = (turn + spin[cell]) * (water.east[cell - up] + water.east[cell])
        + (turn + spin[cell + 1]) * (water.east[cell - up + 1] + water.east[cell + 1])
      slope = head[cell] - head[cell - up] - grid.viscosity * (spin[cell + 1] - spin[cell])
      push = -0.25 * turning - slope * per_meter - drag * water.north[cell]
      water.north[cell] += model.south_sides[cell] * seconds * push
    }
  }
}

// A speed in m/s.
pub data Current { east: F64, north: F64 }

// Returns the current at a place on the chart.
pub fn Ocean.current_at(self, point: Point) -> Current {
  x = point.x / F64(@grid.cell_km) + 1.0
  y = point.y / F64(@grid.cell_km) + 1.0
  Current {
    east: interpolate(@water.east, @grid.columns(), x, y - 0.5),
    north: interpolate(@water.north, @grid.columns(), x - 0.5, y),
  }
}

fn interpolate(values: [F64], columns: Int, x: F64, y: F64) -> F64 {
  // A point that rounds to the chart's north or east edge has to belong to the cell before it.
  column = (x.ceil() - 1.0).to_int() else panic("the point is on the chart")
  row = (y.ceil() - 1.0).to_int() else panic("the point is on the chart")
  cell = row * columns + column
  (across, along) = (x - F64(column), y - F64(row))
  lower = values[cell] + across * (values[cell + 1] - values[cell])
  upper = values[cell + columns] + across * (values[cell + columns + 1] - values[cell + columns])
  lower + along * (upper - lower)
}
