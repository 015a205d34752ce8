// Divides the chart into equal tiles, which are numbered row by row from the southwest.
import ./chart { Point }

// Each of these divides both sides of the chart, and is a multiple of the smallest.
pub type TileSide = Int where it is 20 | 40 | 80

pub data Tiling { width_km: TileSide, height_km: TileSide }

pub fn Tiling.columns(self) -> Int { chart.width_km / @width_km }
pub fn Tiling.rows(self) -> Int { chart.height_km / @height_km }
pub fn Tiling.size(self) -> Int { @columns() * @rows() }

pub fn Tiling.tile_of(self, point: Point) -> Int {
  x = point.x.to_int(0, chart.width_km - 1) else panic("the point is on the chart")
  y = point.y.to_int(0, chart.height_km - 1) else panic("the point is on the chart")
  y / @height_km * @columns() + x / @width_km
}

pub fn Tiling.center(self, tile: Int) -> Point {
  Point {
    x: F64(tile % @columns() * @width_km + @width_km / 2),
    y: F64(tile / @columns() * @height_km + @height_km / 2),
  }
}
