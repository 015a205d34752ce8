// The geography: an invented sea in a rectangle, with headlands and islands.

pub const width_km = 1440
pub const height_km = 960

// A place, in kilometers east and north of the southwest corner.
pub data Point { x: F64, y: F64 }

// An ellipse of land. Those that overlap the edge of the chart are headlands.
pub data Land { center: Point, radius_x: F64, radius_y: F64 }

pub const lands: List<Land> = [
  Land { center: Point { x: -30.0, y: 60.0 }, radius_x: 230.0, radius_y: 200.0 },
  Land { center: Point { x: -20.0, y: 930.0 }, radius_x: 150.0, radius_y: 260.0 },
  Land { center: Point { x: 170.0, y: 990.0 }, radius_x: 240.0, radius_y: 110.0 },
  Land { center: Point { x: 1480.0, y: 830.0 }, radius_x: 170.0, radius_y: 240.0 },
  Land { center: Point { x: 1290.0, y: -30.0 }, radius_x: 280.0, radius_y: 130.0 },
  Land { center: Point { x: 560.0, y: 690.0 }, radius_x: 75.0, radius_y: 50.0 },
  Land { center: Point { x: 940.0, y: 300.0 }, radius_x: 55.0, radius_y: 80.0 },
]

// This is below 1 inside the ellipse, and above 1 outside it.
fn Land.squared_radii_to(self, point: Point) -> F64 {
  x = (point.x - @center.x) / @radius_x
  y = (point.y - @center.y) / @radius_y
  x * x + y * y
}

fn distance_to_edge(point: Point) -> F64 {
  min(min(point.x, F64(width_km) - point.x), min(point.y, F64(height_km) - point.y))
}

pub fn is_sea(point: Point) -> Bool {
  0.0 < point.x < F64(width_km)
    and 0.0 < point.y < F64(height_km)
    and lands.all(land => land.squared_radii_to(point) > 1.0)
}

// Returns roughly how many kilometers a point is from the shore. It's negative on land.
pub fn distance_offshore(point: Point) -> F64 {
  var nearest = distance_to_edge(point)
  for land in lands {
    radius = min(land.radius_x, land.radius_y)
    nearest = min(nearest, (land.squared_radii_to(point).sqrt() - 1.0) * radius)
  }

  nearest
}

expect is_sea(Point { x: 720.0, y: 480.0 })
expect not is_sea(Point { x: 560.0, y: 690.0 })
expect not is_sea(Point { x: 1440.0, y: 480.0 })
expect distance_offshore(Point { x: 720.0, y: 10.0 }) == 10.0
expect distance_offshore(Point { x: 560.0, y: 690.0 }) == -50.0
