// Counts drifters by the square of the chart that they're in. Every map is drawn from such counts.
import bytes { Bytes }
import ./chart { Point }

pub const square_km = 20
const columns = chart.width_km / square_km
const squares = columns * (chart.height_km / square_km)

// The count for each square, row by row from the southwest.
pub type Tally { pub readonly counts: List<Int> }
  claim @counts.size == squares

pub Tally is Bytes

// A list is saved at the width of its largest number. Ending it with the largest that there is
// keeps a trace file the same size, however many ages have been counted.
pub Tally is StandIn {
  fn stand_in(self) -> List<Int> { @counts + [Int.max_value()] }

  fn from_stand_in(take counts: List<Int>) -> Tally? {
    if counts.size != squares + 1 { return none }
    counts.truncate(squares)
    Tally { counts }
  }
}

pub fn Tally.new() -> Tally {
  claim result.counts.all(count => count == 0) and result.counts.sum() == 0

  Tally { counts: List.filled(squares, 0) }
}

pub fn Tally.of(drifters: [Point]) -> Tally {
  claim result.counts.sum() == drifters.size

  var tally = Tally()
  tally.add(drifters)
  tally
}

pub fn Tally.add(edit self, drifters: [Point]) {
  // Every drifter is counted in the square that it's in, and only once.
  claim @counts.sum() == (old @counts).sum() + drifters.size
  claim every square, count in @counts {
    count == (old @counts)[square] + drifters.count(drifter => try_square(drifter) == square)
  }

  for drifter in drifters { @counts[square_of(drifter)] += 1 }
}

fn square_of(point: Point) -> Int {
  x = point.x.to_int(0, chart.width_km - 1) else panic("the point is on the chart")
  y = point.y.to_int(0, chart.height_km - 1) else panic("the point is on the chart")
  y / square_km * columns + x / square_km
}

// A claim's closure can only call code that may panic through a function with an optional result.
fn try_square(point: Point) -> Int? { square_of(point) }

pub fn southwest_corner(square: Int) -> Point {
  Point { x: F64(square % columns * square_km), y: F64(square / columns * square_km) }
}

test "each drifter is added to the square that it's in" (east: u16, north: u16) {
  place = Point { x: F64(east % 14_400) / 10.0, y: F64(north % 9600) / 10.0 }
  var tally = Tally.of([place])
  tally.add([place, place])
  corner = southwest_corner(tally.counts.find(3) else panic("one square has all three"))
  expect corner.x <= place.x < corner.x + 20.0 and corner.y <= place.y < corner.y + 20.0
  expect tally.counts.sum() == 3
}

test "a tally is saved at one size, and reads back, up to the most that can be counted" {
  count = each(1, 256, 65_536, 10_000_000 * 1_000_000_000)
  tally = Tally { counts: List.filled_by(squares, square => if square == 7 { count } else { 0 }) }
  expect bytes.encode(tally).size == bytes.encode(Tally()).size
  expect bytes.try_decode<Tally>(bytes.encode(tally)) == tally
}
