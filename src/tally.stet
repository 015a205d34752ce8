// Counts drifters by the tile of the chart that they're in. Every map is drawn from such counts.
import bytes { Bytes }
import ./chart { Point }
import ./tiling { Tiling }

// Each tile of any other tiling is a whole number of these.
pub const finest = Tiling { width_km: 20, height_km: 20 }
const tile_count = finest.size()

// The count for each tile of the finest tiling.
pub type Tally { pub readonly counts: List<Int> }
  claim @counts.size == tile_count

pub Tally is Bytes

// A list is saved at the width of its largest number. Ending it with the largest that there is
// keeps a trace file the same size, however many ages have been counted.
pub Tally is StandIn {
  fn stand_in(self) -> List<Int> { @counts + [Int.max_value()] }

  fn from_stand_in(take counts: List<Int>) -> Tally? {
    if counts.size != tile_count + 1 { return none }
    counts.truncate(tile_count)
    Tally { counts }
  }
}

pub fn Tally.new() -> Tally {
  claim result.counts.all(count => count == 0) and result.counts.sum() == 0

  Tally { counts: List.filled(tile_count, 0) }
}

pub fn Tally.of(drifters: [Point]) -> Tally {
  claim result.counts.sum() == drifters.size

  var tally = Tally()
  tally.add(drifters)
  tally
}

pub fn Tally.add(edit self, drifters: [Point]) {
  // Every drifter is counted in the tile that it's in, and only once.
  claim @counts.sum() == (old @counts).sum() + drifters.size
  claim every tile, count in @counts {
    count == (old @counts)[tile] + drifters.count(drifter => try_tile(drifter) == tile)
  }

  for drifter in drifters { @counts[finest.tile_of(drifter)] += 1 }
}

// A claim's closure can only call code that may panic through a function with an optional result.
fn try_tile(point: Point) -> Int? { finest.tile_of(point) }

test "each drifter is added to the tile that it's in" (east: u16, north: u16) {
  place = Point { x: F64(east % 14_400) / 10.0, y: F64(north % 9600) / 10.0 }
  var tally = Tally.of([place])
  tally.add([place, place])
  center = finest.center(tally.counts.find(3) else panic("one tile has all three"))
  expect center.x - 10.0 <= place.x < center.x + 10.0
  expect center.y - 10.0 <= place.y < center.y + 10.0
  expect tally.counts.sum() == 3
}

test "a tally is saved at one size, and reads back, up to the most that can be counted" {
  count = each(1, 256, 65_536, 10_000_000 * 1_000_000_000)
  tally = Tally { counts: List.filled_by(tile_count, tile => if tile == 7 { count } else { 0 }) }
  expect bytes.encode(tally).size == bytes.encode(Tally()).size
  expect bytes.try_decode<Tally>(bytes.encode(tally)) == tally
}
