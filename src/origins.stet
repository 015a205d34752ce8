// Turns the counts of drifters into a map of likely origins.
import ./binomial { StepCount }
import ./chart { Point }
import ./finds { Find, Name }
import ./ocean
import ./tally { Tally }

// All that a map shows. It has a name if it's a find's.
pub data Origins { name: Name?, title: Text, found: Point, tally: Tally }

// The map of where the drifters are, this many steps before they were found.
pub fn Origins.of_drifters(found: Point, age: StepCount, drifters: [Point]) -> Origins {
  title = "Where the debris found at {place(found)} was {duration(age)} earlier"
  Origins { name: none, title, found, tally: Tally.of(drifters) }
}

pub fn Origins.of_find(find: Find, counted: Tally) -> Origins {
  ages = if find.youngest == find.oldest {
    duration(find.oldest)
  } else {
    "{days(find.youngest)} to {days(find.oldest)} days"
  }

  debris = "the debris found at {place(find.found)} on day {days(find.step)}"
  title = "{find.name}: where {debris} was {ages} earlier"
  Origins { name: find.name, title, found: find.found, tally: counted }
}

fn place(point: Point) -> Text { "{point.x} km east, {point.y} km north" }
fn days(steps: StepCount) -> F64 { F64(steps * ocean.step_seconds) / 86_400.0 }

fn duration(steps: StepCount) -> Text {
  if days(steps) == 1.0 { "1 day" } else { "{days(steps)} days" }
}

// The number of drifters in each tile of the chart, row by row from the southwest.
pub type Tiles {
  pub readonly width_km: TileSide,
  pub readonly height_km: TileSide,
  pub readonly counts: List<Int>,
}

// Each of these divides both sides of the chart, and is a whole number of a tally's squares.
pub type TileSide = Int where it is 20 | 40 | 80

pub fn Tiles.new(width_km: TileSide, height_km: TileSide, counted: Tally) -> Tiles {
  // Every count is in a tile, and only one.
  claim result.counts.sum() == counted.counts.sum()

  var counts = List.filled((chart.width_km / width_km) * (chart.height_km / height_km), 0)
  for square, count in counted.counts {
    counts[tile_of(tally.southwest_corner(square), width_km, height_km)] += count
  }

  Tiles { width_km, height_km, counts }
}

fn tile_of(point: Point, width_km: TileSide, height_km: TileSide) -> Int {
  x = point.x.to_int(0, chart.width_km - 1) else panic("the point is on the chart")
  y = point.y.to_int(0, chart.height_km - 1) else panic("the point is on the chart")
  y / height_km * (chart.width_km / width_km) + x / width_km
}

fn Tiles.columns(self) -> Int { chart.width_km / @width_km }

pub fn Tiles.center(self, tile: Int) -> Point {
  Point {
    x: F64(tile % @columns() * @width_km + @width_km / 2),
    y: F64(tile / @columns() * @height_km + @height_km / 2),
  }
}

// A share isn't a chance, since further drifters may end where none of the traced ones did.
pub const legend_caption = "Share of drifters within"

// Together with the bands above it, a band has at least this share of the counts.
pub table Band | percent: Int | symbol: Str {
  likeliest    | 50           | "@"
  likely       | 80           | "o"
  possible     | 95           | ":"
  unlikely     | 100          | "."
}

// Returns each tile's band, or none if it's empty. Tiles with equal counts share a band.
pub fn Tiles.bands(self) -> List<Band?> {
  total = @counts.sum()
  var band_of_count = Map<Int, Band>(), in_fuller_tiles = 0
  for count in reverse @counts.sorted() {
    band = Band.all.first_where(each => in_fuller_tiles * 100 < each.percent * total) else break
    _ = band_of_count.get_or_insert(count, band)
    in_fuller_tiles += count
  }

  @counts.map(count => band_of_count.get(count))
}

fn drawing(found: Point, counted: Tally) -> Text {
  tiles = Tiles(20, 40, counted)  // A character is about twice as tall as it's wide.
  bands = tiles.bands()
  border = "+{"-".repeat(tiles.columns())}+\n"
  var text = copy border
  for row in reverse 0..bands.size / tiles.columns() {
    text.add("|")
    for tile in row * tiles.columns()..(row + 1) * tiles.columns() {
      if tile == tile_of(found, tiles.width_km, tiles.height_km) {
        text.add("X")
      } else if bands[tile] is some(band) {
        text.add(band.symbol)
      } else {
        text.add(if chart.is_sea(tiles.center(tile)) { " " } else { "#" })
      }
    }

    text.add("|\n")
  }

  text + border
}

fn likeliest_squares(counted: Tally) -> Text {
  tiles = Tiles(80, 80, counted)
  ranked = List.filled_by(tiles.counts.size, tile => tile).sorted_by(tile => -tiles.counts[tile])
  var text = "The likeliest 80 km squares:\n"
  for tile in ranked.first_items(5) {
    if tiles.counts[tile] == 0 { break }
    percent = 100.0 * F64(tiles.counts[tile]) / F64(tiles.counts.sum())
    text.add("{percent.to_fixed(1).pad_start(7)}%  around {place(tiles.center(tile))}\n")
  }

  text
}

// Returns the map as text for a terminal.
pub fn report(map: Origins) -> Text {
  key = Band.all.map(band => "{band.symbol} {band.percent}%").join("  ")
  legend = "X found  # land  {legend_caption}: {key}"
  "{map.title}\n{drawing(map.found, map.tally)}{legend}\n\n{likeliest_squares(map.tally)}"
}

// Returns the maps in order, with an empty line between them.
pub fn reports(maps: [Origins]) -> Text { maps.map(map => report(map)).join("\n") }
