// Turns the counts of drifters into a map of likely origins.
import ./binomial { StepCount }
import ./chart { Point }
import ./finds { Find, Name }
import ./ocean
import ./tally { Tally }
import ./tiling { Tiling }

// A report draws a character for each of these, since one is about twice as tall as it's wide.
const characters = Tiling { width_km: 20, height_km: 40 }

// It then lists the likeliest of these.
const squares = Tiling { width_km: 80, height_km: 80 }

// All that a map shows. It has a name if it's a find's.
pub data Origins { name: Name?, title: Title, found: Point, tally: Tally }

// A picture may break a title between its two halves.
pub data Title { place: Text, time: Text }

pub fn Title.line(self) -> Text { "{@place} {@time}" }

// The map of where the drifters are, this many steps before they were found.
pub fn Origins.of_drifters(found: Point, age: StepCount, drifters: [Point]) -> Origins {
  title = Title {
    place: "Where the debris found at {place(found)}",
    time: "was {duration(age)} earlier",
  }

  Origins { name: none, title, found, tally: Tally.of(drifters) }
}

pub fn Origins.of_find(find: Find, counted: Tally) -> Origins {
  ages = if find.youngest == find.oldest {
    duration(find.oldest)
  } else {
    "{days(find.youngest)} to {days(find.oldest)} days"
  }

  title = Title {
    place: "{find.name}: where the debris found at {place(find.found)}",
    time: "on day {days(find.step)} was {ages} earlier",
  }

  Origins { name: find.name, title, found: find.found, tally: counted }
}

fn place(point: Point) -> Text { "{point.x} km east, {point.y} km north" }
fn days(steps: StepCount) -> F64 { F64(steps * ocean.step_seconds) / 86_400.0 }

fn duration(steps: StepCount) -> Text {
  if days(steps) == 1.0 { "1 day" } else { "{days(steps)} days" }
}

// The number of drifters in each tile of a tiling.
pub type Tiles { pub readonly tiling: Tiling, pub readonly counts: List<Int> }

pub fn Tiles.new(tiling: Tiling, counted: Tally) -> Tiles {
  // Every count is in a tile, and only one.
  claim result.counts.sum() == counted.counts.sum()

  var counts = List.filled(tiling.size(), 0)
  for tile, count in counted.counts { counts[tiling.tile_of(tally.finest.center(tile))] += count }

  Tiles { tiling, counts }
}

// A share isn't a chance, since further drifters may end where none of the traced ones did.
pub const legend_caption = "Share of drifters within"

// Together with the bands above it, a band has at least this share of the counts.
pub table Band | percent: Int | symbol: Str {
  likeliest    | 50           | "@"
  likely       | 80           | "o"
  possible     | 95           | ":"
  unlikely     | 100          | "."
}

// Returns each tile's band, or none if it's empty. Tiles with equal counts share a band.
pub fn Tiles.bands(self) -> List<Band?> {
  total = @counts.sum()
  var band_of_count = Map<Int, Band>(), in_fuller_tiles = 0
  for count in reverse @counts.sorted() {
    band = Band.all.first_where(each => in_fuller_tiles * 100 < each.percent * total) else break
    _ = band_of_count.get_or_insert(count, band)
    in_fuller_tiles += count
  }

  @counts.map(count => band_of_count.get(count))
}

fn drawing(found: Point, counted: Tally) -> Text {
  bands = Tiles(characters, counted).bands()
  (columns, found_tile) = (characters.columns(), characters.tile_of(found))
  border = "+{"-".repeat(columns)}+\n"
  var text = copy border
  for row in reverse 0..characters.rows() {
    text.add("|")
    for tile in row * columns..(row + 1) * columns {
      if tile == found_tile {
        text.add("X")
      } else if bands[tile] is some(band) {
        text.add(band.symbol)
      } else {
        text.add(if chart.is_sea(characters.center(tile)) { " " } else { "#" })
      }
    }

    text.add("|\n")
  }

  text + border
}

fn likeliest_squares(counted: Tally) -> Text {
  tiles = Tiles(squares, counted)
  ranked = List.filled_by(tiles.counts.size, tile => tile).sorted_by(tile => -tiles.counts[tile])
  var text = "The likeliest {squares.width_km} km squares:\n"
  for tile in ranked.first_items(5) {
    if tiles.counts[tile] == 0 { break }
    percent = 100.0 * F64(tiles.counts[tile]) / F64(tiles.counts.sum())
    text.add("{percent.to_fixed(1).pad_start(7)}%  around {place(squares.center(tile))}\n")
  }

  text
}

// Returns the map as text for a terminal.
pub fn report(map: Origins) -> Text {
  key = Band.all.map(band => "{band.symbol} {band.percent}%").join("  ")
  legend = "X found  # land  {legend_caption}: {key}"
  "{map.title.line()}\n{drawing(map.found, map.tally)}{legend}\n\n{likeliest_squares(map.tally)}"
}

// Returns the maps in order, with an empty line between them.
pub fn reports(maps: [Origins]) -> Text { maps.map(map => report(map)).join("\n") }
