// Puts these numbers of drifters in a row of 80 km squares, from 400 km east.
fn crowds(sizes: [Int]) -> List<Point> {
  var drifters = List<Point>()
  for index, size in sizes {
    drifters.grow_by(size, Point { x: 400.0 + 80.0 * F64(index), y: 500.0 })
  }

  drifters
}

fn bands_of(sizes: [Int]) -> List<Band?> {
  first = 6 * 18 + 5
  copy Tiles(squares, Tally.of(crowds(sizes))).bands()[first..first + sizes.size]
}

test "a band ends once its share is reached" {
  expect bands_of([30, 50, 0, 5, 15]) == [:likely, :likeliest, none, :unlikely, :possible]
  expect bands_of([49, 48, 3]) == [:likeliest, :likeliest, :unlikely]
  expect bands_of([1]) == [:likeliest]
}

test "equal tiles share a band" {
  expect bands_of([2, 2, 2]) == [:likeliest, :likeliest, :likeliest]
}

test "the bands hold their shares, with no more tiles than that takes" (sizes: [u8; 8]) {
  counts = sizes.map(size => Int(size))
  bands = bands_of(counts)
  for index, count in counts {
    expect (bands[index] is none) == (count == 0)
    band = bands[index] else continue
    fuller = counts.filter(other => other > count).sum()
    expect fuller * 100 < band.percent * counts.sum()
  }

  for band in Band.all {
    var within = 0
    for index, count in counts {
      if bands[index] is some(its) and its.percent <= band.percent { within += count }
    }

    expect within * 100 >= band.percent * counts.sum()
  }
}

test "the corners of the chart are in the first tile and the last" {
  corners = [Point { x: 0.001, y: 0.001 }, Point { x: 1439.999, y: 959.999 }]
  tiles = Tiles(characters, Tally.of(corners))
  expect tiles.counts.first() == 1 and tiles.counts.last() == 1
  expect characters.center(tiles.counts.size - 1) == Point { x: 1430.0, y: 940.0 }
}

test "the report has north at the top, and ranks the squares" {
  found = Point { x: 700.0, y: 950.0 }
  text = report(Origins.of_drifters(found, 10, crowds([30, 50, 0, 5, 15])))
  lines = text.lines()
  expect lines[0] == "Where the debris found at 700 km east, 950 km north was 2.5 days earlier"
  expect lines[2] == "|###################                X                              ######|"
  expect lines[13] == "|                    o   @       .   :                                   |"
  expect lines[27] == "X found  # land  Share of drifters within: @ 50%  o 80%  : 95%  . 100%"
  expect lines[29..] == [
    "The likeliest 80 km squares:",
    "   50.0%  around 520 km east, 520 km north",
    "   30.0%  around 440 km east, 520 km north",
    "   15.0%  around 760 km east, 520 km north",
    "    5.0%  around 680 km east, 520 km north",
  ]
}

test "only the five likeliest squares are listed" {
  lines = likeliest_squares(Tally.of(crowds([1, 2, 3, 4, 5, 10]))).lines()
  expect lines.size == 6 and lines[5] == "    8.0%  around 520 km east, 520 km north"
}

fn title_for(step: StepCount, youngest: StepCount, oldest: StepCount) -> Text {
  find = Find { name: "net", found: Point { x: 300.0, y: 480.0 }, step, youngest, oldest }
  title = Origins.of_find(find, Tally()).title.line()
  title.strip_prefix("net: where the debris found at 300 km east, 480 km north ") else title
}

test title_for {
  100, 40, 100                  => "on day 25 was 10 to 25 days earlier"
  41, 40, 40                    => "on day 10.25 was 10 days earlier"
  4, 4, 4                       => "on day 1 was 1 day earlier"
  4, 1, 4                       => "on day 1 was 0.25 to 1 days earlier"
  1_000_000_000, 4, 999_999_999 => "on day 250000000 was 1 to 249999999.75 days earlier"
}

test "the shares are right with the most counts that a find can have" {
  var counts = Tally().stand_in()
  (counts[1800], counts[1804]) = (7_500_000_000_000_000, 2_500_000_000_000_000)
  counted = Tally.from_stand_in(counts) else panic("there's a count for each tile")
  expect Tiles(tally.finest, counted).bands().filter_map(band => band) == [:likeliest, :likely]
  expect likeliest_squares(counted).lines()[1..]
    == ["   75.0%  around 40 km east, 520 km north", "   25.0%  around 120 km east, 520 km north"]
}
