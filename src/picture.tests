import ./finds
import ./binomial
import ./samples

test "a tile and the place of the find are drawn with north at the top" {
  found = Point { x: 700.0, y: 900.0 }
  picture = svg(Origins.of_drifters(found, 4, [Point { x: 405.0, y: 25.0 }]))
  expect picture.contains(`<rect x="400" y="920" width="20" height="20" fill="#ffe08a"`)
  expect picture.count(`width="20"`) == 1
  expect picture.contains(`<circle cx="700" cy="60"`)
}

// Four tiles in a row, which have 50, 30, 15 and 5 percent of the drifters.
fn one_tile_of_each_band() -> Text {
  var drifters = List<Point>()
  for index, size in [50, 30, 15, 5] {
    drifters.grow_by(size, Point { x: 405.0 + 20.0 * F64(index), y: 505.0 })
  }

  found = Point { x: 700.0, y: 900.0 }
  svg(Origins.of_drifters(found, 4, drifters))
}

// The color of the first shape whose tag begins like this.
fn fill_of(picture: Str, start: Str) -> Text {
  (_, some(tag)) = picture.cut_text(start) else panic("the shape is there")
  (_, some(fill)) = tag.cut('>').0.cut_text(`fill="`) else panic("the shape has a color")
  fill.cut('"').0
}

test "the legend gives each band the color of its tiles, which nothing else has" {
  picture = one_tile_of_each_band()
  expect picture.contains(">Share of drifters within<")
  for index, percent in [50, 80, 95, 100] {
    tile = fill_of(picture, "<rect x=\"{400 + 20 * index}\" y=\"440\"")
    x = 260 + 130 * index
    expect fill_of(picture, "<rect x=\"{x}\" y=\"1012\"") == tile
    expect picture.contains("<text x=\"{x + 34}\" y=\"1031\">{percent}%</text>")
    expect picture.count("\"{tile}\"") == 2
  }
}

test "the land, the scale and the title agree with the chart and the job" {
  picture = one_tile_of_each_band()
  expect picture.count("<ellipse") == chart.lands.size
  expect picture.contains(`<ellipse cx="560" cy="270" rx="75" ry="50"`)
  expect picture.contains(`<text x="1440" y="988" text-anchor="middle">1440</text>`)
  expect picture.contains(`<text x="-10" y="807" text-anchor="end">160</text>`)
  expect picture.contains(">Where the debris found at 700 km east, 900 km north was 1 day earlier<")
}

test "a find's picture has its title, which is smaller if it's too long to fit" {
  (name, size) = each(("net", 28), ("abcdefghijklmnopqrstuvwxyz-01239", 22))
  found = Point { x: 300.0, y: 480.0 }
  find = finds.Find { name, found, step: 101, youngest: 40, oldest: 100 }
  title = "{name}: where the debris found at 300 km east, 480 km north on day 25.25 was 10 to 25 days earlier"
  expect svg(Origins.of_find(find, Tally())).contains("font-size=\"{size}\">{title}</text>")
}

type Crowd = (u8, u8)

// The maps know no more than where the traced drifters are, so that's all that a legend may say.
test "the legend's words are true of the drifters, however few there are" (crowds: [Crowd; 6]) {
  var drifters: List<Point> = [Point { x: 405.0, y: 505.0 }]
  for (column, size) in crowds {
    drifters.grow_by(size, Point { x: 405.0 + 20.0 * F64(column % 8), y: 505.0 })
  }

  map = Origins.of_drifters(Point { x: 700.0, y: 900.0 }, 4, drifters)
  picture = svg(map)
  for shown in [copy picture, origins.report(map)] {
    expect shown.count("Share of drifters within") == 1
    expect not shown.lower_ascii().contains("chance")
  }

  var colors = List<Text>()
  for index, percent in [50, 80, 95, 100] {
    colors.push(fill_of(picture, "<rect x=\"{260 + 130 * index}\" y=\"1012\""))
    within = drifters.count(drifter => {
      colors.has(fill_of(picture, "<rect x=\"{drifter.x - 5.0}\" y=\"440\""))
    })

    expect within * 100 >= percent * drifters.size
  }
}

// The advance of each character from ' ' to '~' in DejaVuSans.ttf, in 2,048ths of the font's size.
const dejavu_advances: List<Int> = [
  651, 821, 942, 1716, 1303, 1946, 1597, 563, 799, 799, 1024, 1716, 651, 739, 651, 690, 1303, 1303,
  1303, 1303, 1303, 1303, 1303, 1303, 1303, 1303, 690, 690, 1716, 1716, 1716, 1087, 2048, 1401,
  1405, 1430, 1577, 1294, 1178, 1587, 1540, 604, 604, 1343, 1141, 1767, 1532, 1612, 1235, 1612,
  1423, 1300, 1251, 1499, 1401, 2025, 1403, 1251, 1403, 799, 690, 799, 1716, 1024, 1024, 1255, 1300,
  1126, 1300, 1260, 721, 1300, 1298, 569, 569, 1186, 569, 1995, 1298, 1253, 1300, 1300, 842, 1067,
  803, 1298, 1212, 1675, 1212, 1212, 1075, 1303, 690, 1303, 1716,
]

// A line of text, and the room that it takes in that font.
data Line { words: Text, size: F64, left: F64, right: F64, top: F64, bottom: F64 }

fn number_in(tag: Str, attribute: Str) -> F64? {
  (try tag.cut_text(" {attribute}=\"").1).cut('"').0.to_float()
}

fn line_at(words: Str, tag: Str, size: F64) -> Line {
  (some(x), some(y)) = (number_in(tag, "x"), number_in(tag, "y")) else panic("it has a place")

  // These are the only pairs here that kerning moves apart.
  kerning = 38 * (words.count("o-") + words.count("-o"))
  width = F64(words.bytes.sum(c => dejavu_advances[c - ' ']) + kerning) * size / 2048.0
  share_before = if tag.contains(`"middle"`) {
    0.5
  } else if tag.contains(`"end"`) {
    1.0
  } else {
    0.0
  }

  left = x - share_before * width
  outline = (number_in(tag, "stroke-width") else 0.0) / 2.0
  Line {
    words,
    size,
    left: left - outline,
    right: left + width + outline,
    top: y - 0.93 * size - outline,
    bottom: y + 0.24 * size + outline,
  }
}

fn lines_of(picture: Str) -> List<Line> {
  var lines = List<Line>()
  for element in picture.split_text("<text").list()[1..] {
    (tag, some(inside)) = element.cut_text("</text>").0.cut('>') else panic("the tag ends")
    size = number_in(tag, "font-size") else 20.0
    if not inside.contains("<tspan") { lines.push(line_at(inside, tag, size)) }
    for span in inside.split_text("<tspan").list()[1..] {
      (span_tag, some(words)) = span.cut_text("</tspan>").0.cut('>') else panic("the tag ends")
      lines.push(line_at(words, span_tag, size))
    }
  }

  lines
}

fn Line.is_whole(self) -> Bool {
  -70.0 <= @left and @right <= 1490.0 and -70.0 <= @top and @bottom <= 1060.0
}

fn map_of(line: Str) -> Origins { Origins.of_find(samples.finds_in(line)[0], Tally()) }

test "the container door's title is whole" {
  title = lines_of(svg(map_of("container-door 1100 600 401 41 121")))[0]
  expect title.words.ends_with("30.25 days earlier")
  expect title.is_whole()
}

fn Line.overlaps(self, other: Line) -> Bool {
  @left < other.right and other.left < @right and @top < other.bottom and other.top < @bottom
}

fn expect_readable(map: Origins) {
  lines = lines_of(svg(map))
  expect lines.map(line => line.words).join(" ").starts_with("{map.title.line()} 0 ")
  for index, line in lines {
    expect line.is_whole() and line.size >= 20.0
    expect not lines[..index].any(earlier => earlier.overlaps(line))
  }
}

const name_characters = "mwabcdefghijklnopqrstuvxyz0123456789-"

test "any find's title is whole, clear of other text, and no smaller than it" (
  pattern: [u8; 3],
  name_size: u8,
  steps: [binomial.StepCount; 3],
) {
  name = List.filled_by(1 + name_size % 32, at => name_characters[pattern[at % 3] % 37])
  [youngest, oldest, step] = steps.sorted() else panic("there are three")
  expect_readable(map_of("{name.utf8_lossy()} 1100 600 {step} {youngest} {oldest}"))
}

test "a title is readable for a name of any one character, with the fewest steps or the most" {
  at = each(0..name_characters.size)
  name = name_characters[at..at + 1].repeat(each(1..=32))
  steps = each("1 1 1", "401 41 121", "999999999 999999997 999999999", "1000000000 1 1000000000")
  expect_readable(map_of("{name} 1100 600 {steps}"))
}

test "a title is readable for a name that kerning widens" {
  expect_readable(map_of("{"o-".repeat(16)[..each(1..=32)]} 1100 600 401 41 121"))
}

test "a lone job's title is readable for any number of steps" (steps: binomial.StepCount) {
  expect_readable(Origins.of_drifters(Point { x: 1100.0, y: 600.0 }, steps, []))
}

test "a title that takes two lines is broken between the place and the day" {
  lines = lines_of(svg(map_of("{"m".repeat(32)} 1100 600 401 41 121")))
  expect lines[1].words == "on day 100.25 was 10.25 to 30.25 days earlier"
}

test "a title is broken between its halves, whatever its words are" {
  title = origins.Title { place: "m".repeat(50), time: "w".repeat(50) }
  lines = lines_of(svg(Origins { ..map_of("net 1100 600 1 1 1"), title }))
  expect lines[0].words == title.place and lines[1].words == title.time
}

test "the label moves within 32 km of the west edge, and within 42 km of the north edge" {
  (east, north, place) = each(
    (31.0, 480.0, `x="32" y="460"`),
    (33.0, 480.0, `x="33" y="460"`),
    (700.0, 918.0, `x="700" y="22"`),
    (700.0, 919.0, `x="700" y="77"`),
  )

  expect svg(Origins.of_drifters(Point { x: east, y: north }, 4, [])).contains("<text {place} ")
}

test "the label of a find on the north shore is clear of the title" {
  lines = lines_of(svg(Origins.of_drifters(Point { x: 895.0, y: 959.0 }, 40, [])))
  label = lines.first_where(line => line.words == "found") else panic("there's a label")
  expect not label.overlaps(lines[0])
}

// Tries both the shortest kind of title and the longest, which takes two lines.
fn expect_well_labeled(east: Int, north: Int) {
  found = Point { x: F64(east), y: F64(north) }
  if not chart.is_sea(found) { return }
  longest = map_of("{"m".repeat(32)} {east} {north} 999999999 999999997 999999999")
  for map in [Origins.of_drifters(found, 40, []), longest] {
    expect_readable(map)

    // The mark's radius is 12 with its outline. The label is just above it or just below.
    label =
      lines_of(svg(map)).first_where(line => line.words == "found") else panic("there's a label")
    y = 960.0 - found.y
    expect label.left <= found.x <= label.right
    expect 12.0 <= max(y - label.bottom, label.top - y) <= 20.0
  }
}

test "anywhere at sea, the label is whole, beside its mark and clear of other text" (
  east: u16,
  north: u16,
) {
  expect_well_labeled(east % 1440, north % 960)
}

test "near each edge of the chart, the label is whole, beside its mark and clear of other text" {
  inward = each(1..=45)
  for along in 1..1440 by 157 {
    expect_well_labeled(along, inward)
    expect_well_labeled(along, 960 - inward)
  }

  for along in 290..680 by 23 {
    expect_well_labeled(inward, along)
    expect_well_labeled(1440 - inward, along)
  }
}
