import ./finds

test "a tile and the place of the find are drawn with north at the top" {
  found = Point { x: 700.0, y: 900.0 }
  picture = svg(Origins.of_drifters(found, 4, [Point { x: 405.0, y: 25.0 }]))
  expect picture.contains(`<rect x="400" y="920" width="20" height="20" fill="#ffe08a"`)
  expect picture.count(`width="20"`) == 1
  expect picture.contains(`<circle cx="700" cy="60"`)
}

// Four tiles in a row, which have 50, 30, 15 and 5 percent of the drifters.
fn one_tile_of_each_band() -> Text {
  var drifters = List<Point>()
  for index, size in [50, 30, 15, 5] {
    drifters.grow_by(size, Point { x: 405.0 + 20.0 * F64(index), y: 505.0 })
  }

  found = Point { x: 700.0, y: 900.0 }
  svg(Origins.of_drifters(found, 4, drifters))
}

// The color of the first shape whose tag begins like this.
fn fill_of(picture: Str, start: Str) -> Text {
  (_, some(tag)) = picture.cut_text(start) else panic("the shape is there")
  (_, some(fill)) = tag.cut('>').0.cut_text(`fill="`) else panic("the shape has a color")
  fill.cut('"').0
}

test "the legend gives each band the color of its tiles, which nothing else has" {
  picture = one_tile_of_each_band()
  expect picture.contains(">Share of drifters within<")
  for index, percent in [50, 80, 95, 100] {
    tile = fill_of(picture, "<rect x=\"{400 + 20 * index}\" y=\"440\"")
    x = 260 + 130 * index
    expect fill_of(picture, "<rect x=\"{x}\" y=\"1012\"") == tile
    expect picture.contains("<text x=\"{x + 34}\" y=\"1031\">{percent}%</text>")
    expect picture.count("\"{tile}\"") == 2
  }
}

test "the land, the scale and the title agree with the chart and the job" {
  picture = one_tile_of_each_band()
  expect picture.count("<ellipse") == chart.lands.size
  expect picture.contains(`<ellipse cx="560" cy="270" rx="75" ry="50"`)
  expect picture.contains(`<text x="1440" y="988" text-anchor="middle">1440</text>`)
  expect picture.contains(`<text x="-10" y="807" text-anchor="end">160</text>`)
  expect picture.contains(">Where the debris found at 700 km east, 900 km north was 1 day earlier<")
}

test "a find's picture has its title, which is smaller if it's too long to fit" {
  (name, size) = each(("net", 28), ("abcdefghijklmnopqrstuvwxyz-01239", 24))
  found = Point { x: 300.0, y: 480.0 }
  find = finds.Find { name, found, step: 101, youngest: 40, oldest: 100 }
  title = "{name}: where the debris found at 300 km east, 480 km north on day 25.25 was 10 to 25 days earlier"
  expect svg(Origins.of_find(find, Tally())).contains("font-size=\"{size}\">{title}</text>")
}

type Crowd = (u8, u8)

// The maps know no more than where the traced drifters are, so that's all that a legend may say.
test "the legend's words are true of the drifters, however few there are" (crowds: [Crowd; 6]) {
  var drifters: List<Point> = [Point { x: 405.0, y: 505.0 }]
  for (column, size) in crowds {
    drifters.grow_by(size, Point { x: 405.0 + 20.0 * F64(column % 8), y: 505.0 })
  }

  map = Origins.of_drifters(Point { x: 700.0, y: 900.0 }, 4, drifters)
  picture = svg(map)
  for shown in [copy picture, origins.report(map)] {
    expect shown.count("Share of drifters within") == 1
    expect not shown.lower_ascii().contains("chance")
  }

  var colors = List<Text>()
  for index, percent in [50, 80, 95, 100] {
    colors.push(fill_of(picture, "<rect x=\"{260 + 130 * index}\" y=\"1012\""))
    within = drifters.count(drifter => {
      colors.has(fill_of(picture, "<rect x=\"{drifter.x - 5.0}\" y=\"440\""))
    })

    expect within * 100 >= percent * drifters.size
  }
}
