// Draws the map of likely origins as an SVG picture, at one unit to the kilometer.
import markup
import ./chart { Point, height_km, width_km }
import ./origins { Band, Origins, Tiles, Title }
import ./tally { Tally }

const grid_line_km = 160
const text_size = 20
const title_size = 28

// The space around the chart, for the title, the scales and the legend.
const west_margin = 70
const east_margin = 50
const north_margin = 70
const south_margin = 100

// A title begins above the chart's west edge, and ends a little short of the picture's east edge.
const title_padding = 10
const title_room = width_km + east_margin - title_padding

// The label's baseline is this far above the center of its mark, or else this far below it.
const label = "found"
const label_rise = 20
const label_drop = 36
const label_outline = 5

// How far the label reaches to each side of its middle, and above its baseline, with its outline.
const label_half_width = ((text_size * text_width(label)).ceil_div(100) + label_outline).ceil_div(2)
const label_height = (text_size * text_ascent).ceil_div(100) + label_outline.ceil_div(2)

table color(band: Band) -> Str {
  :likeliest => "#ffe08a"
  :likely    => "#f2994a"
  :possible  => "#a8506e"
  :unlikely  => "#3b3f78"
}

// SVG's y runs down the page.
fn down(north_km: F64) -> F64 { F64(height_km) - north_km }

fn shaded_tiles(counted: Tally) -> List<Html> {
  tiles = Tiles(tally.finest, counted)
  (width, height) = (tiles.tiling.width_km, tiles.tiling.height_km)
  var shapes = List<Html>()
  for tile, shade in tiles.bands() {
    band = shade else continue
    center = tiles.tiling.center(tile)
    shapes.push("""
      <rect x="{center.x - F64(width / 2)}" y="{down(center.y + F64(height / 2))}" width="{width}" height="{height}" fill="{color(band)}"/>
      """)
  }

  shapes
}

fn land_shape(land: chart.Land) -> Html {
  """
    <ellipse cx="{land.center.x}" cy="{down(land.center.y)}" rx="{land.radius_x}" ry="{land.radius_y}"/>
    """
}

fn grid_lines() -> List<Html> {
  var shapes = List<Html>()
  for x in 0..=width_km by grid_line_km {
    shapes.push("""
      <line x1="{x}" y1="0" x2="{x}" y2="{height_km}" stroke="#fff" opacity="0.12"/>
      <text x="{x}" y="{height_km + 28}" text-anchor="middle">{x}</text>
      """)
  }

  for north in 0..=height_km by grid_line_km {
    y = down(F64(north))
    shapes.push("""
      <line x1="0" y1="{y}" x2="{width_km}" y2="{y}" stroke="#fff" opacity="0.12"/>
      <text x="-10" y="{y + 7.0}" text-anchor="end">{north}</text>
      """)
  }

  shapes
}

fn legend_entry(band: Band) -> Html {
  x = 260 + 130 * Int(band)
  """
    <rect x="{x}" y="{height_km + 52}" width="24" height="24" fill="{color(band)}"/>
    <text x="{x + 34}" y="{height_km + 71}">{band.percent}%</text>
    """
}

// The most room that a character takes in DejaVu Sans, which is wider than most fonts. It's
// in hundredths of the font's size.
table character_width(character: u8) -> Int {
  'i' or 'j' or 'l'        => 28
  ' ' or ',' or '.'        => 32
  ':' or 'f'               => 36
  '-' or 'r' or 't'        => 42
  'c' or 's' or 'z'        => 55
  'k' or 'v' or 'x' or 'y' => 60
  'a' or 'e' or 'o'        => 62
  'w'                      => 82
  'm' or 'W'               => 99
  else                     => 64
}

// These are in the same units. The ascent is how far text reaches above its baseline.
const text_ascent = 93

fn text_width(text: Str) -> Int { text.bytes.sum(character => character_width(character)) }

// A long title is drawn smaller. If it would be smaller than the other text, it takes two lines.
fn heading(title: Title) -> Html {
  line = title.line()
  size = min(title_size, 100 * title_room / text_width(line))
  if size >= text_size {
    return """
      <text x="0" y="-26" font-size="{size}">{line}</text>
      """
  }

  """
    <text font-size="{text_size}"><tspan x="0" y="-44">{title.place}</tspan> <tspan x="0" y="-19">{title.time}</tspan></text>
    """
}

// The label is centered above the mark, unless it would then cross the chart's north edge into the
// title, or its west edge into the scale.
fn mark(found: Point) -> Html {
  (x, y) = (found.x, down(found.y))
  label_x = max(x, F64(label_half_width))
  label_y = if y >= F64(label_rise + label_height) {
    y - F64(label_rise)
  } else {
    y + F64(label_drop)
  }

  """
    <circle cx="{x}" cy="{y}" r="10" fill="#fff" stroke="#0b1420" stroke-width="4"/>
    <text x="{label_x}" y="{label_y}" text-anchor="middle" stroke="#0b1420" stroke-width="{label_outline}" paint-order="stroke">{label}</text>
    """
}

pub fn svg(map: Origins) -> Text {
  (left, top) = (-west_margin, -north_margin)
  width = west_margin + width_km + east_margin
  height = north_margin + height_km + south_margin
  page: Html = """
    <svg xmlns="http://www.w3.org/2000/svg" viewBox="{left} {top} {width} {height}" font-family="sans-serif" font-size="{text_size}" fill="#dfe7ef">
    <rect x="{left}" y="{top}" width="{width}" height="{height}" fill="#0b1420"/>
    {heading(map.title)}
    <svg width="{width_km}" height="{height_km}">
    <rect width="{width_km}" height="{height_km}" fill="#12304d"/>
    <g shape-rendering="crispEdges">{shaded_tiles(map.tally)}</g>
    <g fill="#6f8267">{chart.lands.map(land => land_shape(land))}</g>
    </svg>
    {grid_lines()}
    {mark(map.found)}
    <text x="0" y="{height_km + 71}">{origins.legend_caption}</text>
    {Band.all.map(band => legend_entry(band))}
    <text x="{width_km}" y="{height_km + 71}" text-anchor="end">Distances are in km</text>
    </svg>
    """

  page.xml()
}
