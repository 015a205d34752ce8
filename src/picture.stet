// Draws the map of likely origins as an SVG picture, at one unit to the kilometer.
import markup
import ./chart { Point, height_km, width_km }
import ./origins { Band, Origins, Tiles }
import ./tally { Tally }

const grid_line_km = 160
const text_size = 20
const title_size = 28
const title_room = width_km + 40

table color(band: Band) -> Str {
  :likeliest => "#ffe08a"
  :likely    => "#f2994a"
  :possible  => "#a8506e"
  :unlikely  => "#3b3f78"
}

// SVG's y runs down the page.
fn down(north_km: F64) -> F64 { F64(height_km) - north_km }

fn shaded_tiles(counted: Tally) -> List<Html> {
  tiles = Tiles(tally.finest, counted)
  (width, height) = (tiles.tiling.width_km, tiles.tiling.height_km)
  var shapes = List<Html>()
  for tile, shade in tiles.bands() {
    band = shade else continue
    center = tiles.tiling.center(tile)
    shapes.push("""
      <rect x="{center.x - F64(width / 2)}" y="{down(center.y + F64(height / 2))}" width="{width}" height="{height}" fill="{color(band)}"/>
      """)
  }

  shapes
}

fn land_shape(land: chart.Land) -> Html {
  """
    <ellipse cx="{land.center.x}" cy="{down(land.center.y)}" rx="{land.radius_x}" ry="{land.radius_y}"/>
    """
}

fn grid_lines() -> List<Html> {
  var shapes = List<Html>()
  for x in 0..=width_km by grid_line_km {
    shapes.push("""
      <line x1="{x}" y1="0" x2="{x}" y2="{height_km}" stroke="#fff" opacity="0.12"/>
      <text x="{x}" y="{height_km + 28}" text-anchor="middle">{x}</text>
      """)
  }

  for north in 0..=height_km by grid_line_km {
    y = down(F64(north))
    shapes.push("""
      <line x1="0" y1="{y}" x2="{width_km}" y2="{y}" stroke="#fff" opacity="0.12"/>
      <text x="-10" y="{y + 7.0}" text-anchor="end">{north}</text>
      """)
  }

  shapes
}

fn legend_entry(band: Band) -> Html {
  x = 260 + 130 * Int(band)
  """
    <rect x="{x}" y="{height_km + 52}" width="24" height="24" fill="{color(band)}"/>
    <text x="{x + 34}" y="{height_km + 71}">{band.percent}%</text>
    """
}

// The most room that a title's character takes in DejaVu Sans, which is wider than most fonts. It's
// in hundredths of the font's size.
table character_width(character: u8) -> Int {
  'i' or 'j' or 'l'        => 28
  ' ' or ',' or '.'        => 32
  ':' or 'f'               => 36
  '-' or 'r' or 't'        => 42
  'c' or 's' or 'z'        => 55
  'k' or 'v' or 'x' or 'y' => 60
  'a' or 'e' or 'o'        => 62
  'w'                      => 82
  'm' or 'W'               => 99
  else                     => 64
}

// A long title is drawn smaller. If it would be smaller than the other text, it takes two lines.
fn heading(title: Str) -> Html {
  size =
    min(title_size, 100 * title_room / title.bytes.sum(character => character_width(character)))
  if size >= text_size {
    return """
      <text x="0" y="-26" font-size="{size}">{title}</text>
      """
  }

  gap = title.find_bytes(" on day ") else panic("only a find's title is this long")
  """
    <text font-size="{text_size}"><tspan x="0" y="-44">{title[..gap]}</tspan> <tspan x="0" y="-19">{title[gap + 1..]}</tspan></text>
    """
}

// The label is centered above the mark, unless it would then cross the chart's north edge into the
// title, or its west edge into the scale.
fn mark(found: Point) -> Html {
  (x, y) = (found.x, down(found.y))
  (label_half_width, room_above) = (32.0, 42.0)
  label_y = if y >= room_above { y - 20.0 } else { y + 36.0 }
  """
    <circle cx="{x}" cy="{y}" r="10" fill="#fff" stroke="#0b1420" stroke-width="4"/>
    <text x="{max(x, label_half_width)}" y="{label_y}" text-anchor="middle" stroke="#0b1420" stroke-width="5" paint-order="stroke">found</text>
    """
}

pub fn svg(map: Origins) -> Text {
  page: Html = """
    <svg xmlns="http://www.w3.org/2000/svg" viewBox="-70 -70 1560 1130" font-family="sans-serif" font-size="{text_size}" fill="#dfe7ef">
    <rect x="-70" y="-70" width="1560" height="1130" fill="#0b1420"/>
    {heading(map.title)}
    <svg width="{width_km}" height="{height_km}">
    <rect width="{width_km}" height="{height_km}" fill="#12304d"/>
    <g shape-rendering="crispEdges">{shaded_tiles(map.tally)}</g>
    <g fill="#6f8267">{chart.lands.map(land => land_shape(land))}</g>
    </svg>
    {grid_lines()}
    {mark(map.found)}
    <text x="0" y="{height_km + 71}">{origins.legend_caption}</text>
    {Band.all.map(band => legend_entry(band))}
    <text x="{width_km}" y="{height_km + 71}" text-anchor="end">Distances are in km</text>
    </svg>
    """

  page.xml()
}
