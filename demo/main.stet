// Plans a trail guide, and prints it as an SVG picture: a key map, and then each page.
import markup

import routepages { Dimensions, Frame, Landmark, Options, Page, Point, SideTrail }

// The trail is in meters, and the paper is in millimeters.
const paper = Dimensions { width: 180.0, height: 120.0 }
const gutter = 10.0
const columns = 3
const font_size = 6.0
const key_map_size = Dimensions { width: 560.0, height: 230.0 }

fn winding_trail() -> List<Point> {
  List.filled_by(601, index => {
    t = F64(index) / 100.0
    x = 3200.0 * t + 1500.0 * (2.6 * t).sin() + 150.0 * (17.0 * t).sin()
    y = 2300.0 * (1.4 * t).sin() + 700.0 * (4.1 * t).cos() + 120.0 * (23.0 * t).cos()
    Point { x, y }
  })
}

// Returns a spur and an alternative. They meet the trail, so they have no bridges to draw.
fn side_trails_of(trail: [Point]) -> List<SideTrail> {
  summit = trail[100] + Point { x: -500.0, y: 700.0 }
  [
    SideTrail { points: curve(trail[100], summit, bulge: 0.2) },
    SideTrail { points: curve(trail[190], trail[490], bulge: 0.3), rejoins: true },
  ]
}

fn curve(from: Point, to: Point, bulge: F64) -> List<Point> {
  List.filled_by(41, index => {
    t = F64(index) / 40.0
    from.mix(to, t) + (to - from).perpendicular() * (bulge * 4.0 * t * (1.0 - t))
  })
}

fn main() {
  trail = winding_trail()
  huts = [60, 150, 235, 330, 440, 530].map(index => Landmark { at: trail[index], clearance: 400.0 })
  options = Options {
    scale: 25.0,
    page: paper,
    margin: 10.0,
    overlap: 300.0,
    rotations: routepages.rotations_within(45.0, step: 5.0),
    landmarks: huts,
    legend: Dimensions { width: 45.0, height: 25.0 },
    side_trails: side_trails_of(trail),
  }

  pages = routepages.plan(trail, options)
  sheets = pages.map(page => draw_page(page, trail, options))
  width = key_map_size.width + 2.0 * gutter
  height = slot_of(pages.size).y + paper.height + gutter
  picture: Html = """
    <svg xmlns="http://www.w3.org/2000/svg" viewBox="0 0 {width} {height}"
      font-family="sans-serif" font-size="{font_size}" text-anchor="middle">
    <rect width="{width}" height="{height}" fill="gainsboro"/>
    {draw_key_map(pages, trail, options)}
    {sheets}
    </svg>
    """

  Console.print(picture.text())
}

fn draw_page(page: Page, trail: [Point], options: Options) -> Html {
  var parts = draw_ground(page.frame, trail, options)
  for (label, slot) in [("from", page.previous), ("to", page.next)] {
    mark = slot else continue
    across = mark.heading.perpendicular() * 4.0
    parts.push(draw_line([mark.at - across, mark.at + across], paper, "navy"))
    parts.push(draw_label(mark.at + across * 2.0, paper, "{label} {mark.page}"))
  }

  for mark in page.junctions {
    // The label goes across the main route from the side trail.
    outward = if mark.kind is :leaves { mark.heading } else { -mark.heading }
    parts.push(draw_arrow(mark.at + outward * 4.0, mark.heading))
    parts.push(draw_label(mark.at - outward * 6.0, paper, "{mark.kind.name}: {mark.page}"))
  }

  if page.legend is some(legend) {
    size = legend.size
    top = paper.height - legend.at.y - size.height
    parts.push("""
      <rect x="{legend.at.x}" y="{top}" width="{size.width}" height="{size.height}" fill="wheat"/>
      """)

    middle = legend.at + Point { x: size.width, y: size.height } / 2.0
    parts.push(draw_label(middle, paper, "Page {page.number}, {page.frame.rotation}°"))
  }

  draw_sheet(slot_of(page.number), paper, parts)
}

fn draw_key_map(pages: [Page], trail: [Point], options: Options) -> Html {
  map = Frame {
    center: Point { x: 9800.0, y: 1500.0 },
    rotation: 0.0,
    size: key_map_size,
    scale: 45.0,
  }

  var parts = draw_ground(map, trail, options)
  for page in pages {
    outline = page.frame.corners().map(corner => map.to_paper(corner))
    parts.push(draw_line(outline + [outline[0]], map.size, "navy"))
    parts.push(draw_label(map.to_paper(page.frame.center), map.size, "{page.number}"))
  }

  draw_sheet(Point { x: gutter, y: gutter }, map.size, parts)
}

fn draw_ground(frame: Frame, trail: [Point], options: Options) -> List<Html> {
  var parts: List<Html> = [
    draw_line(trail.map(spot => frame.to_paper(spot)), frame.size, "crimson"),
  ]
  for side_trail in options.side_trails {
    parts.push(
      draw_line(side_trail.points.map(spot => frame.to_paper(spot)), frame.size, "darkorange")
    )
  }

  for hut in options.landmarks {
    at = frame.to_paper(hut.at)
    parts.push("<circle cx='{at.x}' cy='{frame.size.height - at.y}' r='2' fill='green'/>")
  }

  parts
}

// Returns where a page goes in the picture.
fn slot_of(number: Int) -> Point {
  x = gutter + F64((number - 1) % columns) * (paper.width + gutter)
  y = 2.0 * gutter + key_map_size.height + F64((number - 1) / columns) * (paper.height + gutter)
  Point { x, y }
}

// An inner svg element cuts off whatever leaves the sheet.
fn draw_sheet(at: Point, size: Dimensions, parts: List<Html>) -> Html {
  """
    <svg x="{at.x}" y="{at.y}" width="{size.width}" height="{size.height}">
    <rect width="{size.width}" height="{size.height}" fill="white"/>{parts}
    </svg>
    """
}

// Paper has y going up and SVG has it going down, so the drawing functions flip it.
fn draw_line(points: [Point], sheet: Dimensions, color: Str) -> Html {
  pairs = points.map(at => "{at.x.to_fixed(1)},{(sheet.height - at.y).to_fixed(1)}")
  "<polyline points='{pairs.join(" ")}' fill='none' stroke='{color}' stroke-width='0.7'/>"
}

fn draw_arrow(at: Point, heading: Point) -> Html {
  (ahead, across) = (heading * 1.5, heading.perpendicular() * 2.0)
  draw_line([at - ahead - across, at + ahead, at - ahead + across], paper, "purple")
}

// Centers a label as near to `wanted` as it can be without running off the sheet. The viewer picks
// the font, so this allows for a wide one.
fn draw_label(wanted: Point, sheet: Dimensions, label: Str) -> Html {
  half = Point { x: 0.6 * F64(label.char_count()), y: 1.2 } * font_size / 2.0
  at = wanted.max(half).min(Point { x: sheet.width, y: sheet.height } - half)
  "<text x='{at.x}' y='{sheet.height - at.y}' dy='2'>{label}</text>"
}
