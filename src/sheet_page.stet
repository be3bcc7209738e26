// Draws one page of the sheet's panorama, as SVG.
//
// Lengths are in tenths of a point, from the top left corner of the page's printed part.
import markup
import unicode
import ./layers { Crest }
import ./report
import ./sheet_plan { Page }
import ./sheet_scales { Scale, across, compass_height, left, text_size }

// A4 on its side, less a margin of 10 mm, and a little more so that rounding can't spill a page.
const page_width = 7840
const page_height = 5360

const heading_size = 100
const heading_height = 300

const ray_spacing = 12
pub const rays = across / ray_spacing + 1

// Returns the bearings that a page's ridges are worked out for, from edge to edge.
pub fn bearings(page: Page) -> List<F64> {
  List.filled_by(
    rays,
    ray => (page.left + page.degrees * F64(ray) / F64(rays - 1)).floor_mod(360.0),
  )
}

// Returns the length of some text in a typewriter's font, or `most` if it would be longer. The text
// is given that as its `textLength`, which it then has in whatever font the printer uses.
fn length_of(text: Str, size: Int, most: Int) -> Int {
  min(unicode.display_width(text) * size * 3 / 5, most)
}

// One ridge is at least a quarter further away than the one in front, and its line is 6% thinner.
fn weight_of(distance: F32) -> Text {
  steps = (max(F64(distance), 200.0) / 1000.0).ln() / 1.25.ln()
  (13.0 * 0.94.pow(steps.floor())).to_fixed(1)
}

data Stroke { weight: Text, points: Text }

fn ridges_html(ridges: [List<Crest>], scale: Scale) -> Html {
  // `ends` has the stroke of each weight that has got as far as a point.
  var strokes = List<Stroke>(), ends = Map<(Text, Text), Int>()
  layers.for_each_link(ridges, (ray, crest, next) => {
    weight = weight_of(crest.distance)
    from: Text = "{ray * ray_spacing},{scale.y_of(F64(crest.angle)) - scale.top}"
    to: Text = "{(ray + 1) * ray_spacing},{scale.y_of(F64(next.angle)) - scale.top}"
    at = ends.swap_remove((weight, from)) else strokes.size
    if at == strokes.size { strokes.push(Stroke { weight, points: from }) }
    strokes[at].points.add(" {to}")
    ends[(weight, to)] = at
  })

  lines: List<Html> =
    strokes.map(stroke => "<polyline stroke-width='{stroke.weight}' points='{stroke.points}'/>\n")

  // An inner <svg> cuts off what's drawn outside it.
  """
    <svg class='ridges' x='{left}' y='{scale.top}' width='{across}' height='{scale.bottom - scale.top}'
      fill='none' stroke='black' stroke-linecap='round' stroke-linejoin='round'>
    {lines}</svg>

    """
}

// `number` counts from 1, up to `count`.
pub data Header { heading: Str, number: Int, count: Int }

fn header_html(header: Header, page: Page, scale: Scale) -> Html {
  (from, to) = (report.bearing_text(page.left), report.bearing_text(page.left + page.degrees))
  length = length_of(header.heading, heading_size, page_width - 1000)
  """
    <g class='header'>
    <text y='100' font-size='{heading_size}' font-weight='bold' textLength='{length}'
      lengthAdjust='spacingAndGlyphs'>{header.heading}</text>
    <text x='{page_width}' y='100' font-size='{heading_size}' text-anchor='end'>Page {header.number} of {header.count}</text>
    <text y='220'>{from} to {to} true. Heights are stretched ×{scale.stretch}. Nearer ridges are heavier.</text>
    </g>

    """
}

// The ridges have to be those along `bearings(page)`.
pub fn draw(header: Header, page: Page, ridges: [List<Crest>]) -> Html {
  require ridges.size == rays

  bottom = page_height - compass_height
  skyline = ridges.filter_map(crests => crests.last().map(crest => F64(crest.angle)))
  scale = Scale.fitting(skyline, page, heading_height, bottom)
  parts: List<Html> = [
    header_html(header, page, scale),
    ridges_html(ridges, scale),
    scale.html(),
    sheet_scales.compass_html(page, bottom),
  ]

  """
    <svg class='page' width='{page_width / 10}pt' height='{page_height / 10}pt'
      viewBox='0 0 {page_width} {page_height}' font-size='{text_size}'>
    {parts}</svg>

    """
}
