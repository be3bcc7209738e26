// Draws one page of the sheet's panorama, as SVG.
//
// Lengths are in tenths of a point, from the top left corner of the page's printed part.
import markup
import unicode
import ./format
import ./layers { Crest }
import ./picture
import ./sheet_labels { Label, Pin, label_width }
import ./sheet_plan { Page }
import ./sheet_scales { Scale, across, compass_height, left, text_size }
import ./survey { Sighting }

// A4 on its side, less a margin of 10 mm, and a little more so that rounding can't spill a page.
const page_width = 7840
const page_height = 5360

const heading_size = 100
const heading_height = 300

const ray_spacing = 12
pub const rays = across / ray_spacing + 1

// Returns the bearings that a page's ridges are worked out for, from edge to edge.
pub fn bearings(page: Page) -> List<F64> {
  List.filled_by(
    rays,
    ray => (page.left + page.degrees * F64(ray) / F64(rays - 1)).floor_mod(360.0),
  )
}

// Returns the length of some text in a typewriter's font, or `most` if it would be longer. The text
// is given that as its `textLength`, which it then has in whatever font the printer uses.
fn length_of(text: Str, size: Int, most: Int) -> Int {
  min(unicode.display_width(text) * size * 3 / 5, most)
}

// One ridge is at least a quarter further away than the one in front, and its line is 6% thinner.
fn weight_of(distance: F32) -> Text {
  steps = (max(F64(distance), 200.0) / 1000.0).ln() / 1.25.ln()
  (13.0 * 0.94.pow(steps.floor())).to_fixed(1)
}

data Stroke { weight: Text, points: Text }

fn ridges_html(ridges: [List<Crest>], scale: Scale) -> Html {
  // `ends` has the stroke of each weight that has got as far as a point.
  var strokes = List<Stroke>(), ends = Map<(Text, Text), Int>()
  layers.for_each_link(ridges, (ray, crest, next) => {
    weight = weight_of(crest.distance)
    from: Text = "{ray * ray_spacing},{scale.y_of(F64(crest.angle)) - scale.top}"
    to: Text = "{(ray + 1) * ray_spacing},{scale.y_of(F64(next.angle)) - scale.top}"
    at = ends.swap_remove((weight, from)) else strokes.size
    if at == strokes.size { strokes.push(Stroke { weight, points: from }) }
    strokes[at].points.add(" {to}")
    ends[(weight, to)] = at
  })

  lines: List<Html> =
    strokes.map(stroke => "<polyline stroke-width='{stroke.weight}' points='{stroke.points}'/>\n")

  // An inner <svg> cuts off what's drawn outside it.
  """
    <svg class='ridges' x='{left}' y='{scale.top}' width='{across}' height='{scale.bottom - scale.top}'
      fill='none' stroke='black' stroke-linecap='round' stroke-linejoin='round'>
    {lines}</svg>

    """
}

const max_name_characters = 32

// This holds 32 Chinese characters, a height and a distance, and leaves room for the picture.
const max_label_length = 3200

// The gap between a label's line and its text.
const label_indent = 20

data Caption { name: Text, details: Text }

fn Caption.new(sighting: Sighting) -> Caption {
  claim result.details.starts_with(" {format.peak_height_text(sighting)}, ")

  (peak, distance) = (sighting.peak, sighting.line.summit.distance)
  name: Text = if unicode.grapheme_count(peak.name) > max_name_characters {
    "{unicode.first_graphemes(peak.name, max_name_characters - 1)}…"
  } else {
    peak.name
  }

  Caption { name, details: " {format.peak_height_text(sighting)}, {format.length_text(distance)}" }
}

fn Caption.length(self) -> Int { length_of(@name + @details, text_size, max_label_length) }

// Draws a label that's `height` tall, and its line, which slants until it's down to `bend`. The
// label's own <svg> keeps even a pile of accents off its neighbours.
fn label_html(label: Label, caption: Caption, height: Int, bend: Int) -> Html {
  (pin, middle, foot) = (label.pin, label.left + label_width / 2, heading_height + height)
  """
    <svg class='label' x='{label.left}' y='{heading_height}' width='{label_width}' height='{height}'><text
      xml:space='preserve' transform='rotate(-90)' x='{label_indent - height}' y='{text_size - 3}' textLength='{caption.length()}'
      lengthAdjust='spacingAndGlyphs'><tspan class='name' font-weight='bold'>{caption.name}</tspan>{caption.details}</text></svg>
    <polyline class='leader' fill='none' stroke='black' stroke-width='2.5'
      points='{middle},{foot} {middle},{foot + 30} {pin.x},{bend} {pin.x},{pin.y}'/>
    <circle cx='{pin.x}' cy='{pin.y}' r='11'/>

    """
}

// `number` counts from 1, up to `count`.
pub data Header { heading: Str, number: Int, count: Int }

fn header_html(header: Header, page: Page, scale: Scale) -> Html {
  (from, to) = (format.bearing_text(page.left), format.bearing_text(page.left + page.degrees))
  length = length_of(header.heading, heading_size, page_width - 1000)
  count = page.left_out.size.with_noun("peak", "peaks")
  left_out: Html = if page.left_out.is_empty() {
    ""
  } else {
    "<text x='{page_width}' y='220' font-weight='bold' text-anchor='end'>{count} left out: see the index</text>"
  }

  """
    <g class='header'>
    <text xml:space='preserve' y='100' font-size='{heading_size}' font-weight='bold' textLength='{length}'
      lengthAdjust='spacingAndGlyphs'>{header.heading}</text>
    <text x='{page_width}' y='100' font-size='{heading_size}' text-anchor='end'>Page {header.number} of {header.count}</text>
    <text y='220'>{from} to {to} true. Heights are stretched ×{scale.stretch}. Nearer ridges are heavier.</text>
    {left_out}</g>

    """
}

// The ridges have to be those along `bearings(page)`.
pub fn draw(
  header: Header,
  page: Page,
  sightings: [Sighting],
  ridges: [List<Crest>],
  declination: F64? = none,
) -> Html {
  require ridges.size == rays

  // The labels take the room that the longest needs, and their lines a quarter of what's left.
  captions = page.labelled.map(i => Caption(sightings[i]))
  label_height = captions.map(caption => caption.length() + 2 * label_indent).max() else 0
  foot = heading_height + label_height
  bottom = page_height - compass_height * (if declination is none { 1 } else { 2 })
  top = foot + (bottom - foot) / 4

  summits = page.labelled.map(i => sightings[i].line.summit)
  skyline = picture.skyline_angles(ridges)
  scale = Scale.fitting(skyline + summits.map(summit => summit.angle), page, top, bottom)
  pins = List.filled_by(summits.size, id => {
    Pin { id, x: sheet_scales.x_of(page, summits[id].bearing), y: scale.y_of(summits[id].angle) }
  })

  labels = sheet_labels.lay_out(pins, page_width)
    .map(label => label_html(label, captions[label.pin.id], label_height, top))
  var parts: List<Html> = [
    header_html(header, page, scale),
    ridges_html(ridges, scale),
    scale.html(),
    sheet_scales.compass_html(page, bottom),
  ]

  if declination is some(east) {
    parts.push(sheet_scales.compass_html(page, bottom + compass_height, east))
  }

  """
    <svg class='page' width='{page_width / 10}pt' height='{page_height / 10}pt'
      viewBox='0 0 {page_width} {page_height}' font-size='{text_size}'>
    {parts}{labels}</svg>

    """
}
