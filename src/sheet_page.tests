import random
import ./printed { Element, select }
import ./sightings { sighting }

const north = Page { left: -30.0, degrees: 60.0, labelled: [], left_out: [], too_close: [] }

fn drawn(page: Page, ridges: [List<Crest>], crowd: [Sighting] = []) -> List<Element> {
  header = Header { heading: "From <Home>", number: 2, count: 6 }
  printed.elements(draw(header, page, crowd, ridges).text())
}

fn no_ridges() -> List<List<Crest>> { List.filled(rays, []) }

test "a page has the heading, its number and its stretch" {
  expect select(drawn(north, no_ridges()), "header", "text").map(text => text.text) == [
    "From <Home>",
    "Page 2 of 6",
    "330.0° to 30.0° true. Heights are stretched ×5.0. Nearer ridges are heavier.",
  ]
}

test "a page has at least 600 rays, each drawn on its own bearing" {
  expect bearings(north).size >= 600
  for ray, bearing in bearings(north) {
    expect sheet_scales.x_of(north, bearing) == left + ray * ray_spacing
  }
}

test "each ridge is one line across the page, and nearer ones are heavier" {
  crests = [300.0, 4000.0, 5001.0, 150_000.0, 1_000_000.0].map(distance => {
    Crest { distance: F32(distance), angle: F32(distance.log10()) }
  })

  lines = select(drawn(north, List.filled(rays, crests)), "ridges", "polyline")
  expect lines.size == crests.size
  for i, line in lines {
    points = line.points()
    expect points.map(point => point.0) == List.filled_by(rays, ray => ray * ray_spacing)
    expect points.all(point => point.1 == points[0].1)
    if i == 0 { continue }
    expect points[0].1 < lines[i - 1].points()[0].1
    expect 2.0 <= line.number("stroke-width") < lines[i - 1].number("stroke-width")
  }
}

fn label_for(name: Str) -> Text {
  all = drawn(Page { ..north, labelled: [0] }, no_ridges(), [sighting(name, 3.0)])
  select(all, "label", "text")[0].text
}

test "a name of up to 32 characters shows as it's written" {
  name = each(
    `<b>Tom & "Jerry's"</b> &amp;`,
    "]]></svg><script>  <!--",
    "W".repeat(32),
    "富".repeat(32),
    "e\u{301}".repeat(32),
    "הר חרמון",
  )
  expect label_for(name) == "{name} 1000 m, 5.0 km"
}

test "a longer name is cut between characters" {
  letter = each("W", "e\u{301}", "&")
  expect label_for(letter.repeat(33)) == "{letter.repeat(31)}… 1000 m, 5.0 km"
}

type Point = (Int, Int)

fn side(a: Point, b: Point, c: Point) -> Int {
  ((b.0 - a.0) * (c.1 - a.1) - (b.1 - a.1) * (c.0 - a.0)).sign()
}

fn lines_cross(a: [Point], b: [Point]) -> Bool {
  for i in 1..a.size {
    for j in 1..b.size {
      if side(a[i - 1], a[i], b[j - 1]) * side(a[i - 1], a[i], b[j]) < 0
          and side(b[j - 1], b[j], a[i - 1]) * side(b[j - 1], b[j], a[i]) < 0 {
        return true
      }
    }
  }

  false
}

// The last has one character that's wider than the page.
const endings: List<Text> = ["", " Bluff", "富".repeat(40), "\u{1100}".repeat(200)]

test "labels are apart and on the page, and each has a clear line to its summit" (seed: u32) {
  var rng = random.new(seed)
  (facing, span) = (sightings.any_facing(edit rng), sightings.any_span(edit rng))
  crowd = sightings.any_crowd(edit rng, facing, endings[..1 + rng.below(endings.size)])
  page = sheet_plan.plan(crowd, facing, span).max_by(page => page.labelled.size) else panic("none")
  all = drawn(page, no_ridges(), crowd)
  (boxes, texts) = (select(all, "label", "svg"), select(all, "label", "text"))
  lines = select(all, "leader", "polyline").map(line => line.points())
  ids = texts.map(text => text.text[1..].cut('>').0.to_int() else panic("a name has its index"))
  expect ids.sorted() == page.labelled.sorted() and lines.size == ids.size

  notice = select(all, "header", "text").first_where(text => text.text.contains("left out"))
  expect (notice?.text.cut(' ').0.to_int() else 0) == page.left_out.size

  // The angles are read off the page's own scale. A number is 25 below its mark.
  marks = select(all, "angles", "text").map(text => (text.degrees() else 999.0, text.number("y")))
  (lowest, highest) = (marks[0], marks[marks.size - 1])
  for i, box in boxes {
    (x, width, foot) =
      (box.number("x"), box.number("width"), box.number("y") + box.number("height"))
    expect 0.0 <= x <= F64(page_width) - width and width >= 1.2 * F64(text_size)
    expect boxes[..i].all(other => other.number("x") + other.number("width") <= x)
    expect 0.0 < -texts[i].number("x") - texts[i].number("textLength")
    expect -texts[i].number("x") < box.number("height") and foot == F64(lines[0][0].1)

    (line, summit) = (lines[i], crowd[ids[i]].line.summit)
    expect x < F64(line[0].0) < x + width
    expect line.all(point => foot <= F64(point.1) < F64(page_height - compass_height))
    expect lines[..i].all(other => not lines_cross(line, other))
    end = line[line.size - 1]
    share = (summit.bearing - page.left).floor_mod(360.0) / page.degrees
    expect (F64(end.0 - left) - share * F64(across)).abs() <= 0.501
    rise = (summit.angle - lowest.0) / (highest.0 - lowest.0)
    expect (F64(end.1 + 25) - (lowest.1 + rise * (highest.1 - lowest.1))).abs() <= 3.0
  }
}
