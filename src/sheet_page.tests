import ./printed { Element, select }

const north = Page { left: -30.0, degrees: 60.0, labelled: [], left_out: [], too_close: [] }

fn drawn(page: Page, ridges: [List<Crest>]) -> List<Element> {
  printed.elements(
    draw(Header { heading: "From <Home>", number: 2, count: 6 }, page, ridges).text()
  )
}

fn no_ridges() -> List<List<Crest>> { List.filled(rays, []) }

test "a page has the heading, its number and its stretch" {
  expect select(drawn(north, no_ridges()), "header", "text").map(text => text.text) == [
    "From <Home>",
    "Page 2 of 6",
    "330.0° to 30.0° true. Heights are stretched ×5.0. Nearer ridges are heavier.",
  ]
}

test "a page has at least 600 rays, each drawn on its own bearing" {
  expect bearings(north).size >= 600
  for ray, bearing in bearings(north) {
    expect sheet_scales.x_of(north, bearing) == left + ray * ray_spacing
  }
}

test "each ridge is one line across the page, and nearer ones are heavier" {
  crests = [300.0, 4000.0, 5001.0, 150_000.0, 1_000_000.0].map(distance => {
    Crest { distance: F32(distance), angle: F32(distance.log10()) }
  })

  lines = select(drawn(north, List.filled(rays, crests)), "ridges", "polyline")
  expect lines.size == crests.size
  for i, line in lines {
    points = line.points()
    expect points.map(point => point.0) == List.filled_by(rays, ray => ray * ray_spacing)
    expect points.all(point => point.1 == points[0].1)
    if i == 0 { continue }
    expect points[0].1 < lines[i - 1].points()[0].1
    expect 2.0 <= line.number("stroke-width") < lines[i - 1].number("stroke-width")
  }
}
