import random
import ./earth
import ./grid
import ./panorama
import ./peaks { Peak }
import ./printed { select }
import ./report
import ./sheet_scales
import ./sightings
import ./worlds { eye_at, near_limits, peak_at }

// Returns the rows under one of the list's headings, as their cells.
fn section(list: Str, title: Str) -> List<List<Text>> {
  (_, some(rest)) = list.cut_text("\n{title} (") else return []
  rest.cut_text("\n\n").0.lines()[1..].map(row => {
    row.split_text("  ").filter(cell => not cell.is_blank()).map(cell => copy cell.trim())
  })
}

test "the sheet agrees with the list, and with the terminal's counts" (seed: u32) {
  var rng = random.new(seed)
  (ground, eye) = worlds.any_world(edit rng)
  var spot = worlds.any_spot(edit rng, ground)
  changes = [2, 100][rng.below(2)]
  list = List.filled_by(rng.below(200), i => {
    if rng.below(changes) == 0 { spot = worlds.any_spot(edit rng, ground) }
    height: F64? = if rng.below(4) == 0 { none } else { 480.0 + 900.0 * rng.float() }
    peak_at(ground, spot, height, "<{i}>")
  })

  (facing, span) = (sightings.any_facing(edit rng), sightings.any_span(edit rng))
  found = survey.look_around(ground, eye, list, near_limits)
  pages = sheet_plan.plan(found.sightings, facing, span)
  no_ridges = List<List<Crest>>.filled(pages.size * rays, [])
  all = printed.elements(draw("From Home", pages, found.sightings, no_ridges))
  listing = report.list_peaks(ground, found.sightings)

  // Each label's text, and the number of the page that it's on.
  var labels = Map<Text, Int>(), number = 0
  for element in all {
    if element.tag.get("class") == "page" { number += 1 }
    if element.tag.get("class") != "label" { continue }
    expect not labels.has(element.text)
    labels[element.text] = number
  }

  in_span = found.sightings
    .filter(one => earth.turn(facing, one.line.summit.bearing).abs() <= span / 2.0)
    .map(one => copy one.peak.name)
  index = printed.index_rows(all)
  var (labelled, left_out, too_close) = (0, 0, 0)
  for row in section(listing, "Visible") {
    if row.last() == "you are here" or not in_span.has(row[0]) { continue }
    start = row[..4].join("|")
    if labels.get("{row[0]} {row[1]}, {row[3]}") is some(page) {
      expect index.has("{start}|{page}|")
      labelled += 1
    } else {
      expect index.any(entry => entry.starts_with(start) and entry.ends_with("|left out"))
      left_out += 1
    }
  }

  for row in section(listing, "Too close to call") {
    if not in_span.has(row[0]) { continue }
    start: Text = "{row[0]}|{if row[1].ends_with(" m") { row[1][..] } else { "" }}|"
    expect index.any(entry => entry.starts_with(start) and entry.ends_with("|too close to call"))
    too_close += 1
  }

  expect labels.size == labelled and index.size == labelled + left_out + too_close
  expect summary("f", pages)
    == "Wrote f: panorama pages {number}, labels {labelled}, left out {left_out}\n"
}

test "a blank height is just as if the grid's had been listed, but for its mark" (seed: u32) {
  var rng = random.new(seed), blank = List<Peak>(), filled = List<Peak>(), marked = List<Text>()
  (ground, eye) = worlds.any_world(edit rng)
  var spot = worlds.any_spot(edit rng, ground)
  changes = [2, 100][rng.below(2)]
  for i in 0..rng.below(150) {
    if rng.below(changes) == 0 { spot = worlds.any_spot(edit rng, ground) }
    under = ground.height_at(ground.spot_of(ground.place_of(spot))) else continue
    peak = peak_at(ground, spot, under, "<{i}>")
    if rng.below(2) == 0 {
      blank.push(Peak { ..peak, height: none })
      filled.push(peak)
      marked.push(peak.name)
    } else {
      listed = Peak { ..peak, height: under + [-0.1, 0.0, 0.1, 300.0][rng.below(4)] }
      blank.push(listed)
      filled.push(listed)
    }
  }

  frame = panorama.Frame { facing: 180.0, span: 360.0, width: 40 }
  views = [blank, filled].map(
    list => survey.look_around(ground, eye, list, near_limits, frame.bearings())
  )
  expect views[0].sightings.map(one => one.line) == views[1].sightings.map(one => one.line)
  expect panorama.draw(views[0], frame) == panorama.draw(views[1], frame)
  expect sheet_plan.plan(views[0].sightings, 180.0, 360.0)
    == sheet_plan.plan(views[1].sightings, 180.0, 360.0)

  lists = views.map(view => report.list_peaks(ground, view.sightings))
  for title in ["Visible", "Too close to call", "Hidden"] {
    expect section(lists[0], title) == section(lists[1], title).map(row => {
      var cells = copy row
      if marked.has(row[0]) { cells[1] = "~{row[1]}" }
      cells
    })
  }
}

test "each page has the ridges on its own bearings" {
  // The only high ground is a hill to the south-east.
  ground =
    worlds.shaped(41, 41, (row, column) => if (row, column) == (30, 33) { 300.0 } else { 0.0 })
  eye = eye_at(ground, 20.0, 20.0)
  hill = eye.look_at(ground.place_of(grid.Spot { row: 30.0, column: 33.0 }), 300.0)
  pages = sheet_plan.plan([], 180.0, 360.0)
  ridges = survey.ridges_along(ground, eye, near_limits, bearings(pages), 2, each(1000, 16_000))
  expect ridges == survey.look_around(ground, eye, [], near_limits, bearings(pages)).ridges

  third = draw("From Home", pages, [], ridges).split_text("<svg class='page'").list()[3]
  lines = select(printed.elements("<svg {third}"), "ridges", "polyline")
  (x, _) = lines.flat_map(line => line.points()).min_by(point => point.1) else panic("no ridges")
  expect (120.0 + 60.0 * F64(x) / F64(sheet_scales.across) - hill.bearing).abs() < 0.1
}

test "the sheet has no scripts, and nothing to fetch" {
  crowd = [sightings.sighting("<script src=x></script><img src=y>", 5.0)]
  no_ridges = List<List<Crest>>.filled(rays, [])
  text = draw("</title><link href=z>", sheet_plan.plan(crowd, 0.0, 60.0), crowd, no_ridges)
  names = "html head meta title style body svg g text tspan line polyline circle table thead tbody tr th td"
  for element in printed.elements(text) {
    expect names.words().has(element.tag.name[..])
    expect element.tag.attributes.all(((name, _)) => not name.starts_with("on"))
  }

  expect not text.contains("url(") and not text.contains("@import")
  expect text.contains("size: A4 landscape")
}
