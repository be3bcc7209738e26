import random
import ./sightings { sighting }

fn crowd_at(bearing: F64, count: Size) -> List<Sighting> {
  List.filled(count, sighting("Knob", bearing))
}

fn widths(crowd: [Sighting], facing: F64, span: Span) -> List<F64> {
  plan(crowd, facing, span).map(page => page.degrees)
}

test "it starts with the fewest equal pages of at most 60°" {
  expect widths([], 180.0, 360.0) == List.filled(6, 60.0)
  expect widths([], 180.0, 60.0) == [60.0]
  expect widths([], 180.0, 61.0) == [30.5, 30.5]
  expect widths([], 180.0, 1.0) == [1.0]
}

test "a page with over 80 peaks is halved, down to 1° and no further" {
  expect widths(crowd_at(100.3, 80), 90.0, 60.0) == [60.0]
  expect widths(crowd_at(100.3, 81), 90.0, 60.0) == [30.0, 7.5, 1.875, 1.875, 3.75, 15.0]
  expect widths(crowd_at(90.5, 81), 90.0, 2.0) == [1.0, 1.0]
  expect widths(crowd_at(90.5, 81), 90.0, 1.999) == [1.999]
}

test "both ends of the span are on the sheet, and a join is on the later page" {
  noise = each(-0.000_000_001, 0.0, 0.000_000_001)
  crowd = [0.0, 45.0, 90.0, 90.001, 359.999].map(at => sighting("A", (at + noise).floor_mod(360.0)))
  expect plan(crowd, 45.0, 90.0).map(page => page.labelled) == [[0], [1, 2]]
  expect plan(crowd, 180.0, 360.0).map(page => page.labelled) == [[0, 1], [2, 3], [], [], [], [4]]
}

// Halves a page that has over 80 peaks, again and again, but never to under 1°. The peaks are those
// at these offsets from the span's left.
fn plain_pages(offsets: [F64], from: F64, degrees: F64) -> List<(F64, F64)> {
  half = degrees / 2.0
  if offsets.count(at => from <= at < from + degrees) <= 80 or half < 1.0 {
    return [(from, degrees)]
  }

  plain_pages(offsets, from, half) + plain_pages(offsets, from + half, half)
}

test "the pages and their peaks are those of the plain rule" (seed: u32) {
  var rng = random.new(seed)
  (facing, span) = (sightings.any_facing(edit rng), sightings.any_span(edit rng))
  crowd = sightings.any_crowd(edit rng, facing)
  left = facing - span / 2.0
  offsets = crowd.map(one => (one.line.summit.bearing - left).floor_mod(360.0))
  all = List.filled_by(crowd.size, i => i)
  wanted = all.filter(i => crowd[i].line.verdict is :visible and not crowd[i].is_here)

  var count = 1
  while span / F64(count) > 60.0 { count += 1 }
  expected = List
    .filled_by(count, i => {
      plain_pages(wanted.map(k => offsets[k]), span * F64(i) / F64(count), span / F64(count))
    })
    .flat_map(pages => pages)

  pages = plan(crowd, facing, span)
  expect pages.size == expected.size
  for number, page in pages {
    (from, degrees) = expected[number]
    expect (page.left - left - from).abs() < 1e-9 and (page.degrees - degrees).abs() < 1e-9
    here = all.filter(i => from <= offsets[i] < from + degrees)
    expect (page.labelled + page.left_out).sorted() == here.filter(i => wanted.has(i))
    expect page.too_close == here.filter(i => crowd[i].line.verdict is :uncharted(_) | :grazing(_))
    expect page.labelled.size == min(80, page.labelled.size + page.left_out.size)
    for out in page.left_out {
      expect page.labelled.all(kept => comes_first(crowd, kept, out))
    }
  }
}

fn comes_first(crowd: [Sighting], i: Int, j: Int) -> Bool {
  (a, b) = (crowd[i], crowd[j])
  heights = [a, b].map(one => one.peak.height else one.under else panic("it's visible"))
  if heights[0] != heights[1] { return heights[0] > heights[1] }
  if a.line.summit.distance == b.line.summit.distance { return i < j }
  a.line.summit.distance < b.line.summit.distance
}
