// Shares the span out among the sheet's pages, and chooses the peaks that each one labels.
import ./panorama { Span }
import ./report
import ./survey { Sighting }

pub const max_labels = 80
const max_page_degrees = 60.0
const min_page_degrees = 1.0

// A peak that's due north or south misses its bearing by less than this, to either side.
const bearing_rounding = 0.000_000_1

// The span, cut into slices as narrow as a page may be. Each page is a run of whole slices, so no
// rounding can put a peak on two pages, or between them.
data Slices { left: F64, span: Span, first_pages: Size, per_page: Size }
  where first_pages >= 1 and per_page >= 1

fn Slices.new(facing: F64, span: Span) -> Slices {
  first_pages = (span / max_page_degrees).ceil().to_int() else panic("a span is at most 360")
  var per_page = 1
  while span / F64(first_pages * per_page * 2) >= min_page_degrees { per_page *= 2 }
  Slices { left: facing - span / 2.0, span, first_pages, per_page }
}

fn Slices.count(self) -> Int { @first_pages * @per_page }

fn Slices.degrees(self, slices: Int) -> F64 { @span * F64(slices) / F64(@count()) }

// Returns none for a bearing that's outside the span.
fn Slices.find(self, bearing: F64) -> Int? {
  offset = (bearing - @left + bearing_rounding).floor_mod(360.0)
  if offset > @span + 2.0 * bearing_rounding { return none }
  (offset / @degrees(1)).floor().to_int_clamped(0, @count() - 1)
}

// A page shows `degrees` clockwise from the bearing `left`, which may be under 0 or over 360. Its
// lists hold indexes of sightings.
pub data Page {
  left: F64,
  degrees: F64,
  labelled: List<Int>,
  left_out: List<Int>,
  too_close: List<Int>,
}

// `slice_of` has each sighting's slice.
type Planner { sightings: [Sighting], slices: Slices, slice_of: List<Int?> }

// Returns the sightings in the slices from `first` up to `end`.
fn Planner.within(self, first: Int, end: Int) -> List<Int> {
  var found = List<Int>()
  for i, slice in @slice_of {
    if slice is some(at) and first <= at < end { found.push(i) }
  }

  found
}

// Returns one page for these slices, or halves it if it's crowded.
fn Planner.pages(self, first: Int, end: Int) -> List<Page> {
  inside = @within(first, end)
  wanted = inside.filter(i => panorama.is_drawn(@sightings[i]))
  if wanted.size > max_labels and end - first > 1 {
    middle = first + (end - first) / 2
    return @pages(first, middle) + @pages(middle, end)
  }

  // The sort is stable, so the list's order settles a tie.
  ranked = wanted.sorted_by(i => (-@sightings[i].peak.height, @sightings[i].line.summit.distance))
  room = min(ranked.size, max_labels)
  [
    Page {
      left: @slices.left + @slices.degrees(first),
      degrees: @slices.degrees(end - first),
      labelled: copy ranked[..room],
      left_out: copy ranked[room..],
      too_close: inside.filter(i => report.is_too_close(@sightings[i])),
    },
  ]
}

// Returns the pages in clockwise order.
pub fn plan(sightings: [Sighting], facing: F64, span: Span) -> List<Page> {
  slices = Slices(facing, span)
  slice_of = sightings.map(sighting => slices.find(sighting.line.summit.bearing))
  planner = Planner { sightings, slices, slice_of }
  var pages = List<Page>(), first = 0
  for _ in 0..slices.first_pages {
    pages.append(planner.pages(first, first + slices.per_page))
    first += slices.per_page
  }

  pages
}
