// Shares the span out among the sheet's pages, and chooses the peaks that each one labels.
import ./picture { Span }
import ./survey { Sighting }

pub const max_labels = 80
const min_page_degrees = 1.0

// A peak that's due north or south misses its bearing by less than this, to either side.
const meridian_rounding = 0.000_000_1

// The span, cut into slices as narrow as a page may be. Each page is a run of whole slices, so no
// rounding can put a peak on two pages, or between them.
data Slices { left: F64, span: Span, first_pages: Size, per_page: Size }
  where first_pages >= 1 and per_page >= 1

fn Slices.new(facing: F64, span: Span) -> Slices {
  first_pages = picture.fewest_pieces(span)
  var per_page = 1
  while span / F64(first_pages * per_page * 2) >= min_page_degrees { per_page *= 2 }
  Slices { left: picture.left_end(facing, span), span, first_pages, per_page }
}

fn Slices.count(self) -> Int { @first_pages * @per_page }

fn Slices.degrees(self, slices: Int) -> F64 { @span * F64(slices) / F64(@count()) }

// Returns none for a bearing that's outside the span.
//
// This allows for rounding, so a bearing that's exactly at an end of the span is inside it.
// `Frame.ray_of` in `panorama` doesn't, so the terminal may leave out a label that the sheet has.
fn Slices.find(self, bearing: F64) -> Int? {
  claim if result is some(slice) { 0 <= slice < @count() }

  offset = (bearing - @left + meridian_rounding).floor_mod(360.0)
  if offset > @span + 2.0 * meridian_rounding { return none }
  (offset / @degrees(1)).floor().to_int_clamped(0, @count() - 1)
}

// A page shows `degrees` clockwise from the bearing `left`, which may be under 0 or over 360. Its
// lists hold indexes of sightings.
pub data Page {
  left: F64,
  degrees: F64,
  labelled: List<Int>,
  left_out: List<Int>,
  too_close: List<Int>,
}

// Returns how many times the pages label a sighting, or count it as left out.
pub spec fn times_named(pages: [Page], id: Int) -> Int {
  pages.sum(page => page.labelled.count(i => i == id) + page.left_out.count(i => i == id))
}

pub spec fn times_doubted(pages: [Page], id: Int) -> Int {
  pages.sum(page => page.too_close.count(i => i == id))
}

// Says whether the pages have a sighting once if it's in view, as what it is, and otherwise not.
spec fn account_for(pages: [Page], id: Int, sighting: Sighting, is_in_view: Bool) -> Bool {
  line = sighting.line
  times_named(pages, id) == Int(is_in_view and line.verdict is :visible and not sighting.is_here)
    and times_doubted(pages, id) == Int(is_in_view and line.verdict is :grazing(_) | :uncharted(_))
}

spec fn is_as_high(sightings: [Sighting], a: Int, b: Int) -> Bool {
  0 <= a < sightings.size
    and 0 <= b < sightings.size
    and (sightings[a].peak.height else sightings[a].under) is some(higher)
    and (sightings[b].peak.height else sightings[b].under) is some(lower)
    and higher >= lower
}

// Says whether a page has at most 80 labels, and only leaves peaks out if it's full of higher ones.
spec fn is_fair(page: Page, sightings: [Sighting]) -> Bool {
  page.labelled.size <= 80 and every out in page.left_out {
    page.labelled.size == 80 and every kept in page.labelled { is_as_high(sightings, kept, out) }
  }
}

// Splits these sightings into those that get a label and those that are left out.
fn choose(sightings: [Sighting], wanted: [Int]) -> (List<Int>, List<Int>) {
  proved require every id in wanted { 0 <= id < sightings.size }
  claim every id: Int {
    result.0.count(i => i == id) + result.1.count(i => i == id) == wanted.count(i => i == id)
  }

  claim result.0.size == min(wanted.size, 80) and result.0.size + result.1.size == wanted.size
  claim every out in result.1 {
    every kept in result.0 { is_as_high(sightings, kept, out) }
  }

  // The sorts are stable, so of two that are as high the nearer comes first, and then the earlier.
  nearest_first = wanted.sorted_by(i => sightings[i].line.summit.distance)
  ranked = nearest_first.sorted_by(i => -sightings[i].visible_height())
  room = min(ranked.size, max_labels)
  (copy ranked[..room], copy ranked[room..])
}

// `slice_of` has each sighting's slice.
type Planner { sightings: [Sighting], slices: Slices, slice_of: List<Int?> }
  where slice_of.size == sightings.size

spec fn Planner.is_within(self, id: Int, first: Int, end: Int) -> Bool {
  @slice_of[id] is some(at) and first <= at < end
}

// Returns the sightings in the slices from `first` up to `end`.
fn Planner.within(self, first: Int, end: Int) -> List<Int> {
  claim every id in result { 0 <= id < @sightings.size }
  claim every id in 0..@sightings.size {
    result.count(i => i == id) == Int(@is_within(id, first, end))
  }

  var found = List<Int>()
  for i, slice in @slice_of {
    invariant every id in 0..@sightings.size {
      found.count(k => k == id) == Int(id < i and @is_within(id, first, end))
    }

    if slice is some(at) and first <= at < end { found.push(i) }
  }

  found
}

// Returns one page for these slices, or halves it if it's crowded.
fn Planner.pages(self, first: Int, end: Int) -> List<Page> {
  claim every id, sighting in @sightings {
    account_for(result, id, sighting, @is_within(id, first, end))
  }

  claim every page in result { is_fair(page, @sightings) }

  inside = @within(first, end)
  wanted = inside.filter(i => @sightings[i].is_drawn())
  if wanted.size > max_labels and end - first > 1 {
    middle = first + (end - first) / 2
    return @pages(first, middle) + @pages(middle, end)
  }

  (labelled, left_out) = choose(@sightings, wanted)
  [
    Page {
      left: @slices.left + @slices.degrees(first),
      degrees: @slices.degrees(end - first),
      labelled,
      left_out,
      too_close: inside.filter(i => @sightings[i].line.verdict.is_too_close()),
    },
  ]
}

// Returns the pages in clockwise order.
pub fn plan(sightings: [Sighting], facing: F64, span: Span) -> List<Page> {
  // Each visible peak in the span, but "you are here", is labelled or left out once, and no other
  // is.
  claim every id, sighting in sightings {
    account_for(
      result,
      id,
      sighting,
      Slices(facing, span).find(sighting.line.summit.bearing) is not none,
    )
  }

  claim every page in result { is_fair(page, sightings) }

  slices = Slices(facing, span)
  slice_of = sightings.map(sighting => slices.find(sighting.line.summit.bearing))
  planner = Planner { sightings, slices, slice_of }
  var pages = List<Page>(), first = 0
  for done in 0..slices.first_pages {
    invariant first == done * slices.per_page
    invariant every id, sighting in sightings {
      account_for(pages, id, sighting, planner.is_within(id, 0, first))
    }

    invariant every page in pages { is_fair(page, sightings) }

    pages.append(planner.pages(first, first + slices.per_page))
    first += slices.per_page
  }

  pages
}
