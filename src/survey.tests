import random
import ./earth { Place }
import ./grid { Spot }
import ./plain_geometry
import ./plain_layers
import ./untiled_sweep
import ./verdict { Verdict }
import ./worlds { eye_at, peak_at, usual_limits }

// Looks due south along the middle of the grid, from its first row to a peak on its last but one.
fn look_south(ground: Grid, eye_height: F64, peak_height: F64, refraction: F64 = 0.13) -> Verdict {
  peak = peak_at(ground, Spot { row: F64(ground.rows - 2), column: 1.0 }, peak_height)
  eye = Eye { ..eye_at(ground, 0.0, 1.0, eye_height), refraction }
  look_around(ground, eye, [peak], Limits { ..usual_limits, margin: 0.5 }).sightings[0].line.verdict
}

test "a wall hides what's behind it, and not what's in front" {
  wall_at = each(10, 41)
  ground = worlds.shaped(42, 3, (row, _) => if row == wall_at { 900.0 } else { 0.0 })
  match look_south(ground, 100.0, 300.0) {
    :hidden(by) => expect wall_at == 10 and (by.spot.row - 10.0).abs() < 0.001
    :visible => expect wall_at == 41
    :grazing(_) | :uncharted(_) => panic("this isn't close")
  }
}

test "a wall on the line hides a peak, whichever side of it has no heights" {
  blank_column = each(0, 2)
  ground = worlds.shaped(42, 3, (row, column) => {
    if column == blank_column { F64.nan() } else if row == 10 { 900.0 } else { 0.0 }
  })

  expect look_south(ground, 100.0, 300.0) is :hidden(by) and (by.spot.row - 10.0).abs() < 0.001
}

test "a peak on the grid's last point is visible, on any side" {
  ground = worlds.shaped(11, 11, (_, _) => 0.0)
  (along, side) = (F64(each(0..=10)), each(0.0, 10.0))
  spot = each(Spot { row: along, column: side }, Spot { row: side, column: along })
  eye = eye_at(ground, 5.0, 5.0, 50.0)
  view = look_around(ground, eye, [peak_at(ground, spot, 300.0)], usual_limits)
  expect view.sightings[0].line.verdict is :visible
}

// From 100 m up, the horizon is 35.7 km off, or 38.3 km with refraction. So at 100 km, the sea
// hides all that's under 325 m, or 261 m.
test "the sea hides a low island, and the bending of light brings it back" {
  sea = worlds.shaped(902, 3, (_, _) => 0.0)
  expect look_south(sea, 100.0, 320.0, 0.0) is :hidden(_)
  expect look_south(sea, 100.0, 330.0, 0.0) is :visible
  expect look_south(sea, 100.0, 256.0) is :hidden(_)
  expect look_south(sea, 100.0, 266.0) is :visible
}

test "a peak that's listed below the ground is raised to it" {
  ground =
    worlds.shaped(12, 3, (row, _) => if row == 10 { 500.0 } else if row == 5 { 150.0 } else { 0.0 })
  expect look_south(ground, 100.0, 10.0) is :visible
}

test "a peak stands at the higher of its two heights, even by a metre" {
  ground = worlds.shaped(5, 5, (_, _) => 100.0)
  (listed, expected) = each((99.0, 100.0), (101.0, 101.0))
  peak = peak_at(ground, Spot { row: 4.0, column: 2.0 }, listed)
  eye = eye_at(ground, 0.0, 0.0, 102.0)
  expect look_around(ground, eye, [peak], usual_limits).sightings[0].line.summit
    == eye.look_at(peak.place(), expected)
}

test "each sighting has the grid's height under its own peak, however many jobs look them up" {
  ground = worlds.shaped(20, 10, (row, column) => F64(row * 10 + column))
  list = List.filled_by(each(0, 1, 64, 65, 201), i => {
    peak_at(ground, Spot { row: F64(i / 10), column: F64(i % 10) }, 500.0)
  })

  eye = eye_at(ground, 0.0, 0.0, 102.0)
  expect look_around(ground, eye, list, usual_limits).sightings.map(sighting => sighting.under)
    == List<KnownHeight?>.filled_by(list.size, i => if i < 200 { F64(i) } else { none })
}

test "a peak that's exactly at the range is within it" {
  ground = worlds.shaped(5, 5, (_, _) => 100.0)
  peak = peak_at(ground, Spot { row: 4.0, column: 2.0 }, 100.0)
  eye = eye_at(ground, 0.0, 0.0, 102.0)
  range = eye.look_at(peak.place(), 100.0).distance
  expect look_around(ground, eye, [peak], Limits { ..usual_limits, range }).sightings.size == 1
  expect look_around(ground, eye, [peak], Limits {
    ..usual_limits,
    range: range - 1e-6,
  }).sightings.size == 0
}

test "the summit underfoot is visible, and a peak off the grid is too close to call" {
  ground = worlds.shaped(5, 5, (_, _) => 100.0)
  list = [2.0, 4.2, 40.0].map(row => peak_at(ground, Spot { row, column: 2.0 }, 100.0))
  eye = eye_at(ground, 2.0, 2.0, 102.0)
  verdicts =
    look_around(ground, eye, list, usual_limits).sightings.map(sighting => sighting.line.verdict)
  expect verdicts[..] is [:visible, :uncharted(_), :uncharted(_)]
}

// Looks from the middle of a plain at peaks that are so many metres north and east, to within 0.1%.
fn which_are_here(offsets: [(F64, F64)]) -> List<Bool> {
  ground =
    worlds.shaped(9, 9, (row, column) => if (row, column) == (3, 3) { F64.nan() } else { 0.0 })
  list = offsets.map(((north, east)) => {
    peak_at(ground, Spot { row: 4.0 - north / 111.07, column: 4.0 + east / 82.85 }, 30.0)
  })

  eye = eye_at(ground, 4.0, 4.0)
  look_around(ground, eye, list, usual_limits).sightings.map(sighting => sighting.is_here)
}

test "the walker is at each visible peak within 50 m, and at the nearest if it's within 200 m" {
  expect which_are_here([(0.0, 50.1), (0.0, 49.9), (0.0, 0.0)]) == [false, true, true]
  expect which_are_here([(-150.0, 0.0), (0.0, 149.0)]) == [false, true]
  expect which_are_here([(-199.8, 0.0)]) == [true]
  expect which_are_here([(-200.2, 0.0)]) == [false]
}

test "a nearer peak stops \"you are here\" even if it's too close to call, but one as near doesn't" {
  expect which_are_here([(-150.0, 0.0), (60.0, -40.0)]) == [false, false]

  east = F64(each(51..=80))
  expect which_are_here([(-90.0, east), (-90.0, -east), (-90.0, east)]) == [true, true, true]
}

test "two walls make two layers, beside a peak's own ray" {
  ground =
    worlds.shaped(60, 9, (row, _) => if row == 10 { 50.0 } else if row == 40 { 400.0 } else { 0.0 })
  eye = eye_at(ground, 0.0, 4.0, 100.0)
  list = [peak_at(ground, Spot { row: 50.0, column: 4.0 }, 100.0)]
  view = look_around(ground, eye, list, usual_limits, [181.0, 0.0])
  expect view.ridges[0].map(crest => (crest.distance / 111.1).round()) == [10.0, 40.0]
  expect view.ridges[1].is_empty()
  expect view.sightings[0].line.verdict is :hidden(_)
}

// The rules in NOTES.md, from the plain geometry. Each bound allows for the angles' tolerance.
fn expect_fair(
  ground: Grid,
  eye: Eye,
  edges: [(plain_geometry.Point, plain_geometry.Point)],
  line: Sightline,
) {
  summit = line.summit
  nearer = plain_geometry.crossings(edges, summit.bearing, summit.distance)
  var has_gap = false, may_block = false, must_block = false
  for crossing in nearer {
    has_gap = has_gap or crossing.angle.is_nan()
    margin = (5.0 / max(crossing.distance, 1000.0)).to_degrees()
    above = crossing.angle - summit.angle
    is_own = summit.distance - crossing.distance <= 200.0
    may_block = may_block or above > (if is_own { margin } else { -margin - 0.002 })
    if above > (if is_own { margin + 0.002 } else { -margin }) {
      expect line.verdict is not :visible
    }

    must_block = must_block or (not is_own and above > margin + 0.002)
  }

  if must_block { expect line.verdict is :hidden(_) }

  // A line through a grid point may have a gap on one side of it, within the rounding of a bearing.
  crosses_gap = has_gap and [-0.0001, 0.0001].all(turn => {
    beside = plain_geometry.crossings(edges, summit.bearing + turn, summit.distance)
    beside.any(crossing => crossing.angle.is_nan())
  })

  match line.verdict {
    :visible => expect not crosses_gap
    :grazing(_) => expect may_block and not crosses_gap
    :uncharted(distance) => expect has_gap or distance == summit.distance
    :hidden(by) => {
      // The spot that's blamed is real ground, on the line, nearer, and higher in the view.
      height = ground.height_at(by.spot) else panic("only known ground can hide a peak")
      seen = eye.look_at(ground.place_of(by.spot), height)
      expect earth.turn(seen.bearing, summit.bearing).abs() < 0.01
      expect seen.distance < summit.distance and seen.angle > summit.angle
      expect (seen.distance - by.distance).abs() < 0.05
    }
  }
}

test "each peak within range gets one verdict, which the plain geometry bears out" (seed: u32) {
  var rng = random.new(seed)
  (ground, eye) = worlds.any_world(edit rng)
  list = List.filled_by(rng.below(25), _ => {
    peak_at(ground, worlds.any_spot(edit rng, ground), 480.0 + 500.0 * rng.float().powi(3))
  })

  range = [900.0, 20_000.0][rng.below(2)]
  sightings = look_around(ground, eye, list, Limits { ..usual_limits, range }).sightings
  expect sightings.map(sighting => sighting.peak)
    == list.filter(peak => eye.look_at(peak.place(), peak.height else 0.0).distance <= range)

  edges = plain_geometry.edges_of(ground, eye)
  for sighting in sightings {
    expect sighting.line.summit.bearing == eye.look_at(sighting.peak.place(), 0.0).bearing
    expect_fair(ground, eye, edges, sighting.line)
  }
}

test "an even slope hides no peak that stands on it, in line with the grid or not" (seed: u32) {
  var rng = random.new(seed)
  (southward, eastward) = (200.0 * rng.float() - 100.0, 200.0 * rng.float() - 100.0)
  ground = worlds.any_small_grid(edit rng, (row, column) => {
    500.0 + southward * F64(row) + eastward * F64(column)
  })

  for _ in 0..10 {
    place = worlds.any_place_on_a_line(edit rng, ground)
    under = ground.height_at(ground.spot_of(place)) else panic("it's on the grid")
    list = List.filled_by(30, i => {
      other = ground.place_of(worlds.any_spot(edit rng, ground))
      at = [
        Place { ..place, latitude: other.latitude },
        Place { ..other, latitude: place.latitude },
        other,
      ][i % 3]
      height = ground.height_at(ground.spot_of(at)) else panic("it's on the grid")
      Peak { name: "Peak", latitude: at.latitude, longitude: at.longitude, height: height + 40.0 }
    })

    eye = Eye { place, height: under + 2.0, refraction: 0.13 }
    for sighting in look_around(ground, eye, list, Limits {
      ..usual_limits,
      margin: 0.0,
    }).sightings {
      expect sighting.line.verdict is not (:hidden(_) | :grazing(_))
    }
  }
}

test "a peak with no height at all is neither visible nor hidden, on any ground" (seed: u32) {
  var rng = random.new(seed)
  (ground, eye) = worlds.any_world(edit rng)
  list = List.filled_by(25, _ => {
    spot = worlds.any_spot(edit rng, ground)
    peak_at(ground, Spot { ..spot, row: spot.row * 2.0 }, none)
  })

  sightings = look_around(ground, eye, list, usual_limits).sightings
  expect sightings.map(sighting => sighting.peak) == list
  for sighting in sightings {
    expect sighting.height() == ground.height_at(ground.spot_of(sighting.peak.place()))
    if sighting.height() is none { expect sighting.line.verdict is :uncharted(_) }
  }
}

// Returns the one or two points whose heights make up that of a spot on an edge.
fn points_under(spot: Spot) -> List<Spot> {
  [
    Spot { row: (spot.row + 1e-6).floor(), column: (spot.column + 1e-6).floor() },
    Spot { row: (spot.row - 1e-6).ceil(), column: (spot.column - 1e-6).ceil() },
  ]
}

test "a verdict needs no heights but those under the line to the peak" (seed: u32) {
  var rng = random.new(seed)
  (rows, columns) = (2 + rng.below(40), 2 + rng.below(8))
  heights = List.filled_by(rows * columns, _ => 300.0 * rng.float().powi(4))
  whole = worlds.shaped(rows, columns, (row, column) => heights[row * columns + column])
  (from, to) = (worlds.any_point(edit rng, whole), worlds.any_point(edit rng, whole))
  eye = eye_at(whole, from.row, from.column, 302.0)
  list = [peak_at(whole, to, 100.0 * rng.float())]
  expected = look_around(whole, eye, list, usual_limits).sightings[0].line

  (edges, summit) = (plain_geometry.edges_of(whole, eye), expected.summit)
  under = plain_geometry.crossings(edges, summit.bearing, summit.distance - 0.001)
  needed = under.flat_map(crossing => points_under(crossing.spot)) + [to]
  bare = worlds.shaped(rows, columns, (row, column) => {
    is_needed = needed.has(Spot { row: F64(row), column: F64(column) })
    if is_needed { heights[row * columns + column] } else { F64.nan() }
  })

  match (look_around(bare, eye, list, usual_limits).sightings[0].line.verdict, expected.verdict) {
    (:hidden(a), :hidden(b)) | (:grazing(a), :grazing(b)) =>
      expect (a.angle - b.angle).abs() <= 0.001
    (:uncharted(_), :uncharted(_)) => expect under.any(crossing => crossing.angle.is_nan())
    (found, wanted) => expect found == wanted
  }
}

test "passing over low ground changes no verdict and no ridge" (seed: u32) {
  var rng = random.new(seed)
  (ground, eye) = worlds.any_hills(edit rng)
  expect_as_untiled(edit rng, ground, eye)
}

test "passing over unbroken ground, far from the grid's edges, changes no verdict and no ridge" {
  var rng = random.new(each(0..24))
  (ground, eye) = worlds.any_wide_hills(edit rng)
  expect_as_untiled(edit rng, ground, eye)
}

fn expect_as_untiled(edit rng: random.Rng, ground: Grid, eye: Eye) {
  limits = Limits {
    range: worlds.any_range(edit rng, ground),
    margin: [0.0, 5.0, 300.0][rng.below(3)],
  }

  list = List.filled_by(10, _ => {
    peak_at(ground, worlds.any_spot(edit rng, ground), eye.height * rng.float())
  })

  bearings = List.filled_by(10, _ => rng.float() * 360.0) + [0.0, 90.0]
  view = look_around(ground, eye, list, limits, bearings, 1 + rng.below(3))
  summits = view.sightings.map(sighting => sighting.line.summit.bearing)
  untiled = untiled_sweep.crossings(ground, eye, limits.range, bearings + summits)
  for ray, found in view.ridges { expect found == plain_layers.ridges(untiled[ray]) }
  for i, sighting in view.sightings {
    var line = line_to(eye, sighting.peak, ground.height_at(ground.spot_of(sighting.peak.place())))
    for crossing in untiled[bearings.size + i] { line.meet(crossing, limits.margin) }
    expect sighting.line.verdict == line.verdict
  }
}
