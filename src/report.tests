import random
import ./grid { Spot }
import ./worlds { eye_at, near_limits, peak_at, usual_limits }

// Reports from the north end of a plain that has a wall 300 m high across its row 40.
fn report_on(places: [(Str, F64, F64, F64)]) -> Text {
  ground = worlds.shaped(100, 41, (row, _) => if row == 40 { 300.0 } else { 0.0 })
  list = places.map(((name, row, column, height)) => {
    peak_at(ground, Spot { row, column }, height, name)
  })

  eye = eye_at(ground, 0.0, 20.0, 100.0)
  limits = survey.Limits { ..usual_limits, range: 50_000.0 }
  list_peaks(ground, survey.look_around(ground, eye, list, limits).sightings)
}

test "each peak is listed under its verdict, with the reason" {
  expect report_on([
    ("Home", 0.0, 20.0, 98.0),
    ("Wall", 40.0, 20.0, 300.0),
    ("Low", 80.0, 20.0, 400.0),
    ("Low West", 80.0, 0.0, 400.0),
    ("Level", 80.0, 20.0, 506.0),
    ("Tall", 80.0, 30.0, 900.0),
    ("Beyond", 200.0, 20.0, 5000.0),
    ("Too far", 500.0, 20.0, 5000.0),
  ]) == """

    Visible (3)  Height  Bearing  Distance  Angle
    Home           98 m                0 m         you are here
    Tall          900 m   174.7°    8.9 km  5.09°
    Wall          300 m   180.0°    4.4 km  2.56°

    Too close to call (2)  Height  Bearing  Distance   Angle  Why
    Beyond                 5000 m   180.0°   22.2 km  12.35°  the grid has no heights 11.1 km away
    Level                   506 m   180.0°    8.9 km   2.58°  the line is 1.6 m over Wall, 4.4 km away at -42.0400,146.0200

    Hidden (2)  Height  Bearing  Distance  Angle  Behind
    Low          400 m   180.0°    8.9 km  1.90°  Wall, 4.4 km away at -42.0400,146.0200
    Low West     400 m   190.5°    9.0 km  1.87°  the ridge 827 m W of Wall, 4.5 km away at -42.0400,146.0100

    """
}

test "a line that's just under a ridge says so" {
  expect report_on([("Level", 80.0, 20.0, 500.0)])
    .contains("the line is 1.4 m under an unnamed ridge")
}

test "a ridge with no other listed peak near it" {
  expect report_on([("Low", 80.0, 20.0, 400.0)]).contains("an unnamed ridge, 4.4 km away")
  expect report_on([("Low", 50.0, 20.0, 200.0)]).contains("the ridge 1.1 km N of its summit")
}

test "an empty list says so" {
  expect report_on([]) == "\nNo listed peak is within range.\n"
}

// Returns sightings of peaks that share a few names, some of them off the grid.
fn any_sightings(edit rng: random.Rng, ground: Grid, eye: Eye) -> List<Sighting> {
  names = ["Ossa", "Hidden (1)", "富士山", "Cafe\u{301}", "Mount Pelion East"]
  list = List.filled_by(1 + rng.below(30), _ => {
    spot = worlds.any_spot(edit rng, ground)
    height = 480.0 + 500.0 * rng.float().powi(3)
    peak_at(ground, Spot { ..spot, row: spot.row * 1.1 }, height, names[rng.below(names.size)])
  })

  survey.look_around(ground, eye, list, near_limits).sightings
}

test "the printed list has each peak once, under the heading for its verdict" (seed: u32) {
  var rng = random.new(seed), printed = List<(Text, Text)>()
  (ground, eye) = worlds.any_world(edit rng)
  sightings = any_sightings(edit rng, ground, eye)
  for section in list_peaks(ground, sightings).trim().split_text("\n\n") {
    cells = section.lines().map(line => line.cut_text("  ").0)
    (title, count) = cells[0].cut_text(" (")
    expect count == "{cells.size - 1})"
    for name in cells[1..] { printed.push((title, name)) }
  }

  expected: List<(Text, Text)> = sightings.map(sighting => {
    title: Text = match sighting.line.verdict {
      :visible => "Visible"
      :hidden(_) => "Hidden"
      :grazing(_) | :uncharted(_) => "Too close to call"
    }

    (title, sighting.peak.name)
  })

  expect printed.sorted() == expected.sorted()
}

test "ground is named for the nearest peak within 3 km, as a search of them all finds" (seed: u32) {
  var rng = random.new(seed)
  (ground, eye) = worlds.any_world(edit rng)
  sightings = any_sightings(edit rng, ground, eye)
  place = ground.place_of(worlds.any_spot(edit rng, ground))
  from_there = Eye { ..eye, place }
  distances = sightings.map(sighting => from_there.look_at(sighting.peak.place(), 0.0).distance)
  least = distances.min() else panic("there's a peak")

  // The map around the eye is flat, which is right to a few millimetres here.
  seen = eye.look_at(place, 0.0)
  match Reporter(ground, sightings).nearest_peak(seen.bearing, seen.distance) {
    some(index) => expect distances[index] < min(least, 3000.0) + 0.01
    none => expect least > 3000.0 - 0.01
  }
}
