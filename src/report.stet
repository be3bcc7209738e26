// The list of peaks under the panorama, which says what hides each one that's missing from it.
import parallel
import unicode
import ./earth { Eye, Polar }
import ./format
import ./grid { Grid }
import ./peaks
import ./survey { Sighting }
import ./crossing { Crossing }
import ./verdict { Verdict }

table Section | title: Str          | note_heading: Str {
  visible     | "Visible"           | ""
  too_close   | "Too close to call" | "Why"
  hidden      | "Hidden"            | "Behind"
}

table section_of(found: Verdict) -> Section {
  :visible                     => :visible
  :grazing(_) or :uncharted(_) => :too_close
  :hidden(_)                   => :hidden
}

// A peak is only ever listed as visible, too close to call or hidden if that's its verdict.
claim every found: Verdict {
  (section_of(found).title == "Visible") == (found is :visible)
    and (section_of(found).title == "Too close to call") == found.is_too_close()
    and (section_of(found).title == "Hidden") == (found is :hidden(_))
}

// Returns the indexes of a section's sightings, clockwise from north.
fn members(sightings: [Sighting], section: Section) -> List<Int> {
  // Each sighting is once in the section for its verdict, and in no other.
  claim every i, sighting in sightings {
    result.count(member => member == i) == Int(section_of(sighting.line.verdict) == section)
  }

  claim every member in result { 0 <= member < sightings.size }
  claim result.size == sightings.count(sighting => section_of(sighting.line.verdict) == section)

  var found = List<Int>()
  for at, sighting in sightings {
    invariant every i in 0..sightings.size {
      found.count(member => member == i)
        == Int(i < at and section_of(sightings[i].line.verdict) == section)
    }

    if section_of(sighting.line.verdict) == section { found.push(at) }
  }

  found.sorted_by(i => sightings[i].line.summit.bearing)
}

// A ridge is named for the nearest listed peak, if one is within this distance.
const naming_distance = 3000.0

// A listed peak on a flat map around the eye.
data Landmark { index: Int, distance: F64, east: F64, north: F64 }

fn map_position(bearing: F64, distance: F64) -> (F64, F64) {
  (distance * bearing.to_radians().sin(), distance * bearing.to_radians().cos())
}

// The landmarks are sorted by distance, so that a search only visits a ring of them.
type Reporter { ground: read Grid, sightings: [Sighting], landmarks: List<Landmark> }

fn Reporter.new(ground: Grid, sightings: [Sighting]) -> Reporter {
  claim identical(result.sightings, sightings)

  var landmarks = List<Landmark>()
  for index, sighting in sightings {
    summit = sighting.line.summit
    (east, north) = map_position(summit.bearing, summit.distance)
    landmarks.push(Landmark { index, distance: summit.distance, east, north })
  }

  landmarks.sort_by(landmark => landmark.distance)
  Reporter { ground, sightings, landmarks }
}

fn Reporter.nearest_peak(self, bearing: F64, distance: F64) -> Int? {
  (east, north) = map_position(bearing, distance)
  first = @landmarks.partition_point(landmark => landmark.distance < distance - naming_distance)
  var nearest: Int? = none, least_square = naming_distance * naming_distance
  for landmark in @landmarks[first..] {
    if landmark.distance > distance + naming_distance { break }
    square = (landmark.east - east).powi(2) + (landmark.north - north).powi(2)
    if square < least_square { (nearest, least_square) = (landmark.index, square) }
  }

  nearest
}

// Says where some ground on the line to a sighting is, as in "the ridge 1.2 km NE of Mount Ida".
fn Reporter.ridge_text(self, index: Int, ridge: Crossing) -> Text {
  place = @ground.place_of(ridge.spot)
  position = "{format.length_text(ridge.distance)} away at {format.place_text(place)}"
  nearest = @nearest_peak(@sightings[index].line.summit.bearing, ridge.distance)
    else return "an unnamed ridge, {position}"
  peak = @sightings[nearest].peak
  offset = Eye { place: peak.place(), height: 0.0, refraction: 0.0 }.look_at(place, 0.0)
  if nearest != index and offset.distance <= peaks.summit_radius {
    return "{peak.name}, {position}"
  }

  name: Str = if nearest == index { "its summit" } else { peak.name }
  way = "{format.length_text(offset.distance)} {format.compass_point(offset.bearing)}"
  "the ridge {way} of {name}, {position}"
}

// Returns how far the ground stands above the line to a summit.
fn height_above_line(ridge: Crossing, summit: Polar) -> F64 {
  ridge.distance * (ridge.angle.to_radians().tan() - summit.angle.to_radians().tan())
}

fn Reporter.note(self, index: Int) -> Text {
  require 0 <= index < @sightings.size
  claim if @sightings[index].line.verdict is :visible {
    (result == "you are here") == @sightings[index].is_here
  }

  line = @sightings[index].line
  match line.verdict {
    :visible => if @sightings[index].is_here { "you are here" } else { "" }
    :grazing(ridge) => {
      above = height_above_line(ridge, line.summit)
      side = if above > 0.0 { "under" } else { "over" }
      "the line is {above.abs().to_fixed(1)} m {side} {@ridge_text(index, ridge)}"
    }
    :uncharted(distance) => "the grid has no heights {format.length_text(distance)} away"
    :hidden(ridge) => @ridge_text(index, ridge)
  }
}

fn Reporter.row(self, index: Int) -> List<Text> {
  require 0 <= index < @sightings.size
  claim result.size == 6 and result[0] == @sightings[index].peak.name and result[5] == @note(index)
  claim result[1] == format.peak_height_text(@sightings[index])

  (sighting, summit) = (@sightings[index], @sightings[index].line.summit)
  has_angle = sighting.has_direction() and sighting.line.has_height()
  [
    sighting.peak.name,
    format.peak_height_text(sighting),
    if sighting.has_direction() { format.bearing_text(summit.bearing) } else { "" },
    format.length_text(summit.distance),
    if has_angle { format.angle_text(summit.angle) } else { "" },
    @note(index),
  ]
}

// Returns a section's headings, and then its rows.
fn Reporter.rows(self, section: Section) -> List<List<Text>> {
  // There's a row for each of the section's members, which starts with that peak's name.
  spec listed = members(@sightings, section)
  claim result.size == 1 + listed.size
  claim every i, member in listed { result[1 + i].first() == @sightings[member].peak.name }
  claim result[0].first() == "{section.title} ({listed.size})"

  indexes = members(@sightings, section)
  title: Text = "{section.title} ({indexes.size})"
  var rows: List<List<Text>> = [
    [title, "Height", "Bearing", "Distance", "Angle", section.note_heading],
  ]
  rows.append(parallel.map(indexes, index => @row(index)))
  rows
}

const alignments: List<unicode.Align> = [:left, :right, :right, :right, :right]

fn Reporter.section_text(self, section: Section) -> Text {
  // A section is only left out if no peak belongs in it.
  claim if @sightings.any(sighting => section_of(sighting.line.verdict) == section) {
    result == "\n" + unicode.format_table(@rows(section), alignments)
  } else {
    result == ""
  }

  rows = @rows(section)
  if rows.size == 1 { "" } else { "\n{unicode.format_table(rows, alignments)}" }
}

pub fn list_peaks(ground: Grid, sightings: [Sighting]) -> Text {
  // The list is the three sections, once each.
  spec all = Reporter(ground, sightings)
  claim if sightings.size > 0 {
    result == all.section_text(:visible) + all.section_text(:too_close) + all.section_text(:hidden)
  }

  if sightings.is_empty() { return "\nNo listed peak is within range.\n" }

  reporter = Reporter(ground, sightings)
  var text = ""
  for section in Section.all { text.add(reporter.section_text(section)) }
  text
}
