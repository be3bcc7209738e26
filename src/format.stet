// How lengths, angles, places and heights are written, in the terminal and on the sheet.
import ./earth { Place }
import ./survey { Sighting }

const compass_points: List<Text> = [
  "N", "NNE", "NE", "ENE", "E", "ESE", "SE", "SSE", "S", "SSW", "SW", "WSW", "W", "WNW", "NW",
  "NNW",
]

pub fn compass_point(bearing: F64) -> Str {
  nearest = (bearing / 22.5).round().to_int() else panic("a bearing is a number")
  compass_points[nearest.floor_mod(16)]
}

pub fn length_text(metres: F64) -> Text {
  if metres < 999.5 { "{metres.to_fixed(0)} m" } else { "{(metres / 1000.0).to_fixed(1)} km" }
}

// Rounding first keeps the sign off a zero.
fn signed_text(number: F64, places: Int) -> Text { number.round_to(places).to_fixed(places) }

pub fn angle_text(degrees: F64) -> Text { "{signed_text(degrees, 2)}°" }

pub fn bearing_text(degrees: F64) -> Text { "{degrees.round_to(1).floor_mod(360.0).to_fixed(1)}°" }

pub fn place_text(place: Place) -> Text {
  "{signed_text(place.latitude, 4)},{signed_text(place.longitude, 4)}"
}

pub fn height_text(metres: F64) -> Text { "{signed_text(metres, 0)} m" }

// The list and the sheet both show a peak's height like this. A `~` says that it's the grid's.
pub fn peak_height_text(sighting: Sighting) -> Text {
  claim match (sighting.peak.height, sighting.under) {
    (some(listed), _) => result == height_text(listed)
    (none, some(ground)) => result == "~{height_text(ground)}"
    (none, none) => result == ""
  }

  // A listed height is never passed off as the grid's, or the grid's as a listed one.
  claim result.starts_with("~") == (sighting.peak.height is none and sighting.under is not none)

  metres = sighting.height() else return ""
  if sighting.peak.height is none { "~{height_text(metres)}" } else { height_text(metres) }
}
