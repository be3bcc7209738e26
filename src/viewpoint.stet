// Finds where the walker stands, from a listed peak's name or a position.
import ./earth { Place }
import ./grid { Grid }
import ./peaks { Latitude, Longitude, Peak }

pub data Viewpoint { title: Text, place: Place, ground_height: F64 }

pub table Problem | message: Str {
  unknown         | "is neither a listed peak nor a LATITUDE,LONGITUDE"
  ambiguous       | "is the name of several peaks, so give a LATITUDE,LONGITUDE"
  off_grid        | "has no height in the grid"
}

fn read_place(text: Str) -> Place? {
  (first, second) = text.cut(',')
  latitude = try Latitude.of(try first.trim().to_float())
  longitude = try Longitude.of(try (try second).trim().to_float())
  Place { latitude, longitude }
}

fn height_under(ground: Grid, place: Place) -> F64 {
  ground.height_at(ground.spot_of(place)) else fail Problem.off_grid
}

pub fn locate(ground: Grid, list: [Peak], wanted: Str) -> Viewpoint {
  if read_place(wanted) is some(place) {
    return Viewpoint { title: wanted.trim(), place, ground_height: height_under(ground, place) }
  }

  found = peaks.named(list, wanted)
  if found.size > 1 { fail Problem.ambiguous }
  peak = found.first() else fail Problem.unknown
  ground_height = peak.height_over(height_under(ground, peak.place()))
  Viewpoint { title: peak.name, place: peak.place(), ground_height }
}
