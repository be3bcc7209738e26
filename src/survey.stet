// Gives each listed peak within range its verdict.
import ./earth { Eye }
import ./grid { Grid }
import ./peaks { Peak }
import ./sweep
import ./verdict { Sightline }

pub data Limits { range: F64, margin: F64 }

pub data Sighting { peak: Peak, line: Sightline }

// A grid rounds summits off, and a list may be wrong, so a peak gets the higher of its two heights.
pub fn summit_height(ground: Grid, peak: Peak) -> F64 {
  under = ground.height_at(ground.spot_of(peak.place())) else return peak.height
  max(peak.height, under)
}

fn is_in_range(eye: Eye, peak: Peak, range: F64) -> Bool {
  eye.look_at(peak.place(), 0.0).distance <= range
}

fn line_to(ground: Grid, eye: Eye, peak: Peak) -> Sightline {
  summit = eye.look_at(peak.place(), summit_height(ground, peak))
  Sightline(summit, ground.height_at(ground.spot_of(peak.place())) is not none)
}

pub fn look_around(ground: Grid, eye: Eye, list: [Peak], limits: Limits) -> List<Sighting> {
  // There's one sighting for each listed peak within range, and no other.
  spec wanted = list.filter(peak => is_in_range(eye, peak, limits.range))
  claim result.size == wanted.size
  claim every i, sighting in result { identical(sighting.peak, wanted[i]) }

  near = list.filter(peak => is_in_range(eye, peak, limits.range))
  open_lines = near.map(peak => line_to(ground, eye, peak))
  lines = sweep.collect(
    ground,
    eye,
    limits.range,
    open_lines.map(line => line.summit.bearing),
    open_lines,
    (edit found, ray, crossing) => found[ray].meet(crossing, limits.margin),
    (edit found, take more) => {
      for i, line in more { found[i].join(line) }
    },
  )
  List.filled_by(near.size, i => Sighting { peak: near[i], line: lines[i] })
}
