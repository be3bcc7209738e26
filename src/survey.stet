// Gives each listed peak within range its verdict, and finds the picture's ridges in the same
// sweep.
import cores
import ./earth { Eye }
import ./grid { Grid }
import ./layers { Crest, Layers }
import ./peaks { Peak }
import ./crossing { Crossing }
import ./sweep { Patch, Watcher }
import ./verdict { Margin, Sightline }

pub data Limits { range: F64, margin: Margin }

pub data Sighting { peak: Peak, line: Sightline }

fn is_in_range(eye: Eye, peak: Peak, range: F64) -> Bool {
  eye.look_at(peak.place(), 0.0).distance <= range
}

// A grid rounds summits off, and a list may be wrong, so a peak gets the higher of its two heights.
fn lines_to(ground: Grid, eye: Eye, list: [Peak]) -> List<Sightline> {
  var reader = ground.reader()
  list.map(peak => {
    under = ground.read_height(ground.spot_of(peak.place()), edit reader)
    summit = eye.look_at(peak.place(), max(peak.height, under else peak.height))
    Sightline(summit, under is not none)
  })
}

// Each core looks up this many peaks at a time.
const peaks_per_job = 64

// The sweep's first rays go to the peaks, and the rest are the picture's.
type Findings { lines: List<Sightline>, skyline: Layers, margin: Margin }

Findings is Watcher {
  fn floor(edit self, ray: Int, patch: Patch) -> F32 {
    if ray < @lines.size {
      F32(@lines[ray].floor(F64(patch.near), @margin))
    } else {
      @skyline.floor(ray - @lines.size, patch)
    }
  }

  fn minds_gap(self, ray: Int, patch: Patch) -> Bool {
    ray < @lines.size and @lines[ray].minds_gap(F64(patch.near))
  }

  fn meet(edit self, ray: Int, ground: Crossing) {
    if ray < @lines.size {
      @lines[ray].meet(ground, @margin)
    } else {
      @skyline.meet(ray - @lines.size, ground)
    }
  }

  fn join(edit self, other: Findings) {
    for i, line in other.lines { @lines[i].join(line) }
    @skyline.join(other.skyline)
  }
}

// `ridges` has a list, from near to far, for each of the picture's bearings.
pub data View { sightings: List<Sighting>, ridges: List<List<Crest>> }

pub fn look_around(
  ground: Grid,
  eye: Eye,
  list: [Peak],
  limits: Limits,
  picture_bearings: [F64] = [],
  workers: Size = 4,
) -> View {
  // There's one sighting for each listed peak within range, and no other.
  spec wanted = list.filter(peak => is_in_range(eye, peak, limits.range))
  claim if succeeds { result.sightings.size == wanted.size }
  claim if succeeds {
    every i, sighting in result.sightings { identical(sighting.peak, wanted[i]) }
  }

  near = list.filter(peak => is_in_range(eye, peak, limits.range))
  jobs = near.chunks(peaks_per_job).list()
  lines = cores.map(jobs, job => lines_to(ground, eye, job)).flatten()
  findings = sweep.collect(
    ground,
    eye,
    limits.range,
    lines.map(line => line.summit.bearing) + picture_bearings,
    Findings { lines, skyline: Layers(picture_bearings.size), margin: limits.margin },
    workers,
  )
  View {
    sightings: List.filled_by(near.size, i => Sighting { peak: near[i], line: findings.lines[i] }),
    ridges: List.filled_by(picture_bearings.size, ray => findings.skyline.ridges(ray)),
  }
}
