// Gives each listed peak within range its verdict, and finds the picture's ridges in the same
// sweep.
import cores
import parallel
import ./earth { Eye, Polar }
import ./grid { Grid, KnownHeight }
import ./layers { Crest, Layers }
import ./peaks { Peak }
import ./crossing { Crossing }
import ./projection
import ./source
import ./sweep { Patch, Watcher }
import ./verdict { Margin, Sightline }

pub data Limits { range: F64, margin: Margin }

// `under` is the grid's height at the peak's position, if it has one. `is_here` says that it's the
// summit that the walker is on.
pub data Sighting { peak: Peak, under: KnownHeight?, line: Sightline, is_here: Bool }

// Returns the height that a peak is shown with: the list's, or the grid's if that's blank.
pub fn Sighting.height(self) -> F64? { @peak.height else @under }

// Returns the height by which a visible peak competes for a label.
pub fn Sighting.visible_height(self) -> F64 { @height() else panic("a visible peak has a height") }

// Says whether a peak should have a label. The summit underfoot has no place in a picture.
pub fn Sighting.is_drawn(self) -> Bool { @line.verdict is :visible and not @is_here }

// A peak that's right under the eye has no bearing or angle to show.
pub fn Sighting.has_direction(self) -> Bool { @line.summit.distance >= projection.min_distance }

fn is_in_range(eye: Eye, peak: Peak, range: F64) -> Bool {
  eye.look_at(peak.place(), 0.0).distance <= range
}

// Says whether a line ends over a peak's place, at the higher of its listed height and the grid's,
// or at the only one that it has. With neither, it has the place's bearing and distance.
pub spec fn leads_to(summit: Polar, eye: Eye, peak: Peak, under: F64?) -> Bool {
  opaque
  match (peak.height, under) {
    (some(listed), some(ground)) =>
      identical(summit, eye.look_at(peak.place(), if ground > listed { ground } else { listed }))
    (some(listed), none) => identical(summit, eye.look_at(peak.place(), listed))
    (none, some(ground)) => identical(summit, eye.look_at(peak.place(), ground))
    (none, none) =>
      identical(summit, Polar { ..eye.look_at(peak.place(), 0.0), angle: F64.infinity() })
  }
}

fn line_to(eye: Eye, peak: Peak, under: F64?) -> Sightline {
  claim leads_to(result.summit, eye, peak, under)

  // A peak with no height under it isn't called visible.
  claim (result.verdict is :visible) == (under is not none)
  claim result.has_height() == (peak.height is not none or under is not none)

  if under is some(ground) {
    return Sightline(eye.look_at(peak.place(), peak.height_over(ground)), true)
  }

  listed = peak.height else return Sightline.without_height(eye.look_at(peak.place(), 0.0))
  Sightline(eye.look_at(peak.place(), listed), false)
}

fn heights_under(ground: Grid, list: [Peak]) -> List<KnownHeight?> {
  claim if succeeds { result.size == list.size } else { ground.heights.text.has_let_down() }

  var reader = ground.reader()
  list.map(peak => ground.read_height(ground.spot_of(peak.place()), edit reader))
}

// Each core looks up this many peaks at a time.
const peaks_per_job = 64

fn all_heights_under(ground: Grid, list: [Peak]) -> List<KnownHeight?> {
  claim if succeeds { result.size == list.size } else { ground.heights.text is :file(_, _) }

  starts = List.filled_by(list.size.ceil_div(peaks_per_job), job => job * peaks_per_job)
  parts = cores.map(starts, start => {
    source.outcome_of(
      () => heights_under(ground, list[start..min(start + peaks_per_job, list.size)])
    )
  })

  prove every job, part in parts {
    match part {
      :done(found) => found.size == min((job + 1) * peaks_per_job, list.size) - job * peaks_per_job
      :failed(_) => ground.heights.text is :file(_, _)
    }
  }

  var heights = List<KnownHeight?>()
  heights.reserve(list.size)
  for job, part in take parts {
    invariant heights.size == min(job * peaks_per_job, list.size)

    heights.append(part.value())
  }

  heights
}

// The sweep's first rays go to the peaks, and the rest are the picture's.
type Findings { lines: List<Sightline>, skyline: Layers, margin: Margin }

Findings is Watcher {
  spec fn summits(self) -> [Polar] { @lines.map(line => line.summit) }

  spec fn allows_for(self, ray: Int, ground: Crossing) -> Bool {
    if 0 <= ray < @lines.size { @lines[ray].is_unmoved_by(ground, @margin) } else { true }
  }

  fn floor(edit self, ray: Int, patch: Patch) -> F32 {
    if ray < @lines.size {
      F32(@lines[ray].floor(F64(patch.near), @margin))
    } else {
      @skyline.floor(ray - @lines.size, patch)
    }
  }

  fn minds_gap(self, ray: Int, patch: Patch) -> Bool {
    ray < @lines.size and @lines[ray].minds_gap(F64(patch.near))
  }

  fn meet(edit self, ray: Int, ground: Crossing) {
    if ray < @lines.size {
      @lines[ray].meet(ground, @margin)
    } else {
      @skyline.meet(ray - @lines.size, ground)
    }
  }

  fn join(edit self, other: Findings) {
    claim every i, line in @lines {
      identical(line.verdict, verdict.heavier((old @lines)[i].verdict, other.lines[i].verdict))
    }

    for i, line in other.lines { @lines[i].join(line) }
    @skyline.join(other.skyline)
  }
}

// The walker is at any visible peak that's this close, even if another is nearer.
const here_radius = 50.0

// Two peaks that are equally far off may have distances that differ by this much.
const distance_rounding = 0.000_001

// `nearest` is the distance to the nearest listed peak, whatever its verdict.
fn is_here(line: Sightline, nearest: F64) -> Bool {
  distance = line.summit.distance
  is_nearest = not nearest < distance - distance_rounding
  line.verdict is :visible
    and (distance <= here_radius or (is_nearest and distance <= peaks.summit_radius))
}

fn nearest_distance(lines: [Sightline]) -> F64 {
  claim not result.is_nan() and every line in lines { not line.summit.distance < result }
  claim result == F64.infinity() or any line in lines { line.summit.distance == result }

  var nearest = F64.infinity()
  for line in lines {
    if line.summit.distance < nearest { nearest = line.summit.distance }
  }

  nearest
}

// Says whether another listed peak is nearer than this, by more than a distance's rounding.
spec fn has_nearer(sightings: [Sighting], distance: F64) -> Bool {
  any other in sightings { other.line.summit.distance < distance - 0.000_001 }
}

// `ridges` has a list, from near to far, for each of the picture's bearings.
pub data View { sightings: List<Sighting>, ridges: List<List<Crest>> }

pub fn look_around(
  ground: Grid,
  eye: Eye,
  list: [Peak],
  limits: Limits,
  picture_bearings: [F64] = [],
  workers: Size = 4,
) -> View {
  // There's one sighting for each listed peak within range, and no other.
  spec wanted = list.filter(peak => eye.look_at(peak.place(), 0.0).distance <= limits.range)
  claim if succeeds { result.sightings.size == wanted.size }
  claim if succeeds {
    every i, sighting in result.sightings { identical(sighting.peak, wanted[i]) }
  }

  // Each has the line to its own summit.
  claim if succeeds {
    every sighting in result.sightings {
      leads_to(sighting.line.summit, eye, sighting.peak, sighting.under)
    }
  }

  // A line has no height just if the list and the grid have none, and it's then never called
  // visible or hidden.
  claim if succeeds {
    every sighting in result.sightings {
      if sighting.peak.height is none and sighting.under is none {
        not sighting.line.has_height() and sighting.line.verdict is :uncharted(_)
      } else {
        sighting.line.has_height()
      }
    }
  }

  // "You are here" is a visible peak within 50 m, or within 200 m if no listed peak is nearer.
  claim if succeeds {
    every sighting in result.sightings {
      distance = sighting.line.summit.distance
      sighting.is_here
        == (sighting.line.verdict is :visible
          and distance <= 200.0
          and (distance <= 50.0 or not has_nearer(result.sightings, distance)))
    }
  }

  // It never fails on a grid that's in memory. `heights_under` and `Scene.sweep` say when a file
  // may.
  claim if fails { ground.heights.text is :file(_, _) }

  near = list.filter(peak => is_in_range(eye, peak, limits.range))
  under = all_heights_under(ground, near)
  lines = parallel.filled_by(near.size, i => line_to(eye, near[i], under[i]))
  findings = sweep.collect(
    ground,
    eye,
    limits.range,
    lines.map(line => line.summit.bearing) + picture_bearings,
    Findings { lines, skyline: Layers(picture_bearings.size), margin: limits.margin },
    workers,
  )

  nearest = nearest_distance(findings.lines)
  View {
    sightings: List.filled_by(near.size, i => {
      line = findings.lines[i]
      Sighting { peak: near[i], under: under[i], line, is_here: is_here(line, nearest) }
    }),
    ridges: List.filled_by(picture_bearings.size, ray => findings.skyline.ridges(ray)),
  }
}

// Finds just the ridges, for a picture whose bearings depend on the verdicts.
pub fn ridges_along(
  ground: Grid,
  eye: Eye,
  limits: Limits,
  bearings: [F64],
  workers: Size,
  rays_per_sweep: Size = 16_000,
) -> List<List<Crest>> {
  // Each worker keeps a kilobyte or more for each ray, so a very long sheet takes several sweeps.
  var ridges = List<List<Crest>>()
  for some_rays in bearings.chunks(rays_per_sweep) {
    empty = Findings { lines: [], skyline: Layers(some_rays.size), margin: limits.margin }
    findings = sweep.collect(ground, eye, limits.range, some_rays, empty, workers)
    for ray in 0..some_rays.size { ridges.push(findings.skyline.ridges(ray)) }
  }

  ridges
}
