import random
import ./grid { Spot }

const far_summit = Polar { bearing: 90.0, distance: 20_000.0, angle: 0.0 }

// Returns ground that stands this many metres above the level line to the summit.
fn ground_at(distance: F64, above: F64) -> Crossing {
  angle = (above / distance).atan().to_degrees()
  Crossing { bearing: 90.0, distance, angle, spot: Spot { row: 0.0, column: 0.0 } }
}

fn verdict_of(grounds: [Crossing], margin: Margin = 5.0) -> Verdict {
  var line = Sightline(far_summit, true)
  for ground in grounds { line.meet(ground, margin) }
  line.verdict
}

test "ground within the margin of the line is too close to call" {
  expect verdict_of([ground_at(10_000.0, -5.5)]) is :visible
  expect verdict_of([ground_at(10_000.0, each(-4.9, 0.0, 4.9))]) is :grazing(_)
  expect verdict_of([ground_at(10_000.0, 5.5)]) is :hidden(_)
}

test "with no margin, the tolerance of the angles is still too close to call" {
  expect verdict_of([ground_at(10_000.0, each(-0.1, 0.0, 0.1))], 0.0) is :grazing(_)
  expect verdict_of([ground_at(10_000.0, 0.2)], 0.0) is :hidden(_)
}

test "the margin shrinks near the eye, so that level ground underfoot casts no doubt" {
  expect verdict_of([ground_at(30.0, -2.0)]) is :visible
  expect verdict_of([ground_at(30.0, 1.0)]) is :hidden(_)
}

test "ground at the summit's distance or beyond has no say" {
  expect verdict_of([ground_at(each(20_000.0, 20_001.0), each(900.0, F64.nan()))]) is :visible
}

test "a summit's own hilltop can't hide it" {
  expect verdict_of([ground_at(19_850.0, 3.0)]) is :visible
  expect verdict_of([ground_at(19_850.0, 300.0)]) is :grazing(_)
  expect verdict_of([ground_at(19_750.0, 300.0)]) is :hidden(_)
}

test "missing heights cast doubt, unless known ground hides the peak anyway" {
  gaps = [ground_at(9000.0, F64.nan()), ground_at(7000.0, F64.nan())]
  expect verdict_of(gaps) == :uncharted(7000.0)
  expect verdict_of(gaps + [ground_at(12_000.0, 50.0)]) is :hidden(_)
  expect Sightline(far_summit, false).verdict == :uncharted(20_000.0)
}

test "the ridge to blame is the one that looks highest, however the cores share the ground" {
  grounds = [ground_at(15_000.0, 200.0), ground_at(4000.0, 100.0), ground_at(2000.0, 30.0)]
  cut = each(0..=3)
  var first = Sightline(far_summit, true), second = Sightline(far_summit, true)
  for ground in grounds[..cut] { first.meet(ground, 5.0) }
  for ground in grounds[cut..] { second.meet(ground, 5.0) }
  first.join(second)
  expect first.verdict == :hidden(grounds[1])
}

test "of two ridges that look as high, the first in the grid is blamed, whichever is met first" {
  (first, second) = (ground_at(4000.0, 100.0), Crossing { ..ground_at(8000.0, 200.0), edge: 7 })
  expect verdict_of(each([first, second], [second, first])) == :hidden(first)
}

// Few values, so that many are tied, and each kind of verdict comes up.
type Away = near | middle | far | hilltop
type Above = well_under | just_under | level | well_over | missing

fn any_ground(edge: Int, away: Away, above: Above) -> Crossing {
  Crossing {
    bearing: 90.0,
    distance: [500.0, 5000.0, 15_000.0, 19_900.0][Int(away)],
    angle: [-1.0, -0.01, 0.0, 1.0, F64.nan()][Int(above)],
    spot: Spot { row: F64(edge), column: 0.0 },
    edge,
  }
}

test "any ground gives the same verdict, in any order and on any cores" (
  kinds: List<(Away, Above)>,
  seed: u32,
) {
  var rng = random.new(seed)
  var grounds = List.filled_by(kinds.size, i => any_ground(i, kinds[i].0, kinds[i].1))
  expected = verdict_of(grounds)
  rng.shuffle(edit grounds)
  var cores = List.filled(3, Sightline(far_summit, true))
  for ground in grounds { cores[rng.below(3)].meet(ground, 5.0) }
  var all = Sightline(far_summit, true)
  for core in cores { all.join(core) }
  expect all.verdict == expected
}

test "ground that's a hair under the floor leaves a peak visible" {
  // This summit's floor is level, where a hair is lost in the rounding of a difference.
  var line = Sightline(Polar { ..far_summit, angle: doubt(5.0, 4000.0) }, true)
  expect line.floor(4000.0, 5.0) == 0.0
  line.meet(ground_at(4000.0, -1e-20), 5.0)
  expect line.verdict is :visible
}
