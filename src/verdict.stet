// Decides whether a peak can be seen, from the ground under the line to it.
import ./earth { Polar }
import ./peaks { summit_radius }
import ./projection { angle_tolerance }
import ./crossing { Crossing }

// Ground near the eye shares its errors with the ground underfoot. So within this distance, the
// margin shrinks in step with the distance.
const full_margin_distance = 1000.0

// How wrong the grid's heights may be.
pub type Margin = F64 where 0.0 <= it <= earth.max_height

pub type Verdict =
  | visible
  | grazing(Crossing)  // too close to call: this ground is within the margin of the line
  | uncharted(F64)     // too close to call: the grid has no heights at this distance
  | hidden(Crossing)

pub fn Verdict.is_too_close(self) -> Bool { self is :grazing(_) | :uncharted(_) }

// Returns how far off the angle of ground at this distance may be, if heights are off by `margin`.
fn doubt(margin: Margin, distance: F64) -> F64 {
  angle_tolerance + (margin / max(distance, full_margin_distance)).to_degrees()
}

pub spec fn stands_in_front(ground: Crossing, summit: Polar) -> Bool {
  ground.distance < summit.distance and ground.angle > summit.angle
}

// Returns the verdict on a summit if there were no other ground than this.
fn judge(summit: Polar, ground: Crossing, margin: Margin) -> Verdict {
  spec is_nearer = ground.distance < summit.distance
  spec is_gap = ground.angle.is_nan()
  spec is_hilltop = summit.distance - ground.distance <= 200.0
  spec leeway = doubt(margin, ground.distance)
  spec is_well_over = ground.angle > summit.angle + leeway
  spec is_well_under = ground.angle < summit.angle - leeway

  // Hidden: the ground is nearer and higher, by more than its doubt, and isn't the hilltop.
  claim if result is :hidden(by) {
    identical(by, ground) and stands_in_front(ground, summit) and is_well_over and not is_hilltop
  }

  // Grazing: nearer ground is within its doubt of the line, or is the hilltop and is above that.
  claim if result is :grazing(by) {
    identical(by, ground) and is_nearer and not is_well_under and is_well_over == is_hilltop
  }

  // Uncharted: nearer ground has no height.
  claim (result is :uncharted(_)) == (is_nearer and is_gap)

  // Visible: the ground isn't nearer, and so has no say. Or it has a height, and is lower by more
  // than its doubt, or is the hilltop and is no more than its doubt above the line.
  claim (result is :visible)
    == (not is_nearer
      or (not is_gap
        and ((ground.angle < summit.angle and is_well_under) or (is_hilltop and not is_well_over))))

  if not ground.distance < summit.distance { return :visible }
  if ground.angle.is_nan() { return :uncharted(ground.distance) }

  // `Sightline.floor` makes the same subtraction, so that the two round alike.
  is_below = ground.angle < summit.angle - doubt(margin, ground.distance)
  is_above = ground.angle > summit.angle + doubt(margin, ground.distance)
  if summit.distance - ground.distance <= summit_radius {
    // This is the summit's own hilltop, which a list and a grid never quite agree about.
    if is_above { :grazing(ground) } else { :visible }
  } else if is_above {
    :hidden(ground)
  } else if is_below {
    :visible
  } else {
    :grazing(ground)
  }
}

fn Verdict.severity(self) -> Int {
  match self {
    :visible => 0
    :grazing(_) => 1
    :uncharted(_) => 2
    :hidden(_) => 3
  }
}

// Between two verdicts of a kind, the one to report is the highest ground, or the nearest gap.
fn Verdict.outweighs(self, other: Verdict) -> Bool {
  match (self, other) {
    (:grazing(a), :grazing(b)) | (:hidden(a), :hidden(b)) =>
      a.angle > b.angle or (a.angle == b.angle and a.edge < b.edge)
    (:uncharted(a), :uncharted(b)) => a < b
    else => @severity() > other.severity()
  }
}

pub spec fn heavier(kept: Verdict, found: Verdict) -> Verdict {
  if found.outweighs(kept) { found } else { kept }
}

// Says whether a verdict has what it takes to be compared.
spec fn is_comparable(found: Verdict) -> Bool {
  match found {
    :visible => true
    :grazing(ground) | :hidden(ground) => not ground.angle.is_nan()
    :uncharted(distance) => not distance.is_nan()
  }
}

// A ray crosses an edge once, so two verdicts that name the same edge blame the same ground.
spec fn blame_alike(a: Verdict, b: Verdict) -> Bool {
  match (a, b) {
    (:visible, :visible) => true
    (:grazing(x), :grazing(y)) | (:hidden(x), :hidden(y)) => x.edge == y.edge and x.angle == y.angle
    (:uncharted(x), :uncharted(y)) => x == y
    else => false
  }
}

// What's left when each of these has been met or joined in turn.
spec fn heaviest(found: [Verdict]) -> Verdict {
  require every one in found { is_comparable(one) }
  claim result is :visible or any one in found { identical(one, result) }
  claim every one in found { not one.outweighs(result) }

  last = found.last() else return :visible
  heavier(heaviest(found[..found.size - 1]), last)
}

// The order of the work can't change the ridge to blame, and nor can meeting some ground twice.
pub proof fn order_is_ignored(a: [Verdict], b: [Verdict]) {
  require every one in a {
    is_comparable(one) and any other in b { identical(one, other) }
  }

  require every one in b {
    is_comparable(one) and any other in a { identical(one, other) }
  }

  claim blame_alike(heaviest(a), heaviest(b))
}

// Nor can sharing the work between cores.
pub proof fn sharing_is_ignored(a: [Verdict], b: [Verdict]) {
  require every one in a { is_comparable(one) }
  require every one in b { is_comparable(one) }
  claim blame_alike(heavier(heaviest(a), heaviest(b)), heaviest(a + b))
}

// Nor can passing over ground that wouldn't have changed the verdict at the time.
pub proof fn passing_over_is_ignored(earlier: [Verdict], passed: Verdict, later: [Verdict]) {
  require every one in earlier + [passed] + later { is_comparable(one) }
  require not passed.outweighs(heaviest(earlier))
  claim blame_alike(heaviest(earlier + later), heaviest(earlier + [passed] + later))
}

// A summit, and the verdict on it from the ground that has been met so far.
pub type Sightline { pub readonly summit: Polar, pub readonly verdict: Verdict }
  // A peak is called hidden only by nearer ground, which stands above it in the view.
  claim if @verdict is :hidden(ground) { stands_in_front(ground, @summit) }

  // Only ground on the line to the summit is ever blamed.
  claim if @verdict is :hidden(ground) | :grazing(ground) { ground.is_on(@summit.bearing) }
  claim is_comparable(@verdict)

  // A summit whose height isn't known is always too close to call.
  claim if not @has_height() { @verdict is :uncharted(_) }

// A summit with no height may be above any ground, so its line is too steep for any to hide it.
const no_height_angle = F64.infinity()

// Says whether the summit's height is known. If not, only its bearing and distance mean anything.
pub fn Sightline.has_height(self) -> Bool { @summit.angle != no_height_angle }

// `is_charted` says whether the grid has heights under the summit itself.
pub fn Sightline.new(summit: Polar, is_charted: Bool) -> Sightline {
  require not summit.distance.is_nan()
  require summit.angle != no_height_angle

  Sightline { summit, verdict: if is_charted { :visible } else { :uncharted(summit.distance) } }
}

// Returns the line to a summit that's somewhere over this place.
pub fn Sightline.without_height(place: Polar) -> Sightline {
  require not place.distance.is_nan()

  Sightline {
    summit: Polar { ..place, angle: no_height_angle },
    verdict: :uncharted(place.distance),
  }
}

pub fn Sightline.meet(edit self, ground: Crossing, margin: Margin) {
  proved require ground.is_on(@summit.bearing)
  claim identical(@verdict, heavier(old @verdict, judge(@summit, ground, margin)))

  // Neither this ground, nor any that was passed over, could make a difference afterward.
  claim @is_unmoved_by(ground, margin)
  claim every other: Crossing {
    if (old self).is_unmoved_by(other, margin) { @is_unmoved_by(other, margin) }
  }

  // No later ground can clear a doubt or bring a hidden peak back.
  claim @verdict.severity() >= (old @verdict).severity()
  claim @verdict.severity() >= judge(@summit, ground, margin).severity()
  claim identical(@summit, old @summit)
  claim (@verdict is :visible)
    == ((old @verdict) is :visible and judge(@summit, ground, margin) is :visible)

  found = judge(@summit, ground, margin)
  if found.outweighs(@verdict) { @verdict = found }
}

// Says whether meeting this ground would leave the verdict just as it is.
pub spec fn Sightline.is_unmoved_by(self, ground: Crossing, margin: Margin) -> Bool {
  not judge(@summit, ground, margin).outweighs(@verdict)
}

// Returns the angle under which no ground that's this far away, or further, could change the
// verdict.
pub fn Sightline.floor(self, near: F64, margin: Margin) -> F64 {
  claim every ground: Crossing {
    if ground.distance >= near and ground.angle < result { @is_unmoved_by(ground, margin) }
  }

  if near >= @summit.distance { return F64.infinity() }
  match @verdict {
    :visible => @summit.angle - doubt(margin, near)
    :grazing(ground) => min(ground.angle, @summit.angle)
    :uncharted(_) => @summit.angle
    :hidden(ground) => ground.angle
  }
}

// Says whether a missing height that's this far away, or further, could change the verdict.
pub fn Sightline.minds_gap(self, near: F64) -> Bool {
  claim every ground: Crossing, margin: Margin {
    if not result and ground.distance >= near and ground.angle.is_nan() {
      @is_unmoved_by(ground, margin)
    }
  }

  match @verdict {
    :visible | :grazing(_) => near < @summit.distance
    :uncharted(distance) => near < distance
    :hidden(_) => false
  }
}

// Takes in what another core found on the line to the same summit.
pub fn Sightline.join(edit self, other: Sightline) {
  proved require identical(other.summit, @summit)

  claim identical(@verdict, heavier(old @verdict, other.verdict))
  claim identical(@summit, old @summit)

  // Of two ridges that hide the summit, the higher in the view is blamed.
  claim if (old @verdict) is :hidden(a) and other.verdict is :hidden(b) {
    @verdict is :hidden(blamed) and blamed.angle >= a.angle and blamed.angle >= b.angle
  }

  claim @verdict.severity() == max((old @verdict).severity(), other.verdict.severity())
  claim (@verdict is :visible) == ((old @verdict) is :visible and other.verdict is :visible)

  if other.verdict.outweighs(@verdict) { @verdict = other.verdict }
}
