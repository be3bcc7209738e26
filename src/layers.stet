// The layered skyline: for each ray of the picture, the ridges that show one behind another.
import ./crossing { Crossing }
import ./projection { greater }
import ./sweep { Patch }

pub data Crest { distance: F32, angle: F32 }

// Crossings come in no order, and are too many to sort. So only the highest in each ring of
// distance counts. A ring is 1/16 of a doubling wide, from 16 m out to 2^20 m.
const rings = 256
const first_ring_metres = F32(16)

type Ring = Int where 0 <= it < rings

// A float's exponent and first four bits count sixteenths of a doubling.
inline fn ring_of(distance: F32) -> Ring {
  Int(greater(distance, first_ring_metres).bits() >> 19) - Int(first_ring_metres.bits() >> 19)
}

// The narrowest ring is wide enough that unbroken ground can't step over it.
expect sweep.unbroken_spacing < 1.0 / 32.0

type Rings { bits: [u64; rings / 64] = [0; rings / 64] }

inline fn Rings.has(self, ring: Ring) -> Bool { (@bits[ring / 64] >> (ring % 64)) & 1 == 1 }

inline fn Rings.add(edit self, ring: Ring) { @bits[ring / 64] |= u64(1) << (ring % 64) }

// The highest ground in a ring, which shows above that of every nearer ring.
data Step { crest: Crest, edge: Int }

fn Step.ring(self) -> Int { ring_of(@crest.distance) }

// What lies along one ray. The steps run from near to far. Of the rings that are hidden, it only
// matters that they have ground.
type Profile { steps: List<Step> = [], has_ground: Rings = Rings {} }
  claim every j in 0..@steps.size {
    every i in 0..j { @steps[i].crest.angle < @steps[j].crest.angle }
  }
  claim every step in @steps { not step.crest.angle.is_nan() }

// Returns how many steps are in this ring or nearer. Most ground is met after what's in front of
// it.
fn Profile.steps_up_to(self, ring: Ring) -> Size {
  claim result <= @steps.size

  var count = @steps.size
  while count > 0 and @steps[count - 1].ring() > ring { count -= 1 }
  count
}

fn Profile.add(edit self, step: Step) {
  require not step.crest.angle.is_nan()

  (ring, angle) = (step.ring(), step.crest.angle)
  @has_ground.add(ring)

  // The step replaces those from `first` up to `end`: its own ring's, and the ones that it hides.
  var end = @steps_up_to(ring), first = end
  if end > 0 {
    front = @steps[end - 1]
    if front.ring() == ring { first -= 1 }
    wins_tie = first < end and angle == front.crest.angle and step.edge < front.edge
    if angle <= front.crest.angle and not wins_tie { return }
  }

  while end < @steps.size and @steps[end].crest.angle <= angle { end += 1 }
  if first == end {
    @steps.insert(first, step)
  } else {
    @steps[first] = step
    if first + 1 < end { @steps.remove_range(first + 1, end) }
  }
}

pub type Layers { profiles: List<Profile> }

pub fn Layers.new(rays: Size) -> Layers { Layers { profiles: List.filled(rays, Profile {}) } }

pub fn Layers.meet(edit self, ray: Int, ground: Crossing) {
  require ground.distance <= 1_000_000.0

  if ground.angle.is_nan() { return }
  crest = Crest { distance: F32(ground.distance), angle: F32(ground.angle) }
  @profiles[ray].add(Step { crest, edge: ground.edge })
}

// Returns the angle under which no ground in the patch could change the ray's ridges.
pub fn Layers.floor(edit self, ray: Int, patch: Patch) -> F32 {
  edit profile = @profiles[ray]
  (first, last) = (ring_of(patch.near), ring_of(patch.far))
  if patch.is_unbroken or (patch.is_solid and first == last) {
    profile.has_ground.add(first)
    profile.has_ground.add(last)
    for ring in first + 1..last { profile.has_ground.add(ring) }
  } else {
    for ring in first..=last {
      if not profile.has_ground.has(ring) { return -F32.infinity() }
    }
  }

  count = profile.steps_up_to(first)
  if count == 0 { -F32.infinity() } else { profile.steps[count - 1].crest.angle }
}

pub fn Layers.join(edit self, other: Layers) {
  @profiles.parallel_each((ray, edit profile) => {
    for step in other.profiles[ray].steps { profile.add(step) }
    for i, bits in other.profiles[ray].has_ground.bits { profile.has_ground.bits[i] |= bits }
  })
}

// A bump only counts as a ridge if the next ground in sight is this many times as far away.
const ridge_depth = F32(1.25)

// Says whether a crest is a ridge, given the next one that shows above it.
fn Profile.is_ridge(self, crest: Crest, next: Crest) -> Bool {
  if not next.distance > crest.distance * ridge_depth { return false }
  for ring in ring_of(crest.distance) + 1..ring_of(next.distance) {
    if @has_ground.has(ring) { return true }
  }

  false
}

// Returns a ray's ridges from near to far. The last is the skyline.
pub fn Layers.ridges(self, ray: Int) -> List<Crest> {
  // Each ridge shows above the one before.
  claim every i in 1..result.size { result[i - 1].angle < result[i].angle }

  profile = @profiles[ray]
  var found = List<Crest>()
  for i, step in profile.steps {
    if i + 1 == profile.steps.size or profile.is_ridge(step.crest, profile.steps[i + 1].crest) {
      found.push(step.crest)
    }
  }

  found
}

// Crests on neighbouring rays are one ridge if their distances are within this ratio.
const same_ridge = F32(1.15)

fn ratio(a: F32, b: F32) -> F32 { max(a, b) / min(a, b) }

// Returns the crest that belongs with ground at this distance, if the ray has one.
pub fn crest_near(crests: [Crest], distance: F32) -> Crest? {
  nearest = try crests.min_by(crest => ratio(crest.distance, distance))
  if ratio(nearest.distance, distance) < same_ridge { nearest } else { none }
}

// Passes on each stretch of ridge, from left to right: a ray, a crest on it, and one on the next
// ray.
pub fn for_each_link(ridges: [List<Crest>], visit: fn(Int, Crest, Crest)) {
  for ray in 0..ridges.size - 1 {
    next = ridges[ray + 1]
    for layer, crest in ridges[ray] {
      onward = crest_near(next, crest.distance)
      if onward is some(other) { visit(ray, crest, other) }

      // The skyline carries on, even where it passes to another ridge.
      if layer == ridges[ray].size - 1 and next.last() is some(skyline) and onward != skyline {
        visit(ray, crest, skyline)
      }
    }
  }
}
