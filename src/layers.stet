// The layered skyline: for each ray of the picture, the ridges that show one behind another.
import ./sweep { Crossing }

pub data Crest { distance: F32, angle: F32 }

// Crossings come in no order, and are too many to sort. So each ray keeps only the highest in each
// ring of distance. A ring is 1/16 of a doubling wide, from 16 m out to 2^20 m.
const rings = 256
const first_ring_metres = F32(16)

// A float's exponent and first four bits count sixteenths of a doubling.
fn ring_of(distance: F32) -> Int {
  Int(max(distance, first_ring_metres).bits() >> 19) - Int(first_ring_metres.bits() >> 19)
}

const no_ground = Crest { distance: 0.0, angle: -F32.infinity() }

pub type Layers { highest: List<Crest> }

pub fn Layers.new(rays: Size) -> Layers { Layers { highest: List.filled(rays * rings, no_ground) } }

pub fn Layers.meet(edit self, ray: Int, ground: Crossing) {
  require ground.distance <= 1_000_000.0

  crest = Crest { distance: F32(ground.distance), angle: F32(ground.angle) }
  edit kept = @highest[ray * rings + ring_of(crest.distance)]
  if crest.angle > kept.angle { kept = crest }
}

pub fn Layers.join(edit self, other: Layers) {
  for i, edit kept in @highest {
    if other.highest[i].angle > kept.angle { kept = other.highest[i] }
  }
}

// A bump only counts as a ridge if the next ground in sight is this many times as far away.
const ridge_depth = F32(1.25)

// Returns a ray's ridges from near to far. The last is the skyline.
pub fn Layers.ridges(self, ray: Int) -> List<Crest> {
  // Each ridge shows above the one before.
  claim every i in 1..result.size { result[i - 1].angle < result[i].angle }

  var found = List<Crest>(), top = no_ground, hides_ground = false
  for crest in @highest[ray * rings..(ray + 1) * rings] {
    if crest.angle > top.angle {
      if hides_ground and crest.distance > top.distance * ridge_depth { found.push(top) }
      (top, hides_ground) = (crest, false)
    } else if crest != no_ground {
      hides_ground = true
    }
  }

  if top != no_ground { found.push(top) }
  found
}
