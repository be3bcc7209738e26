// The plain version of `layers`, which keeps the highest ground in every ring of every ray.
import ./layers { Crest }
import ./crossing { Crossing }

const rings = 256
const no_ground = Crest { distance: 0.0, angle: -F32.infinity() }

fn ring_of(distance: F32) -> Int {
  Int(max(distance, 16.0).bits() >> 19) - Int(F32(16).bits() >> 19)
}

// Returns the ridges along one ray. Of two crossings that look as high, the first one counts.
pub fn ridges(crossings: [Crossing]) -> List<Crest> {
  var highest = List.filled(rings, no_ground)
  for ground in crossings {
    crest = Crest { distance: F32(ground.distance), angle: F32(ground.angle) }
    edit kept = highest[ring_of(crest.distance)]
    if crest.angle > kept.angle { kept = crest }
  }

  var found = List<Crest>(), top = no_ground, hides_ground = false
  for crest in highest {
    if crest.angle > top.angle {
      if hides_ground and crest.distance > top.distance * 1.25 { found.push(top) }
      (top, hides_ground) = (crest, false)
    } else if crest != no_ground {
      hides_ground = true
    }
  }

  if top != no_ground { found.push(top) }
  found
}
