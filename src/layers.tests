import random
import ./grid { Spot }
import ./plain_layers

// Shares the ground between two cores, out of order, and returns the distances of its ridges.
fn ridges_of(profile: [(F64, F64)]) -> List<F32> {
  var cores = [Layers(2), Layers(2)]
  for i, (distance, angle) in reverse profile {
    cores[i % 2].meet(1, Crossing {
      bearing: 0.0,
      distance,
      angle,
      spot: Spot { row: 0.0, column: 0.0 },
    })
  }

  var all = Layers(2)
  for core in cores { all.join(core) }
  expect all.ridges(0).is_empty()
  all.ridges(1).map(crest => crest.distance)
}

test "ridge behind ridge, leaving out one that's hidden" {
  profile = [
    (1000.0, -3.0),
    (2000.0, -5.0),
    (4000.0, -1.0),
    (6000.0, -4.0),
    (8000.0, -2.0),
    (12_000.0, -3.0),
    (30_000.0, 0.5),
    (60_000.0, 0.0),
  ]
  expect ridges_of(profile) == [1000.0, 4000.0, 30_000.0]
}

test "a steady slope has only its skyline, from the nearest ground to the farthest" {
  expect ridges_of([(1.0, -60.0), (100.0, -9.0), (9000.0, -2.0), (1_000_000.0, -1.0)])
    == [1_000_000.0]
}

test "a small dip makes no ridge" {
  expect ridges_of([(1000.0, 1.0), (1100.0, 0.9), (1200.0, 2.0)]) == [1200.0]
}

test "missing heights draw nothing" {
  expect ridges_of([(500.0, F64.nan())]).is_empty()
  expect ridges_of([(500.0, 1.0), (500.0, F64.nan()), (900.0, F64.nan())]) == [500.0]
}

test "the ridges are the plain version's, in whatever order the ground comes" (seed: u32) {
  var rng = random.new(seed)

  // There are few angles, so that many are tied.
  doublings = [0.5, 3.0, 16.0][rng.below(3)]
  var ground = List.filled_by(rng.below(60), edge => {
    distance = 12.0 * (rng.float() * doublings).exp2()
    angle = if rng.below(9) == 0 { F64.nan() } else { distance.ln().round() + F64(rng.below(3)) }
    Crossing { bearing: 0.0, distance, angle, spot: Spot { row: 0.0, column: 0.0 }, edge }
  })

  expected = plain_layers.ridges(ground)
  rng.shuffle(edit ground)
  var cores = [Layers(1), Layers(1)]
  for crossing in ground { cores[rng.below(2)].meet(0, crossing) }
  var all = Layers(1)
  for core in cores { all.join(core) }
  expect all.ridges(0) == expected
}

fn any_crossing(edit rng: random.Rng, distance: F32, edge: Int) -> Crossing {
  angle = (F64(distance).ln() * 3.0).round() + F64(rng.below(4))
  Crossing {
    bearing: 0.0,
    distance: F64(distance),
    angle,
    spot: Spot { row: 0.0, column: 0.0 },
    edge,
  }
}

// Returns the distances of some crossings that a patch could have.
fn distances_in(edit rng: random.Rng, patch: Patch) -> List<F32> {
  if patch.is_unbroken {
    step = patch.near * sweep.unbroken_spacing
    count = ((patch.far - patch.near) / step).to_int_clamped() + 1
    return List.filled_by(count, i => patch.near + F32(i) * step) + [patch.far]
  }

  List.filled_by(
    Int(patch.is_solid) + rng.below(3),
    _ => patch.near + (patch.far - patch.near) * F32(rng.float()),
  )
}

test "leaving out the ground that's under a patch's floor changes no ridge" (seed: u32) {
  var rng = random.new(seed), layers = Layers(1), all = List<Crossing>()
  for _ in 0..12 {
    near = F32(100.0 * (rng.float() * 2.0).exp2())
    kind = rng.below(3)
    far = near * [F32(1.01), 1.1, 1.6][rng.below(3)]
    patch = Patch { near, far, is_solid: kind > 0, is_unbroken: kind > 1 }
    floor = layers.floor(0, patch)

    // Some patches lie low, as a valley does, so that all of their ground is left out.
    sunk = F64(rng.below(2) * 20)
    for distance in distances_in(edit rng, patch) {
      var ground = any_crossing(edit rng, distance, all.size)
      ground.angle -= sunk
      all.push(ground)
      if not F32(ground.angle) < floor { layers.meet(0, ground) }
    }

    expect layers.ridges(0) == plain_layers.ridges(all)
  }
}

test "low ground that's passed over still parts two ridges, in whichever ring it lies" {
  var layers = Layers(1)
  spot = Spot { row: 0.0, column: 0.0 }
  layers.meet(0, Crossing { bearing: 0.0, distance: 1024.0, angle: 1.0, spot })
  layers.meet(0, Crossing { bearing: 0.0, distance: 2048.0, angle: 2.0, spot })
  expect layers.ridges(0).size == 1

  // The patch's own ends are in the rings of the two crests.
  _ = layers.floor(0, Patch { near: 1030.0, far: 2050.0, is_solid: true, is_unbroken: true })
  expect layers.ridges(0).size == 2
}

test "a ridge is linked to its like on the next ray, and the skyline to the skyline" {
  (near, far) = (Crest { distance: 1000.0, angle: 1.0 }, Crest { distance: 9000.0, angle: 2.0 })
  var links = List<(Int, Crest, Crest)>()
  for_each_link([[near, far], [near, far], [near], []], (ray, a, b) => links.push((ray, a, b)))
  expect links == [(0, near, near), (0, far, far), (1, near, near), (1, far, near)]
}
