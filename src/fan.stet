// The sweep's rays in clockwise order, so that those which pass over a tile are quick to find.
import ./earth { Polar }

// `indexes` has where each ray was in the caller's list. `firsts` has the first ray in or after
// each slot of the compass.
pub type Fan {
  pub readonly bearings: List<F32>,
  pub readonly indexes: List<Int>,
  firsts: List<u32>,
}
  claim @indexes.size == @bearings.size
  claim every bearing in @bearings { 0.0 <= bearing <= 360.0 }
  claim every j in 0..@bearings.size {
    every i in 0..j { @bearings[i] <= @bearings[j] }
  }
  claim skips_only_earlier(@firsts, @bearings)

spec fn skips_only_earlier(firsts: [u32], bearings: [F32]) -> Bool {
  every slot, first in firsts {
    first <= bearings.size and every i in 0..Int(first) { slot_of(bearings[i]) < slot }
  }
}

const slots_per_degree = 16

fn slot_of(bearing: F32) -> Int {
  (bearing * F32(slots_per_degree)).to_int_clamped(0, 360 * slots_per_degree)
}

proof fn slots_rise(a: F32, b: F32) {
  require a > b
  claim slot_of(a) >= slot_of(b)

  prove a * F32(slots_per_degree) >= b * F32(slots_per_degree)
}

pub fn Fan.new(bearings: [F64]) -> Fan {
  require every i in 0..bearings.size { 0.0 <= bearings[i] <= 360.0 }

  // The fan has each of the rays once, on its own bearing.
  claim is_permutation(result.indexes, range_list(0, bearings.size))
  claim every i, ray in result.indexes {
    0 <= ray < bearings.size and identical(result.bearings[i], F32(bearings[ray]))
  }

  indexes = List.filled_by(bearings.size, i => i).sorted_by(i => bearings[i])
  sorted = indexes.map(i => F32(bearings[i]))
  var firsts = List<u32>()
  for ray, bearing in sorted {
    invariant skips_only_earlier(firsts, sorted)
    invariant every i in 0..ray { slot_of(sorted[i]) < firsts.size }

    firsts.grow_to(slot_of(bearing) + 1, u32(ray))
  }

  firsts.grow_to(slot_of(360.0) + 1, u32(sorted.size))
  Fan { bearings: sorted, indexes, firsts }
}

pub fn Fan.first_after(self, bearing: F32) -> Size {
  // No ray that's after the bearing is skipped.
  claim result <= @bearings.size and every i in 0..result { not @bearings[i] > bearing }

  var ray: Size = @firsts[slot_of(bearing)]
  prove every i in 0..ray { not @bearings[i] > bearing } by {
    if @bearings[i] > bearing { slots_rise(@bearings[i], bearing) }
  }

  while ray < @bearings.size and @bearings[ray] <= bearing { ray += 1 }
  ray
}

// Says whether the rays that go to these summits are on their bearings.
pub spec fn Fan.is_aimed_at(self, summits: [Polar]) -> Bool {
  every i, ray in @indexes { is_aimed(ray, @bearings[i], summits) }
}

pub spec fn is_aimed(ray: Int, bearing: F32, summits: [Polar]) -> Bool {
  if 0 <= ray < summits.size { identical(bearing, F32(summits[ray].bearing)) } else { true }
}
