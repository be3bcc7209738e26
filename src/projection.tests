import random
import ./earth { Place }
import ./worlds

// Projects one row, and compares each point that's in range with the plain version.
fn expect_as_plain(eye: Eye, latitude: F64, longitudes: [F64], heights: [F32]) {
  row = worlds.project_row(eye, latitude, longitudes, heights)
  for i, longitude in longitudes {
    plain = eye.look_at(Place { latitude, longitude }, F64(heights[i]))
    expect 0.0 <= row[i].bearing <= 360.0
    expect (row[i].distance - plain.distance).abs() <= 0.001 + plain.distance * 1e-6
    if 1.0 <= plain.distance <= 1_000_000.0 {
      expect earth.turn(row[i].bearing, plain.bearing).abs() <= 0.001
      expect (row[i].angle - plain.angle).abs() <= 0.001
    }
  }
}

expect angle_tolerance == 0.001

fn between(edit rng: random.Rng, low: F64, high: F64) -> F64 { low + rng.float() * (high - low) }

test "rows match the plain version, anywhere on earth and from a metre to 1,000 km" (seed: u32) {
  var rng = random.new(seed)
  for reach in [0.00002, 0.001, 0.05, 1.0, 9.0] {
    place = Place {
      latitude: between(edit rng, -95.0, 95.0).clamp(-90.0, 90.0),
      longitude: between(edit rng, -180.0, 360.0),
    }

    height = between(edit rng, -12_000.0, 24_000.0)
    eye = Eye { place, height, refraction: between(edit rng, -1.0, 1.0) }

    // Ground near eye level is the hardest on the subtraction of heights.
    for relief in [2.0, 36_000.0] {
      latitude = (place.latitude + between(edit rng, -reach, reach)).clamp(-90.0, 90.0)
      longitude_reach = min(180.0, reach / place.latitude.to_radians().cos())
      var longitudes = List<F64>(), heights = List<F32>()
      for _ in 0..37 {
        longitudes.push(place.longitude + between(edit rng, -longitude_reach, longitude_reach))
        heights.push(F32((height + between(edit rng, -relief, relief)).clamp(-12_000.0, 12_000.0)))
      }

      expect_as_plain(eye, latitude, longitudes, heights)
    }
  }
}

const ossa = Eye {
  place: Place { latitude: -41.87, longitude: 146.03 },
  height: 1619.0,
  refraction: 0.13,
}

test "points on the eye's own row and column, and right under it" {
  latitude = each(-41.88, -41.87, -41.86)
  expect_as_plain(ossa, latitude, [146.02, 146.03, 146.04], [1619.0, each(1617.0, 1619.0), 0.0])
}

test "a missing height has a bearing and a distance, but no angle" {
  row = worlds.project_row(ossa, -42.0, [146.2, 146.2], [F32.nan(), 900.0])
  expect row[0].angle.is_nan() and not row[1].angle.is_nan()
  expect (row[0].bearing, row[0].distance) == (row[1].bearing, row[1].distance)
}

test "the arctangent is close all the way from level to upright" {
  for step in 0..=9000 {
    radians = (F64(step) / 100.0).to_radians()
    (opposite, adjacent) = (F32(radians.sin()), F32(radians.cos().abs()))
    fast = acute_angle(opposite, adjacent, least_tangent(opposite, adjacent))
    expect (F64(fast) - F64(step) / 100.0).abs() < 2e-5
  }
}
