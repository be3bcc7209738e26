fn degrees(whole: F64, minutes: F64, seconds: F64) -> F64 {
  whole + minutes / 60.0 + seconds / 3600.0
}

const origin = Place { latitude: 0.0, longitude: 0.0 }

test "Flinders Peak to Buninyong, the worked example of Australia's geodetic manual" {
  from = Place { latitude: -degrees(37.0, 57.0, 3.7203), longitude: degrees(144.0, 25.0, 29.5244) }
  to = Place { latitude: -degrees(37.0, 39.0, 10.1561), longitude: degrees(143.0, 55.0, 35.3839) }
  seen = Eye { place: from, height: 0.0, refraction: 0.0 }.look_at(to, 0.0)
  expect (seen.bearing - degrees(306.0, 52.0, 5.37)).abs() < 1e-5

  // The manual's 54,972.271 m is along the surface, and the chord is 0.17 m shorter.
  expect (seen.distance - 54_972.10).abs() < 0.01
}

test "a point at eye height sinks by half the angle that it makes at the earth's centre" {
  eye = Eye { place: origin, height: 1000.0, refraction: 0.0 }
  seen = eye.look_at(Place { latitude: 0.0, longitude: 1.0 }, 1000.0)
  expect (seen.angle + 0.5).abs() < 1e-9
  expect (seen.bearing - 90.0).abs() < 1e-9
}

test "light that bends as much as the earth makes it look flat" {
  eye = Eye { place: origin, height: 1000.0, refraction: 1.0 }
  expect eye.look_at(Place { latitude: 0.0, longitude: 1.0 }, 1000.0).angle.abs() < 0.001
}

test "the surveyor's rule: curve and refraction together take 0.0683 m per square kilometre" {
  eye = Eye { place: Place { latitude: -42.0, longitude: 146.0 }, height: 0.0, refraction: 0.13 }
  seen = eye.look_at(Place { latitude: -42.3, longitude: 146.4 }, 0.0)
  drop = -seen.angle.to_radians().tan() * seen.distance
  expect (drop / (seen.distance / 1000.0).powi(2) - 0.0683).abs() < 0.0001
}

test "the other side of the world is far away, and the other side of the date line is near" {
  eye = Eye { place: Place { latitude: 0.0, longitude: 179.99 }, height: 0.0, refraction: 0.13 }
  expect eye.look_at(origin, 0.0).distance > 12_000_000.0
  expect eye.look_at(Place { latitude: 0.0, longitude: -179.99 }, 0.0).distance < 2300.0
}

test "a turn goes the shorter way round" {
  expect [turn(10.0, 30.0), turn(350.0, 10.0), turn(10.0, 350.0)] == [20.0, 20.0, -20.0]
}
