import random
import ./grid { Spot }
import ./worlds

test "a leap ends where single steps would" (start: u16, reach: u16, count: u16) {
  lines = 2 + Int(count) % 900
  from = F64(Int(start) % (lines * 4 - 3)) / 4.0
  step = each(0.001, 0.4)
  limit = 1.0 - (F64(reach % 460) * step).to_radians().cos()
  in_range = List.filled_by(lines, i => 1.0 - ((F64(i) - from) * step).to_radians().cos() <= limit)
  after = from.floor().to_int_clamped() + 1
  first = in_range[..after].find_last_where(is_in => not is_in) else -1
  last = after + (in_range[after..].find_where(is_in => not is_in) else lines - after)
  expect spread(from, lines, step, i => in_range[i]) == (first, last)
}

// The plain sweep uses the same window as the fast one, so comparing those can't show a fault in
// it.
test "each point that's in range is inside the window, and has its neighbours there" (seed: u32) {
  var rng = random.new(seed)
  (ground, eye) = worlds.any_hills(edit rng)
  range = worlds.any_range(edit rng, ground)
  bounds = Window(ground, eye, range)
  eye_column = ground.spot_of(eye.place).column
  for row in 0..ground.rows {
    for column in 0..ground.columns {
      // A grid doesn't wrap, so what's nearer across its seam isn't reached.
      if (F64(column) - eye_column).abs() * ground.column_step > 180.0 { continue }
      place = ground.place_of(Spot { row: F64(row), column: F64(column) })
      if eye.look_at(place, 0.0).distance > range { continue }
      expect bounds.first_row < row < bounds.last_row
      expect bounds.first_column < column < bounds.first_column + bounds.width - 1
    }
  }
}
