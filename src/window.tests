test "a leap ends where single steps would" (start: u16, reach: u16, count: u16) {
  lines = 2 + Int(count) % 900
  from = F64(Int(start) % (lines * 4 - 3)) / 4.0
  step = each(0.001, 0.4)
  limit = 1.0 - (F64(reach % 460) * step).to_radians().cos()
  in_range = List.filled_by(lines, i => 1.0 - ((F64(i) - from) * step).to_radians().cos() <= limit)
  after = from.floor().to_int_clamped() + 1
  first = in_range[..after].find_last_where(is_in => not is_in) else -1
  last = after + (in_range[after..].find_where(is_in => not is_in) else lines - after)
  expect spread(from, lines, step, i => in_range[i]) == (first, last)
}
