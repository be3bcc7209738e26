test "the first ray after a bearing is the one that a search would find" (
  rays: List<u16>,
  from: u16,
) {
  // Many of these share a slot, or a bearing.
  all = Fan(rays.map(n => F64(n % 200) / 64.0) + [0.0, 360.0])
  bearing = each(F32(from % 200) / 64.0, -1.0, 360.0)
  expect all.first_after(bearing) == all.bearings.count(other => other <= bearing)
}
