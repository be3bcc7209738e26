import system { FakeDisk }
import ./grid { Spot }
import ./grid_file

with Fs, Disk, FileInfo, FileControl = FakeDisk.new()

const large = "ncols 200 nrows 200 xllcorner 0 yllcorner 0 cellsize 0.1 " + "7 ".repeat(40_000)

test "a grid that's rewritten while it's in use is noticed" {
  io.save("g.asc", large)
  ground = grid_file.read_ascii(open("g.asc"))
  last = Spot { row: 199.0, column: 199.0 }
  expect ground.height_at(last) == 7.0
  ground.heights.text.fail_if_changed()

  io.open_to_write("g.asc").resize(large.size - each(1, 30_000))
  expect ground.height_at(last) fails io.Error { reason: :changed, .. }
  expect ground.heights.text.fail_if_changed() fails io.Error { reason: :changed, .. }
}
