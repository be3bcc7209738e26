import random
import system { FakeDisk }
import ./grid { Spot }
import ./grid_file
import ./texts

with Fs, Disk, FileInfo, FileControl = FakeDisk.new()

const large = "ncols 200 nrows 200 xllcorner 0 yllcorner 0 cellsize 0.1 " + "7 ".repeat(40_000)

test "a grid that's rewritten while it's in use is noticed" {
  io.save("g.asc", large)
  ground = grid_file.read_ascii(open("g.asc"))
  last = Spot { row: 199.0, column: 199.0 }
  expect ground.height_at(last) == 7.0
  ground.heights.text.fail_if_changed()

  io.open_to_write("g.asc").resize(large.size - each(1, 30_000))
  expect ground.height_at(last) fails io.Error { reason: :changed, .. }
  expect ground.heights.text.fail_if_changed() fails io.Error { reason: :changed, .. }
}

test "a file that's cut short under an open reader is noticed" {
  io.save("g.asc", large)
  ground = grid_file.read_ascii(open("g.asc"))
  var reader = ground.reader()
  io.open_to_write("g.asc").resize(large.size - 30_000)
  expect ground.read_height(Spot { row: 199.0, column: 199.0 }, edit reader) fails io.Error {
    reason: :changed,
    ..,
  }
}

test "a word that's no longer a number is noticed" {
  io.save("g.asc", large.replace("7 ", "7e0 "))
  ground = grid_file.read_ascii(open("g.asc"))
  var reader = ground.reader()
  file = io.open_to_write("g.asc")
  file.write_at(file.size() - 4, "x")
  expect ground.read_height(Spot { row: 199.0, column: 199.0 }, edit reader) fails io.Error {
    reason: :changed,
    ..,
  }
}

// A plain page's words are taken on trust, so the vector loops meet the new text unchecked.
test "whatever is written under an open reader, it reads on or says that the file changed" (
  seed: u32,
) {
  var rng = random.new(seed)
  header = "ncols 30 nrows 30 xllcorner 0 yllcorner 0 cellsize 0.1 "
  body = texts.any_words(edit rng, 900, has_damage: false)
  io.save("g.asc", header + body)
  ground = grid_file.read_ascii(
    :file("g.asc", file_details.metadata_of(io.open("g.asc"))),
    [7, 150, 900][rng.below(3)],
  )
  var reader = ground.reader(), heights = [F32(0); 900]

  junk = match rng.below(3) {
    0 => texts.any_words(edit rng, body.size, has_damage: true).into_bytes()
    1 => List.filled_by(body.size, _ => u8(rng.below(256)))
    else => List.filled(body.size, " 7.\u{0}"[rng.below(4)])
  }

  io.open_to_write("g.asc").write_at(header.size, junk[..body.size])
  ground.heights.read(0, edit heights, edit reader) catch e { expect e.reason is :changed }
}
