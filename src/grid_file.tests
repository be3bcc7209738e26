import random
import ./texts
import ./worlds

const header = "ncols 3\nnrows 2\nxllcorner 146\nyllcorner -42\ncellsize 0.5\n"

fn read_text(text: Str, page_bytes: Size = pages.page_bytes) -> Grid {
  read_ascii(:memory(copy text.bytes), page_bytes)
}

test "a corner is half a cell from the first point" {
  read_in = read_text("{header}1 2 3\n4.5 -5 6e2\n")
  expect read_in.north_west == Place { latitude: -41.25, longitude: 146.25 }
  expect (read_in.rows, read_in.columns) == (2, 3)
  expect worlds.heights_of(read_in) == [1.0, 2.0, 3.0, 4.5, -5.0, 600.0]
}

test "a header may be in capitals, with centres and cells that aren't square" {
  read_in = read_text(
    "\u{feff}NROWS 2\r\nNCOLS  2\r\nXLLCENTER 146\r\nYLLCENTER -42\r\nDX 0.5\r\nDY 0.25\r\n1 2\t3 4"
  )
  expect read_in.north_west == Place { latitude: -41.75, longitude: 146.0 }
  expect (read_in.row_step, read_in.column_step) == (0.25, 0.5)
}

test "each way to mark a missing height" {
  (line, mark) = each(
    ("", "-9999"),
    ("NODATA_value -32768\n", "-32768.0"),
    ("NODATA_value nan\n", "-nan"),
    ("NODATA_value -3.4028234663852885981e+38\n", "-3.4028234663852885981e+38"),
    ("NODATA_value -1.7976931348623157e+308\n", "-1.7976931348623157e+308"),
  )
  heights = worlds.heights_of(read_text("{header}{line}{mark} 2 3 4 5 6"))
  expect heights[0].is_nan() and heights[1] == 2.0
}

test "-9999 is missing too, however it's written, and whatever the header's own mark is" {
  mark = each("-32768", "0", "nan", "-3.4028234663852885981e+38")
  word = each("-9999", "-9999.0", "-9999.", "-09999", "-9.999e+03", "-9999.00000000000000000000")
  text = "{header}NODATA_value {mark}\n{word} {mark} -9998.99\n{word} 9999 {word}\n"
  expect worlds.heights_of(read_text(text, each(1, 100))).map(height => height.is_nan())
    == [true, true, false, true, false, true]
}

test "any float can mark a missing height, and is only a height if it's within 12,000" (mark: F64) {
  if F32(mark) == 2.0 { return }
  heights = worlds.heights_of(read_text("{header}NODATA_value {mark}\n{mark} 2 2 2 2 2"))
  expect heights[0].is_nan() and heights[1] == 2.0

  if F32(mark).abs() > 12_000.0 {
    expect read_text("{header}{mark} 2 2 2 2 2") fails :bad_height(1, 1)
  }
}

test "a damaged grid is refused" {
  expect read_text("") fails :bad_header("ncols")
  expect read_text("ncols 3\n{header}") fails :bad_header("ncols")
  expect read_text(header.replace("nrows 2", "nrows 1")) fails :bad_header("nrows")
  expect read_text(header.replace("0.5", "0")) fails :bad_header("cellsize")
  expect read_text(header.replace("-42", "5360000")) fails :not_degrees
  expect read_text("{header}1 2 3 4 5") fails :wrong_count(2, 3, 5)
  expect read_text("{header}1 2 3 4 5 6 7") fails :wrong_count(2, 3, 7)
  expect read_text(
    "{header}1 2 3 4 {each("x", "-32768", "1e99", "inf", "1.2.3", "-")} 6"
  ) fails :bad_height(2, 2)
}

test "a height may be 12,000 m from sea level, and no more" {
  sign = each("", "-")
  expect read_text("{header}1 2 3 4 {sign}12000 6\n") succeeds
  expect read_text("{header}1 2 3 4 {sign}12000.01 6\n") fails :bad_height(2, 2)
}

test "a header can't ask for more memory than the file fills" {
  huge = "ncols 9000000000000 nrows 9000000000000 xllcorner 0 yllcorner 0 cellsize 1e-20 1 2"
  expect read_text(huge) fails :wrong_count(_, _, 2)
}

test "the heights are the same wherever the text is cut" (tenths: [i16; 6], piece: u8) {
  heights = tenths.map(n => F32(n) / 10.0)
  text = header + heights.map(height => height.to_fixed(1)).join(" \n")
  expect worlds.heights_of(read_text(text, Int(piece) % 12 + 1)) == heights
}

test "a header or a word may be longer than what's read at once" (length: u16) {
  (spaces, zeros) = (" ".repeat(length % 3000), "0".repeat(length % 3000))
  text = "{header.replace("\nnrows", "{spaces}\nnrows")}{spaces}1 2 {zeros}3 4 5 6{spaces}"
  expect worlds.heights_of(read_text(text, 2)) == [1.0, 2.0, 3.0, 4.0, 5.0, 6.0]
}

test "any part of any grid is read as it is a word at a time, or refused at the same word" (
  seed: u32,
) {
  var rng = random.new(seed)
  (rows, columns) = (2 + rng.below(4), 2 + rng.below(200))
  body = texts.any_words(edit rng, rows * columns, has_damage: rng.below(3) == 0)
  no_data = [F32(-9999), 0.0][rng.below(2)]
  text = "ncols {columns} nrows {rows} xllcorner 0 yllcorner 0 cellsize 0.1 nodata_value {no_data} {body}"
  page_bytes = [1, 7, 150, 900][rng.below(4)]
  widths = body.split_in(ascii_set("\r\n")).map(line => texts.plain_heights(line, no_data).size)
  if rows != columns and widths.all(width => width == 0 or width == rows) {
    expect read_text(text, page_bytes) fails :swapped(_, _)
    return
  }

  plain = texts.plain_heights(body, no_data)
  if plain.find_where(height => height is none) is some(at) {
    found = read_text(text, page_bytes) catch Problem(problem) {
      expect problem == :bad_height(at / columns + 1, at % columns + 1)
      return
    }

    panic("{found.rows} rows were accepted")
  }

  ground = read_text(text, page_bytes)
  var reader = ground.reader()
  for _ in 0..4 {
    first = rng.below(plain.size)
    var heights = List.filled(1 + rng.below(plain.size - first), F32(1))
    ground.heights.read(first, edit heights, edit reader)
    expect heights.map(height => height.bits())
      == plain[first..first + heights.size].filter_map(height => height?.bits())
  }
}

// Returns what's wrong with a grid, in the user's words, or nothing if it's accepted.
fn complaint_about(text: Str, page_bytes: Size = pages.page_bytes) -> Text {
  _ = read_text(text, page_bytes) catch Problem(problem) { return "{problem}" }
  ""
}

test "a grid is refused as swapped just if it isn't square, and each line has nrows heights" (
  seed: u32,
) {
  var rng = random.new(seed)
  (rows, columns) = (2 + rng.below([3, 40][rng.below(2)]), 2 + rng.below(4))
  width = [rows, rows, columns, 2 * rows, 1 + rng.below(9)][rng.below(5)]
  var counts = List.filled(rows * columns, 1).chunks(width).map(line => line.size)

  // One line break may be a word early or late, or be missing, anywhere in the grid.
  if counts.size > 1 and rng.below(2) == 0 {
    at = 1 + rng.below(counts.size - 1)
    moved = [-1, 1, counts[at]][rng.below(3)]
    (counts[at - 1], counts[at]) = (counts[at - 1] + moved, counts[at] - moved)
  }

  (gaps, breaks) = ([" ", " ", "\t", "   "], ["\n", "\r\n", "\r", " \n ", "\n\n", "\r\n \t\r\n"])
  var text = "ncols {columns}\nnrows {rows}\nxllcorner 0 yllcorner 0 cellsize 0.1"
  for i, count in counts {
    text.add(if i == 0 and rng.below(4) == 0 { " " } else { breaks[rng.below(breaks.size)] })
    for k in 0..count {
      if k > 0 { text.add(gaps[rng.below(gaps.size)]) }
      text.add(["7", "-9999", "1234.56", "nan"][rng.below(4)])
    }
  }

  text.add(["", "\n", " ", "\n\n"][rng.below(4)])
  complaint = complaint_about(text, [1, 7, 900][rng.below(3)])
  if rows != columns and counts.all(count => count == 0 or count == rows) {
    expect complaint.starts_with("ncols and nrows look swapped")
  } else {
    expect complaint == ""
  }
}

test "a swap is named before the mistakes that it can cause or misplace" {
  world = "ncols 2 nrows 4 xllcenter -135 yllcenter -45 cellsize 90\n1 2 3 4\n5 6 7 8\n"
  text = each(world, "{header}1 2\n3 x\n5 6\n", "{header}1 2\n3 4\n")
  expect complaint_about(text).starts_with("ncols and nrows look swapped")
}

test "a grid with no heights, or whose last line is short, doesn't look swapped" {
  expect read_text("{header}\n\n") fails :wrong_count(2, 3, 0)
  expect read_text("{header}1 2\n3 4\n5") fails :wrong_count(2, 3, 5)
}
