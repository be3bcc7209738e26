// Reads a height grid from an Esri ASCII file, which `gdal_translate -of AAIGrid` writes.
import ./earth { Place }
import ./grid { Grid }
import ./heights { Heights }
import ./lines
import ./pages
import ./source { Reader, Source }
import ./words { blank }

pub type Problem =
  | bad_header(key: Text)
  | swapped(rows: Int, columns: Int)
  | not_degrees
  | wrong_count(rows: Int, columns: Int, found: Int)
  | bad_height(row: Int, column: Int)

pub Problem is Shown {
  fn text(self) -> Text {
    match self {
      :bad_header(key) => "expected an Esri ASCII grid, with one valid {key} in its header"
      :swapped(rows, columns) =>
        "ncols and nrows look swapped: ncols is {columns}, but every line has {rows} heights"
      :not_degrees =>
        "the grid isn't in degrees of latitude and longitude (try gdalwarp -t_srs EPSG:4326)"
      :wrong_count(rows, columns, found) =>
        "expected {rows} rows of {columns} heights, but there are {found} heights"
      :bad_height(row, column) =>
        "row {row}, column {column}: expected a height in metres, within 12,000 of sea level"
    }
  }
}

const header_keys: List<Text> = [
  "ncols", "nrows", "xllcorner", "yllcorner", "xllcenter", "yllcenter", "cellsize", "dx", "dy",
  "nodata_value",
]

type Header { values: Map<Text, Text> }

// Returns the header, and the text that follows it.
fn split_header(text: [u8]) -> (Header, [u8]) {
  var values = Map<Text, Text>(), rest = text.strip_prefix("\u{feff}") else text
  loop {
    (word, after_key) = rest.trim_start().cut_in(blank)
    key = header_keys.first_where(key => word.equals_no_case_ascii(key)) else break
    (value, after_value) = (after_key else []).trim_start().cut_in(blank)
    if values.has(key) { fail Problem.bad_header(key) }
    values[key] = value.utf8_lossy()
    rest = after_value else []
  }

  (Header { values }, rest)
}

// Returns the header, and where the heights start. It reads more until it has seen a word of them.
fn read_header(text: Source) -> (Header, Size) {
  var reader = Reader(text), wanted = 1024
  loop {
    bytes = reader.bytes_at(0, wanted)
    is_all = bytes.size == text.size()
    whole_words = if is_all {
      bytes[..]
    } else {
      bytes[..bytes.find_last_where(words.is_blank) else 0]
    }

    (header, rest) = split_header(whole_words)
    if is_all or not rest.trim_start().is_empty() { return (header, whole_words.size - rest.size) }
    wanted *= 2
  }
}

fn Header.number(self, key: Str) -> F64 {
  @values.get(key)?.to_float() else fail Problem.bad_header(key)
}

fn Header.count(self, key: Str) -> Size {
  if @values.get(key)?.to_int() is some(count) and count >= 2 and Size.of(count) is some(size) {
    return size
  }

  fail Problem.bad_header(key)
}

// A grid whose cells aren't square has dx and dy in place of cellsize.
fn Header.step(self, own_key: Str) -> F64 {
  key = if @values.has(own_key) { own_key } else { "cellsize" }
  step = @number(key)
  if not step > 0.0 { fail Problem.bad_header(key) }
  step
}

// Returns the lowest x or y that has a point. Each point is in the centre of its cell.
fn Header.first_point(self, axis: Str, step: F64) -> F64 {
  centre = "{axis}llcenter"
  if @values.has(centre) { @number(centre) } else { @number("{axis}llcorner") + step / 2.0 }
}

fn Header.no_data(self) -> F32 {
  word = @values.get("nodata_value") else return F32(earth.no_height)
  var at: Size = 0
  if not word.is_empty() and words.read_number(word, edit at) is some(number) { return number }
  fail Problem.bad_header("nodata_value")
}

// Checks the whole file, but keeps only an index of it.
pub fn read_ascii(take text: Source, page_bytes: Size = pages.page_bytes) -> Grid {
  // A grid is only accepted if its index reaches the end of the text, and found no bad height.
  claim if succeeds { result.heights.index.end() == text.size() }
  claim if succeeds { result.heights.index.bad is none }

  (header, start) = read_header(text)
  (columns, rows) = (header.count("ncols"), header.count("nrows"))
  (column_step, row_step) = (header.step("dx"), header.step("dy"))
  (west, south) = (header.first_point("x", column_step), header.first_point("y", row_step))

  // This comes first, as a swap can also take a grid past a pole, or misplace a bad height.
  if rows != columns and lines.all_have(text, start, rows, 16 * page_bytes) {
    text.fail_if_changed()
    fail Problem.swapped(rows, columns)
  }

  north = south + F64(rows - 1) * row_step
  width = F64(columns - 1) * column_step

  // A header's numbers are rounded, so a grid of the whole world can overshoot a little.
  if not (-90.001 <= south and north <= 90.001 and west.abs() <= 360.0 and width <= 360.001) {
    fail Problem.not_degrees
  }

  no_data = header.no_data()
  index = pages.index(text, start, no_data, page_bytes)
  text.fail_if_changed()
  if rows.checked_mul(columns) != index.count() {
    fail Problem.wrong_count(rows, columns, index.count())
  }

  if index.bad is some(at) { fail Problem.bad_height(at / columns + 1, at % columns + 1) }
  heights = Heights { text, index, no_data }
  north_west = Place { latitude: north, longitude: west }
  Grid { north_west, row_step, column_step, rows, columns, heights }
}
