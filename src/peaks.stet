// The peak list: a CSV file with the columns name, latitude, longitude and height.
import csv
import unicode
import ./earth { Place }

pub type Latitude = F64 where -90.0 <= it <= 90.0, "must be from -90 to 90"
pub type Longitude = F64 where -180.0 <= it <= 360.0, "must be from -180 to 360"
type Height = F64 where it.abs() <= earth.max_height, "must be within 12,000 m of sea level"
type Name = Text where is_name(it), "must be one line of printable text"

fn is_name(text: Str) -> Bool {
  unicode.display_width(text) > 0 and not text.char_list().any(c => c.is_unsafe_to_print())
}

// `height` is none if the list leaves it blank, or gives -9999.
pub data Peak { name: Name, latitude: Latitude, longitude: Longitude, height: Height? }

Peak is csv.Csv

pub fn Peak.place(self) -> Place { Place { latitude: @latitude, longitude: @longitude } }

// Returns the height that a peak stands at, where the grid has the height `under`. A grid rounds
// summits off, and a list may be wrong, so it's the higher of the two.
pub fn Peak.height_over(self, under: F64) -> F64 {
  if @height is some(listed) and not under > listed { listed } else { under }
}

// How far a summit's own hilltop reaches. Three rules go by it:
// - In `verdict`, ground that's this close in front of a summit can't hide it.
// - In `survey`, a walker who's this close to the nearest peak is at it, if it's visible.
// - In `report`, a ridge that's this close to another peak is called by that peak's name.
pub const summit_radius = 200.0

// Gazetteers differ in what they call their columns.
fn standard_heading(heading: Str) -> Text {
  word = heading.trim().lower_ascii()
  match word {
    "lat" => "latitude"
    "lon" | "long" | "lng" => "longitude"
    "ele" | "elevation" => "height"
    else => word
  }
}

pub fn read_list(text: Str) -> List<Peak> {
  // No peak is ever taken to stand at -9999 m.
  claim if succeeds {
    every peak in result { peak.height != -9999.0 }
  }

  var reader = csv.named_reader(text, ','), list = List<Peak>()
  reader.rename_columns(standard_heading)

  // Decoding would only miss a column if there's a row under the headings.
  for column in csv.column_names<Peak>() {
    if reader.names.has(column) { continue }
    fail csv.RecordError {
      column,
      line: reader.line,
      message: "there's no column with this heading",
    }
  }

  while reader.next() {
    var peak = reader.decode<Peak>(csv.RecordOptions { trim_cells: true })
    if peak.height == earth.no_height { peak.height = none }
    list.push(peak)
  }

  list
}

// Returns every peak of that name, whatever its case.
pub fn named(list: [Peak], name: Str) -> List<Peak> {
  key = unicode.name_key(name)
  list.filter(peak => unicode.name_key(peak.name) == key)
}
