// The index that follows the sheet's panorama.
import markup
import unicode
import ./format
import ./sheet_plan { Page }
import ./survey { Sighting }

// `id` is a sighting's index, and `page` counts from 1.
data Entry { id: Int, page: Int, note: Text }

fn entries_of(page: Page, number: Int) -> List<Entry> {
  page.labelled.map(id => Entry { id, page: number, note: "" })
    + page.left_out.map(id => Entry { id, page: number, note: "left out" })
    + page.too_close.map(id => Entry { id, page: number, note: "too close to call" })
}

fn entries(pages: [Page], sightings: [Sighting]) -> List<Entry> {
  // A peak has an entry for each time that a page has it, and no more.
  claim every id: Int {
    result.count(entry => entry.id == id)
      == sheet_plan.times_named(pages, id) + sheet_plan.times_doubted(pages, id)
  }

  var all = List<Entry>()
  for i, page in pages { all.append(entries_of(page, i + 1)) }
  keys = sightings.map(sighting => unicode.name_key(sighting.peak.name))
  all.sorted_by(entry => (keys[entry.id][..], sightings[entry.id].line.summit.bearing, entry.id))
}

fn bearing_cell(sighting: Sighting, declination: F64) -> Text {
  if not sighting.has_direction() { return "" }
  format.bearing_text(sighting.line.summit.bearing - declination)
}

fn row_html(entry: Entry, sighting: Sighting, declination: F64?) -> Html {
  (peak, summit) = (sighting.peak, sighting.line.summit)
  var cells: List<Text> = [format.peak_height_text(sighting), bearing_cell(sighting, 0.0)]
  if declination is some(east) { cells.push(bearing_cell(sighting, east)) }
  cells.append([format.length_text(summit.distance), "{entry.page}", entry.note])
  others: List<Html> = cells.map(cell => "<td>{cell}</td>")
  "<tr><td class='name'>{peak.name}</td>{others}</tr>\n"
}

// A browser repeats the table's head on each page that it prints.
pub fn draw(heading: Str, pages: [Page], sightings: [Sighting], declination: F64? = none) -> Html {
  var titles: List<Text> = ["Name", "Height", "True bearing"]
  if declination is not none { titles.push("Magnetic bearing") }
  titles.append(["Distance", "Page", "Note"])
  head: List<Html> = titles.map(title => "<th>{title}</th>")
  rows = entries(pages, sightings).map(entry => row_html(entry, sightings[entry.id], declination))
  """
    <table class='index'>
    <thead><tr><th class='heading' colspan='{titles.size}'>Index. {heading}</th></tr>
    <tr class='titles'>{head}</tr></thead>
    <tbody class='rows'>
    {rows}</tbody></table>

    """
}
