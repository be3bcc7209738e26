// The sheet to print: one HTML file, with the panorama's pages and then the index.
import markup
import parallel
import ./layers { Crest }
import ./sheet_index
import ./sheet_page { Header, rays }
import ./sheet_plan { Page }
import ./survey { Sighting }

// Every sheet starts with this, which is how a later run knows that it may replace one.
pub const opening: Html = "<!doctype html>"

const style: Html = embed "sheet_style.html"

// Returns the bearings of all the pages' rays.
pub fn bearings(pages: [Page]) -> List<F64> { pages.flat_map(page => sheet_page.bearings(page)) }

// The ridges have to be those along `bearings(pages)`.
pub fn draw(
  heading: Str,
  pages: [Page],
  sightings: [Sighting],
  ridges: [List<Crest>],
  declination: F64? = none,
) -> Text {
  require ridges.size == pages.size * rays

  drawn = parallel.filled_by(pages.size, i => {
    header = Header { heading, number: i + 1, count: pages.size }
    sheet_page.draw(header, pages[i], sightings, ridges[i * rays..(i + 1) * rays], declination)
  })

  document: Html = """
    {opening}
    <html lang='en'><head><meta charset='utf-8'><title>{heading}</title>
    {style}</head><body>
    {drawn}{sheet_index.draw(heading, pages, sightings, declination)}</body></html>

    """
  document.into_text()
}

// Returns the line that the terminal gets in place of the picture.
pub fn summary(file_name: Str, pages: [Page]) -> Text {
  labels = pages.sum(page => page.labelled.size)
  left_out = pages.sum(page => page.left_out.size)
  "Wrote {file_name}: panorama pages {pages.size}, labels {labels}, left out {left_out}\n"
}
