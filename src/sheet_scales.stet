// Where bearings and angles fall on a page of the sheet, and the scales that show them.
//
// Lengths are in tenths of a point, from the top left corner of the page's printed part.
import markup
import ./earth
import ./format
import ./picture
import ./sheet_plan { Page }

// The picture's left edge and width, which leave room for the scales' numbers.
pub const left = 360
pub const across = 7320

pub const text_size = 75

fn whole(length: F64) -> Int {
  length.round().to_int() else panic("a drawn length is a number")
}

fn x_at(page: Page, offset: F64) -> Int { left + whole(offset / page.degrees * F64(across)) }

// Returns where a bearing on the page is drawn.
pub fn x_of(page: Page, bearing: F64) -> Int {
  half = page.degrees / 2.0
  x_at(page, half + earth.turn(page.left + half, bearing))
}

// The picture runs from `top` down to `bottom`, and `top_angle` is the angle at its top.
pub data Scale { top: Int, bottom: Int, top_angle: F64, per_degree: F64, stretch: Text }

// Fits all of these angles in, with the spare room below them, where the nearer ridges are.
pub fn Scale.fitting(angles: [F64], page: Page, top: Int, bottom: Int) -> Scale {
  (low, high) = (angles.min() else 0.0, angles.max() else 0.0)
  (height, unstretched) = (F64(bottom - top), F64(across) / page.degrees)
  most = min(0.75 * height / (high - low) / unstretched, picture.max_stretch)

  // The stretch is rounded down to two digits, so that the page can state it exactly.
  places = 1 - whole(most.log10().floor())
  stretch = (most * 10.0.powi(places)).floor() / 10.0.powi(places)
  per_degree = stretch * unstretched

  // In a view straight down, the spare room has to be above.
  top_angle = max(high + 0.05 * height / per_degree, 0.95 * height / per_degree - 90.0)
  Scale { top, bottom, top_angle, per_degree, stretch: stretch.to_fixed(places) }
}

pub fn Scale.y_of(self, angle: F64) -> Int { @top + whole((@top_angle - angle) * @per_degree) }

fn rule(x: Int, y: Int, to_x: Int, to_y: Int) -> Html {
  "<line x1='{x}' y1='{y}' x2='{to_x}' y2='{to_y}' stroke='black' stroke-width='4'/>"
}

// Marks are counted in hundredths of a degree. Returns the multiples of `step` between two angles.
fn marks_between(from: F64, to: F64, step: Int) -> List<Int> {
  // A mark that's right at an end is kept, however the end was rounded.
  first = whole((from * 100.0 / F64(step) - 0.000_001).ceil())
  last = whole((to * 100.0 / F64(step) + 0.000_001).floor())
  List.filled_by(last + 1 - first, i => (first + i) * step)
}

fn degrees_of(mark: Int) -> F64 { F64(mark) / 100.0 }

const angle_steps = [1, 2, 5, 10, 20, 50, 100, 200, 500, 1000, 2000]

// Draws the scale of angles, down the picture's left side.
pub fn Scale.html(self) -> Html {
  step = angle_steps.first_where(step => degrees_of(step) * @per_degree >= 150.0) else 4500
  lowest = max(@top_angle - F64(@bottom - @top) / @per_degree, -90.0)

  // The numbers keep below the top, where the labels' lines come in.
  highest = min(@top_angle - F64(text_size) / @per_degree, 90.0)
  marks: List<Html> = marks_between(lowest, highest, step).map(mark => {
    y = @y_of(degrees_of(mark))
    number: Text = "{degrees_of(mark)}°"
    "{rule(left - 25, y, left, y)}<text x='{left - 35}' y='{y + 25}'>{number}</text>"
  })

  "<g class='angles' text-anchor='end'>{rule(left, @top, left, @bottom)}{marks}</g>\n"
}

pub const compass_height = 260

// Every fifth mark has a number.
const bearing_steps = [2, 10, 20]

fn bearing_name(mark: Int) -> Text {
  bearing = degrees_of(mark.floor_mod(36_000))
  if mark % 4500 == 0 { "{bearing}° {format.compass_point(bearing)}" } else { "{bearing}°" }
}

fn compass_title(declination: F64?) -> Text {
  east = declination else return "True bearings"
  side = if east < 0.0 { "west" } else { "east" }
  "Magnetic bearings, for a declination of {east.abs().round_to(2)}° {side}"
}

// Draws a scale of bearings from `top` down. They're magnetic if there's a declination.
pub fn compass_html(page: Page, top: Int, declination: F64? = none) -> Html {
  first = page.left - (declination else 0.0)
  per_degree = F64(across) / page.degrees
  step = bearing_steps.first_where(step => degrees_of(5 * step) * per_degree >= 450.0) else 100
  marks: List<Html> = marks_between(first, first + page.degrees, step).map(mark => {
    x = x_at(page, degrees_of(mark) - first)
    if mark % (5 * step) != 0 { return rule(x, top, x, top + 25) }
    "{rule(x, top, x, top + 50)}<text x='{x}' y='{top + 125}'>{bearing_name(mark)}</text>"
  })

  """
    <g class='bearings' text-anchor='middle'>{rule(left, top, left + across, top)}{marks}
    <text x='{left + across / 2}' y='{top + 220}'>{compass_title(declination)}</text></g>

    """
}
