// Draws the ridges and labels the visible peaks, in strips that read clockwise down the page.
import parallel
import unicode
import ./canvas { Canvas, dots_across, dots_down }
import ./flags { Flags, Mark }
import ./format
import ./layers { Crest, crest_near }
import ./peaks { Peak }
import ./picture { Span, fewest_pieces, left_end, max_stretch, skyline_angles }
import ./survey { Sighting, View }

pub type Width = Int where 40 <= it <= 500, "must be from 40 to 500"

// The picture shows `span` degrees, centred on the bearing `facing`, in lines of `width` columns.
pub data Frame { facing: F64, span: Span, width: Width, has_colour: Bool = false }

const picture_rows = 12
const label_lanes = 16
const gutter = 8  // the columns for the scale of angles

fn Frame.strips(self) -> Int { fewest_pieces(@span) }

fn Frame.columns(self) -> Size { @width - gutter }

fn Frame.rays(self) -> Size { @strips() * @columns() * dots_across }

fn Frame.degrees_per_dot(self) -> F64 { @span / F64(@rays()) }

// Returns a bearing for the middle of each column of dots.
pub fn Frame.bearings(self) -> List<F64> {
  left = left_end(@facing, @span)
  List.filled_by(@rays(), ray => (left + (F64(ray) + 0.5) * @degrees_per_dot()).floor_mod(360.0))
}

// Returns the column of dots that a bearing is in, counted through all the strips.
//
// This allows nothing for rounding, so a bearing that's exactly at an end of the span may fall
// outside it. `Slices.find` in `sheet_plan` does allow for it, and gives the sheet both ends.
fn Frame.ray_of(self, bearing: F64) -> Int? {
  offset = (bearing - left_end(@facing, @span)).floor_mod(360.0)
  if offset > @span { return none }
  (offset / @degrees_per_dot()).floor().to_int_clamped(0, @rays() - 1)
}

// The angles that a strip's rows of dots stand for.
data Scale { top: F64, degrees_per_dot: F64 }

// Fits all of these angles in, with the spare room below them, where the nearer ridges are.
fn Scale.fitting(angles: [F64], frame: Frame) -> Scale {
  (low, high) = (angles.min() else 0.0, angles.max() else 0.0)
  fitted = (high - low) * 1.25 / F64((picture_rows - 1) * dots_down)

  // The scale stops at straight up and straight down.
  depth = F64(picture_rows * dots_down - 1)
  degrees_per_dot = min(max(fitted, frame.degrees_per_dot() / max_stretch), 180.0 / depth)
  top = max(high + degrees_per_dot * F64(dots_down), degrees_per_dot * depth - 90.0)
  Scale { top: min(top, 90.0), degrees_per_dot }
}

fn Scale.y_of(self, angle: F64) -> Int {
  ((@top - angle) / @degrees_per_dot).round().to_int() else panic("a drawn angle is a number")
}

fn draw_ridges(ridges: [List<Crest>], scale: Scale) -> Canvas {
  var picture = Canvas(ridges.size / dots_across, picture_rows)
  layers.for_each_link(ridges, (x, crest, next) => {
    picture.connect(x, scale.y_of(F64(crest.angle)), scale.y_of(F64(next.angle)), crest.distance)
  })

  picture
}

// At half the width, a flag always fits on one side of its pole.
fn Frame.name_of(self, peak: Peak) -> Text { unicode.truncate(peak.name, @columns() / 2 - 1) }

// Returns a strip's peaks, with the highest first, since those get the labels if room is short.
fn marks_in(sightings: [Sighting], frame: Frame, strip: Int) -> List<Mark> {
  // Only a visible peak is marked, and in the column of its own bearing.
  claim every mark in result {
    any sighting in sightings {
      sighting.line.verdict is :visible
        and not sighting.is_here
        and mark.name == frame.name_of(sighting.peak)
        and frame.ray_of(sighting.line.summit.bearing)
          == strip * (frame.columns() * dots_across) + mark.x
    }
  }

  across = frame.columns() * dots_across
  var marks = List<Mark>()
  for sighting in sightings {
    (peak, summit) = (sighting.peak, sighting.line.summit)
    if sighting.is_drawn() and frame.ray_of(summit.bearing) is some(ray) and ray / across == strip {
      marks.push(Mark {
        name: frame.name_of(peak),
        height: sighting.visible_height(),
        x: ray % across,
        angle: summit.angle,
        distance: summit.distance,
      })
    }
  }

  marks.sorted_by(mark => -mark.height)
}

// Writes each piece at its column. They have to be in order, and apart.
fn spaced_out(pieces: [(Int, Text)]) -> Text {
  var text = "", at = -gutter
  for (column, piece) in pieces {
    text.add("{" ".repeat(column - at)}{piece}")
    at = column + unicode.display_width(piece)
  }

  text + "\n"
}

// Ridges fade from green to blue with distance, as they do in the haze. These are xterm's colours,
// from the middle of its range, so that they show on both dark and light backgrounds.
data Shade { colour: u8, within_km: F32 }

const shades: List<Shade> = [
  Shade { colour: 100, within_km: 3.0 },
  Shade { colour: 34, within_km: 10.0 },
  Shade { colour: 37, within_km: 25.0 },
  Shade { colour: 33, within_km: 60.0 },
  Shade { colour: 105, within_km: F32.infinity() },
]

fn colour_of(distance: F32) -> u8? {
  shades.first_where(shade => distance / 1000.0 < shade.within_km)?.colour
}

fn switch_to(colour: u8?) -> Text {
  if colour is some(code) { "\u{1b}[38;5;{code}m" } else { "\u{1b}[39m" }
}

fn legend_text() -> Text {
  entries = shades.map(shade => {
    reach = if shade.within_km.is_finite() { "{shade.within_km} km" } else { "more" }
    "{switch_to(shade.colour)}⠤⠒{switch_to(none)}{reach}"
  })

  "\n{entries.join(" ")}\n"
}

fn gutter_text(scale: Scale, row: Int) -> Text {
  if row % 3 != 1 { return "{" ".repeat(gutter - 1)}│" }
  middle = scale.top - (F64(row * dots_down) + 1.5) * scale.degrees_per_dot
  "{unicode.pad_start(format.angle_text(middle), gutter - 1)}┤"
}

// `pole_ends` has the row that each column's pole stops above, or 0 if it has no pole.
fn row_text(picture: Canvas, pole_ends: [Int], row: Int, has_colour: Bool) -> Text {
  var text = "", pen: u8? = none
  for column, pole_end in pole_ends {
    cell = picture.cell(column, row)
    (glyph, colour) = if row < pole_end {
      ('│', none)
    } else {
      (cell.glyph(), colour_of(cell.distance))
    }

    if has_colour and glyph != ' ' and colour != pen {
      text.add(switch_to(colour))
      pen = colour
    }

    text.push_char(glyph)
  }

  "{text.trim_end()}{if pen is none { "" } else { switch_to(none) }}\n"
}

// Draws the scale of bearings under a strip.
fn compass_text(frame: Frame, strip: Int) -> Text {
  degrees_per_column = frame.degrees_per_dot() * F64(dots_across)
  step = [1, 2, 5, 15].first_where(step => F64(step) / degrees_per_column >= 7.0) else 15
  var rule = List.filled(frame.columns(), '─'), names = List<(Int, Text)>()
  for degree in 0..360 by step {
    ray = frame.ray_of(F64(degree)) else continue
    if ray / dots_across / frame.columns() != strip { continue }
    column = ray / dots_across % frame.columns()
    rule[column] = '┬'
    name: Text = if degree % 45 == 0 { format.compass_point(F64(degree)) } else { "{degree}°" }
    if column + unicode.display_width(name) <= frame.columns() { names.push((column, name)) }
  }

  "{" ".repeat(gutter - 1)}└{rule.map(c => "{c}").join("")}\n{spaced_out(names.sorted())}"
}

fn strip_text(view: View, frame: Frame, strip: Int) -> Text {
  // A strip starts with the flags of its marks.
  spec wanted = Flags(marks_in(view.sightings, frame, strip), frame.columns(), label_lanes)
  claim result.starts_with("\n" + wanted.text(gutter))

  across = frame.columns() * dots_across
  ridges = view.ridges[strip * across..(strip + 1) * across]
  marks = marks_in(view.sightings, frame, strip)
  skyline = skyline_angles(ridges)
  scale = Scale.fitting(skyline + marks.map(mark => mark.angle), frame)
  raised = Flags(marks, frame.columns(), label_lanes)
  placed = raised.layout.labels[..]

  var picture = draw_ridges(ridges, scale), pole_ends = List.filled(frame.columns(), 0)
  for label in placed {
    // A sharp summit can fall between two rays, or stand above the grid, so it's drawn as a spike.
    mark = marks[label.wish.id]
    y = scale.y_of(mark.angle)
    foot =
      crest_near(ridges[mark.x], F32(mark.distance)).map(crest => F64(crest.angle)) else mark.angle
    picture.stroke(mark.x, y, scale.y_of(foot), F32(mark.distance))
    pole_ends[label.wish.column] = y / dots_down
  }

  var text = "\n" + raised.text(gutter)
  for row in 0..picture_rows {
    text.add(gutter_text(scale, row) + row_text(picture, pole_ends, row, frame.has_colour))
  }

  text.add(compass_text(frame, strip))
  if placed.size < marks.size {
    text.add("No room for {(marks.size - placed.size).with_noun("label", "labels")}: try --span.\n")
  }

  text
}

// The view's ridges have to be those along `frame.bearings()`.
pub fn draw(view: View, frame: Frame) -> Text {
  require view.ridges.size == frame.rays()

  strips = parallel.filled_by(frame.strips(), strip => strip_text(view, frame, strip)).join("")
  if frame.has_colour { strips + legend_text() } else { strips }
}
