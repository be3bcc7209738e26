import random
import ./earth
import ./worlds { near_limits, peak_at }

// Names of several widths, some with letters that take two columns or none.
const endings: List<Text> = [
  "",
  " Bluff",
  " 富士山",
  " Cafe\u{301}",
  " with a very long name indeed",
]

fn any_frame(edit rng: random.Rng) -> Frame {
  Frame {
    facing: [0.0, 180.0, 360.0, rng.float() * 360.0][rng.below(4)],
    span: [1.0, 45.0, 61.0, 360.0][rng.below(4)],
    width: 40 + rng.below(50),
  }
}

test "each visible peak is labelled once or counted as left out, and no other is" (seed: u32) {
  expect_labelled(seed)
}

// In this world, a summit is so nearly overhead that the scale has no row to spare above it.
test "a pole may end in the picture's top row" { expect_labelled(9) }

fn expect_labelled(seed: u32) {
  var rng = random.new(seed)
  (ground, eye) = worlds.any_world(edit rng)
  list = List.filled_by(rng.below(60), i => {
    spot = worlds.any_spot(edit rng, ground)
    name = "<{i}>{endings[rng.below(endings.size)]}"
    peak_at(ground, spot, 480.0 + 700.0 * rng.float(), name)
  })

  frame = any_frame(edit rng)
  view = survey.look_around(ground, eye, list, near_limits, frame.bearings())
  text = draw(view, frame)

  var unlabelled = 0
  for i, sighting in view.sightings {
    summit = sighting.line.summit
    is_in_frame = earth.turn(frame.facing, summit.bearing).abs() <= frame.span / 2.0
    is_nearest = view.sightings.all(other => other.line.summit.distance >= summit.distance)
    is_here = summit.distance <= if is_nearest { 200.0 } else { 50.0 }
    wanted = Int(sighting.line.verdict is :visible and not is_here and is_in_frame)
    expect text.count("<{i}>") <= wanted
    unlabelled += wanted - text.count("<{i}>")
  }

  counts = text.lines().filter_map(line => line.strip_prefix("No room for ")?.cut(' ').0.to_int())
  expect counts.sum() == unlabelled
  expect text.lines().all(line => unicode.display_width(line) <= frame.width)

  // The scale stops at straight up, and a row is at most 15°. So a pole may only end in the top row
  // if its own summit is over 75° up.
  for id in follow_poles(text) { expect view.sightings[id].line.summit.angle > 75.0 }
}

// `id` is the number in its flag's name, as in "<7>".
data Pole { column: Int, id: Int }

// Follows each flag's pole down to the picture, by the columns that a terminal would show. Returns
// the ids of those that meet a summit's dots in its top row. The others have to carry on through
// it.
fn follow_poles(text: Str) -> List<Int> {
  var poles = List<Pole>(), ended = List<Int>()
  for line in text.lines() {
    var column = 0, bars = List<Int>(), corners = List<Int>(), dots = List<Int>()
    for c in line.chars {
      if c == '│' and column >= gutter { bars.push(column) }
      if c is '┌' | '┐' { corners.push(column) }
      if c is '⠁'..='⣿' { dots.push(column) }
      column += unicode.char_width(c)
    }

    columns = poles.map(pole => pole.column)
    if corners.is_empty() {
      expect poles.is_empty() or bars == columns.filter(at => not dots.has(at))
      ended.append(poles.filter(pole => dots.has(pole.column)).map(pole => pole.id))
      poles.clear()
    } else {
      expect bars == columns

      // Each flag has one corner and one name, so they come in the same order.
      ids = line.split('<').filter_map(part => part.cut('>').0.to_int())
      expect ids.size == corners.size
      for i, id in ids { poles.push(Pole { column: corners[i], id }) }
      poles.sort_by(pole => pole.column)
    }
  }

  ended
}

test "level ground is stretched five times, and no more" {
  frame = Frame { facing: 0.0, span: 50.0, width: 58 }
  expect Scale.fitting([1.0, 1.01], frame).degrees_per_dot == 0.1
}

test "a scale shows all of its angles, and is marked only with real ones that fit" (seed: u32) {
  var rng = random.new(seed)
  angles = List.filled_by(rng.below(4), _ => (rng.float() * 200.0 - 100.0).clamp(-90.0, 90.0))
  scale = Scale.fitting(angles, any_frame(edit rng))
  expect angles.all(angle => 0 <= scale.y_of(angle) < picture_rows * dots_down)
  for row in 0..picture_rows {
    text = gutter_text(scale, row)
    expect unicode.display_width(text) == gutter
    if text.trim().cut_text("°").0.to_float() is some(marked) { expect marked.abs() <= 90.0 }
  }
}

test "a bearing is drawn in the column whose ray is nearest" (seed: u32) {
  var rng = random.new(seed)
  frame = any_frame(edit rng)
  for ray, bearing in frame.bearings() { expect frame.ray_of(bearing) == ray }
}
