import random
import ./printed
import ./sightings

fn page_from(left_bearing: F64, degrees: F64) -> Page {
  Page { left: left_bearing, degrees, labelled: [], left_out: [], too_close: [] }
}

fn any_page(edit rng: random.Rng) -> Page {
  degrees = [1.0, 1.875, 60.0, 1.0 + 59.0 * rng.float()][rng.below(4)]
  page_from(sightings.any_facing(edit rng) - degrees / 2.0, degrees)
}

fn texts(scale: Html, class: Str) -> List<printed.Element> {
  printed.select(printed.elements("<svg>{scale.text()}</svg>"), class, "text")
}

test "the scale of bearings runs clockwise through north" {
  expect texts(compass_html(page_from(-10.0, 20.0), 0), "bearings").map(text => text.text)
    == ["350°", "355°", "0° N", "5°", "10°", "True bearings"]
}

test "a magnetic scale is the true one less the declination, and says so" {
  page = page_from(0.0, 20.0)
  expect texts(compass_html(page, 0, 12.5), "bearings").map(text => text.text)
    == ["350°", "355°", "0° N", "5°", "Magnetic bearings, for a declination of 12.5° east"]
  expect texts(compass_html(page, 0, -3.0), "bearings").map(text => text.text)
    == ["5°", "10°", "15°", "20°", "Magnetic bearings, for a declination of 3° west"]
}

test "a bearing's number is where that bearing is drawn, and clear of the next" (seed: u32) {
  var rng = random.new(seed)
  page = any_page(edit rng)
  declination: F64? = if rng.below(2) == 0 { none } else { 360.0 * rng.float() - 180.0 }
  numbers =
    texts(compass_html(page, 0, declination), "bearings").filter(text => text.degrees() is not none)
  expect numbers.size >= 2
  for i, number in numbers {
    (bearing, x) = (number.degrees() else panic("filtered"), number.number("x"))
    expect 0.0 <= bearing < 360.0 and F64(left) <= x <= F64(left + across)
    expect (F64(x_of(page, bearing + (declination else 0.0))) - x).abs() <= 1.0
    expect i == 0 or x - numbers[i - 1].number("x") > 7.0 * 0.6 * F64(text_size)
  }
}

test "level ground is stretched five times, and steep ground is shrunk" {
  expect Scale.fitting([], page_from(0.0, 60.0), 0, 2000).stretch == "5.0"
  expect Scale.fitting([1.0, 1.01], page_from(0.0, 60.0), 0, 2000).stretch == "5.0"
  expect Scale.fitting([-20.0, 20.0], page_from(0.0, 60.0), 0, 2000).stretch == "0.30"
}

test "a view straight down or up still has numbers on its scale" {
  scale = Scale.fitting([each(-90.0, 90.0)], page_from(0.0, each(1.0, 60.0)), 0, 1000)
  expect texts(scale.html(), "angles").size >= 2
}

test "a scale shows all of its angles, with real numbers and its true stretch" (seed: u32) {
  var rng = random.new(seed)
  (page, steepness) = (any_page(edit rng), [0.1, 5.0, 200.0][rng.below(3)])
  angles = List.filled_by(rng.below(4), _ => ((rng.float() - 0.5) * steepness).clamp(-90.0, 90.0))
  scale = Scale.fitting(angles, page, 3000, 3900 + rng.below(3000))
  expect angles.all(angle => scale.top < scale.y_of(angle) < scale.bottom)

  stretch = F64(scale.y_of(0.0) - scale.y_of(10_000.0)) / 10_000.0 / (F64(across) / page.degrees)
  expect scale.stretch.to_float() is some(stated) and (stated / stretch - 1.0).abs() < 0.001

  numbers = texts(scale.html(), "angles")
  expect numbers.size >= 2
  for number in numbers {
    expect number.degrees() is some(angle)
      and angle.abs() <= 90.0
      and F64(scale.y_of(angle) + 25) == number.number("y")
    expect 0.6 * F64(number.text.char_count() * text_size) < number.number("x")
  }
}
