import ./printed
import ./sightings { sighting }

fn rows_for(crowd: [Sighting], facing: F64, span: F64) -> List<Text> {
  index = draw("From Home", sheet_plan.plan(crowd, facing, span), crowd)
  printed.index_rows(printed.elements(index.text()))
}

test "the span's peaks that may be seen are sorted by name without case, then by bearing" {
  long = "<i>{"Long  ".repeat(50)}&lt;"
  crowd = [
    sighting("Sugarloaf", 350.0),
    sighting("sugarloaf", 20.0, kind: :too_close),
    sighting("SUGARLOAF", 10.0),
    sighting("Éna", 2.0),
    sighting("éma", 3.0),
    sighting("barn Bluff", 359.99, height: 1559.4, distance: 201.0),
    sighting(long, 40.0),
    sighting("Cradle", 315.0),
    sighting("You are here", 5.0, distance: 200.0, is_here: true),
    sighting("Off the grid", 5.0, distance: 0.5, kind: :too_close),
    sighting("Hidden", 5.0, kind: :hidden),
    sighting("Behind you", 180.0),
    sighting("Perhaps behind you", 180.0, kind: :too_close),
  ]

  expect rows_for(crowd, 0.0, 90.0) == [
    "{long}|1000 m|40.0°|5.0 km|2|",
    "barn Bluff|1559 m|0.0°|201 m|1|",
    "Cradle|1000 m|315.0°|5.0 km|1|",
    "Off the grid|1000 m||1 m|2|too close to call",
    "SUGARLOAF|1000 m|10.0°|5.0 km|2|",
    "sugarloaf|1000 m|20.0°|5.0 km|2|too close to call",
    "Sugarloaf|1000 m|350.0°|5.0 km|1|",
    "éma|1000 m|3.0°|5.0 km|2|",
    "Éna|1000 m|2.0°|5.0 km|2|",
  ]
}

test "a peak that's left out of a full page says so" {
  crowd = List.filled(80, sighting("High", 90.0)) + [sighting("Low", 90.0, height: 999.0)]
  expect rows_for(crowd, 90.0, 1.0)
    == List<Text>.filled(80, "High|1000 m|90.0°|5.0 km|1|") + ["Low|999 m|90.0°|5.0 km|1|left out"]
}

test "a magnetic bearing is the true one less the declination, from 0 up to 360" {
  (bearing, declination, cells) = each(
    (10.0, 15.0, "10.0°|355.0°"),
    (350.0, -15.0, "350.0°|5.0°"),
    (14.99, 15.0, "15.0°|0.0°"),
    (180.0, -180.0, "180.0°|0.0°"),
    (20.0, 0.0, "20.0°|20.0°"),
  )
  crowd = [sighting("A", bearing)]
  all = printed.elements(draw("", sheet_plan.plan(crowd, bearing, 1.0), crowd, declination).text())
  expect printed.index_rows(all) == ["A|1000 m|{cells}|5.0 km|1|"]
  expect printed.select(all, "titles", "th").map(title => title.text)
    == ["Name", "Height", "True bearing", "Magnetic bearing", "Distance", "Page", "Note"]
}
