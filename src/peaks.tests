const headings = "name,latitude,longitude,height\n"

test "columns are found by name, and others are ignored" {
  list =
    read_list("Ele, Lon ,Lat,State,Name\r\n1271, 147.237,-42.896,TAS,\"kunanyi, Wellington\"\n")
  expect list
    == [Peak { name: "kunanyi, Wellington", latitude: -42.896, longitude: 147.237, height: 1271.0 }]
}

test "each heading for a longitude or a height" {
  list =
    read_list("name,lat,{each("lon", "long", "LNG")},{each("ele", "elevation")}\nIda,-42,146,1241")
  expect list == [Peak { name: "Ida", latitude: -42.0, longitude: 146.0, height: 1241.0 }]
}

test "a list is accepted exactly if it has all four columns, with any number of rows" {
  all = [("name", "Ida"), ("lat", "-42"), ("lon", "146"), ("ele", "1241")]
  kept = all.filter(_ => each(true, false))
  (columns, rows) = (kept + [("state", "TAS")].first_items(each(0, 1)), each(0..=2))
  row = columns.map(column => column.1).join(",")
  text = columns.map(column => column.0).join(",") + "\n{row}".repeat(rows)
  if kept.size == 4 {
    expect read_list(text).size == rows
  } else {
    expect read_list(text) fails csv.RecordError { .. }
  }
}

test "a bad cell is refused, with its line and column" {
  (row, column) = each(
    ("Ossa,146,-42,1617", "latitude"),
    ("Ossa,-42,400,1617", "longitude"),
    ("Ossa,,146,", "latitude"),
    ("Ossa,-42, ,", "longitude"),
    (",-42,146,", "name"),
    ("Ossa,-42,146,{each("?", "-", "~1617", "null", "none", "NA", "\u{a0}")}", "height"),
    ("Ossa,-42,146,NaN", "height"),
    ("Ossa,-42,146,16170", "height"),
    (" ,-42,146,1617", "name"),
    ("\u{1b}[2JOssa,-42,146,1617", "name"),
  )
  _ = read_list("{headings}Ida,-42,146,1241\n{row}\n") catch csv.RecordError(e) {
    expect (e.line, e.column) == (3, column)
    return
  }

  panic("the row was accepted")
}

test "a height is blank if it's empty or only spaces, in quotes or not" {
  cell = each("", "   ", `""`, `"  "`, " \t")
  blank = Peak { name: "Ida", latitude: -42.0, longitude: 146.0, height: none }
  expect read_list("{headings}Ida,-42,146,{cell}{each("", "\n", "\r\n")}") == [blank]
  expect read_list("ele,name,lat,lon\n{cell},Ida,-42,146\n") == [blank]
}

test "a height of -9999 is blank, however it's written, and no other number is" {
  cell = each("-9999", "-9999.0", " -9999.000 ", `"-9999"`, "-09999", "-9.999e3")
  list = read_list("{headings}Ida,-42,146,{cell}\nDeep,-42,146,-9999.01\nHigh,-42,146,9999")
  expect list.map(peak => peak.height) == [none, -9999.01, 9999.0]
}

test "a height of 0 isn't blank, and nor is one that's left off its row" {
  expect read_list("{headings}Ida,-42,146,0")[0].height == 0.0
  expect read_list("{headings}Ida,-42,146") fails csv.ParseError {
    line: 2,
    kind: :wrong_cell_count,
  }
}

test "a name finds all of its peaks, in any case" {
  list = read_list("{headings}Sugarloaf,-42,146,500\nIda,-42,146,1241\nSUGARLOAF,-41,147,600\n")
  expect named(list, "sugarloaf").map(peak => peak.height) == [500.0, 600.0]
  expect named(list, "Ossa").is_empty()
}
