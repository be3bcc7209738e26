fn Canvas.line(self, row: Int) -> Text {
  List.filled_by(@columns, column => "{@cell(column, row).glyph()}").join("")
}

test "a slope is drawn without gaps" {
  var picture = Canvas(3, 2)
  for x, y in [7, 6, 0, 0] { picture.connect(x, y, [6, 0, 0, 1][x], 1.0) }
  expect [picture.line(0), picture.line(1)] == ["⢀⠏⠂", "⡸  "]
}

test "what's above or below the picture is left out" {
  var picture = Canvas(1, 1)
  picture.stroke(0, -9, -1, 1.0)
  picture.stroke(0, 4, 4, 1.0)
  picture.stroke(1, 9, -9, 1.0)
  expect picture.line(0) == "⢸"
}

test "a cell takes the distance of its nearest ground" {
  var picture = Canvas(1, 1)
  for y, distance in [F32(900), 30.0, 500.0] { picture.stroke(0, y, y, distance) }
  expect picture.cell(0, 0).distance == 30.0
}
