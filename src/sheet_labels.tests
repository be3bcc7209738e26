fn middles(xs: [Int]) -> List<Int> {
  lay_out(xs.map(x => Pin { id: 0, x, y: 0 }), 1000).map(label => label.left + label_width / 2)
}

test "a label with room stands right over its summit" {
  expect middles([]) == []
  expect middles([800, 100, 195]) == [100, 195, 800]
}

test "a crowd spreads to both sides, and stays on the page" {
  expect middles([500, 500, 500, 900]) == [405, 500, 595, 900]
  expect middles([0, 0, 1000, 1000]) == [47, 142, 857, 952]
}

test "on one bearing, the labels go from the top summit to the bottom one" {
  pins = [Pin { id: 0, x: 500, y: 9 }, Pin { id: 1, x: 500, y: 3 }, Pin { id: 2, x: 499, y: 20 }]
  expect lay_out(pins, 1000).map(label => label.pin.id) == [2, 1, 0]
}
