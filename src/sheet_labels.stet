// Lays out a page's labels, which stand on end in one row. Each has a line that slants to a point
// above its summit, and then drops. The labels are in their summits' order, so no lines cross.
//
//     ▯▯▯     ▯
//     \|/     |
//     |||     |
//
// Lengths are in tenths of a point.

pub const label_width = 95

// A summit's place on the page. `id` is the caller's own.
pub data Pin { id: Int, x: Int, y: Int }

pub data Label { pin: Pin, left: Int }

// Moves these left edges apart, so that a crowd spreads evenly to both sides.
fn spread(wanted: [Int], page_width: Size) -> List<Int> {
  var pushed_right = copy wanted, pushed_left = copy wanted
  for i in 1..wanted.size {
    pushed_right[i] = max(wanted[i], pushed_right[i - 1] + label_width)
  }

  for i in reverse 1..wanted.size {
    pushed_left[i - 1] = min(wanted[i - 1], pushed_left[i] - label_width)
  }

  // Each label leaves room on the page for those before it and after it.
  List.filled_by(wanted.size, i => {
    middle = (pushed_right[i] + pushed_left[i]).floor_div(2)
    middle.clamp(i * label_width, page_width - (wanted.size - i) * label_width)
  })
}

// Returns the labels from left to right. On one bearing, the highest summit's comes first.
pub fn lay_out(pins: [Pin], page_width: Size) -> List<Label> {
  require pins.size * label_width <= page_width

  sorted = pins.sorted_by(pin => (pin.x, pin.y))
  lefts = spread(sorted.map(pin => pin.x - label_width / 2), page_width)
  List.filled_by(sorted.size, i => Label { pin: sorted[i], left: lefts[i] })
}
