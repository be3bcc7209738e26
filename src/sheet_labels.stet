// Lays out a page's labels, which stand on end in one row. Each has a line that slants to a point
// above its summit, and then drops. The labels are in their summits' order, so no lines cross.
//
//     ▯▯▯     ▯
//     \|/     |
//     |||     |
//
// Lengths are in tenths of a point.

pub const label_width = 95

// A summit's place on the page. `id` is the caller's own.
pub data Pin { id: Int, x: Int, y: Int }

pub data Label { pin: Pin, left: Int }

spec fn are_apart(lefts: [Int], from: Int, to: Int) -> Bool {
  every j, right in lefts {
    every i, left in lefts {
      if from <= i < j < to { left + label_width <= right }
    }
  }
}

// Moves these left edges apart, so that a crowd spreads evenly to both sides.
fn spread(wanted: [Int], page_width: Size) -> List<Int> {
  require wanted.size * label_width <= page_width
  claim result.size == wanted.size
  claim every left in result { 0 <= left and left + label_width <= page_width }
  claim every j in 0..result.size {
    every i in 0..j { result[i] + label_width <= result[j] }
  }

  var pushed_right = copy wanted, pushed_left = copy wanted
  for i in 1..wanted.size {
    invariant pushed_right.size == wanted.size and are_apart(pushed_right, 0, i)

    pushed_right[i] = max(wanted[i], pushed_right[i - 1] + label_width)
  }

  for i in reverse 1..wanted.size {
    invariant pushed_left.size == wanted.size and are_apart(pushed_left, i - 1, wanted.size)

    pushed_left[i - 1] = min(wanted[i - 1], pushed_left[i] - label_width)
  }

  // Each label leaves room on the page for those before it and after it.
  List.filled_by(wanted.size, i => {
    middle = (pushed_right[i] + pushed_left[i]).floor_div(2)
    middle.clamp(i * label_width, page_width - (wanted.size - i) * label_width)
  })
}

// Returns the labels from left to right. On one bearing, the highest summit's comes first.
pub fn lay_out(pins: [Pin], page_width: Size) -> List<Label> {
  require pins.size * label_width <= page_width

  // Each pin gets one label, which is on the page.
  claim is_permutation(result.map(label => label.pin), pins)
  claim every label in result { 0 <= label.left and label.left + label_width <= page_width }

  // No two labels overlap, and their lines end in the order that they start in.
  claim every j in 0..result.size {
    every i in 0..j {
      result[i].left + label_width <= result[j].left and result[i].pin.x <= result[j].pin.x
    }
  }

  sorted = pins.sorted_by(pin => (pin.x, pin.y))
  lefts = spread(sorted.map(pin => pin.x - label_width / 2), page_width)
  List.filled_by(sorted.size, i => Label { pin: sorted[i], left: lefts[i] })
}
