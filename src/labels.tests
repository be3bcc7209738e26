// Returns each label as (column, lane, points_left), from left to right.
fn placed(columns_and_widths: [(Size, Size)], lanes: Size = 4) -> List<(Int, Int, Bool)> {
  wishes = columns_and_widths.map(((column, width)) => Wish { id: 0, column, width })
  layout = lay_out(wishes, 40, lanes)
  layout.labels.map(label => (Int(label.wish.column), Int(label.lane), label.points_left)).sorted()
}

test "labels with room share the lowest lane" {
  expect placed([(0, 9), (10, 9), (20, 9)]) == [(0, 0, false), (10, 0, false), (20, 0, false)]
}

test "crowded labels make a staircase" {
  expect placed([(5, 9), (7, 9), (6, 9)]) == [(5, 2, false), (6, 1, false), (7, 0, false)]
}

test "labels near the right side point left" {
  expect placed([(39, 9), (31, 9), (20, 9)]) == [(20, 0, false), (31, 1, true), (39, 2, true)]
}

test "a long label flies over a short one that points left" {
  expect placed([(18, 20), (37, 4)]) == [(18, 1, false), (37, 0, true)]
}

test "a column whose first label is too long takes a shorter one" {
  expect placed([(22, 19), (15, 17), (15, 1)]) == [(15, 0, false), (22, 1, true)]
}

test "when there's no room, the earlier wishes win" {
  expect placed([(7, 9), (5, 9), (6, 9), (30, 9)], 2)
    == [(5, 1, false), (7, 0, false), (30, 0, false)]
  expect placed([(7, 9), (7, 3)]) == [(7, 0, false)]
  expect placed([(20, 30)]).is_empty()
}

test "with lanes to spare, short labels in the right half all get a place" (columns: List<u8>) {
  wanted = Set.of(columns.map(column => 30 + Int(column) % 10)).keys().sorted()
  expect placed(wanted.map(column => (Size(column), Size(8))), 10).map(label => label.0) == wanted
}

// Tries every way to give each wish a lane of its own. The lowest flag may reach no other pole.
fn can_stack(wishes: [(Size, Size)]) -> Bool {
  wishes.is_empty() or wishes.any(((column, width)) => {
    higher = wishes.filter(other => other.0 != column)
    fits = [Int(column), column + 1 - width].any(start => {
      0 <= start <= 40 - width and not higher.any(other => start <= other.0 < start + width)
    })

    fits and can_stack(higher)
  })
}

test "with lanes to spare, a label is only left out if no layout has room for it" (
  numbers: [(u8, u8); 6],
) {
  wishes = numbers.map(((column, width)) => (Size(column % 40), Size(1 + width % 20)))
  var granted = List<(Size, Size)>()
  for wish in wishes {
    if granted.all(other => other.0 != wish.0) and can_stack(granted + [wish]) {
      granted.push(wish)
    }
  }

  expect placed(wishes, 6).map(label => label.0) == granted.map(wish => Int(wish.0)).sorted()
}
