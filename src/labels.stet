// Lays out labels in lanes above the picture. Each is a flag, whose pole drops to its peak:
//
//     ┌Barn Bluff
//     │   ┌Cradle Mountain     Mount Emmett┐
//     │   │                                │

// `width` counts the pole's corner as well as the text. `id` is the caller's own.
pub data Wish { id: Int, column: Size, width: Size } where width >= 1

fn Wish.reaches(self, other: Wish) -> Bool { (other.column - @column).abs() < @width }

// Lane 0 is the lowest.
pub data Label { wish: Wish, lane: Size, points_left: Bool }

pub fn Label.start(self) -> Int {
  if @points_left { @wish.column + 1 - @wish.width } else { @wish.column }
}

pub fn Label.end(self) -> Int { @start() + @wish.width }

// Says whether a label's flag or its pole is drawn in this cell.
pub spec fn covers(label: Label, lane: Int, column: Int) -> Bool {
  reach = if label.points_left { label.wish.column - column } else { column - label.wish.column }
  (lane == label.lane and 0 <= reach < label.wish.width) or (lane < label.lane and reach == 0)
}

fn Label.pierces(self, other: Label) -> Bool {
  @lane > other.lane and other.start() <= @wish.column < other.end()
}

// Flags in one lane also keep a space between them.
fn are_apart(a: Label, b: Label) -> Bool {
  claim if result {
    every lane: Int, column: Int { not (covers(a, lane, column) and covers(b, lane, column)) }
  }

  if a.lane == b.lane {
    a.end() < b.start() or b.end() < a.start()
  } else {
    not a.pierces(b) and not b.pierces(a)
  }
}

pub type Layout { pub readonly columns: Size, pub readonly labels: List<Label> = [] }
  // No cell is used by two labels, or their poles.
  claim every j in 0..@labels.size {
    every i in 0..j {
      every lane: Int, column: Int {
        not (covers(@labels[i], lane, column) and covers(@labels[j], lane, column))
      }
    }
  }

  // No label runs off the side.
  claim every label in @labels {
    every lane: Int, column: Int {
      if covers(label, lane, column) { 0 <= column < @columns }
    }
  }

// Says whether a layout is this wide, and has no label that wasn't wished for.
pub spec fn Layout.is_of(self, wishes: [Wish], columns: Size) -> Bool {
  @columns == columns and every label in @labels { wishes.has(label.wish) }
}

// Puts a flag in the lowest lane that has room. Returns false if none has.
fn Layout.raise(edit self, wish: Wish, points_left: Bool, lanes: Size) -> Bool {
  claim @columns == old @columns
  claim every label in @labels { label.wish == wish or (old @labels).has(label) }

  for lane in 0..lanes {
    label = Label { wish, lane, points_left }
    if label.start() < 0 or label.end() > @columns { return false }
    if @labels.all(other => are_apart(other, label)) {
      @labels.push(label)
      return true
    }
  }

  false
}

// Finds room for all of the wishes, or returns none.
//
// A flag has to fly above each pole that it reaches across, so those poles go up first. Flags point
// right, unless they would run off the side, or meet one that points left and reaches their pole.
fn arrange(wishes: [Wish], columns: Size, lanes: Size) -> Layout? {
  claim if result is some(layout) { layout.is_of(wishes, columns) }

  var layout = Layout { columns }, leftward = List<Wish>()
  for wish in wishes.sorted_by(wish => -wish.column) {
    invariant layout.is_of(wishes, columns) and every other in leftward { wishes.has(other) }

    while leftward.last() is some(next) and wish.reaches(next) and not next.reaches(wish) {
      if not layout.raise(next, true, lanes) { return none }
      _ = leftward.pop()
    }

    if wish.column + wish.width > (leftward.last()?.column else columns) {
      leftward.push(wish)
    } else if not layout.raise(wish, false, lanes) {
      return none
    }
  }

  for wish in reverse leftward {
    if not layout.raise(wish, true, lanes) { return none }
  }

  layout
}

// Grants each wish that fits with those granted before it.
pub fn lay_out(wishes: [Wish], columns: Size, lanes: Size) -> Layout {
  claim result.is_of(wishes, columns)

  // Thousands may share a column, so one is only tried if it's narrower than those before it there.
  var layout = Layout { columns }, narrowest = Map<Int, Int>()
  for wish in wishes {
    if narrowest.get(wish.column) is some(width) and wish.width >= width { continue }
    narrowest[wish.column] = wish.width
    if arrange(layout.labels.map(label => label.wish) + [wish], columns, lanes) is some(fuller) {
      layout = fuller
      narrowest[wish.column] = 0  // The column is taken.
    }
  }

  layout
}
