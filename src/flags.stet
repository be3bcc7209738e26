// Prints the labels of a strip's peaks, as `labels` lays them out.
import unicode
import ./canvas { dots_across }
import ./labels { Label, Layout, Wish, covers }

// A visible peak in a strip. `x` is its column of dots.
pub data Mark { name: Text, height: F64, x: Size, angle: F64, distance: F64 }

pub type Flags { marks: List<Mark>, pub readonly layout: Layout }
  // Each label is for a mark, and stands over it with room for its name.
  claim every label in @layout.labels {
    0 <= label.wish.id < @marks.size and is_for(label.wish, @marks[label.wish.id])
  }

spec fn is_for(wish: Wish, mark: Mark) -> Bool {
  wish.column == mark.x / dots_across and wish.width == unicode.display_width(mark.name) + 1
}

pub fn Flags.new(marks: [Mark], columns: Size, lanes: Size) -> Flags {
  claim identical(result.marks[..], marks) and result.layout.columns == columns

  wishes = List.filled_by(marks.size, id => {
    Wish { id, column: marks[id].x / dots_across, width: unicode.display_width(marks[id].name) + 1 }
  })

  Flags { marks, layout: labels.lay_out(wishes, columns, lanes) }
}

// Returns what a label prints in a cell that it covers. A flag's text is all in its first cell.
fn Flags.part_of(self, label: Label, lane: Int, column: Int) -> Text {
  require 0 <= label.wish.id < @marks.size
  claim if lane == label.lane and column == label.start() {
    result.contains(@marks[label.wish.id].name)
  }

  if lane != label.lane { return "│" }
  if column != label.start() { return "" }
  name = @marks[label.wish.id].name
  if label.points_left { "{name}┐" } else { "┌{name}" }
}

// Returns the text for each column of one lane: its own flags, and the poles of those above it.
fn Flags.cells(self, lane: Size) -> List<Text> {
  claim result.size == @layout.columns

  // No flag or pole is written over by another, and nothing else is written.
  claim every label in @layout.labels {
    every column, cell in result {
      if covers(label, lane, column) { cell == @part_of(label, lane, column) }
    }
  }

  claim every column, cell in result {
    cell == " " or any label in @layout.labels { covers(label, lane, column) }
  }

  var cells: List<Text> = List.filled(@layout.columns, " ")
  for label in @layout.labels {
    if label.lane < lane { continue }
    (from, to) = if label.lane == lane {
      (label.start(), label.end())
    } else {
      (label.wish.column, label.wish.column + 1)
    }

    for column in from..to { cells[column] = @part_of(label, lane, column) }
  }

  cells
}

fn Flags.line(self, lane: Size, indent: Size) -> Text {
  "{" ".repeat(indent)}{@cells(lane).join("").trim_end()}\n"
}

// Returns a line for each lane that's in use, from the highest down.
fn Flags.lines(self, indent: Size) -> List<Text> {
  claim every label in @layout.labels { label.lane < result.size }
  claim every i, line in result { line == @line(result.size - 1 - i, indent) }

  lanes = @layout.labels.map(label => label.lane + 1).max() else 0
  List.filled_by(lanes, i => @line(lanes - 1 - i, indent))
}

pub fn Flags.text(self, indent: Size) -> Text { @lines(indent).join("") }
