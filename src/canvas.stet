// A picture in braille, which has two dots across and four down in each cell of a terminal.

pub const dots_across = 2
pub const dots_down = 4

// The bit of a braille pattern for each dot, by row and then column.
const dot_bits: [[u8; 2]; 4] = [[0x01, 0x08], [0x02, 0x10], [0x04, 0x20], [0x40, 0x80]]

// `distance` is that of the nearest ground that's drawn in the cell, which sets its colour.
pub data Cell { dots: u8 = 0, distance: F32 = F32.infinity() }

pub fn Cell.glyph(self) -> Char {
  if @dots == 0 { return ' ' }
  Char.of(0x2800 + u32(@dots)) else panic("each pattern is a character")
}

pub type Canvas { columns: Size, rows: Size, cells: List<Cell> }

pub fn Canvas.new(columns: Size, rows: Size) -> Canvas {
  Canvas { columns, rows, cells: List.filled(columns * rows, Cell {}) }
}

pub fn Canvas.cell(self, column: Int, row: Int) -> Cell { @cells[row * @columns + column] }

// Draws the dots of one column from `y` to `other_y`, apart from any above or below the picture.
pub fn Canvas.stroke(edit self, x: Int, y: Int, other_y: Int, distance: F32) {
  require 0 <= x < @columns * dots_across

  for at in max(min(y, other_y), 0)..min(max(y, other_y) + 1, @rows * dots_down) {
    edit cell = @cells[at / dots_down * @columns + x / dots_across]
    cell.dots |= dot_bits[at % dots_down][x % dots_across]
    cell.distance = min(cell.distance, distance)
  }
}

// Draws a line with no gaps from a dot to one in the next column.
pub fn Canvas.connect(edit self, x: Int, y: Int, next_y: Int, distance: F32) {
  half = (next_y - y) / 2
  @stroke(x, y, y + half, distance)
  @stroke(x + 1, y + half + (next_y - y).sign(), next_y, distance)
}
