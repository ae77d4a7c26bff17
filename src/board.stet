// The squares that rooms stand on. The board is seen from the side, with row 0 at the top.

pub const columns = 9
pub const rows = 5

pub type Column = Int where 0 <= it < columns
pub type Row = Int where 0 <= it < rows
pub data Spot { column: Column, row: Row }

// The keep stands on top of the balloon, in the middle of the bottom row.
pub const keep_spot = Spot { column: 4, row: 4 }

// Counts steps across and up or down, never diagonally.
pub fn Spot.steps_to(self, other: Spot) -> Int {
  (@column - other.column).abs() + (@row - other.row).abs()
}

// Whether the two squares share a wall, a floor or a ceiling.
pub fn Spot.touches(self, other: Spot) -> Bool {
  claim result
    == (@row == other.row and (@column == other.column + 1 or other.column == @column + 1)
      or @column == other.column and (@row == other.row + 1 or other.row == @row + 1))

  @steps_to(other) == 1
}

// How far the square is from the balloon's middle. It's negative on the left.
pub fn Spot.lever(self) -> Int { @column - keep_spot.column }

// The way from one square to another. Left and up are negative.
pub data Offset { right: Int = 0, down: Int = 0 }

pub fn Spot.offset_to(self, other: Spot) -> Offset {
  Offset { right: other.column - @column, down: other.row - @row }
}

// Returns none past the edge of the board.
pub fn Spot.moved(self, right: i8, down: i8) -> Spot? {
  Spot { column: try Column.of(@column + right), row: try Row.of(@row + down) }
}

expect keep_spot.steps_to(Spot { column: 1, row: 2 }) == 5
expect not keep_spot.touches(Spot { column: 3, row: 3 })
expect Spot { column: 0, row: 0 }.lever() == -4
expect keep_spot.moved(-1, -1) == Spot { column: 3, row: 3 }
expect keep_spot.moved(0, 1) is none
