// A square table, with a number for each pair of options. Options are named by their positions.

pub data Grid { rows: List<List<Size>> } where every row in rows { row.size == rows.size }

pub fn Grid.size(self) -> Size { @rows.size }

pub fn Grid.at(self, row: Int, column: Int) -> Size {
  require 0 <= row < @rows.size, 0 <= column < @rows.size
  claim never panics

  @rows[row][column]
}

pub fn Grid.filled_by(size: Size, cell: fn(Int, Int) -> Size) -> Grid {
  Grid { rows: List.filled_by(size, row => List.filled_by(size, column => cell(row, column))) }
}
