// A square table, with a number for each pair of options. Options are named by their positions.

pub data Grid { rows: List<List<Size>> } where every row in rows { row.size == rows.size }

pub fn Grid.size(self) -> Size { @rows.size }

pub fn Grid.at(self, row: Int, column: Int) -> Size { @rows[row][column] }
