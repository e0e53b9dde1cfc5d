// Where a column's or a formula's value is in a choice.
import ./choice { Choice }
import ./number { Ordinal }
import ./schema { Kind }

// Which table a value comes from. Only a formula's can come from both.
pub type Side = left | right | both
pub type TableSide = Side where it is not :both

pub fn Side.other(self) -> TableSide {
  require self is not :both

  if self is :left { :right } else { :left }
}

// The row that a value is kept with. One from both tables goes with the right row, since a third
// list of cells in each choice would slow down every query.
pub fn Side.keeper(self) -> TableSide {
  if self is :left { :left } else { :right }
}

// The cells that this side's values are among.
pub fn cells_for(row: Choice, side: Side) -> edit List<Text> {
  if side.keeper() is :left { row.cells.0 } else { row.cells.1 }
}

pub data Field { side: Side, position: Int, kind: Kind, label: Text }

pub fn Field.cell(self, row: Choice) -> Str {
  from row

  cells_for(row, @side)[@position]
}

// Returns none if the cell is blank.
pub fn Field.ordinal(self, row: Choice) -> Ordinal? {
  cell = @cell(row)
  if cell.is_empty() { return none }
  number.ordinal(cell) else panic("numbers are checked when they're loaded or worked out")
}
