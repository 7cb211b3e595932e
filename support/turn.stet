// Turns a ship's layout, since a chunk's cells and a box's chunks each have an order that favors
// some axes.
import airtight { Axis, Cell }

// Says which of the ship's axes the layout's x, y and z lie along.
pub table Turn | axes: [Axis; 3] {
  xyz          | [:x, :y, :z]
  zyx          | [:z, :y, :x]
  yxz          | [:y, :x, :z]
  zxy          | [:z, :x, :y]
  xzy          | [:x, :z, :y]
  yzx          | [:y, :z, :x]
}

pub fn Turn.to_layout(self, cell: Cell) -> Cell {
  along = [cell.x, cell.y, cell.z]
  Cell(along[Int(@axes[0])], along[Int(@axes[1])], along[Int(@axes[2])])
}

pub fn Turn.to_ship(self, cell: Cell) -> Cell {
  var along = [0; 3]
  for at, offset in [cell.x, cell.y, cell.z] { along[Int(@axes[at])] = offset }
  Cell(along[0], along[1], along[2])
}
