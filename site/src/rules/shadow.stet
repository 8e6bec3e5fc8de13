// The shadow that a pair of hands casts.
import ./bones { Bone }
import ./hand { Pair }
import ./mask { Mask, cell_size }
import ./point { Point, point }

// The grid is moved by this much, so that no line of cells runs just along the outermost edge of a
// bone, where rounding would decide whether a cell is dark.
const hair = 0.000001

// The outline at life size. A cell is dark just if some bone stops the light at its middle.
pub fn outline(pair: Pair) -> Mask { cast(bones.of_pair(pair)) }

// There's always light along the edges of the mask.
pub fn cast(solids: [Bone]) -> Mask {
  box = bones.bounds(solids)
  corner = point(box.left, box.top) - point(cell_size - hair, cell_size - hair)
  (columns, rows) = (cells_in(box.width()) + 4, cells_in(box.height()) + 4)
  var shade = Mask { corner, columns, cells: List.filled(columns * rows, false) }
  for bone in solids { darken(edit shade, bone) }

  shade
}

fn darken(edit shade: Mask, bone: Bone) {
  box = bones.bounds([bone])
  corner = shade.corner
  for row in cells_in(box.top - corner.y)..=cells_in(box.bottom - corner.y) {
    for column in cells_in(box.left - corner.x)..=cells_in(box.right - corner.x) {
      cell = row * shade.columns + column
      if not shade.cells[cell] and bone.covers(shade.center_of(cell)) { shade.cells[cell] = true }
    }
  }
}

fn cells_in(length: F64) -> Int {
  (length / cell_size).floor().to_int() else panic("a hand has a finite size")
}
