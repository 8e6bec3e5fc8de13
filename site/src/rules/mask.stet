// A flat black and white picture, made of square cells. It knows nothing about hands.
import ./point { Point, point }

// The side of a cell, in tenths of a millimeter and in millimeters.
pub const cell_tenths = 25
pub const cell_size = F64(cell_tenths) / 10.0

// `corner` is the middle of the top left cell. The cells are listed row by row.
pub data Mask { corner: Point, columns: Int, cells: List<Bool> } where columns > 0

// The same picture, though it may lie somewhere else.
pub spec fn Mask.has_shape_of(self, other: Mask) -> Bool {
  @columns == other.columns and @cells == other.cells
}

pub fn Mask.rows(self) -> Int { @cells.size / @columns }

pub fn Mask.center_of(self, cell: Int) -> Point {
  @corner + point(F64(cell % @columns), F64(cell / @columns)) * cell_size
}

pub fn Mask.middle_of(self, cells: [Int]) -> Point {
  var total = Point {}
  for cell in cells { total += @center_of(cell) }

  total / F64(cells.size)
}

// A mask of the same size, with the cells that pass a test.
pub fn Mask.select(self, is_set: fn(Int) -> Bool) -> Mask {
  Mask { corner: @corner, columns: @columns, cells: List.filled_by(@cells.size, i => is_set(i)) }
}

pub fn Mask.inverted(self) -> Mask { @select(cell => not @cells[cell]) }

pub type Axis = across | down

// The column or the row that a cell is in.
pub fn Mask.line_of(self, cell: Size, axis: Axis) -> Size {
  claim if axis == :across {
    result < @columns and (cell - result) % @columns == 0
  } else {
    result * @columns <= cell < (result + 1) * @columns
  }

  if axis == :across { cell % @columns } else { cell / @columns }
}

// How many columns or rows there are from the first with a set cell to the last.
pub fn Mask.span(self, axis: Axis) -> Size {
  // No set cell is left out, and no blank line is counted at either end.
  claim every a, is_a_set in @cells {
    every b, is_b_set in @cells {
      if is_a_set and is_b_set { @line_of(b, axis) - @line_of(a, axis) < result }
    }
  }

  claim result == 0 or any a, is_a_set in @cells {
    any b, is_b_set in @cells {
      is_a_set and is_b_set and @line_of(b, axis) - @line_of(a, axis) == result - 1
    }
  }

  var first = @cells.find(true) else return 0
  var last = first
  for cell, is_set in @cells {
    invariant 0 <= first < @cells.size
      and 0 <= last < @cells.size
      and @cells[first]
      and @cells[last]
    invariant @line_of(first, axis) <= @line_of(last, axis)
    invariant every seen in 0..cell {
      if @cells[seen] {
        @line_of(first, axis) <= @line_of(seen, axis) <= @line_of(last, axis)
      }
    }

    if is_set and @line_of(cell, axis) < @line_of(first, axis) { first = cell }
    if is_set and @line_of(cell, axis) > @line_of(last, axis) { last = cell }
  }

  @line_of(last, axis) - @line_of(first, axis) + 1
}

// The groups of set cells that touch along a side, in the order of their first cells.
pub fn Mask.regions(self) -> List<List<Int>> {
  var unseen = copy @cells, found = List<List<Int>>()
  for start in 0..unseen.size {
    if unseen[start] { found.push(flood(edit unseen, @columns, start)) }
  }

  found
}

// Clears the region that holds `start`, and returns its cells.
fn flood(edit unseen: List<Bool>, columns: Int, start: Int) -> List<Int> {
  var region: List<Int> = [start]
  unseen[start] = false
  var next = 0
  while next < region.size {
    cell = region[next]
    next += 1
    left = if cell % columns > 0 { cell - 1 } else { cell }
    right = if cell % columns < columns - 1 { cell + 1 } else { cell }
    for neighbor in [left, right, cell - columns, cell + columns] {
      if 0 <= neighbor < unseen.size and unseen[neighbor] {
        unseen[neighbor] = false
        region.push(neighbor)
      }
    }
  }

  region
}

// How far each cell is from the nearest set one, in millimeters. It's measured in straight and
// diagonal steps, so it may be up to 9% too long.
pub fn Mask.distances(self) -> List<F64> {
  var found = @cells.map(is_set => if is_set { 0.0 } else { F64.infinity() })
  sweep(edit found, @columns)

  // Reversing the cells turns the picture upside down, so the same sweep serves for the way back.
  found.reverse()
  sweep(edit found, @columns)
  found.reverse()
  found
}

// Carries distances down and to the right.
fn sweep(edit distances: List<F64>, columns: Int) {
  diagonal = cell_size * 2.0.sqrt()
  for cell in 0..distances.size {
    (column, above) = (cell % columns, cell - columns)
    var best = distances[cell]
    if column > 0 { best = min(best, distances[cell - 1] + cell_size) }
    if above >= 0 {
      best = min(best, distances[above] + cell_size)
      if column > 0 { best = min(best, distances[above - 1] + diagonal) }
      if column < columns - 1 { best = min(best, distances[above + 1] + diagonal) }
    }

    distances[cell] = best
  }
}
