// A site is a rectangle of square cells. Clients send and receive a grid as a list of rows, and
// the program keeps it as one list, row after row.
import error

pub const max_cells = 100_000

pub type Grid<T> = List<List<T>>

// A cell's row and column, counted from 0.
pub type Position = (Int, Int)

pub type Extent = Int where 1 <= it <= max_cells
pub data Shape { rows: Extent, columns: Extent } where rows * columns <= max_cells

pub data Neighbour { at: Int, is_diagonal: Bool }

// Takes the shape from the grid's first row. `flatten` checks the others.
pub fn shape_of<T>(field: Str, grid: [List<T>]) -> Shape {
  if grid.is_empty() or grid[0].is_empty() or grid.size > max_cells / grid[0].size {
    fail error.with_field(error.bad_request("a grid has 1 to {max_cells} cells"), field)
  }

  Shape { rows: grid.size, columns: grid[0].size }
}

pub fn Shape.size(self) -> Int { @rows * @columns }

pub fn Shape.position(self, at: Int) -> Position {
  claim if 0 <= at < @size() {
    0 <= result.0 < @rows and 0 <= result.1 < @columns and result.0 * @columns + result.1 == at
  }

  (at / @columns, at % @columns)
}

pub fn Shape.positions_where(self, is_wanted: fn(Int) -> Bool) -> List<Position> {
  claim every position in result {
    0 <= position.0 < @rows
      and 0 <= position.1 < @columns
      and is_wanted(position.0 * @columns + position.1)
  }

  claim every at in 0..@size() {
    if is_wanted(at) { result.has(@position(at)) }
  }

  var positions = List<Position>()
  for at in 0..@size() {
    if is_wanted(at) { positions.push(@position(at)) }
  }

  positions
}

pub spec fn Shape.fits<T>(self, grid: [List<T>]) -> Bool {
  grid.size == @rows and every row in grid { row.size == @columns }
}

// Fails with a 400 that names `field` unless the grid has this shape.
pub fn Shape.flatten<T: Copy + Owned>(self, field: Str, grid: [List<T>]) -> List<T> {
  claim succeeds == @fits(grid)
  claim if succeeds {
    result.size == @size()
      and every at in 0..@size() { identical(result[at], grid[at / @columns][at % @columns]) }
  }

  if grid.size != @rows or grid.any(row => row.size != @columns) {
    fail error.with_field(error.bad_request("must have {@rows} rows of {@columns} cells"), field)
  }

  var cells = List<T>()
  for done, row in grid {
    invariant cells.size == done * @columns
    invariant every at in 0..cells.size { identical(cells[at], grid[at / @columns][at % @columns]) }

    cells.extend(row)
  }

  cells
}

// The same for a grid that may be left out, which leaves out each of its cells.
pub fn Shape.flatten_optional<T: Copy + Owned>(self, field: Str, grid: Grid<T?>?) -> List<T?> {
  if grid is some(sent) { @flatten(field, sent) } else { List.filled<T?>(@size(), none) }
}

pub fn Shape.to_grid<T: Owned>(self, value_at: fn(Int) -> T) -> Grid<T> {
  List.filled_by(
    @rows,
    row => List.filled_by(@columns, column => value_at(row * @columns + column)),
  )
}

// Whether two cells share a side or a corner.
pub spec fn Shape.touches(self, at: Int, other: Int) -> Bool {
  at != other
    and (at / @columns - other / @columns).abs() <= 1
    and (at % @columns - other % @columns).abs() <= 1
}

pub spec fn Shape.is_diagonal(self, at: Int, other: Int) -> Bool {
  at / @columns != other / @columns and at % @columns != other % @columns
}

// The cells that touch this one, at a side or a corner.
pub fn Shape.neighbours(self, at: Int) -> List<Neighbour> {
  require 0 <= at < @size()
  claim every near in result {
    0 <= near.at < @size()
      and @touches(at, near.at)
      and near.is_diagonal == @is_diagonal(at, near.at)
  }

  claim every other in 0..@size() {
    if @touches(at, other) { result.any(near => near.at == other) }
  }

  (row, column) = @position(at)
  var found = List<Neighbour>()
  for near_row in max(row - 1, 0)..min(row + 2, @rows) {
    for near_column in max(column - 1, 0)..min(column + 2, @columns) {
      invariant every other in 0..@size() {
        if @touches(at, other)
            and (other / @columns < near_row
              or (other / @columns == near_row and other % @columns < near_column)) {
          found.any(each => each.at == other)
        }
      }

      near = near_row * @columns + near_column
      is_diagonal = near_row != row and near_column != column
      if near != at { found.push(Neighbour { at: near, is_diagonal }) }
    }
  }

  found
}
