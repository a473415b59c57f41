const shape = Shape { rows: 2, columns: 3 }

test "a grid is kept row after row" {
  grid: Grid<Int> = [[1, 2, 3], [4, 5, 6]]
  expect shape_of("grid", grid) == shape
  expect shape.flatten("grid", grid) == [1, 2, 3, 4, 5, 6]
  expect shape.to_grid(at => at + 1) == grid
  expect shape.position(5) == (1, 2)
}

test "a grid of another shape is refused, even if it has as many cells" {
  grids: List<Grid<Int>> = [[], [[1, 2, 3]], [[1, 2], [3, 4], [5, 6]], [[1, 2, 3, 4], [5, 6]]]
  for grid in grids {
    expect shape.flatten("grid", grid) fails error.Error { status: 400, .. }
  }
}

test "a grid has 1 to 100,000 cells" {
  expect shape_of("grid", List.filled(250, List.filled(400, 0))).size() == 100_000
  for (rows, columns) in [(0, 0), (1, 0), (1, 100_001), (100_001, 1), (251, 400)] {
    grid = List.filled(rows, List.filled(columns, 0))
    expect shape_of("grid", grid) fails error.Error { status: 400, .. }
  }
}

test "neighbours don't wrap around the edge of the site" {
  expect shape.neighbours(2).map(near => (near.at, near.is_diagonal))
    == [(1, false), (4, true), (5, false)]
  expect shape.neighbours(3).map(near => near.at) == [0, 1, 4]
  expect Shape { rows: 3, columns: 3 }.neighbours(4).size == 8
  expect Shape { rows: 1, columns: 1 }.neighbours(0).is_empty()
}
