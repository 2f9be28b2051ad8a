const extent = Extent { width: 3, height: 2 }

expect extent.has(Cell { x: 2, y: 1 })
expect not extent.has(Cell { x: 3, y: 0 }) and not extent.has(Cell { x: 0, y: -1 })
expect Grid<Int>.of(extent, [1, 2, 3]) is none

test "a grid's items are in rows from the north" {
  var grid = Grid<Int>.filled(extent, 0)
  grid.set(neighbor(Cell { x: 0, y: 0 }, :south), 7)
  expect grid.items == [0, 0, 0, 7, 0, 0]
  expect grid.at(Cell { x: 0, y: 1 }) == 7
}
