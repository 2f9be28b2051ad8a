// Cells, and rectangles of them.

// A place on the map. x grows to the east and y to the south, from 0.
pub data Cell { x: Int, y: Int }

pub table Direction | dx: Int | dy: Int {
  north             | 0       | -1
  east              | 1       | 0
  south             | 0       | 1
  west              | -1      | 0
}

pub table opposite(direction: Direction) -> Direction {
  :north => :south
  :east  => :west
  :south => :north
  :west  => :east
}

// Whether a cell is on the largest map or beside it, so that no sum of coordinates overflows.
pub spec fn is_near_a_map(cell: Cell) -> Bool { -1 <= cell.x <= 65_535 and -1 <= cell.y <= 65_535 }

pub fn neighbor(cell: Cell, direction: Direction) -> Cell {
  proved require is_near_a_map(cell)

  Cell { x: cell.x + direction.dx, y: cell.y + direction.dy }
}

// The size of a map, in cells.
pub data Extent { width: u16, height: u16 }

pub fn Extent.area(self) -> Int { Int(@width) * @height }

pub fn Extent.has(self, cell: Cell) -> Bool { 0 <= cell.x < @width and 0 <= cell.y < @height }

// A value for each cell, in rows from the north.
pub type Grid<T: Plain> { pub readonly extent: Extent, pub readonly items: List<T> }
  where items.size == extent.area()

pub fn Grid.filled(extent: Extent, item: T) -> Grid<T> {
  claim result.extent == extent
  claim every cell: Cell {
    if extent.has(cell) { identical(result.at(cell), item) }
  }

  Grid { extent, items: List.filled(extent.area(), item) }
}

// Returns none unless there's exactly one item for each cell.
pub fn Grid.of(extent: Extent, items: [T]) -> Grid<T>? {
  if items.size == extent.area() { Grid { extent, items } } else { none }
}

pub fn Grid.map<T: Plain, U: Plain, E>(self, f: fn(T) -> U fails E) -> Grid<U> fails E {
  Grid { extent: @extent, items: @items.map(f) }
}

pub fn Grid.at(self, cell: Cell) -> T {
  require @extent.has(cell)

  @items[cell.y * @extent.width + cell.x]
}

// Returns none for a cell that's off the map.
pub fn Grid.get(self, cell: Cell) -> T? {
  if @extent.has(cell) { some(@at(cell)) } else { none }
}

pub fn Grid.set(edit self, cell: Cell, item: T) {
  require @extent.has(cell)
  claim @extent == old @extent
  claim identical(@items, (old @items).with_item_at(cell.y * @extent.width + cell.x, item))
  claim every other: Cell {
    if @extent.has(other) {
      identical(@at(other), if other == cell { item } else { (old self).at(other) })
    }
  }

  @items[cell.y * @extent.width + cell.x] = item
}

pub proof fn same_items<T: Plain>(a: Grid<T>, b: Grid<T>) {
  require a.extent == b.extent
  require every cell: Cell {
    if a.extent.has(cell) { identical(a.at(cell), b.at(cell)) }
  }

  claim identical(a, b)

  prove every i in 0..a.items.size { identical(a.items[i], b.items[i]) } by {
    cell = Cell { x: i % a.extent.width, y: i / a.extent.width }
    prove a.extent.has(cell) and identical(a.at(cell), b.at(cell))
  }
}
