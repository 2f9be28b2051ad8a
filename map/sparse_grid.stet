// A grid that's nearly free to make, since it takes memory only around the cells that are set.

import ./grid { Cell, Extent, Grid }

// The map is cut into square pages.
const page_width = 32
const page_area = page_width * page_width

// Each page's items lie together, in rows from the north. The pages in which nothing has been set
// all have the number 0, and so share the first one in `items`, which stays blank.
pub type SparseGrid<T: Plain> {
  pub readonly extent: Extent,
  page_numbers: Grid<u32>,
  items: List<T?>,
} where page_numbers.extent == in_pages(extent)
  claim @items.size >= page_area and every i in 0..page_area { @items[i] is none }
  claim every page: Cell {
    if @page_numbers.get(page) is some(number) { (number + 1) * page_area <= @items.size }
  }
  claim every page: Cell {
    every other: Cell {
      if @page_numbers.get(page) is some(number) and @page_numbers.get(other) == number {
        number == 0 or page == other
      }
    }
  }
  // So a page's number always fits.
  claim @items.size == (@page_numbers.items.count(number => number != 0) + 1) * page_area

pub fn SparseGrid.blank(extent: Extent) -> SparseGrid<T> {
  claim result.extent == extent
  claim every cell: Cell {
    if extent.has(cell) { result.at(cell) is none }
  }

  SparseGrid {
    extent,
    page_numbers: Grid<u32>.filled(in_pages(extent), 0),
    items: List.filled(page_area, none),
  }
}

pub inline fn SparseGrid.at(self, cell: Cell) -> T? {
  proved require @extent.has(cell)

  @items[@index(cell)]
}

pub inline fn SparseGrid.set(edit self, cell: Cell, item: T) {
  proved require @extent.has(cell)
  claim @extent == old @extent
  claim every other: Cell {
    if @extent.has(other) {
      identical(@at(other), if other == cell { some(item) } else { (old self).at(other) })
    }
  }

  if @page_numbers.at(page_of(cell)) == 0 {
    @page_numbers.set(page_of(cell), u32(@items.size / page_area))
    @items.grow_by(page_area, none)
  }

  proof cells_lie_apart(self, cell)
  @items[@index(cell)] = item
}

inline fn SparseGrid.index(self, cell: Cell) -> Int {
  proved require @extent.has(cell)

  Int(@page_numbers.at(page_of(cell))) * page_area + place_in_page(cell)
}

proof fn cells_lie_apart<T: Plain>(sparse: SparseGrid<T>, cell: Cell) {
  require sparse.extent.has(cell), sparse.page_numbers.at(page_of(cell)) != 0
  claim every other: Cell {
    if sparse.extent.has(other) and sparse.index(other) == sparse.index(cell) { other == cell }
  } by {
    if sparse.extent.has(other) and sparse.index(other) == sparse.index(cell) {
      prove sparse.page_numbers.get(page_of(other)) == sparse.page_numbers.get(page_of(cell))
    }
  }
}

fn in_pages(extent: Extent) -> Extent {
  Extent { width: extent.width.ceil_div(page_width), height: extent.height.ceil_div(page_width) }
}

fn page_of(cell: Cell) -> Cell {
  proved require cell.x >= 0, cell.y >= 0

  Cell { x: cell.x / page_width, y: cell.y / page_width }
}

fn place_in_page(cell: Cell) -> Int {
  proved require cell.x >= 0, cell.y >= 0

  cell.y % page_width * page_width + cell.x % page_width
}
