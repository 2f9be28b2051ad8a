import ./drawn { cell }

type Coordinate = Int where 0 <= it < 70

test "a sparse grid holds what a full one does" (edits: List<(Coordinate, Coordinate, u8)>) {
  extent = Extent { width: 70, height: 70 }
  var sparse = SparseGrid<u8>.blank(extent), full = Grid<u8?>.filled(extent, none)
  for (x, y, item) in edits {
    sparse.set(cell(x, y), item)
    full.set(cell(x, y), item)
  }

  for i, item in full.items { expect sparse.at(cell(i % 70, i / 70)) == item }
}

test "it reaches the last cell of the longest maps" {
  (width, height) = each((u16(65_535), u16(1)), (1, 65_535), (32, 33))
  var sparse = SparseGrid<u8>.blank(Extent { width, height })
  last = cell(width - 1, height - 1)
  sparse.set(last, 7)
  expect sparse.at(last) == 7 and sparse.at(cell(0, 0)) is none
}
