// Sets of cells, at one bit for each, so that a whole set is changed 64 cells at a time.

import ./grid { Cell, Extent }

// Each row of the map begins a new word. An empty row lies above the map and another below it, so
// that every word on the map has a neighbor on each side.
pub type CellSet { pub readonly extent: Extent, words: List<u64> }
  where words.size == word_count(extent)

fn words_per_row(extent: Extent) -> Int { (Int(extent.width) + 63) / 64 }

fn word_count(extent: Extent) -> Int { (Int(extent.height) + 2) * words_per_row(extent) }

fn word_index(extent: Extent, cell: Cell) -> Int {
  (cell.y + 1) * words_per_row(extent) + cell.x / 64
}

fn is_set(word: u64, bit: Int) -> Bool { ((word >> bit) & 1) == 1 }

pub fn CellSet.empty(extent: Extent) -> CellSet {
  CellSet { extent, words: List.filled(word_count(extent), u64(0)) }
}

pub fn CellSet.only(extent: Extent, cell: Cell) -> CellSet {
  var set = CellSet.empty(extent)
  set.add(cell)
  set
}

pub fn CellSet.matching(extent: Extent, is_member: fn(Cell) -> Bool) -> CellSet {
  var set = CellSet.empty(extent)
  for y in 0..Int(extent.height) {
    for x in 0..Int(extent.width) {
      if is_member(Cell { x, y }) { set.add(Cell { x, y }) }
    }
  }

  set
}

pub fn CellSet.has(self, cell: Cell) -> Bool {
  @extent.has(cell) and is_set(@words[word_index(@extent, cell)], cell.x % 64)
}

pub fn CellSet.add(edit self, cell: Cell) {
  require @extent.has(cell)

  @words[word_index(@extent, cell)] |= u64(1) << (cell.x % 64)
}

pub fn CellSet.remove(edit self, cell: Cell) {
  if @extent.has(cell) {
    @words[word_index(@extent, cell)] &= ~(u64(1) << (cell.x % 64))
  }
}

pub fn CellSet.add_all(edit self, other: CellSet) {
  require other.extent == @extent

  for i in 0..@words.size { @words[i] |= other.words[i] }
}

pub fn CellSet.retain_all(edit self, other: CellSet) {
  require other.extent == @extent

  for i in 0..@words.size { @words[i] &= other.words[i] }
}

// Returns this set with the cells that are one step from it, apart from those in `excluded`. A step
// joins each cell in `eastward` to its east neighbor, and each in `southward` to its south one.
// `eastward` mustn't have a cell of the last column, which would be joined to the next row.
pub simd fn CellSet.spread(
  self,
  eastward: CellSet,
  southward: CellSet,
  excluded: CellSet,
) -> CellSet {
  require eastward.extent == @extent, southward.extent == @extent, excluded.extent == @extent

  row = words_per_row(@extent)
  (here, east, south) = (@words[..], eastward.words[..], southward.words[..])
  var words = List.filled(here.size, u64(0))
  for i in row..here.size - row {
    from_west = ((here[i] & east[i]) <<% 1) | ((here[i - 1] & east[i - 1]) >> 63)
    from_east = ((here[i] >> 1) | (here[i + 1] <<% 63)) & east[i]
    from_north = here[i - row] & south[i - row]
    from_south = here[i + row] & south[i]
    words[i] = (here[i] | from_west | from_east | from_north | from_south) & ~excluded.words[i]
  }

  CellSet { extent: @extent, words }
}

// Lists the cells in rows from the north.
pub fn CellSet.cells(self) -> List<Cell> {
  var cells = List<Cell>()
  for y in 0..Int(@extent.height) {
    for left in 0..Int(@extent.width) by 64 {
      var bits = @words[word_index(@extent, Cell { x: left, y })]
      while bits != 0 {
        x = left + bits.trailing_zeros()
        if x < @extent.width { cells.push(Cell { x, y }) }
        bits &= bits - 1
      }
    }
  }

  cells
}
