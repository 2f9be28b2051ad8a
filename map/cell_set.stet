// Sets of cells, at one bit for each, so that a whole set is changed 64 cells at a time.

part proofs/cell_set

import ./grid { Cell, Direction, Extent, neighbor }

// Each row of the map begins a new word. An empty row lies above the map and another below it, so
// that every word on the map has a neighbor on each side.
pub type CellSet { pub readonly extent: Extent, words: List<u64> }
  where words.size == word_count(extent)
  // The bits that aren't on the map are clear.
  claim every cell: Cell {
    if has_bit_for(@extent, cell) and not @extent.has(cell) {
      not is_set(@words[word_index(@extent, cell)], cell.x % 64)
    }
  }

spec fn has_bit_for(extent: Extent, cell: Cell) -> Bool {
  0 <= cell.x < 64 * words_per_row(extent) and -1 <= cell.y <= extent.height
}

fn words_per_row(extent: Extent) -> Int { (Int(extent.width) + 63) / 64 }

fn word_count(extent: Extent) -> Int { (Int(extent.height) + 2) * words_per_row(extent) }

fn word_index(extent: Extent, cell: Cell) -> Int {
  proved require has_bit_for(extent, cell)

  (cell.y + 1) * words_per_row(extent) + cell.x / 64
}

fn is_set(word: u64, bit: Int) -> Bool {
  proved require 0 <= bit < 64

  ((word >> bit) & 1) == 1
}

pub fn CellSet.empty(extent: Extent) -> CellSet {
  claim result.extent == extent
  claim every cell: Cell { not result.has(cell) }

  CellSet { extent, words: List.filled(word_count(extent), u64(0)) }
}

pub fn CellSet.only(extent: Extent, cell: Cell) -> CellSet {
  proved require extent.has(cell)
  claim result.extent == extent
  claim every other: Cell { result.has(other) == (other == cell) }

  var set = CellSet.empty(extent)
  set.add(cell)
  set
}

// Returns the cells that are in the first `columns` columns, and in the first `rows` rows.
pub fn CellSet.corner(extent: Extent, columns: Int, rows: Int) -> CellSet {
  require columns <= extent.width, rows <= extent.height
  claim result.extent == extent
  claim every cell: Cell {
    result.has(cell) == (0 <= cell.x < columns and 0 <= cell.y < rows)
  }

  var set = CellSet.empty(extent)
  for y in 0..rows {
    for x in 0..columns {
      invariant every cell: Cell {
        set.has(cell)
          == (0 <= cell.x < columns and 0 <= cell.y < y or cell.y == y and 0 <= cell.x < x)
      }

      set.add(Cell { x, y })
    }
  }

  set
}

pub fn CellSet.has(self, cell: Cell) -> Bool {
  @extent.has(cell) and is_set(@words[word_index(@extent, cell)], cell.x % 64)
}

pub fn CellSet.add(edit self, cell: Cell) {
  require @extent.has(cell)
  claim @extent == old @extent
  claim every other: Cell { @has(other) == ((old self).has(other) or other == cell) }

  @words[word_index(@extent, cell)] |= u64(1) << (cell.x % 64)
}

pub fn CellSet.remove(edit self, cell: Cell) {
  claim @extent == old @extent
  claim every other: Cell { @has(other) == ((old self).has(other) and other != cell) }

  if @extent.has(cell) {
    @words[word_index(@extent, cell)] &= ~(u64(1) << (cell.x % 64))
  }
}

pub fn CellSet.add_all(edit self, other: CellSet) {
  require other.extent == @extent
  claim @extent == old @extent
  claim every cell: Cell { @has(cell) == ((old self).has(cell) or other.has(cell)) }

  for i in 0..@words.size { @words[i] |= other.words[i] }
}

pub fn CellSet.retain_all(edit self, other: CellSet) {
  require other.extent == @extent
  claim @extent == old @extent
  claim every cell: Cell { @has(cell) == ((old self).has(cell) and other.has(cell)) }

  for i in 0..@words.size { @words[i] &= other.words[i] }
}

// Returns this set with the cells that are one step from it, apart from those in `excluded`. A step
// joins each cell in `eastward` to its east neighbor, and each in `southward` to its south one.
// `eastward` mustn't have a cell of the last column, which would be joined to the next row.
pub simd fn CellSet.spread(
  self,
  eastward: CellSet,
  southward: CellSet,
  excluded: CellSet,
) -> CellSet {
  require eastward.extent == @extent, southward.extent == @extent, excluded.extent == @extent
  proved require stays_on_map(eastward, :east)
  claim result.extent == @extent
  claim every cell: Cell {
    result.has(cell) == (not excluded.has(cell) and is_next_to(self, eastward, southward, cell))
  }

  row = words_per_row(@extent)
  (here, east, south) = (@words[..], eastward.words[..], southward.words[..])
  var words = List.filled(here.size, u64(0))
  for i in row..here.size - row {
    invariant words.size == here.size and every j in 0..words.size {
      words[j] == if row <= j < i { spread_word(self, eastward, southward, excluded, j) } else { 0 }
    }

    from_west = ((here[i] & east[i]) <<% 1) | ((here[i - 1] & east[i - 1]) >> 63)
    from_east = ((here[i] >> 1) | (here[i + 1] <<% 63)) & east[i]
    from_north = here[i - row] & south[i - row]
    from_south = here[i + row] & south[i]
    words[i] = (here[i] | from_west | from_east | from_north | from_south) & ~excluded.words[i]
  }

  prove every cell: Cell {
    if has_bit_for(@extent, cell) {
      is_set(words[word_index(@extent, cell)], cell.x % 64)
        == (not excluded.has(cell) and is_next_to(self, eastward, southward, cell))
    }
  } by {
    word_spreads(self, eastward, southward, excluded, cell)
  }

  CellSet { extent: @extent, words }
}

// Whether a step in some direction from each of a set's cells stays on the map.
pub spec fn stays_on_map(set: CellSet, way: Direction) -> Bool {
  every cell: Cell {
    if set.has(cell) { set.extent.has(neighbor(cell, way)) }
  }
}

// Whether a cell is in a set, or one step from it.
pub spec fn is_next_to(set: CellSet, eastward: CellSet, southward: CellSet, cell: Cell) -> Bool {
  set.extent.has(cell)
    and (set.has(cell)
      or set.has(neighbor(cell, :west)) and eastward.has(neighbor(cell, :west))
      or set.has(neighbor(cell, :east)) and eastward.has(cell)
      or set.has(neighbor(cell, :north)) and southward.has(neighbor(cell, :north))
      or set.has(neighbor(cell, :south)) and southward.has(cell))
}

// Returns a set's cell if it has just one. Unlike `cells`, it takes no memory for a large set.
pub fn CellSet.only_cell(self) -> Cell? {
  claim every cell: Cell {
    (result == cell) == every other: Cell { @has(other) == (other == cell) }
  }

  var found: Cell? = none
  for y in 0..Int(@extent.height) {
    for word in 0..words_per_row(@extent) {
      invariant every cell: Cell {
        (found == cell) == (@has(cell) and (cell.y < y or cell.y == y and cell.x < word * 64))
      }

      bits = @words[word_index(@extent, Cell { x: word * 64, y })]
      if bits == 0 { continue }
      proof lowest_cells(self, word, y, bits)
      if found is not none or (bits & (bits - 1)) != 0 { return none }
      found = Cell { x: word * 64 + bits.trailing_zeros(), y }
    }
  }

  found
}

// Lists the cells in rows from the north.
pub fn CellSet.cells(self) -> List<Cell> {
  claim every cell: Cell { result.has(cell) == @has(cell) }

  var cells = List<Cell>()
  for y in 0..Int(@extent.height) {
    for word in 0..words_per_row(@extent) {
      invariant every cell: Cell {
        cells.has(cell) == (@has(cell) and (cell.y < y or cell.y == y and cell.x < word * 64))
      }

      first = Cell { x: word * 64, y }
      list_word(edit cells, @words[word_index(@extent, first)], first, @extent.width)
    }
  }

  cells
}

// Adds the cells of the word that begins at `first`.
inline fn list_word(edit cells: List<Cell>, word: u64, first: Cell, width: u16) {
  claim every cell: Cell {
    cells.has(cell)
      == ((old cells).has(cell)
        or cell.y == first.y and cell.x < width and has_bit(word, cell.x - first.x))
  }

  var left = word
  while left != 0 {
    invariant every bit in 0..64 {
      if has_bit(left, bit) { has_bit(word, bit) }
    }

    x = first.x + left.trailing_zeros()
    if x < width { cells.push(Cell { x, y: first.y }) }
    left &= left - 1
  }
}
