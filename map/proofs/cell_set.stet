// Why working on whole words does the right thing for each cell.

part of cell_set

spec fn CellSet.word(self, i: Int) -> u64 { @words.get(i) else 0 }

spec fn spread_word(set: CellSet, east: CellSet, south: CellSet, excluded: CellSet, i: Int) -> u64 {
  opaque
  row = words_per_row(set.extent)
  from_west = ((set.word(i) & east.word(i)) <<% 1) | ((set.word(i - 1) & east.word(i - 1)) >> 63)
  from_east = ((set.word(i) >> 1) | (set.word(i + 1) <<% 63)) & east.word(i)
  from_north = set.word(i - row) & south.word(i - row)
  from_south = set.word(i + row) & south.word(i)
  (set.word(i) | from_west | from_east | from_north | from_south) & ~excluded.word(i)
}

spec fn CellSet.bit(self, i: Int, bit: Int) -> Bool {
  opaque
  0 <= bit < 64 and is_set(@word(i), bit)
}

proof fn bit_is_cell(set: CellSet, x: Int, y: Int, i: Int, bit: Int) {
  require 0 <= x < 64 * words_per_row(set.extent), -1 <= y <= set.extent.height
  require i == (y + 1) * words_per_row(set.extent) + x / 64, bit == x % 64
  claim set.bit(i, bit) == set.has(Cell { x, y })
}

proof fn bits_spread(
  set: CellSet,
  east: CellSet,
  south: CellSet,
  excluded: CellSet,
  i: Int,
  bit: Int,
) {
  spec row = words_per_row(set.extent)

  require 0 <= bit < 64

  claim is_set(spread_word(set, east, south, excluded, i), bit)
    == (not excluded.bit(i, bit)
      and (set.bit(i, bit)
        or (if bit > 0 {
          set.bit(i, bit - 1) and east.bit(i, bit - 1)
        } else {
          set.bit(i - 1, 63) and east.bit(i - 1, 63)
        })
        or (if bit < 63 { set.bit(i, bit + 1) } else { set.bit(i + 1, 0) }) and east.bit(i, bit)
        or set.bit(i - row, bit) and south.bit(i - row, bit)
        or set.bit(i + row, bit) and south.bit(i, bit)))
}

proof fn word_spreads(set: CellSet, east: CellSet, south: CellSet, excluded: CellSet, cell: Cell) {
  spec (row, i) = (words_per_row(set.extent), word_index(set.extent, cell))

  require east.extent == set.extent, south.extent == set.extent, excluded.extent == set.extent
  require stays_on_map(east, :east), has_bit_for(set.extent, cell)

  claim 0 <= i < set.words.size
    and (row <= i < set.words.size - row) == (0 <= cell.y < set.extent.height)
  claim if 0 <= cell.y < set.extent.height {
    is_set(spread_word(set, east, south, excluded, i), cell.x % 64)
      == (not excluded.has(cell) and is_next_to(set, east, south, cell))
  }

  (x, y, bit) = (cell.x, cell.y, cell.x % 64)
  if 0 <= y < set.extent.height {
    bits_spread(set, east, south, excluded, i, bit)
    bit_is_cell(set, x, y, i, bit)
    bit_is_cell(east, x, y, i, bit)
    bit_is_cell(south, x, y, i, bit)
    bit_is_cell(excluded, x, y, i, bit)
    bit_is_cell(set, x, y - 1, i - row, bit)
    bit_is_cell(south, x, y - 1, i - row, bit)
    bit_is_cell(set, x, y + 1, i + row, bit)
    if x == 0 {
      bit_is_cell(east, 64 * row - 1, y - 1, i - 1, 63)
    } else {
      bit_is_cell(set, x - 1, y, if bit > 0 { i } else { i - 1 }, (x - 1) % 64)
      bit_is_cell(east, x - 1, y, if bit > 0 { i } else { i - 1 }, (x - 1) % 64)
    }

    if east.has(cell) {
      bit_is_cell(set, x + 1, y, if bit < 63 { i } else { i + 1 }, (x + 1) % 64)
    }
  }
}

// A word's lowest bit is a cell of the set. Its next bit is another, or else that's its only cell.
proof fn lowest_cells(set: CellSet, word: Int, y: Int, bits: u64) {
  spec (first, others) = (word * 64 + bits.trailing_zeros(), bits & (bits - 1))

  require 0 <= word < words_per_row(set.extent), 0 <= y < set.extent.height
  require bits == set.words[word_index(set.extent, Cell { x: word * 64, y })], bits != 0

  claim set.has(Cell { x: first, y })
  claim if others != 0 {
    second = word * 64 + others.trailing_zeros()
    second != first and set.has(Cell { x: second, y })
  }

  claim if others == 0 {
    every x in word * 64..word * 64 + 64 { set.has(Cell { x, y }) == (x == first) }
  }

  i = word_index(set.extent, Cell { x: word * 64, y })
  lowest_bits(bits)
  bit_is_cell(set, first, y, i, bits.trailing_zeros())
  if others != 0 {
    bit_is_cell(set, word * 64 + others.trailing_zeros(), y, i, others.trailing_zeros())
  }
}

proof fn lowest_bits(bits: u64) {
  spec (first, others) = (bits.trailing_zeros(), bits & (bits - 1))

  require bits != 0

  claim is_set(bits, first)
  claim if others != 0 {
    is_set(bits, others.trailing_zeros()) and others.trailing_zeros() != first
  }

  claim if others == 0 {
    every bit in 0..64 { is_set(bits, bit) == (bit == first) }
  }
}

// There's only one way to store a set, so no answer can depend on how it was made.
pub proof fn same_cells(a: CellSet, b: CellSet) {
  require a.extent == b.extent, every cell: Cell { a.has(cell) == b.has(cell) }
  claim identical(a, b)

  prove every i in 0..a.words.size { a.words[i] == b.words[i] } by {
    row = words_per_row(a.extent)
    prove every bit in 0..64 { is_set(a.words[i], bit) == is_set(b.words[i], bit) } by {
      bit_is_cell(a, i % row * 64 + bit, i / row - 1, i, bit)

      // The same bit stands for the same cell in both sets.
      bit_is_cell(b, i % row * 64 + bit, i / row - 1, i, bit)
    }

    same_bits(a.words[i], b.words[i])
  }
}

proof fn same_bits(a: u64, b: u64) {
  require every bit in 0..64 { is_set(a, bit) == is_set(b, bit) }
  claim a == b by bits
}
