import ./drawn { cell }
import ./grid { Direction, neighbor }
import ./passages { Passages }

// Cells are drawn from both sides of the places where a row's words meet.
table Column  | x: Int {
  first       | 0
  second      | 1
  word_end    | 63
  word_start  | 64
  next_to_end | 126
  last        | 127
}

type Row = Int where 0 <= it < 3
type Spot = (Column, Row)

const extent = Extent { width: 128, height: 3 }

fn cells_at(spots: [Spot]) -> List<Cell> { spots.map(((column, y)) => cell(column.x, y)) }

fn set_of(cells: [Cell]) -> CellSet {
  var set = CellSet.empty(extent)
  for member in cells { set.add(member) }
  set
}

fn cells_where(is_wanted: fn(Cell) -> Bool) -> List<Cell> {
  List.filled_by(extent.area(), i => cell(i % extent.width, i / extent.width)).filter(is_wanted)
}

test "a set has just what was added, and lists it in rows" (spots: List<Spot>) {
  added = cells_at(spots)
  set = set_of(added)
  expect cells_where(c => set.has(c)) == cells_where(c => added.has(c))
  expect set.cells() == cells_where(c => added.has(c))
}

test "a set has an only cell just when it has one cell" (spots: List<Spot>) {
  for count in 0..=spots.size {
    set = set_of(cells_at(spots[..count]))
    expect set.only_cell() == if set.cells() is [only] { some(only) } else { none }
  }
}

test "add_all makes the union" (first: List<Spot>, second: List<Spot>) {
  var set = set_of(cells_at(first))
  set.add_all(set_of(cells_at(second)))
  expect set == set_of(cells_at(first + second))
}

test "retain_all makes the intersection" (first: List<Spot>, second: List<Spot>) {
  var set = set_of(cells_at(first))
  set.retain_all(set_of(cells_at(second)))
  expect set == set_of(cells_at(first.filter(spot => second.has(spot))))
}

test "a set spreads by one open step, across words but not around the map's edge" (
  members: List<Spot>,
  walls: List<(Spot, Direction)>,
  excluded: List<Spot>,
) {
  var passages = Passages.all(extent), closed = Set<(Cell, Cell)>()
  for ((column, y), direction) in walls {
    from = cell(column.x, y)
    passages.close(from, direction)
    closed.extend([(from, neighbor(from, direction)), (neighbor(from, direction), from)])
  }

  var reached = Set.of(cells_at(members))
  for from in cells_at(members) {
    reached.extend(
      Direction.all.map(way => neighbor(from, way)).filter(to => not closed.has((from, to)))
    )
  }

  reached.remove_all(Set.of(cells_at(excluded)))
  expect passages.reach(set_of(cells_at(members)), set_of(cells_at(excluded))).cells()
    == cells_where(c => reached.has(c))
}

test "no set has a cell that's off the map" {
  set = set_of([cell(0, 0), cell(127, 0), cell(0, 1)])
  expect not set.has(each(cell(-1, 1), cell(128, 0), cell(0, 3), cell(Int.max_value(), 0)))
}
