// Lets tests draw a map as text.

import ./grid { Cell, Extent, Grid }
import ./terrain { Terrain, Tile }

pub fn cell(x: Int, y: Int) -> Cell { Cell { x, y } }

// `.` is low grass, a digit is grass at that height, `T` is low forest and `~` is water.
pub fn drawn_terrain(picture: Str) -> Terrain {
  rows = picture.lines()
  extent = Extent { width: u16(rows[0].size), height: u16(rows.size) }
  tiles = rows.flat_map(row => row.bytes.map(drawn_tile))
  Grid<Tile>.of(extent, tiles) else panic("the rows differ in length")
}

fn drawn_tile(mark: u8) -> Tile {
  match mark {
    '.' => Tile { height: 0, ground: :grass }
    'T' => Tile { height: 0, ground: :forest }
    '~' => Tile { height: 0, ground: :water }
    else => Tile { height: mark - '0', ground: :grass }
  }
}

pub fn draw(extent: Extent, mark: fn(Cell) -> Text) -> Text {
  rows = List.filled_by(extent.height, y => List.filled_by(extent.width, x => mark(cell(x, y))))
  rows.map(row => row.join("")).join("\n")
}

expect drawn_terrain(".T\n~7").at(cell(1, 1)) == Tile { height: 7, ground: :grass }
