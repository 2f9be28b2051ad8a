fn grass(height: u8) -> Tile { Tile { height, ground: :grass } }

expect can_walk(grass(0), grass(2))
expect can_walk(grass(255), Tile { height: 253, ground: :forest })
expect not can_walk(grass(0), grass(3))
expect not can_walk(grass(0), Tile { height: 0, ground: :water })

test "a step can always be taken back" (a: Tile, b: Tile) {
  expect can_walk(a, b) == can_walk(b, a)
}
