expect spread([], 10).is_empty()
expect spread([4], 10) == [3]
expect spread([4, 6], 10) == [0, 4]
expect spread([10, 20], 60) == [10, 30]

fn block_of(width: u32, height: u32) -> Block { Block { entry: 0, width, height } }

test "rows are spread down the wall, and blocks along their row's center line" {
  var wall = Rows(100, 100)
  wall.add_row(block_of(30, 20))
  wall.add_row(block_of(50, 30))
  wall.add_to_row(0, block_of(40, 40))
  expect wall.spots().map(spot => (spot.left, spot.top)) == [(10, 20), (50, 10), (25, 60)]
}

test "a block fits to the last millimeter, and no further" {
  var wall = Rows(100, 100)
  wall.add_row(block_of(60, 50))
  wall.add_row(block_of(100, 30))
  expect wall.growth(wall.rows[0], block_of(40, 10)) == 0
  expect wall.growth(wall.rows[0], block_of(40, 70)) == 20
  expect wall.growth(wall.rows[0], each(block_of(41, 10), block_of(40, 71))) is none
  expect wall.can_add_row(block_of(100, 20))
  expect not wall.can_add_row(each(block_of(101, 20), block_of(100, 21)))
}

test "a smaller block takes another's place, and frees the rest of it" {
  var wall = Rows(100, 100)
  wall.add_row(block_of(60, 70))
  wall.add_to_row(0, block_of(40, 30))
  wall.add_row(block_of(100, 30))
  wall.substitute(block_of(60, 70), block_of(50, 20))
  expect wall.blocks() == [block_of(50, 20), block_of(40, 30), block_of(100, 30)]
  expect wall.growth(wall.rows[0], block_of(10, 30)) == 0
  expect wall.can_add_row(block_of(100, 40))
  expect not wall.can_add_row(block_of(100, 41))
}
