import ./sizes { Length }

fn rectangle(left: Int, top: Int, width: Int, height: Int) -> Rectangle {
  Rectangle { left, top, right: left + width, bottom: top + height }
}

// A place on a wall that's 2,000 by 1,000, with a gap of 50.
fn vacancy_at(place: Rectangle, others: [Rectangle] = []) -> Vacancy {
  Vacancy { wall: Wall { name: "North", width_mm: 2000, height_mm: 1000 }, gap: 50, place, others }
}

// Returns the left and top of each frame that's called up.
fn corners(vacancy: Vacancy, reserves: [List<(Length, Length)>]) -> List<(Int, Int)> {
  sized: List<Frames> =
    reserves.map(sizes => sizes.map(((width_mm, height_mm)) => Frame { width_mm, height_mm }))
  vacancy.call_up(sized).flat_map(one => one.positions.map(it => (it.left_mm, it.top_mm)))
}

test "an entry's rectangle is as tall as its tallest frame" {
  positions = [
    Position { left_mm: 10, top_mm: 70, width_mm: 100, height_mm: 60 },
    Position { left_mm: 160, top_mm: 20, width_mm: 40, height_mm: 160 },
    Position { left_mm: 250, top_mm: 50, width_mm: 30, height_mm: 100 },
  ]

  expect around(positions) == Rectangle { left: 10, top: 20, right: 280, bottom: 180 }
}

// Centering the lower frame on the taller one would round twice, and give 449.
test "each frame is centered on the place itself, and rounded down once" {
  vacancy = vacancy_at(rectangle(800, 300, 400, 400))
  expect corners(vacancy, [[(201, 301), (100, 100)]]) == [(824, 349), (1075, 450)]
}

test "a row never moves up or down, even by the half millimeter that it's over the wall's edge" {
  high = vacancy_at(rectangle(800, 0, 400, 400))
  expect corners(high, [[(400, 401)], [(400, 400)]]) == [(800, 0)]
  low = vacancy_at(rectangle(800, 600, 400, 400))
  expect corners(low, [[(400, 402)], [(400, 401)]]) == [(800, 599)]
}

test "a row slides away from a wall's end or a neighbor, as little as it has to" {
  place = rectangle(100, 300, 400, 400)
  expect corners(vacancy_at(place), [[(900, 400)]]) == [(0, 300)]
  expect corners(vacancy_at(place, [rectangle(0, 300, 50, 50)]), [[(900, 400)]]) == [(100, 300)]
  expect corners(vacancy_at(place, [rectangle(550, 300, 50, 50)]), [[(450, 400)]]) == [(50, 300)]
}

// The neighbor is clear of the place, but in the way of a taller row.
test "a row may slide until its edge is on the place's center, and no further" {
  place = rectangle(800, 400, 400, 200)
  for (right, expected) in [(950, [(1000, 200)]), (951, List<(Int, Int)>())] {
    expect corners(vacancy_at(place, [rectangle(0, 0, right, 350)]), [[(300, 600)]]) == expected
  }
}

test "a neighbor that's a gap above the row isn't in its way" {
  place = rectangle(800, 400, 400, 200)
  vacancy = vacancy_at(place, [rectangle(0, 0, 2000, 250)])
  expect corners(vacancy, [[(500, 401)], [(400, 400)]]) == [(800, 300)]
}

// The low frame itself would pass under the neighbor.
test "a row needs its full height over its whole width" {
  vacancy = vacancy_at(rectangle(0, 400, 1000, 200), [rectangle(700, 0, 300, 350)])
  expect corners(vacancy, [[(500, 600)], [(300, 100)]]) == [(150, 200)]
}
