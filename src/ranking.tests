import ./grades { Tally }

fn graded(number: Int, counts: [Size; 6]) -> GradedPrint {
  GradedPrint { number, standing: Tally { counts }.standing() }
}

test "prints are ranked by median, then by shares, and then stay in order" {
  ranked = rank([
    graded(1, [0, 2, 0, 0, 0, 1]),
    graded(2, [0, 0, 3, 0, 0, 0]),
    graded(3, [0, 0, 2, 1, 0, 0]),
    graded(4, [0, 0, 6, 0, 0, 0]),
    graded(5, [1, 0, 0, 2, 0, 0]),
  ])

  expect ranked.map(print => print.number) == [5, 3, 2, 4, 1]
}

test "a series stands where its middle print does" {
  expect middle_rank([7]) == 7
  expect middle_rank([9, 1]) == 9
  expect middle_rank([30, 1, 4]) == 4
}

// The makers are given from best rank to worst, and the ranks come back in turn.
fn turns(makers: [Str]) -> List<Int> {
  candidates =
    List.filled_by(makers.size, at => Candidate { entry: at, maker: makers[at], rank: at + 1 })
  in_turn(candidates.reversed()).map(candidate => candidate.rank)
}

test "everyone's best comes before anyone's second, and everyone's second before a third" {
  expect turns(["ann", "ann", "ann", "bo", "cy", "bo"]) == [1, 4, 5, 2, 6, 3]
  expect turns([]).is_empty()
}
