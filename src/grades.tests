fn standing_of(given: [Grade]) -> Standing {
  var counts: [Size; 6] = [0; 6]
  for grade in given { counts[Int(grade)] += 1 }
  Tally { counts }.standing()
}

fn beats(winner: [Grade], loser: [Grade]) -> Bool {
  (a, b) = (standing_of(winner), standing_of(loser))
  a.outranks(b) and not b.outranks(a)
}

test "the median is the middle of the sorted grades, or the lower of two" (
  first: Grade,
  rest: List<Grade>,
) {
  given = (rest + [first]).sorted_by(grade => Int(grade))
  middle = given[(given.size - 1) / 2]
  expect standing_of(given) == Standing {
    median: middle,
    above: given.count(grade => Int(grade) > Int(middle)),
    below: given.count(grade => Int(grade) < Int(middle)),
    total: given.size,
  }
}

test "one extreme grade doesn't outweigh a better median" {
  expect beats([:poor, :good, :good], [:fair, :fair, :outstanding])
}

test "a tie is settled by the larger share" {
  expect beats([:good, :good, :excellent], [:good, :good, :good])
  expect beats([:good, :good, :good], [:fair, :good, :good])
  expect beats([:good, :good, :good], [:fair, :good, :outstanding])

  // Two fifths above beat a third, in spite of the fifth below.
  expect beats([:poor, :good, :good, :excellent, :excellent], [:good, :good, :excellent])

  // A quarter below beats a third, in spite of the third above.
  expect beats([:fair, :good, :good, :good], [:fair, :good, :excellent])
}

test "if the larger shares are equal, the other one decides" {
  expect beats(
    [:good, :good, :good, :excellent, :excellent],
    [:fair, :good, :good, :excellent, :excellent],
  )
  expect beats([:fair, :good, :excellent], [:fair, :good, :good])
}

test "having more grades isn't an advantage" (first: Grade, rest: List<Grade>) {
  given = rest + [first]
  (once, twice) = (standing_of(given), standing_of(given + given))
  expect not once.outranks(twice) and not twice.outranks(once)
}
