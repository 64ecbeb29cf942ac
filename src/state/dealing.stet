// Which prints a member is dealt, and in what order.
part of state

// The member could be dealt this print: it's someone else's, isn't withdrawn, and they haven't had
// it.
spec fn State.is_open_to(self, grader: Str, show_id: Str, number: Int) -> Bool {
  @maker_of(show_id, number) is some(maker)
    and maker != grader
    and @is_in_grading(show_id, number)
    and @ballots.row((show_id, grader, number)) is none
}

// Print `a` has more need of a grader than `b`.
spec fn State.comes_before(self, show_id: Str, min_grades: Int, a: Int, b: Int) -> Bool {
  (a_grades, b_grades) = (@grade_count(show_id, a), @grade_count(show_id, b))
  (a_dealt, b_dealt) = (@dealt_count(show_id, a), @dealt_count(show_id, b))
  if (a_grades < min_grades) != (b_grades < min_grades) { return a_grades < min_grades }
  a_dealt < b_dealt or (a_dealt == b_dealt and a_grades < b_grades)
}

// The prints that this member could be dealt, with those that need a grader most first.
fn State.in_dealing_order(self, grader: Str, show_id: Str, min_grades: Int) -> List<Int> {
  claim every number: Int { result.has(number) == @is_open_to(grader, show_id, number) }
  claim every i in 0..result.size {
    every j in i..result.size { not @comes_before(show_id, min_grades, result[j], result[i]) }
  }

  var numbers = @prints.all().under(show_id).keys().map(((_, number)) => number)
  prove every number: Int {
    if @prints.row((show_id, number)) is not none { numbers.has(number) }
  }

  numbers.retain(
    number => @may_grade(grader, show_id, number) and not @ballots.has((show_id, grader, number))
  )
  prove every number: Int { numbers.has(number) == @is_open_to(grader, show_id, number) }
  numbers.sort_by(_ => draw_lot())
  prove every number: Int { numbers.has(number) == @is_open_to(grader, show_id, number) }

  // The sort is stable, so ties stay as the lot put them.
  numbers.sort_by(number => {
    grades = @grade_count(show_id, number)
    (grades >= min_grades, @dealt_count(show_id, number), grades)
  })

  numbers
}

// Deals the member more prints, unless they still have some to grade, since they could otherwise
// keep drawing until a friend's came up.
pub fn State.deal(edit self, tx: Tx, show_id: Str) {
  // No print is passed over for one that comes after it.
  claim if succeeds and (old @shows).row(show_id) is some(show) {
    every dealt: Int {
      every passed: Int {
        if (old @ballots).row((show_id, tx.user_id, dealt)) is none
            and @ballots.row((show_id, tx.user_id, dealt)) is not none
            and (old self).is_open_to(tx.user_id, show_id, passed)
            and @ballots.row((show_id, tx.user_id, passed)) is none {
          not (old self).comes_before(show_id, show.settings.min_grades, passed, dealt)
        }
      }
    }
  }

  settings = @show_in(show_id, :grading).settings
  grader = tx.user_id
  if @dealt_to(grader, show_id).any(dealt => dealt.grade is none) { return }

  numbers = @in_dealing_order(grader, show_id, settings.min_grades)
  for at, number in numbers.first_items(settings.selection_size) {
    invariant every other: Int {
      (@ballots.row((show_id, grader, other)) is not none)
        == ((old @ballots).row((show_id, grader, other)) is not none or numbers[..at].has(other))
    }

    @ballots.insert((show_id, grader, number), Ballot {})
  }
}

fn State.dealt_count(self, show_id: Str, number: Int) -> Int {
  @ballots.count_by(it => it.dealt, (show_id, number))
}
