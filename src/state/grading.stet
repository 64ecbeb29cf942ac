// A member's selection, the grades that they give, and the counts of those.
part of state

// All that a grader learns about a print.
pub data DealtPrint { number: Int, grade: Grade? }
pub DealtPrint is Json { writes_null = true }

// Every print that the member has been dealt and that's still in the grading, in order of number.
pub fn State.selection(self, member: Member, show_id: Str) -> List<DealtPrint> {
  claim if succeeds {
    every dealt in result {
      @ballots.row((show_id, member.caller.id, dealt.number)) is some(own)
        and own.grade == dealt.grade
        and @is_in_grading(show_id, dealt.number)
    }
  }

  claim if succeeds {
    every number: Int {
      if @ballots.row((show_id, member.caller.id, number)) is not none
          and @is_in_grading(show_id, number) {
        any dealt in result { dealt.number == number }
      }
    }
  }

  _ = @show(show_id)
  @dealt_to(member.caller.id, show_id)
}

// A withdrawn print's ballots stay in their table, so they're left out here.
fn State.dealt_to(self, grader: Str, show_id: Str) -> List<DealtPrint> {
  claim every one in result { @is_in_grading(show_id, one.number) }

  rows = @ballots.all().under((show_id, grader)).to_list()
  var dealt = rows.map((((_, _, number), ballot)) => DealtPrint { number, grade: ballot.grade })
  prove every one in dealt {
    @ballots.row((show_id, grader, one.number)) is some(own) and own.grade == one.grade
  }

  prove every number: Int {
    if @ballots.row((show_id, grader, number)) is not none {
      any one in dealt { one.number == number }
    }
  }

  dealt.retain(one => @is_in_grading(show_id, one.number))
  dealt
}

fn State.may_grade(self, grader: Str, show_id: Str, number: Int) -> Bool {
  @maker_of(show_id, number) is some(maker) and maker != grader and @is_in_grading(show_id, number)
}

pub fn State.give_grade(edit self, tx: Tx, show_id: Str, number: Int, grade: Grade) {
  _ = @show_in(show_id, :grading)
  key = (show_id, tx.user_id, number)
  if not (@ballots.has(key) and @may_grade(tx.user_id, show_id, number)) {
    fail error.not_found("that print isn't in your selection")
  }

  @ballots.put(key, Ballot { grade })
}

// ## Counting

fn State.grade_count(self, show_id: Str, number: Int) -> Int {
  @ballots.count_by(it => it.graded, (show_id, number))
}

// This says how many grades there are, but nothing about what they are.
pub data Progress is Json { prints: Int, short_of_grades: Int }

pub fn State.progress(self, show_id: Str) -> Progress {
  min_grades = @show(show_id).settings.min_grades
  keys = @prints.all().under(show_id).keys()
  prints = keys.count(((_, number)) => @is_in_grading(show_id, number))
  short_of_grades = keys.count(((_, number)) => {
    @grade_count(show_id, number) < min_grades and @is_in_grading(show_id, number)
  })

  Progress { prints, short_of_grades }
}

spec fn State.ballots_giving(
  self,
  show_id: Str,
  number: Int,
  grade: Grade,
) -> SpecMap<(Text, Text, Int), Ballot> {
  @ballots.rows_with(it => it.word, (show_id, number, grade.name))
}

fn State.tally(self, show_id: Str, number: Int) -> Tally {
  // The store stops counting at 2^50.
  claim every grade: Grade {
    result.counts[Int(grade)] == min(@ballots_giving(show_id, number, grade).size(), 1 << 50)
  }

  // The index finds every grade that the print was given in this show, and no others.
  claim every grade: Grade {
    every key: (Text, Text, Int) {
      @ballots_giving(show_id, number, grade).has(key)
        == (key.0 == show_id and key.2 == number and @ballots.row(key)?.grade == some(grade))
    }
  }

  var counts: [Size; 6] = [0; 6]
  for grade in Grade.all {
    counts[Int(grade)] = @ballots.count_by(it => it.word, (show_id, number, grade.name))
  }

  Tally { counts }
}
