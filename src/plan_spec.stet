// The terms in which plan.stet claims what a plan holds. Nothing here runs.
part of plan

spec fn prints_of(entries: [JudgedEntry]) -> [JudgedPrint] {
  entries.flat_map(entry => entry.prints)
}

spec fn has_distinct_numbers(entries: [JudgedEntry]) -> Bool {
  opaque
  prints_of(entries).all_distinct(print => print.number)
}

// ## The ranking

spec fn JudgedPrint.has_enough_grades(self, settings: Settings) -> Bool {
  @tally.counts.sum() >= settings.min_grades
}

// Whether the print with this number has enough grades, and they give it this standing.
spec fn is_graded(
  number: Int,
  standing: Standing,
  prints: [JudgedPrint],
  settings: Settings,
) -> Bool {
  opaque
  any print in prints {
    print.number == number and print.has_enough_grades(settings) and standing.is_of(print.tally)
  }
}

// The ranking has each print with enough grades once, at its own standing, and has nothing else.
spec fn lists_graded_prints(
  ranked: [RankedPrint],
  prints: [JudgedPrint],
  settings: Settings,
) -> Bool {
  opaque
  ranked.all_distinct(one => one.number)
    and every print in prints {
      if print.has_enough_grades(settings) {
        any one in ranked { one.number == print.number }
      }
    }
    and every one in ranked { is_graded(one.number, one.standing, prints, settings) }
}

// Ranks count from 1, from best to worst, and a complete tie goes to the lower number.
spec fn is_best_first(ranked: [RankedPrint]) -> Bool {
  opaque
  every at, later in ranked {
    later.rank == at + 1 and every earlier in ranked[..at] {
      not later.standing.outranks(earlier.standing)
        and (earlier.standing.outranks(later.standing) or earlier.number < later.number)
    }
  }
}

spec fn is_ranking_of(ranked: [RankedPrint], entries: [JudgedEntry], settings: Settings) -> Bool {
  lists_graded_prints(ranked, prints_of(entries), settings) and is_best_first(ranked)
}
