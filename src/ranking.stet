// The ranking of prints, and the order in which entries are then considered for the walls.
import ./grades { Standing }

pub data GradedPrint { number: Int, standing: Standing }

pub spec fn is_by_number(prints: [GradedPrint]) -> Bool {
  every j in 0..prints.size {
    every i in 0..j { prints[i].number < prints[j].number }
  }
}

// Returns the prints from best to worst. Those that tie stay in the order that they're given.
pub fn rank(take prints: List<GradedPrint>) -> List<GradedPrint> {
  claim is_permutation(result, old prints)
  claim every later in 0..result.size {
    every earlier in 0..later {
      not result[later].standing.outranks(result[earlier].standing)
    }
  }

  claim if is_by_number(old prints) { result.all_distinct(print => print.number) }
  claim if is_by_number(old prints) {
    every later in 0..result.size {
      every earlier in 0..later {
        result[earlier].standing.outranks(result[later].standing)
          or result[earlier].number < result[later].number
      }
    }
  }

  // A sort only gives a sorted list if its comparison is a true order.
  prove every a in prints {
    every b in prints {
      every c in prints {
        not (a.standing.outranks(b.standing) and b.standing.outranks(a.standing))
          and (not a.standing.outranks(c.standing)
            or a.standing.outranks(b.standing)
            or b.standing.outranks(c.standing))
      }
    }
  } by {
    // That's what this lemma says.
    grades.outranking_is_an_order(a.standing, b.standing, c.standing)
  }

  prints.sort_with((a, b) => a.standing.outranks(b.standing))
  prints
}

// A series stands where its middle print does, or the worse of two middle ones. The best rank is 1.
pub spec fn is_middle(middle: Int, ranks: [Int]) -> Bool {
  ranks.has(middle)
    and 2 * ranks.count(rank => rank <= middle) > ranks.size
    and 2 * ranks.count(rank => rank < middle) <= ranks.size
}

pub fn middle_rank(ranks: [Int]) -> Int {
  require not ranks.is_empty()
  claim is_middle(result, ranks)

  ranks.sorted()[ranks.size / 2]
}

// An entry that qualifies. `entry` is whatever the caller knows it by.
pub data Candidate { entry: Size, maker: Text, rank: Int }

// A member's best entry is in round 0, their second in round 1, and so on.
fn round_of(candidate: Candidate, candidates: [Candidate]) -> Int {
  claim result >= 0 and (result == 0) == is_makers_best(candidate, candidates)
  claim result == better_by_maker(candidate, candidates)

  candidates.count(other => other.rank < candidate.rank and other.maker == candidate.maker)
}

spec fn is_makers_best(candidate: Candidate, candidates: [Candidate]) -> Bool {
  opaque
  every other in candidates {
    if other.maker == candidate.maker { candidate.rank <= other.rank }
  }
}

// How many of its maker's entries rank higher than this one.
pub spec fn better_by_maker(candidate: Candidate, candidates: [Candidate]) -> Int {
  opaque
  candidates.count(other => other.maker == candidate.maker and other.rank < candidate.rank)
}

// Whether `first` is in an earlier round than `second`, or ranks no lower in the same round.
pub spec fn is_due_first(first: Candidate, second: Candidate, candidates: [Candidate]) -> Bool {
  (better, others_better) =
    (better_by_maker(first, candidates), better_by_maker(second, candidates))
  better < others_better or (better == others_better and first.rank <= second.rank)
}

pub spec fn is_in_turn(queue: [Candidate]) -> Bool {
  opaque
  every later in 0..queue.size {
    every earlier in 0..later { is_due_first(queue[earlier], queue[later], queue) }
  }
}

// Returns the entries in the order that they're considered: round by round, and down the ranking in
// each.
pub fn in_turn(candidates: [Candidate]) -> List<Candidate> {
  claim is_permutation(result, candidates)
  claim is_in_turn(result)

  // Nobody's best entry waits for someone's second, or for a best entry that ranks lower.
  // `is_in_turn` counts rounds just as `round_of` does, so this catches a slip that's in both.
  claim every later in 0..result.size {
    every earlier in 0..later {
      if is_makers_best(result[later], candidates) {
        is_makers_best(result[earlier], candidates) and result[earlier].rank <= result[later].rank
      }
    }
  }

  candidates.sorted_by(candidate => (round_of(candidate, candidates), candidate.rank))
}
