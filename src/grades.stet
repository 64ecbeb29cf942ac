// Grades in words, and how two prints compare by them. The method is known as majority judgment.
import json { Json }

pub type Grade = poor | fair | good | very_good | excellent | outstanding
pub Grade is Json

pub fn Grade.is_above(self, other: Grade) -> Bool { Int(self) > Int(other) }

// How many times a print was given each grade, from poor to outstanding.
pub data Tally { counts: [Size; 6] }

pub fn Tally.total(self) -> Int { @counts.sum() }
fn Tally.above(self, grade: Grade) -> Int { @counts[Int(grade) + 1..].sum() }
fn Tally.below(self, grade: Grade) -> Int { @counts[..Int(grade)].sum() }

// A print's middle grade, and how many of its `total` grades are above and below that.
pub data Standing is Json { median: Grade, above: Int, below: Int, total: Int }
  where total > 0 and above >= 0 and below >= 0

// Of two middle grades this takes the lower, so that a majority always gave the median or better.
pub spec fn Standing.is_of(self, tally: Tally) -> Bool {
  @total == tally.counts.sum()
    and @above == tally.counts[Int(@median) + 1..].sum()
    and @below == tally.counts[..Int(@median)].sum()
    and 2 * @below < @total
    and 2 * @above <= @total
}

pub fn Tally.standing(self) -> Standing {
  require @total() > 0
  claim result.is_of(self)

  total = @total()
  median = Grade.all.first_where(grade => 2 * @above(grade) <= total)
    else panic("no grade is above outstanding")
  Standing { median, above: @above(median), below: @below(median), total }
}

// Prints get different numbers of grades, so ties go by shares, which are compared exactly.
fn is_larger_share(part: Int, total: Int, other_part: Int, other_total: Int) -> Bool {
  i128(part) * other_total > i128(other_part) * total
}

fn Standing.has_more_above(self, other: Standing) -> Bool {
  is_larger_share(@above, @total, other.above, other.total)
}

fn Standing.has_more_below(self, other: Standing) -> Bool {
  is_larger_share(@below, @total, other.below, other.total)
}

fn Standing.leans_up(self) -> Bool { @above > @below }

// With the same median, a print that has more grades above it than below beats one that doesn't.
// Two that do are compared by their shares above, and two that don't by their shares below. If
// those are equal too, the other share decides.
pub fn Standing.outranks(self, other: Standing) -> Bool {
  claim if @median != other.median { result == (Int(@median) > Int(other.median)) }

  if @median != other.median { return @median.is_above(other.median) }
  if @leans_up() != other.leans_up() { return @leans_up() }
  if @leans_up() {
    @has_more_above(other) or (not other.has_more_above(self) and other.has_more_below(self))
  } else {
    other.has_more_below(self) or (not @has_more_below(other) and @has_more_above(other))
  }
}

// If one grader had chosen a better word, the print wouldn't stand lower.
pub proof fn better_grade_never_lowers(tally: Tally, raised: Tally, given: Grade, better: Grade) {
  require Int(better) > Int(given)
  require every at in 0..6 {
    raised.counts[at]
      == tally.counts[at] + (if at == Int(better) { 1 } else if at == Int(given) { -1 } else { 0 })
  }

  claim not tally.standing().outranks(raised.standing())

  (was, now) = (tally.standing(), raised.standing())
  prove now.total == was.total
  prove Int(now.median) >= Int(was.median) by { cases was.median }
  if now.median == was.median {
    prove now.above >= was.above and now.below <= was.below by { cases was.median }
    better_shares_never_lower(was, now)
  }
}

proof fn better_shares_never_lower(was: Standing, now: Standing) {
  require now.median == was.median, now.total == was.total
  require now.above >= was.above, now.below <= was.below
  claim not was.outranks(now)
}

// Sorting needs this: no three prints beat each other in a circle, and ties don't make one either.
pub proof fn outranking_is_an_order(a: Standing, b: Standing, c: Standing) {
  claim not (a.outranks(b) and b.outranks(a))
  claim if a.outranks(c) { a.outranks(b) or b.outranks(c) }
}
