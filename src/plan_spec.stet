// The terms in which plan.stet claims what a plan holds, and the lemmas for its proofs. Nothing
// here runs.
part of plan

spec fn prints_of(entries: [JudgedEntry]) -> [JudgedPrint] {
  entries.flat_map(entry => entry.prints)
}

spec fn has_distinct_numbers(entries: [JudgedEntry]) -> Bool {
  opaque
  prints_of(entries).all_distinct(print => print.number)
}

// ## The ranking

spec fn JudgedPrint.has_enough_grades(self, settings: Settings) -> Bool {
  @tally.counts.sum() >= settings.min_grades
}

// Whether the print with this number has enough grades, and they give it this standing.
spec fn is_graded(
  number: Int,
  standing: Standing,
  prints: [JudgedPrint],
  settings: Settings,
) -> Bool {
  opaque
  any print in prints {
    print.number == number and print.has_enough_grades(settings) and standing.is_of(print.tally)
  }
}

// The ranking has each print with enough grades once, at its own standing, and has nothing else.
spec fn lists_graded_prints(
  ranked: [RankedPrint],
  prints: [JudgedPrint],
  settings: Settings,
) -> Bool {
  opaque
  ranked.all_distinct(one => one.number)
    and every print in prints {
      if print.has_enough_grades(settings) {
        any one in ranked { one.number == print.number }
      }
    }
    and every one in ranked { is_graded(one.number, one.standing, prints, settings) }
}

// Ranks count from 1, from best to worst, and a complete tie goes to the lower number.
spec fn is_best_first(ranked: [RankedPrint]) -> Bool {
  opaque
  every at, later in ranked {
    later.rank == at + 1 and every earlier in ranked[..at] {
      not later.standing.outranks(earlier.standing)
        and (earlier.standing.outranks(later.standing) or earlier.number < later.number)
    }
  }
}

spec fn is_ranking_of(ranked: [RankedPrint], entries: [JudgedEntry], settings: Settings) -> Bool {
  lists_graded_prints(ranked, prints_of(entries), settings) and is_best_first(ranked)
}

// ## Who qualifies

spec fn rank_in(ranked: [RankedPrint], number: Int) -> Int? {
  opaque

  claim (result is none) == every one in ranked { one.number != number }
  claim if result is some(rank) {
    1 <= rank <= ranked.size and ranked[rank - 1].number == number
  }

  at = try ranked.find_where(one => one.number == number)
  at + 1
}

spec fn JudgedPrint.is_listed_in(self, ranked: [RankedPrint], settings: Settings) -> Bool {
  match rank_in(ranked, @number) {
    none => not @has_enough_grades(settings)
    some(rank) => @has_enough_grades(settings) and ranked[rank - 1].standing.is_of(@tally)
  }
}

spec fn JudgedEntry.ranks_in(self, ranked: [RankedPrint]) -> [Int] {
  @prints.map(print => rank_in(ranked, print.number) else 0)
}

// Fewer than half of its grades are below the pass grade.
spec fn JudgedPrint.passes(self, settings: Settings) -> Bool {
  opaque
  2 * @tally.counts[..Int(settings.pass_grade)].sum() < @tally.counts.sum()
}

// Why an entry doesn't qualify, if it doesn't. This goes by its own grades, and not by the ranking.
spec fn JudgedEntry.fault(self, settings: Settings) -> Reason? {
  opaque
  if any print in @prints { not print.has_enough_grades(settings) } { return :too_few_grades }
  if 2 * @prints.count(print => print.passes(settings)) <= @prints.size { return :below_pass_grade }
  none
}

spec fn Verdict.is_for(
  self,
  entry: JudgedEntry,
  ranked: [RankedPrint],
  settings: Settings,
) -> Bool {
  match self {
    :qualifies(rank) =>
      entry.fault(settings) is none and ranking.is_middle(rank, entry.ranks_in(ranked))
    :left_out(reason) => entry.fault(settings) == reason
  }
}

// The middle print of a series passes exactly when most of its prints do.
proof fn middle_print_decides(
  entry: JudgedEntry,
  ranked: [RankedPrint],
  middle: Int,
  settings: Settings,
) {
  require is_best_first(ranked), ranking.is_middle(middle, entry.ranks_in(ranked))
  require every print in entry.prints {
    print.is_listed_in(ranked, settings) and print.has_enough_grades(settings)
  }

  claim 1 <= middle <= ranked.size
  claim (Int(ranked[middle - 1].standing.median) >= Int(settings.pass_grade))
    == (2 * entry.prints.count(print => print.passes(settings)) > entry.prints.size)

  ranks = entry.ranks_in(ranked)
  if Int(ranked[middle - 1].standing.median) >= Int(settings.pass_grade) {
    count_is_at_most(ranks, entry.prints, rank => rank <= middle, print => print.passes(settings))
  } else {
    count_is_at_most(entry.prints, ranks, print => print.passes(settings), rank => rank < middle)
  }
}

// The queue has each entry that qualifies once, under its own maker and rank, and has nothing else.
spec fn is_queue_of(
  queue: [Candidate],
  entries: [JudgedEntry],
  ranked: [RankedPrint],
  settings: Settings,
) -> Bool {
  is_in_turn(queue)
    and every one in queue {
      one.entry < entries.size
        and one.maker == entries[one.entry].maker
        and ranking.is_middle(one.rank, entries[one.entry].ranks_in(ranked))
    }
    and every at, entry in entries {
      queue.count(one => one.entry == at) == Int(entry.fault(settings) is none)
    }
}

// ## The walls

spec fn frames_of(entries: [JudgedEntry]) -> [Frames] { entries.map(entry => entry.frames) }

spec fn JudgedEntry.numbers(self) -> [Int] { @prints.map(print => print.number) }
spec fn HungEntry.numbers(self) -> [Int] { @prints.map(print => print.number) }
spec fn HungEntry.positions(self) -> [Position] { @prints.map(print => print.position) }

// Whether this is that entry, with all of its prints in order and in frames of their own sizes.
spec fn HungEntry.is_signed(self, entry: JudgedEntry) -> Bool {
  opaque
  @maker == entry.maker
    and @title == entry.title
    and @numbers() == entry.numbers()
    and hanging.has_sizes_of(@positions(), entry.frames)
}

// Whether this wall has just the entries that `hang` put on it, where it put them.
spec fn WallPlan.shows(self, hung: [Hung], queued: [JudgedEntry]) -> Bool {
  opaque
  @entries.size == hung.size and every at, one in hung {
    one.entry < queued.size
      and @entries[at].is_signed(queued[one.entry])
      and @entries[at].positions() == one.positions
  }
}

// ## Frames keep their gap, at closing and after a withdrawal

spec fn are_apart(a: Position, b: Position, gap: Int) -> Bool {
  a.is_left_of_or_above(b, gap) or b.is_left_of_or_above(a, gap)
}

// Its frames are on the wall, from left to right and at least the gap apart.
spec fn HungEntry.is_on(self, wall: Wall, gap: Int) -> Bool {
  opaque
  every j, print in @prints {
    print.position.is_on(wall) and every i in 0..j {
      @prints[i].position.left_mm + @prints[i].position.width_mm + gap <= print.position.left_mm
    }
  }
}

spec fn HungEntry.is_apart_from(self, other: HungEntry, gap: Int) -> Bool {
  opaque
  every a in @prints {
    every b in other.prints { are_apart(a.position, b.position, gap) }
  }
}

// Every frame is on this wall, and at least the gap from every other.
spec fn are_spaced_on(entries: [HungEntry], wall: Wall, gap: Int) -> Bool {
  every j, entry in entries {
    entry.is_on(wall, gap) and every i in 0..j { entries[i].is_apart_from(entry, gap) }
  }
}

spec fn WallPlan.keeps_gap(self, gap: Int) -> Bool {
  opaque
  are_spaced_on(@entries, @wall, gap)
}

spec fn overlap(a: Position, b: Position) -> Bool {
  max(a.left_mm, b.left_mm) < min(a.left_mm + a.width_mm, b.left_mm + b.width_mm)
    and max(a.top_mm, b.top_mm) < min(a.top_mm + a.height_mm, b.top_mm + b.height_mm)
}

// No frame runs off its wall or overlaps another. `keeps_gap` covers that, but this uses none of
// its terms, so it would catch a slip in one of them.
pub proof fn gap_keeps_frames_apart(on_wall: WallPlan, gap: Gap) {
  require on_wall.keeps_gap(gap)
  claim every at, entry in on_wall.entries {
    every i, a in entry.positions() {
      0 <= a.left_mm <= on_wall.wall.width_mm - a.width_mm
        and 0 <= a.top_mm <= on_wall.wall.height_mm - a.height_mm
        and every other_at, other in on_wall.entries {
          every j, b in other.positions() { (other_at == at and j == i) or not overlap(a, b) }
        }
    }
  }
}

// ## Each entry once

spec fn times_on_walls(walls: [WallPlan], numbers: [Int]) -> Int {
  opaque

  claim result >= 0
  claim (result > 0) == any wall in walls {
    any one in wall.entries { one.numbers() == numbers }
  }

  walls.sum(wall => wall.entries.count(one => one.numbers() == numbers))
}

spec fn times_left_out(left_out: [LeftOut], numbers: [Int]) -> Int {
  left_out.count(one => one.numbers == numbers)
}

spec fn is_by_first_number(left_out: [LeftOut]) -> Bool {
  every j in 0..left_out.size {
    every i in 0..j {
      (left_out[i].numbers.first() else 0) <= (left_out[j].numbers.first() else 0)
    }
  }
}

proof fn entries_are_distinct(entries: [JudgedEntry]) {
  require has_distinct_numbers(entries)
  decreases entries.size
  claim entries.all_distinct(entry => entry.numbers())

  if entries.last() is some(last) {
    earlier = entries[..entries.size - 1]
    entries_are_distinct(earlier)
    prove prints_of(entries)[prints_of(earlier).size] == last.prints[0]
  }
}

proof fn shown_as_often(walls: [WallPlan], hung: [List<Hung>], queued: [JudgedEntry], at: Size) {
  require at < queued.size, queued.all_distinct(entry => entry.numbers())
  require walls.size == hung.size, every i, wall in walls { wall.shows(hung[i], queued) }
  claim times_on_walls(walls, queued[at].numbers()) == hanging.times_hung(hung, at)

  numbers = queued[at].numbers()
  prove every i, wall in walls {
    wall.entries.count(one => one.numbers() == numbers) == hung[i].count(one => one.entry == at)
  }
}

// ## What a withdrawal has to keep true

spec fn Plan.hangs(self, numbers: [Int]) -> Bool { times_on_walls(@walls, numbers) > 0 }

spec fn Plan.is_listed_once(self, numbers: [Int]) -> Bool {
  times_on_walls(@walls, numbers) + times_left_out(@left_out, numbers) == 1
}

spec fn Plan.leaves_out(self, numbers: [Int], reason: Reason) -> Bool {
  any one in @left_out { one.numbers == numbers and one.reason == reason }
}

// No reserve is left out while a later entry hangs that's at least as wide and at least as tall.
spec fn Plan.is_fair(self, queued: [JudgedEntry], gap: Int) -> Bool {
  opaque
  every j, later in queued {
    every i in 0..j {
      if @hangs(later.numbers()) and hanging.is_no_larger(queued[i].frames, later.frames, gap) {
        not @leaves_out(queued[i].numbers(), :no_room)
      }
    }
  }
}

// None of those waiting was skipped for a later one that's at least as wide and at least as tall.
spec fn is_fair_call(called_up: [List<Int>], waiting: [JudgedEntry], gap: Int) -> Bool {
  every j, later in waiting {
    every i in 0..j {
      if called_up.has(later.numbers())
          and hanging.is_no_larger(waiting[i].frames, later.frames, gap) {
        called_up.has(waiting[i].numbers())
      }
    }
  }
}

// The plan at closing is made in the order that withdrawals then go by, and starts out fair.
pub proof fn made_plan_is_fair(settings: Settings, entries: [JudgedEntry]) {
  require is_numbered_once(entries)
  require make(settings, entries) returns _, closing_order(settings, entries) returns _
  claim make(settings, entries).walls == fill_walls(settings, closing_order(settings, entries))
  claim make(settings, entries).is_fair(closing_order(settings, entries), settings.gap_mm)
}

// ## Previews

spec fn Plan.has_on_wall(self, one: HungEntry) -> Bool {
  any wall in @walls { wall.entries.has(one) }
}

// The plans differ in nothing but makers and titles.
pub spec fn Plan.has_layout_of(self, other: Plan) -> Bool {
  @ranking == other.ranking
    and @left_out == other.left_out
    and @changes == other.changes
    and @walls.size == other.walls.size
    and every at, wall in @walls {
      wall.wall == other.walls[at].wall
        and wall.entries.size == other.walls[at].entries.size
        and every i, one in wall.entries { one.prints == other.walls[at].entries[i].prints }
    }
}

// Whatever has a maker or a title here is the viewer's own, or has them in the real plan too.
pub spec fn Plan.is_safe_to_show(self, real: Plan, viewer: Str) -> Bool {
  every wall in @walls {
    every one in wall.entries {
      (one.maker == "" and one.title == "") or one.maker == viewer or real.has_on_wall(one)
    }
  }
}
