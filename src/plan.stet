// Turns a show's grades into its hanging plan.
part plan_spec, plan_changes

import json { Json }
import ./grades { Standing, Tally }
import ./hanging { Hung, Position }
import ./pairwise { count_is_at_most, counts_agree, sums_agree }
import ./ranking { Candidate, GradedPrint, is_in_turn }
import ./reserves { Vacancy }
import ./setup { Settings }
import ./sizes { Frames, Gap, Wall }

pub data JudgedPrint { number: Int, tally: Tally }

// `maker` is a member's name, which is unique. `prints` has one for each frame.
pub data JudgedEntry { maker: Text, title: Text, frames: Frames, prints: List<JudgedPrint> }
  where prints.size == frames.size

// The makers and titles are only on the walls, so work that's left out stays unsigned.
pub data Plan is Json {
  walls: List<WallPlan>,
  ranking: List<RankedPrint>,
  left_out: List<LeftOut>,
  changes: List<Change> = [],
}

pub data WallPlan { wall: Wall, entries: List<HungEntry> }
pub data HungEntry is Json { maker: Text, title: Text, prints: List<HungPrint> }
pub data HungPrint { number: Int, position: Position }
pub data RankedPrint { rank: Int, number: Int, standing: Standing }
pub data LeftOut is Json { numbers: List<Int>, reason: Reason }
pub type Reason = too_few_grades | below_pass_grade | no_room | withdrawn

// A withdrawal since closing. Each entry is given by its prints' numbers.
pub data Change is Json { withdrawn: List<Int>, called_up: List<List<Int>> }

// The prints that have enough grades, in order of number.
fn graded_prints(prints: [JudgedPrint], settings: Settings) -> List<GradedPrint> {
  proved require prints.all_distinct(print => print.number)
  claim ranking.is_by_number(result)
  claim every print in prints {
    if print.has_enough_grades(settings) {
      any one in result { one.number == print.number }
    }
  }

  claim every one in result { is_graded(one.number, one.standing, prints, settings) }

  sorted = prints.sorted_by(print => print.number)
  proof permutation_distinct(sorted, prints, print => print.number)
  sorted
    .filter(print => print.tally.total() >= settings.min_grades)
    .map(print => GradedPrint { number: print.number, standing: print.tally.standing() })
}

// Ranks the prints that have enough grades. A complete tie goes to the lower number.
fn rank_prints(entries: [JudgedEntry], settings: Settings) -> List<RankedPrint> {
  proved require has_distinct_numbers(entries)
  claim lists_graded_prints(result, prints_of(entries), settings)
  claim is_best_first(result)

  ranked = ranking.rank(graded_prints(entries.flat_map(entry => entry.prints), settings))
  List.filled_by(ranked.size, at => {
    RankedPrint { rank: at + 1, number: ranked[at].number, standing: ranked[at].standing }
  })
}

type Verdict = qualifies(rank: Int) | left_out(Reason)

// `ranks` has each ranked print's rank under its number.
fn verdict(
  entry: JudgedEntry,
  ranked: [RankedPrint],
  ranks: Map<Int, Int>,
  settings: Settings,
) -> Verdict {
  proved require is_best_first(ranked)
    and every print in entry.prints { print.is_listed_in(ranked, settings) }
  proved require every number: Int { ranks.get(number) == rank_in(ranked, number) }
  claim result.is_for(entry, ranked, settings)

  own_ranks = entry.prints.filter_map(print => ranks.get(print.number))
  if own_ranks.size < entry.prints.size { return :left_out(:too_few_grades) }
  rank = ranking.middle_rank(own_ranks)
  proof middle_print_decides(entry, ranked, rank, settings)
  if settings.pass_grade.is_above(ranked[rank - 1].standing.median) {
    return :left_out(:below_pass_grade)
  }

  :qualifies(rank)
}

// Returns a verdict for each entry.
fn judge(entries: [JudgedEntry], ranked: [RankedPrint], settings: Settings) -> List<Verdict> {
  proved require has_distinct_numbers(entries) and is_ranking_of(ranked, entries, settings)
  claim result.size == entries.size
  claim every at, entry in entries { result[at].is_for(entry, ranked, settings) }

  ranks = Map.of(ranked, print => (print.number, print.rank))
  prove every number: Int { ranks.get(number) == rank_in(ranked, number) }
  prove every print in prints_of(entries) { print.is_listed_in(ranked, settings) }
  entries.map(entry => verdict(entry, ranked, ranks, settings))
}

// The entries that qualify, in the order that they're considered.
fn queue_of(entries: [JudgedEntry], verdicts: [Verdict]) -> List<Candidate> {
  proved require verdicts.size == entries.size
  claim every one in result {
    one.entry < entries.size
      and one.maker == entries[one.entry].maker
      and verdicts[one.entry] == :qualifies(one.rank)
  }

  claim every at, verdict in verdicts {
    result.count(one => one.entry == at) == Int(verdict is :qualifies(_))
  }

  claim is_in_turn(result)

  var candidates = List<Candidate>()
  for at, entry in entries {
    invariant every other in 0..entries.size {
      candidates.count(one => one.entry == other)
        == Int(other < at and verdicts[other] is :qualifies(_))
    }

    if verdicts[at] is :qualifies(rank) {
      candidates.push(Candidate { entry: at, maker: entry.maker, rank })
    }
  }

  ranking.in_turn(candidates)
}

fn is_numbered_once(entries: [JudgedEntry]) -> Bool {
  claim result == has_distinct_numbers(entries)

  prints = entries.flat_map(entry => entry.prints)
  Map.of(prints, print => (print.number, ())).size == prints.size
}

// All that the grades decide, before any wall is looked at. `verdicts` has one for each entry.
data Judging { ranked: List<RankedPrint>, verdicts: List<Verdict>, queued: List<JudgedEntry> }

fn judge_show(settings: Settings, entries: [JudgedEntry]) -> Judging {
  proved require has_distinct_numbers(entries)

  ranked = rank_prints(entries, settings)
  verdicts = judge(entries, ranked, settings)
  queue = queue_of(entries, verdicts)
  Judging { ranked, verdicts, queued: queue.map(one => entries[one.entry]) }
}

// The entries that qualify, in the order in which `make` considers them.
pub fn closing_order(settings: Settings, entries: [JudgedEntry]) -> List<JudgedEntry> {
  require is_numbered_once(entries)
  claim result.all_distinct(entry => entry.numbers())

  proof entries_are_distinct(entries)
  judge_show(settings, entries).queued
}

fn JudgedEntry.signed(self, positions: [Position]) -> HungEntry {
  proved require hanging.has_sizes_of(positions, @frames)
  claim result.is_signed(self) and result.positions() == positions

  prints = List.filled_by(@prints.size, at => HungPrint {
    number: @prints[at].number,
    position: positions[at],
  })

  HungEntry { maker: @maker, title: @title, prints }
}

fn signed_wall(wall: Wall, hung: [Hung], queued: [JudgedEntry], gap: Gap) -> WallPlan {
  proved require hanging.is_sound(hung, wall, gap, frames_of(queued))
  claim result.wall == wall and result.shows(hung, queued)
  claim result.keeps_gap(gap)

  WallPlan { wall, entries: hung.map(one => queued[one.entry].signed(one.positions)) }
}

// Hangs the queue, and puts each entry's numbers, title and maker on its positions.
fn fill_walls(settings: Settings, queued: [JudgedEntry]) -> List<WallPlan> {
  proved require queued.all_distinct(entry => entry.numbers())
  claim every entry in queued { times_on_walls(result, entry.numbers()) <= 1 }
  claim every j, later in queued {
    every i in 0..j {
      if times_on_walls(result, later.numbers()) > 0
          and hanging.is_no_larger(queued[i].frames, later.frames, settings.gap_mm) {
        times_on_walls(result, queued[i].numbers()) > 0
      }
    }
  }

  claim result.map(one => one.wall) == settings.walls
  claim every at, wall in result {
    wall.shows(
      hanging.hang(settings.walls, settings.gap_mm, queued.map(entry => entry.frames))[at],
      queued,
    )
  }

  claim every wall in result { wall.keeps_gap(settings.gap_mm) }

  claim every wall in result {
    every one in wall.entries {
      any entry in queued { one.is_signed(entry) }
    }
  }

  hung = hanging.hang(settings.walls, settings.gap_mm, queued.map(entry => entry.frames))
  walls = List.filled_by(hung.size, at => {
    signed_wall(settings.walls[at], hung[at], queued, settings.gap_mm)
  })

  prove every at, entry in queued {
    times_on_walls(walls, entry.numbers()) == hanging.times_hung(hung, at)
  } by {
    shown_as_often(walls, hung, queued, at)
  }

  walls
}

// The entries that aren't on these walls. One that qualified is there for lack of room.
fn left_out_of(entries: [JudgedEntry], verdicts: [Verdict], walls: [WallPlan]) -> List<LeftOut> {
  proved require verdicts.size == entries.size and entries.all_distinct(entry => entry.numbers())
  claim every entry in entries {
    times_left_out(result, entry.numbers()) == Int(times_on_walls(walls, entry.numbers()) == 0)
  }

  claim every one in result {
    any at, entry in entries {
      one.numbers == entry.numbers()
        and one.reason == (if verdicts[at] is :left_out(reason) { reason } else { :no_room })
    }
  }

  claim is_by_first_number(result)

  hung =
    Set.of(walls.flat_map(wall => wall.entries).map(one => one.prints.map(print => print.number)))
  prove every entry in entries {
    hung.has(entry.numbers()) == (times_on_walls(walls, entry.numbers()) > 0)
  }

  var left_out = List<LeftOut>()
  for at, entry in entries {
    invariant every i, other in entries {
      times_left_out(left_out, other.numbers()) == Int(i < at and not hung.has(other.numbers()))
    }

    numbers = entry.prints.map(print => print.number)
    if hung.has(numbers) { continue }
    reason: Reason = if verdicts[at] is :left_out(fault) { fault } else { :no_room }
    left_out.push(LeftOut { numbers, reason })
  }

  // Any other order would hint at who entered what.
  left_out.sort_by(entry => entry.numbers[0])
  left_out
}

pub fn make(settings: Settings, entries: [JudgedEntry]) -> Plan {
  require is_numbered_once(entries)
  claim is_ranking_of(result.ranking, entries, settings)

  // The walls are what `hang` makes of the entries that qualify, taken in turn.
  claim any queue: List<Candidate> {
    is_queue_of(queue, entries, result.ranking, settings)
      and result.walls == fill_walls(settings, queue.map(one => entries[one.entry]))
  }

  claim result.walls.map(one => one.wall) == settings.walls
  claim every wall in result.walls { wall.keeps_gap(settings.gap_mm) }

  // Whatever hangs is a whole entry that qualifies, under its own maker's name.
  claim every wall in result.walls {
    every one in wall.entries {
      any entry in entries { entry.fault(settings) is none and one.is_signed(entry) }
    }
  }

  // Each entry either hangs or is left out, once, and for the right reason.
  claim every entry in entries {
    times_on_walls(result.walls, entry.numbers()) + times_left_out(result.left_out, entry.numbers())
      == 1
  }

  claim every one in result.left_out {
    any entry in entries {
      one.numbers == entry.numbers() and one.reason == (entry.fault(settings) else :no_room)
    }
  }

  claim is_by_first_number(result.left_out)

  Judging { ranked, verdicts, queued } = judge_show(settings, entries)
  proof entries_are_distinct(entries)

  walls = fill_walls(settings, queued)
  Plan { left_out: left_out_of(entries, verdicts, walls), walls, ranking: ranked }
}
