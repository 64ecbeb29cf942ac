import random
import ./grades { Grade }
import ./plain { print_with }
import ./samples { settings_with }
import ./sizes { Frame, Length }

// One wall with room for `slots` frames in a row.
fn settings_for(slots: Int) -> Settings {
  settings_with(width_mm: 450 * slots - 50, height_mm: 500, min_grades: 2)
}

fn agreed(number: Int, grade: Grade) -> JudgedPrint { print_with(number, [grade, grade]) }

fn entry_by(maker: Str, prints: [JudgedPrint]) -> JudgedEntry {
  frames = List.filled(prints.size, Frame { width_mm: 400, height_mm: 500 })
  JudgedEntry { maker, title: "By {maker}", frames, prints }
}

fn hung_numbers(plan: Plan) -> List<Int> {
  plan.walls
    .flat_map(wall => wall.entries)
    .flat_map(entry => entry.prints.map(print => print.number))
}

test "a member's second entry waits for everyone's best" {
  entries = [
    entry_by("ann", [agreed(1, :excellent)]),
    entry_by("ann", [agreed(2, :outstanding)]),
    entry_by("bo", [agreed(3, :fair)]),
  ]

  plan = make(settings_for(2), entries)
  expect plan.ranking.map(print => print.number) == [2, 1, 3]
  expect plan.walls[0].entries.map(entry => entry.maker) == ["ann", "bo"]
  expect plan.left_out == [LeftOut { numbers: [1], reason: :no_room }]
}

test "an entry that doesn't qualify isn't its maker's best" {
  entries = [
    entry_by("ann", [agreed(4, :outstanding), print_with(5, [:outstanding])]),
    entry_by("ann", [agreed(3, :fair)]),
    entry_by("bo", [agreed(6, :excellent)]),
    entry_by("bo", [agreed(7, :excellent)]),
    entry_by("cy", [agreed(2, :outstanding), agreed(1, :poor)]),
  ]

  plan = make(settings_for(2), entries)
  expect hung_numbers(plan) == [6, 3]
  expect plan.left_out == [
    LeftOut { numbers: [2, 1], reason: :below_pass_grade },
    LeftOut { numbers: [4, 5], reason: :too_few_grades },
    LeftOut { numbers: [7], reason: :no_room },
  ]
}

test "a complete tie goes to the lower number" {
  entries = [entry_by("ann", [agreed(2, :good)]), entry_by("bo", [agreed(1, :good)])]
  expect hung_numbers(make(settings_for(1), entries)) == [1]
}

// ## Frames of different sizes

fn frame(width_mm: Length, height_mm: Length) -> Frame { Frame { width_mm, height_mm } }

// Makes the plan for a show where each print has one grade. Returns the titles of the entries that
// hang, having checked that they're whole and that all the others found no room.
fn hung_titles(rooms: [(Length, Length)], entered: [(Str, Grade, List<Frame>)]) -> List<Text> {
  walls: setup.Walls =
    rooms.map(((width_mm, height_mm)) => Wall { name: "Wall", width_mm, height_mm })
  entries = List.filled_by(entered.size, at => {
    (maker, grade, frames) = entered[at]
    prints = List.filled_by(frames.size, i => print_with(10 * at + i + 1, [grade]))
    JudgedEntry { maker, title: "{maker} {grade}", frames, prints }
  })

  settings = Settings { title: "Spring", walls, min_grades: 1 }
  plan = make(settings, entries)
  expect plan == plain.make(settings, entries)
  no_room = plan.left_out.filter(entry => entry.reason == :no_room)
  expect (hung_numbers(plan) + no_room.flat_map(entry => entry.numbers)).sorted()
    == entries.flat_map(entry => entry.prints.map(print => print.number))

  plan.walls.flat_map(wall => wall.entries.map(entry => entry.title)).sorted()
}

test "a member's only print or series gets the place that another's larger second entry would take" {
  cats: List<Frame> = each([frame(500, 400)], [frame(225, 400), frame(225, 400)])
  expect hung_titles(
    [(1100, 1000), (900, 700)],
    [
      ("ann", :outstanding, [frame(800, 600)]),
      ("ann", :good, [frame(600, 800)]),
      ("bob", :excellent, [frame(400, 500)]),
      ("cat", :very_good, cats),
    ],
  ) == ["ann outstanding", "bob excellent", "cat very_good"]
}

test "an entry gets the place that a taller one, lower in the same round, would take" {
  expect hung_titles(
    [(1300, 1000), (1000, 600)],
    [
      ("ann", :outstanding, [frame(800, 600)]),
      ("bob", :excellent, [frame(600, 400)]),
      ("cat", :very_good, [frame(600, 400)]),
      ("dan", :good, [frame(600, 800)]),
    ],
  ) == ["ann outstanding", "bob excellent", "cat very_good"]
}

test "two entries get the room that one larger, later entry would take" {
  expect hung_titles(
    [(1200, 1200), (1000, 800)],
    [
      ("ann", :outstanding, [frame(1000, 700)]),
      ("ann", :fair, [frame(700, 1000)]),
      ("bob", :excellent, [frame(400, 600)]),
      ("cat", :very_good, [frame(700, 500)]),
      ("dan", :good, [frame(700, 500)]),
    ],
  ) == ["ann outstanding", "bob excellent", "cat very_good", "dan good"]
}

test "a later entry that's narrower fills a space that an earlier one can't use" {
  expect hung_titles(
    [(1000, 500)],
    [
      ("ann", :outstanding, [frame(600, 500)]),
      ("ann", :very_good, [frame(350, 500)]),
      ("bob", :excellent, [frame(400, 500)]),
    ],
  ) == ["ann outstanding", "ann very_good"]
}

test "a later entry that's lower fills a space that an earlier one can't use" {
  expect hung_titles(
    [(1000, 900)],
    [
      ("ann", :outstanding, [frame(1000, 500)]),
      ("bob", :excellent, [frame(400, 500)]),
      ("cat", :very_good, [frame(900, 350)]),
    ],
  ) == ["ann outstanding", "cat very_good"]
}

// ## Against the plain version

// With frames of one size on one wall, there's only one right answer, however the search works.
fn plain_selection(entries: [JudgedEntry], slots: Int) -> List<Int> {
  var hung = List<Int>()
  for entry in plain.queue_of(entries, settings_for(slots)) {
    if hung.size + entry.prints.size <= slots { hung += entry.prints.map(print => print.number) }
  }

  hung
}

type Slots = Int where 1 <= it <= 8

test "the plan matches the plain version, and accounts for every print once" (
  seed: Int,
  slots: Slots,
) {
  var rng = random.new(seed), entries = List<JudgedEntry>()
  var numbers = List.filled_by(30, at => at + 1)
  rng.shuffle(edit numbers)
  var entered = List<Int>()
  for _ in 0..rng.below(11) {
    prints = List.filled_by(1 + rng.below(3), _ => {
      entered.push(numbers[entered.size])
      print_with(
        numbers[entered.size - 1],
        List.filled_by(1 + rng.below(6), _ => Grade.all[rng.below(6)]),
      )
    })

    entries.push(entry_by("member {rng.below(3)}", prints))
  }

  plan = make(settings_for(slots), entries)
  expect hung_numbers(plan) == plain_selection(entries, slots)
  expect (hung_numbers(plan) + plan.left_out.flat_map(entry => entry.numbers)).sorted()
    == entered.sorted()
}

// 30 entries of five members, on up to four walls. Sizes are in steps of `step` mm. A coarse step
// gives many ties and exact fits, and a fine one gives odd margins.
fn mixed_show(seed: Int, step: Int) -> (Settings, List<JudgedEntry>) {
  var rng = random.new(seed)
  walls: setup.Walls = List.filled_by(1 + rng.below(4), at => Wall {
    name: "Wall {at}",
    width_mm: 900 + step * rng.below(1500 / step),
    height_mm: 600 + step * rng.below(1000 / step),
  })

  settings = Settings {
    title: "Spring",
    walls,
    gap_mm: 50 * rng.below(3),
    min_grades: 1 + rng.below(2),
    pass_grade: Grade.all[rng.below(3)],
  }

  var numbers = List.filled_by(120, at => at + 1)
  rng.shuffle(edit numbers)
  entries = List.filled_by(30, at => {
    frames = List.filled_by(if rng.below(4) == 0 { 2 + rng.below(3) } else { 1 }, _ => {
      frame(200 + step * rng.below(800 / step), 200 + step * rng.below(800 / step))
    })

    prints = List.filled_by(frames.size, i => {
      print_with(
        numbers[4 * at + i],
        List.filled_by(1 + rng.below(6), _ => Grade.all[rng.below(6)]),
      )
    })

    JudgedEntry { maker: "member {rng.below(5)}", title: "Entry {at}", frames, prints }
  })

  (settings, entries)
}

test "with mixed frames on several walls, the whole plan matches the plain version" {
  // It takes about this many shows to reach the rare ways of giving a place to an earlier entry.
  (settings, entries) = mixed_show(each(0..1000), each(1, 100))
  expect make(settings, entries) == plain.make(settings, entries)
}

test "two prints can't share a number" {
  expect not is_numbered_once([
    entry_by("ann", [agreed(1, :good)]),
    entry_by("bo", [agreed(1, :fair)]),
  ])
}

// ## Withdrawals

fn hung_entries(plan: Plan) -> List<HungEntry> { plan.walls.flat_map(wall => wall.entries) }

// Withdraws 15 entries after closing, mostly ones that hang. `check` is given the entry's numbers,
// and the plan before and after.
fn withdraw_some(
  settings: Settings,
  entries: [JudgedEntry],
  seed: Int,
  check: fn([Int], Plan, Plan),
) -> Plan {
  var rng = random.new(seed), plan = make(settings, entries)
  queued = closing_order(settings, entries)
  for _ in 0..15 {
    hung = hung_entries(plan).map(entry => entry.prints.map(print => print.number))
    others = plan.left_out.filter(one => one.reason != :withdrawn).map(one => one.numbers)
    choices = if rng.below(4) == 0 or hung.is_empty() { hung + others } else { hung }
    numbers = choices[rng.below(choices.size)]
    before = copy plan
    plan.withdraw(numbers, queued, settings.gap_mm)
    check(numbers, before, plan)
  }

  plan
}

test "after any withdrawals, the plan matches the plain version" {
  seed = each(0..200)
  (settings, entries) = mixed_show(seed, each(1, 100))
  plan = withdraw_some(settings, entries, seed, (_, _, _) => {})
  late = plan.changes.map(change => change.withdrawn)
  expect late.size == 15 and plan == plain.make_without(settings, entries, [], late)
}

fn check_gaps(on_wall: WallPlan, gap: Int) {
  frames = on_wall.entries.flat_map(entry => entry.prints.map(print => print.position))
  for at, a in frames {
    expect 0 <= a.left_mm <= on_wall.wall.width_mm - a.width_mm
    expect 0 <= a.top_mm <= on_wall.wall.height_mm - a.height_mm
    for b in frames[..at] {
      across = max(a.left_mm - b.left_mm - b.width_mm, b.left_mm - a.left_mm - a.width_mm)
      down = max(a.top_mm - b.top_mm - b.height_mm, b.top_mm - a.top_mm - a.height_mm)
      expect across >= gap or down >= gap
    }
  }
}

fn size_of(entry: JudgedEntry, gap: Int) -> (Int, Int) {
  heights = entry.frames.map(it => Int(it.height_mm)).sorted()
  (entry.frames.sum(it => it.width_mm + gap) - gap, heights[heights.size - 1])
}

// This doesn't go by the rules of calling up, so it would notice a fault in them.
test "no withdrawal moves a frame, crowds a wall, splits a series or passes over a reserve" (
  seed: Int,
) {
  (settings, entries) = mixed_show(seed, each(1, 100))
  (queue, gap) = (plain.queue_of(entries, settings), settings.gap_mm)
  _ = withdraw_some(settings, entries, seed, (numbers, before, after) => {
    for at, on_wall in before.walls {
      for entry in on_wall.entries {
        expect after.walls[at].entries.has(entry) == (entry.prints[0].number != numbers[0])
      }

      check_gaps(after.walls[at], gap)
    }

    hung = hung_entries(after).map(entry => entry.prints.map(print => print.number))
    expect after.changes.all(change => not hung.has(change.withdrawn))
    expect (hung + after.left_out.map(one => one.numbers)).sorted()
      == entries.map(plain.numbers_of).sorted()
    for at, reserve in queue {
      if not after.left_out.has(LeftOut { numbers: plain.numbers_of(reserve), reason: :no_room }) {
        continue
      }

      (width, height) = size_of(reserve, gap)
      for later in queue[at + 1..].filter(entry => hung.has(plain.numbers_of(entry))) {
        expect size_of(later, gap).0 < width or size_of(later, gap).1 < height
      }
    }
  })
}

// ## Secrecy

test "the plan doesn't tell in what order the entries came" (seed: Int) {
  (settings, entries) = mixed_show(seed, 100)
  var shuffled = copy entries, rng = random.new(seed)
  rng.shuffle(edit shuffled)
  expect make(settings, shuffled) == make(settings, entries)
}

// The maker of an entry that qualifies decides its round, so only its title can be changed here.
test "the plan doesn't tell what's left out by its title, or who made work that didn't qualify" (
  seed: Int,
) {
  (settings, entries) = mixed_show(seed, 100)
  plan = make(settings, entries)
  disguised = entries.map(entry => {
    match plan.left_out.first_where(one => one.numbers[0] == entry.prints[0].number)?.reason {
      none => entry
      some(:no_room) => JudgedEntry { ..entry, title: "Other" }
      some(_) => JudgedEntry { ..entry, title: "Other", maker: "member 0" }
    }
  })

  expect make(settings, disguised) == plan
}
