import random
import ./grades { Grade }
import ./sizes { Frame, Length }

// One wall with room for `slots` frames in a row.
fn settings_for(slots: Int) -> Settings {
  walls: setup.Walls = [Wall { name: "North", width_mm: 450 * slots - 50, height_mm: 500 }]
  Settings { title: "Spring", walls, min_grades: 2 }
}

fn print_with(number: Int, given: [Grade]) -> JudgedPrint {
  var counts: [Size; 6] = [0; 6]
  for grade in given { counts[Int(grade)] += 1 }
  JudgedPrint { number, tally: Tally { counts } }
}

fn agreed(number: Int, grade: Grade) -> JudgedPrint { print_with(number, [grade, grade]) }

fn entry_by(maker: Str, prints: [JudgedPrint]) -> JudgedEntry {
  frames = List.filled(prints.size, Frame { width_mm: 400, height_mm: 500 })
  JudgedEntry { maker, title: "By {maker}", frames, prints }
}

fn hung_numbers(plan: Plan) -> List<Int> {
  plan.walls
    .flat_map(wall => wall.entries)
    .flat_map(entry => entry.prints.map(print => print.number))
}

test "a member's second entry waits for everyone's best" {
  entries = [
    entry_by("ann", [agreed(1, :excellent)]),
    entry_by("ann", [agreed(2, :outstanding)]),
    entry_by("bo", [agreed(3, :fair)]),
  ]

  plan = make(settings_for(2), entries)
  expect plan.ranking.map(print => print.number) == [2, 1, 3]
  expect plan.walls[0].entries.map(entry => entry.maker) == ["ann", "bo"]
  expect plan.left_out == [LeftOut { numbers: [1], reason: :no_room }]
}

test "an entry that doesn't qualify isn't its maker's best" {
  entries = [
    entry_by("ann", [agreed(4, :outstanding), print_with(5, [:outstanding])]),
    entry_by("ann", [agreed(3, :fair)]),
    entry_by("bo", [agreed(6, :excellent)]),
    entry_by("bo", [agreed(7, :excellent)]),
    entry_by("cy", [agreed(2, :outstanding), agreed(1, :poor)]),
  ]

  plan = make(settings_for(2), entries)
  expect hung_numbers(plan) == [6, 3]
  expect plan.left_out == [
    LeftOut { numbers: [2, 1], reason: :below_pass_grade },
    LeftOut { numbers: [4, 5], reason: :too_few_grades },
    LeftOut { numbers: [7], reason: :no_room },
  ]
}

test "a complete tie goes to the lower number" {
  entries = [entry_by("ann", [agreed(2, :good)]), entry_by("bo", [agreed(1, :good)])]
  expect hung_numbers(make(settings_for(1), entries)) == [1]
}

// ## Frames of different sizes

fn frame(width_mm: Length, height_mm: Length) -> Frame { Frame { width_mm, height_mm } }

// Makes the plan for a show where each print has one grade. Returns the titles of the entries that
// hang, having checked that they're whole and that all the others found no room.
fn hung_titles(rooms: [(Length, Length)], entered: [(Str, Grade, List<Frame>)]) -> List<Text> {
  walls: setup.Walls =
    rooms.map(((width_mm, height_mm)) => Wall { name: "Wall", width_mm, height_mm })
  entries = List.filled_by(entered.size, at => {
    (maker, grade, frames) = entered[at]
    prints = List.filled_by(frames.size, i => print_with(10 * at + i + 1, [grade]))
    JudgedEntry { maker, title: "{maker} {grade}", frames, prints }
  })

  plan = make(Settings { title: "Spring", walls, min_grades: 1 }, entries)
  no_room = plan.left_out.filter(entry => entry.reason == :no_room)
  expect (hung_numbers(plan) + no_room.flat_map(entry => entry.numbers)).sorted()
    == entries.flat_map(entry => entry.prints.map(print => print.number))

  plan.walls.flat_map(wall => wall.entries.map(entry => entry.title)).sorted()
}

test "a member's only print or series gets the place that another's larger second entry would take" {
  cats: List<Frame> = each([frame(500, 400)], [frame(225, 400), frame(225, 400)])
  expect hung_titles(
    [(1100, 1000), (900, 700)],
    [
      ("ann", :outstanding, [frame(800, 600)]),
      ("ann", :good, [frame(600, 800)]),
      ("bob", :excellent, [frame(400, 500)]),
      ("cat", :very_good, cats),
    ],
  ) == ["ann outstanding", "bob excellent", "cat very_good"]
}

test "an entry gets the place that a taller one, lower in the same round, would take" {
  expect hung_titles(
    [(1300, 1000), (1000, 600)],
    [
      ("ann", :outstanding, [frame(800, 600)]),
      ("bob", :excellent, [frame(600, 400)]),
      ("cat", :very_good, [frame(600, 400)]),
      ("dan", :good, [frame(600, 800)]),
    ],
  ) == ["ann outstanding", "bob excellent", "cat very_good"]
}

test "two entries get the room that one larger, later entry would take" {
  expect hung_titles(
    [(1200, 1200), (1000, 800)],
    [
      ("ann", :outstanding, [frame(1000, 700)]),
      ("ann", :fair, [frame(700, 1000)]),
      ("bob", :excellent, [frame(400, 600)]),
      ("cat", :very_good, [frame(700, 500)]),
      ("dan", :good, [frame(700, 500)]),
    ],
  ) == ["ann outstanding", "bob excellent", "cat very_good", "dan good"]
}

test "a later entry that's narrower fills a space that an earlier one can't use" {
  expect hung_titles(
    [(1000, 500)],
    [
      ("ann", :outstanding, [frame(600, 500)]),
      ("ann", :very_good, [frame(350, 500)]),
      ("bob", :excellent, [frame(400, 500)]),
    ],
  ) == ["ann outstanding", "ann very_good"]
}

test "a later entry that's lower fills a space that an earlier one can't use" {
  expect hung_titles(
    [(1000, 900)],
    [
      ("ann", :outstanding, [frame(1000, 500)]),
      ("bob", :excellent, [frame(400, 500)]),
      ("cat", :very_good, [frame(900, 350)]),
    ],
  ) == ["ann outstanding", "cat very_good"]
}

// ## A plain version, for frames of one size on one wall

// Sorts from best to worst. It works on the grades themselves, with shares in sixtieths.
fn plain_key(print: JudgedPrint) -> (Int, Int, Int, Int) {
  given = [0, 1, 2, 3, 4, 5].flat_map(grade => List.filled(print.tally.counts[grade], grade))
  median = given[(given.size - 1) / 2]
  above = 60 * given.count(grade => grade > median) / given.size
  below = 60 * given.count(grade => grade < median) / given.size
  if above > below {
    (-median, -above, below, print.number)
  } else {
    (-median, below, -above, print.number)
  }
}

fn plain_entry_key(entry: JudgedEntry) -> (Int, Int, Int, Int) {
  entry.prints.map(plain_key).sorted()[entry.prints.size / 2]
}

fn plain_selection(entries: [JudgedEntry], slots: Int) -> List<Int> {
  var waiting = entries.filter(entry => {
    entry.prints.all(print => print.tally.counts.sum() >= 2) and -plain_entry_key(entry).0 >= 1
  })

  waiting.sort_by(plain_entry_key)
  var hung = List<Int>()
  while not waiting.is_empty() {
    var has_had_turn = Set<Text>()
    for entry in replace(edit waiting, []) {
      if has_had_turn.has(entry.maker) {
        waiting.push(entry)
        continue
      }

      has_had_turn.add(entry.maker)
      if hung.size + entry.prints.size <= slots { hung += entry.prints.map(print => print.number) }
    }
  }

  hung
}

type Slots = Int where 1 <= it <= 8

test "the plan matches the plain version, and accounts for every print once" (
  seed: Int,
  slots: Slots,
) {
  var rng = random.new(seed), entries = List<JudgedEntry>()
  var numbers = List.filled_by(30, at => at + 1)
  rng.shuffle(edit numbers)
  var entered = List<Int>()
  for _ in 0..rng.below(11) {
    prints = List.filled_by(1 + rng.below(3), _ => {
      entered.push(numbers[entered.size])
      print_with(
        numbers[entered.size - 1],
        List.filled_by(1 + rng.below(6), _ => Grade.all[rng.below(6)]),
      )
    })

    entries.push(entry_by("member {rng.below(3)}", prints))
  }

  plan = make(settings_for(slots), entries)
  expect hung_numbers(plan) == plain_selection(entries, slots)
  expect (hung_numbers(plan) + plan.left_out.flat_map(entry => entry.numbers)).sorted()
    == entered.sorted()
}
