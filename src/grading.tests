import random
import tasks
import server/scenarios { TestClient }
import ./samples { frames, settings_with }
import ./scenes {
  Work, draw_numbers, grade, grade_all, member, new_show, numbers_of, open_show, organizer,
  put_settings, with_server,
}

with scenarios

fn triptych_by(maker: TestClient) -> Work { Work(maker, sizes: frames(count: 3)) }

test "a member can go on until they've graded every print but their own" {
  with_server(() => {
    olga = organizer()
    (ann, bo) = (member(olga, "ann"), member(olga, "bo"))
    show = open_show(olga, [ann, bo, olga].map(triptych_by), settings_with(selection_size: 4))
    for size in [4, 6, 6] {
      numbers = draw_numbers(ann, show)
      expect numbers.size == size
      grade_all(ann, show, numbers, :good)
    }

    expect draw_numbers(ann, show) == (numbers_of(bo, show) + numbers_of(olga, show)).sorted()
    for own in numbers_of(ann, show) { expect grade(ann, show, own, :outstanding).status() == 404 }
  })
}

test "a member can't choose which prints they grade" {
  with_server(() => {
    olga = organizer()
    ann = member(olga, "ann")
    show = open_show(olga, [triptych_by(olga)], settings_with(selection_size: 2))
    numbers = draw_numbers(ann, show)
    expect grade(ann, show, numbers[0], :good).status() == 204
    expect draw_numbers(ann, show) == numbers
    for number in -1..5 {
      if not numbers.has(number) { expect grade(ann, show, number, :good).status() == 404 }
    }
  })
}

test "a grade is a word, which its giver can read back and change" {
  with_server(() => {
    olga = organizer()
    ann = member(olga, "ann")
    expect ann.post("{new_show(olga)}/selection", "").text_at("error") == "wrong_phase"
    show = open_show(olga, [triptych_by(olga)], settings_with(selection_size: 1))
    number = draw_numbers(ann, show)[0]
    expect ann.get("{show}/selection").json_at("prints")
      == "[\{\"number\":{number},\"grade\":null}]"
    for word in [Grade.poor, Grade.very_good] {
      _ = grade(ann, show, number, word)
      expect ann.get("{show}/selection").text_at("prints.0.grade") == word.name
    }

    expect ann.put("{show}/selection/{number}", `{"grade":"superb"}`).status() == 400
    expect olga.get("{show}/selection").int_at("prints.size") == 0
  })
}

test "members who draw at the same time cover the prints evenly" {
  with_server(() => {
    olga = organizer()
    graders = ["ann", "bo", "cy"].map(name => member(olga, name))
    show = open_show(olga, List.filled(2, triptych_by(olga)), settings_with(selection_size: 2))

    // Ann asks twice, and still gets one selection.
    drawn = simulate(only: [], () => tasks.map_index(4, at => draw_numbers(graders[at % 3], show)))
    expect drawn[0] == drawn[3]
    expect (drawn[0] + drawn[1] + drawn[2]).sorted() == [1, 2, 3, 4, 5, 6]
  })
}

test "a print that someone drew and never graded goes out again first" {
  with_server(() => {
    olga = organizer()
    (ann, bo, cy) = (member(olga, "ann"), member(olga, "bo"), member(olga, "cy"))
    show = open_show(olga, List.filled(2, triptych_by(olga)), settings_with(selection_size: 3))
    abandoned = draw_numbers(ann, show)
    grade_all(bo, show, draw_numbers(bo, show), :fair)
    expect draw_numbers(cy, show) == abandoned
  })
}

// Of the 220 ways to choose 3 prints from 12, five shows would hardly all get the same by lot.
test "where prints need grades equally, a selection goes by lot" {
  with_server(() => {
    olga = organizer()
    ann = member(olga, "ann")
    (entered, settings) = (List.filled(4, triptych_by(olga)), settings_with(selection_size: 3))
    drawn = List.filled_by(5, _ => draw_numbers(ann, open_show(olga, entered, settings)))
    expect Set.of(drawn).size > 1
  })
}

// Ann's are the only three prints that haven't been dealt.
test "the organizer can't shrink a selection to draw just the first grader's prints" {
  with_server(() => {
    olga = organizer()
    makers = ["ann", "bo", "cy", "di", "ed"].map(name => member(olga, name))
    show = open_show(olga, makers.map(triptych_by), settings_with(selection_size: 12))
    expect draw_numbers(makers[0], show).size == 12
    _ = put_settings(olga, show, settings_with(selection_size: 3))
    expect draw_numbers(olga, show).size == 12
  })
}

// ## Prints that are held, but not yet graded

test "if six members grade early and 24 then draw together, every print gets 3 to 5 grades" {
  with_server(() => {
    olga = organizer()
    club = List.filled_by(30, at => member(olga, "member{at}"))
    show = open_show(olga, club.flat_map(maker => List.filled(3, Work(maker))))
    for early in club[..6] { grade_all(early, show, draw_numbers(early, show), :good) }
    drawn = club[6..].map(late => draw_numbers(late, show))
    for at, late in club[6..] { grade_all(late, show, drawn[at], :good) }

    expect olga.get("{show}/progress").body == `{"prints":90,"short_of_grades":0}`
    closed = olga.post("{show}/close", "")
    expect closed.int_at("ranking.size") == 90
    for at in 0..90 {
      expect 3 <= closed.int_at("ranking.{at}.standing.total") <= 5
    }
  })
}

test "of the prints that need grades, the least dealt goes first, and then the least graded" {
  with_server(() => {
    olga = organizer()
    (ann, bob) = (member(olga, "ann"), member(olga, "bob"))
    show = open_show(olga, [Work(ann), Work(ann)], settings_with(selection_size: 1, min_grades: 2))
    a = draw_numbers(bob, show)
    b = numbers_of(ann, show).filter(number => not a.has(number))
    grade_all(bob, show, a, :good)
    expect ["cat", "dan", "eve"].map(name => draw_numbers(member(olga, name), show)) == [b, b, a]
  })
}

test "an abandoned print goes before one that has enough grades, however often it was dealt" {
  with_server(() => {
    olga = organizer()
    (ann, bob, cat) = (member(olga, "ann"), member(olga, "bob"), member(olga, "cat"))
    show = open_show(olga, [Work(ann), Work(ann)], settings_with(selection_size: 1, min_grades: 1))
    (a, b) = (draw_numbers(bob, show), draw_numbers(cat, show))
    expect a != b
    grade_all(cat, show, b, :good)
    expect ["dan", "eve"].map(name => draw_numbers(member(olga, name), show)) == [a, a]
  })
}

// ## Any order of drawing and grading

// A print that was dealt, by the grader's index and its number.
data Card { grader: Int, number: Int, is_graded: Bool = false }

// The print with the lowest has the most need of a grader.
fn attention(cards: [Card], number: Int, min_grades: Int) -> (Int, Int, Int) {
  own = cards.filter(card => card.number == number)
  grades = own.count(card => card.is_graded)
  (if grades < min_grades { 0 } else { 1 }, own.size, grades)
}

test "each selection is as large as it can be, and has the prints that need grades most" (
  seed: Int,
) {
  with_server(() => {
    var rng = random.new(seed)
    olga = organizer()
    graders = List.filled_by(10, at => if at == 0 { olga } else { member(olga, "member{at}") })
    (size, min_grades) = (1 + rng.below(4), 1 + rng.below(3))
    settings = settings_with(selection_size: size, min_grades: min_grades)
    show = open_show(olga, graders[1..4].map(triptych_by), settings)
    var cards = List<Card>()
    for _ in 0..100 {
      grader = rng.below(graders.size)
      client = graders[grader]
      held = cards.filter(card => card.grader == grader).map(card => card.number).sorted()
      drawn = draw_numbers(client, show)
      if edit cards.first_where(card => card.grader == grader and not card.is_graded)
          is some(card) {
        expect drawn == held
        expect grade(client, show, card.number, Grade.all[rng.below(6)]).status() == 204
        card.is_graded = true
        continue
      }

      barred = held + numbers_of(client, show)
      allowed = List.filled_by(9, at => at + 1).filter(number => not barred.has(number))
      dealt = allowed.filter(number => drawn.has(number))
      expect drawn == (held + dealt).sorted()
      expect dealt.map(number => attention(cards, number, min_grades)).sorted()
        == allowed.map(number => attention(cards, number, min_grades)).sorted().first_items(size)
      cards += dealt.map(number => Card { grader, number })
    }
  })
}

// Each member draws once, and there are only just enough of them. After each draw, any of those who
// hold prints may grade them.
test "if the club gives enough grades in all, no print goes short, whenever each member grades" (
  seed: Int,
) {
  with_server(() => {
    var rng = random.new(seed)
    olga = organizer()
    (prints, min_grades) = (2 + rng.below(5), 1 + rng.below(3))
    size = 1 + rng.below(prints)
    settings = settings_with(selection_size: size, min_grades: min_grades)
    show = open_show(olga, List.filled(prints, Work(olga)), settings)
    var holding = List<(TestClient, List<Int>)>()
    for at in 0..(prints * min_grades).ceil_div(size) {
      client = member(olga, "member{at}")
      holding.push((client, draw_numbers(client, show)))
      while not holding.is_empty() and rng.below(3) == 0 {
        (grader, numbers) = holding.remove(rng.below(holding.size))
        grade_all(grader, show, numbers, :good)
      }
    }

    for (grader, numbers) in holding { grade_all(grader, show, numbers, :good) }
    expect olga.get("{show}/progress").int_at("short_of_grades") == 0
  })
}
