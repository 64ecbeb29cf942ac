import json
import random
import tasks
import server/scenarios { kill, start, TestClient }
import ./grades { Grade }
import ./plain
import ./plan { HungEntry, JudgedEntry, LeftOut, Plan }
import ./samples { frames, settings_with }
import ./scenes {
  Work, add_entry, draw_numbers, grade, list_at, member, minimal_settings_json, new_show,
  numbers_of, open_show, organizer, own_entries, preview, put_settings, with_server, withdraw,
}
import ./setup { Settings }
import ./sizes { Frame, Wall }
import ./state { OwnEntry }

with scenarios

test "a show runs from entries to a signed plan, which outlasts a crash" {
  with_server(() => {
    olga = organizer()
    (ann, bo, cy) = (member(olga, "ann"), member(olga, "bo"), member(olga, "cy"))
    entered = [
      Work(ann, "Tide", frames() + frames(width_mm: 300, height_mm: 400)),
      Work(ann, "Fog"),
      Work(bo, "Gate"),
      Work(cy, "Blur"),
    ]

    show = open_show(olga, entered, settings_with(min_grades: 3))
    [tide_left, tide_right, fog] = numbers_of(ann, show) else panic("Ann has three prints")
    (gate, blur) = (numbers_of(bo, show)[0], numbers_of(cy, show)[0])
    words = Map.of_pairs([
      (tide_left, Grade.outstanding),
      (tide_right, Grade.excellent),
      (fog, Grade.very_good),
      (gate, Grade.fair),
      (blur, Grade.poor),
    ])

    for grader in [ann, bo, cy, olga] {
      for number in draw_numbers(grader, show) {
        // A grade that's replaced doesn't count.
        _ = grade(grader, show, number, :good)
        _ = grade(grader, show, number, words.get(number) else panic("it has a word"))
      }
    }

    expect ann.get("{show}/plan").text_at("error") == "wrong_phase"
    expect ann.post("{show}/close", "").status() == 403
    closed = olga.post("{show}/close", "")
    expect closed.json_at("ranking.0.standing")
      == `{"median":"outstanding","above":0,"below":0,"total":3}`

    hung = list_at<HungEntry>(closed, "walls.0.entries")
    expect hung.map(entry => "{entry.maker}: {entry.title}") == ["ann: Tide", "bo: Gate"]
    expect hung.flat_map(entry => entry.prints).map(print => {
      (print.number, print.position.left_mm, print.position.top_mm, print.position.width_mm)
    }) == [(tide_left, 33, 50, 400), (tide_right, 483, 100, 300), (gate, 866, 50, 400)]

    left_out = list_at<LeftOut>(closed, "left_out")
    expect left_out.has(LeftOut { numbers: [fog], reason: :no_room })
    expect left_out.has(LeftOut { numbers: [blur], reason: :below_pass_grade })
    for unsigned in [`"cy"`, "Blur", "Fog"] { expect not closed.body.contains(unsigned) }

    kill()
    start([])
    expect cy.get("{show}/plan").body == closed.body
  })
}

// Returns a show whose only print is Olga's, and has been dealt to Ann.
fn one_print_show(olga: TestClient, ann: TestClient) -> Text {
  show = open_show(olga, [Work(olga)], settings_with(min_grades: 1))
  expect draw_numbers(ann, show) == [1]
  show
}

test "closing waits for enough grades, unless it's forced" {
  with_server(() => {
    olga = organizer()
    ann = member(olga, "ann")
    show = one_print_show(olga, ann)
    expect ann.get("{show}/progress").body == `{"prints":1,"short_of_grades":1}`
    expect olga.post("{show}/close", "").text_at("error") == "too_few_grades"
    expect olga.post("{show}/close?force=true", "").text_at("left_out.0.reason") == "too_few_grades"
  })
}

test "a show closes once, and then nothing changes" {
  with_server(() => {
    olga = organizer()
    ann = member(olga, "ann")
    expect olga.post("{new_show(olga)}/close", "").text_at("error") == "wrong_phase"
    show = one_print_show(olga, ann)
    _ = grade(ann, show, 1, :good)
    expect ann.get("{show}/progress").int_at("short_of_grades") == 0
    expect olga.post("{show}/close", "").status() == 200

    refused = [
      grade(ann, show, 1, :poor),
      ann.post("{show}/selection", ""),
      olga.put(show, minimal_settings_json),
      olga.post("{show}/open-grading", ""),
      olga.post("{show}/close", ""),
    ]

    expect refused.all(reply => reply.text_at("error") == "wrong_phase")
  })
}

test "a grade that races the closing is either counted or refused" {
  with_server(() => {
    olga = organizer()
    ann = member(olga, "ann")
    show = one_print_show(olga, ann)
    statuses = simulate(only: [], () => tasks.map_index(2, at => {
      if at == 0 {
        grade(ann, show, 1, :good).status()
      } else {
        olga.post("{show}/close?force=true", "").status()
      }
    }))

    expect (statuses, ann.get("{show}/plan").int_at("ranking.size")) is ([204, 200], 1)
      | ([409, 200], 0)
  })
}

// The second is only refused if the first has already finished.
test "two closings at once give one plan, and a repeat by its key gets the same reply" {
  with_server(() => {
    olga = organizer()
    show = one_print_show(olga, member(olga, "ann"))
    path = "{show}/close?force=true"
    replies = simulate(
      only: [],
      () => tasks.map_index(
        2,
        at => olga.with_header("idempotency-key", "key-{at}").post(path, ""),
      ),
    )
    expect replies.any(reply => reply.status() == 200)
    for at, reply in replies {
      if reply.status() == 200 {
        expect reply.body == olga.get("{show}/plan").body
      } else {
        expect reply.text_at("error") == "wrong_phase"
      }

      expect olga.with_header("idempotency-key", "key-{at}").post(path, "").body == reply.body
    }
  })
}

test "whatever cuts a closing off, a repeat by its key finishes it and gets the plan" {
  with_server(() => {
    olga = organizer()
    show = one_print_show(olga, member(olga, "ann"))
    keyed = olga.with_header("idempotency-key", "close")
    _ = simulate(() => keyed.post("{show}/close?force=true", ""))
    repeated = keyed.post("{show}/close?force=true", "")
    expect repeated.status() == 200
    expect repeated.body == olga.get("{show}/plan").body
  })
}

test "a closing that's refused for its key leaves the grading open" {
  with_server(() => {
    olga = organizer()
    ann = member(olga, "ann")
    (first, second) = (one_print_show(olga, ann), one_print_show(olga, ann))
    keyed = olga.with_header("idempotency-key", "close")
    expect keyed.post("{first}/close?force=true", "").status() == 200
    expect keyed.post("{second}/close?force=true", "").text_at("error") == "key_reused"
    expect ann.get(second).text_at("phase") == "grading"
    expect grade(ann, second, 1, :good).status() == 204
  })
}

// ## Against the plain version

// What the members were told of a show, and the grades that they gave, under each print's number.
data ShowModel {
  path: Text,
  members: List<TestClient>,  // in the order of `names`
  entries: List<(Text, OwnEntry)> = [],
  given: Map<Int, List<Grade>> = Map(),
  withdrawn: List<List<Int>> = [],  // oldest first
}

const names = ["olga", "ann", "bo", "cy"]

// Two new shows, which have the same members.
fn two_shows(olga: TestClient) -> List<ShowModel> {
  members = names.map(name => if name == "olga" { olga } else { member(olga, name) })
  List.filled_by(2, _ => ShowModel { path: new_show(olga, settings_with(width_mm: 1600)), members })
}

// Any member enters up to three frames. Returns that member, and the entry's id.
fn ShowModel.enter_one(self, title: Str, edit rng: random.Rng) -> (TestClient, Text) {
  maker = @members[rng.below(@members.size)]
  sizes = List.filled_by(1 + rng.below(3), _ => {
    Frame { width_mm: 200 + rng.below(300), height_mm: 200 + rng.below(400) }
  })

  (maker, add_entry(maker, @path, title, sizes).text_at("id"))
}

// The members then read their entries, which now have numbers.
fn ShowModel.open_grading(edit self, olga: TestClient) {
  expect olga.post("{@path}/open-grading", "").status() == 200
  for at, maker in @members {
    @entries += own_entries(maker, @path).map(entry => (copy names[at], entry))
  }
}

// The member leaves some prints ungraded, and changes their mind about some.
fn ShowModel.grade_some(edit self, grader: TestClient, edit rng: random.Rng) {
  for number in draw_numbers(grader, @path) {
    words = List.filled_by(rng.below(4), _ => Grade.all[rng.below(6)])
    for word in words { expect grade(grader, @path, number, word).status() == 204 }
    if words.last() is some(word) { @given.get_or_insert(number, []).push(word) }
  }
}

// Its maker or Olga, who is the first of the members, withdraws an entry by any of its numbers.
fn ShowModel.withdraw_one(edit self, edit rng: random.Rng) {
  (maker, own) = @entries[rng.below(@entries.size)]
  client = @members[if rng.below(2) == 0 { 0 } else { names.find(maker) else panic("who's that?") }]
  status = withdraw(client, @path, own.numbers[rng.below(own.numbers.size)]).status()
  expect status == if @withdrawn.has(own.numbers) { 409 } else { 204 }
  @withdrawn.push_unique(own.numbers)
}

// The first `early` withdrawals were during grading.
fn ShowModel.plain_plan(self, settings: Settings, early: Size = 0) -> Plan {
  entries = @entries.map(((maker, own)) => {
    prints = own.numbers.map(number => plain.print_with(number, @given.get(number) else []))
    JudgedEntry { maker, title: own.title, frames: own.frames, prints }
  })

  plain.make_without(settings, entries, @withdrawn[..early], @withdrawn[early..])
}

// Each member previews an entry, and is answered from the plain version.
fn ShowModel.preview_one(self, settings: Settings, early: Size, edit rng: random.Rng) {
  (maker, own) = @entries[rng.below(@entries.size)]
  number = own.numbers[rng.below(own.numbers.size)]
  for at, viewer in names {
    reply = preview(@members[at], @path, number)
    if viewer != maker and viewer != "olga" {
      expect reply.status() == 404
    } else if @withdrawn.has(own.numbers) {
      expect reply.status() == 409
    } else {
      withdrawn = @withdrawn + [own.numbers]
      var expected = ShowModel { ..self, withdrawn }.plain_plan(settings, early)
      called_up = expected.changes[expected.changes.size - 1].called_up
      for edit one in expected.walls[0].entries {
        if one.maker != viewer and called_up.has(one.prints.map(print => print.number)) {
          one = HungEntry { ..one, maker: "", title: "" }
        }
      }

      expect reply.body == json.encode(expected)
    }
  }
}

// Both shows use the same numbers, and their settings change before they close.
test "each of two shows at once gets the plain version's plan for its own grades" (seed: Int) {
  with_server(() => {
    var rng = random.new(seed)
    olga = organizer()
    var shows = two_shows(olga)
    for at in 0..14 {
      show = shows[at % 2]
      (maker, id) = show.enter_one("Entry {at}", edit rng)
      if at == 5 {
        expect maker.delete("{show.path}/entries/{id}").status() == 204
      }
    }

    for edit show in shows {
      show.open_grading(olga)
      for grader in copy show.members { show.grade_some(grader, edit rng) }
    }

    // A dismissed member's entries and grades still count.
    expect olga.delete("/members/{olga.get("/accounts").text_at("accounts.3.id")}").status() == 204
    for show in shows {
      walls: setup.Walls = [
        Wall { name: "North", width_mm: 1300, height_mm: 900 },
        Wall { name: "South", width_mm: 700, height_mm: 600 },
      ]

      settings = Settings { title: "Autumn", walls, gap_mm: 30, min_grades: 1 + rng.below(2) }
      expect put_settings(olga, show.path, settings).status() == 200
      expected = json.encode(show.plain_plan(settings))
      expect olga.post("{show.path}/close?force=true&allow_too_large=true", "").body == expected
      expect show.members[1].get("{show.path}/plan").body == expected
    }
  })
}

// The gap changes before closing, and there's room for about half of the entries. Previews come
// between the withdrawals.
test "each of two shows gets the plain version's plan after each of its withdrawals" (seed: Int) {
  with_server(() => {
    var rng = random.new(seed)
    olga = organizer()
    var shows = two_shows(olga)
    settings =
      settings_with(width_mm: 1700, height_mm: 1100, gap_mm: 30, min_grades: 1, pass_grade: :poor)
    for edit show in shows {
      for at in 0..9 { _ = show.enter_one("Entry {at}", edit rng) }
      show.open_grading(olga)
      for at, grader in copy show.members {
        show.grade_some(grader, edit rng)
        if at % 2 == 1 { show.withdraw_one(edit rng) }
      }

      expect put_settings(olga, show.path, settings).status() == 200
    }

    for edit show in shows {
      early = show.withdrawn.size
      expect olga.post("{show.path}/close?force=true", "").body
        == json.encode(show.plain_plan(settings, early))
      for _ in 0..6 {
        show.preview_one(settings, early, edit rng)
        show.withdraw_one(edit rng)
        expect olga.get("{show.path}/plan").body == json.encode(show.plain_plan(settings, early))
      }
    }
  })
}
