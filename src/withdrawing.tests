// Withdrawing a numbered entry, and previewing that, through the server.
import json
import tasks
import server/scenarios { TestClient, anonymous, kill, start }
import ./grades { Grade }
import ./plan { Change, LeftOut, Plan }
import ./samples { frames, settings_with }
import ./scenes {
  Work, add_entry, admitted, draw_numbers, grade, grade_all, list_at, member, new_show, numbers_of,
  open_show, organizer, own_entries, preview, rows_of_shows, sign_up, with_server, withdraw,
}
import ./sizes { Frame, Length }
import ./state { DealtPrint, OwnEntry, Phase }

with scenarios

// A show with one wall, whose prints Olga has all graded. `numbers` has each entry's, by its title.
data Graded { path: Text, numbers: Map<Text, List<Int>> }

// The size is the wall's. Each entry is a maker, a title, the grade for all of its prints, and its
// frames.
fn graded_show(
  olga: TestClient,
  width_mm: Length,
  height_mm: Length,
  entered: [(TestClient, Str, Grade, List<Frame>)],
) -> Graded {
  work = entered.map(((maker, title, _, sizes)) => Work(maker, title, sizes))
  path = open_show(olga, work, settings_with(width_mm, height_mm, min_grades: 1))
  _ = draw_numbers(olga, path)
  var numbers = Map<Text, List<Int>>()
  for (maker, title, word, _) in entered {
    own = own_entries(maker, path).first_where(entry => entry.title == title)
      else panic("it's gone")
    grade_all(olga, path, own.numbers, word)
    numbers[title] = own.numbers
  }

  Graded { path, numbers }
}

fn Graded.numbers_of(self, title: Str) -> List<Int> {
  @numbers.get(title) else panic("there's no such entry")
}

fn Graded.withdraw(self, client: TestClient, title: Str) {
  expect withdraw(client, @path, @numbers_of(title)[0]).status() == 204
}

fn plan_in(reply: scenarios.Reply) -> Plan {
  json.decode<Plan>(reply.body) catch e { panic("{e}") }
}

fn Graded.close(self, olga: TestClient) -> Plan { plan_in(olga.post("{@path}/close", "")) }

fn Graded.plan(self, client: TestClient) -> Plan { plan_in(client.get("{@path}/plan")) }

fn Graded.preview(self, client: TestClient, title: Str) -> Plan {
  reply = preview(client, @path, @numbers_of(title)[0])
  expect reply.status() == 200
  plan_in(reply)
}

fn Graded.change(self, withdrawn: Str, called_up: [Str]) -> Change {
  Change { withdrawn: @numbers_of(withdrawn), called_up: called_up.map(it => @numbers_of(it)) }
}

// Each entry on the wall, as "maker title (left, top) …".
fn wall_of(plan: Plan) -> List<Text> {
  plan.walls[0].entries.map(entry => {
    corners = entry.prints.map(print => "({print.position.left_mm}, {print.position.top_mm})")
    "{entry.maker} {entry.title} {corners.join(" ")}"
  })
}

// ## Who may, and when

test "its maker or the organizer withdraws a whole entry by any of its numbers, which it keeps" {
  (by_maker, at) = (each(true, false), each(0, 1))
  with_server(() => {
    olga = organizer()
    (ann, show) = (member(olga, "ann"), new_show(olga))
    expect add_entry(ann, show, "Tide", frames(count: 2)).json_at("withdrawn") == "false"
    _ = add_entry(ann, show, "Fog")
    _ = olga.post("{show}/open-grading", "")
    [tide, fog] = own_entries(ann, show) else panic("Ann has two entries")

    reply = withdraw(if by_maker { ann } else { olga }, show, tide.numbers[at])
    expect reply.status() == 204 and reply.body == ""
    expect own_entries(ann, show) == [OwnEntry { ..tide, withdrawn: true }, fog]
    expect ann.get("{show}/entries").json_at("entries.1.withdrawn") == "false"
  })
}

test "another member gets the same 404 as for an unknown number, and a repeat changes nothing" {
  phase = each(Phase.grading, Phase.closed)
  with_server(() => {
    olga = organizer()
    (ann, bob, show) = (member(olga, "ann"), member(olga, "bob"), new_show(olga))
    _ = add_entry(ann, show, "Tide", frames(count: 2))
    for client in [ann, bob, olga] {
      early = withdraw(client, show, 1)
      expect early.status() == 409 and early.text_at("error") == "wrong_phase"
    }

    _ = olga.post("{show}/open-grading", "")
    if phase == :closed {
      expect olga.post("{show}/close?force=true", "").status() == 200
    }

    unknown = withdraw(bob, show, 999)
    expect unknown.status() == 404 and withdraw(olga, show, 999).status() == 404
    before = withdraw(bob, show, 1)
    expect withdraw(ann, show, 1).status() == 204

    rows = rows_of_shows()
    for reply in [before, withdraw(bob, show, 1)] {
      expect reply.status() == 404 and reply.body == unknown.body
    }

    for again in [withdraw(ann, show, 1), withdraw(ann, show, 2), withdraw(olga, show, 1)] {
      expect again.status() == 409 and again.text_at("error") == "already_withdrawn"
    }

    expect rows_of_shows() == rows
  })
}

// ## During grading

test "a withdrawn series leaves the selections, the progress and the ranking" {
  with_server(() => {
    olga = organizer()
    (ann, bob, cat) = (member(olga, "ann"), member(olga, "bob"), member(olga, "cat"))
    entered = [Work(ann, "Tide", frames(count: 2)), Work(ann, "Fog"), Work(bob, "Gate")]
    show = open_show(olga, entered, settings_with(min_grades: 1))
    [first, second, fog] = numbers_of(ann, show) else panic("Ann has three prints")
    singles = [fog, numbers_of(bob, show)[0]].sorted()

    expect draw_numbers(bob, show).size == 3
    grade_all(bob, show, [fog, first], :good)
    expect withdraw(ann, show, second).status() == 204
    expect list_at<DealtPrint>(bob.get("{show}/selection"), "prints")
      == [DealtPrint { number: fog, grade: :good }]
    for number in [first, second] { expect grade(bob, show, number, :good).status() == 404 }
    expect bob.get("{show}/progress").body == `{"prints":2,"short_of_grades":1}`
    expect own_entries(ann, show).map(entry => (copy entry.numbers, entry.withdrawn))
      == [([first, second], true), ([fog], false)]

    expect draw_numbers(cat, show) == singles
    grade_all(cat, show, singles, :good)
    closed = olga.post("{show}/close", "")
    expect plan_in(closed).ranking.map(print => print.number) == singles
    expect plan_in(closed).left_out == [LeftOut { numbers: [first, second], reason: :withdrawn }]
    expect closed.json_at("changes") == "[]"
  })
}

test "a withdrawn print doesn't hold up its grader's next draw" {
  with_server(() => {
    olga = organizer()
    (ann, bob) = (member(olga, "ann"), member(olga, "bob"))
    show = open_show(olga, [Work(ann), Work(ann)], settings_with(selection_size: 1, min_grades: 1))
    [held] = draw_numbers(bob, show) else panic("a selection has one print")
    expect withdraw(olga, show, held).status() == 204
    expect draw_numbers(bob, show) == [3 - held]
  })
}

test "an entry that's withdrawn during grading doesn't use up its maker's turn" {
  with_server(() => {
    olga = organizer()
    (ann, bob) = (member(olga, "ann"), member(olga, "bob"))
    show = graded_show(olga, width_mm: 850, height_mm: 500, [
      (ann, "A", :outstanding, frames()),
      (ann, "D", :good, frames()),
      (bob, "B", :excellent, frames()),
      (bob, "C", :very_good, frames()),
    ])

    show.withdraw(ann, "A")
    plan = show.close(olga)
    expect wall_of(plan) == ["bob B (0, 0)", "ann D (450, 0)"]
    expect plan.left_out.has(LeftOut { numbers: show.numbers_of("C"), reason: :no_room })
    expect plan.ranking.map(print => print.number)
      == ["B", "C", "D"].flat_map(title => show.numbers_of(title))
  })
}

test "a show whose only entry is withdrawn closes with bare walls" {
  with_server(() => {
    olga = organizer()
    show = graded_show(olga, width_mm: 850, height_mm: 500, [
      (member(olga, "ann"), "A", :good, frames()),
    ])
    show.withdraw(olga, "A")
    expect draw_numbers(olga, show.path) == []
    plan = show.close(olga)
    expect wall_of(plan) == [] and plan.ranking == []
    expect plan.left_out == [LeftOut { numbers: [1], reason: :withdrawn }]
  })
}

// ## After closing

test "reserves are called up in the closing's order, which a restart or a repeat doesn't undo" {
  with_server(() => {
    olga = organizer()
    (ann, bob) = (member(olga, "ann"), member(olga, "bob"))
    (cat, dan) = (member(olga, "cat"), member(olga, "dan"))
    show = graded_show(olga, width_mm: 850, height_mm: 500, [
      (ann, "A", :outstanding, frames()),
      (ann, "C", :very_good, frames()),
      (bob, "B", :excellent, frames()),
      (cat, "D", :good, frames()),
      (dan, "E", :fair, frames()),
    ])

    keyed = olga.with_header("idempotency-key", "close")
    closed = show.close(keyed)
    expect wall_of(closed) == ["ann A (0, 0)", "bob B (450, 0)"]

    show.withdraw(ann, "A")
    expect wall_of(show.plan(bob)) == ["cat D (0, 0)", "bob B (450, 0)"]
    expect not bob.get("{show.path}/plan").body.contains(`"ann"`)
    show.withdraw(dan, "E")
    expect wall_of(show.plan(bob)) == ["cat D (0, 0)", "bob B (450, 0)"]

    kill()
    start([])
    show.withdraw(olga, "D")
    plan = show.plan(bob)
    expect wall_of(plan) == ["ann C (0, 0)", "bob B (450, 0)"] and plan.ranking == closed.ranking
    expect plan.changes == [show.change("A", ["D"]), show.change("E", []), show.change("D", ["C"])]
    expect plan.left_out
      == ["A", "D", "E"]
        .map(title => LeftOut { numbers: show.numbers_of(title), reason: :withdrawn })
        .sorted_by(one => one.numbers[0])
    expect own_entries(ann, show.path).map(entry => entry.withdrawn) == [true, false]

    expect show.close(keyed) == plan and show.plan(bob) == plan
  })
}

test "a reserve that doesn't fit is skipped, and stays unsigned" {
  with_server(() => {
    olga = organizer()
    ann = member(olga, "ann")
    show = graded_show(olga, width_mm: 1300, height_mm: 500, [
      (ann, "A", :outstanding, frames(count: 3)),
      (member(olga, "bob"), "B", :excellent, frames(width_mm: 700, height_mm: 400)),
      (member(olga, "cat"), "C", :very_good, frames(width_mm: 600, height_mm: 500)),
      (member(olga, "dan"), "D", :good, frames(width_mm: 200, height_mm: 300, count: 2)),
    ])

    expect wall_of(show.close(olga)) == ["ann A (0, 0) (450, 0) (900, 0)"]
    expect withdraw(ann, show.path, show.numbers_of("A")[1]).status() == 204
    reply = ann.get("{show.path}/plan")
    expect wall_of(plan_in(reply)) == ["bob B (50, 50)", "dan D (800, 100) (1050, 100)"]
    expect plan_in(reply).left_out.has(LeftOut { numbers: show.numbers_of("C"), reason: :no_room })
    for unsigned in [`"cat"`, `"C"`] { expect not reply.body.contains(unsigned) }

    [a, b, d] =
      ["A", "B", "D"].map(title => json.encode(show.numbers_of(title))) else panic("three")
    expect reply.json_at("changes") == "[\{\"withdrawn\":{a},\"called_up\":[{b},{d}]}]"
  })
}

test "a row slides into the room that an earlier withdrawal left empty" {
  with_server(() => {
    olga = organizer()
    (ann, bob) = (member(olga, "ann"), member(olga, "bob"))
    show = graded_show(olga, width_mm: 1300, height_mm: 500, [
      (ann, "A", :outstanding, frames()),
      (bob, "B", :excellent, frames()),
      (member(olga, "cat"), "C", :very_good, frames()),
      (member(olga, "dan"), "D", :good, frames(width_mm: 800, height_mm: 400)),
    ])

    expect wall_of(show.close(olga)) == ["ann A (0, 0)", "bob B (450, 0)", "cat C (900, 0)"]
    show.withdraw(ann, "A")
    expect wall_of(show.plan(ann)) == ["bob B (450, 0)", "cat C (900, 0)"]
    show.withdraw(bob, "B")
    expect wall_of(show.plan(ann)) == ["dan D (50, 50)", "cat C (900, 0)"]
    expect show.plan(ann).changes == [show.change("A", []), show.change("B", ["D"])]
  })
}

test "a reserve may be larger than the place, and the selections and the progress stay" {
  with_server(() => {
    olga = organizer()
    ann = member(olga, "ann")
    show = graded_show(olga, width_mm: 1000, height_mm: 1000, [
      (ann, "A", :outstanding, frames(width_mm: 600, height_mm: 600)),
      (member(olga, "bob"), "B", :excellent, frames(width_mm: 700, height_mm: 701)),
    ])

    expect wall_of(show.close(olga)) == ["ann A (200, 200)"]
    selection = olga.get("{show.path}/selection").body
    show.withdraw(ann, "A")
    expect wall_of(show.plan(ann)) == ["bob B (150, 149)"]
    expect olga.get("{show.path}/selection").body == selection
    expect olga.get("{show.path}/progress").int_at("prints") == 2
  })
}

test "a series hangs with its poor print, and needs the organizer to withdraw it after a dismissal" {
  with_server(() => {
    olga = organizer()
    (ann, ann_id) = admitted(olga, "ann")
    show = graded_show(olga, width_mm: 1300, height_mm: 500, [
      (ann, "A", :excellent, frames(count: 3)),
      (member(olga, "bob"), "B", :very_good, frames()),
    ])

    expect grade(olga, show.path, show.numbers_of("A")[0], :poor).status() == 204
    closed = show.close(olga)
    expect wall_of(closed) == ["ann A (0, 0) (450, 0) (900, 0)"]
    expect closed.left_out == [LeftOut { numbers: show.numbers_of("B"), reason: :no_room }]

    expect olga.delete("/members/{ann_id}").status() == 204
    expect withdraw(ann, show.path, show.numbers_of("A")[0]).status() == 403
    show.withdraw(olga, "A")
    expect wall_of(show.plan(olga)) == ["bob B (450, 0)"]
  })
}

test "withdrawals can leave a wall bare, though a reserve would fit it" {
  with_server(() => {
    olga = organizer()
    (ann, bob) = (member(olga, "ann"), member(olga, "bob"))
    show = graded_show(olga, width_mm: 1000, height_mm: 1000, [
      (ann, "A", :outstanding, frames(width_mm: 900, height_mm: 400)),
      (bob, "B", :excellent, frames(width_mm: 900, height_mm: 400)),
      (member(olga, "cat"), "C", :good, frames(width_mm: 600, height_mm: 600)),
    ])

    expect wall_of(show.close(olga)) == ["ann A (50, 50)", "bob B (50, 550)"]
    show.withdraw(ann, "A")
    show.withdraw(bob, "B")
    plan = show.plan(olga)
    expect wall_of(plan) == [] and plan.changes == [show.change("A", []), show.change("B", [])]
    expect plan.left_out.has(LeftOut { numbers: show.numbers_of("C"), reason: :no_room })
  })
}

// ## Previews

// Ann's A, Bob's B and Cat's C fill the wall. Returns those three members, and the closed show.
fn full_wall(
  olga: TestClient,
  reserves: [(TestClient, Str, Grade, List<Frame>)] = [],
) -> (TestClient, TestClient, TestClient, Graded) {
  (ann, bob, cat) = (member(olga, "ann"), member(olga, "bob"), member(olga, "cat"))
  hung: List<(TestClient, Str, Grade, List<Frame>)> = [
    (ann, "A", :outstanding, frames()),
    (bob, "B", :excellent, frames()),
    (cat, "C", :very_good, frames()),
  ]

  show = graded_show(olga, width_mm: 1300, height_mm: 500, hung + reserves)
  expect wall_of(show.close(olga)) == ["ann A (0, 0)", "bob B (450, 0)", "cat C (900, 0)"]
  (ann, bob, cat, show)
}

test "a preview shows the plan without the entry, and changes nothing" {
  with_server(() => {
    (_, bob, _, show) = full_wall(organizer())
    (real, rows) = (show.plan(bob), rows_of_shows())
    seen = show.preview(bob, "B")
    expect wall_of(seen) == ["ann A (0, 0)", "cat C (900, 0)"] and seen.ranking == real.ranking
    expect seen.left_out == [LeftOut { numbers: show.numbers_of("B"), reason: :withdrawn }]
    expect seen.changes == [show.change("B", [])]
    expect show.plan(bob) == real and rows_of_shows() == rows

    kill()
    start([])
    expect show.plan(bob) == real and not own_entries(bob, show.path)[0].withdrawn
  })
}

test "previews don't add up, and may be repeated" {
  with_server(() => {
    olga = organizer()
    (_, _, _, show) = full_wall(olga)
    _ = show.preview(olga, "A")
    seen = show.preview(olga, "C")
    expect wall_of(seen) == ["ann A (0, 0)", "bob B (450, 0)"]
    expect seen.changes == [show.change("C", [])]
    expect show.preview(olga, "C") == seen
  })
}

test "a series is previewed by any of its numbers, and its withdrawal then gives that plan" {
  with_server(() => {
    olga = organizer()
    ann = member(olga, "ann")
    show = graded_show(olga, width_mm: 1300, height_mm: 500, [
      (ann, "A", :outstanding, frames(count: 2)),
      (member(olga, "bob"), "B", :excellent, frames()),
    ])

    expect wall_of(show.close(olga)) == ["ann A (0, 0) (450, 0)", "bob B (900, 0)"]
    reply = preview(olga, show.path, show.numbers_of("A")[1])
    expect wall_of(plan_in(reply)) == ["bob B (900, 0)"]
    expect plan_in(reply).changes == [show.change("A", [])]
    show.withdraw(ann, "A")
    expect ann.get("{show.path}/plan").body == reply.body
  })
}

test "a reserve that doesn't fit stays one in a preview, and its maker can preview it" {
  with_server(() => {
    olga = organizer()
    dan = member(olga, "dan")
    (ann, _, _, show) = full_wall(olga, [(dan, "D", :good, frames(width_mm: 800, height_mm: 400))])
    by_ann = show.preview(ann, "A")
    expect by_ann.changes == [show.change("A", [])]
    expect by_ann.left_out.has(LeftOut { numbers: show.numbers_of("D"), reason: :no_room })

    by_dan = show.preview(dan, "D")
    expect by_dan.walls == show.plan(dan).walls
    expect by_dan.left_out == [LeftOut { numbers: show.numbers_of("D"), reason: :withdrawn }]
  })
}

test "a preview follows the real withdrawals, and is refused for one of them" {
  with_server(() => {
    olga = organizer()
    dan = member(olga, "dan")
    (_, _, cat, show) = full_wall(olga, [(dan, "D", :good, frames(width_mm: 800, height_mm: 400))])
    show.withdraw(dan, "D")
    expect show.preview(cat, "C").changes == [show.change("D", []), show.change("C", [])]
    expect show.plan(cat).changes == [show.change("D", [])]
    for client in [dan, olga] {
      again = preview(client, show.path, show.numbers_of("D")[0])
      expect again.status() == 409 and again.text_at("error") == "already_withdrawn"
    }
  })
}

test "only those who could withdraw an entry preview it" {
  with_server(() => {
    olga = organizer()
    (ann, bob, _, show) = full_wall(olga)
    number = show.numbers_of("A")[0]
    expect preview(anonymous(), show.path, number).status() == 401
    expect preview(sign_up("eve").0, show.path, number).status() == 403

    unknown = preview(bob, show.path, 999)
    expect unknown.status() == 404 and preview(olga, show.path, 999).status() == 404
    before = preview(bob, show.path, number)
    show.withdraw(ann, "A")
    for reply in [before, preview(bob, show.path, number)] {
      expect reply.status() == 404 and reply.body == unknown.body
    }
  })
}

test "there's no preview before closing, whoever asks and for whatever number" {
  phase = each(Phase.entering, Phase.grading)
  with_server(() => {
    olga = organizer()
    (ann, bob, show) = (member(olga, "ann"), member(olga, "bob"), new_show(olga))
    _ = add_entry(ann, show, "Fog")
    if phase == :grading { _ = olga.post("{show}/open-grading", "") }
    progress = ann.get("{show}/progress").body
    for client in [ann, bob, olga] {
      for number in [1, 999] {
        early = preview(client, show, number)
        expect early.status() == 409 and early.text_at("error") == "wrong_phase"
      }
    }

    expect ann.get("{show}/progress").body == progress
  })
}

test "a reserve that a preview calls up is signed only for its maker, until it really hangs" {
  with_server(() => {
    olga = organizer()
    (ann, bob) = (member(olga, "ann"), member(olga, "bob"))
    show = graded_show(olga, width_mm: 1300, height_mm: 500, [
      (ann, "A", :outstanding, frames(count: 2)),
      (bob, "B", :excellent, frames()),
      (member(olga, "cat"), "C", :very_good, frames()),
      (ann, "D", :good, frames()),
    ])

    _ = show.close(olga)
    (by_ann, by_olga) = (show.preview(ann, "A"), show.preview(olga, "A"))
    expect wall_of(by_ann) == ["  (0, 0)", "ann D (450, 0)", "bob B (900, 0)"]
    expect wall_of(by_olga) == ["  (0, 0)", "  (450, 0)", "bob B (900, 0)"]
    for seen in [by_ann, by_olga] { expect seen.changes == [show.change("A", ["C", "D"])] }

    show.withdraw(ann, "A")
    expect wall_of(show.preview(bob, "B")) == ["cat C (0, 0)", "ann D (450, 0)"]
  })
}

// ## Races and failures

// A and B fill the wall, and C is the only reserve. Returns Ann, who made A, and the show.
fn show_with_one_reserve(olga: TestClient) -> (TestClient, Graded) {
  ann = member(olga, "ann")
  show = graded_show(olga, width_mm: 850, height_mm: 500, [
    (ann, "A", :outstanding, frames()),
    (member(olga, "bob"), "B", :excellent, frames()),
    (member(olga, "cat"), "C", :good, frames()),
  ])

  (ann, show)
}

test "withdrawals at the same time each count once, and don't share a reserve" {
  with_server(() => {
    olga = organizer()
    (ann, show) = show_with_one_reserve(olga)
    _ = show.close(olga)
    sent = [(ann, "A"), (olga, "A"), (olga, "B")]
    statuses = simulate(only: [], () => tasks.map_index(3, at => {
      withdraw(sent[at].0, show.path, show.numbers_of(sent[at].1)[0]).status()
    }))

    expect statuses is [204, 409, 204] | [409, 204, 204]
    plan = show.plan(ann)
    if plan.changes[0].withdrawn == show.numbers_of("A") {
      expect plan.changes == [show.change("A", ["C"]), show.change("B", [])]
      expect wall_of(plan) == ["cat C (0, 0)"]
    } else {
      expect plan.changes == [show.change("B", ["C"]), show.change("A", [])]
      expect wall_of(plan) == ["cat C (450, 0)"]
    }
  })
}

test "previews that race a withdrawal each see all of it or none, and take no reserve from it" {
  with_server(() => {
    olga = organizer()
    (ann, show) = show_with_one_reserve(olga)
    _ = show.close(olga)
    (a, b) = (show.numbers_of("A")[0], show.numbers_of("B")[0])
    [of_a, withdrawn, of_b] = simulate(only: [], () => tasks.map_index(3, at => match at {
      0 => preview(ann, show.path, a)
      1 => withdraw(ann, show.path, a)
      else => preview(olga, show.path, b)
    })) else panic("three were sent")

    expect withdrawn.status() == 204
    expect wall_of(show.plan(ann)) == ["cat C (0, 0)", "bob B (450, 0)"]
    expect show.plan(ann).changes == [show.change("A", ["C"])]
    if of_a.status() != 409 {
      expect wall_of(plan_in(of_a)) == ["  (0, 0)", "bob B (450, 0)"]
    }

    seen = plan_in(of_b)
    if seen.changes.size == 1 {
      expect wall_of(seen) == ["ann A (0, 0)", "  (450, 0)"]
      expect seen.changes == [show.change("B", ["C"])]
    } else {
      expect wall_of(seen) == ["cat C (0, 0)"]
      expect seen.changes == [show.change("A", ["C"]), show.change("B", [])]
    }
  })
}

test "a withdrawal that races two closings comes before them, is refused, or comes after" {
  with_server(() => {
    olga = organizer()
    (ann, show) = show_with_one_reserve(olga)
    statuses = simulate(only: [], () => tasks.map_index(3, at => {
      if at > 0 { return olga.post("{show.path}/close", "").status() }
      withdraw(ann, show.path, show.numbers_of("A")[0]).status()
    }))

    plan = show.plan(ann)
    expect own_entries(ann, show.path)[0].withdrawn == (statuses[0] == 204)
    if statuses[0] == 409 {
      expect wall_of(plan) == ["ann A (0, 0)", "bob B (450, 0)"] and plan.changes == []
    } else if plan.ranking.size == 2 {
      expect wall_of(plan) == ["bob B (0, 0)", "cat C (450, 0)"] and plan.changes == []
    } else {
      expect wall_of(plan) == ["cat C (0, 0)", "bob B (450, 0)"]
      expect plan.changes == [show.change("A", ["C"])]
    }
  })
}

test "a draw and a grade that race a withdrawal leave nothing of it in a selection" {
  with_server(() => {
    olga = organizer()
    (ann, show) = show_with_one_reserve(olga)
    (dan, number) = (member(olga, "dan"), show.numbers_of("A")[0])
    statuses = simulate(only: [], () => tasks.map_index(3, at => match at {
      0 => withdraw(ann, show.path, number).status()
      1 => dan.post("{show.path}/selection", "").status()
      else => grade(olga, show.path, number, :poor).status()
    }))

    expect statuses is [204, 200, 204] | [204, 200, 404]
    others = (show.numbers_of("B") + show.numbers_of("C")).sorted()
    for grader in [dan, olga] { expect draw_numbers(grader, show.path) == others }
  })
}

test "whatever fails, a withdrawal and its calling up are saved together, and once" {
  with_server(() => {
    olga = organizer()
    (ann, show) = show_with_one_reserve(olga)
    closed = show.close(olga)
    keyed = ann.with_header("idempotency-key", "withdraw")
    reply = simulate(() => withdraw(keyed, show.path, show.numbers_of("A")[0]))

    is_withdrawn = own_entries(ann, show.path)[0].withdrawn
    if reply.end is :status(204) { expect is_withdrawn }
    expect (show.plan(ann) != closed) == is_withdrawn
    show.withdraw(keyed, "A")
    expect wall_of(show.plan(ann)) == ["cat C (0, 0)", "bob B (450, 0)"]
    expect show.plan(ann).changes == [show.change("A", ["C"])]
  })
}
