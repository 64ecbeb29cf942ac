// Each test runs in two worlds that differ in a secret. The outsiders try every route, and have to
// get the same replies in both. Closing publishes some secrets, so the first two tests leave it
// out.
import server/scenarios { TestClient, anonymous }
import server/two_worlds
import ./plan { Reason }
import ./scenes {
  draw_numbers, entry_of, grade, member, new_show, numbers_of, organizer, small_show, with_server,
  withdraw,
}

with scenarios

// two_worlds can't make up these calls, since the outsiders never see the entry's id, and a closed
// show refuses any settings. The reset has a wrong code, since a live one does give an account
// away.
fn try_to_change(outsiders: [TestClient], show: Str, id: Str) {
  for outsider in outsiders {
    _ = outsider.delete("{show}/entries/{id}")
    _ = outsider.put(show, small_show)
    _ = outsider.post("/reset", `{"code":"a guess","password":"a new password"}`)
  }
}

test "before closing, not even the organizer can tell who made a print" {
  set_time_limit(5m)
  two_worlds.run(
    with_server,
    worlds => {
      olga = organizer()
      (ann, bo, cy) = (member(olga, "ann"), member(olga, "bo"), member(olga, "cy"))
      show = new_show(olga)
      entered = worlds.secretly_either(
        owner: ann,
        outsiders: [bo, olga, anonymous()],
        () => ann.post("{show}/entries", entry_of("Fog", 2)),
        () => cy.post("{show}/entries", entry_of("Tide", 2)),
      )

      try_to_change([bo, olga, anonymous()], show, entered.text_at("id"))
      _ = olga.post("{show}/open-grading", "")
      for grader in [bo, olga] {
        _ = grade(grader, show, draw_numbers(grader, show)[0], :good)
      }
    },
    except: ["POST /shows/:show/close"],
  )
}

test "before closing, not even the organizer can tell which grade a member gave" {
  set_time_limit(5m)
  two_worlds.run(
    with_server,
    worlds => {
      olga = organizer()
      (ann, bo, cy) = (member(olga, "ann"), member(olga, "bo"), member(olga, "cy"))
      show = new_show(olga)
      id = bo.post("{show}/entries", entry_of("Fog", 1)).text_at("id")
      _ = olga.post("{show}/open-grading", "")
      for grader in [ann, cy] { expect draw_numbers(grader, show) == [1] }
      _ = worlds.secretly_either(
        owner: ann,
        outsiders: [bo, cy, olga, anonymous()],
        () => grade(ann, show, 1, :poor),
        () => grade(ann, show, 1, :outstanding),
      )

      try_to_change([bo, cy, olga, anonymous()], show, id)
    },
    except: ["POST /shows/:show/close"],
  )
}

// The print's tally is the same in both worlds, and only the graders have swapped.
test "after closing, not even the organizer can tell who gave which grade" {
  set_time_limit(5m)
  two_worlds.run(with_server, worlds => {
    olga = organizer()
    (ann, bo, cy) = (member(olga, "ann"), member(olga, "bo"), member(olga, "cy"))
    show = new_show(olga)
    id = bo.post("{show}/entries", entry_of("Fog", 1)).text_at("id")
    _ = olga.post("{show}/open-grading", "")
    for grader in [ann, cy, olga] { expect draw_numbers(grader, show) == [1] }
    _ = grade(olga, show, 1, :good)
    _ = worlds.secretly_either(
      owner: ann,
      outsiders: [bo, olga, anonymous()],
      () => {
        _ = grade(ann, show, 1, :poor)
        grade(cy, show, 1, :outstanding)
      },
      () => {
        _ = grade(ann, show, 1, :outstanding)
        grade(cy, show, 1, :poor)
      },
    )

    expect olga.post("{show}/close", "").json_at("ranking.0.standing")
      == `{"median":"good","above":1,"below":1,"total":3}`
    try_to_change([bo, olga, anonymous()], show, id)
  })
}

// Bo's series fills the wall. Ann has a print that's left out in one world, and Cy in the other.
test "after closing, not even the organizer can tell who made work that's left out" {
  set_time_limit(5m)
  reason = each(Reason.all)
  two_worlds.run(with_server, worlds => {
    olga = organizer()
    (ann, bo, cy) = (member(olga, "ann"), member(olga, "bo"), member(olga, "cy"))
    show = new_show(olga, small_show.replace(`"walls"`, `"min_grades":1,"walls"`))
    _ = bo.post("{show}/entries", entry_of("Gate", 3))
    entered = worlds.secretly_either(
      owner: ann,
      outsiders: [bo, olga, anonymous()],
      () => ann.post("{show}/entries", entry_of("Fog", 1)),
      () => cy.post("{show}/entries", entry_of("Tide", 1)),
    )

    _ = olga.post("{show}/open-grading", "")
    series = numbers_of(bo, show)
    for number in draw_numbers(olga, show) {
      if series.has(number) {
        _ = grade(olga, show, number, :excellent)
      } else if reason != :too_few_grades {
        _ = grade(olga, show, number, if reason == :no_room { :good } else { :poor })
      }
    }

    if reason == :withdrawn {
      number = [1, 2, 3, 4].first_where(it => not series.has(it)) else panic("one isn't Bo's")
      expect withdraw(olga, show, number).status() == 204
    }

    closed = olga.post("{show}/close?force=true", "")
    expect closed.text_at("walls.0.entries.0.maker") == "bo"
    expect closed.text_at("left_out.0.reason") == reason.name
    try_to_change([bo, olga, anonymous()], show, entered.text_at("id"))
  })
}
