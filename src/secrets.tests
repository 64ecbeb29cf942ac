// Each test runs in two worlds that differ in a secret. The outsiders try every route, and have to
// get the same replies in both. Closing publishes some secrets, so the first two tests leave it
// out.
import server/scenarios { TestClient, anonymous }
import server/two_worlds
import ./plan { Reason }
import ./samples { frames, settings_with }
import ./scenes {
  add_entry, draw_numbers, grade, member, minimal_settings_json, new_show, numbers_of, organizer,
  preview, put_settings, with_server, withdraw,
}
import ./state { Phase }

with scenarios

const withdraw_route = "POST /shows/:show/prints/:number/withdraw"

// two_worlds can't make up these calls, since the outsiders never see the entry's id, and a closed
// show refuses any settings. The reset has a wrong code, since a live one does give an account
// away.
fn try_to_change(outsiders: [TestClient], show: Str, id: Str) {
  for outsider in outsiders {
    _ = outsider.delete("{show}/entries/{id}")
    _ = outsider.put(show, minimal_settings_json)
    _ = outsider.post("/reset", `{"code":"a guess","password":"a new password"}`)
  }
}

test "before closing, not even the organizer can tell who made a print" {
  set_time_limit(5m)
  two_worlds.run(
    with_server,
    worlds => {
      olga = organizer()
      (ann, bo, cy) = (member(olga, "ann"), member(olga, "bo"), member(olga, "cy"))
      show = new_show(olga)
      entered = worlds.secretly_either(
        owner: ann,
        outsiders: [bo, olga, anonymous()],
        () => add_entry(ann, show, "Fog", frames(count: 2)),
        () => add_entry(cy, show, "Tide", frames(count: 2)),
      )

      try_to_change([bo, olga, anonymous()], show, entered.text_at("id"))
      _ = olga.post("{show}/open-grading", "")
      for grader in [bo, olga] {
        _ = grade(grader, show, draw_numbers(grader, show)[0], :good)
      }
    },
    except: ["POST /shows/:show/close"],
  )
}

test "before closing, not even the organizer can tell which grade a member gave" {
  set_time_limit(5m)
  two_worlds.run(
    with_server,
    worlds => {
      olga = organizer()
      (ann, bo, cy) = (member(olga, "ann"), member(olga, "bo"), member(olga, "cy"))
      show = new_show(olga)
      id = add_entry(bo, show, "Fog").text_at("id")
      _ = olga.post("{show}/open-grading", "")
      for grader in [ann, cy] { expect draw_numbers(grader, show) == [1] }
      _ = worlds.secretly_either(
        owner: ann,
        outsiders: [bo, cy, olga, anonymous()],
        () => grade(ann, show, 1, :poor),
        () => grade(ann, show, 1, :outstanding),
      )

      try_to_change([bo, cy, olga, anonymous()], show, id)
    },
    except: ["POST /shows/:show/close"],
  )
}

// The print's tally is the same in both worlds, and only the graders have swapped.
test "after closing, not even the organizer can tell who gave which grade" {
  set_time_limit(5m)
  two_worlds.run(with_server, worlds => {
    olga = organizer()
    (ann, bo, cy) = (member(olga, "ann"), member(olga, "bo"), member(olga, "cy"))
    show = new_show(olga)
    id = add_entry(bo, show, "Fog").text_at("id")
    _ = olga.post("{show}/open-grading", "")
    for grader in [ann, cy, olga] { expect draw_numbers(grader, show) == [1] }
    _ = grade(olga, show, 1, :good)
    _ = worlds.secretly_either(
      owner: ann,
      outsiders: [bo, olga, anonymous()],
      () => {
        _ = grade(ann, show, 1, :poor)
        grade(cy, show, 1, :outstanding)
      },
      () => {
        _ = grade(ann, show, 1, :outstanding)
        grade(cy, show, 1, :poor)
      },
    )

    expect olga.post("{show}/close", "").json_at("ranking.0.standing")
      == `{"median":"good","above":1,"below":1,"total":3}`
    try_to_change([bo, olga, anonymous()], show, id)
  })
}

// Bo's series fills the wall. Ann has a print that's left out in one world, and Cy in the other.
test "after closing, not even the organizer can tell who made work that's left out" {
  set_time_limit(5m)
  reason = each(Reason.all)

  // Withdrawing Bo's series would call the reserve up, and it would then hang under its maker's
  // name. Previewing that mustn't tell.
  calls_it_up: List<Str> = if reason == :no_room { [withdraw_route] } else { [] }
  two_worlds.run(with_server, worlds => {
    olga = organizer()
    (ann, bo, cy) = (member(olga, "ann"), member(olga, "bo"), member(olga, "cy"))
    show = new_show(olga, settings_with(min_grades: 1))
    _ = add_entry(bo, show, "Gate", frames(count: 3))
    entered = worlds.secretly_either(
      owner: ann,
      outsiders: [bo, olga, anonymous()],
      () => add_entry(ann, show, "Fog"),
      () => add_entry(cy, show, "Tide"),
    )

    _ = olga.post("{show}/open-grading", "")
    series = numbers_of(bo, show)
    for number in draw_numbers(olga, show) {
      if series.has(number) {
        _ = grade(olga, show, number, :excellent)
      } else if reason != :too_few_grades {
        _ = grade(olga, show, number, if reason == :no_room { :good } else { :poor })
      }
    }

    if reason == :withdrawn {
      number = [1, 2, 3, 4].first_where(it => not series.has(it)) else panic("one isn't Bo's")
      expect withdraw(olga, show, number).status() == 204
    }

    closed = olga.post("{show}/close?force=true", "")
    expect closed.text_at("walls.0.entries.0.maker") == "bo"
    expect closed.text_at("left_out.0.reason") == reason.name
    expect preview(bo, show, series[0]).int_at("changes.0.called_up.size")
      == Int(reason == :no_room)
    for number in 1..=4 {
      for outsider in [bo, olga] { _ = preview(outsider, show, number) }
    }

    try_to_change([bo, olga, anonymous()], show, entered.text_at("id"))
  }, except: calls_it_up)
}

// The secret print is Ann's in one world and Cy's in the other. The wall is lowered, so that it's a
// reserve which is always skipped. The outsiders withdraw it, or try to, before or after its maker.
test "a withdrawal doesn't tell who made work that has never hung" {
  set_time_limit(5m)
  withdrawn_in = each(none, some(Phase.grading), some(Phase.closed))
  two_worlds.run(with_server, worlds => {
    olga = organizer()
    (ann, bo, cy) = (member(olga, "ann"), member(olga, "bo"), member(olga, "cy"))
    show = new_show(olga, settings_with(height_mm: 700, min_grades: 1))
    _ = add_entry(bo, show, "Gate", frames(count: 3))
    _ = add_entry(bo, show, "Moss")
    entered = worlds.secretly_either(
      owner: ann,
      outsiders: [bo, olga, anonymous()],
      () => add_entry(ann, show, "Fog", frames(height_mm: 700)),
      () => add_entry(cy, show, "Tide", frames(height_mm: 700)),
    )

    _ = put_settings(olga, show, settings_with(height_mm: 600, min_grades: 1))
    _ = olga.post("{show}/open-grading", "")
    bos = numbers_of(bo, show)
    dealt = draw_numbers(olga, show)
    secret = dealt.first_where(number => not bos.has(number)) else panic("one isn't Bo's")
    for number in dealt {
      _ = grade(olga, show, number, if bos[..3].has(number) { :excellent } else { :good })
    }

    for phase in [Phase.grading, Phase.closed] {
      if phase == :closed {
        _ = olga.post("{show}/close?allow_too_large=true", "")
        expect withdraw(bo, show, bos[0]).status() == 204
        expect bo.get("{show}/plan").text_at("walls.0.entries.0.title") == "Moss"
      }

      if withdrawn_in == some(phase) {
        expect [ann, cy].map(maker => withdraw(maker, show, secret).status()).sorted() == [204, 404]
      }

      expect withdraw(bo, show, secret).status() == 404
    }

    expect withdraw(olga, show, secret).status() == if withdrawn_in is none { 204 } else { 409 }
    try_to_change([bo, olga, anonymous()], show, entered.text_at("id"))
  })
}
