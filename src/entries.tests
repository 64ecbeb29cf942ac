import tasks
import server/scenarios
import ./plan { LeftOut }
import ./samples { frames, settings_with }
import ./scenes { add_entry, list_at, member, new_show, numbers_of, organizer, with_server }

with scenarios

test "a member sees and removes only their own entries" {
  with_server(() => {
    olga = organizer()
    (ann, bo, show) = (member(olga, "ann"), member(olga, "bo"), new_show(olga))
    id = add_entry(ann, show, "Fog", frames(count: 2)).text_at("id")
    expect ann.get("{show}/entries").int_at("entries.0.frames.size") == 2
    for other in [bo, olga] {
      expect other.get("{show}/entries").int_at("entries.size") == 0
      expect other.delete("{show}/entries/{id}").status() == 404
    }

    expect ann.delete("{show}/entries/{id}").status() == 204
    expect ann.get("{show}/entries").int_at("entries.size") == 0
  })
}

test "an entry that could never hang is refused" {
  with_server(() => {
    olga = organizer()
    show = new_show(olga, settings_with(width_mm: 1300, height_mm: 600))
    expect add_entry(olga, show, "Just fits", frames(height_mm: 600, count: 3)).status() == 201
    for sizes in [frames(width_mm: 401, count: 3), frames(height_mm: 601)] {
      expect add_entry(olga, show, "Large", sizes).text_at("error") == "too_large"
    }

    expect add_entry(olga, show, "Empty", []).status() == 400
    expect add_entry(olga, show, "Long", frames(width_mm: 4, count: 11)).status() == 400
  })
}

test "a removed entry doesn't count toward a member's 20, and leaves no trace in the plan" {
  with_server(() => {
    olga = organizer()
    (ann, show) = (member(olga, "ann"), new_show(olga, settings_with(min_grades: 1)))
    ids = List.filled_by(20, _ => add_entry(ann, show, "Fog").text_at("id"))
    refused = add_entry(ann, show, "Tide")
    expect refused.status() == 409 and refused.text_at("error") == "too_many_entries"
    expect ann.delete("{show}/entries/{ids[0]}").status() == 204
    expect ann.delete("{show}/entries/{ids[0]}").status() == 404
    expect add_entry(ann, show, "Tide").status() == 201

    expect olga.post("{show}/open-grading", "").status() == 200
    expect list_at<LeftOut>(olga.post("{show}/close?force=true", ""), "left_out")
      == List.filled_by(20, at => LeftOut { numbers: [at + 1], reason: :too_few_grades })
  })
}

test "two requests at once can't take a member past 20 entries" {
  with_server(() => {
    olga = organizer()
    show = new_show(olga)
    for _ in 0..19 { expect add_entry(olga, show, "Fog").status() == 201 }
    statuses =
      simulate(only: [], () => tasks.map_index(2, _ => add_entry(olga, show, "Fog").status()))
    expect statuses.sorted() == [201, 409]
  })
}

test "opening grading numbers the prints by lot, and ends the entries" {
  with_server(() => {
    olga = organizer()
    (ann, show) = (member(olga, "ann"), new_show(olga))
    expect olga.post("{show}/open-grading", "").text_at("error") == "no_entries"
    ids = List.filled_by(4, _ => add_entry(ann, show, "Fog", frames(count: 3)).text_at("id"))
    expect ann.post("{show}/open-grading", "").status() == 403
    expect olga.post("{show}/open-grading", "").text_at("phase") == "grading"

    numbers = numbers_of(ann, show)
    expect numbers.sorted() == List.filled_by(12, at => at + 1) and not numbers.is_sorted()
    expect olga.post("{show}/open-grading", "").text_at("error") == "wrong_phase"
    expect add_entry(ann, show, "Late").text_at("error") == "wrong_phase"
    expect ann.delete("{show}/entries/{ids[0]}").text_at("error") == "wrong_phase"
  })
}

test "an entry that races the opening is either numbered or refused" {
  with_server(() => {
    olga = organizer()
    (ann, show) = (member(olga, "ann"), new_show(olga))
    _ = add_entry(olga, show, "Early")
    statuses = simulate(only: [], () => tasks.map_index(2, at => {
      if at == 0 {
        add_entry(ann, show, "Late").status()
      } else {
        olga.post("{show}/open-grading", "").status()
      }
    }))

    expect (statuses, numbers_of(ann, show).size) is ([201, 200], 1) | ([409, 200], 0)
  })
}
