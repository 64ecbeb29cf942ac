import tasks
import server/scenarios
import ./scenes { entry_of, member, new_show, numbers_of, organizer, with_server }

with scenarios

test "a member sees and withdraws only their own entries" {
  with_server(() => {
    olga = organizer()
    (ann, bo, show) = (member(olga, "ann"), member(olga, "bo"), new_show(olga))
    id = ann.post("{show}/entries", entry_of("Fog", 2)).text_at("id")
    expect ann.get("{show}/entries").int_at("entries.0.frames.size") == 2
    for other in [bo, olga] {
      expect other.get("{show}/entries").int_at("entries.size") == 0
      expect other.delete("{show}/entries/{id}").status() == 404
    }

    expect ann.delete("{show}/entries/{id}").status() == 204
    expect ann.get("{show}/entries").int_at("entries.size") == 0
  })
}

test "an entry that could never hang is refused" {
  with_server(() => {
    olga = organizer()
    path = "{new_show(olga)}/entries"
    expect olga.post(path, entry_of("Just fits", 3).replace("500", "600")).status() == 201
    expect olga.post(path, entry_of("Wide", 3).replace("400", "401")).text_at("error")
      == "too_large"
    expect olga.post(path, entry_of("Tall", 1).replace("500", "601")).text_at("error")
      == "too_large"
    expect olga.post(path, entry_of("Empty", 0)).status() == 400
    expect olga.post(path, entry_of("Long", 11).replace("400", "4")).status() == 400
  })
}

test "two requests at once can't take a member past 20 entries" {
  with_server(() => {
    olga = organizer()
    path = "{new_show(olga)}/entries"
    for _ in 0..19 { expect olga.post(path, entry_of("Fog", 1)).status() == 201 }
    statuses = simulate(
      only: [],
      () => tasks.map_index(2, _ => olga.post(path, entry_of("Fog", 1)).status()),
    )
    expect statuses.sorted() == [201, 409]
  })
}

test "opening grading numbers the prints by lot, and ends the entries" {
  with_server(() => {
    olga = organizer()
    (ann, show) = (member(olga, "ann"), new_show(olga))
    expect olga.post("{show}/open-grading", "").text_at("error") == "no_entries"
    ids = List.filled_by(4, _ => ann.post("{show}/entries", entry_of("Fog", 3)).text_at("id"))
    expect ann.post("{show}/open-grading", "").status() == 403
    expect olga.post("{show}/open-grading", "").text_at("phase") == "grading"

    numbers = numbers_of(ann, show)
    expect numbers.sorted() == List.filled_by(12, at => at + 1) and not numbers.is_sorted()
    expect olga.post("{show}/open-grading", "").text_at("error") == "wrong_phase"
    expect ann.post("{show}/entries", entry_of("Late", 1)).text_at("error") == "wrong_phase"
    expect ann.delete("{show}/entries/{ids[0]}").text_at("error") == "wrong_phase"
  })
}

test "an entry that races the opening is either numbered or refused" {
  with_server(() => {
    olga = organizer()
    (ann, show) = (member(olga, "ann"), new_show(olga))
    _ = olga.post("{show}/entries", entry_of("Early", 1))
    statuses = simulate(only: [], () => tasks.map_index(2, at => {
      if at == 0 {
        ann.post("{show}/entries", entry_of("Late", 1)).status()
      } else {
        olga.post("{show}/open-grading", "").status()
      }
    }))

    expect (statuses, numbers_of(ann, show).size) is ([201, 200], 1) | ([409, 200], 0)
  })
}
