import server/scenarios { anonymous }
import ./scenes { organizer, member, new_show, small_show, with_server }

with scenarios

test "only the organizer creates a show" {
  with_server(() => {
    created = organizer().post("/shows", small_show)
    expect created.status() == 201
    expect created.text_at("phase") == "entering" and created.int_at("settings.gap_mm") == 50
    expect member(organizer(), "ann").post("/shows", small_show).status() == 403
    expect anonymous().post("/shows", small_show).status() == 401
  })
}

test "a show needs a title and walls of a real size" {
  with_server(() => {
    olga = organizer()
    expect olga.post("/shows", `{"title":"Spring","walls":[]}`).status() == 400
    for (good, bad) in [("Spring", " "), ("1300", "0"), ("1300", "100001"), ("600", "-600")] {
      expect olga.post("/shows", small_show.replace(good, bad)).status() == 400
    }
  })
}

test "members see the shows, newest first, with their latest settings" {
  with_server(() => {
    olga = organizer()
    (ann, spring) = (member(olga, "ann"), new_show(olga))
    _ = new_show(olga, small_show.replace("Spring", "Autumn"))
    expect olga.put(spring, small_show.replace("1300", "2000")).status() == 200
    expect ann.get(spring).int_at("settings.walls.0.width_mm") == 2000

    first = ann.get("/shows?limit=1")
    expect first.text_at("shows.0.settings.title") == "Autumn"
    expect ann.get("/shows?from={first.text_at("next")}").text_at("shows.0.settings.title")
      == "Spring"
    expect ann.get("/shows/none").status() == 404
    expect olga.put("/shows/none", small_show).status() == 404
  })
}
