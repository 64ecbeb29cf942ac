import server/scenarios { anonymous }
import ./scenes { organizer, sign_up, small_show, with_server }

with scenarios

test "only the organizer creates a show" {
  with_server(() => {
    created = organizer().post("/shows", small_show)
    expect created.status() == 201
    expect created.text_at("phase") == "entering" and created.int_at("settings.gap_mm") == 50
    expect sign_up("ann").post("/shows", small_show).status() == 403
    expect anonymous().post("/shows", small_show).status() == 401
  })
}

test "a show needs a title and walls of a real size" {
  with_server(() => {
    olga = organizer()
    expect olga.post("/shows", `{"title":"Spring","walls":[]}`).status() == 400
    for (good, bad) in [("Spring", " "), ("1300", "0"), ("1300", "100001"), ("600", "-600")] {
      expect olga.post("/shows", small_show.replace(good, bad)).status() == 400
    }
  })
}
