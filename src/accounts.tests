import server/scenarios
import ./scenes { organizer, sign_up, with_server }

with scenarios

test "an account takes part only while the organizer admits it" {
  with_server(() => {
    olga = organizer()
    (ann, id) = sign_up("ann")
    expect ann.get("/shows").status() == 403
    expect ann.put("/members/{id}", "").status() == 403
    expect olga.get("/accounts").json_at("accounts.1")
      == "\{\"id\":\"{id}\",\"name\":\"ann\",\"is_member\":false}"

    expect olga.put("/members/{id}", "").status() == 204
    expect ann.get("/shows").status() == 200

    expect olga.delete("/members/{id}").status() == 204
    expect ann.get("/shows").status() == 403
    expect olga.put("/members/nobody", "").status() == 404
  })
}

test "the organizer can't be demoted by mistake" {
  with_server(() => {
    olga = organizer()
    id = olga.get("/accounts").text_at("accounts.0.id")
    expect olga.put("/members/{id}", "").status() == 403
    expect olga.delete("/members/{id}").status() == 403
  })
}
