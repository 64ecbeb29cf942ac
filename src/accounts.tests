import server/scenarios { Reply, kill, start }
import ./scenes { list_at, member, organizer, sign_up, with_server }

with scenarios

test "an account takes part only while the organizer admits it" {
  with_server(() => {
    olga = organizer()
    (ann, id) = sign_up("ann")
    expect ann.get("/shows").status() == 403
    expect ann.put("/members/{id}", "").status() == 403
    expect olga.get("/accounts").json_at("accounts.1")
      == "\{\"id\":\"{id}\",\"name\":\"ann\",\"is_member\":false}"

    expect olga.put("/members/{id}", "").status() == 204
    expect ann.get("/shows").status() == 200

    expect olga.delete("/members/{id}").status() == 204
    expect ann.get("/shows").status() == 403
    expect olga.put("/members/nobody", "").status() == 404
  })
}

test "the organizer can't be demoted by mistake" {
  with_server(() => {
    olga = organizer()
    id = olga.get("/accounts").text_at("accounts.0.id")
    expect olga.put("/members/{id}", "").status() == 403
    expect olga.delete("/members/{id}").status() == 403
  })
}

test "logging out ends just that session, for good" {
  with_server(() => {
    (first, second) = (member(organizer(), "ann"), scenes.log_in("ann"))
    expect first.post("/logout", "").status() == 204
    expect [first, second].map(session => session.get("/shows").status()) == [401, 200]

    kill()
    start([])
    expect [first, second].map(session => session.get("/shows").status()) == [401, 200]
  })
}

fn names_in(page: Reply) -> List<Text> {
  list_at<AccountReply>(page, "accounts").map(account => account.name)
}

test "the accounts come in pages of 1 to 200, oldest first" {
  with_server(() => {
    olga = organizer()
    for name in ["ann", "bob", "cat", "dan"] { _ = member(olga, name) }
    first = olga.get("/accounts?limit=2")
    second = olga.get("/accounts?limit=2&from={first.text_at("next")}")
    last = olga.get("/accounts?limit=2&from={second.text_at("next")}")
    expect [first, second, last].map(names_in) == [["olga", "ann"], ["bob", "cat"], ["dan"]]
    expect not last.body.contains("next")

    statuses = [0, 200, 201].map(limit => olga.get("/accounts?limit={limit}").status())
    expect statuses == [400, 200, 400]
  })
}
