// The routes that close a show and give out its plan.
import server/http { Request, Response, Staff }
import server/verbs { Verbs }
import ./plan { Plan }
import ./state { database, Member, Progress }

pub fn add_routes(edit router: http.Router<Text>) {
  router.read("GET /shows/:show/progress", progress)
  router.read("GET /shows/:show/plan", get_plan)
  router.with(http.Options { cpu: 10s }, group => group.write("POST /shows/:show/close", close))
}

fn progress(_: Member, request: Request, show: Str) -> Progress {
  database.read(request, state => state.progress(show))
}

data Closing is http.Query { force: Bool = false }

// A large show's plan takes too long to make inside a change, so it's made between two.
fn close(organizer: Staff<Text>, request: Request, show: Str, closing: Closing) -> Response {
  database.change(organizer, (state, _) => state.end_grading(show, closing.force))
  accounts = database.members()
  made = database.read(request, state => state.make_plan(show, accounts))
  database.write(request, organizer, (state, _) => {
    state.publish(show, made)
    http.json_of(200, made)
  })
}

fn get_plan(_: Member, request: Request, show: Str) -> Plan {
  database.read(request, state => state.plan(show))
}
