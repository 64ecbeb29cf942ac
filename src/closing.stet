// The routes that close a show and give out its plan.
import server/http { Request, Staff }
import server/verbs { Verbs }
import ./plan { Plan }
import ./state { database, Member, Progress }

pub fn add_routes(edit router: http.Router<Text>) {
  router.read("GET /shows/:show/progress", progress)
  router.read("GET /shows/:show/plan", get_plan)
  router.with(http.Options { cpu: 10s }, group => group.write("POST /shows/:show/close", close))
}

fn progress(_: Member, request: Request, show: Str) -> Progress {
  database.read(request, state => state.progress(show))
}

data Closing is http.Query { force: Bool = false, allow_too_large: Bool = false }

// A large show's plan takes too long to make inside a change, so it's made between two. The first
// is the request's `write`, since that checks the idempotency key, and a refusal has to come before
// grading ends. A repeat skips it, and goes on to finish the closing or to get the saved plan.
fn close(organizer: Staff<Text>, request: Request, show: Str, closing: Closing) -> Plan {
  _ = database.write(request, organizer, (state, _) => {
    state.end_grading(show, is_forced: closing.force, allows_too_large: closing.allow_too_large)
    http.empty(204)
  })

  accounts = database.members()
  made = database.read(request, state => state.make_plan(show, accounts))
  database.change(organizer, (state, _) => state.publish(show, made))
  made
}

fn get_plan(_: Member, request: Request, show: Str) -> Plan {
  database.read(request, state => state.plan(show))
}
