// The routes that close a show and give out its plan.
import server/http { Request, Response, Staff }
import server/verbs { Verbs }
import ./plan { Plan }
import ./state { database, Member, Progress }

pub fn add_routes(edit router: http.Router<Text>) {
  router.read("GET /shows/:show/progress", progress)
  router.write("POST /shows/:show/close", close)
  router.read("GET /shows/:show/plan", get_plan)
}

fn progress(_: Member, request: Request, show: Str) -> Progress {
  database.read(request, state => state.progress(show))
}

data Closing is http.Query { force: Bool = false }

fn close(organizer: Staff<Text>, request: Request, show: Str, closing: Closing) -> Response {
  database.write(request, organizer, (state, tx) => {
    state.close(tx, show, closing.force)
    http.json_of(200, state.plan(show))
  })
}

fn get_plan(_: Member, request: Request, show: Str) -> Plan {
  database.read(request, state => state.plan(show))
}
